// Who is calling, and which rows they may reach. A statement takes each table from one of these
// functions, so a handler can't forget whose rows it may use.

import error
import json { Json }
import keys
import sql { Everyone, Row, Rows, Writable }
import server/auth
import server/db { Tx }
import server/http { MaybeStaff, SignedIn, Staff }
import server/tables
import server/verbs

// ## Callers

// In order of rank, since the library knows a role by its number.
pub type Role = producer | vendor | auditor | staff
pub Role is Json
pub Role is Row

// The first migration adds this account, which is staff.
const admin_id: Str = "1"

data TokenOwner is Row { id: Int, role: Role }

// The admin's token is a setting. Every other is stored, as its hash.
pub fn sign_in(request: http.SignInRequest, admin_token: keys.Key) -> auth.SignIn<Text> {
  proof = auth.verify_key("ADMIN_TOKEN", request.bearer(), admin_token) catch e {
    return auth.key_unavailable(e)
  }

  if proof is not none {
    return auth.by_proof_lookup(proof, _ => :found(copy admin_id, Int(Role.staff)))
  }

  auth.by_hash(request.bearer(), hash => {
    owner = Accounts.whole().find_by_token<TokenOwner>("token_hash", hash) else return :unknown
    :found("{owner.id}", Int(owner.role))
  })
}

// Anyone who is signed in.
pub check User { pub readonly id: Int, role: Role }

fn user_of(by: SignedIn<Text>) -> User {
  User { id: by.id.to_int() else panic("sign_in gives a row's id"), role: Role.all[by.role] }
}

pub User is verbs.Caller<Text> {
  checks = []
  fn admit(take by: SignedIn<Text>, _given: (), edit _tx: verbs.NoDatabase) -> User { user_of(by) }
}

fn User.is_commission(self) -> Bool { @role is :auditor | :staff }

// The commission checks the paperwork, so it can't also file it.
fn User.require_business(self) {
  if @is_commission() {
    fail error.forbidden("Only producers and vendors file paperwork.")
  }
}

// An auditor, or a member of staff.
pub check Auditor { pub readonly user: User }

pub Auditor is verbs.Caller<Text> {
  checks = ["auditor"]
  role = Int(Role.auditor)
  fn admit(take by: SignedIn<Text>, _given: (), edit _tx: verbs.NoDatabase) -> Auditor {
    Auditor { user: user_of(by) }
  }
}

// ## Accounts

pub type Accounts {}

Accounts is tables.Shared {
  name = "account"
  fixed = ["role"]
}

pub fn accounts_for_staff(_: Staff<Text>) -> Writable<Accounts, Everyone> { Accounts.rows() }

// Everyone can look vendors up, since a bill has to name the one that issued it.
pub fn visible_accounts(user: User) -> Rows<Accounts> {
  if user.is_commission() { return Accounts.rows().read_only() }
  Accounts.rows().where("(role = 'vendor' or id = {user.id})").read_only()
}

// ## Rulebooks and productions

pub type Rulebooks {}
Rulebooks is tables.Shared { name = "rulebook" }

pub fn rulebooks() -> Rows<Rulebooks> { Rulebooks.rows().read_only() }

pub fn rulebooks_for_staff(_: Staff<Text>) -> Writable<Rulebooks, Everyone> { Rulebooks.rows() }

pub type Productions {}

Productions is tables.Shared {
  name = "production"
  fixed = ["producer_id", "rulebook_id"]
}

pub fn productions_for_staff(_: Staff<Text>) -> Writable<Productions, Everyone> {
  Productions.rows()
}

pub fn productions_to_audit(_: Auditor) -> Writable<Productions, Everyone> { Productions.rows() }

pub fn visible_productions(user: User) -> Rows<Productions> {
  if user.is_commission() { return Productions.rows().read_only() }
  Productions.rows().where("producer_id = {user.id}").read_only()
}

pub fn own_productions(user: User) -> Rows<Productions> {
  user.require_business()
  visible_productions(user)
}

// ## Bills

pub type Bills {}
Bills is tables.Shared { name = "bill" }

pub fn visible_bills(user: User) -> Rows<Bills> {
  if user.is_commission() { return Bills.rows().read_only() }
  Bills.rows().where_any(["customer_id = {user.id}", "vendor_id = {user.id}"]).read_only()
}

pub fn received_bills(user: User) -> Writable<Bills, Everyone> {
  user.require_business()
  Bills.rows().restrict_to("customer_id = {user.id}")
}

// Staff can remove anyone's, as when a bill was recorded by someone it wasn't sent to.
pub fn removable_bills(user: MaybeStaff<Text>) -> Writable<Bills, Everyone> {
  if user.staff is not none { Bills.rows() } else { received_bills(user_of(user.caller)) }
}

// Those that an older build stored, whoever's they are. There are none once the server is serving.
pub fn unkeyed_bills() -> Writable<Bills, Everyone> { Bills.rows().where("unpadded_key is null") }

// ## Portions

pub type Portions {}

Portions is tables.Shared {
  name = "portion"
  fixed = ["production_id", "parent_id", "bill_id", "vendor_id", "customer_id", "cents"]
}

pub fn visible_portions(user: User) -> Rows<Portions> {
  if user.is_commission() { return Portions.rows().read_only() }
  Portions.rows().where_any(["customer_id = {user.id}", "vendor_id = {user.id}"]).read_only()
}

// The same rows, for a subquery that finds them by their id, bill or parent. No index fits this
// condition, or Postgres might go through all of a new business's portions each time.
pub fn visible_portions_to_look_up(user: User) -> Rows<Portions> {
  if user.is_commission() { return Portions.rows().read_only() }
  Portions.rows().where("{user.id} = any(array[customer_id, vendor_id])").read_only()
}

pub fn claimed_portions(user: User) -> Writable<Portions, Everyone> {
  user.require_business()
  Portions.rows().restrict_to("customer_id = {user.id}")
}

pub fn removable_portions(user: MaybeStaff<Text>) -> Writable<Portions, Everyone> {
  if user.staff is not none { Portions.rows() } else { claimed_portions(user_of(user.caller)) }
}

// The production that one of these portions is in. Only writable rows can be locked.
pub fn production_to_lock(
  portions: Writable<Portions, Everyone>,
  id: Int,
) -> Writable<Productions, Everyone> {
  Productions.rows().where("id = (select production_id from {portions} where portion.id = {id})")
}

// Likewise, each production that claims a portion of one of the user's bills.
pub fn claimants_to_lock(user: User, bill_id: Int) -> Writable<Productions, Everyone> {
  Productions.rows().where("""
    id = any(array(
      select distinct production_id from {visible_portions_to_look_up(user)} where portion.bill_id = {bill_id}))
    """)
}

pub fn uncertified_portions(_: Staff<Text>) -> Writable<Portions, Everyone> {
  Portions.rows().where(
    "production_id in (select id from {Productions.rows()} where production.certified_at is null)"
  )
}

pub fn own_jobs(user: User) -> Writable<Portions, Everyone> {
  user.require_business()
  Portions.rows().restrict_to("vendor_id = {user.id}")
}

// Every level of a production that the user can see. Its producer may only be told the sums, so
// package.stet lets only totals.stet call this.
pub fn portions_to_follow(user: User, production_id: Int) -> Rows<Portions> {
  Portions.rows()
    .where("""
      production_id = (select id from {visible_productions(user)} where production.id = {production_id})
      """)
    .read_only()
}

// ## Rulings

pub type Rulings {}
Rulings is tables.Shared { name = "ruling" }

pub fn all_rulings(_: Auditor) -> Writable<Rulings, Everyone> { Rulings.rows() }

fn standing_rulings() -> Rows<Rulings> { Rulings.rows().where("stands_on is not null").read_only() }

// A vendor sees those on its own jobs. Its customer doesn't.
pub fn visible_standing_rulings(user: User) -> Rows<Rulings> {
  if user.is_commission() { return standing_rulings() }
  standing_rulings().where("vendor_id = {user.id}")
}

pub data Struck is Row { portion_id: Int }

// Which of the portions that the user can see have a strike on them. That's all a customer is told.
pub fn struck_portions(user: User) -> Rows<Struck> {
  """
    select portion_id from {standing_rulings()}
    where kind = 'strike'
      and (select true from {visible_portions_to_look_up(user)} where portion.id = ruling.portion_id)
    """
}

// Whether a limit or a strike stands on any portion of one of the user's bills. A customer only
// learns that from a refusal, which doesn't say which it is.
pub fn has_ruled_portion(user: User, edit tx: Tx, bill_id: Int) -> Bool {
  tx.one<Int>("""
    select id from {visible_portions_to_look_up(user)}
    where bill_id = {bill_id} and (select true from {standing_rulings()} where stands_on = portion.id)
    limit 1
    """)
    is not none
}

// These go with `portions_to_follow`, and only totals.stet may call this either.
pub fn rulings_to_follow(user: User, production_id: Int) -> Rows<Rulings> {
  standing_rulings().where("""
    production_id = (select id from {visible_productions(user)} where production.id = {production_id})
    """)
}
