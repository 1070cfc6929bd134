// Refuses the changes that a review or a certificate forbids, where the database can't.
//
// The database refuses a new portion under review, and any write to a certified production's
// portions. But it has to let staff update and delete portions under review, so a business's
// statements and withdrawals are checked here. So are corrections of bills, since a rule that read
// their portions would slow down every write of a portion.
//
// Each check also locks the productions that it read, so that a review waits for a change that has
// already passed. The lock isn't a shared one, or a stream of overlapping requests could keep the
// review waiting forever.
import error
import sql { Everyone, Row, Writable }
import server/db { Tx }
import ./access { Portions, User }
import ./refusals

// Refuses a change to a portion whose production is under review. It's 404 if the portion isn't one
// of `portions`.
pub fn require_not_under_review(
  edit tx: Tx,
  portions: Writable<Portions, Everyone>,
  portion_id: Int,
) {
  production = access.production_to_lock(portions, portion_id)
  if error.found(tx.one<Bool>("select under_review from {production} for no key update")) {
    fail error.conflict("{refusals.under_review}")
  }
}

data Claimant is Row { is_certified: Bool, under_review: Bool }

// A bill is paperwork of each production that claims some of it. So this refuses a change to it if
// any of those is certified or under review.
pub fn require_bill_not_certified_or_under_review(user: User, edit tx: Tx, bill_id: Int) {
  claimants = tx.all<Claimant>("""
    select certified_at is not null as is_certified, under_review
    from {access.claimants_to_lock(user, bill_id)} order by id for no key update
    """)

  if claimants.any(each => each.is_certified) {
    fail error.conflict("That bill is in a certified production, so it can't change.")
  }

  if claimants.any(each => each.under_review) {
    fail error.conflict("That bill is in a production under review, so you can't change it.")
  }
}
