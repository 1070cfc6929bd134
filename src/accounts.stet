// The commission's staff register everyone who takes part.
import error
import json { Json }
import sql { Row }
import server/auth
import server/db { Page, Tx }
import server/http { Created, Staff }
import server/row
import server/verbs { Verbs }
import ./access { Role, User }
import ./api { Added, Name, Paging }
import ./rules { Location }

pub fn add_routes(edit router: http.Router<Text>) {
  router.read("GET /accounts", list_accounts)
  router.change("POST /accounts", add_account)
  router.with(
    api.bulk_change,
    group => group.change("PUT /accounts/:id/location", correct_location),
  )

  // A token is never stored, so a retry can't be sent the same one. It gets a new one.
  router.change("POST /accounts/:id/token", replace_token, key: :ignored)
}

data Account is Json, Row { id: Int, name: Text, role: Role, location: Location? }

fn list_accounts(user: User, paging: Paging) -> Page<Account> {
  db.page<Account>(access.visible_accounts(user), "id", paging.page())
}

data NewAccount is Json { name: Name, role: Role, location: Location? }

fn add_account(staff: Staff<Text>, edit tx: Tx, new: NewAccount) -> Created<Added> {
  if (new.role == :vendor) != (new.location is not none) {
    fail error.bad_request("A vendor needs a location, and nobody else has one.")
  }

  Created(row.required(tx.execute_one<Added>("""
    insert into {access.accounts_for_staff(staff)} (name, role, location)
    values ({new.name}, {new.role}, {new.location}) returning id
    """)))
}

data CorrectedLocation is Json { location: Location }

// This applies to every production that isn't certified yet, as when a vendor's local office turns
// out to be a mailbox.
fn correct_location(staff: Staff<Text>, edit tx: Tx, id: Int, new: CorrectedLocation) {
  tx.must_change("""
    update {access.accounts_for_staff(staff)} set location = {new.location}
    where id = {id} and role = 'vendor'
    """)
  tx.execute("""
    update {access.uncertified_portions(staff)} set location = {new.location}
    where vendor_id = {id}
    """)
}

// The account's last token stops working.
fn replace_token(staff: Staff<Text>, edit tx: Tx, id: Int) -> http.Response {
  token = auth.new_token()
  tx.must_change(
    "update {access.accounts_for_staff(staff)} set token_hash = {token.hash} where id = {id}"
  )
  http.json_with_token(201, "token", token)
}
