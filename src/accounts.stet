// The commission's staff register everyone who takes part.
import error
import json { Json }
import server/db { Tx }
import server/http { Created, Staff }
import server/row
import server/verbs { Verbs }
import ./access { Role }
import ./api { Added, Name }
import ./rules { Location }

pub fn add_routes(edit router: http.Router<Text>) { router.change("POST /accounts", add_account) }

data NewAccount is Json { name: Name, role: Role, location: Location? }

fn add_account(staff: Staff<Text>, edit tx: Tx, new: NewAccount) -> Created<Added> {
  if (new.role == :vendor) != (new.location is not none) {
    fail error.bad_request("A vendor needs a location, and nobody else has one.")
  }

  Created(row.required(tx.execute_one<Added>("""
    insert into {access.accounts_for_staff(staff)} (name, role, location)
    values ({new.name}, {new.role}, {new.location}) returning id
    """)))
}
