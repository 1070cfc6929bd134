// A rulebook holds the commission's rates. It never changes, so new rates are a new rulebook, and a
// production keeps the one that it began with.
import json { Json }
import sql { Row }
import server/db { Page, Tx }
import server/http { Created, Staff }
import server/row
import server/verbs { Verbs }
import ./access { User }
import ./api { Added, Name, Paging }
import ./rules { Rules }

pub fn add_routes(edit router: http.Router<Text>) {
  router.read("GET /rulebooks", list_rulebooks)
  router.change("POST /rulebooks", add_rulebook)
}

pub data Rulebook is Json, Row { id: Int, name: Text, rules: Rules }

fn list_rulebooks(_: User, paging: Paging) -> Page<Rulebook> {
  db.page<Rulebook>(access.rulebooks(), "id", paging.page())
}

data NewRulebook is Json { name: Name, rules: Rules }

fn add_rulebook(staff: Staff<Text>, edit tx: Tx, new: NewRulebook) -> Created<Added> {
  Created(row.required(tx.execute_one<Added>("""
    insert into {access.rulebooks_for_staff(staff)} (name, markup_cap_bps, undocumented_allowance_bps)
    values ({new.name}, {new.rules.markup_cap_bps}, {new.rules.undocumented_allowance_bps})
    returning id
    """)))
}
