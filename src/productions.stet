// Staff enroll a production, and name its producer and its rulebook.
import error
import json { Json }
import sql { Row }
import server/db { Page, Tx }
import server/http { Created, Staff }
import server/row
import server/verbs { Verbs }
import ./access { Role, User }
import ./api { Added, Name, Paging, RowId }

pub fn add_routes(edit router: http.Router<Text>) {
  router.read("GET /productions", list_productions)
  router.change("POST /productions", add_production)
}

pub data Production is Json, Row {
  id: Int,
  title: Text,
  producer_id: Int,
  rulebook_id: Int,
  under_review: Bool,
  certified_cents: Int?,
  certified_by: Int?,
  certified_at: Moment?,
}

fn list_productions(user: User, paging: Paging) -> Page<Production> {
  db.page<Production>(access.visible_productions(user), "id", paging.page())
}

data NewProduction is Json { title: Name, producer_id: Int, rulebook_id: Int }

fn add_production(staff: Staff<Text>, edit tx: Tx, new: NewProduction) -> Created<Added> {
  accounts = access.accounts_for_staff(staff)
  if tx.one<Role>("select role from {accounts} where id = {new.producer_id}") != :producer {
    fail error.not_found("There's no such producer.")
  }

  if tx.find<RowId>(access.rulebooks(), new.rulebook_id) is none {
    fail error.not_found("There's no such rulebook.")
  }

  Created(row.required(tx.execute_one<Added>("""
    insert into {access.productions_for_staff(staff)} (title, producer_id, rulebook_id)
    values ({new.title}, {new.producer_id}, {new.rulebook_id}) returning id
    """)))
}
