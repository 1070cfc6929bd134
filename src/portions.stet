// Claims on bills. A producer claims a portion of a bill as an invoice of a production, and a
// vendor attaches one as a cost of a job that it was paid for. The database refuses a claim that
// doesn't fit, by the rules in database_rules.stet.
import error
import json { Json }
import sql { Row, Rows }
import server/db { Page, Tx }
import server/http { Created, MaybeStaff }
import server/row
import server/verbs { Verbs }
import ./access { User }
import ./api { Added, Paging, RowId }
import ./locks
import ./money { PositiveCents }
import ./rules { Location }

pub fn add_routes(edit router: http.Router<Text>) {
  router.read("GET /portions", list_portions)
  router.change("POST /productions/:id/invoices", submit_invoice)
  router.change("POST /portions/:id/costs", attach_cost)
  router.with(api.bulk_change, group => group.change("DELETE /portions/:id", withdraw))
}

data Claimed is Json, Row {
  id: Int,
  production_id: Int,
  parent_id: Int?,
  bill_id: Int,
  cents: Int,
  struck: Bool,
}

data Filter is http.Query { production_id: Int? = none, bill_id: Int? = none }

fn list_portions(user: User, filter: Filter, paging: Paging) -> Page<Claimed> {
  var rows = access.visible_portions(user)
  if filter.production_id is some(id) { rows = rows.where("production_id = {id}") }
  if filter.bill_id is some(id) { rows = rows.where("bill_id = {id}") }
  claimed: Rows<Claimed> = """
    select id, production_id, parent_id, bill_id, cents,
      (select count(*) > 0 from {access.struck_portions(user)} strike
        where strike.portion_id = portion.id) as struck
    from {rows}
    """
  db.page<Claimed>(claimed, "id", paging.page())
}

data NewPortion is Json { bill_id: Int, cents: PositiveCents }

fn submit_invoice(user: User, edit tx: Tx, id: Int, new: NewPortion) -> Created<Added> {
  production = error.found(tx.find<RowId>(access.own_productions(user), id))
  add_portion(user, edit tx, production.id, none, new)
}

data Parent is Row { id: Int, production_id: Int }

fn attach_cost(user: User, edit tx: Tx, id: Int, new: NewPortion) -> Created<Added> {
  job = error.found(tx.find<Parent>(access.own_jobs(user), id))
  add_portion(user, edit tx, job.production_id, job.id, new)
}

data Vendor is Row { id: Int, location: Location }

fn add_portion(
  user: User,
  edit tx: Tx,
  production_id: Int,
  parent_id: Int?,
  new: NewPortion,
) -> Created<Added> {
  vendor = tx.one<Vendor>("""
    select id, location from {access.visible_accounts(user)}
    where location is not null
      and id = (select vendor_id from {access.received_bills(user)} where bill.id = {new.bill_id})
    """)
    else fail error.not_found("You haven't recorded such a bill.")

  Created(row.required(tx.execute_one<Added>("""
    insert into {access.claimed_portions(user)}
      (production_id, parent_id, bill_id, vendor_id, customer_id, location, cents)
    values ({production_id}, {parent_id}, {new.bill_id}, {vendor.id}, {user.id}, {vendor.location},
      {new.cents})
    returning id
    """)))
}

// Everything beneath the portion goes with it, and all of those bills can be claimed again.
fn withdraw(user: MaybeStaff<Text>, edit tx: Tx, id: Int) {
  portions = access.removable_portions(user)
  if user.staff is none { locks.require_not_under_review(edit tx, portions, id) }

  removed = tx.execute_and_count("delete from {portions} where id = {id}") catch e {
    if e.cause is not :foreign_key(_) { fail e }
    fail error.conflict("A ruling stands on that portion or beneath it, so it can't be withdrawn.")
  }

  if removed == 0 { fail error.not_found() }
}
