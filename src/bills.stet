// A producer or a vendor records each bill that it has received, before it claims portions of it.
import error
import json { Json }
import sql { Row, Rows }
import server/db { Page, Tx }
import server/http { Created, MaybeStaff }
import server/row
import server/verbs { Verbs }
import ./access { Role, User }
import ./api { Added, Name, Paging }
import ./bill_numbers { BillNumber }
import ./locks
import ./money { PositiveCents }

pub fn add_routes(edit router: http.Router<Text>) {
  router.read("GET /bills", list_bills)
  router.change("POST /bills", record_bill)
  router.change("PUT /bills/:id", correct_bill)
  router.change("DELETE /bills/:id", remove_bill)
}

data Bill is Json, Row {
  id: Int,
  vendor_id: Int,
  customer_id: Int,
  number: Text,
  description: Text,
  cents: Int,
  claimed_cents: Int,  // across all productions
}

fn list_bills(user: User, paging: Paging) -> Page<Bill> {
  bills: Rows<Bill> = """
    select id, vendor_id, customer_id, number, description, cents,
      (select coalesce(sum(portion.cents), 0)::bigint from {access.visible_portions_to_look_up(user)}
        where portion.bill_id = bill.id) as claimed_cents
    from {access.visible_bills(user)}
    """
  db.page<Bill>(bills, "id", paging.page())
}

data NewBill is Json { vendor_id: Int, number: BillNumber, description: Name, cents: PositiveCents }

// The database refuses the number of another bill from the same vendor.
fn record_bill(user: User, edit tx: Tx, new: NewBill) -> Created<Added> {
  bills = access.received_bills(user)
  accounts = access.visible_accounts(user)
  if tx.one<Role>("select role from {accounts} where id = {new.vendor_id}") != :vendor {
    fail error.not_found("There's no such vendor.")
  }

  if new.vendor_id == user.id {
    fail error.bad_request("A vendor can't be its own supplier.")
  }

  key = bill_numbers.key_of(new.number)
  Created(row.required(tx.execute_one<Added>("""
    insert into {bills}
      (vendor_id, customer_id, number, number_key, unpadded_key, description, cents)
    values ({new.vendor_id}, {user.id}, {new.number}, {key}, {bill_numbers.unpadded(key)},
      {new.description}, {new.cents})
    returning id
    """)))
}

data CorrectedBill is Json { number: BillNumber, description: Name, cents: PositiveCents }
data Recorded is Row { id: Int, number: Text, number_key: Text, description: Text, cents: Int }

// The database refuses another bill's number, and an amount that's less than what's claimed.
fn correct_bill(user: User, edit tx: Tx, id: Int, new: CorrectedBill) {
  bills = access.received_bills(user)
  bill = error.found(tx.find<Recorded>(bills, id))
  if bill.number == new.number and bill.description == new.description and bill.cents == new.cents {
    return
  }

  locks.require_bill_not_certified_or_under_review(user, edit tx, id)

  // Another key frees some way to type the old number, and a raise adds cents. Either could then be
  // claimed free of the ruling.
  key = bill_numbers.key_of(new.number)
  frees_a_claim = key != bill.number_key or new.cents > bill.cents
  if frees_a_claim and access.has_ruled_portion(user, edit tx, id) {
    fail error.conflict(
      "A portion of that bill is limited or struck, so its number can't change, nor its amount rise."
    )
  }

  tx.must_change("""
    update {bills}
    set number = {new.number}, number_key = {key}, unpadded_key = {bill_numbers.unpadded(key)},
      description = {new.description}, cents = {new.cents},
      first_details = coalesce(first_details, (number, description, cents)::text)
    where id = {id}
    """)
}

// The portions' foreign key refuses this while any of the bill is claimed.
fn remove_bill(user: MaybeStaff<Text>, edit tx: Tx, id: Int) {
  tx.must_change("delete from {access.removable_bills(user)} where id = {id}")
}
