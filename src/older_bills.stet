// Works out the keys of the bills that an older build stored, which a migration can't do in SQL.
import sql { Row }
import server/db
import ./access
import ./bill_numbers

data UnkeyedBill is Row { id: Int, number: Text }

// The server calls this before it serves. Copies may run it together, and it can be interrupted.
pub fn add_keys() {
  bills = access.unkeyed_bills()
  var after = 0
  loop {
    batch = db.all<UnkeyedBill>(
      "select id, number from {bills} where id > {after} order by id limit 1000"
    )
    after = batch.last()?.id else return

    (ids, keys) = (batch.map(bill => bill.id), batch.map(bill => bill_numbers.key_of(bill.number)))
    unpadded = keys.map(key => bill_numbers.unpadded(key))
    _ = db.execute("""
      update {bills}
      set number_key = ({keys}::text[])[array_position({ids}::bigint[], id)],
        unpadded_key = ({unpadded}::text[])[array_position({ids}::bigint[], id)]
      where id = any({ids})
      """)
  }
}
