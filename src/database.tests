// Writes straight to the tables, as a route that's added later might, to test that the database
// keeps each rule by itself.
import keys
import sql
import server/scenarios
import server/test_db
import ./scenes { enroll, harbor_lights, test_keys, with_server }

with scenarios, Keys, keys.KeyChecks = test_keys()

// Why the database refused a statement, or nothing if it didn't.
fn refusal_of(statement: sql.Statement) -> Text {
  with db.Pool = db.new_pool(), db.Db = test_db.of_scene() {
    _ = db.execute(statement) catch e { return "{e.detail()}" }
  }

  ""
}

// The proofs in spend_claims.stet suppose this, as `is_storable`. Its limit of 100,000 portions is
// tested in test/largest.py.
test "the database only holds trees that can be followed" {
  with_server(() => {
    film = harbor_lights()
    (top, middle, bottom) = (film.sets_job, film.steel_job, film.welding_job)
    elsewhere = film.producer.invoice_from(film.sets, enroll("sequel", film.producer), 800)
    its_cost = film.sets.cost_from(film.steel, elsewhere, 1)

    for not_older in [middle, bottom] {
      expect refusal_of("update portion set parent_id = {not_older} where id = {middle}")
        .contains("portion_check")
    }

    expect refusal_of("update portion set parent_id = 0 where id = {middle}")
      .contains("portion_parent_id")

    // These are another vendor's job, and a job of another production.
    _ = film.sets.state(top)  // This leaves room for them, so that no other rule is broken.
    for cost in [bottom, its_cost] {
      expect refusal_of("update portion set parent_id = {top} where id = {cost}")
        .contains("cost_belongs_to_its_job")
    }

    // Nor can a job pass to another vendor, and leave its costs behind.
    bill = film.producer.record_bill(film.catering, "spare", 800).int_at("id")
    expect refusal_of("""
      update portion set bill_id = {bill}, vendor_id = {film.catering.id} where id = {elsewhere}
      """)
      .contains("cost_belongs_to_its_job")

    expect refusal_of("update portion set cents = 0 where id = {its_cost}")
      .contains("portion_cents")
    expect refusal_of("update portion set own_work_cents = -1").contains("portion_own_work_cents")
    expect refusal_of("update portion set markup_cents = -1").contains("portion_markup_cents")
    expect refusal_of("update portion set location = 'nearby'").contains("portion_location")
    expect refusal_of("""
      insert into bill (vendor_id, customer_id, number, number_key, description, cents)
      values ({film.sets.id}, {film.producer.id}, 'x', 'x', 'x', 100000000001)
      """)
      .contains("bill_cents")

    for (cap, allowance) in [(-1, 0), (10_001, 0), (0, -1), (0, 10_001)] {
      expect refusal_of("""
        insert into rulebook (name, markup_cap_bps, undocumented_allowance_bps)
        values ('x', {cap}, {allowance})
        """)
        .contains("bps_check")
    }
  })
}

test "no write claims a bill beyond its value, or accounts for more than a vendor was paid" {
  with_server(() => {
    film = harbor_lights()
    expect refusal_of("update portion set cents = 501 where id = {film.catering_job}")
      .contains("beyond its value")
    expect refusal_of("""
      update bill set cents = cents - 1, first_details = (number, description, cents)::text
      """)
      .contains("beyond its value")
    spare = film.producer.record_bill(film.sets, "spare", 1).int_at("id")
    for refusal in [
      refusal_of("update bill set unpadded_key = null"),
      refusal_of("update bill set number_key = 'x' where id = {spare}"),
      refusal_of("update bill set vendor_id = {film.steel.id} where id = {spare}"),
      refusal_of("update bill set customer_id = {film.steel.id} where id = {spare}"),
    ] {
      expect refusal.contains("bill_keeps_its_parties_and_keys")
    }

    expect refusal_of("""
      insert into bill (vendor_id, customer_id, number, number_key, description, cents)
      values ({film.sets.id}, {film.producer.id}, 'x', 'x', 'x', 1)
      """)
      .contains("bill_has_its_keys")
    expect refusal_of("""
      insert into bill (vendor_id, customer_id, number, number_key, unpadded_key, description, cents)
      values ({film.sets.id}, {film.producer.id}, 'spare', 'spare', 'spare', 'x', 1)
      """)
      .contains("already been recorded")
    expect refusal_of("delete from bill").contains("portion_bill_id")

    expect refusal_of("update portion set cents = 4999 where id = {film.steel_job}")
      .contains("more money than")
    expect refusal_of("update portion set cents = 5000 where id = {film.steel_job}").is_empty()
  })
}

test "no write changes a certified production" {
  with_server(() => {
    film = harbor_lights()
    elsewhere = film.producer.invoice_from(film.sets, enroll("sequel", film.producer), 800)
    _ = film.auditor.certify(film.id, 4_700)

    expect refusal_of("update production set certified_cents = 1 where id = {film.id}")
      .contains("certificate_is_final")
    expect refusal_of("""
      update production set certified_cents = null, certified_by = null, certified_at = null
      """)
      .contains("certificate_is_final")
    expect refusal_of("update rulebook set markup_cap_bps = 0").contains("rulebook_is_final")
    expect refusal_of("update portion set location = 'outside'").contains("is certified")
    expect refusal_of("delete from portion").contains("is certified")
    expect refusal_of("update portion set production_id = {film.id} where id = {elsewhere}")
      .contains("portion_never_moves")
  })
}

test "no write certifies a production with a markup cap for each level" {
  with_server(() => {
    film = harbor_lights()
    expect refusal_of("""
      update production set certified_cents = 4700, certified_by = 1, certified_at = now()
      where id = {film.id}
      """)
      .contains("certificate_shares_the_cap")
  })
}

test "no write changes the record of a ruling, or adds one that doesn't fit its portion" {
  with_server(() => {
    film = harbor_lights()
    _ = film.auditor.limit(film.welding_job, 5)
    expect refusal_of("update ruling set reason = 'none'").contains("ruling_is_final")
    expect refusal_of("delete from ruling").contains("ruling_is_kept")
    expect refusal_of("delete from portion where parent_id is null").contains("ruling_stands_on")
    expect refusal_of("update ruling set stands_on = null").contains("ruling_is_final")

    misfit = "ruling_fits_its_portion"
    for (production, portion, vendor, limit, why) in [
      (enroll("sequel", film.producer), film.catering_job, film.catering.id, 500, misfit),
      (film.id, 99, film.catering.id, 500, "ruling_stands_on"),
      (film.id, film.catering_job, film.sets.id, 500, misfit),
      (film.id, film.catering_job, film.catering.id, 501, misfit),
    ] {
      expect refusal_of("""
        insert into ruling
          (production_id, portion_id, stands_on, vendor_id, bill_number, kind,
            own_work_cents, reason, auditor_id)
        values ({production}, {portion}, {portion}, {vendor}, '500', 'limit', {limit}, 'why', 1)
        """)
        .contains(why)
    }
  })
}

test "no write hides a corrected bill from a revision" {
  with_server(() => {
    film = harbor_lights()
    expect refusal_of("update bill set cents = cents + 1").contains("bill_keeps_its_first_details")
    expect film.producer.correct_bill(1, "1", 10_000).status() == 204
    expect refusal_of("update bill set first_details = (number, description, cents)::text")
      .contains("bill_keeps_its_first_details")
  })
}
