// Tests of the whole server. They find each route by themselves, including any that's added later.
import keys
import server/access_test { Customer }
import server/request_search
import server/scenarios
import server/test_db
import ./scenes { add_person, add_vendor, admin, enroll, staff, test_keys, with_server }

with scenarios, Keys, keys.KeyChecks = test_keys()

// A producer, its vendor and that vendor's supplier, with two of everything that a list shows.
fn set_up_chain(name: Str) -> Customer {
  producer = add_person(name, :producer)
  (vendor, supplier) = (add_vendor("{name} sets", :local), add_vendor("{name} mill", :outside))
  _ = staff().correct_location(supplier, :outside)
  film = enroll("{name} film", producer)
  _ = enroll("{name} sequel", producer)

  bill = producer.record_bill(vendor, "{name} 1", 1_000_000).int_at("id")
  timber = vendor.record_bill(supplier, "{name} 2", 1_000_000).int_at("id")
  mistyped = producer.record_bill(vendor, "{name} 4", 10).int_at("id")
  _ = producer.correct_bill(mistyped, "{name} 3", 100)
  for cents in [90_000, 80_000] {
    job = producer.submit(film, bill, cents).int_at("id")
    _ = vendor.state(job, own_work: 100, markup: 10)
    _ = supplier.state(vendor.attach(job, timber, 500).int_at("id"), own_work: 50)
  }

  for path in ["/accounts", "/productions", "/bills", "/portions"] {
    read_second_page(producer, path)
  }

  read_second_page(vendor, "/jobs")

  auditor = add_person("{name} auditor", :auditor)
  _ = auditor.set_review(film, false)
  cost = supplier.client.get("/jobs").int_at("items.0.portion_id")
  _ = auditor.strike(cost, reason: "{name} timber was made up")
  _ = auditor.limit(cost, 20, reason: "{name} timber was padded")
  read_second_page(auditor, "/productions/{film}/rulings")

  Customer {
    people: [producer.client, vendor.client, supplier.client],
    staff: [admin(), auditor.client],
    staff_only: [
      "POST PUT /accounts/*",
      "POST /rulebooks",
      "POST /productions",
      "/productions/:id/report",
      "/productions/:id/certify",
      "/productions/:id/review",
      "/productions/:id/rulings",
      "/portions/:id/rulings",
      "GET /productions/:id/invoices",
      "GET /portions/:id/*",
    ],
    refused: [
      (
        auditor.client,
        "POST PUT DELETE /* except /productions/:id/certify /productions/:id/review /portions/:id/rulings",
      ),
    ],
    never_sees: [
      ([producer.client], "select evidence from portion"),
      ([producer.client, vendor.client], "select reason from ruling"),
      ([producer.client], "select number from bill where id = {timber}"),
      ([vendor.client], "select evidence from portion where vendor_id = {supplier.id}"),
    ],
    never_changes: [
      ([producer.client, supplier.client], "select * from bill where customer_id = {vendor.id}"),
      ([vendor.client, supplier.client], "select id, cents from portion where parent_id is null"),
    ],
  }
}

fn read_second_page(reader: scenes.Party, path: Str) {
  _ = reader.client.get("{path}?after={reader.client.get("{path}?limit=1").text_at("next")}")
}

test "each route keeps businesses apart" {
  set_time_limit(5m)
  access_test.run(
    with_server,
    set_up_chain,
    [
      :shared_reply("GET /accounts"),  // Everyone can look vendors up, and record a bill from any.
      :shared_input("POST /bills", "vendor_id"),
      :shared_reply("GET /rulebooks"),
    ],
    read_rows: test_db.rows,
  )
}

test "no run of requests gets a 500" (seed: request_search.Seed) {
  set_time_limit(5m)
  request_search.run(with_server, seed, set_up_chain)
}
