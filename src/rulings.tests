import keys
import tasks
import server/scenarios { kill, start }
import ./scenes { Party, Payroll, enroll, race_statuses, staff, test_keys, with_server }

with scenarios, Keys, keys.KeyChecks = test_keys()

fn Payroll.entries(self, query: Str = "") -> List<Entry> {
  page = @auditor.client.get("/productions/{@id}/rulings{query}")
  json.decode<List<Entry>>(page.json_at("items"))
}

test "a production's list has each of its rulings, oldest first" {
  with_server(() => {
    film = Payroll()
    elsewhere = film.producer.invoice_from(film.c, enroll("sequel", film.producer), 500)
    began = Clock.now()
    made = film.auditor.limit(film.at_a, 200_000, reason: "é".repeat(200))
    ended = Clock.now()
    expect made.status() == 201 and film.auditor.strike(elsewhere).status() == 201
    expect staff().strike(film.at_c).status() == 201
    expect film.auditor.limit(film.at_a, 0).status() == 201

    kill()
    start([])
    entries = film.entries()
    expect began <= entries[0].at <= ended
    expect entries[0] == Entry {
      id: made.int_at("id"),
      portion_id: film.at_a,
      vendor_id: film.a.id,
      bill_number: "200000",
      kind: :limit,
      own_work_cents: 200_000,
      reason: "é".repeat(200),
      auditor_id: film.auditor.id,
      at: entries[0].at,
    }

    expect entries.map(each => each.own_work_cents) == [200_000, none, 0]
    expect entries[1].kind == :strike and entries[1].auditor_id == staff().id

    next = staff().client.get("/productions/{film.id}/rulings?limit=2").text_at("next")
    expect film.entries("?after={next}") == entries[2..]
    expect film.auditor.client.get("/productions/99/rulings").status() == 404
  })
}

test "a ruling with a bad body, or from a business, is refused and leaves no record" {
  with_server(() => {
    film = Payroll()
    for cents in [200_001, -1] { expect film.auditor.limit(film.at_a, cents).status() == 400 }
    expect film.auditor.strike(film.at_a, reason: "x".repeat(201)).status() == 400
    for body in [
      `{"kind":"limit","reason":"why"}`,
      `{"kind":"limit","own_work_cents":null,"reason":"why"}`,
      `{"kind":"strike","own_work_cents":1,"reason":"why"}`,
      `{"own_work_cents":0,"reason":"why","kind":"strike"}`,
      `{"kind":"strike","reason":""}`,
      `{"kind":"strike","reason":" "}`,
      `{"kind":"lift"}`,
      `{"kind":"lift","own_work_cents":1,"reason":"why"}`,
      `{"kind":"waive","reason":"why"}`,
      `{"reason":"why"}`,
    ] {
      expect film.auditor.client.post("/portions/{film.at_a}/rulings", body).status() == 400
    }

    for business in [film.producer, film.a] {
      expect business.strike(film.at_a).status() == 403
      expect business.client.get("/productions/{film.id}/rulings").status() == 403
    }

    expect film.auditor.strike(99).status() == 404
    expect film.auditor.lift(film.at_a).status() == 409
    expect film.entries().is_empty()
  })
}

test "nobody withdraws a portion above a ruling, and the record outlasts the portion and its bill" {
  with_server(() => {
    film = Payroll()
    bill = film.c.client.get("/jobs").int_at("items.0.bill_id")
    _ = film.auditor.limit(film.at_c, 10_000)
    for refused in [
      film.b.withdraw(film.at_c),
      film.producer.withdraw(film.at_a),
      staff().withdraw(film.at_a),
    ] {
      expect refused.status() == 409 and refused.contains("ruling")
    }

    expect film.a.withdraw(film.at_x).status() == 204

    expect film.auditor.lift(film.at_c).status() == 201
    entries = film.entries()
    expect film.producer.withdraw(film.at_a).status() == 204
    expect film.b.remove_bill(bill).status() == 204
    expect film.entries() == entries and entries.map(each => each.kind) == [:limit, :lift]
    expect entries.all(each => each.portion_id == film.at_c and each.bill_number == "50000")
  })
}

test "of several lifts that race, only one is made" {
  set_time_limit(120s)
  with_server(() => {
    film = Payroll()
    _ = film.auditor.strike(film.at_c)
    statuses =
      simulate(only: [], () => tasks.map_index(3, _ => film.auditor.lift(film.at_c).status()))
    expect statuses.sorted() == [201, 409, 409]
    expect film.entries().map(each => each.kind) == [:strike, :lift]
  })
}

test "rulings that race are all made, and the last in the list stands" {
  set_time_limit(120s)
  with_server(() => {
    film = Payroll()
    statuses =
      simulate(only: [], () => tasks.map_index(3, at => film.auditor.limit(film.at_c, at).status()))
    entries = film.entries()
    expect statuses == [201, 201, 201] and entries.size == 3
    expect entries[2].own_work_cents
      == film.c.client.get("/jobs").int_at("items.0.ruling.own_work_cents")
  })
}

test "when a ruling races a withdrawal above it, only one of them happens" {
  set_time_limit(120s)
  with_server(() => {
    film = Payroll()
    statuses =
      race_statuses(() => film.auditor.strike(film.at_c), () => film.producer.withdraw(film.at_a))

    outcome = (statuses[0], statuses[1], film.entries().size)
    expect outcome == (201, 409, 1) or outcome == (404, 204, 0)
  })
}

fn struck_for(reader: Party) -> List<(Int, Bool)> {
  page = json.parse(reader.client.get("/portions").body)
  page.at("items").items().map(item => (item.at("id").int(), item.at("struck").bool()))
}

test "a limit shows to the auditor and its vendor beside the statement, and not to the customer" {
  with_server(() => {
    film = Payroll()
    customers_view = film.producer.client.get("/portions").body
    _ = film.auditor.strike(film.at_a)
    _ = film.auditor.limit(film.at_a, 20_000, reason: "Crew lived elsewhere")

    for (reader, path, field) in [
      (film.a, "/jobs", "items.0"),
      (film.auditor, "/productions/{film.id}/report", "gaps.1.portion"),
      (film.auditor, "/productions/{film.id}/report", "invoices.0.portion"),
      (film.auditor, "/productions/{film.id}/invoices", "items.0.portion"),
      (film.auditor, "/portions/{film.at_c}/path", "items.0.portion"),
    ] {
      reply = reader.client.get(path)
      expect reply.int_at("{field}.own_work_cents") == 60_000
      expect reply.json_at("{field}.ruling")
        == `{"kind":"limit","own_work_cents":20000,"reason":"Crew lived elsewhere"}`
    }

    expect film.producer.client.get("/portions").body == customers_view

    _ = film.auditor.lift(film.at_a)
    expect not film.a.client.get("/jobs").contains("ruling")
    expect not film.auditor.report_on(film.id).contains("ruling")
  })
}

test "a customer sees that a portion is struck, and only its vendor sees why" {
  with_server(() => {
    film = Payroll()
    _ = film.auditor.strike(film.at_c, reason: "No such crew")
    expect film.c.client.get("/jobs").json_at("items.0.ruling")
      == `{"kind":"strike","reason":"No such crew"}`
    expect struck_for(film.b) == [(film.at_b, false), (film.at_c, true)]
    for path in ["/jobs", "/portions", "/bills"] {
      expect not film.b.client.get(path).contains("No such crew")
    }

    // A strike doesn't show on the portions beneath it.
    _ = film.auditor.lift(film.at_c)
    _ = film.auditor.strike(film.at_b)
    expect struck_for(film.b) == [(film.at_b, true), (film.at_c, false)]
    expect not film.c.client.get("/jobs").contains("ruling")
  })
}
