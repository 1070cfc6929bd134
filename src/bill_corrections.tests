// A customer corrects a bill that it mistyped.
import json { Json }
import keys
import random
import server/scenarios { Reply }
import ./money { Split }
import ./rulings { Kind }
import ./scenes {
  Party, add_person, add_vendor, conflict_in, enroll, race, race_statuses, staff, test_keys,
  with_server,
}

with scenarios, Keys, keys.KeyChecks = test_keys()

// P is the producer, and Q is another. The production has these portions:
//
//     a, local     200,000 of INV-1042, for 2,000,000   own work 60,000, markup 12,000
//       b, local    80,000 of 77, for 80,000            own work 80,000
data Pier {
  id: Int,
  p: Party,
  q: Party,
  a: Party,
  b: Party,
  auditor: Party,
  from_a: Int,
  from_b: Int,
  at_a: Int,
  at_b: Int,
}

fn Pier.new() -> Pier {
  (p, q) = (add_person("p", :producer), add_person("q", :producer))
  (a, b) = (add_vendor("a", :local), add_vendor("b", :local))
  id = enroll("Pier", p)

  body = json.object().put("vendor_id", a.id).put("number", "INV-1042").put("cents", 2_000_000)
  from_a = p.client.post("/bills", body.put("description", "Pier set").finish()).int_at("id")
  at_a = p.submit(id, from_a, 200_000).int_at("id")
  _ = a.state(at_a, own_work: 60_000, markup: 12_000)
  from_b = a.record_bill(b, "77", 80_000).int_at("id")
  at_b = a.attach(at_a, from_b, 80_000).int_at("id")
  _ = b.state(at_b, own_work: 80_000)
  Pier { id, p, q, a, b, auditor: add_person("ada", :auditor), from_a, from_b, at_a, at_b }
}

const first_total = Split { qualifying: 151_000, excluded: 4_000, undocumented: 45_000 }

// P corrects A's bill. What's left out is sent as it was recorded.
fn Pier.correct(
  self,
  number: Str = "INV-1042",
  description: Str = "Pier set",
  cents: Int = 2_000_000,
) -> Reply {
  @p.correct_bill(@from_a, number, cents, description)
}

data Shown is Json { id: Int, number: Text, description: Text, cents: Int, claimed_cents: Int }

fn first_bill_of(reader: Party) -> Shown {
  json.decode<Shown>(reader.client.get("/bills").json_at("items.0"))
}

fn Pier.jobs(self) -> List<Text> { [@a, @b].map(vendor => copy vendor.client.get("/jobs").body) }

type Detail = number | typing | description | cents

fn Detail.change(self, pier: Pier) -> Reply {
  match self {
    :number => pier.correct("INV-1024")
    :typing => pier.correct("inv 1042")
    :description => pier.correct(description: "Yacht")
    :cents => pier.correct(cents: 2_000_001)
  }
}

// ## What a correction does

test "a corrected bill keeps its id, its portions and everything beneath them" {
  with_server(() => {
    pier = Pier()
    jobs = pier.jobs()
    for _ in 0..2 {
      expect pier.correct("INV-1024", "Pier set, act 2", 200_000).status() == 204
      for reader in [pier.p, pier.a, pier.auditor] {
        expect first_bill_of(reader) == Shown {
          id: pier.from_a,
          number: "INV-1024",
          description: "Pier set, act 2",
          cents: 200_000,
          claimed_cents: 200_000,
        }
      }

      invoices = pier.auditor.client.get("/productions/{pier.id}/invoices")
      expect invoices.text_at("items.0.portion.bill_number") == "INV-1024"
      expect pier.jobs() == jobs and pier.p.total_of(pier.id) == first_total
    }
  })
}

test "the corrected number is taken, and the mistyped one can be recorded" {
  with_server(() => {
    pier = Pier()
    expect pier.correct("INV-1024").status() == 204
    for (number, status) in [("inv 1024", 409), ("INV-01024", 409), ("INV-1042", 201)] {
      expect pier.q.record_bill(pier.a, number, 500).status() == status
    }
  })
}

test "a raised amount leaves more to claim, and claims nothing by itself" {
  with_server(() => {
    pier = Pier()
    expect pier.a.attach(pier.at_a, pier.from_b, 10_000).status() == 409
    expect pier.a.correct_bill(pier.from_b, "77", 90_000).status() == 204
    expect pier.p.total_of(pier.id) == first_total
    expect pier.a.attach(pier.at_a, pier.from_b, 10_000).status() == 201
    expect pier.p.total_of(pier.id)
      == Split { qualifying: 152_000, excluded: 3_000, undocumented: 45_000 }
  })
}

test "a bill's own number can be retyped, and is shown as typed" {
  with_server(() => {
    pier = Pier()
    for number in ["inv 1042", "INV-01042", "INV-010-42"] {
      expect pier.correct(number).status() == 204 and first_bill_of(pier.p).number == number
    }
  })
}

// ## Who may correct a bill, and to what

test "only its customer corrects a bill, and only with all three details" {
  with_server(() => {
    pier = Pier()
    before = first_bill_of(pier.p)
    for cents in [0, 100_000_000_001] { expect pier.correct(cents: cents).status() == 400 }
    for number in ["--", "x".repeat(61)] { expect pier.correct(number).status() == 400 }
    for text in ["", "x".repeat(201)] { expect pier.correct(description: text).status() == 400 }
    for body in [
      `{"number":"1","description":"Pier set"}`,
      `{"number":"1","cents":300000}`,
      `{"description":"Pier set","cents":300000}`,
      `{"number":"1","description":"Pier set","cents":300000,"vendor_id":4}`,
    ] {
      expect pier.p.client.put("/bills/{pier.from_a}", body).status() == 400
    }

    for (caller, status) in [
      (pier.a, 404),
      (pier.b, 404),
      (pier.q, 404),
      (pier.auditor, 403),
      (staff(), 403),
    ] {
      for number in ["INV-1024", "INV-1042"] {
        expect caller.correct_bill(pier.from_a, number, 2_000_000, "Pier set").status() == status
      }
    }

    expect pier.p.correct_bill(99, "1", 500).status() == 404
    expect first_bill_of(pier.p) == before
    expect pier.correct("é".repeat(60), "é".repeat(200), 100_000_000_000).status() == 204
  })
}

test "a bill can't take the number of another from its vendor" {
  with_server(() => {
    pier = Pier()
    for number in ["INV-7", "1-23"] { _ = pier.q.record_bill(pier.a, number, 500) }
    before = first_bill_of(pier.p)
    for number in ["inv 7", "INV-007", "123"] {
      refused = pier.correct(number, cents: 300_000)
      expect refused.status() == 409 and refused.contains("already been recorded")
      expect first_bill_of(pier.p) == before
    }

    for number in ["12-3", "77"] { expect pier.correct(number, cents: 300_000).status() == 204 }
  })
}

test "when a correction races another bill for a number, only one of them gets it" {
  set_time_limit(120s)
  (other_way, is_new) = (each("1 234", "1234", "01-0234"), each(true, false))
  with_server(() => {
    pier = Pier()
    rival = pier.q.record_bill(pier.a, "5", 500).int_at("id")
    statuses = race_statuses(
      () => pier.correct("1-234"),
      () => if is_new {
        pier.q.record_bill(pier.a, other_way, 500)
      } else {
        pier.q.correct_bill(rival, other_way, 500)
      },
    )

    expect statuses == [204, 409] or statuses == [409, if is_new { 201 } else { 204 }]
  })
}

test "a bill can't be lowered below what all productions claim of it" {
  with_server(() => {
    pier = Pier()
    _ = pier.p.submit(enroll("sequel", pier.p), pier.from_a, 50_000)
    before = first_bill_of(pier.p)
    refused = pier.correct("INV-1024", "Pier set, act 2", 249_999)
    expect refused.status() == 409 and refused.contains("beyond its value")
    expect first_bill_of(pier.p) == before
    expect pier.q.record_bill(pier.a, "INV-1024", 500).status() == 201
    expect pier.correct(cents: 250_000).status() == 204
  })
}

test "when lowering a bill races a claim on it, only one of them happens" {
  set_time_limit(120s)
  with_server(() => {
    pier = Pier()
    statuses = race_statuses(
      () => pier.correct(cents: 200_000),
      () => pier.p.submit(pier.id, pier.from_a, 1),
    )

    bill = first_bill_of(pier.p)
    outcome = (statuses[0], statuses[1], bill.cents, bill.claimed_cents)
    expect outcome == (204, 409, 200_000, 200_000) or outcome == (409, 201, 2_000_000, 200_001)
  })
}

// ## What a review or a certificate holds

test "a bill doesn't change while any production that claims it is under review" {
  with_server(() => {
    pier = Pier()
    sequel = enroll("sequel", pier.p)
    _ = pier.p.submit(sequel, pier.from_a, 1)
    unclaimed = pier.p.record_bill(pier.a, "2", 500).int_at("id")
    before = first_bill_of(pier.p)
    for production in [pier.id, sequel] {
      _ = pier.auditor.set_review(production, true)
      for detail in Detail.all {
        refused = detail.change(pier)
        expect refused.status() == 409 and refused.contains("under review")
      }

      expect pier.correct().status() == 204 and first_bill_of(pier.p) == before
      expect pier.a.correct_bill(pier.from_a, "3", 2_000_000).status() == 404
      expect pier.p.correct_bill(unclaimed, "2", 500 + production).status() == 204
      expect pier.a.correct_bill(pier.from_b, "78", 80_000).status()
        == if production == sequel { 204 } else { 409 }
      _ = pier.auditor.set_review(production, false)
    }

    for detail in Detail.all { expect detail.change(pier).status() == 204 }
  })
}

test "when a correction races a review, nothing changes once the review has been answered" {
  set_time_limit(120s)
  with_server(() => {
    pier = Pier()
    (corrected, bills) = race(
      () => pier.correct("INV-1024"),
      () => {
        expect pier.auditor.set_review(pier.id, true).status() == 204
        pier.auditor.client.get("/bills")
      },
    )

    held = bills.text_at("items.0.number")
    expect corrected.status() == if held == "INV-1042" { 409 } else { 204 }
    expect first_bill_of(pier.p).number == held
  })
}

test "a bill in a certified production doesn't change, so it can't be recorded and repaid again" {
  with_server(() => {
    pier = Pier()
    _ = pier.p.submit(enroll("sequel", pier.p), pier.from_a, 1)
    expect pier.auditor.certify(pier.id, 151_000).status() == 204
    before = (first_bill_of(pier.p), pier.auditor.report_on(pier.id).body)

    for refused in Detail.all.map(detail => detail.change(pier))
        + [pier.a.correct_bill(pier.from_b, "78", 80_000)] {
      expect refused.status() == 409 and refused.contains("certified")
    }

    expect pier.correct().status() == 204
    expect (first_bill_of(pier.p), pier.auditor.report_on(pier.id).body) == before
    expect pier.p.record_bill(pier.a, "INV-1042", 2_000_000).status() == 409
  })
}

test "a correction makes a report stale in each production that claims the bill, until it's put back" {
  with_server(() => {
    pier = Pier()
    (ada, sequel, other) = (pier.auditor, enroll("sequel", pier.p), enroll("other", pier.p))
    _ = pier.p.submit(sequel, pier.from_a, 1)
    _ = pier.p.invoice_from(pier.a, other, 500)
    (first, unrelated) = (ada.report_on(pier.id), ada.report_on(other))
    for detail in Detail.all {
      reports = [ada.report_on(pier.id), ada.report_on(sequel), first]
      expect detail.change(pier).status() == 204
      for report in reports { expect ada.certify_report(report).status() == 409 }
    }

    expect ada.certify_report(unrelated).status() == 204
    expect pier.correct().status() == 204
    expect ada.report_on(pier.id).text_at("revision") == first.text_at("revision")

    expect pier.a.correct_bill(pier.from_b, "78", 80_000).status() == 204
    expect ada.certify_report(first).status() == 409
    expect ada.certify_report(ada.report_on(pier.id)).status() == 204
  })
}

test "when a correction races a certification, only one of them happens" {
  set_time_limit(120s)
  with_server(() => {
    pier = Pier()
    report = pier.auditor.report_on(pier.id)
    statuses =
      race_statuses(() => pier.correct("INV-1024"), () => pier.auditor.certify_report(report))

    outcome = (statuses[0], statuses[1], first_bill_of(pier.p).number)
    expect outcome == (204, 409, "INV-1024") or outcome == (409, 204, "INV-1042")
  })
}

// ## What a ruling holds

fn Pier.rule(self, kind: Kind, portion_id: Int, limit: Int = 100) -> Reply {
  match kind {
    :limit => @auditor.limit(portion_id, limit)
    :strike => @auditor.strike(portion_id)
    :lift => @auditor.lift(portion_id)
  }
}

test "a limited or struck bill keeps its number until a lift, so it can't be claimed again" {
  kind: Kind = each(:limit, :strike)
  with_server(() => {
    pier = Pier()
    sequel = enroll("sequel", pier.p)
    elsewhere = pier.p.submit(sequel, pier.from_a, 1_000).int_at("id")
    _ = pier.a.state(elsewhere, own_work: 1_000)
    _ = pier.rule(kind, elsewhere)
    qualifying = if kind == :limit { 100 } else { 0 }
    ruled_total = Split { qualifying, excluded: 1_000 - qualifying }

    before = first_bill_of(pier.p)
    for number in ["INV-1024", "INV-1042x", "INV-01042", "INV-10-42"] {
      for cents in [2_000_000, 300_000] {
        expect conflict_in(pier.correct(number, cents: cents)).contains("limited or struck")
      }

      expect pier.p.record_bill(pier.a, "INV-1042", 2_000_000).status() == 409
      expect first_bill_of(pier.p) == before and pier.p.total_of(sequel) == ruled_total
    }

    for detail in [Detail.typing, Detail.description, Detail.cents] {
      expect detail.change(pier).status() == if detail == :cents { 409 } else { 204 }
      expect pier.p.record_bill(pier.a, "INV-1042", 2_000_000).status() == 409
      expect pier.p.total_of(sequel) == ruled_total
    }

    _ = pier.auditor.lift(elsewhere)
    expect pier.correct("INV-1024").status() == 204
    expect pier.p.record_bill(pier.a, "INV-1042", 2_000_000).status() == 201
  })
}

test "a ruled bill can be lowered, redescribed and claimed, but only raised after a lift" {
  with_server(() => {
    pier = Pier()
    _ = pier.auditor.strike(pier.at_a)
    before = first_bill_of(pier.p)
    expect pier.correct(description: "Yacht", cents: 2_000_001).status() == 409
    expect first_bill_of(pier.p) == before
    for (cents, status) in [(2_000_000, 204), (201_000, 204), (2_000_000, 409)] {
      expect pier.correct(description: "Yacht", cents: cents).status() == status
    }

    sequel = enroll("sequel", pier.p)
    expect pier.p.submit(sequel, pier.from_a, 1_000).status() == 201
    expect pier.p.submit(sequel, pier.from_a, 1).status() == 409
    _ = pier.auditor.limit(pier.at_a, 200_000)
    expect pier.correct(description: "Yacht").status() == 409
    _ = pier.auditor.lift(pier.at_a)
    expect pier.correct(description: "Yacht").status() == 204
  })
}

test "a ruling holds only its own portion's bill, and outlasts a correction above or beneath it" {
  kind: Kind = each(:limit, :strike)
  with_server(() => {
    pier = Pier()
    (ada, list) = (pier.auditor, "/productions/{pier.id}/rulings")

    expect pier.rule(kind, pier.at_b).status() == 201
    with_cost_ruled = (ada.client.get(list).body, pier.jobs(), pier.p.total_of(pier.id))
    expect pier.a.correct_bill(pier.from_b, "78", 80_000).status() == 409
    expect pier.a.correct_bill(pier.from_b, "77", 80_001).status() == 409
    for (number, cents) in [("8", 3_000_000), ("9", 200_000)] {
      expect pier.correct(number, cents: cents).status() == 204
      expect (ada.client.get(list).body, pier.jobs(), pier.p.total_of(pier.id)) == with_cost_ruled
    }

    expect ada.lift(pier.at_b).status() == 201 and pier.rule(kind, pier.at_a).status() == 201
    with_invoice_ruled = (ada.client.get(list).body, pier.jobs(), pier.p.total_of(pier.id))
    expect pier.a.correct_bill(pier.from_b, "78", 200_000).status() == 204
    expect (ada.client.get(list).body, pier.jobs(), pier.p.total_of(pier.id)) == with_invoice_ruled

    // Each record has the number that its bill had at the time.
    expect ada.client.get(list).text_at("items.0.bill_number") == "77"
    expect ada.client.get(list).text_at("items.2.bill_number") == "9"
  })
}

test "a struck vendor can withdraw a cost that has no ruling, and claim that bill again" {
  with_server(() => {
    pier = Pier()
    _ = pier.auditor.strike(pier.at_a)
    expect pier.a.withdraw(pier.at_b).status() == 204
    job = pier.q.invoice_from(pier.a, enroll("rival", pier.q), 90_000)
    expect pier.a.attach(job, pier.from_b, 80_000).status() == 201
  })
}

test "when a correction races a ruling, the bill keeps the number that it was ruled on under" {
  set_time_limit(120s)
  kind: Kind = each(:limit, :strike)
  with_server(() => {
    pier = Pier()
    statuses = race_statuses(() => pier.correct("INV-1024"), () => pier.rule(kind, pier.at_a))

    ruled = pier.auditor.client.get("/productions/{pier.id}/rulings").text_at("items.0.bill_number")
    expect statuses == [if ruled == "INV-1042" { 409 } else { 204 }, 201]
    expect first_bill_of(pier.p).number == ruled
  })
}

test "when a raise races a strike, the bill doesn't rise once the strike has been answered" {
  set_time_limit(120s)
  with_server(() => {
    pier = Pier()
    (corrected, bills) = race(
      () => pier.correct(cents: 2_000_001),
      () => {
        expect pier.auditor.strike(pier.at_a).status() == 201
        pier.auditor.client.get("/bills")
      },
    )

    held = bills.int_at("items.0.cents")
    expect corrected.status() == if held == 2_000_000 { 409 } else { 204 }
    expect first_bill_of(pier.p).cents == held
  })
}

// Each of these is the same bill as some of the others, and another bill than the rest.
table Spelling | number: Str {
  recorded     | "INV-1042"
  retyped      | "inv 1042"
  padded       | "INV-01042"
  broken       | "INV-10-42"
  both         | "INV-010-42"
  moved        | "INV-104-2"
  longer       | "INV-1042x"
}

// Those that another producer can't record.
fn Pier.taken_spellings(self) -> List<Spelling> {
  Spelling.all.filter(spelling => {
    reply = @q.record_bill(@a, spelling.number, 500)
    if reply.status() == 201 { _ = @q.remove_bill(reply.int_at("id")) }
    reply.status() == 409
  })
}

fn Shown.left_to_claim(self) -> Int { @cents - @claimed_cents }

// In each round, the auditor rules on one of the bill's two portions, and P tries a correction.
test "while any ruling stands on a bill, no correction frees its number or leaves more to claim" (
  seed: u32,
) {
  set_time_limit(120s)
  with_server(() => {
    pier = Pier()
    portions = [pier.at_a, pier.p.submit(enroll("sequel", pier.p), pier.from_a, 1).int_at("id")]
    var rng = random.new(seed), is_ruled_on = [false, false]
    var bill = first_bill_of(pier.p), taken = pier.taken_spellings()
    for _ in 0..40 {
      (at, kind) = (rng.below(2), Kind.all[rng.below(3)])
      is_ruled_on[at] = kind != :lift
      _ = pier.rule(kind, portions[at], limit: 1)

      (was, was_taken) = (bill, taken)
      spelling = Spelling.all[rng.below(Spelling.all.size)]
      number: Str = if rng.below(2) == 0 { was.number } else { spelling.number }
      reply = pier.correct(number, cents: was.cents + rng.below(3) - 1)
      bill = first_bill_of(pier.p)
      if bill.number != was.number { taken = pier.taken_spellings() }
      if is_ruled_on.has(true) {
        expect taken == was_taken
        expect bill.left_to_claim() <= was.left_to_claim()
      } else {
        expect reply.status() == 204
      }
    }
  })
}

// ## Several reasons at once

test "a correction that's refused for several reasons is told just one, in a fixed order" {
  with_server(() => {
    (p, a, ada) = (add_person("p", :producer), add_vendor("a", :local), add_person("ada", :auditor))
    (film, sequel) = (enroll("film", p), enroll("sequel", p))
    bill = p.record_bill(a, "1", 1_000).int_at("id")
    _ = p.record_bill(a, "2", 1_000)
    first = p.submit(film, bill, 400).int_at("id")
    _ = p.submit(sequel, bill, 400)
    expect conflict_in(p.correct_bill(bill, "3", 799))
      == "That would claim the bill beyond its value."
    expect conflict_in(p.correct_bill(bill, "2", 1_000))
      == "That vendor's bill has already been recorded."

    _ = ada.strike(first)
    expect conflict_in(p.correct_bill(bill, "2", 799))
      == "A portion of that bill is limited or struck, so its number can't change, nor its amount rise."
    _ = ada.set_review(film, true)
    expect conflict_in(p.correct_bill(bill, "2", 799))
      == "That bill is in a production under review, so you can't change it."
    _ = ada.certify(sequel, 0)
    expect conflict_in(p.correct_bill(bill, "2", 799))
      == "That bill is in a certified production, so it can't change."
    expect p.correct_bill(bill, "1", 1_000).status() == 204
  })
}
