import keys
import server/scenarios
import ./changes { Change }
import ./money { Split }
import ./scenes {
  Payroll, add_person, add_vendor, conflict_in, enroll, harbor_lights, race, staff, test_keys,
  with_server,
}

with scenarios, Keys, keys.KeyChecks = test_keys()

fn Payroll.is_under_review(self) -> Bool {
  json.decode<Bool>(@producer.client.get("/productions").json_at("items.0.under_review"))
}

test "a review stops businesses from filing in that production, and doesn't stop staff" {
  with_server(() => {
    film = Payroll()
    elsewhere = film.producer.invoice_from(film.c, enroll("sequel", film.producer), 500)
    revision = film.auditor.report_on(film.id).text_at("revision")
    expect not film.is_under_review()
    for _ in 0..2 {
      expect film.auditor.set_review(film.id, true).status() == 204
    }

    expect film.is_under_review()

    late_invoice = film.producer.record_bill(film.a, "late", 1_000)
    late_cost = film.a.record_bill(film.b, "late", 1_000)
    expect late_invoice.status() == 201 and late_cost.status() == 201
    for refused in [
      film.producer.submit(film.id, late_invoice.int_at("id"), 1_000),
      film.a.attach(film.at_a, late_cost.int_at("id"), 1_000),
      film.c.state(film.at_c, own_work: 31_000),
      film.c.state(film.at_c, own_work: 30_000),  // This is what it has already stated.
      film.b.withdraw(film.at_c),
      film.producer.withdraw(film.at_a),
    ] {
      expect refused.status() == 409 and refused.contains("under review")
    }

    expect film.c.state(elsewhere, own_work: 500).status() == 204
    expect film.auditor.report_on(film.id).text_at("revision") == revision

    for _ in 0..2 {
      expect film.auditor.set_review(film.id, false).status() == 204
    }

    expect not film.is_under_review()
    expect film.auditor.report_on(film.id).text_at("revision") == revision
    expect film.c.state(film.at_c, own_work: 31_000).status() == 204

    expect staff().set_review(film.id, true).status() == 204
    for _ in 0..2 {
      expect staff().correct_location(film.x, :local).status() == 204
      expect film.producer.total_of(film.id).excluded == 3_000
    }

    expect staff().withdraw(film.at_x).status() == 204
  })
}

test "only the commission sets a review, and a stranger can't tell that there's one" {
  with_server(() => {
    film = Payroll()
    for business in [film.producer, film.a] {
      expect business.set_review(film.id, true).status() == 403
    }

    expect film.auditor.set_review(99, true).status() == 404
    expect film.auditor.client.put("/productions/{film.id}/review", `{}`).status() == 400
    expect not film.is_under_review()

    _ = film.auditor.set_review(film.id, true)
    expect film.producer.set_review(film.id, false).status() == 403
    expect film.x.withdraw(film.at_c).status() == 404 and film.x.state(film.at_c).status() == 404
  })
}

test "certifying ends a review, and there can't be another" {
  with_server(() => {
    film = Payroll()
    report = film.auditor.report_on(film.id)
    _ = film.auditor.set_review(film.id, true)
    expect film.auditor.certify_report(report).status() == 204
    for setting in [true, false] {
      expect film.auditor.set_review(film.id, setting).status() == 409
    }

    expect not film.is_under_review()
  })
}

test "in a review, a business can't withdraw at all, and staff can once no ruling stands" {
  with_server(() => {
    (p, ada) = (add_person("p", :producer), add_person("ada", :auditor))
    (a, b, film) = (add_vendor("a", :local), add_vendor("b", :local), enroll("film", p))
    invoice = p.invoice_from(a, film, 1_000)
    cost = a.cost_from(b, invoice, 400)
    _ = ada.limit(cost, 0)
    _ = ada.set_review(film, true)

    under_review = "That production is under review, so you can't change it."
    expect conflict_in(p.withdraw(invoice)) == under_review
    expect conflict_in(staff().withdraw(invoice))
      == "A ruling stands on that portion or beneath it, so it can't be withdrawn."
    _ = ada.lift(cost)
    expect conflict_in(p.withdraw(invoice)) == under_review
    expect staff().withdraw(invoice).status() == 204

    total = p.client.get("/productions/{film}/total")
    expect total.int_at("claimed_cents") == 0 and total.int_at("disallowed_cents") == 0
    expect p.total_of(film) == Split {}
    rulings = json.parse(ada.client.get("/productions/{film}/rulings").body)
    expect rulings.at("items").items().map(item => copy item.at("kind").text()) == ["limit", "lift"]
    for list in ["path", "costs"] {
      expect ada.client.get("/portions/{cost}/{list}").status() == 404
    }
  })
}

test "whatever races a review, nothing changes once the review has been answered" {
  set_time_limit(120s)
  filing: Change = each(:invoice, :cost, :welding_unstated, :welding_withdrawn)
  with_server(() => {
    film = harbor_lights()
    prepared = filing.prepare(film)
    before = film.auditor.report_on(film.id).text_at("revision")
    (report, filed) = race(
      () => {
        expect film.auditor.set_review(film.id, true).status() == 204
        film.auditor.report_on(film.id)
      },
      () => prepared.send(),
    )

    held = report.text_at("revision")
    expect filed.status() == if held == before { 409 } else { filing.status }
    expect film.auditor.report_on(film.id).text_at("revision") == held
  })
}
