import keys
import server/scenarios { kill, start }
import ./changes { Change }
import ./scenes {
  Payroll, add_person, add_vendor, conflict_in, enroll, harbor_lights, race_statuses, staff,
  test_keys, with_server,
}

with scenarios, Keys, keys.KeyChecks = test_keys()

test "an auditor certifies the total that they reviewed, once" {
  with_server(() => {
    film = harbor_lights()
    expect film.producer.certify(film.id, 4_700).status() == 403
    expect film.auditor.certify(film.id, 4_699).status() == 409
    expect film.auditor.certify(film.id, 4_700).status() == 204
    expect film.auditor.certify(film.id, 4_700).status() == 409

    kill()
    start([])
    listed = film.producer.client.get("/productions")
    expect listed.int_at("items.0.certified_cents") == 4_700
    expect listed.int_at("items.0.certified_by") == film.auditor.id
  })
}

test "a certification is told why it's refused, and so is whatever follows a certificate" {
  with_server(() => {
    (p, a, ada) = (add_person("p", :producer), add_vendor("a", :local), add_person("ada", :auditor))
    film = enroll("film", p)
    job = p.invoice_from(a, film, 1_000)
    _ = a.state(job, own_work: 1_000)
    stale = ada.report_on(film).text_at("revision")
    _ = a.state(job, own_work: 900)

    expect conflict_in(ada.send_certificate(film, 1_000, stale))
      == "The qualifying total is now 945 cents."
    expect conflict_in(ada.send_certificate(film, 945, stale))
      == "The paperwork and rulings aren't what that report was made from."
    expect ada.certify(film, 945).status() == 204

    expect conflict_in(ada.send_certificate(film, 1_000, stale))
      == "That production is already certified."
    for refused in [ada.set_review(film, false), ada.limit(job, 1_000)] {
      expect conflict_in(refused) == "That production is certified, so it can't change."
    }

    expect ada.limit(job, 1_001).status() == 400
  })
}

test "evidence that was replaced after the auditor read the report isn't certified" {
  with_server(() => {
    (pat, ada) = (add_person("pat", :producer), add_person("ada", :auditor))
    (a, film) = (add_vendor("a", :local), enroll("film", pat))
    job = pat.invoice_from(a, film, 10_000)
    _ = a.state(job, own_work: 10_000, evidence: "March payroll")

    report = ada.report_on(film)
    _ = a.state(job, own_work: 10_000, evidence: "none")
    expect ada.certify_report(report).status() == 409
    expect ada.client.post("/productions/{film}/certify", `{"qualifying_cents":10000}`).status()
      == 400
    expect ada.certify_report(ada.report_on(film)).status() == 204
  })
}

test "a swapped invoice makes a report stale, and work on another production doesn't" {
  with_server(() => {
    (pat, ada) = (add_person("pat", :producer), add_person("ada", :auditor))
    (a, b) = (add_vendor("a", :local), add_vendor("b", :local))
    (film, sequel) = (enroll("film", pat), enroll("sequel", pat))
    job = pat.invoice_from(a, film, 10_000)
    _ = a.state(job, own_work: 10_000, evidence: "March payroll")

    first = ada.report_on(film)
    _ = pat.withdraw(job)
    _ = b.state(pat.invoice_from(b, film, 10_000), own_work: 10_000, evidence: "March payroll")
    expect ada.certify_report(first).status() == 409

    second = ada.report_on(film)
    expect b.state(pat.invoice_from(b, sequel, 500), own_work: 500).status() == 204
    expect ada.certify_report(second).status() == 204
  })
}

test "nothing in a certified production changes, and its bills stay claimed" {
  with_server(() => {
    film = harbor_lights()
    before = film.producer.total_of(film.id)
    _ = film.auditor.certify(film.id, 4_700)

    late_invoice = film.producer.record_bill(film.sets, "late", 100).int_at("id")
    late_cost = film.steel.record_bill(film.welders, "late", 100).int_at("id")
    for refused in [
      film.producer.submit(film.id, late_invoice, 100),
      film.steel.attach(film.steel_job, late_cost, 100),
      film.welders.state(film.welding_job, own_work: 0),
      film.producer.withdraw(film.sets_job),
      staff().withdraw(film.welding_job),
    ] {
      expect refused.status() == 409 and refused.contains("certified")
    }

    expect film.producer.total_of(film.id) == before

    sequel = enroll("sequel", film.producer)
    repaid_bill = film.producer.client.get("/portions").int_at("items.0.bill_id")
    expect film.producer.submit(sequel, repaid_bill, 1).status() == 409
    expect film.producer.submit(sequel, late_invoice, 100).status() == 201
  })
}

test "when a change races a certification, only one of them happens" {
  set_time_limit(120s)
  with_server(() => {
    film = harbor_lights()
    statuses = race_statuses(
      () => film.auditor.certify(film.id, 4_700),
      () => film.welders.state(film.welding_job, own_work: 0),
    )

    qualifying = film.producer.total_of(film.id).qualifying
    expect (statuses == [204, 409] and qualifying == 4_700)
      or (statuses == [409, 204] and qualifying == 2_700)
  })
}

test "after any change to the paperwork, only a new report can be certified" {
  set_time_limit(120s)
  change = each(Change.all)
  with_server(() => {
    film = harbor_lights()
    prepared = change.prepare(film)
    before = film.auditor.report_on(film.id)
    expect prepared.send().status() == change.status
    after = film.auditor.report_on(film.id, limit: 1)

    expect after.int_at("total.split.qualifying_cents") == change.qualifying
    expect film.auditor.certify_report(before).status() == 409
    expect not film.auditor.report_on(film.id).contains("certified_at")
    expect film.auditor.certify_report(after).status() == 204
  })
}

test "whatever races a certification, in any order, the certificate matches the report" {
  set_time_limit(120s)
  change: Change = each(
    :invoice, :evidence, :cost_that_earns_markup, :welding_unstated, :welding_withdrawn,
    :welders_moved_out,
  )
  with_server(() => {
    film = harbor_lights()
    prepared = change.prepare(film)
    report = film.auditor.report_on(film.id)
    statuses = race_statuses(() => film.auditor.certify_report(report), () => prepared.send())

    // A location can still be corrected afterwards, but that doesn't reach this production.
    certified_first = (204, if change == :welders_moved_out { 204 } else { 409 }, 4_700)
    changed_first = (409, change.status, change.qualifying)
    outcome = (statuses[0], statuses[1], film.producer.total_of(film.id).qualifying)
    expect outcome == certified_first or outcome == changed_first
  })
}

test "a ruling that changes no figure makes a report stale, and none follows a certificate" {
  with_server(() => {
    film = Payroll()
    _ = film.auditor.set_review(film.id, true)
    report = film.auditor.report_on(film.id)
    expect add_person("bo", :auditor).limit(film.at_a, 60_000).status() == 201
    expect film.auditor.certify_report(report).status() == 409
    expect film.auditor.certify(film.id, 133_500).status() == 204

    expect film.auditor.report_on(film.id).json_at("production.under_review") == "false"
    for refused in [
      film.auditor.lift(film.at_a),
      film.auditor.strike(film.at_b),
      film.auditor.limit(film.at_c, 0),
      film.auditor.set_review(film.id, true),
    ] {
      expect refused.status() == 409 and refused.contains("certified")
    }
  })
}

test "a revision covers each standing ruling's portion, kind, amount and reason" {
  with_server(() => {
    film = Payroll()
    ada = film.auditor
    unruled = ada.report_on(film.id)
    var seen = Set.of([unruled.text_at("revision")])
    for portion in [film.at_x, film.at_c] {
      for step in 0..4 {
        _ = match step {
          0 => ada.limit(portion, 1, reason: "one")
          1 => ada.limit(portion, 0, reason: "one")
          2 => ada.limit(portion, 0, reason: "two")
          else => ada.strike(portion, reason: "two")
        }

        seen.add(ada.report_on(film.id).text_at("revision"))
      }

      ruled = ada.report_on(film.id)
      _ = ada.lift(portion)
      expect ada.certify_report(ruled).status() == 409
    }

    expect seen.size == 9

    _ = ada.strike(film.producer.invoice_from(film.c, enroll("sequel", film.producer), 500))
    expect ada.certify_report(unruled).status() == 204
  })
}

type Act = limit | lift | review

test "when a ruling or a review races a certification, the certificate matches the report" {
  set_time_limit(120s)
  act = each(Act.all)
  with_server(() => {
    film = Payroll()
    _ = film.auditor.limit(film.at_x, 0)
    report = film.auditor.report_on(film.id)

    statuses = race_statuses(
      () => film.auditor.certify_report(report),
      () => match act {
        :limit => film.auditor.limit(film.at_a, 60_000)
        :lift => film.auditor.lift(film.at_x)
        :review => film.auditor.set_review(film.id, true)
      },
    )

    expect statuses == [204, 409]
      or statuses == if act == :review { [204, 204] } else { [409, 201] }

    after = film.auditor.report_on(film.id)
    expect (after.text_at("revision") == report.text_at("revision")) == (statuses[0] == 204)
    expect after.json_at("production.under_review") == "false"
  })
}
