import keys
import server/scenarios { Reply }
import ./money { Split }
import ./scenes {
  add_person, add_vendor, cents_in, enroll, harbor_lights, ids_in, test_keys, with_server,
}

with scenarios, Keys, keys.KeyChecks = test_keys()

test "the report has the total, and the largest gaps first" {
  with_server(() => {
    film = harbor_lights()
    report = film.auditor.report_on(film.id)
    expect report.int_at("total.split.qualifying_cents") == 4_700
    expect ids_in(report, "gaps") == [film.steel_job, film.catering_job]
    expect report.text_at("gaps.0.portion.vendor") == "steel"
    expect report.text_at("gaps.0.portion.customer") == "sets"
    expect report.text_at("gaps.0.portion.evidence") == "payroll of steel"
    expect report.int_at("gaps.0.kept.undocumented_cents") == 2_000
    expect report.int_at("gaps.0.branch.qualifying_cents") == 2_000
    expect ids_in(report, "invoices") == [film.sets_job, film.catering_job]
    expect ids_in(film.auditor.report_on(film.id, limit: 1), "gaps") == [film.steel_job]
    expect film.producer.report_on(film.id).status() == 403
  })
}

test "a gap leaves the report once it's explained" {
  with_server(() => {
    film = harbor_lights()
    _ = film.steel.state(film.steel_job, own_work: 4_900)
    expect ids_in(film.auditor.report_on(film.id), "gaps") == [film.catering_job, film.steel_job]
    _ = film.steel.state(film.steel_job, own_work: 5_000)
    expect ids_in(film.auditor.report_on(film.id), "gaps") == [film.catering_job]
    expect ids_in(film.auditor.report_on(film.id), "invoices") == [film.catering_job]
  })
}

test "of two equal gaps, the older comes first, and is the one that a limit keeps" {
  with_server(() => {
    film = harbor_lights()
    _ = film.steel.state(film.steel_job, own_work: 4_500)
    expect ids_in(film.auditor.report_on(film.id), "gaps") == [film.steel_job, film.catering_job]
    expect ids_in(film.auditor.report_on(film.id, limit: 1), "gaps") == [film.steel_job]
    expect ids_in(film.auditor.report_on(film.id, limit: 1), "invoices") == [film.sets_job]
  })
}

test "a gap that's cut into small pieces still puts its invoice first" {
  with_server(() => {
    (film, shell) = (harbor_lights(), add_vendor("shell", :local))
    for cents in [398, 399, 400, 401, 402] {
      _ = film.steel.cost_from(shell, film.steel_job, cents)
    }

    report = film.auditor.report_on(film.id, limit: 1)
    expect ids_in(report, "gaps") == [film.catering_job]
    expect ids_in(report, "invoices") == [film.sets_job]
    expect report.int_at("invoices.0.branch.undocumented_cents") == 2_000
  })
}

test "a report ranks ten of each by default, and from 1 to 100 if it's asked to" {
  with_server(() => {
    (p, a, ada) = (add_person("p", :producer), add_vendor("a", :local), add_person("ada", :auditor))
    film = enroll("film", p)
    for cents in 1..=12 { _ = p.invoice_from(a, film, cents) }

    report = ada.report_on(film)
    for list in ["gaps", "invoices"] {
      expect cents_in(report, list) == [12, 11, 10, 9, 8, 7, 6, 5, 4, 3]
    }

    expect report.json_at("total.split") == json.encode(Split { undocumented: 78 })
    expect ada.report_on(film, limit: 100).int_at("gaps.size") == 12
    for limit in [0, 101] { expect ada.report_on(film, limit).status() == 400 }
  })
}

test "a production with no invoices has an empty report, and can be certified for nothing" {
  with_server(() => {
    (film, ada) = (enroll("film", add_person("q", :producer)), add_person("ada", :auditor))
    report = ada.report_on(film)
    expect report.json_at("gaps") == "[]" and report.json_at("invoices") == "[]"
    expect ada.certify(film, 0).status() == 204
  })
}
