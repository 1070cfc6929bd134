import keys
import server/scenarios { Reply }
import ./scenes { Film, add_person, add_vendor, enroll, harbor_lights, test_keys, with_server }

with scenarios, Keys, keys.KeyChecks = test_keys()

fn report_on(film: Film, query: Str = "") -> Reply {
  film.auditor.client.get("/productions/{film.id}/report{query}")
}

fn ids_in(reply: Reply, list: Str) -> List<Int> {
  json.decode<List<Audited>>(reply.json_at(list)).map(each => each.portion.id)
}

fn cents_in(reply: Reply, list: Str) -> List<Int> {
  json.decode<List<Audited>>(reply.json_at(list)).map(each => each.portion.cents)
}

test "the report has the total, and the largest gaps first" {
  with_server(() => {
    film = harbor_lights()
    report = report_on(film)
    expect report.int_at("total.split.qualifying_cents") == 4_700
    expect ids_in(report, "gaps") == [film.steel_job, film.catering_job]
    expect report.text_at("gaps.0.portion.vendor") == "steel"
    expect report.text_at("gaps.0.portion.customer") == "sets"
    expect report.text_at("gaps.0.portion.evidence") == "payroll of steel"
    expect report.int_at("gaps.0.kept.undocumented_cents") == 2_000
    expect report.int_at("gaps.0.branch.qualifying_cents") == 2_000
    expect ids_in(report, "invoices") == [film.sets_job, film.catering_job]
    expect ids_in(report_on(film, "?limit=1"), "gaps") == [film.steel_job]
    expect film.producer.client.get("/productions/{film.id}/report").status() == 403
  })
}

test "a gap leaves the report once it's explained" {
  with_server(() => {
    film = harbor_lights()
    _ = film.steel.state(film.steel_job, own_work: 4_900)
    expect ids_in(report_on(film), "gaps") == [film.catering_job, film.steel_job]
    _ = film.steel.state(film.steel_job, own_work: 5_000)
    expect ids_in(report_on(film), "gaps") == [film.catering_job]
    expect ids_in(report_on(film), "invoices") == [film.catering_job]
  })
}

test "of two equal gaps, the older comes first, and is the one that a limit keeps" {
  with_server(() => {
    film = harbor_lights()
    _ = film.steel.state(film.steel_job, own_work: 4_500)
    expect ids_in(report_on(film), "gaps") == [film.steel_job, film.catering_job]
    expect ids_in(report_on(film, "?limit=1"), "gaps") == [film.steel_job]
    expect ids_in(report_on(film, "?limit=1"), "invoices") == [film.sets_job]
  })
}

test "a gap that's cut into small pieces still puts its invoice first" {
  with_server(() => {
    (film, shell) = (harbor_lights(), add_vendor("shell", :local))
    for cents in [398, 399, 400, 401, 402] {
      _ = film.steel.cost_from(shell, film.steel_job, cents)
    }

    report = report_on(film, "?limit=1")
    expect ids_in(report, "gaps") == [film.catering_job]
    expect ids_in(report, "invoices") == [film.sets_job]
    expect report.int_at("invoices.0.branch.undocumented_cents") == 2_000
  })
}

test "a report ranks ten of each by default, and from 1 to 100 if it's asked to" {
  with_server(() => {
    (p, a, ada) = (add_person("p", :producer), add_vendor("a", :local), add_person("ada", :auditor))
    film = enroll("film", p)
    for cents in 1..=12 { _ = p.invoice_from(a, film, cents) }

    report = ada.report_on(film)
    for list in ["gaps", "invoices"] {
      expect cents_in(report, list) == [12, 11, 10, 9, 8, 7, 6, 5, 4, 3]
    }

    expect report.json_at("total.split") == json.encode(Split { undocumented: 78 })
    expect ada.client.get("/productions/{film}/report?limit=100").int_at("gaps.size") == 12
    for limit in [0, 101] {
      expect ada.client.get("/productions/{film}/report?limit={limit}").status() == 400
    }
  })
}

test "a production with no invoices has an empty report, and can be certified for nothing" {
  with_server(() => {
    (film, ada) = (enroll("film", add_person("q", :producer)), add_person("ada", :auditor))
    report = ada.report_on(film)
    expect report.json_at("gaps") == "[]" and report.json_at("invoices") == "[]"
    expect ada.certify(film, 0).status() == 204
  })
}

test "an auditor can walk down from an invoice, and up from a gap" {
  with_server(() => {
    film = harbor_lights()
    ada = film.auditor.client
    invoices = ada.get("/productions/{film.id}/invoices")
    expect ids_in(invoices, "items") == [film.sets_job, film.catering_job]
    expect invoices.json_at("items.0.kept")
      == json.encode(Split { qualifying: 2_700, excluded: 300 })
    expect ids_in(ada.get("/portions/{film.sets_job}/costs"), "items") == [film.steel_job]
    expect ids_in(ada.get("/portions/{film.welding_job}/costs"), "items").is_empty()

    top = ada.get("/portions/{film.welding_job}/path?limit=2")
    expect ids_in(top, "items") == [film.sets_job, film.steel_job]
    rest = ada.get("/portions/{film.welding_job}/path?after={top.text_at("next")}")
    expect ids_in(rest, "items") == [film.welding_job]
    expect ada.get("/portions/99/path").status() == 404
  })
}

fn figures_in(reply: Reply) -> List<(Split, Split)> {
  json.decode<List<Audited>>(reply.json_at("items")).map(each => (each.kept, each.branch))
}

test "a page counts the markup beneath it and a strike above it, though it shows neither" {
  with_server(() => {
    (p, ada) = (add_person("p", :producer), add_person("ada", :auditor))
    (a, b) = (add_vendor("a", :local), add_vendor("b", :local))
    top = p.invoice_from(a, enroll("film", p), 10_000)
    middle = a.cost_from(b, top, 9_000)
    last = b.cost_from(a, middle, 8_000)
    _ = a.state(top, markup: 1_000)
    _ = b.state(middle, markup: 1_000)
    _ = a.state(last, own_work: 8_000)

    expect figures_in(ada.client.get("/portions/{top}/costs"))
      == [(Split { qualifying: 800, excluded: 200 }, Split { qualifying: 8_800, excluded: 200 })]
    expect figures_in(ada.client.get("/portions/{last}/path"))[0].0
      == Split { qualifying: 100, excluded: 900 }

    _ = ada.strike(top)
    expect figures_in(ada.client.get("/portions/{middle}/costs"))
      == [(Split { excluded: 8_000 }, Split { excluded: 8_000 })]
  })
}

test "a page's `next` still works once the invoices around it are withdrawn" {
  with_server(() => {
    (p, ada) = (add_person("p", :producer), add_person("ada", :auditor))
    (a, b, film) = (add_vendor("a", :local), add_vendor("b", :local), enroll("film", p))
    from_b = a.record_bill(b, "1", 50).int_at("id")
    invoices = [100, 200, 300, 400, 500].map(cents => {
      invoice = p.invoice_from(a, film, cents)
      expect a.attach(invoice, from_b, 10).status() == 201
      invoice
    })

    first = ada.client.get("/productions/{film}/invoices?limit=2")
    expect cents_in(first, "items") == [100, 200]
    second_page = "/productions/{film}/invoices?limit=2&after={first.text_at("next")}"

    for invoice in invoices[1..3] { _ = p.withdraw(invoice) }
    second = ada.client.get(second_page)
    expect cents_in(second, "items") == [400, 500] and not has_next(second)

    for invoice in invoices[3..] { _ = p.withdraw(invoice) }
    emptied = ada.client.get(second_page)
    expect emptied.status() == 200 and emptied.json_at("items") == "[]" and not has_next(emptied)
  })
}

fn has_next(page: Reply) -> Bool { json.parse(page.body).at("next").opt_text() is not none }
