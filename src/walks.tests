import json
import keys
import server/scenarios { Reply }
import ./money { Split }
import ./scenes {
  add_person, add_vendor, audited_in, cents_in, enroll, harbor_lights, ids_in, test_keys,
  with_server,
}

with scenarios, Keys, keys.KeyChecks = test_keys()

test "an auditor can walk down from an invoice, and up from a gap" {
  with_server(() => {
    film = harbor_lights()
    ada = film.auditor.client
    invoices = ada.get("/productions/{film.id}/invoices")
    expect ids_in(invoices, "items") == [film.sets_job, film.catering_job]
    expect invoices.json_at("items.0.kept")
      == json.encode(Split { qualifying: 2_700, excluded: 300 })
    expect ids_in(ada.get("/portions/{film.sets_job}/costs"), "items") == [film.steel_job]
    expect ids_in(ada.get("/portions/{film.welding_job}/costs"), "items").is_empty()

    top = ada.get("/portions/{film.welding_job}/path?limit=2")
    expect ids_in(top, "items") == [film.sets_job, film.steel_job]
    rest = ada.get("/portions/{film.welding_job}/path?after={top.text_at("next")}")
    expect ids_in(rest, "items") == [film.welding_job]
    expect ada.get("/portions/99/path").status() == 404
  })
}

fn figures_in(reply: Reply) -> List<(Split, Split)> {
  audited_in(reply, "items").map(each => (each.kept, each.branch))
}

test "a page counts the markup beneath it and a strike above it, though it shows neither" {
  with_server(() => {
    (p, ada) = (add_person("p", :producer), add_person("ada", :auditor))
    (a, b) = (add_vendor("a", :local), add_vendor("b", :local))
    top = p.invoice_from(a, enroll("film", p), 10_000)
    middle = a.cost_from(b, top, 9_000)
    last = b.cost_from(a, middle, 8_000)
    _ = a.state(top, markup: 1_000)
    _ = b.state(middle, markup: 1_000)
    _ = a.state(last, own_work: 8_000)

    expect figures_in(ada.client.get("/portions/{top}/costs"))
      == [(Split { qualifying: 800, excluded: 200 }, Split { qualifying: 8_800, excluded: 200 })]
    expect figures_in(ada.client.get("/portions/{last}/path"))[0].0
      == Split { qualifying: 100, excluded: 900 }

    _ = ada.strike(top)
    expect figures_in(ada.client.get("/portions/{middle}/costs"))
      == [(Split { excluded: 8_000 }, Split { excluded: 8_000 })]
  })
}

test "a page's `next` still works once the invoices around it are withdrawn" {
  with_server(() => {
    (p, ada) = (add_person("p", :producer), add_person("ada", :auditor))
    (a, b, film) = (add_vendor("a", :local), add_vendor("b", :local), enroll("film", p))
    from_b = a.record_bill(b, "1", 50).int_at("id")
    invoices = [100, 200, 300, 400, 500].map(cents => {
      invoice = p.invoice_from(a, film, cents)
      expect a.attach(invoice, from_b, 10).status() == 201
      invoice
    })

    first = ada.client.get("/productions/{film}/invoices?limit=2")
    expect cents_in(first, "items") == [100, 200]
    second_page = "/productions/{film}/invoices?limit=2&after={first.text_at("next")}"

    for invoice in invoices[1..3] { _ = p.withdraw(invoice) }
    second = ada.client.get(second_page)
    expect cents_in(second, "items") == [400, 500] and not has_next(second)

    for invoice in invoices[3..] { _ = p.withdraw(invoice) }
    emptied = ada.client.get(second_page)
    expect emptied.status() == 200 and emptied.json_at("items") == "[]" and not has_next(emptied)
  })
}

fn has_next(page: Reply) -> Bool { json.parse(page.body).at("next").opt_text() is not none }
