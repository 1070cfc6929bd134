// Compares what the server shows with the model.
import json { Json }
import server/scenarios { Reply }
import ./model_state { Model, Paperwork, Portion, ProductionAt, Reading, Ruling }
import ./money { Split }
import ./rules { Location }
import ./scenes { Party }

// ## After every request

pub fn check_productions(edit model: Model) {
  for at in 0..3 {
    report = model.auditor.report_on(model.productions[at].id)
    model.check_total(at, report)
    model.check_revision(at, report.text_at("revision"))
  }
}

fn Model.check_total(self, at: ProductionAt, report: Reply) {
  production = @productions[at]
  total = @businesses[production.producer].total_of(production.id)
  expect total == @total_of(at)
  expect total.total() == @invoices_of(at).sum(invoice => invoice.cents)
  if production.certified_cents is some(cents) { expect total.qualifying == cents }
  expect report.int_at("total.disallowed_cents") == @disallowed_in(at)
}

// A revision never stands for two sets of paperwork, and lasts until its own production changes.
fn Model.check_revision(edit self, at: ProductionAt, revision: Str) {
  portions = @portions
    .filter(portion => portion.production == at)
    .map(portion => (portion, @productions[at].locations[portion.bill.vendor]))
  paperwork = Paperwork { production: at, portions }

  expect @readings.all(each => each.revision != revision or each.paperwork == paperwork)
  last = @readings.last_where(each => each.paperwork.production == at)
  if last is some(reading) and reading.paperwork == paperwork {
    expect reading.revision == revision
  } else {
    @readings.push(Reading { paperwork, revision })
  }
}

// ## At the end of a run

pub fn check_all_lists(model: Model) {
  for limit in [2, 100] { model.check_reports(limit) }
  model.check_walks()
  model.check_businesses_lists()
}

// These are the parts of each reply that the model knows.
data Paper {
  id: Int,
  parent_id: Int?,
  bill_id: Int,
  bill_number: Text,
  vendor_id: Int,
  location: Location,
  cents: Int,
  own_work_cents: Int,
  markup_cents: Int,
  ruling: Ruling?,
}

data Audited is Json { portion: Paper, kept: Split, branch: Split }

fn Model.audited(self, portion: Portion) -> Audited {
  Audited {
    portion: Paper {
      id: portion.id,
      parent_id: portion.above.last(),
      bill_id: portion.bill.id,
      bill_number: "{portion.bill.number}",
      vendor_id: @businesses[portion.bill.vendor].id,
      location: @productions[portion.production].locations[portion.bill.vendor],
      cents: portion.cents,
      own_work_cents: portion.own_work,
      markup_cents: portion.markup,
      ruling: portion.ruling,
    },
    kept: @kept_in(portion),
    branch: @kept_in_all(each => each.is_in_branch_of(portion)),
  }
}

fn audited_in(reply: Reply, list: Str) -> List<Audited> {
  json.decode<List<Audited>>(reply.json_at(list))
}

// Picks the largest that's left, again and again. The first of two equal ones is the older.
fn ranked(take left: List<Audited>, limit: Size, missing: fn(Audited) -> Int) -> List<Audited> {
  var shown = List<Audited>()
  while shown.size < limit {
    at = left.find_where(
      each => missing(each) > 0 and left.all(other => missing(other) <= missing(each))
    ) else break
    shown.push(left.remove(at))
  }

  shown
}

fn Model.check_reports(self, limit: Size) {
  for at, production in @productions {
    report = @auditor.report_on(production.id, limit)
    portions =
      @portions.filter(portion => portion.production == at).map(portion => @audited(portion))
    invoices = @invoices_of(at).map(portion => @audited(portion))

    expect report.json_at("total.split") == json.encode(@total_of(at))
    expect report.int_at("total.claimed_cents") == invoices.sum(each => each.portion.cents)
    expect audited_in(report, "gaps") == ranked(portions, limit, each => each.kept.undocumented)
    expect audited_in(report, "invoices")
      == ranked(invoices, limit, each => each.branch.undocumented)
    expect json.parse(report.body).at("production").at("certified_cents").opt_int()
      == production.certified_cents
    expect report.json_at("production.under_review") == "{production.under_review}"

    made = json.parse(@auditor.client.get("/productions/{production.id}/rulings").body)
    expect made.at("items")
        .items()
        .map(item => (item.at("portion_id").int(), item.decode<Ruling>()))
      == production.rulings
  }
}

// A portion has the same figures on a short page, which leaves out what's above it and beside it.
fn Model.check_walk(self, path: Str, portions: [Portion]) {
  expected = portions.map(portion => @audited(portion))
  expect audited_in(@auditor.client.get(path), "items") == expected
  if portions.size <= 2 { return }

  var after: Text? = ""
  for page in expected.chunks(2) {
    reply = @auditor.client.get("{path}?limit=2&after={after else panic("the list ended early")}")
    expect audited_in(reply, "items") == page
    after = json.parse(reply.body).at("next").opt_text().map(next => copy next)
  }

  expect after is none
}

fn Model.check_walks(self) {
  for at, production in @productions {
    @check_walk("/productions/{production.id}/invoices", @invoices_of(at))
  }

  for portion in @portions {
    @check_walk("/portions/{portion.id}/costs", @costs_of(portion))
    @check_walk(
      "/portions/{portion.id}/path",
      @portions.filter(top => portion.is_in_branch_of(top)),
    )
  }
}

// The parts of a business's lists that the model knows.
data ListedBill is Json { id: Int, cents: Int, claimed_cents: Int }
data ListedPortion is Json { id: Int, cents: Int, struck: Bool }
data ListedJob is Json { portion_id: Int, unexplained_cents: Int, ruling: Ruling? }

fn listed<T: Json + Owned>(business: Party, path: Str) -> List<T> {
  json.decode<List<T>>(business.client.get(path).json_at("items"))
}

fn Model.check_businesses_lists(self) {
  for at, business in @businesses {
    bills = @bills.filter(bill => bill.vendor == at or bill.customer == at)
    expect listed<ListedBill>(business, "/bills") == bills.map(bill => ListedBill {
      id: bill.id,
      cents: bill.cents,
      claimed_cents: @claimed_of(bill),
    })

    portions = @portions.filter(portion => bills.has(portion.bill))
    expect listed<ListedPortion>(business, "/portions") == portions.map(each => ListedPortion {
      id: each.id,
      cents: each.cents,
      struck: each.has_strike(),
    })

    jobs = @portions.filter(portion => portion.bill.vendor == at)
    expect listed<ListedJob>(business, "/jobs") == jobs.map(job => ListedJob {
      portion_id: job.id,
      unexplained_cents: @unexplained_in(job),
      ruling: job.ruling,
    })
  }
}
