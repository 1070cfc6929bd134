// Sends generated runs of requests to the server and to a model made of plain lists, and checks
// that they refuse the same ones and show the same things. The model is written from README.md and
// NOTES.md, and calls none of the server's rules.
import json { Json }
import keys
import random
import server/scenarios { Reply }
import ./money { Split }
import ./rules { Location }
import ./rulings { Kind }
import ./scenes { Party, add_person, add_vendor, enroll, staff, test_keys, with_server }

with scenarios, Keys, keys.KeyChecks = test_keys()

// ## The model

// A vendor or a customer is a position in `Model.businesses`, where the vendors come first.
type Vendor = Int where 0 <= it < 3
type Business = Int where 0 <= it < 5
type ProductionAt = Int where 0 <= it < 3

data Bill {
  id: Int,
  vendor: Vendor,
  customer: Business,
  number: Int,
  cents: Int,
  is_redescribed: Bool = false,
}

data Ruling is Json { kind: Kind, own_work_cents: Int?, reason: Text }

data Portion {
  id: Int,
  production: ProductionAt,
  above: List<Int>,  // the ids from its invoice down to its parent
  bill: Bill,
  cents: Int,
  own_work: Int = 0,
  markup: Int = 0,
  has_evidence: Bool = false,
  ruling: Ruling? = none,  // the one that stands
}

data Production {
  id: Int,
  producer: Business,
  cap_percent: Int,
  allowance_percent: Int,
  locations: List<Location>,  // of each vendor
  certified_cents: Int? = none,
  under_review: Bool = false,
  rulings: List<(Int, Ruling)> = [],  // every one that was made, with its portion's id
}

// A production's portions, each with its vendor's location.
data Paperwork { production: ProductionAt, portions: List<(Portion, Location)> }

// What there was when an auditor read a report, and what the report called it.
data Reading { paperwork: Paperwork, revision: Text }

data Model {
  businesses: List<Party>,
  auditor: Party,
  productions: List<Production>,
  bills: List<Bill> = [],
  portions: List<Portion> = [],
  readings: List<Reading> = [],
  outcomes: Set<Text> = Set(),  // each kind of request that was sent, with its status
  has_met_a_partly_used_cap: Bool = false,
}

fn Model.new() -> Model {
  locations: List<Location> = [:local, :outside, :local]
  businesses = List.filled_by(3, at => add_vendor("vendor {at}", locations[at]))
    + [add_person("pat", :producer), add_person("quinn", :producer)]
  productions = [(3, 25, 40), (3, 10, 0), (4, 100, 100)].map(
    ((producer, cap, allowance)) => Production {
      id: enroll("film", businesses[producer], allowance_bps: allowance * 100, cap_bps: cap * 100),
      producer,
      cap_percent: cap,
      allowance_percent: allowance,
      locations,
    }
  )

  var model = Model { businesses, auditor: add_person("ada", :auditor), productions }

  // The vendors bill each other, so a bill can turn up beneath itself.
  for number, (vendor, customer) in [(0, 3), (1, 4), (1, 0), (2, 1), (0, 2)] {
    model.record(vendor, customer, number, if customer >= 3 { 900 } else { 700 })
  }

  model
}

fn Model.claimed_of(self, bill: Bill) -> Int {
  @portions.filter(portion => portion.bill.id == bill.id).sum(portion => portion.cents)
}

fn Model.costs_of(self, job: Portion) -> List<Portion> {
  @portions.filter(portion => portion.above.last() == job.id)
}

fn Model.passed_on_by(self, job: Portion) -> Int { @costs_of(job).sum(cost => cost.cents) }

fn Model.unexplained_in(self, job: Portion) -> Int {
  job.cents - job.own_work - job.markup - @passed_on_by(job)
}

fn Portion.has_strike(self) -> Bool { @ruling?.kind == :strike }

fn Model.is_struck(self, job: Portion) -> Bool {
  @portions.any(top => top.has_strike() and job.is_in_branch_of(top))
}

fn Model.cap_on(self, job: Portion) -> Int {
  struck = @portions
    .filter(portion => portion.above.has(job.id) and @is_struck(portion))
    .sum(portion => portion.cents - @passed_on_by(portion))
  (@passed_on_by(job) - struck) * @productions[job.production].cap_percent / 100
}

fn Model.qualifying_markup_of(self, job: Portion) -> Int {
  if @productions[job.production].locations[job.bill.vendor] == :outside { return 0 }
  beneath = @portions.filter(portion => portion.above.has(job.id))
  min(job.markup, @cap_on(job) - beneath.sum(portion => @qualifying_markup_of(portion)))
}

fn Model.kept_in(self, job: Portion) -> Split {
  if @is_struck(job) { return Split { excluded: job.cents - @passed_on_by(job) } }

  production = @productions[job.production]
  if production.locations[job.bill.vendor] == :outside {
    return Split { excluded: job.own_work + job.markup, undocumented: @unexplained_in(job) }
  }

  allowed = min(job.own_work, job.ruling?.own_work_cents else job.own_work)
  excluded = job.own_work - allowed + job.markup - @qualifying_markup_of(job)
  undocumented = max(@unexplained_in(job) - allowed * production.allowance_percent / 100, 0)
  Split {
    qualifying: job.cents - @passed_on_by(job) - excluded - undocumented,
    excluded,
    undocumented,
  }
}

// The server passes sums up from level to level. This just adds up what each vendor kept.
fn Model.kept_in_all(self, is_counted: fn(Portion) -> Bool) -> Split {
  splits = @portions.filter(portion => is_counted(portion)).map(portion => @kept_in(portion))
  Split {
    qualifying: splits.sum(split => split.qualifying),
    excluded: splits.sum(split => split.excluded),
    undocumented: splits.sum(split => split.undocumented),
  }
}

fn Model.total_of(self, production: ProductionAt) -> Split {
  @kept_in_all(portion => portion.production == production)
}

fn Model.disallowed_in(self, production: ProductionAt) -> Int {
  unruled = Model {
    ..self,
    portions: @portions.map(portion => Portion { ..portion, ruling: none }),
  }

  unruled.total_of(production).qualifying - @total_of(production).qualifying
}

// ## Requests

// An amount is chosen by the room that's left, so that runs often land on either side of a limit.
type Amount = exactly(Few) | half | all_that_fits | one_too_many
type Few = Int where 0 <= it <= 6

fn Amount.out_of(self, room: Int) -> Int {
  match self {
    :exactly(cents) => cents
    :half => room / 2
    :all_that_fits => room
    :one_too_many => room + 1
  }
}

// What a correction of a bill changes. An amount is lowered by some of what isn't claimed.
type Edit = nothing | number(Few) | description | lower(Amount) | raise

// Each u8 picks one of the bills or the portions that there are by then.
type Action =
  | record(Vendor, customer: Business, number: Few)
  | correct_bill(u8, Edit)
  | remove_bill(u8)
  | invoice(ProductionAt, bill: u8, Amount)
  | cost(job: u8, bill: u8, Amount)
  | state(job: u8, own_work: Amount, markup: Amount)
  | withdraw(u8)
  | correct_location(Vendor, Location)
  | certify(ProductionAt, is_stale: Bool)
  | review(ProductionAt, under_review: Bool)
  | rule(job: u8, Kind, limit: Amount)

fn pick<T: Copy>(items: [T], choice: u8) -> T? {
  if items.is_empty() { none } else { items[choice % items.size] }
}

fn Model.act(edit self, action: Action) {
  match action {
    :record(vendor, customer, number) => @record(vendor, customer, number, 300)
    :correct_bill(bill, change) => @correct_bill(pick(@bills, bill) else return, change)
    :remove_bill(bill) => @remove_bill(pick(@bills, bill) else return)
    :invoice(production, bill, amount) => @invoice(production, bill, amount)
    :cost(job, bill, amount) => @attach(pick(@portions, job) else return, bill, amount)
    :state(job, own_work, markup) => @state(pick(@portions, job) else return, own_work, markup)
    :withdraw(portion) => @withdraw(pick(@portions, portion) else return)
    :correct_location(vendor, location) => @correct_location(vendor, location)
    :certify(production, is_stale) => @certify(production, is_stale)
    :review(production, under_review) => @review(production, under_review)
    :rule(job, kind, limit) => @rule(pick(@portions, job) else return, kind, limit)
  }
}

// Checks a reply's status, and returns whether the request was carried out.
fn Model.answers(edit self, request: Str, reply: Reply, status: Int) -> Bool {
  expect reply.status() == status
  @outcomes.add("{request} {status}")
  status < 300
}

fn Model.is_open(self, production: ProductionAt) -> Bool {
  @productions[production].certified_cents is none
}

fn Model.takes_filings(self, production: ProductionAt) -> Bool {
  @is_open(production) and not @productions[production].under_review
}

fn Model.record(edit self, vendor: Vendor, customer: Business, number: Int, cents: Int) {
  is_repeat = @bills.any(bill => bill.vendor == vendor and bill.number == number)
  status = if vendor == customer { 400 } else if is_repeat { 409 } else { 201 }
  reply = @businesses[customer].record_bill(@businesses[vendor], "{number}", cents)
  if @answers("record", reply, status) {
    @bills.push(Bill { id: reply.int_at("id"), vendor, customer, number, cents })
  }
}

fn Model.correct_bill(edit self, was: Bill, change: Edit) {
  now = match change {
    :nothing => was
    :number(number) => Bill { ..was, number }
    :description => Bill { ..was, is_redescribed: not was.is_redescribed }
    :lower(amount) => Bill { ..was, cents: was.cents - amount.out_of(was.cents - @claimed_of(was)) }
    :raise => Bill { ..was, cents: was.cents + 100 }
  }

  claims = @portions.filter(portion => portion.bill.id == was.id)
  is_repeat = @bills.any(
    bill => bill.id != now.id and bill.vendor == now.vendor and bill.number == now.number
  )
  is_held = now != was and claims.any(portion => not @takes_filings(portion.production))
  undoes_a_ruling = (now.number != was.number or now.cents > was.cents)
    and claims.any(portion => portion.ruling is not none)
  is_refused = is_repeat or is_held or undoes_a_ruling or now.cents < @claimed_of(was)

  description: Str? = if now.is_redescribed { "something else" } else { none }
  reply = @businesses[was.customer].correct_bill(was.id, "{now.number}", now.cents, description)
  status = if now.cents < 1 { 400 } else if is_refused { 409 } else { 204 }
  if @answers("correct_bill", reply, status) {
    for edit bill in @bills {
      if bill.id == now.id { bill = now }
    }

    for edit portion in @portions {
      if portion.bill.id == now.id { portion.bill = now }
    }
  }
}

fn Model.remove_bill(edit self, gone: Bill) {
  reply = @businesses[gone.customer].remove_bill(gone.id)
  if @answers("remove", reply, if @claimed_of(gone) == 0 { 204 } else { 409 }) {
    @bills.retain(bill => bill.id != gone.id)
  }
}

fn Model.invoice(edit self, production: ProductionAt, choice: u8, amount: Amount) {
  producer = @productions[production].producer
  bill = pick(@bills.filter(each => each.customer == producer), choice) else return
  room = bill.cents - @claimed_of(bill)
  cents = max(amount.out_of(room), 1)
  reply = @businesses[producer].submit(@productions[production].id, bill.id, cents)
  if @answers(
    "invoice",
    reply,
    if @takes_filings(production) and cents <= room { 201 } else { 409 },
  ) {
    @portions.push(Portion { id: reply.int_at("id"), production, above: [], bill, cents })
  }
}

fn Model.attach(edit self, job: Portion, choice: u8, amount: Amount) {
  bill = pick(@bills.filter(each => each.customer == job.bill.vendor), choice) else return
  room = min(bill.cents - @claimed_of(bill), @unexplained_in(job))
  cents = max(amount.out_of(room), 1)
  reply = @businesses[job.bill.vendor].attach(job.id, bill.id, cents)
  if @answers(
    "cost",
    reply,
    if @takes_filings(job.production) and cents <= room { 201 } else { 409 },
  ) {
    (id, above) = (reply.int_at("id"), job.above + [job.id])
    @portions.push(Portion { id, production: job.production, above, bill, cents })
  }
}

fn Model.state(edit self, job: Portion, work_amount: Amount, markup_amount: Amount) {
  room = job.cents - @passed_on_by(job)
  own_work = work_amount.out_of(room)
  markup = markup_amount.out_of(max(room - own_work, 0))
  fits = @takes_filings(job.production) and own_work + markup <= room
  reply = @businesses[job.bill.vendor].state(job.id, own_work, markup)
  if @answers("state", reply, if fits { 204 } else { 409 }) {
    for edit portion in @portions {
      if portion.id == job.id {
        portion = Portion { ..job, own_work, markup, has_evidence: true }
      }
    }
  }
}

fn Model.withdraw(edit self, gone: Portion) {
  reply = @businesses[gone.bill.customer].withdraw(gone.id)
  is_ruled_on =
    @portions.any(portion => portion.is_in_branch_of(gone) and portion.ruling is not none)
  may_go = @takes_filings(gone.production) and not is_ruled_on
  if @answers("withdraw", reply, if may_go { 204 } else { 409 }) {
    @portions.retain(portion => not portion.is_in_branch_of(gone))
  }
}

fn Portion.is_in_branch_of(self, top: Portion) -> Bool { @id == top.id or @above.has(top.id) }

fn Model.correct_location(edit self, vendor: Vendor, location: Location) {
  _ = @answers("correct_location", staff().correct_location(@businesses[vendor], location), 204)
  for edit production in @productions {
    if production.certified_cents is none { production.locations[vendor] = location }
  }
}

fn Model.certify(edit self, production: ProductionAt, is_stale: Bool) {
  qualifying = @total_of(production).qualifying
  reply = @auditor.certify(
    @productions[production].id,
    if is_stale { qualifying + 1 } else { qualifying },
  )
  if @answers("certify", reply, if @is_open(production) and not is_stale { 204 } else { 409 }) {
    @productions[production].certified_cents = qualifying
    @productions[production].under_review = false
  }
}

fn Model.review(edit self, production: ProductionAt, under_review: Bool) {
  reply = @auditor.set_review(@productions[production].id, under_review)
  if @answers("review", reply, if @is_open(production) { 204 } else { 409 }) {
    @productions[production].under_review = under_review
  }
}

fn Model.rule(edit self, job: Portion, kind: Kind, limit: Amount) {
  (cents, reason) = (limit.out_of(job.cents), "reason {@productions[job.production].rulings.size}")
  ruling = Ruling { kind, own_work_cents: if kind == :limit { cents } else { none }, reason }
  is_possible = @is_open(job.production) and (kind != :lift or job.ruling is not none)
  status = if kind == :limit and cents > job.cents { 400 } else if is_possible { 201 } else { 409 }
  reply = @auditor.client.post("/portions/{job.id}/rulings", json.encode(ruling))
  if @answers(kind.name, reply, status) {
    @productions[job.production].rulings.push((job.id, ruling))
    for edit portion in @portions {
      if portion.id == job.id {
        portion.ruling = if kind == :lift { none } else { ruling }
      }
    }
  }
}

// ## What the server shows

// These are checked after every request.
fn Model.check_productions(edit self) {
  for at in 0..3 {
    report = @auditor.report_on(@productions[at].id)
    @check_total(at, report)
    @check_revision(at, report.text_at("revision"))
  }
}

fn Model.check_total(self, at: ProductionAt, report: Reply) {
  production = @productions[at]
  total = @businesses[production.producer].total_of(production.id)
  expect total == @total_of(at)
  expect total.total() == @invoices_of(at).sum(invoice => invoice.cents)
  if production.certified_cents is some(cents) { expect total.qualifying == cents }
  expect report.int_at("total.disallowed_cents") == @disallowed_in(at)
}

// A revision never stands for two sets of paperwork, and lasts until its own production changes.
fn Model.check_revision(edit self, at: ProductionAt, revision: Str) {
  portions = @portions
    .filter(portion => portion.production == at)
    .map(portion => (portion, @productions[at].locations[portion.bill.vendor]))
  paperwork = Paperwork { production: at, portions }

  expect @readings.all(each => each.revision != revision or each.paperwork == paperwork)
  last = @readings.last_where(each => each.paperwork.production == at)
  if last is some(reading) and reading.paperwork == paperwork {
    expect reading.revision == revision
  } else {
    @readings.push(Reading { paperwork, revision })
  }
}

fn Model.invoices_of(self, production: ProductionAt) -> List<Portion> {
  @portions.filter(portion => portion.production == production and portion.above.is_empty())
}

// These are the parts of each reply that the model knows.
data Paper {
  id: Int,
  parent_id: Int?,
  bill_id: Int,
  bill_number: Text,
  vendor_id: Int,
  location: Location,
  cents: Int,
  own_work_cents: Int,
  markup_cents: Int,
  ruling: Ruling?,
}

data Audited is Json { portion: Paper, kept: Split, branch: Split }

fn Model.audited(self, portion: Portion) -> Audited {
  Audited {
    portion: Paper {
      id: portion.id,
      parent_id: portion.above.last(),
      bill_id: portion.bill.id,
      bill_number: "{portion.bill.number}",
      vendor_id: @businesses[portion.bill.vendor].id,
      location: @productions[portion.production].locations[portion.bill.vendor],
      cents: portion.cents,
      own_work_cents: portion.own_work,
      markup_cents: portion.markup,
      ruling: portion.ruling,
    },
    kept: @kept_in(portion),
    branch: @kept_in_all(each => each.is_in_branch_of(portion)),
  }
}

fn audited_in(reply: Reply, list: Str) -> List<Audited> {
  json.decode<List<Audited>>(reply.json_at(list))
}

// Picks the largest that's left, again and again. The first of two equal ones is the older.
fn ranked(take left: List<Audited>, limit: Size, missing: fn(Audited) -> Int) -> List<Audited> {
  var shown = List<Audited>()
  while shown.size < limit {
    at = left.find_where(
      each => missing(each) > 0 and left.all(other => missing(other) <= missing(each))
    ) else break
    shown.push(left.remove(at))
  }

  shown
}

fn Model.check_reports(self, limit: Size) {
  for at, production in @productions {
    report = @auditor.report_on(production.id, limit)
    portions =
      @portions.filter(portion => portion.production == at).map(portion => @audited(portion))
    invoices = @invoices_of(at).map(portion => @audited(portion))

    expect report.json_at("total.split") == json.encode(@total_of(at))
    expect report.int_at("total.claimed_cents") == invoices.sum(each => each.portion.cents)
    expect audited_in(report, "gaps") == ranked(portions, limit, each => each.kept.undocumented)
    expect audited_in(report, "invoices")
      == ranked(invoices, limit, each => each.branch.undocumented)
    expect json.parse(report.body).at("production").at("certified_cents").opt_int()
      == production.certified_cents
    expect report.json_at("production.under_review") == "{production.under_review}"

    made = json.parse(@auditor.client.get("/productions/{production.id}/rulings").body)
    expect made.at("items")
        .items()
        .map(item => (item.at("portion_id").int(), item.decode<Ruling>()))
      == production.rulings
  }
}

// A portion has the same figures on a short page, which leaves out what's above it and beside it.
fn Model.check_walk(self, path: Str, portions: [Portion]) {
  expected = portions.map(portion => @audited(portion))
  expect audited_in(@auditor.client.get(path), "items") == expected
  if portions.size <= 2 { return }

  var after: Text? = ""
  for page in expected.chunks(2) {
    reply = @auditor.client.get("{path}?limit=2&after={after else panic("the list ended early")}")
    expect audited_in(reply, "items") == page
    after = json.parse(reply.body).at("next").opt_text().map(next => copy next)
  }

  expect after is none
}

fn Model.check_walks(self) {
  for at, production in @productions {
    @check_walk("/productions/{production.id}/invoices", @invoices_of(at))
  }

  for portion in @portions {
    @check_walk("/portions/{portion.id}/costs", @costs_of(portion))
    @check_walk(
      "/portions/{portion.id}/path",
      @portions.filter(top => portion.is_in_branch_of(top)),
    )
  }
}

// The parts of a business's lists that the model knows.
data ListedBill is Json { id: Int, cents: Int, claimed_cents: Int }
data ListedPortion is Json { id: Int, cents: Int, struck: Bool }
data ListedJob is Json { portion_id: Int, unexplained_cents: Int, ruling: Ruling? }

fn listed<T: Json + Owned>(business: Party, path: Str) -> List<T> {
  json.decode<List<T>>(business.client.get(path).json_at("items"))
}

fn Model.check_lists(self) {
  for at, business in @businesses {
    bills = @bills.filter(bill => bill.vendor == at or bill.customer == at)
    expect listed<ListedBill>(business, "/bills") == bills.map(bill => ListedBill {
      id: bill.id,
      cents: bill.cents,
      claimed_cents: @claimed_of(bill),
    })

    portions = @portions.filter(portion => bills.has(portion.bill))
    expect listed<ListedPortion>(business, "/portions") == portions.map(each => ListedPortion {
      id: each.id,
      cents: each.cents,
      struck: each.has_strike(),
    })

    jobs = @portions.filter(portion => portion.bill.vendor == at)
    expect listed<ListedJob>(business, "/jobs") == jobs.map(job => ListedJob {
      portion_id: job.id,
      unexplained_cents: @unexplained_in(job),
      ruling: job.ruling,
    })
  }
}

// ## Runs

fn Model.run(edit self, actions: [Action]) {
  @check_productions()
  for action in actions {
    @act(action)
    @check_productions()
    if @portions.any(job => 0 < @qualifying_markup_of(job) < min(job.markup, @cap_on(job))) {
      @has_met_a_partly_used_cap = true
    }
  }

  for limit in [2, 100] { @check_reports(limit) }
  @check_walks()
  @check_lists()
}

fn draw_amount(edit rng: random.Rng) -> Amount {
  match rng.below(16) {
    0..=1 => :one_too_many
    2 => :all_that_fits
    3..=4 => :exactly(rng.below(7))
    else => :half
  }
}

// Generated actions undo about as much as they do. These mostly add paperwork, so that trees grow.
fn busy_actions(seed: u32, count: Size) -> List<Action> {
  var rng = random.new(seed)
  List.filled_by(count, at => {
    if at < 3 { return Action.invoice(at, 0, :half) }

    (first, second) = (u8(rng.below(256)), u8(rng.below(256)))
    match rng.below(20) {
      0..=1 => :invoice(rng.below(3), first, draw_amount(edit rng))
      2..=9 => :cost(first, second, draw_amount(edit rng))
      10..=15 => :state(first, draw_amount(edit rng), draw_amount(edit rng))
      16 => :record(rng.below(3), rng.below(5), rng.below(7))
      17 => :remove_bill(first)
      18 => :withdraw(first)
      else => :correct_location(rng.below(3), if rng.below(3) == 0 { :outside } else { :local })
    }
  })
}

// The same, with an auditor at work in between.
fn audited_actions(seed: u32, count: Size) -> List<Action> {
  var rng = random.new(~seed), actions = List<Action>()
  for action in busy_actions(seed, count) {
    actions.push(action)
    job = u8(rng.below(256))
    actions.push(match rng.below(14) {
      0..=2 => :rule(job, :limit, draw_amount(edit rng))
      3 => :rule(job, :strike, :half)
      4..=7 => :rule(job, :lift, :half)
      8..=9 => :review(rng.below(3), rng.below(3) == 0)
      else => continue
    })
  }

  actions
}

// The same again, with a correction of a bill after each.
fn corrected_actions(seed: u32, count: Size) -> List<Action> {
  var rng = random.new(seed ^ 1), actions = List<Action>()
  for action in audited_actions(seed, count) {
    actions.push(action)
    actions.push(:correct_bill(u8(rng.below(256)), match rng.below(8) {
      0 => :nothing
      1..=3 => :number(rng.below(7))
      4 => :description
      5 => :raise
      else => :lower(draw_amount(edit rng))
    }))
  }

  actions
}

type Actions = List<Action> where it.size <= 20

test "the server agrees with the model" (seed: u32, actions: Actions) {
  set_time_limit(5m)
  with_server(() => {
    var model = Model()
    for action in busy_actions(seed, 30) { model.act(action) }
    model.run(actions)
  })
}

test "they agree through a long run, which meets every outcome" {
  set_time_limit(5m)
  with_server(() => {
    var model = Model()
    for production in 0..3 {
      model.run(busy_actions(u32(production), 80))
      model.run([:certify(production, true), :certify(production, false)])
    }

    for request in ["remove", "state", "withdraw", "certify"] {
      expect model.outcomes.has("{request} 204") and model.outcomes.has("{request} 409")
    }

    for request in ["record", "invoice", "cost"] {
      expect model.outcomes.has("{request} 201") and model.outcomes.has("{request} 409")
    }

    // There's a deep chain, markup on both sides of a cap, a cap that was partly used further down,
    // and an allowance that ran out.
    expect model.portions.any(portion => portion.above.size >= 3)
    expect model.portions.any(portion => 0 < model.kept_in(portion).excluded < portion.markup)
    expect model.has_met_a_partly_used_cap
    expect model.portions.any(
      portion => 0 < model.kept_in(portion).undocumented < model.unexplained_in(portion)
    )
    expect model.productions.any(each => each.locations != model.productions[0].locations)
  })
}

test "they agree through a long audit, which meets every outcome of a ruling" {
  set_time_limit(5m)
  with_server(() => {
    var model = Model()
    for action in busy_actions(0, 80) { model.act(action) }

    // Random rulings seldom meet, so first limit the top two levels and strike all the rest.
    model.run(List.filled_by(model.portions.size, at => {
      Action.rule(
        u8(at),
        if model.portions[at].above.size < 2 { :limit } else { :strike },
        :exactly(6),
      )
    }))

    // There's a strike beneath another, money struck two levels down, and work over a limit.
    expect model.portions.any(
      top => top.has_strike()
        and model.portions.any(portion => portion.has_strike() and portion.above.has(top.id))
    )
    expect model.portions.any(
      top => not model.is_struck(top)
        and model.costs_of(top).any(
          cost => not model.is_struck(cost) and model.costs_of(cost).any(each => each.has_strike())
        )
    )
    expect model.portions.any(
      portion => not model.is_struck(portion)
        and portion.ruling?.own_work_cents is some(limit)
        and limit < portion.own_work
    )

    model.run(audited_actions(1, 70))
    model.run([:review(0, true), :certify(0, false), :certify(1, false), :review(2, true)])
    model.run(List.filled_by(8, at => Action.rule(u8(at), :strike, :half)) + audited_actions(2, 40))
    expect model.outcomes.has("review 204") and model.outcomes.has("review 409")
    expect model.outcomes.has("limit 400")
    for kind in Kind.all {
      expect model.outcomes.has("{kind.name} 201") and model.outcomes.has("{kind.name} 409")
    }
  })
}

test "they agree through many corrections of bills, before and after rulings and a certificate" {
  set_time_limit(5m)
  with_server(() => {
    var model = Model()
    for action in busy_actions(0, 30) { model.act(action) }
    model.run(corrected_actions(3, 40))

    // Random corrections seldom meet these, so try each bill at both sides of what's claimed, and
    // with one struck and another limited.
    for production in 0..3 { model.act(:review(production, false)) }
    model.act(:rule(0, :strike, :half))
    model.act(:rule(2, :limit, :half))
    for change in [
      Edit.lower(:one_too_many),
      Edit.lower(:all_that_fits),
      Edit.raise,
      Edit.number(5),
      Edit.number(6),
    ] {
      model.run(List.filled_by(model.bills.size, at => Action.correct_bill(u8(at), change)))
    }

    model.run([Action.certify(0, false)] + corrected_actions(4, 15))
    expect model.outcomes.has("correct_bill 204") and model.outcomes.has("correct_bill 409")
  })
}
