// Sends each action to the server, checks the reply's status, and does the same to the model.
import json
import server/scenarios { Reply }
import ./model_actions { Action, Amount, Edit }
import ./model_state { Bill, Business, Model, Portion, Production, ProductionAt, Ruling, Vendor }
import ./rules { Location }
import ./rulings { Kind }
import ./scenes { add_person, add_vendor, enroll, staff }

// Adds the businesses, three productions and a few bills, to the server and to a new model.
pub fn set_up() -> Model {
  locations: List<Location> = [:local, :outside, :local]
  businesses = List.filled_by(3, at => add_vendor("vendor {at}", locations[at]))
    + [add_person("pat", :producer), add_person("quinn", :producer)]
  productions = [(3, 25, 40), (3, 10, 0), (4, 100, 100)].map(
    ((producer, cap, allowance)) => Production {
      id: enroll("film", businesses[producer], allowance_bps: allowance * 100, cap_bps: cap * 100),
      producer,
      cap_percent: cap,
      allowance_percent: allowance,
      locations,
    }
  )

  var model = Model { businesses, auditor: add_person("ada", :auditor), productions }

  // The vendors bill each other, so a bill can turn up beneath itself.
  for number, (vendor, customer) in [(0, 3), (1, 4), (1, 0), (2, 1), (0, 2)] {
    model.record(vendor, customer, number, if customer >= 3 { 900 } else { 700 })
  }

  model
}

fn pick<T: Copy>(items: [T], choice: u8) -> T? {
  if items.is_empty() { none } else { items[choice % items.size] }
}

pub fn act(edit model: Model, action: Action) {
  match action {
    :record(vendor, customer, number) => model.record(vendor, customer, number, 300)
    :correct_bill(bill, change) => model.correct_bill(pick(model.bills, bill) else return, change)
    :remove_bill(bill) => model.remove_bill(pick(model.bills, bill) else return)
    :invoice(production, bill, amount) => model.invoice(production, bill, amount)
    :cost(job, bill, amount) => model.attach(pick(model.portions, job) else return, bill, amount)
    :state(job, own_work, markup) =>
      model.state(pick(model.portions, job) else return, own_work, markup)
    :withdraw(portion) => model.withdraw(pick(model.portions, portion) else return)
    :correct_location(vendor, location) => model.correct_location(vendor, location)
    :certify(production, is_stale) => model.certify(production, is_stale)
    :review(production, under_review) => model.review(production, under_review)
    :rule(job, kind, limit) => model.rule(pick(model.portions, job) else return, kind, limit)
  }
}

// Checks a reply's status, and returns whether the request was carried out.
fn Model.answers(edit self, request: Str, reply: Reply, status: Int) -> Bool {
  expect reply.status() == status
  @outcomes.add("{request} {status}")
  status < 300
}

fn Model.record(edit self, vendor: Vendor, customer: Business, number: Int, cents: Int) {
  is_repeat = @bills.any(bill => bill.vendor == vendor and bill.number == number)
  status = if vendor == customer { 400 } else if is_repeat { 409 } else { 201 }
  reply = @businesses[customer].record_bill(@businesses[vendor], "{number}", cents)
  if @answers("record", reply, status) {
    @bills.push(Bill { id: reply.int_at("id"), vendor, customer, number, cents })
  }
}

fn Model.correct_bill(edit self, was: Bill, change: Edit) {
  now = match change {
    :nothing => was
    :number(number) => Bill { ..was, number }
    :description => Bill { ..was, is_redescribed: not was.is_redescribed }
    :lower(amount) => Bill { ..was, cents: was.cents - amount.out_of(was.cents - @claimed_of(was)) }
    :raise => Bill { ..was, cents: was.cents + 100 }
  }

  claims = @portions.filter(portion => portion.bill.id == was.id)
  is_repeat = @bills.any(
    bill => bill.id != now.id and bill.vendor == now.vendor and bill.number == now.number
  )
  is_held = now != was and claims.any(portion => not @takes_filings(portion.production))
  undoes_a_ruling = (now.number != was.number or now.cents > was.cents)
    and claims.any(portion => portion.ruling is not none)
  is_refused = is_repeat or is_held or undoes_a_ruling or now.cents < @claimed_of(was)

  description: Str? = if now.is_redescribed { "something else" } else { none }
  reply = @businesses[was.customer].correct_bill(was.id, "{now.number}", now.cents, description)
  status = if now.cents < 1 { 400 } else if is_refused { 409 } else { 204 }
  if @answers("correct_bill", reply, status) {
    for edit bill in @bills {
      if bill.id == now.id { bill = now }
    }

    for edit portion in @portions {
      if portion.bill.id == now.id { portion.bill = now }
    }
  }
}

fn Model.remove_bill(edit self, gone: Bill) {
  reply = @businesses[gone.customer].remove_bill(gone.id)
  if @answers("remove", reply, if @claimed_of(gone) == 0 { 204 } else { 409 }) {
    @bills.retain(bill => bill.id != gone.id)
  }
}

fn Model.invoice(edit self, production: ProductionAt, choice: u8, amount: Amount) {
  producer = @productions[production].producer
  bill = pick(@bills.filter(each => each.customer == producer), choice) else return
  room = bill.cents - @claimed_of(bill)
  cents = max(amount.out_of(room), 1)
  reply = @businesses[producer].submit(@productions[production].id, bill.id, cents)
  if @answers(
    "invoice",
    reply,
    if @takes_filings(production) and cents <= room { 201 } else { 409 },
  ) {
    @portions.push(Portion { id: reply.int_at("id"), production, above: [], bill, cents })
  }
}

fn Model.attach(edit self, job: Portion, choice: u8, amount: Amount) {
  bill = pick(@bills.filter(each => each.customer == job.bill.vendor), choice) else return
  room = min(bill.cents - @claimed_of(bill), @unexplained_in(job))
  cents = max(amount.out_of(room), 1)
  reply = @businesses[job.bill.vendor].attach(job.id, bill.id, cents)
  if @answers(
    "cost",
    reply,
    if @takes_filings(job.production) and cents <= room { 201 } else { 409 },
  ) {
    (id, above) = (reply.int_at("id"), job.above + [job.id])
    @portions.push(Portion { id, production: job.production, above, bill, cents })
  }
}

fn Model.state(edit self, job: Portion, work_amount: Amount, markup_amount: Amount) {
  room = job.cents - @passed_on_by(job)
  own_work = work_amount.out_of(room)
  markup = markup_amount.out_of(max(room - own_work, 0))
  fits = @takes_filings(job.production) and own_work + markup <= room
  reply = @businesses[job.bill.vendor].state(job.id, own_work, markup)
  if @answers("state", reply, if fits { 204 } else { 409 }) {
    for edit portion in @portions {
      if portion.id == job.id {
        portion = Portion { ..job, own_work, markup, has_evidence: true }
      }
    }
  }
}

fn Model.withdraw(edit self, gone: Portion) {
  reply = @businesses[gone.bill.customer].withdraw(gone.id)
  is_ruled_on =
    @portions.any(portion => portion.is_in_branch_of(gone) and portion.ruling is not none)
  may_go = @takes_filings(gone.production) and not is_ruled_on
  if @answers("withdraw", reply, if may_go { 204 } else { 409 }) {
    @portions.retain(portion => not portion.is_in_branch_of(gone))
  }
}

fn Model.correct_location(edit self, vendor: Vendor, location: Location) {
  _ = @answers("correct_location", staff().correct_location(@businesses[vendor], location), 204)
  for edit production in @productions {
    if production.certified_cents is none { production.locations[vendor] = location }
  }
}

fn Model.certify(edit self, production: ProductionAt, is_stale: Bool) {
  qualifying = @total_of(production).qualifying
  reply = @auditor.certify(
    @productions[production].id,
    if is_stale { qualifying + 1 } else { qualifying },
  )
  if @answers("certify", reply, if @is_open(production) and not is_stale { 204 } else { 409 }) {
    @productions[production].certified_cents = qualifying
    @productions[production].under_review = false
  }
}

fn Model.review(edit self, production: ProductionAt, under_review: Bool) {
  reply = @auditor.set_review(@productions[production].id, under_review)
  if @answers("review", reply, if @is_open(production) { 204 } else { 409 }) {
    @productions[production].under_review = under_review
  }
}

fn Model.rule(edit self, job: Portion, kind: Kind, limit: Amount) {
  (cents, reason) = (limit.out_of(job.cents), "reason {@productions[job.production].rulings.size}")
  ruling = Ruling { kind, own_work_cents: if kind == :limit { cents } else { none }, reason }
  is_possible = @is_open(job.production) and (kind != :lift or job.ruling is not none)
  status = if kind == :limit and cents > job.cents { 400 } else if is_possible { 201 } else { 409 }
  reply = @auditor.client.post("/portions/{job.id}/rulings", json.encode(ruling))
  if @answers(kind.name, reply, status) {
    @productions[job.production].rulings.push((job.id, ruling))
    for edit portion in @portions {
      if portion.id == job.id {
        portion.ruling = if kind == :lift { none } else { ruling }
      }
    }
  }
}
