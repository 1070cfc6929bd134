// Steps that the routes' tests share. They run the real server beside an empty database, on a
// simulated network and clock.
import json
import keys { FakeKeys }
import tasks
import server/db { Schema }
import server/scenarios { Reply, TestClient, as_user }
import server/test_db
import ./access { Role }
import ./audit { Audited }
import ./database
import ./main as server
import ./money { BasisPoints, Split }
import ./rules { Location, Rules }

const admin_token: Str = "the admin's token for tests"

// The test database accepts any client, so its password is empty.
pub fn test_keys() -> FakeKeys {
  FakeKeys.with_keys([("DATABASE_URL", "".bytes), ("ADMIN_TOKEN", admin_token.bytes)])
}

pub fn with_server(scene: fn()) { test_db.run(server.main, database.Migrations.steps, scene) }

pub fn with_token(name: Str, token: Str) -> TestClient {
  as_user(name).with_header("authorization", "Bearer {token}")
}

pub fn admin() -> TestClient { with_token("admin", admin_token) }

pub data Party { id: Int, client: TestClient }

// The admin, for the steps below.
pub fn staff() -> Party { Party { id: 1, client: admin() } }

fn add_account(name: Str, body: Str) -> Party {
  id = admin().post("/accounts", body).int_at("id")
  Party { id, client: with_token(name, admin().post("/accounts/{id}/token", "").text_at("token")) }
}

pub fn add_person(name: Str, role: Role) -> Party {
  add_account(name, json.object().put("name", name).put("role", role).finish())
}

pub fn add_vendor(name: Str, location: Location) -> Party {
  body = json.object().put("name", name).put("role", Role.vendor).put("location", location)
  add_account(name, body.finish())
}

// By default, unexplained spending qualifies up to 5%, and markup up to 10%.
pub fn add_rulebook(allowance_bps: BasisPoints = 500, cap_bps: BasisPoints = 1_000) -> Int {
  rates = Rules { markup_cap_bps: cap_bps, undocumented_allowance_bps: allowance_bps }
  admin()
    .post("/rulebooks", json.object().put("name", "2027").put("rules", rates).finish())
    .int_at("id")
}

pub fn enroll(
  title: Str,
  producer: Party,
  allowance_bps: BasisPoints = 500,
  cap_bps: BasisPoints = 1_000,
) -> Int {
  body = json.object().put("title", title).put("producer_id", producer.id)
  admin()
    .post("/productions", body.put("rulebook_id", add_rulebook(allowance_bps, cap_bps)).finish())
    .int_at("id")
}

pub fn Party.correct_location(self, vendor: Party, location: Location) -> Reply {
  @client.put("/accounts/{vendor.id}/location", json.object().put("location", location).finish())
}

pub fn Party.record_bill(self, vendor: Party, number: Str, cents: Int) -> Reply {
  body = json.object().put("vendor_id", vendor.id).put("number", number).put("cents", cents)
  @client.post("/bills", body.put("description", "for {@client.name}").finish())
}

pub fn Party.correct_bill(
  self,
  bill_id: Int,
  number: Str,
  cents: Int,
  description: Str? = none,
) -> Reply {
  body = json.object().put("number", number).put("cents", cents)
  usual = "for {@client.name}"
  @client.put("/bills/{bill_id}", body.put("description", description else usual).finish())
}

pub fn Party.remove_bill(self, bill_id: Int) -> Reply { @client.delete("/bills/{bill_id}") }

fn portion_of(bill_id: Int, cents: Int) -> Text {
  json.object().put("bill_id", bill_id).put("cents", cents).finish()
}

pub fn Party.submit(self, production_id: Int, bill_id: Int, cents: Int) -> Reply {
  @client.post("/productions/{production_id}/invoices", portion_of(bill_id, cents))
}

// Records a bill whose number is its amount, and claims all of it. Returns the portion's id.
pub fn Party.invoice_from(self, vendor: Party, production_id: Int, cents: Int) -> Int {
  @submit(production_id, @record_bill(vendor, "{cents}", cents).int_at("id"), cents).int_at("id")
}

pub fn Party.state(
  self,
  portion_id: Int,
  own_work: Int = 0,
  markup: Int = 0,
  evidence: Str? = none,
) -> Reply {
  body = json.object().put("own_work_cents", own_work).put("markup_cents", markup)
  usual = "payroll of {@client.name}"
  @client.put(
    "/portions/{portion_id}/statement",
    body.put("evidence", evidence else usual).finish(),
  )
}

pub fn Party.attach(self, portion_id: Int, bill_id: Int, cents: Int) -> Reply {
  @client.post("/portions/{portion_id}/costs", portion_of(bill_id, cents))
}

// Like `invoice_from`, for a cost of one of this vendor's jobs.
pub fn Party.cost_from(self, supplier: Party, portion_id: Int, cents: Int) -> Int {
  @attach(portion_id, @record_bill(supplier, "{cents}", cents).int_at("id"), cents).int_at("id")
}

pub fn Party.withdraw(self, portion_id: Int) -> Reply { @client.delete("/portions/{portion_id}") }

pub fn Party.set_review(self, production_id: Int, under_review: Bool) -> Reply {
  body = json.object().put("under_review", under_review).finish()
  @client.put("/productions/{production_id}/review", body)
}

pub fn Party.limit(self, portion_id: Int, cents: Int, reason: Str = "padded") -> Reply {
  body = json.object().put("kind", "limit").put("own_work_cents", cents).put("reason", reason)
  @client.post("/portions/{portion_id}/rulings", body.finish())
}

pub fn Party.strike(self, portion_id: Int, reason: Str = "made up") -> Reply {
  body = json.object().put("reason", reason).put("kind", "strike")
  @client.post("/portions/{portion_id}/rulings", body.finish())
}

pub fn Party.lift(self, portion_id: Int) -> Reply {
  @client.post("/portions/{portion_id}/rulings", `{"kind":"lift","reason":"cleared up"}`)
}

pub fn Party.total_of(self, production_id: Int) -> Split {
  reply = @client.get("/productions/{production_id}/total")
  Split {
    qualifying: reply.int_at("split.qualifying_cents"),
    excluded: reply.int_at("split.excluded_cents"),
    undocumented: reply.int_at("split.undocumented_cents"),
  }
}

pub fn Party.send_certificate(
  self,
  production_id: Int,
  qualifying_cents: Int,
  revision: Str,
) -> Reply {
  body = json.object().put("qualifying_cents", qualifying_cents).put("revision", revision)
  @client.post("/productions/{production_id}/certify", body.finish())
}

// Certifies the paperwork as it is now.
pub fn Party.certify(self, production_id: Int, qualifying_cents: Int) -> Reply {
  revision = staff().report_on(production_id).text_at("revision")
  @send_certificate(production_id, qualifying_cents, revision)
}

pub fn Party.report_on(self, production_id: Int, limit: Int? = none) -> Reply {
  query: Text = if limit is some(most) { "?limit={most}" } else { "" }
  @client.get("/productions/{production_id}/report{query}")
}

// Certifies what a report showed, which may have been read some time ago.
pub fn Party.certify_report(self, report: Reply) -> Reply {
  @send_certificate(
    report.int_at("production.id"),
    report.int_at("total.split.qualifying_cents"),
    report.text_at("revision"),
  )
}

// Sends two requests at once, and returns their replies. The test is run again with their steps in
// other orders, so it may need a longer time limit.
pub fn race(first: concurrent fn() -> Reply, second: concurrent fn() -> Reply) -> (Reply, Reply) {
  replies =
    simulate(only: [], () => tasks.map_index(2, at => if at == 0 { first() } else { second() }))
  (replies[0], replies[1])
}

// Like `race`, for just the statuses.
pub fn race_statuses(
  first: concurrent fn() -> Reply,
  second: concurrent fn() -> Reply,
) -> List<Int> {
  (one, other) = race(first, second)
  [one.status(), other.status()]
}

// One of an auditor's lists, from a report or a page.
pub fn audited_in(reply: Reply, list: Str) -> List<Audited> {
  json.decode<List<Audited>>(reply.json_at(list))
}

pub fn ids_in(reply: Reply, list: Str) -> List<Int> {
  audited_in(reply, list).map(each => each.portion.id)
}

pub fn cents_in(reply: Reply, list: Str) -> List<Int> {
  audited_in(reply, list).map(each => each.portion.cents)
}

// The words of a reply that has to be a 409.
pub fn conflict_in(reply: Reply) -> Text {
  expect reply.status() == 409
  reply.text_at("error")
}

pub data Film {
  id: Int,
  producer: Party,
  auditor: Party,
  sets: Party,
  steel: Party,
  welders: Party,
  catering: Party,
  sets_job: Int,
  steel_job: Int,
  welding_job: Int,
  catering_job: Int,
}

// A production with these portions:
//
//     sets, local          10,000   own work 2,000, markup 1,000
//       steel, outside      7,000   own work 3,000
//         welders, local    2,000   own work 2,000
//     catering, local         500   no statement
pub fn harbor_lights() -> Film {
  (producer, auditor) = (add_person("pat", :producer), add_person("ada", :auditor))
  (sets, steel) = (add_vendor("sets", :local), add_vendor("steel", :outside))
  (welders, catering) = (add_vendor("welders", :local), add_vendor("catering", :local))
  id = enroll("Harbor Lights", producer)

  sets_job = producer.invoice_from(sets, id, 10_000)
  steel_job = sets.cost_from(steel, sets_job, 7_000)
  welding_job = steel.cost_from(welders, steel_job, 2_000)
  catering_job = producer.invoice_from(catering, id, 500)
  _ = sets.state(sets_job, own_work: 2_000, markup: 1_000)
  _ = steel.state(steel_job, own_work: 3_000)
  _ = welders.state(welding_job, own_work: 2_000)

  Film {
    id,
    producer,
    auditor,
    sets,
    steel,
    welders,
    catering,
    sets_job,
    steel_job,
    welding_job,
    catering_job,
  }
}

// A production whose payroll an auditor doubts. It has these portions:
//
//     a, local        200,000   own work 60,000, markup 12,000
//       b, local       80,000   own work 27,000, markup 3,000
//         c, local     50,000   own work 30,000
//       x, outside     40,000   own work 40,000
pub data Payroll {
  id: Int,
  producer: Party,
  auditor: Party,
  a: Party,
  b: Party,
  c: Party,
  x: Party,
  at_a: Int,
  at_b: Int,
  at_c: Int,
  at_x: Int,
}

pub fn Payroll.new() -> Payroll {
  (producer, auditor) = (add_person("pat", :producer), add_person("ada", :auditor))
  (a, b) = (add_vendor("a", :local), add_vendor("b", :local))
  (c, x) = (add_vendor("c", :local), add_vendor("x", :outside))
  id = enroll("Payroll", producer)

  at_a = producer.invoice_from(a, id, 200_000)
  at_b = a.cost_from(b, at_a, 80_000)
  at_x = a.cost_from(x, at_a, 40_000)
  at_c = b.cost_from(c, at_b, 50_000)
  _ = a.state(at_a, own_work: 60_000, markup: 12_000)
  _ = b.state(at_b, own_work: 27_000, markup: 3_000)
  _ = c.state(at_c, own_work: 30_000)
  _ = x.state(at_x, own_work: 40_000)
  Payroll { id, producer, auditor, a, b, c, x, at_a, at_b, at_c, at_x }
}
