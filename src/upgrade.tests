// Starts the server on what an older build stored.
import json
import keys
import sql
import server/db { Schema }
import server/scenarios
import server/test_db
import ./database
import ./main as server
import ./money { Split }
import ./scenes { Party, admin, staff, test_keys, with_token }

with scenarios, Keys, keys.KeyChecks = test_keys()

// An older build is known by the first migration that it lacks. A step doesn't tell its name, so
// these are words that only its statement has.
table OlderBuild       | lacks: Str {
  with_an_admin_token  | "update account set token_hash = null"
  with_a_cap_per_level | "add certified_with_shared_cap"
  with_older_keys      | "if not exists invoice_by_production"
}

fn OlderBuild.migrations(self) -> List<db.Step> {
  steps = database.Migrations.steps
  is_lacked = steps.map(step => step.statement().with_placeholders().contains(@lacks))
  expect is_lacked.count(it => it) == 1
  copy steps[..is_lacked.find(true) else panic("one step has those words")]
}

// Starts today's server on that build's tables, with these rows in them.
fn upgrade_from(build: OlderBuild, inserts: [Sql], scene: fn()) {
  test_db.run(server.main, build.migrations(), inserts: inserts, scene)
}

test "a token that an older build stored for the admin is ended, and nobody else's is" {
  inserts: List<Sql> = [
    "insert into account (name, role) values ('sam', 'staff')",
    "update account set token_hash = sha256(name::bytea)",
  ]
  upgrade_from(:with_an_admin_token, inserts, () => {
    expect test_db.rows("select name from account where token_hash is not null") == [["sam"]]
  })
}

const add_businesses: Sql = """
  insert into account (id, name, role, location) values
    (2, 'pat', 'producer', null), (3, 'a', 'vendor', 'local'), (4, 'b', 'vendor', 'local'),
    (5, 'x', 'vendor', 'outside')
  """

// In productions 1 and 2, a and b pass a job back and forth. The first is certified.
const add_stacked_markup: Sql = """
  insert into rulebook values (1, '2027', 1000, 0);
  insert into production values (1, 'certified', 2, 1), (2, 'open', 2, 1);
  insert into bill (id, vendor_id, customer_id, number, number_key, description, cents) values
    (1, 3, 2, '1', '1', 'job', 266200), (2, 4, 3, '2', '2', 'job', 242000),
    (3, 3, 4, '3', '3', 'job', 220000), (4, 5, 3, '4', '4', 'steel', 200000);
  insert into portion (id, production_id, parent_id, bill_id, vendor_id, customer_id, location,
      cents, own_work_cents, markup_cents)
    select film * 10 + bill.id, film, film * 10 + nullif(bill.id - 1, 0), bill.id, vendor_id,
      customer_id, location, cents / 2, (array[0, 0, 0, 100000])[bill.id],
      (array[12100, 11000, 10000, 0])[bill.id]
    from generate_series(1, 2) film, bill join account on account.id = vendor_id
  """

const certify_the_first: Sql = """
  update production set certified_cents = 33100, certified_by = 1, certified_at = now() where id = 1
  """

fn split_at(path: Str, field: Str) -> Split { json.decode<Split>(admin().get(path).json_at(field)) }

fn expect_figures(film: Int, total: Split, at_top: Split, at_second: Split) {
  top = film * 10 + 1
  expect split_at("/productions/{film}/total", "split") == total
  expect json.decode<Split>(staff().report_on(film).json_at("total.split")) == total
  expect split_at("/productions/{film}/invoices", "items.0.branch") == total
  expect split_at("/productions/{film}/invoices", "items.0.kept") == at_top
  expect split_at("/portions/{top}/costs", "items.0.kept") == at_second
  expect split_at("/portions/{top + 3}/path", "items.1.kept") == at_second
}

test "only a production that an older build certified keeps a markup cap for each level" {
  upgrade_from(
    :with_a_cap_per_level,
    [add_businesses, add_stacked_markup, certify_the_first],
    () => {
      for is_certified in [false, true] {
        if is_certified { expect staff().certify(2, 12_100).status() == 204 }

        expect_figures(
          1,
          Split { qualifying: 33_100, excluded: 100_000 },
          at_top: Split { qualifying: 12_100 },
          at_second: Split { qualifying: 11_000 },
        )
        expect_figures(
          2,
          Split { qualifying: 12_100, excluded: 121_000 },
          at_top: Split { qualifying: 1_100, excluded: 11_000 },
          at_second: Split { qualifying: 1_000, excluded: 10_000 },
        )
      }
    },
  )
}

// a passes 9,000 of a job to b, which passes 8,000 back.
const add_returned_job: Sql = """
  insert into rulebook values (1, '2027', 1000, 500);
  insert into production values (1, 'certified', 2, 1);
  insert into bill (id, vendor_id, customer_id, number, number_key, description, cents) values
    (1, 3, 2, '1', '1', 'job', 10000), (2, 4, 3, '2', '2', 'job', 9000),
    (3, 3, 4, '3', '3', 'job', 8000);
  insert into portion (id, production_id, parent_id, bill_id, vendor_id, customer_id, location,
      cents, own_work_cents, markup_cents)
    select id, 1, nullif(id - 1, 0), id, vendor_id, customer_id, 'local', cents,
      (array[0, 0, 8000])[id], (array[1000, 1000, 0])[id]
    from bill;
  update production set certified_cents = 9700, certified_by = 1, certified_at = now()
  """

test "a path in a production that an older build certified has a cap for each level" {
  upgrade_from(:with_a_cap_per_level, [add_businesses, add_returned_job], () => {
    expect split_at("/portions/3/path", "items.0.kept") == Split { qualifying: 900, excluded: 100 }
  })
}

// Each has the key that the older build gave it.
const add_bills: Sql = """
  insert into bill (vendor_id, customer_id, number, number_key, description, cents) values
    (3, 2, 'INV-007', 'inv007', 'job', 500), (3, 2, 'कि1', 'क1', 'job', 500),
    (3, 2, 'B-8', 'b8', 'job', 500), (3, 2, 'B-08', 'b08', 'job', 500),
    (3, 2, 'ı-9', 'ı9', 'job', 500), (3, 2, 'I-9', 'i9', 'job', 500)
  """

fn account(id: Int) -> Party {
  token = admin().post("/accounts/{id}/token", "").text_at("token")
  Party { id, client: with_token("account {id}", token) }
}

test "stored bills are matched by today's rules, and a stored pair that matches stays" {
  upgrade_from(:with_a_cap_per_level, [add_businesses, add_bills], () => {
    (pat, vendor) = (account(2), account(3))
    listed = json.parse(pat.client.get("/bills").body)
    expect listed.at("items").items().map(bill => copy bill.at("number").text())
      == ["INV-007", "कि1", "B-8", "B-08", "ı-9", "I-9"]

    for number in ["INV-7", "B-008", "कि-1", "कि01"] {
      expect pat.record_bill(vendor, number, 500).status() == 409
    }

    // The second of these has the key that the older build gave to कि1.
    for number in ["की1", "क1"] { expect pat.record_bill(vendor, number, 500).status() == 201 }
  })
}

test "a bill in a stored pair can be corrected, if its number is left exactly as it was or moved away" {
  upgrade_from(:with_a_cap_per_level, [add_businesses, add_bills], () => {
    pat = account(2)
    for (id, number, cents, status) in [
      (3, "B-8", 600, 204),
      (4, "B-08", 700, 204),
      (4, "b 08", 700, 409),
      (4, "B-8", 700, 409),
      (1, "B-008", 500, 409),
      (4, "B-80", 700, 204),
      (3, "b 08", 600, 204),
      (4, "B-8", 700, 409),
    ] {
      expect (id, number, pat.correct_bill(id, number, cents).status()) == (id, number, status)
    }
  })
}

// Each has both of the keys that the older build gave it. The first two are claimed.
const add_keyed_bills: Sql = """
  insert into rulebook values (1, '2027', 1000, 500);
  insert into production values (1, 'open', 2, 1);
  insert into bill (vendor_id, customer_id, number, number_key, unpadded_key, description, cents)
    select 3, 2, number, key, key, 'job', 1000
    from (values ('Yapı-7', 'yapı7'), ('YAPI-7', 'yapi7'), ('ışık-7', 'ışık7'), ('第一〇号', '第一号'))
      stored (number, key);
  insert into portion (production_id, bill_id, vendor_id, customer_id, location, cents, own_work_cents)
    select 1, id, 3, 2, 'local', 1000, 1000 from bill where id <= 2
  """

test "bills that had keys are matched by today's rules too, and a pair that now matches stays" {
  is_limited = each(false, true)
  upgrade_from(:with_older_keys, [add_businesses, add_keyed_bills], () => {
    (pat, vendor) = (account(2), account(3))
    listed = json.parse(pat.client.get("/bills").body)
    expect listed.at("items").items().map(bill => copy bill.at("number").text())
      == ["Yapı-7", "YAPI-7", "ışık-7", "第一〇号"]
    expect pat.total_of(1) == Split { qualifying: 2_000 }

    if is_limited { expect staff().limit(1, 0).status() == 201 }
    for (id, number, status) in [
      (1, "Yapı-7", 204),
      (2, "YAPI-7", 204),
      (1, "yapı 7", 409),
      (2, "IŞIK-7", 409),
    ] {
      expect (id, number, pat.correct_bill(id, number, 1_000).status()) == (id, number, status)
    }

    for (number, status) in [("IŞIK-7", 409), ("第一〇号", 409), ("第一号", 201)] {
      expect (number, pat.record_bill(vendor, number, 500).status()) == (number, status)
    }
  })
}

test "stored productions start with no review or rulings" {
  upgrade_from(
    :with_a_cap_per_level,
    [add_businesses, add_stacked_markup, certify_the_first],
    () => {
      for film in [1, 2] {
        report = staff().report_on(film)
        expect report.json_at("production.under_review") == "false"
        expect report.int_at("total.disallowed_cents") == 0
        expect admin().get("/productions/{film}/rulings").int_at("items.size") == 0
      }

      expect staff().strike(14).status() == 409 and staff().strike(24).status() == 201

      // Of the 121,000 that the top vendor paid, 21,000 still earns markup.
      expect staff().report_on(2).int_at("total.disallowed_cents") == 12_100 - 2_100
    },
  )
}
