import keys
import tasks
import server/scenarios
import ./money { Split }
import ./scenes {
  Party, add_person, add_vendor, admin, enroll, harbor_lights, race_statuses, staff, test_keys,
  with_server,
}

with scenarios, Keys, keys.KeyChecks = test_keys()

test "a bill can be shared between productions, up to its value" {
  with_server(() => {
    (pat, sets) = (add_person("pat", :producer), add_vendor("sets", :local))
    (film, series) = (enroll("film", pat), enroll("series", pat))
    bill = pat.record_bill(sets, "S-1", 1_000).int_at("id")
    expect pat.submit(film, bill, 600).status() == 201

    refused = pat.submit(series, bill, 401)
    expect refused.status() == 409 and refused.contains("beyond its value")
    expect pat.client.get("/bills").int_at("items.0.claimed_cents") == 600

    expect pat.submit(series, bill, 400).status() == 201
    expect pat.submit(film, bill, 1).status() == 409
    expect pat.client.get("/portions?bill_id={bill}").int_at("items.size") == 2
    expect admin().get("/portions?production_id={series}").int_at("items.0.cents") == 400
  })
}

test "a producer claims only their own bills, for their own productions" {
  with_server(() => {
    (pat, rival) = (add_person("pat", :producer), add_person("rival", :producer))
    (film, rivals_film) = (enroll("film", pat), enroll("other", rival))
    bill = pat.record_bill(add_vendor("sets", :local), "S-1", 1_000).int_at("id")
    expect rival.submit(rivals_film, bill, 1).status() == 404
    expect pat.submit(rivals_film, bill, 1).status() == 404
    expect pat.submit(film, bill, 0).status() == 400
  })
}

test "claims that race for a bill don't exceed it" {
  with_server(() => {
    pat = add_person("pat", :producer)
    productions = ["a", "b", "c", "d"].map(title => enroll(title, pat))
    bill = pat.record_bill(add_vendor("sets", :local), "S-1", 1_000).int_at("id")
    statuses = tasks.map_index(4, at => pat.submit(productions[at], bill, 400).status())
    expect statuses.sorted() == [201, 201, 409, 409]
  })
}

test "a retry doesn't claim twice, even if a reply is lost" {
  with_server(() => {
    var pat = add_person("pat", :producer)
    film = enroll("film", pat)
    bill = pat.record_bill(add_vendor("sets", :local), "S-1", 1_000).int_at("id")
    pat.client = pat.client.with_header("idempotency-key", "k")
    _ = simulate(only: [:lost_reply], () => pat.submit(film, bill, 400))
    expect pat.submit(film, bill, 400).status() == 201
    expect pat.client.get("/bills").int_at("items.0.claimed_cents") == 400
  })
}

fn with_key(party: Party, key: Str) -> Party {
  Party { ..party, client: party.client.with_header("idempotency-key", key) }
}

test "an idempotency key belongs to one caller, and is only used up by a claim that's made" {
  with_server(() => {
    (p, q, a) = (add_person("p", :producer), add_person("q", :producer), add_vendor("a", :local))
    (film, bill) = (enroll("film", p), p.record_bill(a, "1", 1_000).int_at("id"))
    in_the_way = p.submit(film, bill, 700).int_at("id")
    expect with_key(p, "k").submit(film, bill, 400).status() == 409

    _ = p.withdraw(in_the_way)
    made = with_key(p, "k").submit(film, bill, 400)
    repeat = with_key(p, "k").submit(film, bill, 400)
    expect made.status() == 201 and repeat.status() == 201
    expect repeat.int_at("id") == made.int_at("id")
    expect with_key(p, "k").submit(film, bill, 300).status() == 409
    expect p.total_of(film).total() == 400

    other_bill = q.record_bill(a, "2", 1_000).int_at("id")
    expect with_key(q, "k").submit(enroll("rival", q), other_bill, 400).status() == 201
  })
}

fn cents_listed_for(reader: Party, query: Str) -> List<Int> {
  page = reader.client.get("/portions?{query}")
  json.decode<List<Claimed>>(page.json_at("items")).map(portion => portion.cents)
}

test "a filter narrows the portions that a caller sees, and never shows it more" {
  with_server(() => {
    (p, q) = (add_person("p", :producer), add_person("q", :producer))
    (a, b, ada) = (add_vendor("a", :local), add_vendor("b", :local), add_person("ada", :auditor))
    (film, sequel, _) = (enroll("film", p), enroll("sequel", p), enroll("rival", q))
    bill = p.record_bill(a, "1", 1_000).int_at("id")
    job = p.submit(film, bill, 100).int_at("id")
    _ = p.submit(sequel, bill, 200)
    _ = p.submit(film, p.record_bill(a, "2", 1_000).int_at("id"), 300)
    _ = a.cost_from(b, job, 40)

    in_film = "production_id={film}"
    expect cents_listed_for(p, in_film) == [100, 300]
    for reader in [a, ada] { expect cents_listed_for(reader, in_film) == [100, 300, 40] }
    expect cents_listed_for(b, in_film) == [40] and cents_listed_for(q, in_film).is_empty()

    of_bill = "{in_film}&bill_id={bill}"
    for reader in [p, a, ada] { expect cents_listed_for(reader, of_bill) == [100] }
    for reader in [b, q] { expect cents_listed_for(reader, of_bill).is_empty() }
  })
}

test "a supplier's bill is shared between different producers' productions, up to its value" {
  with_server(() => {
    (pat, quinn) = (add_person("pat", :producer), add_person("quinn", :producer))
    (sets, mill) = (add_vendor("sets", :local), add_vendor("mill", :local))
    pats_job = pat.invoice_from(sets, enroll("film", pat), 1_000)
    quinns_job = quinn.invoice_from(sets, enroll("series", quinn), 2_000)
    timber = sets.record_bill(mill, "M-1", 500).int_at("id")
    expect sets.attach(pats_job, timber, 300).status() == 201
    expect sets.attach(quinns_job, timber, 201).status() == 409
    expect sets.attach(quinns_job, timber, 200).status() == 201
    expect mill.client.get("/jobs").int_at("items.size") == 2
  })
}

test "a vendor attaches only its own bills to its own jobs, which its customer doesn't see" {
  with_server(() => {
    pat = add_person("pat", :producer)
    (sets, mill) = (add_vendor("sets", :local), add_vendor("mill", :local))
    job = pat.invoice_from(sets, enroll("film", pat), 1_000)
    pats_bill = pat.record_bill(mill, "M-1", 500).int_at("id")
    expect sets.attach(job, pats_bill, 100).status() == 404
    expect pat.attach(job, pats_bill, 100).status() == 404

    cost = sets.cost_from(mill, job, 400)
    expect sets.client.get("/portions").int_at("items.1.parent_id") == job
    expect pat.client.get("/portions").int_at("items.size") == 1
    expect sets.state(cost, own_work: 400).status() == 404
  })
}

test "a vendor's costs and statement together can't exceed what it was paid" {
  with_server(() => {
    pat = add_person("pat", :producer)
    (sets, mill) = (add_vendor("sets", :local), add_vendor("mill", :local))
    job = pat.invoice_from(sets, enroll("film", pat), 1_000)
    timber = sets.record_bill(mill, "M-1", 5_000).int_at("id")
    expect sets.state(job, own_work: 300, markup: 100).status() == 204

    refused = sets.attach(job, timber, 601)
    expect refused.status() == 409 and refused.contains("more money than the vendor was paid")
    expect sets.attach(job, timber, 550).status() == 201
    expect sets.state(job, own_work: 351, markup: 100).status() == 409

    listed = sets.client.get("/jobs")
    expect listed.int_at("items.0.passed_on_cents") == 550
    expect listed.int_at("items.0.unexplained_cents") == 50
  })
}

test "when a cost and a statement race for the same money, only one gets it" {
  set_time_limit(120s)
  with_server(() => {
    pat = add_person("pat", :producer)
    (sets, mill) = (add_vendor("sets", :local), add_vendor("mill", :local))
    job = pat.invoice_from(sets, enroll("film", pat), 1_000)
    timber = sets.record_bill(mill, "M-1", 600).int_at("id")
    statuses = race_statuses(() => sets.attach(job, timber, 600), () => sets.state(job, 600))
    expect statuses == [201, 409] or statuses == [409, 204]
  })
}

test "withdrawing a portion removes its branch, and frees the bills in it" {
  with_server(() => {
    film = harbor_lights()
    expect film.steel.withdraw(film.steel_job).status() == 404
    expect film.producer.withdraw(film.steel_job).status() == 404
    expect film.auditor.withdraw(film.steel_job).status() == 403
    expect film.sets.withdraw(film.steel_job).status() == 204

    expect film.welders.client.get("/bills").int_at("items.0.claimed_cents") == 0
    expect film.producer.total_of(film.id)
      == Split { qualifying: 2_100, excluded: 1_000, undocumented: 7_400 }

    expect staff().withdraw(film.sets_job).status() == 204
    expect film.producer.total_of(film.id) == Split { undocumented: 500 }
  })
}
