import keys
import tasks
import server/scenarios
import ./scenes { add_person, add_vendor, admin, enroll, test_keys, with_server }

with scenarios, Keys, keys.KeyChecks = test_keys()

test "a bill can be shared between productions, up to its value" {
  with_server(() => {
    (pat, sets) = (add_person("pat", :producer), add_vendor("sets", :local))
    (film, series) = (enroll("film", pat), enroll("series", pat))
    bill = pat.record_bill(sets, "S-1", 1_000).int_at("id")
    expect pat.submit(film, bill, 600).status() == 201

    refused = pat.submit(series, bill, 401)
    expect refused.status() == 409 and refused.contains("beyond its value")
    expect pat.client.get("/bills").int_at("items.0.claimed_cents") == 600

    expect pat.submit(series, bill, 400).status() == 201
    expect pat.submit(film, bill, 1).status() == 409
    expect pat.client.get("/portions?bill_id={bill}").int_at("items.size") == 2
    expect admin().get("/portions?production_id={series}").int_at("items.0.cents") == 400
  })
}

test "a producer claims only their own bills, for their own productions" {
  with_server(() => {
    (pat, rival) = (add_person("pat", :producer), add_person("rival", :producer))
    (film, rivals_film) = (enroll("film", pat), enroll("other", rival))
    bill = pat.record_bill(add_vendor("sets", :local), "S-1", 1_000).int_at("id")
    expect rival.submit(rivals_film, bill, 1).status() == 404
    expect pat.submit(rivals_film, bill, 1).status() == 404
    expect pat.submit(film, bill, 0).status() == 400
  })
}

test "claims that race for a bill don't exceed it" {
  with_server(() => {
    pat = add_person("pat", :producer)
    productions = ["a", "b", "c", "d"].map(title => enroll(title, pat))
    bill = pat.record_bill(add_vendor("sets", :local), "S-1", 1_000).int_at("id")
    statuses = tasks.map_index(4, at => pat.submit(productions[at], bill, 400).status())
    expect statuses.sorted() == [201, 201, 409, 409]
  })
}

test "a retry doesn't claim twice, even if a reply is lost" {
  with_server(() => {
    var pat = add_person("pat", :producer)
    film = enroll("film", pat)
    bill = pat.record_bill(add_vendor("sets", :local), "S-1", 1_000).int_at("id")
    pat.client = pat.client.with_header("idempotency-key", "k")
    _ = simulate(only: [:lost_reply], () => pat.submit(film, bill, 400))
    expect pat.submit(film, bill, 400).status() == 201
    expect pat.client.get("/bills").int_at("items.0.claimed_cents") == 400
  })
}
