import keys
import server/scenarios
import ./scenes { add_person, add_vendor, enroll, test_keys, with_server }

with scenarios, Keys, keys.KeyChecks = test_keys()

test "a statement replaces the last one, and can't exceed what the vendor was paid" {
  with_server(() => {
    (pat, sets) = (add_person("pat", :producer), add_vendor("sets", :local))
    job = pat.invoice_from(sets, enroll("film", pat), 1_000)
    expect sets.client.get("/jobs").int_at("items.0.unexplained_cents") == 1_000

    expect sets.state(job, own_work: 900, markup: 100).status() == 204
    expect sets.state(job, own_work: 600, markup: 50).status() == 204
    expect sets.state(job, own_work: 900, markup: 101).status() == 409
    expect sets.state(job, own_work: 900, markup: -1).status() == 400
    expect sets.client.get("/jobs").int_at("items.0.unexplained_cents") == 350
  })
}

test "only the vendor files its statement, and its customer doesn't see it" {
  with_server(() => {
    (pat, sets) = (add_person("pat", :producer), add_vendor("sets", :local))
    job = pat.invoice_from(sets, enroll("film", pat), 1_000)
    expect pat.state(job, own_work: 1_000).status() == 404
    expect add_vendor("rival", :local).state(job, own_work: 1_000).status() == 404
    expect add_person("ada", :auditor).state(job, own_work: 1_000).status() == 403

    expect sets.state(job, own_work: 913, markup: 87).status() == 204
    expect pat.client.get("/jobs").int_at("items.size") == 0
    expect not pat.client.get("/portions").body.contains("913")
  })
}
