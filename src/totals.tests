import keys
import server/scenarios
import ./scenes { add_person, add_vendor, enroll, harbor_lights, test_keys, with_server }

with scenarios, Keys, keys.KeyChecks = test_keys()

test "a production's total follows its money through every level" {
  with_server(() => {
    film = harbor_lights()
    expect film.producer.total_of(film.id)
      == Split { qualifying: 4_700, excluded: 3_300, undocumented: 2_500 }
    expect film.auditor.client.get("/productions/{film.id}/total").int_at("claimed_cents") == 10_500

    for stranger in [film.sets, add_person("rival", :producer)] {
      expect stranger.client.get("/productions/{film.id}/total").status() == 404
    }
  })
}

test "money paid to an outside vendor qualifies only once local spending is documented beneath it" {
  with_server(() => {
    pat = add_person("pat", :producer)
    (far, near) = (add_vendor("far", :outside), add_vendor("near", :local))
    film = enroll("film", pat)
    expect pat.total_of(film) == Split {}

    job = pat.invoice_from(far, film, 1_000)
    expect pat.total_of(film) == Split { undocumented: 1_000 }
    _ = far.state(job, own_work: 500, markup: 100)
    cost = far.cost_from(near, job, 400)
    expect pat.total_of(film) == Split { excluded: 600, undocumented: 400 }
    _ = near.state(cost, own_work: 400)
    expect pat.total_of(film) == Split { qualifying: 400, excluded: 600 }
  })
}

test "each production is judged by its own rulebook, on its own portion of a shared bill" {
  with_server(() => {
    (pat, sets) = (add_person("pat", :producer), add_vendor("sets", :local))
    (film, series) = (enroll("film", pat), enroll("series", pat, allowance_bps: 0))
    bill = pat.record_bill(sets, "S-1", 3_000).int_at("id")
    _ = sets.state(pat.submit(film, bill, 1_050).int_at("id"), own_work: 1_000)
    _ = sets.state(pat.submit(series, bill, 1_040).int_at("id"), own_work: 1_000)
    expect pat.total_of(film) == Split { qualifying: 1_050 }
    expect pat.total_of(series) == Split { qualifying: 1_000, undocumented: 40 }
  })
}
