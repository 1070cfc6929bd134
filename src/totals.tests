import keys
import server/scenarios
import ./scenes {
  Payroll, add_person, add_vendor, admin, enroll, harbor_lights, staff, test_keys, with_server,
}

with scenarios, Keys, keys.KeyChecks = test_keys()

test "a production's total follows its money through every level" {
  with_server(() => {
    film = harbor_lights()
    expect film.producer.total_of(film.id)
      == Split { qualifying: 4_700, excluded: 3_300, undocumented: 2_500 }
    expect film.auditor.client.get("/productions/{film.id}/total").int_at("claimed_cents") == 10_500

    for stranger in [film.sets, add_person("rival", :producer)] {
      expect stranger.client.get("/productions/{film.id}/total").status() == 404
    }
  })
}

test "money paid to an outside vendor qualifies only once local spending is documented beneath it" {
  with_server(() => {
    pat = add_person("pat", :producer)
    (far, near) = (add_vendor("far", :outside), add_vendor("near", :local))
    film = enroll("film", pat)
    expect pat.total_of(film) == Split {}

    job = pat.invoice_from(far, film, 1_000)
    expect pat.total_of(film) == Split { undocumented: 1_000 }
    _ = far.state(job, own_work: 500, markup: 100)
    cost = far.cost_from(near, job, 400)
    expect pat.total_of(film) == Split { excluded: 600, undocumented: 400 }
    _ = near.state(cost, own_work: 400)
    expect pat.total_of(film) == Split { qualifying: 400, excluded: 600 }
  })
}

test "each production is judged by its own rulebook, on its own portion of a shared bill" {
  with_server(() => {
    (pat, sets) = (add_person("pat", :producer), add_vendor("sets", :local))
    (film, series) = (enroll("film", pat), enroll("series", pat, allowance_bps: 0))
    bill = pat.record_bill(sets, "S-1", 3_000).int_at("id")
    _ = sets.state(pat.submit(film, bill, 1_050).int_at("id"), own_work: 1_000)
    _ = sets.state(pat.submit(series, bill, 1_040).int_at("id"), own_work: 1_000)
    expect pat.total_of(film) == Split { qualifying: 1_050 }
    expect pat.total_of(series) == Split { qualifying: 1_000, undocumented: 40 }
  })
}

// What stopped at each vendor, from the invoice down to this portion.
fn kept_down_to(portion_id: Int) -> List<Split> {
  path = json.parse(admin().get("/portions/{portion_id}/path").body)
  path.at("items").items().map(item => item.at("kept").decode<Split>())
}

test "two local vendors that pass a job back and forth share one markup cap" {
  with_server(() => {
    pat = add_person("pat", :producer)
    (a, b, x) = (add_vendor("a", :local), add_vendor("b", :local), add_vendor("x", :outside))
    film = enroll("film", pat, allowance_bps: 0)

    at_a = pat.invoice_from(a, film, 133_100)
    at_b = a.cost_from(b, at_a, 121_000)
    at_a_again = b.cost_from(a, at_b, 110_000)
    at_x = a.cost_from(x, at_a_again, 100_000)
    _ = a.state(at_a, markup: 12_100)
    _ = b.state(at_b, markup: 11_000)
    _ = a.state(at_a_again, markup: 10_000)
    _ = x.state(at_x, own_work: 100_000)

    expect pat.total_of(film) == Split { qualifying: 12_100, excluded: 121_000 }
    expect kept_down_to(at_x) == [
      Split { qualifying: 1_100, excluded: 11_000 },
      Split { qualifying: 1_000, excluded: 10_000 },
      Split { qualifying: 10_000 },
      Split { excluded: 100_000 },
    ]
  })
}

test "markup beneath an outside vendor uses up the cap, and markup that's excluded doesn't" {
  with_server(() => {
    (pat, x) = (add_person("pat", :producer), add_vendor("x", :outside))
    (a, b) = (add_vendor("a", :local), add_vendor("b", :local))
    (c, d) = (add_vendor("c", :local), add_vendor("d", :local))
    film = enroll("film", pat, allowance_bps: 0)

    at_a = pat.invoice_from(a, film, 100_000)
    at_x = a.cost_from(x, at_a, 50_000)
    at_b = x.cost_from(b, at_x, 44_000)
    _ = a.state(at_a, own_work: 10_000, markup: 10_000)
    _ = c.state(a.cost_from(c, at_a, 30_000), own_work: 25_000, markup: 5_000)
    _ = x.state(at_x, own_work: 6_000)
    _ = b.state(at_b, markup: 4_000)
    _ = d.state(b.cost_from(d, at_b, 40_000), own_work: 40_000)

    expect pat.total_of(film) == Split { qualifying: 83_000, excluded: 17_000 }
    expect kept_down_to(at_a) == [Split { qualifying: 14_000, excluded: 6_000 }]

    _ = b.state(at_b)
    expect pat.total_of(film) == Split { qualifying: 83_000, excluded: 13_000, undocumented: 4_000 }
    expect kept_down_to(at_a) == [Split { qualifying: 18_000, excluded: 2_000 }]
  })
}

// ## Rulings

fn split(qualifying: Size, excluded: Size, undocumented: Size) -> Split {
  Split { qualifying, excluded, undocumented }
}

fn Payroll.expect_total(self, expected: Split, disallowed: Int) {
  total = Total { claimed_cents: 200_000, disallowed_cents: disallowed, split: expected }
  expect json.decode<Total>(@producer.client.get("/productions/{@id}/total").body) == total
  expect json.decode<Total>(@auditor.report_on(@id).json_at("total")) == total
}

test "a limit holds whatever the vendor states later, until it's lifted" {
  with_server(() => {
    film = Payroll()
    film.expect_total(split(133_500, 43_000, 23_500), disallowed: 0)
    expect kept_down_to(film.at_a) == [split(72_000, 3_000, 5_000)]

    expect film.auditor.limit(film.at_a, 20_000, reason: "Crew lived elsewhere").status() == 201
    film.expect_total(split(91_500, 83_000, 25_500), disallowed: 42_000)
    expect kept_down_to(film.at_a) == [split(30_000, 43_000, 7_000)]

    expect film.a.state(film.at_a, own_work: 68_000, markup: 12_000).status() == 204
    film.expect_total(split(90_500, 91_000, 18_500), disallowed: 48_000)

    expect film.auditor.lift(film.at_a).status() == 201
    film.expect_total(split(138_500, 43_000, 18_500), disallowed: 0)
    expect film.auditor.lift(film.at_a).status() == 409
  })
}

test "struck money earns no markup at any level above it, and its bill stays claimed" {
  with_server(() => {
    film = Payroll()
    expect film.auditor.strike(film.at_c).status() == 201
    film.expect_total(split(97_000, 98_000, 5_000), disallowed: 36_500)
    expect kept_down_to(film.at_c)
      == [split(70_000, 5_000, 5_000), split(27_000, 3_000, 0), split(0, 50_000, 0)]

    report = film.auditor.report_on(film.id)
    expect report.int_at("gaps.size") == 1 and report.int_at("gaps.0.portion.id") == film.at_a

    elsewhere = film.producer.invoice_from(film.b, enroll("sequel", film.producer), 500)
    refused = film.b.attach(elsewhere, film.c.client.get("/jobs").int_at("items.0.bill_id"), 1)
    expect refused.status() == 409 and refused.contains("beyond its value")
  })
}

test "a strike covers the rulings beneath it, and money is only struck once" {
  with_server(() => {
    film = Payroll()
    first = film.auditor.limit(film.at_c, 10_000)
    film.expect_total(split(112_500, 63_000, 24_500), disallowed: 21_000)
    second = film.auditor.strike(film.at_b)
    film.expect_total(split(67_000, 128_000, 5_000), disallowed: 66_500)
    third = film.auditor.strike(film.at_c)
    film.expect_total(split(67_000, 128_000, 5_000), disallowed: 66_500)
    fourth = film.auditor.lift(film.at_b)
    film.expect_total(split(97_000, 98_000, 5_000), disallowed: 36_500)

    listed = json.parse(film.auditor.client.get("/productions/{film.id}/rulings").body)
    expect listed.at("items").items().map(item => item.at("id").int())
      == [first, second, third, fourth].map(made => made.int_at("id"))
  })
}

test "nothing that's filed in a struck branch changes the split" {
  with_server(() => {
    film = Payroll()
    _ = film.auditor.strike(film.at_b)
    expect film.a.state(film.c.cost_from(film.a, film.at_c, 9_000), own_work: 9_000).status() == 204
    expect film.producer.total_of(film.id) == split(67_000, 128_000, 5_000)
    expect film.b.withdraw(film.at_c).status() == 204
    expect film.b.state(film.at_b, own_work: 80_000).status() == 204
    expect film.producer.total_of(film.id) == split(67_000, 128_000, 5_000)
  })
}

test "a limit on an outside vendor only counts once it's corrected to local" {
  with_server(() => {
    film = Payroll()
    _ = film.auditor.limit(film.at_x, 15_000)
    film.expect_total(split(133_500, 43_000, 23_500), disallowed: 0)
    _ = staff().correct_location(film.x, :local)
    film.expect_total(split(148_500, 28_000, 23_500), disallowed: 25_000)
  })
}
