// Each test plays a scene in two worlds that differ in one vendor's secret. The other businesses
// have to be sent the same replies and refusals in both, byte for byte. README.md lists what does
// show, under "Known limits".
import keys
import server/scenarios { Reply }
import server/two_worlds
import ./scenes { Film, Party, add_vendor, admin, harbor_lights, test_keys, with_server }

with scenarios, Keys, keys.KeyChecks = test_keys()

const commission_writes: List<Str> = [
  "POST /accounts",
  "POST /accounts/:id/token",
  "PUT /accounts/:id/location",
  "POST /rulebooks",
  "POST /productions",
  "POST /productions/:id/certify",
  "PUT /productions/:id/review",
  "POST /portions/:id/rulings",
]

const business_writes: List<Str> = [
  "POST /bills",
  "PUT /bills/:id",
  "DELETE /bills/:id",
  "POST /productions/:id/invoices",
  "POST /portions/:id/costs",
  "PUT /portions/:id/statement",
  "DELETE /portions/:id",
]

// The secrets are Steel's. It may buy from the mill or the mine, and a rival works on the same
// film.
data Market { film: Film, mill: Party, mine: Party, rival: Party, rival_job: Int }

fn Market.new() -> Market {
  (film, rival) = (harbor_lights(), add_vendor("rival", :local))
  rival_job = film.producer.invoice_from(rival, film.id, 9_000)
  Market {
    film,
    mill: add_vendor("mill", :local),
    mine: add_vendor("mine", :outside),
    rival,
    rival_job,
  }
}

const secret_number: Str = "M-1"

// Anyone can tell how many rows have been added, and that a vendor's bill has been recorded. So
// both worlds get a bill from the mill, one from the mine and a cost, and the secret is whose they
// are.
fn Market.add_cost(
  self,
  buyer: Party,
  job: Int,
  supplier: Party,
  bill_cents: Int,
  cents: Int,
) -> Reply {
  other = if supplier.id == @mill.id { @mine } else { @mill }
  _ = @film.catering.record_bill(other, secret_number, 70)
  buyer.attach(job, buyer.record_bill(supplier, secret_number, bill_cents).int_at("id"), cents)
}

fn Market.buy(self, supplier: Party, bill_cents: Int, cents: Int) -> Reply {
  @add_cost(@film.steel, @film.steel_job, supplier, bill_cents, cents)
}

fn Market.state(self, own_work: Int, markup: Int) -> Reply {
  @film.steel.state(@film.steel_job, own_work, markup)
}

type Secret = markup | unexplained_money | price | which_supplier | any_supplier

fn Market.first_world(self, secret: Secret) -> Reply {
  match secret {
    :markup | :unexplained_money => @state(own_work: 100, markup: 2_900)
    :price | :which_supplier | :any_supplier => @buy(@mill, 4_000, 2_000)
  }
}

fn Market.second_world(self, secret: Secret) -> Reply {
  match secret {
    :markup => @state(own_work: 3_000, markup: 0)
    :unexplained_money => @state(own_work: 2_100, markup: 2_900)
    :price => @buy(@mill, 60, 60)
    :which_supplier => @buy(@mine, 4_000, 2_000)
    :any_supplier => @add_cost(@film.catering, @film.catering_job, @mill, 70, 70)
  }
}

// Aims each write at Steel's rows, with amounts on both sides of the hidden ones. `two_worlds`
// compares the replies.
fn Market.pry(self, outsider: Party, own_job: Int, hidden_bill: Int, hidden_cost: Int) {
  own_bill = outsider.record_bill(@mill, "for {outsider.id}", 9_000).int_at("id")
  for cents in [1, 4_000] {
    _ = outsider.submit(@film.id, hidden_bill, cents)
    _ = outsider.attach(own_job, hidden_bill, cents)
    _ = outsider.correct_bill(hidden_bill, secret_number, cents)
    for job in [@film.steel_job, hidden_cost, own_job] {
      _ = outsider.attach(job, own_bill, cents)
      _ = outsider.state(job, own_work: cents)
    }
  }

  for supplier in [@mill, @mine] { _ = outsider.record_bill(supplier, secret_number, 4_000) }
  _ = outsider.correct_bill(own_bill, secret_number, 9_000)
  _ = outsider.remove_bill(hidden_bill)
  _ = outsider.withdraw(hidden_cost)
}

test "no reply or refusal depends on another vendor's suppliers, amounts or markup" {
  set_time_limit(5m)
  secret = each(Secret.all)
  two_worlds.run(
    with_server,
    worlds => {
      market = Market()
      film = market.film
      var outsiders: List<(Party, Int)> = [
        (film.sets, film.sets_job),
        (film.welders, film.welding_job),
        (market.rival, market.rival_job),
      ]

      // The producer is shown the three totals, and only this secret changes those.
      if secret != :unexplained_money { outsiders.push((film.producer, film.sets_job)) }

      _ = worlds.secretly_either(
        owner: film.steel.client,
        outsiders: outsiders.map(((outsider, _)) => outsider.client),
        () => market.first_world(secret),
        () => market.second_world(secret),
      )

      (hidden_bill, hidden_cost) = (newest_id("/bills"), newest_id("/portions"))
      for (outsider, own_job) in outsiders {
        market.pry(outsider, own_job, hidden_bill, hidden_cost)
      }
    },
    except: commission_writes + business_writes,
  )
}

fn newest_id(path: Str) -> Int {
  listed = admin().get(path)
  listed.int_at("items.{listed.int_at("items.size") - 1}.id")
}

// Here the library makes up the writes, so a route that's added later is tried too. That's slow, so
// the secrets are all changed at once.
test "no write that a business can make up tells it those secrets" {
  set_time_limit(10m)
  two_worlds.run(with_server, worlds => {
    market = Market()
    film = market.film
    _ = worlds.secretly_either(
      owner: film.steel.client,
      outsiders: [film.producer.client, film.sets.client, film.welders.client],
      () => {
        _ = market.state(own_work: 100, markup: 2_900)
        market.buy(market.mill, 4_000, 2_000)
      },
      () => {
        _ = market.state(own_work: 3_000, markup: 0)
        market.buy(market.mine, 60, 60)
      },
    )
  }, except: commission_writes)
}

// Steel is outside, so its limit changes no total.
test "only its vendor is told a ruling's reason or limit" {
  set_time_limit(5m)
  is_strike = each(true, false)
  two_worlds.run(
    with_server,
    worlds => {
      film = harbor_lights()
      (ada, job) = (film.auditor, film.steel_job)
      _ = worlds.secretly_either(
        owner: film.steel.client,
        outsiders: [film.producer.client, film.sets.client, film.welders.client],
        () => if is_strike { ada.strike(job, "one") } else { ada.limit(job, 10, "one") },
        () => if is_strike { ada.strike(job, "two") } else { ada.limit(job, 20, "two") },
      )

      _ = film.sets.withdraw(job)
      _ = film.producer.withdraw(film.sets_job)
    },
    except: commission_writes + business_writes,
  )
}
