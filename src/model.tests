// Sends generated runs of claims, statements and withdrawals to the server and to a plain list, and
// checks that the database refuses exactly the ones that the list says don't fit.
import keys
import server/scenarios
import ./scenes { add_person, add_vendor, enroll, test_keys, with_server }

with scenarios, Keys, keys.KeyChecks = test_keys()

type Amount = Int where 1 <= it <= 6
type Action = invoice(is_sequel: Bool, Amount) | cost(u8, Amount) | state(u8, Amount) | withdraw(u8)
type Actions = List<Action> where it.size <= 20

// `above` has the ids from its invoice down to its parent.
data Entry { id: Int, production: Int, above: List<Int>, bill: Size, cents: Int, own_work: Int = 0 }

const bill_value = 10

fn claimed_of(entries: [Entry], bill: Size) -> Int {
  entries.filter(entry => entry.bill == bill).sum(entry => entry.cents)
}

fn passed_on_by(entries: [Entry], job: Entry) -> Int {
  entries.filter(entry => entry.above.last() == job.id).sum(entry => entry.cents)
}

test "the server agrees with a plain list of portions" (actions: Actions) {
  set_time_limit(120s)
  with_server(() => {
    pat = add_person("pat", :producer)
    (near, far) = (add_vendor("near", :local), add_vendor("far", :outside))
    productions = [enroll("film", pat, allowance_bps: 0), enroll("sequel", pat, allowance_bps: 0)]

    // The vendors bill each other, so a bill can turn up beneath itself.
    (customers, vendors, next_bills) = ([pat, near, far], [near, far, near], [1, 2, 1])
    bills = List.filled_by(3, at => {
      customers[at].record_bill(vendors[at], "{at}", bill_value).int_at("id")
    })

    var entries = List<Entry>()
    for action in actions {
      match action {
        :invoice(is_sequel, cents) => {
          production = productions[if is_sequel { 1 } else { 0 }]
          fits = claimed_of(entries, 0) + cents <= bill_value
          reply = pat.submit(production, bills[0], cents)
          expect reply.status() == if fits { 201 } else { 409 }
          if fits {
            entries.push(Entry { id: reply.int_at("id"), production, above: [], bill: 0, cents })
          }
        }
        :cost(choice, cents) => if not entries.is_empty() {
          job = entries[choice % entries.size]
          bill = next_bills[job.bill]
          fits = claimed_of(entries, bill) + cents <= bill_value
            and job.own_work + passed_on_by(entries, job) + cents <= job.cents
          reply = vendors[job.bill].attach(job.id, bills[bill], cents)
          expect reply.status() == if fits { 201 } else { 409 }
          if fits {
            (id, above) = (reply.int_at("id"), job.above + [job.id])
            entries.push(Entry { id, production: job.production, above, bill, cents })
          }
        }
        :state(choice, own_work) => if not entries.is_empty() {
          at = choice % entries.size
          job = entries[at]
          fits = own_work + passed_on_by(entries, job) <= job.cents
          expect vendors[job.bill].state(job.id, own_work).status() == if fits { 204 } else { 409 }
          if fits { entries[at].own_work = own_work }
        }
        :withdraw(choice) => if not entries.is_empty() {
          gone = entries[choice % entries.size]
          expect customers[gone.bill].client.delete("/portions/{gone.id}").status() == 204
          entries.retain(entry => entry.id != gone.id and not entry.above.has(gone.id))
        }
      }
    }

    // With no markup and no allowance, only the vendors' own work is explained.
    for production in productions {
      own = entries.filter(entry => entry.production == production)
      total = pat.total_of(production)
      expect total.total() == claimed_of(own, 0)
      expect total.qualifying == own.filter(entry => entry.bill != 1).sum(entry => entry.own_work)
      expect total.excluded == own.filter(entry => entry.bill == 1).sum(entry => entry.own_work)
    }
  })
}
