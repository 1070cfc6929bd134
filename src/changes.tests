// The ways in which the paperwork of `harbor_lights` can change, for the tests of what a review or
// a certificate does about each.
import server/scenarios { Reply }
import ./scenes { Film, staff }

// `status` is its reply's if it's accepted, and `qualifying` is the total afterwards. Most of them
// leave that at 4,700, so that only a report's revision tells of them.
pub table Change         | status: Int | qualifying: Int {
  invoice                | 201         | 4_700
  cost                   | 201         | 4_700
  first_statement        | 204         | 4_700
  own_work               | 204         | 4_700
  markup                 | 204         | 4_700
  evidence               | 204         | 4_700
  withdrawal             | 204         | 4_700
  location               | 204         | 4_700
  cost_that_earns_markup | 201         | 4_710
  welding_unstated       | 204         | 2_700
  welding_withdrawn      | 204         | 2_700
  welders_moved_out      | 204         | 2_700
}

// A change that now takes just one request. `bill_id` is the bill that it claims, if it claims one.
pub type Prepared { change: Change, film: Film, bill_id: Int? }

pub fn Change.prepare(self, film: Film) -> Prepared {
  bill: Reply? = match self {
    :invoice => film.producer.record_bill(film.sets, "late", 100)
    :cost => film.steel.record_bill(film.welders, "late", 100)
    :cost_that_earns_markup => {
      _ = film.catering.state(film.catering_job, markup: 10)  // This qualifies once it has a cost.
      film.catering.record_bill(film.welders, "late", 100)
    }
    else => none
  }

  Prepared { change: self, film, bill_id: bill.map(reply => reply.int_at("id")) }
}

fn Prepared.bill(self) -> Int { @bill_id else panic("each claim is prepared with a bill") }

pub fn Prepared.send(self) -> Reply {
  film = @film
  match @change {
    :invoice => film.producer.submit(film.id, @bill(), 100)
    :cost => film.steel.attach(film.steel_job, @bill(), 100)
    :first_statement => film.catering.state(film.catering_job, evidence: "null")
    :own_work => film.steel.state(film.steel_job, own_work: 3_001)
    :markup => film.steel.state(film.steel_job, own_work: 3_000, markup: 1)
    :evidence => film.welders.state(film.welding_job, own_work: 2_000, evidence: `\x "é",(`)
    :withdrawal => film.producer.withdraw(film.catering_job)
    :location => staff().correct_location(film.catering, :outside)
    :cost_that_earns_markup => film.catering.attach(film.catering_job, @bill(), 100)
    :welding_unstated => film.welders.state(film.welding_job, own_work: 0)
    :welding_withdrawn => film.steel.withdraw(film.welding_job)
    :welders_moved_out => staff().correct_location(film.welders, :outside)
  }
}
