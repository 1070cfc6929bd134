// The requests that a run may have, and ways to draw runs of them.
import random
import ./model_state { Business, ProductionAt, Vendor }
import ./rules { Location }
import ./rulings { Kind }

// An amount is chosen by the room that's left, so that runs often land on either side of a limit.
pub type Amount = exactly(Few) | half | all_that_fits | one_too_many
pub type Few = Int where 0 <= it <= 6

pub fn Amount.out_of(self, room: Int) -> Int {
  match self {
    :exactly(cents) => cents
    :half => room / 2
    :all_that_fits => room
    :one_too_many => room + 1
  }
}

// What a correction of a bill changes. An amount is lowered by some of what isn't claimed.
pub type Edit = nothing | number(Few) | description | lower(Amount) | raise

// Each u8 picks one of the bills or the portions that there are by then.
pub type Action =
  | record(Vendor, customer: Business, number: Few)
  | correct_bill(u8, Edit)
  | remove_bill(u8)
  | invoice(ProductionAt, bill: u8, Amount)
  | cost(job: u8, bill: u8, Amount)
  | state(job: u8, own_work: Amount, markup: Amount)
  | withdraw(u8)
  | correct_location(Vendor, Location)
  | certify(ProductionAt, is_stale: Bool)
  | review(ProductionAt, under_review: Bool)
  | rule(job: u8, Kind, limit: Amount)

// ## Drawing runs

fn draw_amount(edit rng: random.Rng) -> Amount {
  match rng.below(16) {
    0..=1 => :one_too_many
    2 => :all_that_fits
    3..=4 => :exactly(rng.below(7))
    else => :half
  }
}

// Generated actions undo about as much as they do. These mostly add paperwork, so that trees grow.
pub fn busy_actions(seed: u32, count: Size) -> List<Action> {
  var rng = random.new(seed)
  List.filled_by(count, at => {
    if at < 3 { return Action.invoice(at, 0, :half) }

    (first, second) = (u8(rng.below(256)), u8(rng.below(256)))
    match rng.below(20) {
      0..=1 => :invoice(rng.below(3), first, draw_amount(edit rng))
      2..=9 => :cost(first, second, draw_amount(edit rng))
      10..=15 => :state(first, draw_amount(edit rng), draw_amount(edit rng))
      16 => :record(rng.below(3), rng.below(5), rng.below(7))
      17 => :remove_bill(first)
      18 => :withdraw(first)
      else => :correct_location(rng.below(3), if rng.below(3) == 0 { :outside } else { :local })
    }
  })
}

// The same, with an auditor at work in between.
pub fn audited_actions(seed: u32, count: Size) -> List<Action> {
  var rng = random.new(~seed), actions = List<Action>()
  for action in busy_actions(seed, count) {
    actions.push(action)
    job = u8(rng.below(256))
    actions.push(match rng.below(14) {
      0..=2 => :rule(job, :limit, draw_amount(edit rng))
      3 => :rule(job, :strike, :half)
      4..=7 => :rule(job, :lift, :half)
      8..=9 => :review(rng.below(3), rng.below(3) == 0)
      else => continue
    })
  }

  actions
}

// The same again, with a correction of a bill after each.
pub fn corrected_actions(seed: u32, count: Size) -> List<Action> {
  var rng = random.new(seed ^ 1), actions = List<Action>()
  for action in audited_actions(seed, count) {
    actions.push(action)
    actions.push(:correct_bill(u8(rng.below(256)), match rng.below(8) {
      0 => :nothing
      1..=3 => :number(rng.below(7))
      4 => :description
      5 => :raise
      else => :lower(draw_amount(edit rng))
    }))
  }

  actions
}
