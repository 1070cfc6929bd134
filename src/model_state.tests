// What the model remembers, and the figures that it works out from that.
import json { Json }
import ./money { Split }
import ./rules { Location }
import ./rulings { Kind }
import ./scenes { Party }

// A vendor or a customer is a position in `Model.businesses`, where the vendors come first.
pub type Vendor = Int where 0 <= it < 3
pub type Business = Int where 0 <= it < 5
pub type ProductionAt = Int where 0 <= it < 3

pub data Bill {
  id: Int,
  vendor: Vendor,
  customer: Business,
  number: Int,
  cents: Int,
  is_redescribed: Bool = false,
}

pub data Ruling is Json { kind: Kind, own_work_cents: Int?, reason: Text }

pub data Portion {
  id: Int,
  production: ProductionAt,
  above: List<Int>,  // the ids from its invoice down to its parent
  bill: Bill,
  cents: Int,
  own_work: Int = 0,
  markup: Int = 0,
  has_evidence: Bool = false,
  ruling: Ruling? = none,  // the one that stands
}

pub data Production {
  id: Int,
  producer: Business,
  cap_percent: Int,
  allowance_percent: Int,
  locations: List<Location>,  // of each vendor
  certified_cents: Int? = none,
  under_review: Bool = false,
  rulings: List<(Int, Ruling)> = [],  // every one that was made, with its portion's id
}

// A production's portions, each with its vendor's location.
pub data Paperwork { production: ProductionAt, portions: List<(Portion, Location)> }

// What there was when an auditor read a report, and what the report called it.
pub data Reading { paperwork: Paperwork, revision: Text }

pub data Model {
  businesses: List<Party>,
  auditor: Party,
  productions: List<Production>,
  bills: List<Bill> = [],
  portions: List<Portion> = [],
  readings: List<Reading> = [],
  outcomes: Set<Text> = Set(),  // each kind of request that was sent, with its status
  has_met_a_partly_used_cap: Bool = false,
}

// ## The paperwork

pub fn Model.is_open(self, production: ProductionAt) -> Bool {
  @productions[production].certified_cents is none
}

pub fn Model.takes_filings(self, production: ProductionAt) -> Bool {
  @is_open(production) and not @productions[production].under_review
}

pub fn Model.invoices_of(self, production: ProductionAt) -> List<Portion> {
  @portions.filter(portion => portion.production == production and portion.above.is_empty())
}

pub fn Model.claimed_of(self, bill: Bill) -> Int {
  @portions.filter(portion => portion.bill.id == bill.id).sum(portion => portion.cents)
}

pub fn Model.costs_of(self, job: Portion) -> List<Portion> {
  @portions.filter(portion => portion.above.last() == job.id)
}

pub fn Model.passed_on_by(self, job: Portion) -> Int { @costs_of(job).sum(cost => cost.cents) }

pub fn Model.unexplained_in(self, job: Portion) -> Int {
  job.cents - job.own_work - job.markup - @passed_on_by(job)
}

pub fn Portion.is_in_branch_of(self, top: Portion) -> Bool { @id == top.id or @above.has(top.id) }

// ## How its money is judged

pub fn Portion.has_strike(self) -> Bool { @ruling?.kind == :strike }

pub fn Model.is_struck(self, job: Portion) -> Bool {
  @portions.any(top => top.has_strike() and job.is_in_branch_of(top))
}

pub fn Model.cap_on(self, job: Portion) -> Int {
  struck = @portions
    .filter(portion => portion.above.has(job.id) and @is_struck(portion))
    .sum(portion => portion.cents - @passed_on_by(portion))
  (@passed_on_by(job) - struck) * @productions[job.production].cap_percent / 100
}

pub fn Model.qualifying_markup_of(self, job: Portion) -> Int {
  if @productions[job.production].locations[job.bill.vendor] == :outside { return 0 }
  beneath = @portions.filter(portion => portion.above.has(job.id))
  min(job.markup, @cap_on(job) - beneath.sum(portion => @qualifying_markup_of(portion)))
}

pub fn Model.kept_in(self, job: Portion) -> Split {
  if @is_struck(job) { return Split { excluded: job.cents - @passed_on_by(job) } }

  production = @productions[job.production]
  if production.locations[job.bill.vendor] == :outside {
    return Split { excluded: job.own_work + job.markup, undocumented: @unexplained_in(job) }
  }

  allowed = min(job.own_work, job.ruling?.own_work_cents else job.own_work)
  excluded = job.own_work - allowed + job.markup - @qualifying_markup_of(job)
  undocumented = max(@unexplained_in(job) - allowed * production.allowance_percent / 100, 0)
  Split {
    qualifying: job.cents - @passed_on_by(job) - excluded - undocumented,
    excluded,
    undocumented,
  }
}

// The server passes sums up from level to level. This just adds up what each vendor kept.
pub fn Model.kept_in_all(self, is_counted: fn(Portion) -> Bool) -> Split {
  splits = @portions.filter(portion => is_counted(portion)).map(portion => @kept_in(portion))
  Split {
    qualifying: splits.sum(split => split.qualifying),
    excluded: splits.sum(split => split.excluded),
    undocumented: splits.sum(split => split.undocumented),
  }
}

pub fn Model.total_of(self, production: ProductionAt) -> Split {
  @kept_in_all(portion => portion.production == production)
}

pub fn Model.disallowed_in(self, production: ProductionAt) -> Int {
  unruled = Model {
    ..self,
    portions: @portions.map(portion => Portion { ..portion, ruling: none }),
  }

  unruled.total_of(production).qualifying - @total_of(production).qualifying
}
