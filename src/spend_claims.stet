// What holds of a whole branch or a whole production, where `follow` claims one level at a time.
// Nothing calls these, and `stet prove` proves them.
part of spend

spec fn is_newest_first(portions: [Portion]) -> Bool {
  (every at in 1..portions.size { portions[at].id < portions[at - 1].id })
    and every portion in portions { portion.parent_id is not some(id) or id < portion.id }
}

// ## A branch

spec fn Portion.has_local_statement(self) -> Bool {
  @job.location == :local and (@job.own_work_cents > 0 or @job.markup_cents > 0)
}

// Whether the portion at `top` has one, or any portion beneath it does, however far down.
spec fn branch_has_local_statement(newest_first: [Portion], top: Int) -> Bool {
  decreases max(top, 0)

  if not 0 <= top < newest_first.size { return false }
  newest_first[top].has_local_statement() or any cost in 0..top {
    newest_first[cost].parent_id == newest_first[top].id
      and branch_has_local_statement(newest_first, cost)
  }
}

pub proof fn nothing_qualifies_without_a_local_statement(
  rules: Rules,
  cap: Cap,
  newest_first: [Portion],
  standing: Rulings,
  top: Size,
) {
  require is_newest_first(newest_first)
  require top < newest_first.size, not branch_has_local_statement(newest_first, top)

  claim if follow(rules, cap, newest_first, standing) returns findings {
    findings[top].branch.qualifying == 0
  }

  decreases top

  if follow(rules, cap, newest_first, standing) returns findings {
    prove every cost in 0..top {
      if newest_first[cost].parent_id == newest_first[top].id {
        findings[cost].branch.qualifying == 0
      }
    } by {
      if newest_first[cost].parent_id == newest_first[top].id {
        nothing_qualifies_without_a_local_statement(rules, cap, newest_first, standing, cost)
      }
    }
  }
}

// The part of a vendor's stated markup that wasn't excluded.
spec fn Finding.qualifying_markup(self) -> Int {
  if @portion.job.location == :outside or @ruling is some(:strike) { return 0 }
  @portion.job.markup_cents - (@kept.excluded - @portion.job.work_over(@ruling))
}

// The markup that qualifies anywhere beneath a portion, however far down. A cost's own costs are
// newer than it is, so they come before it.
spec fn markup_beneath(newest_first: [Finding], id: Int) -> Int {
  oldest = newest_first.last() else return 0
  newer = newest_first[..newest_first.size - 1]
  markup_beneath(newer, id)
    + if oldest.portion.parent_id == id {
      oldest.qualifying_markup() + markup_beneath(newer, oldest.portion.id)
    } else {
      0
    }
}

// How much of a branch is struck. Money that's under two strikes counts once.
spec fn Finding.struck_cents(self) -> Int {
  if @ruling is some(:strike) { @portion.job.cents } else { @struck_below }
}

spec fn struck_beneath(findings: [Finding], id: Int) -> Int {
  findings.sum(cost => if cost.portion.parent_id == id { cost.struck_cents() } else { 0 })
}

// However many vendors a job passes through, their markup is capped by what the first one paid out,
// less what's struck.
pub proof fn a_branch_stays_under_the_cap(
  rules: Rules,
  newest_first: [Portion],
  standing: Rulings,
  top: Size,
) {
  require is_newest_first(newest_first), top < newest_first.size

  claim if follow(rules, :shared, newest_first, standing) returns findings {
    (findings[top].qualifying_markup() + markup_beneath(findings, newest_first[top].id)) * 10_000
      <= (
        paid_out_by(newest_first, newest_first[top].id)
          - struck_beneath(findings, newest_first[top].id)
      ) * rules.markup_cap_bps
  }

  if follow(rules, :shared, newest_first, standing) returns findings {
    each_level_is_followed(rules, :shared, newest_first, standing)
    prove every at in 0..findings.size {
      findings[at].ruling is not some(:strike) or findings[at].markup_below == 0
    } by {
      if is_struck(newest_first, standing, at) {
        a_struck_branch_is_excluded(rules, :shared, newest_first, standing, at)
      }
    }

    finding_is_under_cap(rules, findings, top)
  }
}

// ## A production

// What a portion's vendor paid to its suppliers.
spec fn paid_out_by(portions: [Portion], id: Int) -> Int {
  portions.sum(cost => if cost.parent_id == id { cost.job.cents } else { 0 })
}

spec fn has_every_parent(portions: [Portion]) -> Bool {
  every portion in portions {
    portion.parent_id is not some(id) or any parent in portions { parent.id == id }
  }
}

// No cent is lost or counted twice on its way up. So the gaps add up to the undocumented total.
pub proof fn the_total_is_what_vendors_kept(
  rules: Rules,
  cap: Cap,
  newest_first: [Portion],
  standing: Rulings,
  class: Class,
) {
  require is_newest_first(newest_first), has_every_parent(newest_first)

  claim if follow(rules, cap, newest_first, standing) returns findings
      and total_of(findings) returns total {
    total.cents_in(class) == findings.sum(each => each.kept.cents_in(class))
  }

  if follow(rules, cap, newest_first, standing) returns findings {
    levels_add_up(findings, findings.size, class)

    // Every branch is either an invoice's or beneath another.
    prove every each in findings {
      is_cost_of_first(findings, findings.size, each.portion)
        == (each.portion.parent_id is not none)
    }

    prove findings.sum(each => each.branch.cents_in(class))
      == cents_beneath(findings, none, class) + cents_beneath_first(findings, findings.size, class)
  }
}

// The limit comes from the portions alone, and no rulebook can raise it.
pub proof fn no_more_qualifies_than_stopped_at_local_vendors(
  rules: Rules,
  cap: Cap,
  newest_first: [Portion],
  standing: Rulings,
) {
  require is_newest_first(newest_first), has_every_parent(newest_first)

  claim if follow(rules, cap, newest_first, standing) returns findings
      and total_of(findings) returns total {
    total.qualifying <= newest_first.sum(each => if each.has_local_statement() {
      each.job.cents - paid_out_by(newest_first, each.id)
    } else {
      0
    })
  }

  the_total_is_what_vendors_kept(rules, cap, newest_first, standing, :qualifying)
  if follow(rules, cap, newest_first, standing) returns findings {
    prove every finding in findings {
      finding.kept.total()
        == finding.portion.job.cents - paid_out_by(newest_first, finding.portion.id)
    } by {
      classes_add_up(findings, finding.portion.id)
    }
  }
}

// ## Whatever the database allows

// What the database guarantees of one production's portions, when they're read newest first.
spec fn is_storable(newest_first: [Portion]) -> Bool {
  newest_first.size <= 100_000
    and is_newest_first(newest_first)
    and has_every_parent(newest_first)
    and every portion in newest_first {
      portion.job.own_work_cents + portion.job.markup_cents + paid_out_by(newest_first, portion.id)
        <= portion.job.cents
    }
}

// The other claims only cover calls that return, and this says that they all do.
pub fn every_production_has_a_total(
  rules: Rules,
  cap: Cap,
  newest_first: [Portion],
  standing: Rulings,
) -> Int {
  proved require is_storable(newest_first)

  claim never panics
  claim terminates
  claim result == newest_first.sum(each => if each.parent_id is none { each.job.cents } else { 0 })

  total_of(follow(rules, cap, newest_first, standing)).total()
}

// The report and the walks look each portion up by its id.
pub fn every_portion_has_a_finding(
  rules: Rules,
  cap: Cap,
  newest_first: [Portion],
  standing: Rulings,
  at: Size,
) -> Finding {
  proved require is_storable(newest_first) and at < newest_first.size

  claim never panics
  claim terminates
  claim result.portion == newest_first[at]

  findings = follow(rules, cap, newest_first, standing)
  proof ids_descend(newest_first)
  prove every other, finding in findings { finding.portion == newest_first[other] }
  prove findings.partition_point(each => each.portion.id > newest_first[at].id) == at
  finding_for(findings, newest_first[at].id)
}

// ## Lemmas

proof fn classes_add_up(findings: [Finding], id: Int) {
  require every finding in findings {
    finding.branch.qualifying + finding.branch.excluded + finding.branch.undocumented
      == finding.portion.job.cents
  }

  claim cents_beneath(findings, id, :qualifying)
      + cents_beneath(findings, id, :excluded)
      + cents_beneath(findings, id, :undocumented)
    == paid_out_by(findings.map(finding => finding.portion), id)
}

// What `follow` claims of each level.
spec fn is_followed(rules: Rules, cap: Cap, findings: [Finding]) -> Bool {
  is_newest_first(findings.map(finding => finding.portion)) and every finding in findings {
    id = finding.portion.id
    finding.follows(rules, cap)
      and finding.markup_below == markup_beneath(findings, id)
      and finding.struck_below == struck_beneath(findings, id)
      and finding.branch.qualifying
        == finding.kept.qualifying + cents_beneath(findings, id, :qualifying)
      and finding.branch.total() - finding.kept.total()
        == paid_out_by(findings.map(each => each.portion), id)
  }
}

proof fn each_level_is_followed(
  rules: Rules,
  cap: Cap,
  newest_first: [Portion],
  standing: Rulings,
) {
  require is_newest_first(newest_first)

  claim if follow(rules, cap, newest_first, standing) returns findings {
    is_followed(rules, cap, findings)
  }

  if follow(rules, cap, newest_first, standing) returns findings {
    prove every finding in findings {
      finding.branch.total() - finding.kept.total() == paid_out_by(newest_first, finding.portion.id)
    } by {
      classes_add_up(findings, finding.portion.id)
    }
  }
}

spec fn shares_the_cap(rules: Rules, findings: [Finding]) -> Bool {
  is_followed(rules, :shared, findings) and every finding in findings {
    finding.ruling is not some(:strike) or finding.markup_below == 0
  }
}

// The markup beneath a vendor is under its cap, and its own only fills what's left.
proof fn finding_is_under_cap(rules: Rules, findings: [Finding], at: Int) {
  require shares_the_cap(rules, findings), 0 <= at < findings.size

  claim (findings[at].qualifying_markup() + findings[at].markup_below) * 10_000
    <= (
      paid_out_by(findings.map(each => each.portion), findings[at].portion.id)
        - findings[at].struck_below
    ) * rules.markup_cap_bps

  decreases at

  spec id = findings[at].portion.id
  prove every cost in 0..findings.size {
    if findings[cost].portion.parent_id == id {
      (findings[cost].qualifying_markup() + findings[cost].markup_below) * 10_000
        <= (findings[cost].portion.job.cents - findings[cost].struck_cents()) * rules.markup_cap_bps
    }
  } by {
    if findings[cost].portion.parent_id == id { finding_is_under_cap(rules, findings, cost) }
  }

  costs_are_under_cap(findings, findings.size, id, rules.markup_cap_bps)
}

// Adds up the limits on one portion's costs, over the first `done` findings.
proof fn costs_are_under_cap(findings: [Finding], done: Int, id: Int, cap_bps: Int) {
  require 0 <= done <= findings.size, is_newest_first(findings.map(each => each.portion))
  require every cost in findings {
    if cost.portion.parent_id == id {
      (cost.qualifying_markup() + markup_beneath(findings, cost.portion.id)) * 10_000
        <= (cost.portion.job.cents - cost.struck_cents()) * cap_bps
    }
  }

  claim markup_beneath(findings[..done], id) * 10_000
    <= (
      paid_out_by(findings[..done].map(each => each.portion), id)
        - struck_beneath(findings[..done], id)
    ) * cap_bps

  decreases done

  if done > 0 {
    costs_are_under_cap(findings, done - 1, id, cap_bps)
    only_newer_ones_are_beneath(findings, done - 1, findings.size)
  }
}

proof fn only_newer_ones_are_beneath(findings: [Finding], at: Int, done: Int) {
  require 0 <= at < findings.size, at <= done <= findings.size
  require is_newest_first(findings.map(each => each.portion))

  claim markup_beneath(findings[..done], findings[at].portion.id)
    == markup_beneath(findings[..at], findings[at].portion.id)

  decreases done

  if done > at { only_newer_ones_are_beneath(findings, at, done - 1) }
}

proof fn ids_descend(portions: [Portion]) {
  require is_newest_first(portions)
  claim every later in 0..portions.size {
    every at in 0..later { portions[later].id < portions[at].id }
  }
}

// Whether a portion's parent is among the first `done` findings.
spec fn is_cost_of_first(findings: [Finding], done: Int, cost: Portion) -> Bool {
  any at in 0..min(done, findings.size) { cost.parent_id == findings[at].portion.id }
}

spec fn cents_beneath_first(findings: [Finding], done: Int, class: Class) -> Int {
  findings.sum(each => if is_cost_of_first(findings, done, each.portion) {
    each.branch.cents_in(class)
  } else {
    0
  })
}

// Adds up what `follow` claims of each level, over the first `done` of them.
proof fn levels_add_up(findings: [Finding], done: Int, class: Class) {
  require 0 <= done <= findings.size
  require is_newest_first(findings.map(finding => finding.portion))
  require every finding in findings {
    finding.branch.cents_in(class)
      == finding.kept.cents_in(class) + cents_beneath(findings, finding.portion.id, class)
  }

  claim findings[..done].sum(each => each.branch.cents_in(class))
    == findings[..done].sum(each => each.kept.cents_in(class))
      + cents_beneath_first(findings, done, class)

  decreases done

  if done > 0 { levels_add_up(findings, done - 1, class) }
}

// The costs that have been followed so far are no more than all of them, which can't overflow.
proof fn beneath_is_paid_out(portions: [Portion], done: [Finding], id: Int) {
  require done.size <= portions.size, done.map(finding => finding.portion) == portions[..done.size]
  require every finding in done {
    finding.branch.qualifying + finding.branch.excluded + finding.branch.undocumented
      == finding.portion.job.cents
  }

  claim cents_beneath(done, id, :qualifying)
      + cents_beneath(done, id, :excluded)
      + cents_beneath(done, id, :undocumented)
    <= paid_out_by(portions, id)
    <= portions.size * 100_000_000_000
}
