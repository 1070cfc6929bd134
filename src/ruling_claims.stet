// What rulings do to a branch and to a production, whatever paperwork has been filed. Nothing calls
// these, and `stet prove` proves them.
part of spend

pub proof fn a_struck_branch_is_excluded(
  rules: Rules,
  cap: Cap,
  newest_first: [Portion],
  standing: Rulings,
  top: Size,
) {
  require is_newest_first(newest_first), is_struck(newest_first, standing, top)

  claim if follow(rules, cap, newest_first, standing) returns findings {
    findings[top].branch.qualifying == 0
      and findings[top].branch.undocumented == 0
      and findings[top].markup_below == 0
  }

  decreases top

  if follow(rules, cap, newest_first, standing) returns findings {
    ids_descend(newest_first)
    prove every cost in 0..findings.size {
      if newest_first[cost].parent_id == newest_first[top].id {
        findings[cost].branch.qualifying == 0
          and findings[cost].branch.undocumented == 0
          and findings[cost].markup_below == 0
          and findings[cost].ruling is some(:strike)
      }
    } by {
      if newest_first[cost].parent_id == newest_first[top].id {
        a_struck_branch_is_excluded(rules, cap, newest_first, standing, cost)
      }
    }

    costs_are_under_cap(findings, findings.size, newest_first[top].id, 0)
  }
}

// All that a limited vendor earns is its limit, the allowance on that, and markup under its cap.
pub proof fn no_more_work_qualifies_than_its_limit(
  rules: Rules,
  cap: Cap,
  newest_first: [Portion],
  standing: Rulings,
  at: Size,
  limit: Cents,
) {
  require is_newest_first(newest_first), at < newest_first.size
  require standing.get(newest_first[at].id) == Ruling.limit(limit)

  claim if follow(rules, cap, newest_first, standing) returns findings {
    (portion, kept) = (newest_first[at], findings[at].kept)
    most_markup = min(
      portion.job.markup_cents,
      paid_out_by(newest_first, portion.id) * rules.markup_cap_bps / 10_000,
    )
    kept.excluded >= portion.job.own_work_cents - limit
      and kept.qualifying <= limit + limit * rules.undocumented_allowance_bps / 10_000 + most_markup
  }

  if follow(rules, cap, newest_first, standing) returns findings {
    classes_add_up(findings, newest_first[at].id)
  }
}

// Whether `after` only has more rulings, on portions that had none.
spec fn only_adds(before: Rulings, after: Rulings) -> Bool {
  every id: Int { before.get(id) is none or after.get(id) == before.get(id) }
}

pub proof fn a_new_ruling_never_raises_what_qualifies(
  rules: Rules,
  cap: Cap,
  newest_first: [Portion],
  before: Rulings,
  after: Rulings,
) {
  require is_newest_first(newest_first), only_adds(before, after)

  claim if follow(rules, cap, newest_first, before) returns was
      and follow(rules, cap, newest_first, after) returns now {
    (every at in 0..newest_first.size { now[at].branch.qualifying <= was[at].branch.qualifying })
      and cents_beneath(now, none, :qualifying) <= cents_beneath(was, none, :qualifying)
  }

  if follow(rules, cap, newest_first, before) returns was
      and follow(rules, cap, newest_first, after) returns now {
    // Both lists keep the rules at each level, so they can be compared from the bottom up.
    each_level_is_followed(rules, cap, newest_first, before)
    each_level_is_followed(rules, cap, newest_first, after)
    prove every at in 0..newest_first.size { now[at].is_ruled_as_hard_as(was[at]) } by {
      stays_struck(newest_first, before, after, at)
    }

    prove every at in 0..newest_first.size { now[at].earns_no_more_than(was[at]) } by {
      branch_earns_no_more(rules, cap, was, now, at)
    }
  }
}

pub proof fn disallowed_is_what_the_rulings_cost(
  rules: Rules,
  cap: Cap,
  newest_first: [Portion],
  standing: Rulings,
) {
  require is_newest_first(newest_first)

  claim if follow(rules, cap, newest_first, standing) returns findings
      and follow(rules, cap, newest_first, Map()) returns unruled
      and disallowed_in(rules, cap, findings) returns cents {
    cents >= 0
      and cents
        == cents_beneath(unruled, none, :qualifying) - cents_beneath(findings, none, :qualifying)
  }

  a_new_ruling_never_raises_what_qualifies(rules, cap, newest_first, Map(), standing)

  // This is where `disallowed_in` answers without following the production again.
  if follow(rules, cap, newest_first, standing) returns findings
      and follow(rules, cap, newest_first, Map()) returns unruled
      and findings.all(each => each.ruling is none) {
    each_level_is_followed(rules, cap, newest_first, standing)
    each_level_is_followed(rules, cap, newest_first, Map())
    prove every at in 0..findings.size { unruled[at].earns_no_more_than(findings[at]) } by {
      branch_earns_no_more(rules, cap, findings, unruled, at)
    }
  }
}

// `follow` claims these of its findings, for whatever the database allows.
pub fn every_production_has_a_disallowed_total(rules: Rules, cap: Cap, findings: [Finding]) -> Int {
  proved require is_storable(findings.map(each => each.portion))
  proved require every each in findings {
    each.branch.qualifying + each.branch.excluded + each.branch.undocumented
      == each.portion.job.cents
  }

  claim never panics
  claim terminates

  disallowed_in(rules, cap, findings)
}

// ## Lemmas

proof fn stays_struck(newest_first: [Portion], before: Rulings, after: Rulings, at: Int) {
  require only_adds(before, after), 0 <= at < newest_first.size

  claim if is_struck(newest_first, before, at) { is_struck(newest_first, after, at) }

  decreases newest_first.size - at

  prove every parent in at + 1..newest_first.size {
    if is_struck(newest_first, before, parent) { is_struck(newest_first, after, parent) }
  } by {
    stays_struck(newest_first, before, after, parent)
  }
}

spec fn Finding.is_ruled_as_hard_as(self, was: Finding) -> Bool {
  @portion == was.portion
    and (was.ruling is none or @ruling == was.ruling or @ruling is some(:strike))
}

spec fn Finding.branch_markup(self) -> Int { @qualifying_markup() + @markup_below }

// Markup that's lost at one level frees the cap for the next, so it's compared for a whole branch.
spec fn Finding.earns_no_more_than(self, was: Finding) -> Bool {
  @struck_cents() >= was.struck_cents()
    and @branch_markup() <= was.branch_markup()
    and @branch.qualifying - @branch_markup() <= was.branch.qualifying - was.branch_markup()
}

proof fn branch_earns_no_more(rules: Rules, cap: Cap, was: [Finding], now: [Finding], at: Int) {
  require is_followed(rules, cap, was), is_followed(rules, cap, now)
  require was.size == now.size, 0 <= at < was.size
  require every each in 0..was.size { now[each].is_ruled_as_hard_as(was[each]) }

  claim now[at].earns_no_more_than(was[at])

  decreases at

  spec id = was[at].portion.id
  prove every cost in 0..was.size {
    if was[cost].portion.parent_id == id { now[cost].earns_no_more_than(was[cost]) }
  } by {
    if was[cost].portion.parent_id == id { branch_earns_no_more(rules, cap, was, now, cost) }
  }

  costs_earn_no_more(was, now, was.size, id)
  level_earns_no_more(rules, cap, was[at], now[at])
}

proof fn level_earns_no_more(rules: Rules, cap: Cap, was: Finding, now: Finding) {
  require was.follows(rules, cap), now.follows(rules, cap), now.is_ruled_as_hard_as(was)
  require now.branch.total() - now.kept.total() == was.branch.total() - was.kept.total()
  require now.struck_below >= was.struck_below, now.markup_below <= was.markup_below

  claim now.struck_cents() >= was.struck_cents()
  claim now.branch_markup() <= was.branch_markup()
  claim now.kept.qualifying - now.qualifying_markup()
    <= was.kept.qualifying - was.qualifying_markup()
}

// Adds that up for one portion's costs, over the first `done` findings.
proof fn costs_earn_no_more(was: [Finding], now: [Finding], done: Int, id: Int) {
  require 0 <= done <= was.size, was.size == now.size
  require is_newest_first(was.map(each => each.portion))
  require is_newest_first(now.map(each => each.portion))
  require every cost in 0..was.size {
    now[cost].portion == was[cost].portion
      and was[cost].markup_below == markup_beneath(was, was[cost].portion.id)
      and now[cost].markup_below == markup_beneath(now, now[cost].portion.id)
      and if was[cost].portion.parent_id == id { now[cost].earns_no_more_than(was[cost]) }
  }

  claim struck_beneath(now[..done], id) >= struck_beneath(was[..done], id)
  claim markup_beneath(now[..done], id) <= markup_beneath(was[..done], id)
  claim cents_beneath(now[..done], id, :qualifying) - markup_beneath(now[..done], id)
    <= cents_beneath(was[..done], id, :qualifying) - markup_beneath(was[..done], id)

  decreases done

  if done > 0 {
    costs_earn_no_more(was, now, done - 1, id)
    only_newer_ones_are_beneath(was, done - 1, was.size)
    only_newer_ones_are_beneath(now, done - 1, now.size)
  }
}
