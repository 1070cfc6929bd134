// Follows a production's money down through its subcontractors.
//
// A portion is the part of a bill that's claimed for one job. An invoice is a portion with no
// parent, and every other portion is a cost of its parent. A portion's branch is itself and
// everything beneath it.
part spend_claims, ruling_claims

import sql { Row }
import ./money { Cents, Class, Split }
import ./rules { Job, Rules, Ruling }

pub data Portion is Row { id: Int, parent_id: Int?, job: Job }

// `kept` is the money that stopped at this portion's vendor, and `branch` is all that it was paid.
pub data Finding {
  portion: Portion,
  ruling: Ruling?,  // a strike anywhere above it, or else its own
  kept: Split,
  branch: Split,
  markup_below: Int,  // the markup that qualifies anywhere beneath it
  struck_below: Int,  // the money that's struck anywhere beneath it
}

// Rulings, by their portions' ids.
pub type Rulings = Map<Int, Ruling>

// A chain of vendors shares one markup cap. Each level has its own only in a production that was
// certified that way, since its figures never change.
pub type Cap = shared | per_level

// The cents of one class in the branches directly beneath a portion, or for none, in the invoices.
spec fn cents_beneath(findings: [Finding], parent_id: Int?, class: Class) -> Int {
  findings.sum(each => if each.portion.parent_id == parent_id {
    each.branch.cents_in(class)
  } else {
    0
  })
}

pub spec fn is_one_per_portion(findings: [Finding]) -> Bool {
  every later in 0..findings.size {
    every at in 0..later { findings[at].portion.id != findings[later].portion.id }
  }
}

// Whether a strike stands on the portion at this position, or on any above it, however far up.
spec fn is_struck(newest_first: [Portion], standing: Rulings, at: Int) -> Bool {
  decreases max(newest_first.size - at, 0)

  portion = newest_first.get(at) else return false
  if standing.get(portion.id) is some(:strike) { return true }
  parent_id = portion.parent_id else return false
  standing.get(parent_id) is some(:strike) or any parent in at + 1..newest_first.size {
    newest_first[parent].id == parent_id and is_struck(newest_first, standing, parent)
  }
}

spec fn ruling_at(newest_first: [Portion], standing: Rulings, at: Int) -> Ruling? {
  portion = newest_first.get(at) else return none
  if is_struck(newest_first, standing, at) { return Ruling.strike }
  standing.get(portion.id)
}

// The ruling that each portion is judged by, where a strike reaches everything beneath it.
fn spread_strikes(newest_first: [Portion], standing: Rulings) -> Rulings {
  proved require is_newest_first(newest_first)

  claim every at, portion in newest_first {
    result.get(portion.id) == ruling_at(newest_first, standing, at)
  }

  proof ids_descend(newest_first)
  var in_force = standing
  for at, portion in reverse newest_first {
    invariant every done in at..newest_first.size {
      in_force.get(newest_first[done].id) == ruling_at(newest_first, standing, done)
    }

    invariant every id: Int {
      in_force.get(id) == standing.get(id)
        or any done in at..newest_first.size { newest_first[done].id == id }
    }

    if portion.parent_id is some(id) and in_force.get(id) is some(:strike) {
      in_force[portion.id] = :strike
    }
  }

  in_force
}

// A portion is always newer than its parent, so going from the newest to the oldest finishes each
// branch before its parent needs it. That takes no recursion, however deep the chain is.
pub fn follow(rules: Rules, cap: Cap, newest_first: [Portion], standing: Rulings) -> List<Finding> {
  require every at in 1..newest_first.size { newest_first[at].id < newest_first[at - 1].id }
  require every portion in newest_first { portion.parent_id is not some(id) or id < portion.id }

  claim result.map(finding => finding.portion) == newest_first
  claim is_one_per_portion(result) by { ids_descend(newest_first) }

  // Each cent of each portion is in exactly one class.
  claim every finding in result { finding.branch.total() == finding.portion.job.cents }

  // A branch is what its vendor kept, and the branches directly beneath it.
  claim every finding in result {
    every class: Class {
      finding.branch.cents_in(class)
        == finding.kept.cents_in(class) + cents_beneath(result, finding.portion.id, class)
    }
  }

  // What a vendor kept is split by the rules.
  claim every finding in result { finding.follows(rules, cap) }
  claim every finding in result {
    finding.markup_below == markup_beneath(result, finding.portion.id)
  }

  claim every finding in result {
    finding.struck_below == struck_beneath(result, finding.portion.id)
  }

  claim every at, finding in result { finding.ruling == ruling_at(newest_first, standing, at) }

  // An outside vendor's branch qualifies only as far as its suppliers' branches do.
  claim every finding in result {
    if finding.portion.job.location == :outside {
      finding.branch.qualifying == cents_beneath(result, finding.portion.id, :qualifying)
    }
  }

  in_force = spread_strikes(newest_first, standing)
  var findings = List<Finding>(), passed_on_by = Map<Int, Split>()
  var markup_under = Map<Int, Int>(), struck_under = Map<Int, Int>()
  for at, portion in newest_first {
    invariant findings.map(finding => finding.portion) == newest_first[..at]
    invariant every finding in findings {
      at == newest_first.size or newest_first[at].id < finding.portion.id
    }

    invariant every finding in findings { finding.follows(rules, cap) }
    invariant every finding in findings {
      finding.markup_below == markup_beneath(findings, finding.portion.id)
    }

    invariant every id: Int {
      (markup_under.get(id) else 0) == markup_beneath(findings, id)
    }

    invariant every id: Int {
      0 <= (markup_under.get(id) else 0) <= (passed_on_by.get(id) else Split {}).qualifying
    }

    invariant every finding in findings { finding.ruling == in_force.get(finding.portion.id) }
    invariant every finding in findings {
      finding.struck_below == struck_beneath(findings, finding.portion.id)
    }

    invariant every id: Int {
      (struck_under.get(id) else 0) == struck_beneath(findings, id)
    }

    invariant every id: Int {
      paid = passed_on_by.get(id) else Split {}
      0 <= (struck_under.get(id) else 0) <= paid.qualifying + paid.excluded + paid.undocumented
    }

    invariant every id: Int {
      every class: Class {
        (passed_on_by.get(id) else Split {}).cents_in(class) == cents_beneath(findings, id, class)
      }
    }

    invariant every finding in findings {
      every class: Class {
        finding.branch.cents_in(class)
          == finding.kept.cents_in(class) + cents_beneath(findings, finding.portion.id, class)
      }
    }

    // This is why the next lines accept whatever the database allows.
    proof beneath_is_paid_out(newest_first, findings, portion.id)
    proof beneath_is_paid_out(newest_first, findings, portion.parent_id else 0)

    passed_on = passed_on_by.get(portion.id) else Split {}
    markup_below = markup_under.get(portion.id) else 0
    cap_used = if cap == :shared { markup_below } else { 0 }
    struck_below = struck_under.get(portion.id) else 0
    ruling: Ruling? = in_force.get(portion.id)
    kept = rules.split_kept(portion.job, passed_on.total(), cap_used, struck_below, ruling)
    branch = kept.plus(passed_on)
    if portion.parent_id is some(parent_id) {
      passed_on_by[parent_id] = branch.plus(passed_on_by.get(parent_id) else Split {})
      markup = markup_below
        + rules.allowed_markup(portion.job, passed_on.total(), cap_used, struck_below, ruling)
      markup_under[parent_id] = markup + (markup_under.get(parent_id) else 0)
      struck = if ruling is some(:strike) { portion.job.cents } else { struck_below }
      if struck > 0 {
        struck_under[parent_id] = struck + (struck_under.get(parent_id) else 0)
      }
    }

    findings.push(Finding { portion, ruling, kept, branch, markup_below, struck_below })
  }

  findings
}

spec fn Finding.follows(self, rules: Rules, cap: Cap) -> Bool {
  (job, passed_on) = (@portion.job, @branch.total() - @kept.total())
  cap_used = if cap == :shared { @markup_below } else { 0 }
  0 <= @markup_below <= passed_on <= job.cents - job.own_work_cents - job.markup_cents
    and 0 <= @struck_below <= passed_on
    and @kept == rules.split_kept(job, passed_on, cap_used, @struck_below, @ruling)
}

pub fn Finding.is_invoice(self) -> Bool { @portion.parent_id is none }

// The split of everything that the production claims.
pub fn total_of(findings: [Finding]) -> Split {
  claim every class: Class {
    result.cents_in(class) == cents_beneath(findings, none, class)
  }

  // Every cent of every invoice is counted once.
  claim if findings.all(each => each.branch.total() == each.portion.job.cents) {
    result.total()
      == findings.sum(each => if each.is_invoice() { each.portion.job.cents } else { 0 })
  }

  var total = Split {}
  for at, finding in findings {
    invariant if findings.all(each => each.branch.total() == each.portion.job.cents) {
      total.total()
        == findings[..at].sum(each => if each.is_invoice() { each.portion.job.cents } else { 0 })
    }

    if finding.is_invoice() { total = total.plus(finding.branch) }
  }

  total
}

// What would qualify on the same paperwork with no rulings, less what does.
pub fn disallowed_in(rules: Rules, cap: Cap, findings: [Finding]) -> Int {
  if findings.all(each => each.ruling is none) { return 0 }

  unruled = follow(rules, cap, findings.map(each => each.portion), Map())
  total_of(unruled).qualifying - total_of(findings).qualifying
}

// Looks a portion up in what `follow` returned.
pub fn finding_for(findings: [Finding], id: Int) -> read Finding {
  finding = findings[findings.partition_point(each => each.portion.id > id)]
  if finding.portion.id != id { panic("the portion is in the production that was followed") }
  finding
}
