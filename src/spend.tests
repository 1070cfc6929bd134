import ./rules { Location }

const usual = Rules { markup_cap_bps: 1_000, undocumented_allowance_bps: 500 }

fn portion(id: Int, parent_id: Int?, job: Job) -> Portion { Portion { id, parent_id, job } }

test "money that leaves the region qualifies only where it comes back" {
  findings = follow(
    usual,
    :shared,
    [
      portion(3, 2, Job { cents: 2_000, location: :local, own_work_cents: 2_000 }),
      portion(2, 1, Job { cents: 7_000, location: :outside, own_work_cents: 3_000 }),
      portion(1, none, Job {
        cents: 10_000,
        location: :local,
        own_work_cents: 2_000,
        markup_cents: 1_000,
      }),
    ],
    Map(),
  )

  expect findings[1].branch == Split { qualifying: 2_000, excluded: 3_000, undocumented: 2_000 }
  expect total_of(findings) == Split { qualifying: 4_700, excluded: 3_300, undocumented: 2_000 }
}

expect total_of(follow(usual, :shared, [], Map())) == Split {}

test "a chain may be very deep" {
  depth = 100_000
  chain = List.filled_by(depth, at => {
    id = depth - at
    job = if id == depth {
      Job { cents: 9, location: :local, own_work_cents: 7 }
    } else {
      Job { cents: 9, location: :outside }
    }

    portion(id, if id > 1 { id - 1 } else { none }, job)
  })

  expect total_of(follow(usual, :shared, chain, Map())) == Split { qualifying: 7, undocumented: 2 }

  struck = follow(usual, :shared, chain, Map.of_pairs([(1, Ruling.strike)]))
  expect struck[0].kept == Split { excluded: 9 } and total_of(struck) == Split { excluded: 9 }
}

// ## A plain model
// It works from the top down, and sorts one cent at a time.

type Few = Int where 0 <= it <= 40
type Ruled = not_at_all | limited(Few) | struck

data Step {
  parent: u8?,
  location: Location,
  own_work: Few,
  markup: Few,
  unexplained: Few,
  ruled: Ruled,
}

type Steps = List<Step> where it.size <= 24

// Each step adds a portion, and grows the portions above it so that it fits.
fn tree_of(steps: Steps) -> List<Portion> {
  var portions = List<Portion>()
  for id, step in steps {
    parent_id: Int? = if step.parent is some(choice) and id > 0 { choice % id } else { none }
    cents = step.own_work + step.markup + step.unexplained
    portions.push(portion(id, parent_id, Job {
      cents,
      location: step.location,
      own_work_cents: step.own_work,
      markup_cents: step.markup,
    }))

    var above = parent_id
    while above is some(at) {
      portions[at].job.cents += cents
      above = portions[at].parent_id
    }
  }

  portions
}

data Cent { class: Class, is_markup: Bool = false, is_struck: Bool = false }

fn is_under_a_strike(portions: [Portion], standing: Rulings, bottom: Portion) -> Bool {
  standing.get(bottom.id) is some(:strike)
    or (bottom.parent_id is some(id) and is_under_a_strike(portions, standing, portions[id]))
}

fn cents_of(
  rules: Rules,
  cap: Cap,
  portions: [Portion],
  standing: Rulings,
  top: Portion,
) -> List<Cent> {
  (job, is_local) = (top.job, top.job.location == :local)
  if is_under_a_strike(portions, standing, top) {
    return List.filled(job.cents, Cent { class: :excluded, is_struck: true })
  }

  var cents = portions
    .filter(each => each.parent_id == top.id)
    .flat_map(each => cents_of(rules, cap, portions, standing, each))
  paid_out = cents.count(cent => not cent.is_struck)
  cap_used = cents.count(cent => cap == :shared and cent.is_markup and cent.class == :qualifying)

  var allowed_work = 0
  for nth in 1..=job.own_work_cents {
    is_allowed = standing.get(top.id) is not some(:limit(most)) or nth <= most
    if is_allowed { allowed_work += 1 }
    cents.push(Cent { class: if is_local and is_allowed { :qualifying } else { :excluded } })
  }

  for nth in 1..=job.markup_cents {
    is_under_cap = (cap_used + nth) * 10_000 <= paid_out * rules.markup_cap_bps
    class: Class = if is_local and is_under_cap { :qualifying } else { :excluded }
    cents.push(Cent { class, is_markup: true })
  }

  for nth in 1..=job.cents - cents.size {
    is_allowed = nth * 10_000 <= allowed_work * rules.undocumented_allowance_bps
    cents.push(Cent { class: if is_local and is_allowed { :qualifying } else { :undocumented } })
  }

  cents
}

fn count_up(cents: [Cent]) -> Split {
  Split {
    qualifying: cents.count(cent => cent.class == :qualifying),
    excluded: cents.count(cent => cent.class == :excluded),
    undocumented: cents.count(cent => cent.class == :undocumented),
  }
}

fn check_against_model(
  rules: Rules,
  cap: Cap,
  portions: [Portion],
  standing: Rulings,
) -> List<Finding> {
  findings = follow(rules, cap, portions.reversed(), standing)
  for finding in findings {
    expect finding.branch == count_up(cents_of(rules, cap, portions, standing, finding.portion))
  }

  total = total_of(findings)
  invoices = portions.filter(each => each.parent_id is none)
  expect total
    == count_up(invoices.flat_map(each => cents_of(rules, cap, portions, standing, each)))

  // Every undocumented cent is at one vendor, so the gaps add up to the total.
  expect total.undocumented == findings.sum(finding => finding.kept.undocumented)

  // No more qualifies than the money that stopped at local vendors.
  expect total.qualifying <= findings
    .filter(finding => finding.portion.job.location == :local)
    .sum(finding => finding.kept.total())

  findings
}

test "every branch and the total agree with the model" (rules: Rules, cap: Cap, steps: Steps) {
  portions = tree_of(steps)
  var standing = Rulings()
  var before = check_against_model(rules, cap, portions, standing)

  // The rulings are made one at a time, from the bottom up, and none raises what qualifies.
  for id, step in reverse steps {
    standing[id] = match step.ruled {
      :not_at_all => continue
      :limited(cents) => :limit(cents)
      :struck => :strike
    }

    after = check_against_model(rules, cap, portions, standing)
    for at, finding in after {
      expect finding.branch.qualifying <= before[at].branch.qualifying
    }

    before = after
  }
}
