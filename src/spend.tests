import ./rules { Location }

const usual = Rules { markup_cap_bps: 1_000, undocumented_allowance_bps: 500 }

fn portion(id: Int, parent_id: Int?, job: Job) -> Portion { Portion { id, parent_id, job } }

test "money that leaves the region qualifies only where it comes back" {
  findings = follow(usual, :shared, [
    portion(3, 2, Job { cents: 2_000, location: :local, own_work_cents: 2_000 }),
    portion(2, 1, Job { cents: 7_000, location: :outside, own_work_cents: 3_000 }),
    portion(1, none, Job {
      cents: 10_000,
      location: :local,
      own_work_cents: 2_000,
      markup_cents: 1_000,
    }),
  ])

  expect findings[1].branch == Split { qualifying: 2_000, excluded: 3_000, undocumented: 2_000 }
  expect total_of(findings) == Split { qualifying: 4_700, excluded: 3_300, undocumented: 2_000 }
}

expect total_of(follow(usual, :shared, [])) == Split {}

test "a chain may be very deep" {
  depth = 100_000
  chain = List.filled_by(depth, at => {
    id = depth - at
    job = if id == depth {
      Job { cents: 9, location: :local, own_work_cents: 7 }
    } else {
      Job { cents: 9, location: :outside }
    }

    portion(id, if id > 1 { id - 1 } else { none }, job)
  })

  expect total_of(follow(usual, :shared, chain)) == Split { qualifying: 7, undocumented: 2 }
}

// ## A plain model
// It works from the top down, and sorts one cent at a time.

type Few = Int where 0 <= it <= 40
data Step { parent: u8?, location: Location, own_work: Few, markup: Few, unexplained: Few }
type Steps = List<Step> where it.size <= 24

// Each step adds a portion, and grows the portions above it so that it fits.
fn tree_of(steps: Steps) -> List<Portion> {
  var portions = List<Portion>()
  for id, step in steps {
    parent_id: Int? = if step.parent is some(choice) and id > 0 { choice % id } else { none }
    cents = step.own_work + step.markup + step.unexplained
    portions.push(portion(id, parent_id, Job {
      cents,
      location: step.location,
      own_work_cents: step.own_work,
      markup_cents: step.markup,
    }))

    var above = parent_id
    while above is some(at) {
      portions[at].job.cents += cents
      above = portions[at].parent_id
    }
  }

  portions
}

data Cent { class: Class, is_markup: Bool = false }

fn cents_of(rules: Rules, cap: Cap, portions: [Portion], top: Portion) -> List<Cent> {
  (job, is_local) = (top.job, top.job.location == :local)
  var cents = portions
    .filter(each => each.parent_id == top.id)
    .flat_map(each => cents_of(rules, cap, portions, each))
  paid_out = cents.size
  cap_used = cents.count(cent => cap == :shared and cent.is_markup and cent.class == :qualifying)

  for _ in 0..job.own_work_cents {
    cents.push(Cent { class: if is_local { :qualifying } else { :excluded } })
  }

  for nth in 1..=job.markup_cents {
    is_under_cap = (cap_used + nth) * 10_000 <= paid_out * rules.markup_cap_bps
    class: Class = if is_local and is_under_cap { :qualifying } else { :excluded }
    cents.push(Cent { class, is_markup: true })
  }

  for nth in 1..=job.cents - cents.size {
    is_allowed = nth * 10_000 <= job.own_work_cents * rules.undocumented_allowance_bps
    cents.push(Cent { class: if is_local and is_allowed { :qualifying } else { :undocumented } })
  }

  cents
}

fn count_up(cents: [Cent]) -> Split {
  Split {
    qualifying: cents.count(cent => cent.class == :qualifying),
    excluded: cents.count(cent => cent.class == :excluded),
    undocumented: cents.count(cent => cent.class == :undocumented),
  }
}

test "every branch and the total agree with the model" (rules: Rules, cap: Cap, steps: Steps) {
  portions = tree_of(steps)
  findings = follow(rules, cap, portions.reversed())
  for finding in findings {
    expect finding.branch == count_up(cents_of(rules, cap, portions, finding.portion))
  }

  total = total_of(findings)
  invoices = portions.filter(each => each.parent_id is none)
  expect total == count_up(invoices.flat_map(each => cents_of(rules, cap, portions, each)))

  // Every undocumented cent is at one vendor, so the gaps add up to the total.
  expect total.undocumented == findings.sum(finding => finding.kept.undocumented)

  // No more qualifies than the money that stopped at local vendors.
  expect total.qualifying <= findings
    .filter(finding => finding.portion.job.location == :local)
    .sum(finding => finding.kept.total())
}
