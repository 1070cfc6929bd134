// Markup qualifies up to 10%, and unexplained spending up to 5%.
const usual = Rules { markup_cap_bps: 1_000, undocumented_allowance_bps: 500 }

test "an outside vendor's work and markup are excluded, and the rest is undocumented" {
  job = Job { cents: 1_000, location: :outside, own_work_cents: 300, markup_cents: 20 }
  expect usual.split_kept(job, 500, 0) == Split { excluded: 320, undocumented: 180 }
}

test "a local vendor's markup qualifies up to the cap, rounded down" {
  job = Job { cents: 1_000, location: :local, markup_cents: 91 }
  expect usual.split_kept(job, 909, 0) == Split { qualifying: 90, excluded: 1 }
  expect usual.split_kept(Job { ..job, cents: 1_001 }, 910, 0) == Split { qualifying: 91 }
  expect usual.split_kept(job, 0, 0) == Split { excluded: 91, undocumented: 909 }
}

test "markup that has already qualified comes off the cap" {
  job = Job { cents: 1_100, location: :local, markup_cents: 100 }
  expect usual.split_kept(job, 1_000, 30) == Split { qualifying: 70, excluded: 30 }
  expect usual.split_kept(job, 1_000, each(100, 101)) == Split { excluded: 100 }
}

test "a local vendor's unexplained spending qualifies up to the allowance" {
  job = Job { cents: 1_050, location: :local, own_work_cents: 1_000 }
  expect usual.split_kept(job, 0, 0) == Split { qualifying: 1_050 }
  expect usual.split_kept(job, 30, 0) == Split { qualifying: 1_020 }
  expect usual.split_kept(Job { ..job, cents: 1_051 }, 0, 0)
    == Split { qualifying: 1_050, undocumented: 1 }
}

test "with no paperwork, everything is undocumented" {
  job = Job { cents: 1_000, location: each(Location.all) }
  expect usual.split_kept(job, 0, 0) == Split { undocumented: 1_000 }
}

test "own work over a limit is excluded, and earns no allowance" {
  job = Job { cents: 2_000, location: :local, own_work_cents: 1_000 }
  expect usual.split_kept(job, 0, 0, ruling: :limit(200))
    == Split { qualifying: 210, excluded: 800, undocumented: 990 }
  expect usual.split_kept(job, 0, 0, ruling: :limit(0))
    == Split { excluded: 1_000, undocumented: 1_000 }
  expect usual.split_kept(job, 0, 0, ruling: :limit(each(1_000, 2_000)))
    == Split { qualifying: 1_050, undocumented: 950 }
  expect usual.split_kept(Job { ..job, location: :outside }, 0, 0, ruling: :limit(200))
    == Split { excluded: 1_000, undocumented: 1_000 }
}

test "a strike excludes all that a vendor kept, even what it hasn't explained" {
  job = Job { cents: 1_000, location: each(Location.all), own_work_cents: 300, markup_cents: 20 }
  expect usual.split_kept(job, 500, 0, struck: 500, ruling: :strike) == Split { excluded: 500 }
}

test "struck money earns no markup" {
  job = Job { cents: 1_100, location: :local, markup_cents: 100 }
  expect usual.split_kept(job, 1_000, 30, struck: 400) == Split { qualifying: 30, excluded: 70 }
}
