// The commission's rules, as they apply at one level of a chain of subcontractors.
import json { Json }
import sql { Row }
import ./money { BasisPoints, Cents, Split, share_of }

// Whether a vendor is in the region. The commission decides that, and never the vendor.
pub type Location = local | outside
pub Location is Json
pub Location is Row

pub data Rules is Json, Row {
  // How much markup qualifies in a branch, as a share of what its top vendor paid its suppliers.
  markup_cap_bps: BasisPoints,
  // How much of a local vendor's unexplained spending qualifies, as a share of its own work.
  undocumented_allowance_bps: BasisPoints,
}

// The money that a vendor was paid for one job, and what it has stated about the part that it kept.
pub data Job is Row {
  cents: Cents,
  location: Location,
  own_work_cents: Cents = 0,
  markup_cents: Cents = 0,
}

// What an auditor has ruled on a job. A limit is on the vendor's own work.
pub type Ruling = limit(Cents) | strike

// The part of a vendor's markup that qualifies. `cap_used` is the markup that has already qualified
// under the same cap, and `struck` is the part of `passed_on` that's struck further down.
pub fn Rules.allowed_markup(
  self,
  job: Job,
  passed_on: Cents,
  cap_used: Cents,
  struck: Cents,
  ruling: Ruling?,
) -> Cents {
  require struck <= passed_on

  if job.location == :outside or ruling is some(:strike) { return 0 }
  min(job.markup_cents, max(share_of(passed_on - struck, @markup_cap_bps) - cap_used, 0))
}

// Splits the money that stopped at this vendor. What it passed on is judged at its suppliers.
pub fn Rules.split_kept(
  self,
  job: Job,
  passed_on: Cents,
  cap_used: Cents,
  struck: Cents = 0,
  ruling: Ruling? = none,
) -> Split {
  require job.own_work_cents + job.markup_cents + passed_on <= job.cents, struck <= passed_on

  claim result.total() == job.cents - passed_on

  // A strike excludes all of it.
  claim if ruling is some(:strike) { result.qualifying == 0 and result.undocumented == 0 }

  // Nothing that an outside vendor keeps ever qualifies, and a limit changes nothing there.
  claim if job.location == :outside and ruling is not some(:strike) {
    result.qualifying == 0 and result.excluded == job.own_work_cents + job.markup_cents
  }

  // A local vendor only loses own work that's over its limit, and markup that's over what's left of
  // the cap.
  claim if job.location == :local and ruling is not some(:strike) {
    cap_left = max((passed_on - struck) * @markup_cap_bps / 10_000 - cap_used, 0)
    result.qualifying >= job.own_work_cents - job.work_over(ruling)
      and result.excluded == job.work_over(ruling) + max(job.markup_cents - cap_left, 0)
  }

  // The allowance comes off what a local vendor hasn't explained, and the rest is undocumented.
  claim if job.location == :local and ruling is not some(:strike) {
    result.undocumented == max(
      job.cents
        - passed_on
        - job.own_work_cents
        - job.markup_cents
        - (job.own_work_cents - job.work_over(ruling)) * @undocumented_allowance_bps / 10_000,
      0,
    )
  }

  // A local front, which does none of the work, earns no more than the cap on what it passes on.
  claim if job.own_work_cents == 0 {
    result.qualifying * 10_000 <= (passed_on - struck) * @markup_cap_bps
  }

  // A vendor that has stated nothing earns nothing.
  claim if job.own_work_cents == 0 and job.markup_cents == 0 { result.qualifying == 0 }

  allowed_work = match ruling {
    none => job.own_work_cents
    some(:limit(cents)) => min(job.own_work_cents, cents)
    some(:strike) => return Split { excluded: job.cents - passed_on }
  }

  unexplained = job.cents - passed_on - job.own_work_cents - job.markup_cents
  match job.location {
    :outside => Split { excluded: job.own_work_cents + job.markup_cents, undocumented: unexplained }
    :local => {
      markup = @allowed_markup(job, passed_on, cap_used, struck, ruling)
      tolerated = min(unexplained, share_of(allowed_work, @undocumented_allowance_bps))
      Split {
        qualifying: allowed_work + markup + tolerated,
        excluded: job.own_work_cents - allowed_work + job.markup_cents - markup,
        undocumented: unexplained - tolerated,
      }
    }
  }
}

// The stated own work that's above a limit.
pub spec fn Job.work_over(self, ruling: Ruling?) -> Int {
  if ruling is some(:limit(cents)) { max(@own_work_cents - cents, 0) } else { 0 }
}
