// Ranks the places where paperwork is missing. A gap matters as much as the money in it, since the
// right paperwork could make any of that money qualify.

pub data Gap { portion_id: Int, cents: Int }

// Of two equal gaps, the older comes first.
pub spec fn Gap.is_ahead_of(self, other: Gap) -> Bool {
  @cents > other.cents or (@cents == other.cents and @portion_id < other.portion_id)
}

pub spec fn is_one_per_portion(gaps: [Gap]) -> Bool {
  every later in 0..gaps.size {
    every at in 0..later { gaps[at].portion_id != gaps[later].portion_id }
  }
}

// Only one list is a ranking of these gaps, so this says all that an auditor is shown.
pub spec fn is_ranking(shown: [Gap], gaps: [Gap], limit: Int) -> Bool {
  shown.size == min(limit, gaps.count(gap => gap.cents > 0))
    and (every gap in shown { gap.cents > 0 and gaps.has(gap) })
    and (every at in 1..shown.size { shown[at - 1].is_ahead_of(shown[at]) })
    and every gap in gaps {
      shown.has(gap) or every other in shown { other.is_ahead_of(gap) }
    }
}

// Returns at most `limit` gaps, with the largest first. Of two equal ones, the older comes first.
pub fn largest(gaps: [Gap], limit: Size) -> List<Gap> {
  claim result.size == min(limit, gaps.count(gap => gap.cents > 0))
  claim every gap in result { gap.cents > 0 and gaps.has(gap) }
  claim every at in 1..result.size { result[at - 1].cents >= result[at].cents }

  // No gap is shown twice.
  claim every gap in result {
    result.count(each => each == gap) <= gaps.count(each => each == gap)
  }

  // No gap is left out in favor of a smaller one.
  claim every gap in gaps {
    result.has(gap) or every shown in result { shown.cents >= gap.cents }
  }

  claim if is_one_per_portion(gaps) { is_ranking(result, gaps, limit) }

  var ranked = gaps.filter(gap => gap.cents > 0)
  ranked.sort_by(gap => (-gap.cents, gap.portion_id))
  ranked.truncate(limit)
  ranked
}
