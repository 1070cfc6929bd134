// Ranks the places where paperwork is missing. A gap matters as much as the money in it, since the
// right paperwork could make any of that money qualify.

pub data Gap { portion_id: Int, cents: Int }

// Returns at most `limit` gaps, with the largest first. Of two equal ones, the older comes first.
pub fn largest(gaps: [Gap], limit: Size) -> List<Gap> {
  claim result.size == min(limit, gaps.count(gap => gap.cents > 0))
  claim every gap in result { gap.cents > 0 and gaps.has(gap) }
  claim every at in 1..result.size { result[at - 1].cents >= result[at].cents }

  // No gap is shown twice.
  claim every gap in result {
    result.count(each => each == gap) <= gaps.count(each => each == gap)
  }

  // No gap is left out in favor of a smaller one.
  claim every gap in gaps {
    result.has(gap) or every shown in result { shown.cents >= gap.cents }
  }

  var ranked = gaps.filter(gap => gap.cents > 0)
  ranked.sort_by(gap => (-gap.cents, gap.portion_id))
  ranked.truncate(limit)
  ranked
}
