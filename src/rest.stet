// Finds too little rest between an officer's duties.
import ./duty { Duty }

pub data ShortRest { earlier: Duty, later: Duty }

// This is negative if the duties overlap.
pub fn ShortRest.length(self) -> Duration { @later.starts - @earlier.ends }

// Give this one officer's duties, in order. It leaves out a rest that was over by `now`, since that
// may have been right by an older minimum, and nothing can mend it.
pub fn short_rests(duties: [Duty], minimum: Duration, now: Moment) -> List<ShortRest> {
  // Nothing is missed, even between duties that aren't next to each other.
  claim result.is_empty() == every j in 0..duties.size { is_rested(duties, j, minimum, now) }

  // There are no false alarms.
  claim every found in result {
    found.later.starts - found.earlier.ends < minimum
      and duties.has(found.earlier)
      and duties.has(found.later)
  }

  var found = List<ShortRest>(), last_to_end = 0
  for j, later in duties {
    invariant every i in 0..j { duties[i].ends <= duties[last_to_end].ends }
    invariant last_to_end == 0 or 0 <= last_to_end < j
    invariant found.is_empty() == every i in 0..j { is_rested(duties, i, minimum, now) }

    if j > 0 and later.starts > now and later.starts - duties[last_to_end].ends < minimum {
      found.push(ShortRest { earlier: duties[last_to_end], later })
    }

    if later.ends > duties[last_to_end].ends { last_to_end = j }
  }

  found
}

spec fn is_rested(duties: [Duty], j: Int, minimum: Duration, now: Moment) -> Bool {
  require 0 <= j < duties.size

  duties[j].starts <= now or every i in 0..j { duties[j].starts - duties[i].ends >= minimum }
}
