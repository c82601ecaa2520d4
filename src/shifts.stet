// How far a job can be moved. A *shift* is how many minutes later a job's runs start, and none goes
// beyond a week either way, whatever the job's allowance, since shifts are meant to be small.
import ./calendar { minutes_per_day }
import ./jobs { Allowance }

pub const farthest_shift = 7 * minutes_per_day

pub type Shift = Int where -farthest_shift <= it <= farthest_shift

// How many minutes a shift can take a job in some direction.
pub type Reach = Int where 0 <= it <= farthest_shift

// As much of an allowance as a shift can use.
pub data Leeway { earlier: Reach, later: Reach }

pub fn Leeway.new(allowance: Allowance) -> Leeway {
  :movable(earlier, later) = allowance else return Leeway { earlier: 0, later: 0 }
  Leeway { earlier: min(earlier, farthest_shift), later: min(later, farthest_shift) }
}

// Returns how far it reaches in the direction that goes further.
pub fn Leeway.reach(self) -> Reach { max(@earlier, @later) }

expect Leeway(:pinned).reach() == 0
expect Leeway(:movable(5, 9 * 1440)) == Leeway { earlier: 5, later: 7 * 1440 }
