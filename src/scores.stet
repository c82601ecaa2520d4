// How good a way of placing some linked jobs is.
import ./links { Link }
import ./strains { Strain }

// How far some jobs have moved, in minutes. The shorter distance is better, and then the later.
pub data Distance { either_way: Int = 0, earlier: Int = 0 }

pub Distance is Ordered

pub fn Distance.new(shift: Int) -> Distance {
  Distance { either_way: shift.abs(), earlier: max(-shift, 0) }
}

pub fn Distance.plus(self, other: Distance) -> Distance {
  Distance { either_way: @either_way + other.either_way, earlier: @earlier + other.earlier }
}

pub fn Distance.minus(self, other: Distance) -> Distance {
  Distance { either_way: @either_way - other.either_way, earlier: @earlier - other.earlier }
}

// Less is better, and each part only settles ties in those above it. None is negative in a job's
// score, so a sum can only get worse as more jobs are added to it. What a move adds may be
// negative.
pub data Score {
  early: Int = 0,  // Minutes too early.
  strain: Strain = Strain {},
  moved: Distance = Distance {},
}

pub fn Score.plus(self, other: Score) -> Score {
  Score {
    early: @early + other.early,
    strain: @strain.plus(other.strain),
    moved: @moved.plus(other.moved),
  }
}

// `handicap` is added to its minutes too early.
pub fn Score.beats(self, other: Score, handicap: Int = 0) -> Bool {
  if @early + handicap != other.early { return @early + handicap < other.early }
  (@strain.compare(other.strain), @moved) < (0, other.moved)
}

// A shift that a job could take.
pub data Place { shift: Int, score: Score }

// For each of a job's `shifts`, returns the best score that the link's other job could reply with
// from its `places`, with the link's minutes too early added. Both lists have to be in order.
pub fn best_replies(link: Link, job: Size, shifts: [Int], places: [Place]) -> List<Score?> {
  var replies: List<Score?> = List.filled_by(shifts.size, _ => none)
  fill_replies(edit replies, link, job, shifts, places)
  replies
}

// Each minute of lag cures no more than the one before it, so a later shift never has an earlier
// best reply. The reply to the middle shift therefore divides the places between the two halves.
fn fill_replies(edit replies: [Score?], link: Link, job: Size, shifts: [Int], places: [Place]) {
  if shifts.is_empty() or places.is_empty() { return }
  middle = shifts.size / 2
  shift = shifts[middle]
  (earliest, latest) = link.range_of_other(job, shift)
  from = places.partition_point(place => place.shift < earliest)
  to = places.partition_point(place => place.shift <= latest)
  var best = from, best_early = 0
  for at in from..to {
    lag = if job == link.job { shift - places[at].shift } else { places[at].shift - shift }
    early = link.early_at_lag(lag) else panic("the place is in range")
    if at == from or places[at].score.beats(places[best].score, early - best_early) {
      (best, best_early) = (at, early)
    }
  }

  if from < to {
    replies[middle] = places[best].score.plus(Score { early: best_early })
  }

  fill_replies(edit replies[..middle], link, job, shifts[..middle], places.first_items(best + 1))
  fill_replies(edit replies[middle + 1..], link, job, shifts[middle + 1..], places[best..])
}
