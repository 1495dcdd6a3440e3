// The days that she's away, and can change no battery.
import json { Json }
import time { Date, epoch_day }
import ./stated

pub const longest_trip = 365

// She's away on both of these days.
pub data Trip { first: Date, last: Date }
  where 0 <= last.day_number() - first.day_number() < longest_trip

pub Trip is Json

pub type TripError = ends_before_it_begins | is_over | is_too_long

pub fn new_trip(first: Date, last: Date, today: Date) -> Trip {
  spec length = epoch_day(last) - epoch_day(first) + 1
  claim succeeds
    == (1 <= length <= stated.longest_trip_days() and epoch_day(last) >= epoch_day(today))
  claim if succeeds { result.first == first and result.last == last }

  days = last.day_number() - first.day_number() + 1
  if days < 1 { fail TripError.ends_before_it_begins }
  if last.day_number() < today.day_number() { fail TripError.is_over }
  if days > longest_trip { fail TripError.is_too_long }
  Trip { first, last }
}

// Whether she's away `day` days after `start`.
pub spec fn is_away(trips: Set<Trip>, start: Date, day: Int) -> Bool {
  any trip in trips {
    epoch_day(trip.first) <= epoch_day(start) + day <= epoch_day(trip.last)
  }
}

// An unbroken run of days away, between her last day at home and her first day back.
pub data Absence { eve: Int, back: Int }

pub fn Absence.covers(self, day: Int) -> Bool { @eve < day < @back }

pub fn Absence.has_begun(self) -> Bool { @eve < 0 }

// Trips that overlap or touch are one absence. Its days are counted from `start`.
pub fn absences_of(trips: Set<Trip>, start: Date) -> List<Absence> {
  claim are_in_order(result)
  claim every day: Int { is_away(trips, start, day) == is_covered(result, day) }

  each_trip = trips.keys().map(it => Absence {
    eve: it.first.day_number() - start.day_number() - 1,
    back: it.last.day_number() - start.day_number() + 1,
  })

  join(each_trip.sorted_by(it => it.eve))
}

fn join(sorted: [Absence]) -> List<Absence> {
  proved require every k, it in sorted {
    it.eve + 1 < it.back and every earlier in sorted[..k] { earlier.eve <= it.eve }
  }

  claim are_in_order(result)
  claim every day: Int { is_covered(result, day) == is_covered(sorted, day) }

  var joined = List<Absence>()
  for k, next in sorted {
    invariant every it in joined {
      every later in sorted[k..] { it.eve <= later.eve }
    }

    // Joining neither loses a day away nor adds one.
    invariant every day: Int { is_covered(joined, day) == is_covered(sorted[..k], day) }

    if joined.last() is some(last) and next.eve < last.back {
      joined[joined.size - 1].back = max(last.back, next.back)
    } else {
      joined.push(next)
    }
  }

  joined
}

pub spec fn is_covered(absences: [Absence], day: Int) -> Bool {
  any it in absences { it.eve < day < it.back }
}

// Each has a day away, and she's at home for at least a day between any two.
pub spec fn are_in_order(absences: [Absence]) -> Bool {
  every k, it in absences {
    it.eve + 1 < it.back and every earlier in absences[..k] { earlier.back <= it.eve }
  }
}
