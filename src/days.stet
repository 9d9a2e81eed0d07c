// Works out how far out each day's compass and tape were, from its check readings, and corrects its
// observations or holds them.

part proofs/days

import math
import vectors { vec2 }
import ./book { Bearing, CheckReading, FieldBook, Observation, Tolerance }
import ./grid { Corner }
import ./lines { Offset }
import ./problem { Problem }

// A day has the first of these that applies. Unless it's accepted, its observations are held.
pub type DayStatus =
  | too_few_readings    // It has under two check readings.
  | readings_too_short  // Under two of its check readings are booked at 50 m or more.
  | readings_disagree   // A gap exceeds the tolerance for that reading's booked distance.
  | tape_over_limit     // Its stretch, either way, exceeds the tape limit.
  | accepted

// What brings a day's check readings closest to their markers.
pub data DayFit {
  turn_seconds: Int,    // Clockwise, above -180 degrees and up to 180.
  stretch_ppm: Int,     // In parts per million. It's negative if the tape read too much.
  largest_gap_mm: Int,  // The furthest that a corrected check reading ends from its marker.
}

pub data Day {
  id: Int,
  status: DayStatus,
  readings: Int,  // How many check readings it has.
  fit: DayFit?,   // Only a day with two or more has this.
}

// The days by their numbers.
pub type Days = Map<Int, Day>

const half_turn = 180 * 3600  // In seconds.
const million = 1_000_000

// Over a shorter check reading, an error that's within the tolerance looks like a bad tape.
const long_reading_mm = 50_000

pub spec fn is_mentioned(id: Int, book: FieldBook) -> Bool {
  id != 0
    and ((any seen in book.observations { seen.day == id })
      or any reading in book.check_readings { reading.day == id })
}

// Whether a day has the count, the largest gap and the status that its turn and stretch give it.
spec fn Day.is_judged_by(
  self,
  own: [CheckReading],
  markers: Map<Int, Corner>,
  tolerance: Tolerance,
  tape_limit_ppm: Int,
) -> Bool {
  opaque
  if @readings != own.size { return false }
  fit = @fit else return own.size < 2 and @status is :too_few_readings
  (turn, stretch) = (fit.turn_seconds, fit.stretch_ppm)
  disagree = any reading in own {
    (gap_of(reading, turn, stretch, markers) - tolerance.base_mm) * tolerance.ratio
      > reading.distance_mm
  }

  are_long = has_two_long(own)
  own.size >= 2
    and (every reading in own {
      gap_of(reading, turn, stretch, markers) <= fit.largest_gap_mm
    })
    and (any reading in own {
      gap_of(reading, turn, stretch, markers) == fit.largest_gap_mm
    })
    and match @status {
      :too_few_readings => false
      :readings_too_short => not are_long
      :readings_disagree => are_long and disagree
      :tape_over_limit => are_long and not disagree and fit.stretch_ppm.abs() > tape_limit_ppm
      :accepted => are_long and not disagree and fit.stretch_ppm.abs() <= tape_limit_ppm
    }
}

// The limit is that of NOTES.md, and is written out so that a slip in the constant shows.
pub spec fn has_two_long(readings: [CheckReading]) -> Bool {
  readings.count(reading => reading.distance_mm >= 50_000) >= 2
}

// Judges each day that a valid book mentions, in order of number.
pub fn judge_all(book: FieldBook) -> Days {
  proved require book.is_well_formed()
  claim are_usable(result)
  claim every id: Int { result.has(id) == is_mentioned(id, book) }
  claim every id, day in result {
    own = book.check_readings.filter(reading => reading.day == id)
    day.id == id
      and day.is_judged_by(own, book.markers_by_id(), book.tolerance, book.tape_limit_ppm)
  }

  claim every id, day in result {
    if day.fit is some(fit) {
      own = book.check_readings.filter(reading => reading.day == id)
      (fit.turn_seconds, fit.stretch_ppm) == best_fit(own, book.markers_by_id())
    }
  }

  markers = book.markers_by_id()
  by_day = book.check_readings.group_by(reading => reading.day)
  Map.of(mentioned_in(book), id => {
    own: [CheckReading] = by_day.get(id) else []
    prove own == book.check_readings.filter(reading => reading.day == id)
    (id, judge(id, own, markers, book.tolerance, book.tape_limit_ppm))
  })
}

fn mentioned_in(book: FieldBook) -> List<Int> {
  claim every id: Int { result.has(id) == is_mentioned(id, book) }

  ids = book.observations.map(seen => seen.day) + book.check_readings.map(reading => reading.day)
  Set.of(ids.filter(id => id != 0)).keys().sorted()
}

fn judge(
  id: Int,
  readings: [CheckReading],
  markers: Map<Int, Corner>,
  tolerance: Tolerance,
  tape_limit_ppm: Int,
) -> Day {
  proved require tolerance.ratio >= 1, every reading in readings { reading.distance_mm >= 1 }
  claim result.id == id and result.is_judged_by(readings, markers, tolerance, tape_limit_ppm)
  claim if result.fit is some(found) {
    (found.turn_seconds, found.stretch_ppm) == best_fit(readings, markers)
  }

  claim if result.status is :accepted {
    result.fit is some(found) and found.stretch_ppm.abs() <= tape_limit_ppm
  }

  if readings.size < 2 {
    return Day { id, status: :too_few_readings, readings: readings.size, fit: none }
  }

  (turn_seconds, stretch_ppm) = best_fit(readings, markers)
  gaps = readings.map(reading => gap_of(reading, turn_seconds, stretch_ppm, markers))
  largest_gap_mm = gaps.max() else panic("there are two or more")
  all_agree = every i, reading in readings { gaps[i] <= tolerance.allowed_mm(reading.distance_mm) }
  long_count = readings.count(reading => reading.distance_mm >= long_reading_mm)

  status: DayStatus = if long_count < 2 {
    :readings_too_short
  } else if not all_agree {
    :readings_disagree
  } else if stretch_ppm.abs() > tape_limit_ppm {
    :tape_over_limit
  } else {
    :accepted
  }

  fit = DayFit { turn_seconds, stretch_ppm, largest_gap_mm }
  Day { id, status, readings: readings.size, fit }
}

// Returns the turn and the stretch that leave the least sum of squared gaps.
fn best_fit(readings: [CheckReading], markers: Map<Int, Corner>) -> (Int, Int) {
  pairs = readings.map(reading => (lines.observed_offset(reading), true_offset(reading, markers)))

  // Each reading pulls toward its own turn, by its length times the true one. The sums are exact,
  // so that the order of the readings makes no difference.
  pull = vec2(
    math.exact_sum(pairs.map(((booked, truth)) => truth.dot(booked))),
    math.exact_sum(pairs.map(((booked, truth)) => truth.cross(booked))),
  )

  weight = math.exact_sum(readings.map(reading => F64(reading.distance_mm).powi(2)))
  stretch = (pull.length() - weight) * F64(million) / weight
  stretch_ppm = stretch.round().to_int() else panic("at most, 1 mm is stretched across the grid")

  // If the pulls cancel, all turns fit equally, and what rounding left of them mustn't choose one.
  full_pull = math.exact_sum(pairs.map(((booked, truth)) => truth.length() * booked.length()))
  if pull.length() <= 8.0 * F64.epsilon() * full_pull { return (0, stretch_ppm) }

  turn = lines.nearest_second(pull.y.atan2(pull.x))
  (if turn == -half_turn { half_turn } else { turn }, stretch_ppm)
}

fn true_offset(reading: CheckReading, markers: Map<Int, Corner>) -> Offset {
  lines.offset_between(markers[reading.from], markers[reading.to])
}

// Returns how far a reading ends from its marker, once it's corrected.
fn gap_of(reading: CheckReading, turn: Int, stretch: Int, markers: Map<Int, Corner>) -> Int {
  offset = lines.observed_offset(corrected(reading, turn, stretch))
  lines.nearest_mm((offset - true_offset(reading, markers)).length())
}

// Returns a reading as a true compass and tape would have given it, which then needs no day.
fn corrected(seen: Observation, turn_seconds: Int, stretch_ppm: Int) -> Observation {
  claim is_corrected(result, seen, turn_seconds, stretch_ppm)

  seconds = (seen.bearing.in_seconds() + turn_seconds).floor_mod(2 * half_turn)
  bearing = Bearing { degrees: seconds / 3600, minutes: seconds / 60 % 60, seconds: seconds % 60 }
  distance_mm =
    Int((i128(seen.distance_mm) * (million + stretch_ppm) + million / 2).floor_div(million))
  Observation { from: seen.from, to: seen.to, bearing, distance_mm }
}

// Whether the bearing is turned, and the distance stretched to the nearest millimeter with a half
// rounded up.
spec fn is_corrected(used: Observation, seen: Observation, turn: Int, stretch: Int) -> Bool {
  (new, booked) = (used.bearing, seen.bearing)
  turned = ((new.degrees - booked.degrees) * 60 + new.minutes - booked.minutes) * 60
    + new.seconds
    - booked.seconds
  (used.from == seen.from and used.to == seen.to and used.day == 0)
    and (0 <= new.degrees < 360 and 0 <= new.minutes < 60 and 0 <= new.seconds < 60)
    and (turned - turn) % (360 * 3600) == 0
    and -500_000
      < used.distance_mm * 1_000_000 - seen.distance_mm * (1_000_000 + stretch)
      <= 500_000
}

// Whether each accepted day has a stretch that can't shrink a line to nothing.
pub spec fn are_usable(days: Days) -> Bool {
  every _, day in days {
    if day.status is :accepted { day.fit is some(fit) and fit.stretch_ppm.abs() <= 100_000 }
  }
}

// Whether an accepted day stretches one of these to a distance that rounds to over 1,000 km.
pub spec fn overstretch(observations: [Observation], days: Days) -> Bool {
  any seen in observations {
    days.get(seen.day) is some(Day { status: :accepted, fit: some(fit), .. })
      and seen.distance_mm * (1_000_000 + fit.stretch_ppm) >= 1_000_000_000_500_000
  }
}

// Whether these are just the booked observations that aren't held, in order, each corrected by its
// own day if it has one.
pub spec fn are_used(used: [Observation], booked: [Observation], days: Days) -> Bool {
  left = booked.filter(seen => not is_held(seen, days))
  used.size == left.size and every i, seen in left { is_used_as(used[i], seen, days) }
}

spec fn is_used_as(used: Observation, seen: Observation, days: Days) -> Bool {
  fit = days.get(seen.day)?.fit else return used == seen
  is_corrected(used, seen, fit.turn_seconds, fit.stretch_ppm)
}

pub fn is_held(seen: Observation, days: Days) -> Bool {
  // The other claims share this function with the code, so it's pinned down here.
  claim result == any id, day in days { id == seen.day and day.status != :accepted }

  days.get(seen.day) is some(day) and day.status is not :accepted
}

// Returns the same book without days: its accepted observations are corrected, and its held ones
// are removed.
pub fn apply(given: FieldBook, days: Days) -> FieldBook fails Problem {
  proved require given.is_well_formed(), are_usable(days)
  claim succeeds or fails :bad_distance(_)
  claim fails == overstretch(given.observations, days)
  claim if succeeds {
    result.is_well_formed() and are_used(result.observations, given.observations, days)
  }

  claim if succeeds {
    result == FieldBook {
      ..given,
      observations: result.observations,
      check_readings: [],
      tape_limit_ppm: 0,
    }
  }

  var observations = List<Observation>()
  for index, seen in given.observations {
    // The list so far is the whole answer for the book's earlier observations.
    invariant are_used(observations, given.observations[..index], days)
    invariant not overstretch(given.observations[..index], days)
    invariant every done in observations { done.is_well_formed() }

    if is_held(seen, days) { continue }
    used = as_used(seen, days)
    if used.distance_mm > book.max_distance_mm { fail :bad_distance(index) }
    observations.push(used)
  }

  FieldBook { ..given, observations, check_readings: [], tape_limit_ppm: 0 }
}

fn as_used(seen: Observation, days: Days) -> Observation {
  fit = days.get(seen.day)?.fit else return seen
  corrected(seen, fit.turn_seconds, fit.stretch_ppm)
}
