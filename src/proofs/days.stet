// Why two books that only differ on held days are the same once they're corrected.
//
// A day that isn't held has the same check readings in both, and so the same turn and stretch.

part of days

// Returns the observations or the check readings of the days that aren't held.
pub spec fn unheld(booked: [Observation], days: Days) -> [Observation] {
  booked.filter(seen => not is_held(seen, days))
}

pub proof fn held_days_leave_no_trace(one: FieldBook, other: FieldBook) {
  require one.is_well_formed(), other.is_well_formed(), one.markers == other.markers
  claim if judge_all(one) returns a
      and judge_all(other) returns b
      and apply(one, a) returns first
      and apply(other, b) returns second {
    if unheld(one.observations, a) == unheld(other.observations, b)
        and unheld(one.check_readings, a) == unheld(other.check_readings, b) {
      first.observations == second.observations
    }
  }

  if judge_all(one) returns a
      and judge_all(other) returns b
      and apply(one, a) returns first
      and apply(other, b) returns second {
    left = unheld(one.observations, a)
    if left == unheld(other.observations, b)
        and unheld(one.check_readings, a) == unheld(other.check_readings, b) {
      prove every i in 0..left.size { first.observations[i] == second.observations[i] } by {
        prove not is_held(left[i], a) and not is_held(left[i], b)
        keeps_own_readings(one.check_readings, a, left[i])
        keeps_own_readings(other.check_readings, b, left[i])
        used_alike(first.observations[i], second.observations[i], left[i], a, b)
      }
    }
  }
}

proof fn keeps_own_readings(readings: [CheckReading], days: Days, seen: Observation) {
  require not is_held(seen, days)
  claim unheld(readings, days).filter(reading => reading.day == seen.day)
    == readings.filter(reading => reading.day == seen.day)
}

proof fn used_alike(first: Observation, second: Observation, seen: Observation, a: Days, b: Days) {
  require is_used_as(first, seen, a), is_used_as(second, seen, b)
  require a.get(seen.day)?.fit?.turn_seconds == b.get(seen.day)?.fit?.turn_seconds
  require a.get(seen.day)?.fit?.stretch_ppm == b.get(seen.day)?.fit?.stretch_ppm
  claim first == second
}

pub proof fn applying_twice_changes_nothing(given: FieldBook) {
  require given.is_well_formed()
  claim if apply(given, judge_all(given)) returns undated {
    if apply(undated, judge_all(undated)) returns again { again == undated }
  }

  if apply(given, judge_all(given)) returns undated and judge_all(undated) returns no_days {
    prove every seen in undated.observations { seen.day == 0 }
    filter_all(undated.observations, seen => not is_held(seen, no_days))
  }
}
