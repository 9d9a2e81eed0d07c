// Checks the days of generated surveys against plain models.

import random
import ../survey { Report, close }
import ../src/book { CheckReading, FieldBook, Observation }
import ../src/days { DayFit }
import ../src/lines
import ../src/samples { over_five_days, ramble, turned, whole, with_traverses }
import ./reports { no_records }

// Some check readings are lost or wrong, and some tapes are over the limit.
fn close_dated_ramble(edit rng: random.Rng) -> (FieldBook, Report) {
  var book = over_five_days(with_traverses(ramble(edit rng), edit rng), edit rng)
  book.check_readings.retain(_ => rng.below(5) > 0)
  for edit reading in book.check_readings {
    if rng.below(10) == 0 { reading.distance_mm += rng.between(-400, 400) }
  }

  book.tape_limit_ppm = rng.between(300, 700)
  (book, close(book, no_records))
}

fn Report.holds(self, id: Int) -> Bool {
  @days.any(day => day.id == id and day.status is not :accepted)
}

fn corrected(seen: Observation, fit: DayFit) -> Observation {
  distance_mm = whole(F64(seen.distance_mm * (1_000_000 + fit.stretch_ppm)) / 1e6)
  Observation { ..turned(seen, fit.turn_seconds), distance_mm, day: 0 }
}

// How far a reading ends from its marker, after a turn and a stretch that needn't be whole.
fn gap(reading: CheckReading, book: FieldBook, seconds: F64 = 0.0, ppm: F64 = 0.0) -> F64 {
  markers = book.markers_by_id()
  (from, to) = (markers[reading.from], markers[reading.to])
  angle = ((F64(reading.bearing.in_seconds()) + seconds) / 3600.0).to_radians()
  length = F64(reading.distance_mm) * (1.0 + ppm / 1e6)
  east = F64(from.east_mm - to.east_mm) + length * angle.sin()
  east.hypot(F64(from.north_mm - to.north_mm) + length * angle.cos())
}

// Returns where a function that has one valley is lowest, within 5,000 of zero.
fn lowest(cost: fn(F64) -> F64) -> F64 {
  var low = -5000.0, high = 5000.0
  while high - low > 0.0001 {
    third = (high - low) / 3.0
    if cost(low + third) < cost(high - third) { high -= third } else { low += third }
  }

  low
}

fn squared_gaps(readings: [CheckReading], book: FieldBook, seconds: F64, ppm: F64) -> F64 {
  readings.sum(reading => gap(reading, book, seconds, ppm).powi(2))
}

test "each day has the fit that a search finds, and the status that follows" (seed: u32) {
  var rng = random.new(seed)
  (book, report) = close_dated_ramble(edit rng)
  booked = book.observations + book.check_readings
  expect report.days.map(day => day.id)
    == [1, 2, 3, 4, 5].filter(id => booked.any(seen => seen.day == id))

  for day in report.days {
    own = book.check_readings.filter(reading => reading.day == day.id)
    expect day.readings == own.size and (day.fit is none) == (own.size < 2)
    expect (day.status is :too_few_readings) == (own.size < 2)
    fit = day.fit else continue

    // The best turn is the same at any scale.
    turn = lowest(seconds => squared_gaps(own, book, seconds, 0.0))
    stretch = lowest(ppm => squared_gaps(own, book, turn, ppm))
    expect (F64(fit.turn_seconds) - turn).abs() < 0.501
    expect (F64(fit.stretch_ppm) - stretch).abs() < 0.501

    gaps = own.map(reading => whole(gap(corrected(reading, fit), book)))
    all_agree = every i, reading in own { (gaps[i] - 30) * 2000 <= reading.distance_mm }
    expect gaps.max() == fit.largest_gap_mm
    are_long = own.count(reading => reading.distance_mm > 49_999) > 1
    expect (day.status is :readings_too_short) == (not are_long)
    expect (day.status is :readings_disagree) == (are_long and not all_agree)
    expect (day.status is :accepted)
      == (are_long and all_agree and fit.stretch_ppm.abs() <= book.tape_limit_ppm)
  }
}

// Rule 12.
test "a held day's work can be changed or torn out, and no corner moves" (seed: u32) {
  var rng = random.new(seed)
  (book, report) = close_dated_ramble(edit rng)
  var other = copy book
  for edit seen in other.observations {
    if report.holds(seen.day) { seen = turned(seen, rng.between(-900, 900)) }
  }

  other.check_readings.retain(reading => not report.holds(reading.day))
  expect close(other, no_records).corners == report.corners
  other.observations.retain(seen => not report.holds(seen.day))
  expect close(other, no_records).corners == report.corners
}

// Rule 12.
test "the report is that of the book corrected by hand, but for its held lines" (seed: u32) {
  var rng = random.new(seed)
  (book, report) = close_dated_ramble(edit rng)
  var undated = FieldBook { ..book, observations: [], check_readings: [], tape_limit_ppm: 0 }
  var indexes = List<Int>()
  for index, seen in book.observations {
    if report.holds(seen.day) { continue }
    fit = report.days.first_where(day => day.id == seen.day)?.fit
    undated.observations.push(if fit is some(known) { corrected(seen, known) } else { seen })
    indexes.push(index)
  }

  expected = close(undated, no_records)
  expect report.loops == expected.loops and report.corners == expected.corners
  expect report.fields == expected.fields
  expect report.untied.map(marker => marker.id) == expected.untied.map(marker => marker.id)
  expect report.corrections.map(fix => fix.observation)
    == expected.corrections.map(fix => indexes[fix.observation])

  used = Set.of(undated.observations.map(lines.line_of))
  held = Set.of(book.observations.map(lines.line_of)).difference(used)
  expect report.remeasure.filter(item => item.reason is :held).map(item => item.line)
    == held.keys().sorted()
  expect report.remeasure.filter(item => item.reason is not :held)
    == expected.remeasure.filter(item => not held.has(item.line))
}

// Rule 14.
test "check readings can be shuffled, and booked from either end" (seed: u32) {
  var rng = random.new(seed)
  (book, report) = close_dated_ramble(edit rng)
  var check_readings = copy book.check_readings
  rng.shuffle(edit check_readings)
  for edit reading in check_readings {
    if rng.below(2) == 0 {
      reading = CheckReading { ..turned(reading, 180 * 3600), from: reading.to, to: reading.from }
    }
  }

  expect close(FieldBook { ..book, check_readings }, no_records) == report
}
