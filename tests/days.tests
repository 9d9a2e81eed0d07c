// Tries the whole library on books that give their days.

import ../survey { close }
import ../src/book { FieldBook, NamedTraverse }
import ../src/days { Day, DayFit, DayStatus }
import ../src/grid { Corner }
import ../src/samples { box, corner, dated_square, observe, read_on }
import ./reports { listed, no_records, warnings }

const true_corners: List<Corner> = [
  corner(1, 0, 0),
  corner(2, 100_000, 0),
  corner(3, 100_000, 100_000),
  corner(4, 0, 100_000),
]

// A day that has two check readings.
fn day(id: Int, status: DayStatus, turn_seconds: Int, stretch_ppm: Int, gap_mm: Int) -> Day {
  Day { id, status, readings: 2, fit: DayFit { turn_seconds, stretch_ppm, largest_gap_mm: gap_mm } }
}

// The square as a true tape measures it, with a compass that reads this many degrees too much.
fn turned_square(degrees: Int) -> FieldBook {
  var book = dated_square()
  for edit seen in book.observations {
    seen = read_on(1, seen.from, seen.to, (seen.bearing.degrees + degrees) % 360, 0, 100_000)
  }

  book
}

test "an accepted day is corrected, and each correction includes its share" {
  report = close(FieldBook { ..dated_square(), tape_limit_ppm: each(2000, 1001) }, no_records)
  expect report.days == [day(1, :accepted, -1800, 1001, 0)]
  expect report.loops.all(checked => checked.error_mm == 0) and report.loops[0].length_mm == 400_000
  expect report.corners == true_corners and report.fields[0].area_mm2 == 10_000_000_000
  expect report.corrections.map(fix => (fix.observation, fix.distance_mm, fix.bearing_seconds))
    == [0, 1, 2, 3].map(index => (index, 100, -1800))
  expect report.remeasure.is_empty() and report.untied.is_empty()
}

test "without its day, the same work is sent back" {
  var book = FieldBook { ..dated_square(), check_readings: [] }
  for edit seen in book.observations { seen.day = 0 }
  report = close(book, no_records)
  expect report.days.is_empty() and report.remeasure.count(item => item.reason is :failed_loop) == 4
}

test "an accepted day doesn't hide a blunder" {
  var book = dated_square()
  book.observations[2].distance_mm = 100_899
  report = close(book, no_records)
  expect report.days == [day(1, :accepted, -1800, 1001, 0)]
  expect report.loops[0].error_mm == 1000 and report.loops[0].allowed_mm == 230
  expect report.fields[0].status == :failed_loop
}

test "repeats from different days, or from none, are compared once they're corrected" {
  var book = dated_square()
  book.observations.extend([read_on(2, 2, 3, 359, 40, 100_050), observe(3, 4, 270, 100_000)])
  book.check_readings.extend([
    read_on(2, 1, 2, 89, 40, 100_050),
    read_on(2, 2, 1, 269, 40, 100_050),
  ])
  report = close(book, no_records)
  expect report.days == [day(1, :accepted, -1800, 1001, 0), day(2, :accepted, 1200, -500, 0)]
  repeats = report.loops.filter(checked => checked.kind is :repeated_line)
  expect repeats.map(checked => checked.error_mm) == [0, 0] and report.corners == true_corners
}

test "a held day places nothing and ties nothing, though its markers were observed" {
  report = close(FieldBook { ..dated_square(), tape_limit_ppm: 1000 }, no_records)
  expect report.days == [day(1, :tape_over_limit, -1800, 1001, 0)]
  expect report.loops.is_empty() and report.corrections.is_empty()
  expect report.corners == true_corners[..2] and report.fields[0].status == :unmeasured_side
  expect listed(report.remeasure) == [(1, 2, :held), (1, 4, :held), (2, 3, :held), (3, 4, :held)]
  expect warnings(report) == [(1, true), (2, true)]
}

test "a day is held once its check readings disagree by a millimeter too much" {
  var book = turned_square(0)
  book.check_readings = [99_921, 100_079].map(mm => read_on(1, 1, 2, 90, 0, mm))
  accepted = close(book, no_records)
  expect accepted.days == [day(1, :accepted, 0, -1, 79)] and accepted.corners == true_corners

  book.check_readings = [99_920, 100_080].map(mm => read_on(1, 1, 2, 90, 0, mm))
  book.tape_limit_ppm = each(2000, 0)
  held = close(book, no_records)
  expect held.days == [day(1, :readings_disagree, 0, -1, 80)] and held.corners == true_corners[..2]
  expect listed(held.remeasure) == [(1, 2, :held), (1, 4, :held), (2, 3, :held), (3, 4, :held)]
}

test "a line is judged without its held observations, which still count in the indexes" {
  var book = dated_square()
  book.observations =
    [read_on(2, 2, 3, 359, 40, 100_050), read_on(3, 3, 6, 45, 0, 50_000)] + book.observations
  book.check_readings.push(read_on(2, 1, 2, 89, 40, 100_050))
  report = close(book, no_records)
  expect report.days[1..] == [
    Day { id: 2, status: :too_few_readings, readings: 1, fit: none },
    Day { id: 3, status: :too_few_readings, readings: 0, fit: none },
  ]
  expect not report.loops.any(checked => checked.kind is :repeated_line)
  expect report.corners == true_corners
  expect report.corrections.map(fix => fix.observation) == [2, 3, 4, 5]
  expect listed(report.remeasure) == [(3, 6, :held)]

  book.observations.remove(1)
  finished = close(book, no_records)
  expect finished.days == report.days[..2] and finished.remeasure.is_empty()
}

test "a field or a named traverse with a held line has no loop, and that line is listed once" {
  var book = dated_square()
  book.traverses.push(NamedTraverse { id: 7, corners: [2, 3, 4, 1] })
  book.observations[2].day = 2
  book.observations.push(read_on(3, 4, 3, 90, 0, 100_000))
  report = close(book, no_records)
  expect report.loops.map(checked => checked.corners) == [[1, 2]]
  expect report.fields[0].status == :unmeasured_side
  expect listed(report.remeasure) == [(1, 4, :unchecked), (2, 3, :unchecked), (3, 4, :held)]
}

test "check readings are in no loop, and neither tie nor observe a marker" {
  var book = FieldBook { ..dated_square(), observations: [], boundaries: [] }
  book.markers.push(corner(5, 0, 200_000))
  book.check_readings = [read_on(1, 1, 2, 90, 0, 100_000), read_on(1, 1, 5, 0, 0, 200_000)]
  book.check_readings[0].bearing.seconds = 50
  report = close(book, no_records)
  expect report.days == [day(1, :accepted, -10, 0, 19)]
  expect warnings(report) == [(1, false), (2, false), (5, false)]
  expect report.loops.is_empty() and report.corrections.is_empty() and report.remeasure.is_empty()

  book.check_readings.reverse()
  expect close(book, no_records) == report
  book.check_readings[0] = read_on(1, 5, 1, 180, 0, 200_000)
  expect close(book, no_records) == report
}

test "a compass that reads backward is turned by half a turn" {
  var book = turned_square(180)
  book.check_readings = [read_on(1, 1, 2, 269, 59, 100_000), read_on(1, 1, 2, 270, 0, 100_000)]
  book.check_readings[0].bearing.seconds = 50
  book.check_readings[1].bearing.seconds = 10
  report = close(book, no_records)
  expect report.days == [day(1, :accepted, 648_000, 0, 5)] and report.corners == true_corners
}

test "an observation that's stretched beyond 1,000 km is refused by its index in the whole book" {
  var book = dated_square()
  book.observations.extend([
    read_on(2, 1, 7, 0, 0, 1_000_000_000),
    read_on(1, 1, 8, 0, 0, 999_000_001),
  ])
  expect close(book, no_records) succeeds
  book.observations[5].distance_mm += 1
  expect close(book, no_records) fails :bad_distance(5)
}

test "a malformed observation is refused though its day is held" {
  var book = dated_square()
  book.observations.push(read_on(2, 1, 7, 0, 60, 5000))
  expect close(book, no_records) fails :bad_bearing(4)
}

test "check readings on a wrong marker turn and stretch the whole day, and nothing fails" {
  var book = dated_square()
  book.markers[1] = corner(2, 100_050, 1000)
  report = close(book, no_records)
  expect report.days == [day(1, :accepted, -3862, 1552, 0)] and report.remeasure.is_empty()
  expect report.corners[3] == corner(4, -1000, 100_050)
}

// A box of 500 m by 400 m, tied to a second marker that's this far to its west. Its observations
// and its two check readings are exact, and all of day 1.
fn tied_field(tie_mm: Int) -> FieldBook {
  var book = box(500_000, 400_000)
  book.markers.push(corner(5, -tie_mm, 0))
  book.observations.push(observe(5, 1, 90, tie_mm))
  for edit seen in book.observations { seen.day = 1 }
  book.check_readings = [read_on(1, 5, 1, 90, 0, tie_mm), read_on(1, 1, 5, 270, 0, tie_mm)]
  book.tape_limit_ppm = 2000
  book
}

test "short check readings hold a sound day, and don't stretch it" {
  var book = FieldBook { ..tied_field(10_000), tape_limit_ppm: each(2000, 1000) }
  book.check_readings = [read_on(1, 5, 1, 90, 3, 9985), read_on(1, 1, 5, 270, 3, 9985)]
  report = close(book, no_records)
  expect report.fields[0].area_mm2 is none
  expect report.days == [day(1, :readings_too_short, -180, 1502, 0)]
  expect listed(report.remeasure)
    == [(1, 2, :held), (1, 4, :held), (1, 5, :held), (2, 3, :held), (3, 4, :held)]

  book.check_readings.truncate(1)
  expect close(book, no_records).days[0].status == :too_few_readings
}

test "check readings of 50 m are long enough, and a millimeter less isn't" {
  report = close(tied_field(50_000), no_records)
  expect report.days == [day(1, :accepted, 0, 0, 0)]
  expect report.fields[0].area_mm2 == 200_000_000_000
  expect close(tied_field(49_999), no_records).days == [day(1, :readings_too_short, 0, 0, 0)]
}

test "a day needs two long check readings, and its short ones are still counted" {
  var book = tied_field(10_000)
  book.markers.push(corner(6, 0, -100_000))
  book.check_readings.push(read_on(1, 1, 6, 180, 0, 100_000))
  expect close(book, no_records).days is [Day { status: :readings_too_short, readings: 3, .. }]

  book.check_readings.push(read_on(1, 6, 1, 0, 0, 100_000))
  report = close(book, no_records)
  expect report.days is [Day { status: :accepted, readings: 4, .. }]
  expect report.fields[0].area_mm2 == 200_000_000_000
}
