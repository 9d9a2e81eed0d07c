// Checks the parts of a report that aren't proved, on uneven surveys with gaps and blunders.

import random
import ../survey { Report, close }
import ../src/book { Bearing, FieldBook, Observation }
import ../src/lines { Line }
import ../src/loops { Loop }
import ../src/remeasuring { Reason, Remeasure }
import ../src/samples { over_five_days, ramble, with_traverses }
import ./reports { no_records }

fn close_ramble(seed: u32) -> (FieldBook, Report) {
  var rng = random.new(seed)
  unnamed = ramble(edit rng)
  book = each(unnamed, with_traverses(unnamed, edit rng))
  (book, close(book, no_records))
}

fn Observation.line(self) -> Line { Line.between(@from, @to) }

fn Observation.angle(self) -> F64 {
  Bearing { degrees, minutes, seconds } = @bearing
  (F64(degrees) + F64(minutes) / 60.0 + F64(seconds) / 3600.0).to_radians()
}

// Returns how far east and north the report puts the end of a line from its start.
fn Report.offset_along(self, seen: Observation) -> (F64, F64) {
  corners = Map.of(@corners, corner => (corner.id, corner))
  (from, to) = (corners[seen.from], corners[seen.to])
  (F64(to.east_mm - from.east_mm), F64(to.north_mm - from.north_mm))
}

test "a corrected observation agrees with the corners, to its last digit" (seed: u32) {
  var rng = random.new(seed)
  (undated, _) = close_ramble(seed)
  book = each(undated, over_five_days(undated, edit rng))
  report = close(book, no_records)
  for fix in report.corrections {
    seen = book.observations[fix.observation]
    (east, north) = report.offset_along(seen)
    expect (F64(seen.distance_mm) * seen.angle().sin() + F64(fix.east_mm) - east).abs() < 0.501
    expect (F64(seen.distance_mm) * seen.angle().cos() + F64(fix.north_mm) - north).abs() < 0.501
    expect (F64(seen.distance_mm + fix.distance_mm) - east.hypot(north)).abs() < 0.501

    miss = seen.angle() + (F64(fix.bearing_seconds) / 3600.0).to_radians() - east.atan2(north)
    expect miss.sin().atan2(miss.cos()).to_degrees().abs() * 3600.0 < 0.501
  }
}

// Rule 5. Rounding a corner and its neighbor can change a correction by 1 mm, and rounding the
// correction by half of one more.
test "at each corner but a marker, the corrections for each meter of line cancel" (seed: u32) {
  (book, report) = close_ramble(seed)
  for corner in report.corners.filter(placed => not book.markers.has(placed)) {
    var east = 0.0, north = 0.0, weight = 0.0
    for fix in report.corrections {
      seen = book.observations[fix.observation]
      if seen.from != corner.id and seen.to != corner.id { continue }
      share = (if seen.to == corner.id { 1.0 } else { -1.0 }) / F64(seen.distance_mm)
      east += F64(fix.east_mm) * share
      north += F64(fix.north_mm) * share
      weight += share.abs()
    }

    expect max(east.abs(), north.abs()) <= 1.5 * weight
  }
}

fn Loop.passes(self, line: Line) -> Bool {
  any i in 1..@corners.size { Line.between(@corners[i - 1], @corners[i]) == line }
}

test "the lines to measure again agree with the loops, and the likeliest are first" (seed: u32) {
  (book, report) = close_ramble(seed)
  observed = Set.of(book.observations.map(seen => seen.line()))
  sides = Set.of(book.boundaries.flat_map(boundary => lines.along(boundary.walk())))
  legs = Set.of(book.traverses.flat_map(traverse => lines.along(traverse.corners)))

  var expected = List<Remeasure>()
  for line in observed.union(sides).union(legs) {
    failed_loops = report.loops.count(checked => not checked.is_accepted and checked.passes(line))
    accepted_loops = report.loops.count(checked => checked.is_accepted and checked.passes(line))
    if failed_loops == 0 and accepted_loops > 0 { continue }
    reason: Reason = if failed_loops > 0 {
      :failed_loop
    } else if observed.has(line) {
      :unchecked
    } else {
      :unmeasured
    }

    expected.push(Remeasure { line, reason, failed_loops, accepted_loops })
  }

  expect report.remeasure
    == expected.sorted_by(item => (-item.failed_loops, item.accepted_loops, item.line))
}

// Whether these lines lead from one end of another to its other end. All markers count as joined.
fn bypass(line: Line, others: [Line], book: FieldBook) -> Bool {
  markers = book.markers.map(marker => marker.id)
  var reached = Set.of([line.from])
  loop {
    size_before = reached.size
    if markers.any(id => reached.has(id)) { reached.extend(markers) }
    for other in others {
      if reached.has(other.from) or reached.has(other.to) { reached.extend([other.from, other.to]) }
    }

    if reached.size == size_before { return reached.has(line.to) }
  }
}

test "a line is only left unchecked if the kept lines give no way to check it" (seed: u32) {
  (book, report) = close_ramble(seed)
  sent_back = report.remeasure.filter(item => item.reason is :failed_loop).map(item => item.line)
  kept = book.observations.map(seen => seen.line()).filter(line => not sent_back.has(line))
  for item in report.remeasure.filter(listed => listed.reason is :unchecked) {
    expect kept.count(line => line == item.line) == 1
    expect not bypass(item.line, kept.filter(line => line != item.line), book)
  }
}
