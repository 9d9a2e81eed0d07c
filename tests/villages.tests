// Tries the whole library on generated villages, whose true corners are known.

import random
import ../survey { close }
import ../src/book { Bearing, Boundary, FieldBook, Observation, Tolerance }
import ../src/grid { Corner }
import ../src/lines { Line }
import ../src/samples { over_five_days, read_on, sight }
import ./reports { no_records }

// There are this many corners along each side of a village. A corner's number is its index.
const side = 5

data Village { truth: List<Corner>, book: FieldBook }

// Sixteen uneven fields, each walked by itself, so that a shared side is measured twice.
fn village(edit rng: random.Rng) -> Village {
  truth = List.filled_by(side * side, id => Corner {
    id,
    east_mm: 400_000_000 + id % side * 80_000 + rng.below(25_000),
    north_mm: 2_000_000_000 + id / side * 60_000 + rng.below(20_000),
  })

  boundaries = List.filled_by((side - 1) * (side - 1), field => {
    first = field + field / (side - 1)
    Boundary { field, corners: [first, first + 1, first + side + 1, first + side] }
  })

  var observations = List<Observation>()
  for boundary in boundaries {
    for i, from in boundary.corners {
      observations.push(sight(truth[from], truth[boundary.corners[(i + 1) % 4]], edit rng))
    }
  }

  markers = rng.sample(truth, 1 + rng.below(4))
  tolerance = Tolerance { base_mm: 30, ratio: 2000 }
  Village { truth, book: FieldBook { markers, observations, boundaries, tolerance } }
}

// A plain model of the adjustment: each free corner is moved again and again to the mean of where
// its observations put it, with short lines counting for more.
fn relaxed(sample: Village) -> List<(F64, F64)> {
  var at = sample.truth.map(corner => (F64(corner.east_mm), F64(corner.north_mm)))
  for _ in 0..400 {
    for id in 0..at.size {
      if sample.book.markers.any(marker => marker.id == id) { continue }
      var east = 0.0, north = 0.0, weight = 0.0
      for seen in sample.book.observations {
        if seen.from != id and seen.to != id { continue }
        (other, sign) = if seen.to == id { (seen.from, 1.0) } else { (seen.to, -1.0) }
        Bearing { degrees, minutes, seconds } = seen.bearing
        angle = (F64(degrees) + F64(minutes) / 60.0 + F64(seconds) / 3600.0).to_radians()
        length = F64(seen.distance_mm)
        east += (at[other].0 + sign * length * angle.sin()) / length
        north += (at[other].1 + sign * length * angle.cos()) / length
        weight += 1.0 / length
      }

      at[id] = (east / weight, north / weight)
    }
  }

  at
}

test "a careful survey agrees with the plain model, and is near the truth" (seed: u32) {
  var rng = random.new(seed)
  sample = village(edit rng)
  report = close(sample.book, no_records)
  expect report.remeasure.is_empty() and report.fields.all(field => field.status is :adjusted)
  expect report.corrections.size == sample.book.observations.size
  for id, (east, north) in relaxed(sample) {
    (placed, truth) = (report.corners[id], sample.truth[id])
    expect (F64(placed.east_mm) - east).abs() < 0.6 and (F64(placed.north_mm) - north).abs() < 0.6
    expect (placed.east_mm - truth.east_mm).abs() + (placed.north_mm - truth.north_mm).abs() < 60
  }
}

test "a careful survey over five days, with poor instruments, gets every area" (seed: u32) {
  var rng = random.new(seed)
  sample = village(edit rng)
  markers = [0, 4, 20, 24].map(id => sample.truth[id])
  report = close(over_five_days(FieldBook { ..sample.book, markers }, edit rng), no_records)
  expect report.remeasure.is_empty() and report.fields.all(field => field.status is :adjusted)
  for id, truth in sample.truth {
    placed = report.corners[id]
    expect (placed.east_mm - truth.east_mm).abs() + (placed.north_mm - truth.north_mm).abs() < 60
  }
}

test "a blunder is sent back, and its size makes no difference to any corner" (seed: u32) {
  var rng = random.new(seed), book = village(edit rng).book
  wrong = rng.below(book.observations.size)
  line = Line.between(book.observations[wrong].from, book.observations[wrong].to)
  book.observations[wrong].distance_mm += 1000
  slight = close(book, no_records)
  book.observations[wrong].distance_mm += 50_000
  gross = close(book, no_records)
  expect slight.remeasure.any(item => item.line == line and item.reason is :failed_loop)
  expect slight.corners == gross.corners and slight.fields == gross.fields
}

test "a wrong marker or a stretched tape distorts no line" (seed: u32, is_marker: Bool) {
  var rng = random.new(seed), book = village(edit rng).book
  if is_marker {
    book.markers[0].east_mm += 3000
  } else {
    for edit seen in book.observations { seen.distance_mm -= seen.distance_mm / 100 }
  }

  report = close(book, no_records)
  expect report.remeasure.is_empty() == (book.markers.size == 1)
  expect report.corrections.all(fix => fix.east_mm.abs() < 30 and fix.north_mm.abs() < 30)
}

test "the order of the book makes no difference" (seed: u32, marker_error: u8) {
  var rng = random.new(seed), book = village(edit rng).book
  book.markers[0].north_mm += marker_error
  before = close(book, no_records)
  rng.shuffle(edit book.markers)
  rng.shuffle(edit book.observations)
  rng.shuffle(edit book.boundaries)
  after = close(book, no_records)
  expect after.corners == before.corners and after.remeasure == before.remeasure
}

type Id = Int where 0 <= it < 5
type Distance = Int where 1 <= it <= 1_000_000_000
type Coordinate = Int where -100_000_000_000 <= it <= 100_000_000_000

test "a wild but well-formed book gets a report, unless it leaves the grid" (
  sights: List<(Id, Id, u8, Distance)>,
  markers: Map<Id, (Coordinate, Coordinate)>,
  base_mm: Distance,
) {
  book = FieldBook {
    markers: markers.map((id, (east_mm, north_mm)) => Corner { id, east_mm, north_mm }),
    observations: sights
      .filter(seen => seen.0 != seen.1)
      .map(((from, to, degrees, distance_mm)) => {
        Observation { from, to, bearing: Bearing { degrees }, distance_mm }
      }),
    boundaries: [
      Boundary { field: 1, corners: [0, 1, 2] },
      Boundary { field: 2, corners: [1, 2, 3, 4] },
    ],
    tolerance: Tolerance { base_mm, ratio: 1 },
  }

  report = close(book, no_records) catch :off_grid(_) { return }
  expect report.fields.size == 2
}

test "wild but well-formed check readings get a report, whichever end they're booked from" (
  sights: List<(Id, Id, u8, Distance, Bool)>,
  places: [(Coordinate, Coordinate); 5],
) {
  var book = FieldBook {
    markers: List.filled_by(5, id => Corner { id, east_mm: places[id].0, north_mm: places[id].1 }),
    observations: [],
    boundaries: [],
    tolerance: Tolerance { base_mm: 30, ratio: 2000 },
  }

  var backward = copy book
  for (from, to, degrees, mm, is_first) in sights {
    if places[from] == places[to] { continue }
    day = if is_first { Int.min_value() } else { Int.max_value() }
    book.check_readings.push(read_on(day, from, to, degrees, 0, mm))
    backward.check_readings.insert(0, read_on(day, to, from, (Int(degrees) + 180) % 360, 0, mm))
  }

  expect close(book, no_records) == close(backward, no_records)
}
