// Surveys that the tests share.

import random
import ./book { Bearing, Boundary, FieldBook, NamedTraverse, Observation, Tolerance }
import ./grid { Corner }

pub fn observe(from: Int, to: Int, degrees: Int, distance_mm: Int) -> Observation {
  Observation { from, to, bearing: Bearing { degrees }, distance_mm }
}

pub fn read_on(day: Int, from: Int, to: Int, degrees: Int, minutes: Int, mm: Int) -> Observation {
  Observation { from, to, bearing: Bearing { degrees, minutes }, distance_mm: mm, day }
}

pub fn corner(id: Int, east_mm: Int, north_mm: Int) -> Corner { Corner { id, east_mm, north_mm } }

// Measures a line to within 10 mm and 20 seconds.
pub fn sight(from: Corner, to: Corner, edit rng: random.Rng) -> Observation {
  (east, north) = (F64(to.east_mm - from.east_mm), F64(to.north_mm - from.north_mm))
  turn =
    (whole(east.atan2(north).to_degrees() * 3600.0) + rng.between(-20, 20)).floor_mod(1_296_000)
  bearing = Bearing { degrees: turn / 3600, minutes: turn / 60 % 60, seconds: turn % 60 }
  distance_mm = whole(east.hypot(north)) + rng.between(-10, 10)
  Observation { from: from.id, to: to.id, bearing, distance_mm }
}

pub fn whole(x: F64) -> Int { x.round().to_int() else panic("a village is small") }

// A book with nothing in it but the usual tolerance.
pub fn blank_book() -> FieldBook {
  tolerance = Tolerance { base_mm: 30, ratio: 2000 }
  FieldBook { markers: [], observations: [], boundaries: [], tolerance }
}

// Three fields of 100 m by 50 m, measured without error. Each may be out by 300 mm. Corner 1 is the
// marker, at the origin, and the first observation is of the line from there to corner 2.
//
//     5 ---- 6 ---- 7 ---- 8
//     |  11  |  12  |  13  |
//     1 ---- 2 ---- 3 ---- 4
pub fn three_fields() -> FieldBook {
  eastward = [1, 2, 3, 5, 6, 7].map(from => observe(from, from + 1, 90, 100_000))
  northward = [1, 2, 3, 4].map(from => observe(from, from + 4, 0, 50_000))
  FieldBook {
    markers: [corner(1, 0, 0)],
    observations: eastward + northward,
    boundaries: [1, 2, 3].map(n => Boundary { field: 10 + n, corners: [n, n + 1, n + 5, n + 4] }),
    tolerance: Tolerance { base_mm: 0, ratio: 1000 },
  }
}

// The ring round a block of plots, from its southwest corner. The corner that's x plots east and y
// plots north of the origin is numbered 100y + x.
pub fn block(field: Int, first: Int, wide: Int = 1, high: Int = 1) -> Boundary {
  var corners = List<Int>(), here = first
  for (step, count) in [(1, wide), (100, high), (-1, wide), (-100, high)] {
    for _ in 0..count {
      corners.push(here)
      here += step
    }
  }

  Boundary { field, corners }
}

// A village of plots in columns and rows of these sizes. Each is a field, with the number of its
// southwest corner, and each side is observed once and exactly. It has no marker yet.
pub fn plots(widths_mm: [Int], heights_mm: [Int]) -> FieldBook {
  var observations = List<Observation>(), boundaries = List<Boundary>()
  for y in 0..=heights_mm.size {
    for x in 0..=widths_mm.size {
      id = 100 * y + x
      if widths_mm.get(x) is some(mm) { observations.push(observe(id, id + 1, 90, mm)) }
      if heights_mm.get(y) is some(mm) { observations.push(observe(id, id + 100, 0, mm)) }
      if x < widths_mm.size and y < heights_mm.size { boundaries.push(block(id, id)) }
    }
  }

  FieldBook { ..blank_book(), observations, boundaries }
}

// A traverse between markers 2 and 3, which are 200 m apart, with a good tie from marker 1.
//
//            1
//            |
//     2 ---- 4 ---- 3
pub fn tied_traverse(west_mm: Int, east_mm: Int) -> FieldBook {
  FieldBook {
    ..blank_book(),
    markers: [corner(1, 0, 90_000), corner(2, -100_000, 0), corner(3, 100_000, 0)],
    observations: [
      observe(1, 4, 180, 90_000),
      observe(2, 4, 90, west_mm),
      observe(4, 3, 90, east_mm),
    ],
  }
}

// Field 9, measured without error. Corner 1 is the marker, at the origin.
//
//     4 ---- 3
//     |   9  |
//     1 ---- 2
pub fn box(width_mm: Int, height_mm: Int, step_mm: Int = 0) -> FieldBook {
  FieldBook {
    ..blank_book(),
    markers: [corner(1, 0, 0)],
    observations: [
      observe(1, 2, 90, width_mm),
      observe(2, 3, 0, height_mm),
      observe(3, 4, 270, width_mm),
      observe(4, 1, 180, height_mm),
    ],
    boundaries: [Boundary { field: 9, corners: [1, 2, 3, 4] }],
    step_mm,
  }
}

// A box of 100 m by 100 m, with markers at corners 1 and 2. It was measured on day 1, when the
// compass read 30 minutes too much and the tape 1 in 1,000 too little.
pub fn dated_square() -> FieldBook {
  var book = box(99_900, 99_900)
  book.markers.push(corner(2, 100_000, 0))
  for edit seen in book.observations { seen = Observation { ..turned(seen, 30 * 60), day: 1 } }
  book.check_readings = [read_on(1, 1, 2, 90, 30, 99_900), read_on(1, 2, 1, 270, 30, 99_900)]
  book.tape_limit_ppm = 2000
  book
}

// Markers and lines that are drawn from an uneven grid of 4 by 4 corners and its diagonals. Each
// line is observed up to three times from either end, by a tape that's near the tolerance.
pub fn ramble(edit rng: random.Rng) -> FieldBook {
  var ids = List.filled_by(16, id => id - 8)
  rng.shuffle(edit ids)
  truth = List.filled_by(
    16,
    at => corner(ids[at], at % 4 * 70_000 + rng.below(40_000), at / 4 * 50_000 + rng.below(30_000)),
  )

  stretch = rng.between(-90, 90)  // In millimeters for each 100 m.
  var observations = List<Observation>(), boundaries = List<Boundary>()
  for at, here in truth {
    (has_east, has_north) = (at % 4 < 3, at < 12)
    is_field = has_east and has_north and rng.below(2) == 0
    for (step, is_line) in [
      (1, has_east),
      (4, has_north),
      (5, has_east and has_north and rng.below(4) == 0),
    ] {
      if not is_line or rng.below(7) == 0 { continue }
      there = truth[at + step]
      for _ in 0..1 + rng.below(3) {
        var seen = if rng.below(2) == 0 {
          sight(here, there, edit rng)
        } else {
          sight(there, here, edit rng)
        }

        seen.distance_mm += seen.distance_mm * stretch / 100_000
        if rng.below(60) == 0 { seen.distance_mm += rng.between(-300, 300) }
        observations.push(seen)
      }
    }

    if is_field {
      boundaries.push(Boundary { field: at, corners: [0, 1, 5, 4].map(step => ids[at + step]) })
    }
  }

  markers = rng.sample(truth, 3 + rng.below(4))
  FieldBook { ..blank_book(), markers, observations, boundaries }
}

// Returns the book with a few traverses named. Each wanders from a marker along observed lines, may
// pass other markers, and now and then jumps to a corner that it may have no line to.
pub fn with_traverses(book: FieldBook, edit rng: random.Rng) -> FieldBook {
  markers = book.markers.map(marker => marker.id)
  steps = book.observations.flat_map(seen => [(seen.from, seen.to), (seen.to, seen.from)])
  var traverses = List<NamedTraverse>()
  for id in 0..rng.between(1, 6) {
    var corners = rng.sample(markers, 1)
    loop {
      (here, is_jump) = (corners[corners.size - 1], rng.below(30) == 0)
      onward = steps.filter(((from, to)) => (is_jump or from == here) and not corners.has(to))
      (_, next) = rng.choice(onward) else break
      corners.push(next)
      if markers.has(next) and rng.below(3) > 0 {
        traverses.push(NamedTraverse { id, corners })
        break
      }
    }
  }

  FieldBook { ..book, traverses }
}

pub fn turned(seen: Observation, seconds: Int) -> Observation {
  turn = (seen.bearing.in_seconds() + seconds).floor_mod(1_296_000)
  bearing = Bearing { degrees: turn / 3600, minutes: turn / 60 % 60, seconds: turn % 60 }
  Observation { ..seen, bearing }
}

// Returns the book as if most of it were measured over five days, each up to 30 minutes and 1 in
// 2,000 out, and each with four check readings. It needs two or more markers.
pub fn over_five_days(book: FieldBook, edit rng: random.Rng) -> FieldBook {
  errors = List.filled_by(5, _ => (rng.between(-1800, 1800), rng.between(-500, 500)))
  observations = book.observations.map(seen => misread(seen, rng.between(0, 5), errors))
  check_readings = List.filled_by(20, at => {
    ends = rng.sample(book.markers, 2)
    misread(sight(ends[0], ends[1], edit rng), 1 + at % 5, errors)
  })

  FieldBook { ..book, observations, check_readings, tape_limit_ppm: 2000 }
}

fn misread(seen: Observation, day: Int, errors: [(Int, Int)]) -> Observation {
  if day == 0 { return seen }
  (seconds, ppm) = errors[day - 1]
  distance_mm = seen.distance_mm + seen.distance_mm * ppm / 1_000_000
  Observation { ..turned(seen, seconds), distance_mm, day }
}

// Markers and lines that are drawn from a grid of 5 by 4 corners, numbered at random. The errors
// are near the tolerance, so a route can fail where its parts pass, and few, so routes often tie.
pub fn patchwork(edit rng: random.Rng, least_markers: Int = 3) -> FieldBook {
  var ids = List.filled_by(20, id => id)
  rng.shuffle(edit ids)
  truth = List.filled_by(20, at => corner(ids[at], at % 5 * 50_000, at / 5 * 50_000))

  var observations = List<Observation>(), boundaries = List<Boundary>()
  for at, id in ids {
    (has_east, has_north) = (at % 5 < 4, at < 15)
    if has_east and rng.below(6) > 0 {
      observations.push(observe(id, ids[at + 1], 90, 50_000 + 25 * rng.between(0, 3)))
    }

    if has_north and rng.below(6) > 0 {
      observations.push(observe(id, ids[at + 5], 0, 50_000 + 25 * rng.between(-1, 2)))
    }

    if has_east and has_north and rng.below(2) == 0 {
      boundaries.push(Boundary { field: at, corners: [id, ids[at + 1], ids[at + 6], ids[at + 5]] })
    }
  }

  markers = rng.sample(truth, least_markers + rng.below(5))
  FieldBook { ..blank_book(), markers, observations, boundaries }
}

pub type Layout = patchwork | ramble | named_patchwork | named_ramble

pub fn Layout.draw(self, edit rng: random.Rng) -> FieldBook {
  match self {
    :patchwork => patchwork(edit rng)
    :ramble => ramble(edit rng)
    :named_patchwork => with_traverses(patchwork(edit rng), edit rng)
    :named_ramble => with_traverses(ramble(edit rng), edit rng)
  }
}
