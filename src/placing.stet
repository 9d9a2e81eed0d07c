// Spreads the kept lines' error over the whole survey at once, to give each corner one place.
//
// A line's weight is its number of observations over its length. For a single loop that's the
// compass (Bowditch) rule, under which each line takes a share in proportion to its length.

import vectors { vec2 }
import ./book { Observation }
import ./days { Days, is_held }
import ./grid { Corner }
import ./lines { Measurements, Offset, nearest_mm, offset_between }
import ./problem { Problem }
import ./solver { Solver }

// The corners that have a place, by their numbers.
pub type Places = Map<Int, Corner>

// What to add to an observation, as it was booked, so that it agrees with the corners that were
// placed.
pub data Correction {
  observation: Int,  // Its index in the book, from 0.
  east_mm: Int,
  north_mm: Int,
  distance_mm: Int,
  bearing_seconds: Int,  // Clockwise.
}

// Returns the markers, and each corner that the kept lines join to one.
pub fn place(markers: [Corner], kept: Measurements) -> Places fails Problem {
  proved require book.has_one_place_each(markers)
  claim succeeds or fails :off_grid(_)
  claim if succeeds {
    every marker in markers { result.get(marker.id) == marker }
  }

  claim if succeeds {
    every id, corner in result { corner.id == id }
  }

  claim if succeeds {
    every line, _ in kept { result.has(line.from) == result.has(line.to) }
  }

  // Working from a marker keeps a distant grid origin from costing any precision.
  origin = markers.min_by(marker => marker.id) else return Places()

  var places = Places()
  for (id, offset) in fit(kept, Map.of(markers, marker => (marker.id, marker)), origin) {
    east_mm = origin.east_mm + nearest_mm(offset.x)
    north_mm = origin.north_mm + nearest_mm(offset.y)
    corner = Corner { id, east_mm, north_mm }
    if not corner.is_on_grid() { fail :off_grid(id) }
    places[id] = corner
  }

  for marker in markers { places[marker.id] = marker }

  // The solver isn't proved, and a corner that it dropped would cost a sound field its area.
  if kept.any((line, _) => places.has(line.from) != places.has(line.to)) {
    panic("a line that leads from a placed corner places its other end")
  }

  places
}

// Returns the best offset from `origin` for each corner that's joined to a marker and isn't one.
fn fit(kept: Measurements, markers: Places, origin: Corner) -> List<(Int, Offset)> {
  (corners, ends) = lines.number_corners(kept)
  var solver = Solver(corners.size)
  for edge, (from, to) in ends {
    (line, measurement) = (kept.key_at(edge), kept.value_at(edge))
    weight = F64(measurement.offsets.size) / F64(measurement.length_mm)
    match (markers.get(line.from), markers.get(line.to)) {
      (none, none) => solver.join(from, to, measurement.mean, weight)
      (some(start), none) =>
        solver.anchor(to, offset_between(origin, start) + measurement.mean, weight)
      (none, some(end)) =>
        solver.anchor(from, offset_between(origin, end) - measurement.mean, weight)
      (some(_), some(_)) => {}
    }
  }

  var fitted = List<(Int, Offset)>()
  for node, position in solver.solve() {
    if position is some(offset) { fitted.push((corners.key_at(node), offset)) }
  }

  fitted
}

// Rounds each corner to a book's step. A marker never moves, even if it's between two steps.
pub fn round_all(take places: Places, markers: [Corner], step_mm: Int) -> Places fails Problem {
  proved require every id, corner in places { corner.id == id }
  claim succeeds or fails :off_grid(_)
  claim if succeeds {
    every id: Int { result.has(id) == (old places).has(id) }
  }

  claim if succeeds {
    every id, unrounded in old places { is_reported_as(result[id], unrounded, markers, step_mm) }
  }

  if step_mm <= 1 { return places }

  fixed = Set.of(markers.map(marker => marker.id))
  for id, edit corner in places {
    if fixed.has(id) { continue }
    corner = corner.rounded_to(step_mm)
    if not corner.is_on_grid() { fail :off_grid(id) }
  }

  places
}

pub spec fn is_reported_as(
  corner: Corner,
  unrounded: Corner,
  markers: [Corner],
  step_mm: Int,
) -> Bool {
  if step_mm <= 1 or grid.has_place(unrounded.id, markers) { return corner == unrounded }
  corner.is_rounded_from(unrounded, step_mm)
}

// Returns a correction for each observation of a kept line whose corners were placed, unless
// it's held.
pub fn corrections(
  observations: [Observation],
  judged: Days,
  kept: Measurements,
  places: Places,
) -> List<Correction> {
  claim every correction in result {
    observations.get(correction.observation) is some(seen)
      and not is_held(seen, judged)
      and kept.has(lines.line_of(seen))
  }

  claim every index, seen in observations {
    if not is_held(seen, judged)
        and kept.has(lines.line_of(seen))
        and places.has(seen.from)
        and places.has(seen.to) {
      any correction in result { correction.observation == index }
    }
  }

  var found = List<Correction>()
  for index, observation in observations {
    if is_held(observation, judged) or not kept.has(lines.line_of(observation)) { continue }
    from = places.get(observation.from) else continue
    to = places.get(observation.to) else continue
    (observed, adjusted) = (lines.observed_offset(observation), offset_between(from, to))
    found.push(Correction {
      observation: index,
      east_mm: nearest_mm(adjusted.x - observed.x),
      north_mm: nearest_mm(adjusted.y - observed.y),
      distance_mm: nearest_mm(adjusted.length()) - observation.distance_mm,
      bearing_seconds: seconds_clockwise(observed, adjusted),
    })
  }

  found
}

fn seconds_clockwise(from: Offset, to: Offset) -> Int {
  if to == vec2(0.0, 0.0) { return 0 }  // Any bearing fits two corners that are in the same place.

  lines.nearest_second(to.cross(from).atan2(to.dot(from)))
}
