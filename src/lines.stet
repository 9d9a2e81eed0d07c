// Gathers a book's observations into one measurement for each line.

import vectors { Vec2, vec2 }
import ./book { Observation }
import ./grid { Corner }

// A displacement in millimeters, where x is east and y is north.
pub type Offset = Vec2<F64>

// The line between two corners. `from` is the lower number, whichever way the line was walked.
pub data Line { from: Int, to: Int }
pub Line is Ordered

pub fn Line.between(a: Int, b: Int) -> Line {
  claim result.from <= result.to
  claim (result.from, result.to) == (a, b) or (result.from, result.to) == (b, a)

  Line { from: min(a, b), to: max(a, b) }
}

// Returns the lines that lead from each of these corners to the next.
pub fn along(corners: [Int]) -> List<Line> {
  require corners.size >= 1
  claim result.size == corners.size - 1
  claim every i, line in result { line == Line.between(corners[i], corners[i + 1]) }

  List.filled_by(corners.size - 1, i => Line.between(corners[i], corners[i + 1]))
}

// What was observed of a line. Each offset leads from the line's `from` to its `to`.
pub data Measurement { offsets: List<Offset>, mean: Offset, length_mm: Int }

pub type Measurements = Map<Line, Measurement>

pub spec fn are_ordered(measurements: Measurements) -> Bool {
  every line, _ in measurements { line.from < line.to }
}

pub spec fn is_observed(line: Line, observations: [Observation]) -> Bool {
  any seen in observations { line_of(seen) == line }
}

// Whether this has an offset for each of these observations, and their mean offset and distance.
pub spec fn Measurement.is_mean_of(self, own: [Observation]) -> Bool {
  total = vec2(@offsets.sum(offset => offset.x), @offsets.sum(offset => offset.y))
  steps = total / F64(@offsets.size) * 1_048_576.0
  @offsets.size == own.size
    and is_permutation(@offsets, own.map(offset_of))
    and identical(@mean, vec2(steps.x.round(), steps.y.round()) / 1_048_576.0)
    and 2 * (@length_mm * own.size - own.sum(seen => seen.distance_mm)).abs() <= own.size
}

// Whether each line that was observed, and no other, is measured by its own observations.
pub spec fn are_means(measurements: Measurements, observations: [Observation]) -> Bool {
  (every line: Line { measurements.has(line) == is_observed(line, observations) })
    and every line, measurement in measurements {
      measurement.is_mean_of(observations.filter(seen => line_of(seen) == line))
    }
}

// Returns the measurements of a valid book's observations, in order of their lines.
pub fn measure(observations: [Observation]) -> Measurements {
  proved require every seen in observations { seen.is_well_formed() }
  claim are_means(result, observations) and are_ordered(result)

  // Float sums depend on their order, and the order of the book's pages mustn't move a corner.
  in_order = observations.sorted_by(seen => (line_of(seen), offset_of(seen).x, offset_of(seen).y))

  groups = in_order.group_by(line_of)
  prove every line: Line { groups.has(line) == is_observed(line, observations) }
  prove every line, group in groups {
    is_permutation(group, observations.filter(seen => line_of(seen) == line))
  }

  var measurements = Measurements()
  for line, group in groups {
    invariant every key: Line {
      measurements.has(key) == (groups.has(key) and not _rest.has(key))
    }

    invariant every key, measurement in measurements {
      measurement.is_mean_of(observations.filter(seen => line_of(seen) == key))
    }

    measurements[line] = mean_of(group)
    proof mean_ignores_order(
      measurements[line],
      group,
      observations.filter(seen => line_of(seen) == line),
    )
  }

  measurements
}

proof fn mean_ignores_order(measurement: Measurement, one: [Observation], other: [Observation]) {
  require measurement.is_mean_of(one), is_permutation(one, other)
  claim measurement.is_mean_of(other)
}

// A mean is a whole number of these steps, of about a nanometer. Floats add those exactly, within
// 8,000 km of a walk's start, so a loop has one error wherever it begins and whichever way it goes.
const steps_per_mm = 1_048_576.0

fn mean_of(group: [Observation]) -> Measurement {
  proved require group.size >= 1 and every seen in group { seen.distance_mm >= 1 }
  claim result.is_mean_of(group)

  offsets = group.map(offset_of)
  total = vec2(offsets.sum(offset => offset.x), offsets.sum(offset => offset.y))
  length_mm = (group.sum(seen => seen.distance_mm) + group.size / 2) / group.size
  steps = total / F64(group.size) * steps_per_mm
  Measurement { offsets, mean: vec2(steps.x.round(), steps.y.round()) / steps_per_mm, length_mm }
}

// Numbers the corners from 0, by their positions in the set, and gives each line's ends that way.
pub fn number_corners(measurements: Measurements) -> (Set<Int>, List<(Int, Int)>) {
  claim result.1.size == measurements.size
  claim every edge, pair in result.1 {
    numbers_line(pair, measurements.key_at(edge), result.0.keys())
  }

  var corners = Set<Int>(), ends = List<(Int, Int)>()
  for edge in 0..measurements.size {
    invariant ends.size == edge

    line = measurements.key_at(edge)
    ends.push((number(edit corners, line.from), number(edit corners, line.to)))
  }

  (corners, ends)
}

pub spec fn numbers_line(ends: (Int, Int), line: Line, ids: [Int]) -> Bool {
  ids.get(ends.0) == line.from and ids.get(ends.1) == line.to
}

fn number(edit corners: Set<Int>, corner: Int) -> Int {
  claim (old corners).keys().is_prefix_of(corners.keys()) and corners.keys().get(result) == corner

  corners.add(corner)
  corners.position(corner) else panic("it was just added")
}

pub fn line_of(observation: Observation) -> Line {
  claim result.from == min(observation.from, observation.to)
  claim result.to == max(observation.from, observation.to)

  Line.between(observation.from, observation.to)
}

// Returns the displacement that was observed, in the direction that it was observed.
pub fn observed_offset(observation: Observation) -> Offset {
  seconds = observation.bearing.in_seconds()

  // A back bearing has to give exactly the opposite offset, and 360 degrees the same one as 0.
  half_turn = 180 * 3600
  angle = (F64(seconds % half_turn) / 3600.0).to_radians()
  offset = vec2(angle.sin(), angle.cos()) * F64(observation.distance_mm)
  if seconds / half_turn == 1 { -offset } else { offset }
}

fn offset_of(observation: Observation) -> Offset {
  offset = observed_offset(observation)
  if observation.from < observation.to { offset } else { -offset }
}

pub fn offset_between(from: Corner, to: Corner) -> Offset {
  vec2(F64(to.east_mm - from.east_mm), F64(to.north_mm - from.north_mm))
}

pub fn nearest_mm(mm: F64) -> Int {
  mm.round().to_int() else panic("a valid book's lengths add up to less than an Int holds")
}

pub fn nearest_second(radians: F64) -> Int {
  (radians.to_degrees() * 3600.0).round().to_int() else panic("it's at most half a turn")
}
