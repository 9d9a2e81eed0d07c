// Checks how nearly a loop closes, and whether the tolerance allows that.

import vectors { vec2 }
import ./book { Boundary, NamedTraverse, Tolerance }
import ./grid { Corner }
import ./lines { Line, Measurements, Offset, nearest_mm }
import ./walks

pub type LoopKind =
  | field(Int)  // The boundary of the field that has this number.
  // Out by one observation of a line and back by another: the two that differ most.
  | repeated_line
  | between_markers      // A route from one fixed marker to another.
  | circuit              // Any other ring of lines, as around a pond or along a field's diagonal.
  | named_traverse(Int)  // The book's traverse that has this number, from end to end.

pub data Loop {
  kind: LoopKind,
  corners: List<Int>,  // In the order walked. The last is the first again, or the other marker.
  length_mm: Int,
  east_mm: Int,   // How far east of its last corner the measurements end.
  north_mm: Int,  // How far north of it they end.
  error_mm: Int,  // How far from it they end.
  allowed_mm: Int,
  is_accepted: Bool,
}

// Whether a loop's error is more than `base_mm + length / ratio`, in exact arithmetic.
pub spec fn Loop.exceeds(self, tolerance: Tolerance) -> Bool {
  (@error_mm - tolerance.base_mm) * tolerance.ratio > @length_mm
}

pub spec fn Loop.is_judged_by(self, tolerance: Tolerance) -> Bool {
  @is_accepted != @exceeds(tolerance)
    and 0 <= @length_mm - (@allowed_mm - tolerance.base_mm) * tolerance.ratio < tolerance.ratio
}

pub spec fn Loop.has(self, line: Line) -> Bool { walks.has_line(@corners, line) }

pub spec fn is_in_failed_loop(line: Line, all: [Loop]) -> Bool {
  any checked in all { not checked.is_accepted and checked.has(line) }
}

pub spec fn Loop.is_around(self, boundary: Boundary) -> Bool {
  @kind is :field(id) and id == boundary.field and @corners == boundary.ring()
}

pub spec fn Loop.is_along(self, traverse: NamedTraverse) -> Bool {
  @kind is :named_traverse(id) and id == traverse.id and @corners == traverse.corners
}

pub spec fn Loop.repeats(self, line: Line) -> Bool {
  @kind is :repeated_line and @corners == [line.from, line.to, line.from]
}

// Whether each fully measured field has a loop, and no other field does.
pub spec fn cover_fields(all: [Loop], boundaries: [Boundary], measurements: Measurements) -> Bool {
  have_boundaries(all, boundaries) and every boundary in boundaries {
    walks.is_measured(boundary.ring(), measurements)
      == any checked in all { checked.is_around(boundary) }
  }
}

pub spec fn have_boundaries(all: [Loop], boundaries: [Boundary]) -> Bool {
  every checked in all {
    if checked.kind is :field(_) {
      any boundary in boundaries { checked.is_around(boundary) }
    }
  }
}

// Whether each fully measured named traverse has a loop.
pub spec fn cover_named(all: [Loop], named: [NamedTraverse], measurements: Measurements) -> Bool {
  every traverse in named {
    if walks.is_measured(traverse.corners, measurements) {
      any checked in all { checked.is_along(traverse) }
    }
  }
}

// Whether each line that was observed more than once has a loop.
pub spec fn cover_repeats(all: [Loop], measurements: Measurements) -> Bool {
  every line, measurement in measurements {
    if measurement.offsets.size >= 2 {
      any checked in all { checked.repeats(line) }
    }
  }
}

// Whether a loop runs along measured lines, and has the length and the error that they give it.
pub spec fn Loop.is_true_to(self, markers: Map<Int, Corner>, measurements: Measurements) -> Bool {
  opaque
  if @corners.size < 1 { return false }
  (first, last, sides) = (@corners[0], @corners[@corners.size - 1], @corners.size - 1)
  travel = walks.travel_along(@corners, sides, measurements)
  walks.is_measured(@corners, measurements)
    and @length_mm == walks.length_along(@corners, sides, measurements)
    and match @kind {
      :field(_) | :circuit => first == last and @is_out_by(travel)
      :between_markers | :named_traverse(_) => markers.get(first) is some(start)
        and markers.get(last) is some(end)
        and @is_out_by(travel - lines.offset_between(start, end))
      :repeated_line => sides == 2
        and first == last
        and measurements.get(Line.between(first, @corners[1])) is some(measurement)
        and any gap: Offset { is_widest_gap(gap, measurement.offsets) and @is_out_by(gap) }
    }
}

spec fn Loop.is_out_by(self, gap: Offset) -> Bool {
  gap.x.round().to_int() == @east_mm
    and gap.y.round().to_int() == @north_mm
    and gap.length().round().to_int() == @error_mm
}

// Whether no two of these offsets are further apart than this gap, which is zero or one of theirs.
spec fn is_widest_gap(gap: Offset, offsets: [Offset]) -> Bool {
  is_gap(gap, offsets) and every i in 0..offsets.size {
    every j in 0..i { not is_wider(offsets[i] - offsets[j], gap) }
  }
}

spec fn is_gap(gap: Offset, offsets: [Offset]) -> Bool {
  identical(gap, vec2(0.0, 0.0)) or any i in 0..offsets.size {
    any j in 0..i { identical(gap, offsets[i] - offsets[j]) }
  }
}

spec fn is_wider(a: Offset, b: Offset) -> Bool { a.length_squared() > b.length_squared() }

// Checks a field's boundary, or returns none if one of its sides wasn't measured.
pub fn check_field(boundary: Boundary, measurements: Measurements, tolerance: Tolerance) -> Loop? {
  claim (result is not none) == walks.is_measured(boundary.ring(), measurements)
  claim if result is some(checked) {
    checked.is_around(boundary) and checked.is_judged_by(tolerance)
  }

  claim if result is some(checked) {
    every markers: Map<Int, Corner> { checked.is_true_to(markers, measurements) }
  }

  corners = boundary.walk()
  if not lines.along(corners).all(line => measurements.has(line)) { return none }
  (travel, length_mm) = follow(corners, measurements)
  judge(:field(boundary.field), corners, length_mm, travel, tolerance)
}

// Checks a named traverse from end to end, or returns none if one of its legs wasn't measured.
pub fn check_named_traverse(
  traverse: NamedTraverse,
  markers: Map<Int, Corner>,
  measurements: Measurements,
  tolerance: Tolerance,
) -> Loop? {
  claim (result is not none) == walks.is_measured(traverse.corners, measurements)
  claim if result is some(checked) {
    checked.is_along(traverse)
      and checked.is_judged_by(tolerance)
      and checked.is_true_to(markers, measurements)
  }

  corners = traverse.corners
  if not lines.along(corners).all(line => measurements.has(line)) { return none }
  check_between_markers(:named_traverse(traverse.id), corners, markers, measurements, tolerance)
}

// Checks a line's observations against each other, or returns none if it has only one.
pub fn check_repeats(line: Line, measurements: Measurements, tolerance: Tolerance) -> Loop? {
  claim measurements.get(line) is some(known) and (result is not none) == (known.offsets.size >= 2)
  claim if result is some(checked) { checked.repeats(line) and checked.is_judged_by(tolerance) }
  claim if result is some(checked) and line.from <= line.to {
    every markers: Map<Int, Corner> { checked.is_true_to(markers, measurements) }
  }

  measurement = measurements[line]
  if measurement.offsets.size < 2 { return none }

  corners = [line.from, line.to, line.from]
  gap = widest_gap(measurement.offsets)
  judge(:repeated_line, corners, 2 * measurement.length_mm, gap, tolerance)
}

fn widest_gap(offsets: [Offset]) -> Offset {
  claim is_widest_gap(result, offsets)

  var widest = vec2(0.0, 0.0)
  for i, outward in offsets {
    invariant is_gap(widest, offsets)

    for j, back in offsets[..i] {
      invariant every a in 0..i {
        every b in 0..a { not is_wider(offsets[a] - offsets[b], widest) }
      }

      invariant every b in 0..j { not is_wider(outward - offsets[b], widest) }

      if (outward - back).length_squared() > widest.length_squared() { widest = outward - back }
    }
  }

  widest
}

// Checks a route along measured lines, which either returns to its start or joins two markers.
pub fn check_route(
  corners: [Int],
  markers: Map<Int, Corner>,
  measurements: Measurements,
  tolerance: Tolerance,
) -> Loop {
  claim result.is_judged_by(tolerance)
  claim result.is_true_to(markers, measurements)
  claim result.kind is :circuit | :between_markers

  if corners[0] != corners[corners.size - 1] {
    return check_between_markers(:between_markers, corners, markers, measurements, tolerance)
  }

  (travel, length_mm) = follow(corners, measurements)
  judge(:circuit, corners, length_mm, travel, tolerance)
}

// Checks how far from its last marker a route's measurements end, if they begin at its first.
fn check_between_markers(
  kind: LoopKind,
  corners: [Int],
  markers: Map<Int, Corner>,
  measurements: Measurements,
  tolerance: Tolerance,
) -> Loop {
  (travel, length_mm) = follow(corners, measurements)
  gap = travel - lines.offset_between(markers[corners[0]], markers[corners[corners.size - 1]])
  judge(kind, corners, length_mm, gap, tolerance)
}

pub spec fn is_within(gap: Offset, length_mm: Int, tolerance: Tolerance) -> Bool {
  gap.length().round().to_int() is some(error_mm)
    and (error_mm - tolerance.base_mm) * tolerance.ratio <= length_mm
}

// Whether each leg was measured, and together they end within the tolerance of the last marker.
pub spec fn is_sound(
  traverse: NamedTraverse,
  markers: Map<Int, Corner>,
  measurements: Measurements,
  tolerance: Tolerance,
) -> Bool {
  (corners, legs) = (traverse.corners, traverse.corners.size - 1)
  legs >= 1
    and walks.is_measured(corners, measurements)
    and markers.get(corners[0]) is some(start)
    and markers.get(corners[legs]) is some(end)
    and is_within(
      walks.travel_along(corners, legs, measurements) - lines.offset_between(start, end),
      walks.length_along(corners, legs, measurements),
      tolerance,
    )
}

pub proof fn accepted_is_sound(
  checked: Loop,
  traverse: NamedTraverse,
  markers: Map<Int, Corner>,
  measurements: Measurements,
  tolerance: Tolerance,
) {
  require checked.is_along(traverse), checked.is_true_to(markers, measurements)
  require checked.is_judged_by(tolerance), checked.is_accepted, traverse.corners.size >= 2
  claim is_sound(traverse, markers, measurements, tolerance)
}

// A loop with no line would close exactly.
pub proof fn failed_has_line(
  checked: Loop,
  markers: Map<Int, Corner>,
  measurements: Measurements,
  tolerance: Tolerance,
) {
  require checked.is_true_to(markers, measurements), checked.is_judged_by(tolerance)
  require not checked.is_accepted, tolerance.base_mm >= 0, tolerance.ratio >= 1
  claim checked.corners.size >= 2
    and checked.has(Line.between(checked.corners[0], checked.corners[1]))
}

// Whether a loop of this length would be accepted, if its measurements ended this far out.
pub fn closes(gap: Offset, length_mm: Int, tolerance: Tolerance) -> Bool {
  require length_mm >= 0, tolerance.ratio >= 1
  claim result == is_within(gap, length_mm, tolerance)

  nearest_mm(gap.length()) <= tolerance.allowed_mm(length_mm)
}

// Returns where the measurements lead from the first corner, and how long the way is.
fn follow(corners: [Int], measurements: Measurements) -> (Offset, Int) {
  claim corners.size >= 1 and walks.is_measured(corners, measurements)
  claim identical(result.0, walks.travel_along(corners, corners.size - 1, measurements))
  claim result.1 == walks.length_along(corners, corners.size - 1, measurements)

  var travel = vec2(0.0, 0.0), length_mm = 0
  for i, line in lines.along(corners) {
    invariant every j in 0..i { measurements.has(Line.between(corners[j], corners[j + 1])) }
    invariant identical(travel, walks.travel_along(corners, i, measurements))
    invariant length_mm == walks.length_along(corners, i, measurements)

    measurement = measurements[line]
    travel += if corners[i] == line.from { measurement.mean } else { -measurement.mean }
    length_mm += measurement.length_mm
  }

  (travel, length_mm)
}

fn judge(
  kind: LoopKind,
  corners: [Int],
  length_mm: Int,
  gap: Offset,
  tolerance: Tolerance,
) -> Loop {
  require length_mm >= 0, tolerance.ratio >= 1
  claim result.is_judged_by(tolerance)
  claim result.kind == kind and result.corners == corners
  claim result.length_mm == length_mm and result.is_out_by(gap)

  // Nobody is sent back to the field for a loop that closes exactly.
  claim if result.error_mm == 0 and tolerance.base_mm >= 0 { result.is_accepted }

  Loop {
    kind,
    corners,
    length_mm,
    east_mm: nearest_mm(gap.x),
    north_mm: nearest_mm(gap.y),
    error_mm: nearest_mm(gap.length()),
    allowed_mm: tolerance.allowed_mm(length_mm),
    is_accepted: closes(gap, length_mm, tolerance),
  }
}
