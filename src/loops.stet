// Checks how nearly a loop closes, and whether the tolerance allows that.

import vectors { vec2 }
import ./book { Boundary, Tolerance }
import ./grid { Corner }
import ./lines { Line, Measurement, Measurements, Offset, nearest_mm }

pub type LoopKind =
  | field(Int)  // The boundary of the field that has this number.
  // Out by one observation of a line and back by another: the two that differ most.
  | repeated_line
  | between_markers  // A route from one fixed marker to another.
  | circuit          // Any other ring of lines, as around a pond or along a field's diagonal.

pub data Loop {
  kind: LoopKind,
  corners: List<Int>,  // In the order walked. The last is the first again, or the other marker.
  length_mm: Int,
  east_mm: Int,   // How far east of its last corner the measurements end.
  north_mm: Int,  // How far north of it they end.
  error_mm: Int,  // How far from it they end.
  allowed_mm: Int,
  is_accepted: Bool,
}

// Whether a loop's error is more than `base_mm + length / ratio`, in exact arithmetic.
pub spec fn Loop.exceeds(self, tolerance: Tolerance) -> Bool {
  (@error_mm - tolerance.base_mm) * tolerance.ratio > @length_mm
}

pub spec fn Loop.has(self, line: Line) -> Bool {
  any i in 0..@corners.size - 1 { line == Line.between(@corners[i], @corners[i + 1]) }
}

pub spec fn is_in_failed_loop(line: Line, all: [Loop]) -> Bool {
  any checked in all { not checked.is_accepted and checked.has(line) }
}

// Checks a field's boundary, or returns none if one of its sides wasn't measured.
pub fn check_field(boundary: Boundary, measurements: Measurements, tolerance: Tolerance) -> Loop? {
  claim if result is some(checked) { checked.is_accepted != checked.exceeds(tolerance) }

  corners = boundary.walk()
  if not lines.along(corners).all(line => measurements.has(line)) { return none }
  (travel, length_mm) = follow(corners, measurements)
  judge(:field(boundary.field), corners, length_mm, travel, tolerance)
}

// Checks a line's observations against each other, or returns none if it has only one.
pub fn check_repeats(line: Line, measurement: Measurement, tolerance: Tolerance) -> Loop? {
  claim if result is some(checked) { checked.is_accepted != checked.exceeds(tolerance) }

  if measurement.offsets.size < 2 { return none }

  var widest = vec2(0.0, 0.0)
  for i, outward in measurement.offsets {
    for back in measurement.offsets[..i] {
      if (outward - back).length_squared() > widest.length_squared() { widest = outward - back }
    }
  }

  corners = [line.from, line.to, line.from]
  judge(:repeated_line, corners, 2 * measurement.length_mm, widest, tolerance)
}

// Checks a route along measured lines, which either returns to its start or joins two markers.
pub fn check_route(
  corners: [Int],
  markers: Map<Int, Corner>,
  measurements: Measurements,
  tolerance: Tolerance,
) -> Loop {
  claim result.is_accepted != result.exceeds(tolerance)

  (travel, length_mm) = follow(corners, measurements)
  (first, last) = (corners[0], corners[corners.size - 1])
  if first == last {
    return judge(:circuit, corners, length_mm, travel, tolerance)
  }

  gap = travel - lines.offset_between(markers[first], markers[last])
  judge(:between_markers, corners, length_mm, gap, tolerance)
}

// Whether a loop of this length would be accepted, if its measurements ended this far out.
pub fn closes(gap: Offset, length_mm: Int, tolerance: Tolerance) -> Bool {
  judge(:between_markers, [], length_mm, gap, tolerance).is_accepted
}

// Returns where the measurements lead from the first corner, and how long the way is.
fn follow(corners: [Int], measurements: Measurements) -> (Offset, Int) {
  var travel = vec2(0.0, 0.0), length_mm = 0
  for i, line in lines.along(corners) {
    measurement = measurements[line]
    travel += if corners[i] == line.from { measurement.mean } else { -measurement.mean }
    length_mm += measurement.length_mm
  }

  (travel, length_mm)
}

fn judge(
  kind: LoopKind,
  corners: [Int],
  length_mm: Int,
  gap: Offset,
  tolerance: Tolerance,
) -> Loop {
  require length_mm >= 0, tolerance.ratio >= 1
  claim result.is_accepted != result.exceeds(tolerance)

  // Nobody is sent back to the field for a loop that closes exactly.
  claim if result.error_mm == 0 and tolerance.base_mm >= 0 { result.is_accepted }

  error_mm = nearest_mm(gap.length())
  allowed_mm = tolerance.base_mm + length_mm / tolerance.ratio
  Loop {
    kind,
    corners,
    length_mm,
    east_mm: nearest_mm(gap.x),
    north_mm: nearest_mm(gap.y),
    error_mm,
    allowed_mm,
    is_accepted: error_mm <= allowed_mm,
  }
}
