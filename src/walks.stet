// The terms that claims use for a walk, which is given as the corners that it passes, in order.

import vectors { vec2 }
import ./lines { Line, Measurements, Offset }

pub spec data Route { corners: List<Id> }  // Unlike a list in code, it can be any length.
pub type Id = Int where Int.min_value() <= it <= Int.max_value()

// Whether it leads along measured lines from one corner to another.
pub spec fn Route.leads(self, from: Int, to: Int, measurements: Measurements) -> Bool {
  @corners.size >= 1
    and @corners[0] == from
    and @corners[@corners.size - 1] == to
    and is_measured(@corners, measurements)
}

pub spec fn has_line(corners: [Int], line: Line) -> Bool {
  any i in 0..corners.size - 1 { line == Line.between(corners[i], corners[i + 1]) }
}

pub spec fn is_measured(corners: [Int], measurements: Measurements) -> Bool {
  every i in 0..corners.size - 1 { measurements.has(Line.between(corners[i], corners[i + 1])) }
}

// The length of a walk's first `sides` sides.
pub spec fn length_along(corners: [Int], sides: Int, measurements: Measurements) -> Int {
  if not 0 < sides < corners.size { return 0 }
  measurement = measurements.get(Line.between(corners[sides - 1], corners[sides])) else return 0
  length_along(corners, sides - 1, measurements) + measurement.length_mm
}

// Where a walk's first `sides` sides lead. A line's mean leads toward its higher number.
pub spec fn travel_along(corners: [Int], sides: Int, measurements: Measurements) -> Offset {
  if not 0 < sides < corners.size { return vec2(0.0, 0.0) }
  (from, to) = (corners[sides - 1], corners[sides])
  measurement = measurements.get(Line.between(from, to)) else return vec2(0.0, 0.0)
  travel_along(corners, sides - 1, measurements)
    + if from <= to { measurement.mean } else { -measurement.mean }
}
