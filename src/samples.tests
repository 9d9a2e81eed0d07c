// Surveys that the tests share.

import random
import ./book { Bearing, Boundary, FieldBook, Observation, Tolerance }
import ./grid { Corner }

pub fn observe(from: Int, to: Int, degrees: Int, distance_mm: Int) -> Observation {
  Observation { from, to, bearing: Bearing { degrees }, distance_mm }
}

pub fn corner(id: Int, east_mm: Int, north_mm: Int) -> Corner { Corner { id, east_mm, north_mm } }

// Measures a line to within 10 mm and 20 seconds.
pub fn sight(from: Corner, to: Corner, edit rng: random.Rng) -> Observation {
  (east, north) = (F64(to.east_mm - from.east_mm), F64(to.north_mm - from.north_mm))
  turn =
    (whole(east.atan2(north).to_degrees() * 3600.0) + rng.between(-20, 20)).floor_mod(1_296_000)
  bearing = Bearing { degrees: turn / 3600, minutes: turn / 60 % 60, seconds: turn % 60 }
  distance_mm = whole(east.hypot(north)) + rng.between(-10, 10)
  Observation { from: from.id, to: to.id, bearing, distance_mm }
}

pub fn whole(x: F64) -> Int { x.round().to_int() else panic("a village is small") }

// Three fields of 100 m by 50 m, measured without error. Each may be out by 300 mm. Corner 1 is the
// marker, at the origin, and the first observation is of the line from there to corner 2.
//
//     5 ---- 6 ---- 7 ---- 8
//     |  11  |  12  |  13  |
//     1 ---- 2 ---- 3 ---- 4
pub fn three_fields() -> FieldBook {
  eastward = [1, 2, 3, 5, 6, 7].map(from => observe(from, from + 1, 90, 100_000))
  northward = [1, 2, 3, 4].map(from => observe(from, from + 4, 0, 50_000))
  FieldBook {
    markers: [corner(1, 0, 0)],
    observations: eastward + northward,
    boundaries: [1, 2, 3].map(n => Boundary { field: 10 + n, corners: [n, n + 1, n + 5, n + 4] }),
    tolerance: Tolerance { base_mm: 0, ratio: 1000 },
  }
}
