// The field book: all that the survey team brings to the office. It has no old areas in it.
//
// Its numbers are plain Ints that `validate` tests, and not ranged types, because a C caller's
// process would be aborted for a value that broke a range.

import ./grid { Corner }
import ./problem { Problem }

// No line of a flat survey is this long: it's 1,000 km.
export const max_distance_mm = 1_000_000_000

// No tape is out by more than this: it's 1 in 10.
export const max_tape_limit_ppm = 100_000

// The coarsest step that corners can be given to: it's 1 m.
export const max_step_mm = 1000

// A direction clockwise from grid north, from 0 to 360 degrees.
pub data Bearing { degrees: Int, minutes: Int = 0, seconds: Int = 0 }

pub fn Bearing.in_seconds(self) -> Int { (@degrees * 60 + @minutes) * 60 + @seconds }

// One measurement of the direction and the horizontal distance from one corner to another.
pub data Observation {
  from: Int,
  to: Int,
  bearing: Bearing,
  distance_mm: Int,
  day: Int = 0,  // The number of the day that it was taken on. With 0, it's used as booked.
}

// A reading from one marker to another, which shows how far out its day's compass and tape were.
// It's booked like an observation, but is in no loop, ties no marker and gets no correction.
pub type CheckReading = Observation

// A field's corners, in order around it in either direction, without repeating the first.
pub data Boundary { field: Int, corners: List<Int> }

// Returns the corners that a walk around the field passes, ending where it began.
pub fn Boundary.walk(self) -> List<Int> {
  claim result == @ring()

  @corners + [@corners[0]]
}

pub spec fn Boundary.ring(self) -> [Int] {
  if @corners.first() is some(first) { @corners + [first] } else { [] }
}

// A route that the team ran from one marker to another, with its corners in order. It may pass
// other markers. Its number is separate from the fields'.
pub data NamedTraverse { id: Int, corners: List<Int> }

// A loop may fail to close by `base_mm`, plus 1 mm for each whole `ratio` mm of its length.
pub data Tolerance { base_mm: Int, ratio: Int }

pub fn Tolerance.allowed_mm(self, length_mm: Int) -> Int { @base_mm + length_mm / @ratio }

pub data FieldBook {
  markers: List<Corner>,  // These are fixed, and never move.
  observations: List<Observation>,
  boundaries: List<Boundary>,
  tolerance: Tolerance,
  traverses: List<NamedTraverse> = [],      // Leave this zeroed to name none.
  check_readings: List<CheckReading> = [],  // A day's work is held without two of 50 m or more.
  // The most that a day may be stretched either way, in parts per million.
  tape_limit_ppm: Int = 0,
  // Each corner that isn't a marker is given to the nearest multiple of this. 0 means 1.
  step_mm: Int = 0,
}

pub spec fn has_one_place_each(corners: [Corner]) -> Bool {
  every a in corners {
    every b in corners {
      if a.id == b.id { a == b }
    }
  }
}

pub fn FieldBook.markers_by_id(self) -> Map<Int, Corner> {
  claim @has_markers(result)

  Map.of(@markers, marker => (marker.id, marker))
}

pub spec fn FieldBook.has_markers(self, by_id: Map<Int, Corner>) -> Bool {
  (every id, marker in by_id { marker.id == id and @markers.has(marker) })
    and every marker in @markers { by_id.has(marker.id) }
}

// The limits of README.md and NOTES.md are written out here, so that a slip in a constant shows.
pub spec fn FieldBook.is_well_formed(self) -> Bool {
  0 <= @tolerance.base_mm <= 1_000_000_000
    and @tolerance.ratio >= 1
    and @markers.all_distinct(marker => marker.id)
    and (every marker in @markers {
      max(marker.east_mm.abs(), marker.north_mm.abs()) <= 100_000_000_000
    })
    and (every seen in @observations { seen.is_well_formed() })
    and @boundaries.all_distinct(boundary => boundary.field)
    and (every boundary in @boundaries {
      boundary.corners.size >= 3 and boundary.corners.all_distinct(corner => corner)
    })
    and @has_well_formed_traverses()
    and @has_well_formed_checks()
    and 0 <= @step_mm <= 1000
}

spec fn FieldBook.has_well_formed_checks(self) -> Bool {
  0 <= @tape_limit_ppm <= 100_000 and every reading in @check_readings {
    reading.day != 0 and reading.is_well_formed() and are_apart(reading.from, reading.to, @markers)
  }
}

// Whether both are markers, at different places.
spec fn are_apart(from: Int, to: Int, markers: [Corner]) -> Bool {
  any a in markers {
    any b in markers {
      a.id == from and b.id == to and (a.east_mm != b.east_mm or a.north_mm != b.north_mm)
    }
  }
}

spec fn FieldBook.has_well_formed_traverses(self) -> Bool {
  @traverses.all_distinct(traverse => traverse.id)
    and every traverse in @traverses { traverse.is_well_formed(@markers) }
}

pub spec fn NamedTraverse.is_well_formed(self, markers: [Corner]) -> Bool {
  @corners.size >= 2
    and @corners.all_distinct(corner => corner)
    and grid.has_place(@corners[0], markers)
    and grid.has_place(@corners[@corners.size - 1], markers)
}

pub spec fn Observation.is_well_formed(self) -> Bool {
  Bearing { degrees, minutes, seconds } = @bearing
  @from != @to
    and 1 <= @distance_mm <= 1_000_000_000
    and (degrees >= 0 and 0 <= minutes < 60 and 0 <= seconds < 60)
    and (degrees * 60 + minutes) * 60 + seconds <= 360 * 3600
}

pub fn FieldBook.validate(self) fails Problem {
  claim succeeds == @is_well_formed()
  claim if succeeds { has_one_place_each(@markers) }

  if not (0 <= @tolerance.base_mm <= max_distance_mm and @tolerance.ratio >= 1) {
    fail :bad_tolerance
  }

  var markers = Set<Int>()
  for marker in @markers {
    if not markers.add(marker.id) { fail :duplicate_marker(marker.id) }
    if not marker.is_on_grid() { fail :off_grid(marker.id) }
  }

  for index, observation in @observations {
    if observation.from == observation.to { fail :same_ends(index) }
    if not observation.bearing.is_valid() { fail :bad_bearing(index) }
    if not 1 <= observation.distance_mm <= max_distance_mm { fail :bad_distance(index) }
  }

  var fields = Set<Int>()
  for boundary in @boundaries {
    if not fields.add(boundary.field) { fail :duplicate_field(boundary.field) }
    if boundary.corners.size < 3 or Set.of(boundary.corners).size < boundary.corners.size {
      fail :bad_boundary(boundary.field)
    }
  }

  @validate_traverses()
  @validate_checks()
  if not 0 <= @step_mm <= max_step_mm { fail :bad_step }
}

fn FieldBook.validate_traverses(self) fails Problem {
  claim succeeds == @has_well_formed_traverses()

  markers = Set.of(@markers.map(marker => marker.id))
  var ids = Set<Int>()
  for traverse in @traverses {
    if not ids.add(traverse.id) { fail :duplicate_traverse(traverse.id) }
    if not traverse.is_valid(markers) { fail :bad_traverse(traverse.id) }
  }
}

fn NamedTraverse.is_valid(self, markers: Set<Int>) -> Bool {
  @corners.size >= 2
    and Set.of(@corners).size == @corners.size
    and markers.has(@corners[0])
    and markers.has(@corners[@corners.size - 1])
}

fn FieldBook.validate_checks(self) fails Problem {
  proved require has_one_place_each(@markers)
  claim succeeds == @has_well_formed_checks()

  if not 0 <= @tape_limit_ppm <= max_tape_limit_ppm { fail :bad_tape_limit }

  markers = @markers_by_id()
  for index, reading in @check_readings {
    if reading.day == 0 { fail :bad_check_day(index) }
    from = markers.get(reading.from) else fail :bad_check_ends(index)
    to = markers.get(reading.to) else fail :bad_check_ends(index)
    if (from.east_mm, from.north_mm) == (to.east_mm, to.north_mm) { fail :bad_check_ends(index) }
    if not reading.bearing.is_valid() { fail :bad_check_bearing(index) }
    if not 1 <= reading.distance_mm <= max_distance_mm { fail :bad_check_distance(index) }
  }
}

// Surveyors write north as either 0 or 360 degrees.
fn Bearing.is_valid(self) -> Bool {
  (0 <= @degrees < 360 and 0 <= @minutes < 60 and 0 <= @seconds < 60)
    or self == Bearing { degrees: 360 }
}
