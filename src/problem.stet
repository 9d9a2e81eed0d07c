// The mistakes in a caller's input that stop a whole call. A bad measurement isn't one of them: it
// comes back in the report, as lines to measure again.

pub type Problem =
  | bad_tolerance
  | duplicate_marker(Int)    // This holds a corner's number.
  | off_grid(Int)            // This holds a corner's number.
  | bad_bearing(Int)         // This holds an observation's index, from 0.
  | bad_distance(Int)        // This holds an observation's index, from 0.
  | same_ends(Int)           // This holds an observation's index, from 0.
  | duplicate_field(Int)     // This holds a field's number.
  | bad_boundary(Int)        // This holds a field's number.
  | duplicate_unit(Int)      // This holds a unit's number.
  | bad_unit(Int)            // This holds a unit's number.
  | unknown_unit(Int)        // This holds a unit's number.
  | duplicate_record(Int)    // This holds a field's number.
  | bad_record(Int)          // This holds a field's number.
  | area_too_large(Int)      // This holds a field's number.
  | duplicate_traverse(Int)  // This holds a named traverse's number.
  | bad_traverse(Int)        // This holds a named traverse's number.
  | bad_tape_limit
  | bad_check_day(Int)       // This holds a check reading's index, from 0.
  | bad_check_ends(Int)      // This holds a check reading's index, from 0.
  | bad_check_bearing(Int)   // This holds a check reading's index, from 0.
  | bad_check_distance(Int)  // This holds a check reading's index, from 0.
  | bad_step

pub Problem is Shown {
  fn text(self) -> Text {
    match self {
      :bad_tolerance => "the tolerance needs a base from 0 to 1,000 km, and a ratio of 1 or more"
      :duplicate_marker(corner) => "marker {corner} is given twice"
      :off_grid(corner) => "corner {corner} has a coordinate beyond 100,000 km"
      :bad_bearing(index) => "the observation at index {index} has an impossible bearing"
      :bad_distance(index) => "the observation at index {index} isn't from 1 mm to 1,000 km long"
      :same_ends(index) => "the observation at index {index} starts and ends at the same corner"
      :duplicate_field(field) => "field {field} has two boundaries"
      :bad_boundary(field) => "field {field} needs at least three corners, each listed once"
      :duplicate_unit(unit) => "unit {unit} is given twice"
      :bad_unit(unit) => "unit {unit} needs a count and an area of 1 or more"
      :unknown_unit(unit) => "a record uses unit {unit}, which has no conversion"
      :duplicate_record(field) => "field {field} has two records"
      :bad_record(field) => "the record of field {field} has no amount, or a negative one"
      :area_too_large(field) =>
        "an area of field {field} doesn't fit in 64 bits of square millimeters"
      :duplicate_traverse(traverse) => "traverse {traverse} is given twice"
      :bad_traverse(traverse) =>
        "traverse {traverse} needs to run from one marker to another, with each corner listed once"
      :bad_tape_limit => "the tape limit isn't from 0 to 100,000 parts per million"
      :bad_check_day(index) => "the check reading at index {index} has no day"
      :bad_check_ends(index) =>
        "the check reading at index {index} isn't between two markers at different places"
      :bad_check_bearing(index) => "the check reading at index {index} has an impossible bearing"
      :bad_check_distance(index) =>
        "the check reading at index {index} isn't from 1 mm to 1,000 km long"
      :bad_step => "the step isn't from 1 to 1,000 mm"
    }
  }
}
