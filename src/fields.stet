// Gives a field its outline and area from the placed corners, or says why it has none yet.

import ./book { Boundary }
import ./grid { Corner }
import ./lines { Line }
import ./placing { Places }
import ./problem { Problem }
import ./screening { Screening }

// A field has the first of these that applies.
pub type FieldStatus =
  | unmeasured_side
  | failed_loop     // Its own loop exceeds the tolerance.
  | side_sent_back  // Its own loop closes, but one of its sides is in another that doesn't.
  | no_marker       // No accepted lines join it to a marker.
  | crosses_itself  // Its outline crosses or touches itself, so it has no one area.
  | adjusted

pub data Field {
  id: Int,
  status: FieldStatus,
  // Its corners in the boundary's order. This is empty unless it's adjusted or crosses itself.
  outline: List<Corner> = [],
  area_mm2: Int? = none,        // Only an adjusted field has this.
  recorded_mm2: Int? = none,    // Only a field that's in the register has this.
  difference_mm2: Int? = none,  // The area less the recorded area, if it has both.
}

// Whether this is the boundary's field, and if it's adjusted, has its corners and the area inside
// them.
pub spec fn Field.is_true_to(self, boundary: Boundary) -> Bool {
  if @id != boundary.field { return false }
  area_mm2 = @area_mm2 else return @status is not :adjusted
  @status is :adjusted
    and grid.is_area(area_mm2, @outline)
    and @outline.size == boundary.corners.size
    and every i, corner in @outline { corner.id == boundary.corners[i] }
}

pub spec fn Field.is_drawn_from(self, places: Places) -> Bool {
  every corner in @outline { places.get(corner.id) == corner }
}

pub fn draw_all(boundaries: [Boundary], screening: Screening, places: Places) -> List<Field>
    fails Problem {
  proved require every id, corner in places { corner.id == id }
  claim succeeds or fails :area_too_large(_)
  claim if succeeds {
    every field in result { field.is_drawn_from(places) }
  }

  claim if succeeds {
    result.size == boundaries.size and every i, field in result { field.is_true_to(boundaries[i]) }
  }

  verdicts = Map.of(screening.loops, checked => (checked.kind, checked.is_accepted))
  boundaries.map(boundary => {
    match obstacle(boundary, verdicts.get(:field(boundary.field)), screening.sent_back) {
      some(status) => Field { id: boundary.field, status }
      none => draw(boundary, places)
    }
  })
}

// Returns why a field's sides can't be used yet, if they can't. It has no verdict if it has no
// loop.
fn obstacle(boundary: Boundary, verdict: Bool?, sent_back: Set<Line>) -> FieldStatus? {
  is_accepted = verdict else return :unmeasured_side
  if not is_accepted { return :failed_loop }
  if lines.along(boundary.walk()).any(side => sent_back.has(side)) { return :side_sent_back }
  none
}

// Draws a field whose sides were all accepted.
fn draw(boundary: Boundary, places: Places) -> Field fails Problem {
  proved require every id, corner in places { corner.id == id }
  claim succeeds or fails :area_too_large(_)
  claim if succeeds { result.is_drawn_from(places) and result.is_true_to(boundary) }

  id = boundary.field
  if not boundary.corners.all(corner => places.has(corner)) {
    return Field { id, status: :no_marker }
  }

  outline = boundary.corners.map(corner => places[corner])
  if not grid.is_simple(outline) { return Field { id, status: :crosses_itself, outline } }

  area_mm2 = grid.area(outline) else fail :area_too_large(id)
  Field { id, status: :adjusted, outline, area_mm2 }
}

// Returns the field with its old area beside its new one.
pub fn Field.compared_with(self, recorded_mm2: Int?) -> Field {
  difference_mm2 = if (@area_mm2, recorded_mm2) is (some(area), some(recorded)) {
    some(area - recorded)
  } else {
    none
  }

  Field { ..self, recorded_mm2, difference_mm2 }
}
