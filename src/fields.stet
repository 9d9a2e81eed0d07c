// Gives a field its outline and area from the placed corners, or says why it has none yet.

import ./book { Boundary }
import ./grid { Corner }
import ./lines { Line }
import ./loops { Loop }
import ./placing { Places }
import ./problem { Problem }
import ./screening { Screening }
import ./walks

// A field has the first of these that applies.
pub type FieldStatus =
  | unmeasured_side
  | failed_loop     // Its own loop exceeds the tolerance.
  | side_sent_back  // Its own loop closes, but one of its sides is in another that doesn't.
  | no_marker       // No kept lines join it to a marker.
  | crosses_itself  // Its outline crosses or touches itself, so it has no one area.
  | inside_out      // Rounding to the step reversed the way that its outline runs round it.
  | adjusted

pub data Field {
  id: Int,
  status: FieldStatus,
  // Its corners in the boundary's order, if it's adjusted, crosses itself or is inside out.
  outline: List<Corner> = [],
  area_mm2: Int? = none,        // Only an adjusted field has this.
  recorded_mm2: Int? = none,    // Only a field that's in the register has this.
  difference_mm2: Int? = none,  // The area less the recorded area, if it has both.
}

// Whether this is the boundary's field, and if it's adjusted, has its corners and the area inside
// them.
pub spec fn Field.is_true_to(self, boundary: Boundary) -> Bool {
  if @id != boundary.field { return false }
  area_mm2 = @area_mm2 else return @status is not :adjusted
  @status is :adjusted and grid.is_area(area_mm2, @outline) and @follows(boundary)
}

spec fn Field.follows(self, boundary: Boundary) -> Bool {
  @outline.size == boundary.corners.size
    and every i, corner in @outline { corner.id == boundary.corners[i] }
}

// Whether a field is held up by the first thing that's wrong with it, and is adjusted if nothing
// is. `unrounded` has the corners as they were before the step.
pub spec fn Field.has_due_status(
  self,
  boundary: Boundary,
  checked: [Loop],
  is_placed: Bool,
  unrounded: Places,
) -> Bool {
  if not any own in checked { own.is_around(boundary) } { return @is_held_up(:unmeasured_side) }
  if has_side_in_failed_loop(boundary, checked) {
    return any own in checked {
      own.is_around(boundary)
        and @is_held_up(if own.is_accepted { :side_sent_back } else { :failed_loop })
    }
  }

  @is_drawn_if(is_placed, boundary, unrounded)
}

spec fn Field.is_drawn_if(self, is_placed: Bool, boundary: Boundary, unrounded: Places) -> Bool {
  if not is_placed { return @is_held_up(:no_marker) }
  if not @follows(boundary) { return false }
  if not grid.is_simple_ring(@outline) { return @status == :crosses_itself }

  before_step = outline_in(unrounded, boundary)
  is_reversed = grid.is_simple_ring(before_step)
    and grid.is_clockwise_ring(before_step) != grid.is_clockwise_ring(@outline)
  @status == if is_reversed { :inside_out } else { :adjusted }
}

// The outline that these places give a boundary, if they have all of its corners.
pub spec fn outline_in(places: Places, boundary: Boundary) -> [Corner] {
  boundary.corners.map(id => places.get(id) else Corner { id, east_mm: 0, north_mm: 0 })
}

spec fn Field.is_held_up(self, reason: FieldStatus) -> Bool {
  @status == reason and @outline.size == 0 and @area_mm2 is none
}

spec fn has_side_in_failed_loop(boundary: Boundary, checked: [Loop]) -> Bool {
  any side: Line {
    walks.has_line(boundary.ring(), side) and loops.is_in_failed_loop(side, checked)
  }
}

pub spec fn Field.is_drawn_from(self, places: Places) -> Bool {
  every corner in @outline { places.get(corner.id) == corner }
}

// `places` has the corners as they're reported, and `unrounded` as they were before the step.
pub fn draw_all(
  boundaries: [Boundary],
  screening: Screening,
  places: Places,
  unrounded: Places,
) -> List<Field> fails Problem {
  proved require every id, corner in places { corner.id == id }
  proved require boundaries.all_distinct(boundary => boundary.field)
  proved require every boundary in boundaries { boundary.corners.size >= 3 }
  proved require loops.have_boundaries(screening.loops, boundaries)
  claim succeeds or fails :area_too_large(_)
  claim if succeeds {
    every field in result { field.is_drawn_from(places) }
  }

  claim if succeeds {
    result.size == boundaries.size and every i, field in result { field.is_true_to(boundaries[i]) }
  }

  claim if succeeds {
    every i, field in result {
      field.has_due_status(
        boundaries[i],
        screening.loops,
        boundaries[i].corners.all(id => places.has(id)),
        unrounded,
      )
    }
  }

  verdicts = Map.of(screening.loops, checked => (checked.kind, checked.is_accepted))
  boundaries.map(boundary => {
    verdict = verdicts.get(:field(boundary.field))

    prove match verdict {
      some(is_accepted) => any own in screening.loops {
        own.is_around(boundary) and own.is_accepted == is_accepted
      }
      none => not any own in screening.loops { own.is_around(boundary) }
    }

    prove if verdict == false { has_side_in_failed_loop(boundary, screening.loops) } by {
      prove every own in screening.loops {
        if own.is_around(boundary) {
          own.has(Line.between(boundary.ring()[0], boundary.ring()[1]))
        }
      }
    }

    match obstacle(boundary, verdict, screening) {
      some(status) => Field { id: boundary.field, status }
      none => draw(boundary, places, unrounded)
    }
  })
}

// Returns why a field's sides can't be used yet, if they can't. It has no verdict if it has no
// loop.
fn obstacle(boundary: Boundary, verdict: Bool?, screening: Screening) -> FieldStatus? {
  claim if verdict == true {
    result
      == if has_side_in_failed_loop(boundary, screening.loops) {
        some(:side_sent_back)
      } else {
        none
      }
  }

  claim if verdict == false { result == :failed_loop }
  claim if verdict is none { result == :unmeasured_side }

  is_accepted = verdict else return :unmeasured_side
  if not is_accepted { return :failed_loop }
  sides = lines.along(boundary.walk())
  if sides.any(side => screening.sent_back.has(side)) { return :side_sent_back }
  none
}

// Draws a field whose sides were all kept.
fn draw(boundary: Boundary, places: Places, unrounded: Places) -> Field fails Problem {
  proved require every id, corner in places { corner.id == id }
  claim succeeds or fails :area_too_large(_)
  claim if succeeds { result.is_drawn_from(places) and result.is_true_to(boundary) }
  claim if succeeds {
    result.is_drawn_if(boundary.corners.all(id => places.has(id)), boundary, unrounded)
  }

  id = boundary.field
  if not boundary.corners.all(corner => places.has(corner)) {
    return Field { id, status: :no_marker }
  }

  outline = boundary.corners.map(corner => places[corner])
  if not grid.is_simple(outline) { return Field { id, status: :crosses_itself, outline } }

  before_step = boundary.corners.map(corner => unrounded[corner])
  if grid.is_clockwise(before_step) != grid.is_clockwise(outline) and grid.is_simple(before_step) {
    return Field { id, status: :inside_out, outline }
  }

  area_mm2 = grid.area(outline) else fail :area_too_large(id)
  Field { id, status: :adjusted, outline, area_mm2 }
}

// Returns the field with its old area beside its new one.
pub fn Field.compared_with(self, recorded_mm2: Int?) -> Field {
  difference_mm2 = if (@area_mm2, recorded_mm2) is (some(area), some(recorded)) {
    some(area - recorded)
  } else {
    none
  }

  Field { ..self, recorded_mm2, difference_mm2 }
}
