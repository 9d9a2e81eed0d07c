// Checks all of a survey's loops, and keeps the lines of those that fail out of the adjustment.

import ./book { FieldBook, Tolerance }
import ./grid { Corner }
import ./lines { Line, Measurements }
import ./loops { Loop }
import ./routes
import ./traverses

pub type Screening {
  pub readonly tolerance: Tolerance,
  pub readonly loops: List<Loop> = [],
  pub readonly sent_back: Set<Line> = Set(),
}
  claim every checked in @loops { checked.is_accepted != checked.exceeds(@tolerance) }
  claim every line: Line {
    @sent_back.has(line) == loops.is_in_failed_loop(line, @loops)
  }

pub fn screen(book: FieldBook, measured: Measurements) -> Screening {
  claim result.tolerance == book.tolerance

  var screening = Screening { tolerance: book.tolerance }
  for boundary in book.boundaries {
    if loops.check_field(boundary, measured, book.tolerance) is some(checked) {
      screening.record(checked)
    }
  }

  for line, measurement in measured {
    if loops.check_repeats(line, measurement, book.tolerance) is some(checked) {
      screening.record(checked)
    }
  }

  screening.check_routes(book, measured)
  screening
}

// Returns the measurements that may place corners.
pub fn Screening.accepted(self, measured: Measurements) -> Measurements {
  claim every line: Line {
    result.has(line) == (measured.has(line) and not @sent_back.has(line))
  }

  measured.filter((line, _) => not @sent_back.has(line))
}

// Taking out a failed route doesn't always take out its error. If a marker is wrong, every other
// route to it is too. So the lines that are left are checked again, until none of their loops fail.
fn Screening.check_routes(edit self, book: FieldBook, measured: Measurements) {
  claim @tolerance == old @tolerance

  markers = Map.of(book.markers, marker => (marker.id, marker))
  fields = book.boundaries.map(boundary => lines.along(boundary.walk()))
  stretches = book.boundaries
    .flat_map(boundary => routes.stretches(boundary, corner => markers.has(corner)))
    .filter(corners => lines.along(corners).all(line => measured.has(line)))

  var seen = Set<List<Line>>()
  loop {
    sent_back_before = @sent_back.size
    left = @accepted(measured)
    @check_each(
      routes.find(left, markers.keys(), fields) + copy stretches,
      markers,
      measured,
      edit seen,
    )
    if @sent_back.size > sent_back_before { continue }

    // Traverses come last, since the loops above are shorter, and pin an error on fewer lines.
    @check_each(traverses.find_failing(left, markers, @tolerance), markers, measured, edit seen)
    if @sent_back.size == sent_back_before { return }
  }
}

// `seen` has the sides of each route that's been recorded, so that none is reported twice.
fn Screening.check_each(
  edit self,
  walks: [List<Int>],
  markers: Map<Int, Corner>,
  measured: Measurements,
  edit seen: Set<List<Line>>,
) {
  claim @tolerance == old @tolerance

  found = walks.map(corners => loops.check_route(corners, markers, measured, @tolerance))

  // When a short loop has failed, a longer one that shares a line with it proves nothing more.
  for checked in found.sorted_by(route => (route.length_mm, route.corners[..])) {
    sides = lines.along(checked.corners).sorted()
    if not sides.any(line => @sent_back.has(line)) and seen.add(sides) { @record(checked) }
  }
}

fn Screening.record(edit self, checked: Loop) {
  proved require checked.is_accepted != checked.exceeds(@tolerance)
  claim @tolerance == old @tolerance

  if not checked.is_accepted { @sent_back.extend(lines.along(checked.corners)) }
  @loops.push(checked)
}
