// Checks all of a survey's loops, and keeps the lines of those that fail out of the adjustment.

import ./book { Boundary, FieldBook, Tolerance }
import ./grid { Corner }
import ./lines { Line, Measurements }
import ./loops { Loop }
import ./routes
import ./traverses

pub type Screening {
  pub readonly tolerance: Tolerance,
  pub readonly loops: List<Loop> = [],
  pub readonly sent_back: Set<Line> = Set(),
}
  claim every checked in @loops { checked.is_judged_by(@tolerance) }
  claim every line: Line {
    @sent_back.has(line) == loops.is_in_failed_loop(line, @loops)
  }

pub spec fn Screening.is_true_to(self, markers: Map<Int, Corner>, measured: Measurements) -> Bool {
  every checked in @loops { checked.is_true_to(markers, measured) }
}

pub spec fn Screening.covers(self, boundaries: [Boundary], measured: Measurements) -> Bool {
  loops.cover_fields(@loops, boundaries, measured) and loops.cover_repeats(@loops, measured)
}

// Whether this has the loops of an earlier screening, and after them none of a field's.
spec fn Screening.follows(self, earlier: Screening) -> Bool {
  @tolerance == earlier.tolerance
    and @loops.size >= earlier.loops.size
    and every i, checked in @loops {
      if i < earlier.loops.size {
        checked == earlier.loops[i]
      } else {
        checked.kind is not :field(_)
      }
    }
}

pub fn screen(book: FieldBook, measured: Measurements) -> Screening {
  proved require lines.are_ordered(measured)
  claim result.tolerance == book.tolerance
  claim result.is_true_to(book.markers_by_id(), measured)
  claim result.covers(book.boundaries, measured)

  markers = book.markers_by_id()
  var screening = Screening { tolerance: book.tolerance }
  for at, boundary in book.boundaries {
    invariant loops.cover_fields(screening.loops, book.boundaries[..at], measured)
    invariant every checked in screening.loops { loops.is_measured(checked.corners, measured) }

    if loops.check_field(boundary, measured, book.tolerance) is some(checked) {
      screening.record(checked)
    }
  }

  spec of_fields = screening
  for line, _ in measured {
    invariant screening.follows(of_fields)
    invariant every done, measurement in measured {
      if not _rest.has(done) and measurement.offsets.size >= 2 {
        any checked in screening.loops { checked.repeats(done) }
      }
    }

    if loops.check_repeats(line, measured, book.tolerance) is some(checked) {
      screening.record(checked)
    }
  }

  spec of_repeats = screening
  screening.check_routes(book.boundaries, markers, measured)
  proof still_covers(screening, of_repeats, of_fields, book.boundaries, measured)
  screening
}

proof fn still_covers(
  last: Screening,
  of_repeats: Screening,
  of_fields: Screening,
  boundaries: [Boundary],
  measured: Measurements,
) {
  require last.follows(of_repeats), of_repeats.follows(of_fields)
  require loops.cover_fields(of_fields.loops, boundaries, measured),
    loops.cover_repeats(of_repeats.loops, measured)
  claim last.covers(boundaries, measured)

  prove every i, checked in of_repeats.loops { last.loops[i] == checked }
  prove every i, checked in of_fields.loops { last.loops[i] == checked }
}

// Returns the measurements that may place corners.
pub fn Screening.accepted(self, measured: Measurements) -> Measurements {
  claim every line: Line {
    result.has(line) == (measured.has(line) and not @sent_back.has(line))
  }

  measured.filter((line, _) => not @sent_back.has(line))
}

// Taking out a failed route doesn't always take out its error. If a marker is wrong, every other
// route to it is too. So the lines that are left are checked again, until none of their loops fail.
fn Screening.check_routes(
  edit self,
  boundaries: [Boundary],
  markers: Map<Int, Corner>,
  measured: Measurements,
) {
  proved require @is_true_to(markers, measured), lines.are_ordered(measured)
  claim @follows(old self) and @is_true_to(markers, measured)

  fields = boundaries.map(boundary => lines.along(boundary.walk()))
  stretches = boundaries
    .flat_map(boundary => routes.stretches(boundary, corner => markers.has(corner)))
    .filter(corners => lines.along(corners).all(line => measured.has(line)))

  var seen = Set<List<Line>>()
  loop {
    sent_back_before = @sent_back.size
    left = @accepted(measured)
    @check_each(
      routes.find(left, markers.keys(), fields) + copy stretches,
      markers,
      measured,
      edit seen,
    )
    if @sent_back.size > sent_back_before { continue }

    // Traverses come last, since the loops above are shorter, and pin an error on fewer lines.
    @check_each(traverses.find_failing(left, markers, @tolerance), markers, measured, edit seen)
    if @sent_back.size == sent_back_before { return }
  }
}

// `seen` has the sides of each route that's been recorded, so that none passes twice. One that
// has passed can still fail from its other end, where its error may round the other way.
fn Screening.check_each(
  edit self,
  walks: [List<Int>],
  markers: Map<Int, Corner>,
  measured: Measurements,
  edit seen: Set<List<Line>>,
) {
  proved require @is_true_to(markers, measured)
  claim @follows(old self) and @is_true_to(markers, measured)

  found = walks.map(corners => loops.check_route(corners, markers, measured, @tolerance))

  // When a short loop has failed, a longer one that shares a line with it proves nothing more.
  for checked in found.sorted_by(route => (route.length_mm, route.corners[..])) {
    sides = lines.along(checked.corners).sorted()
    if sides.any(line => @sent_back.has(line)) { continue }
    if seen.add(sides) or not checked.is_accepted { @record(checked) }
  }
}

fn Screening.record(edit self, checked: Loop) {
  proved require checked.is_judged_by(@tolerance)
  claim @tolerance == old @tolerance and @loops == old @loops + [checked]

  if not checked.is_accepted { @sent_back.extend(lines.along(checked.corners)) }
  @loops.push(checked)
}
