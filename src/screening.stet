// Checks all of a survey's loops, and keeps the lines of those that fail out of the adjustment.

part proofs/screening

import ./book { Boundary, FieldBook, NamedTraverse, Tolerance }
import ./grid { Corner }
import ./lines { Line, Measurements }
import ./loops { Loop, LoopKind }
import ./routes
import ./traverses
import ./walks

pub type Screening {
  pub readonly tolerance: Tolerance,
  pub readonly loops: List<Loop> = [],
  pub readonly sent_back: Set<Line> = Set(),
}
  claim every checked in @loops { checked.is_judged_by(@tolerance) }
  claim every line: Line {
    @sent_back.has(line) == loops.is_in_failed_loop(line, @loops)
  }

pub spec fn Screening.is_true_to(self, markers: Map<Int, Corner>, measured: Measurements) -> Bool {
  every checked in @loops { checked.is_true_to(markers, measured) }
}

pub spec fn Screening.covers(self, boundaries: [Boundary], measured: Measurements) -> Bool {
  loops.cover_fields(@loops, boundaries, measured) and loops.cover_repeats(@loops, measured)
}

// Whether the traverses close, among the measured lines that are in none of these loops that
// failed.
pub spec fn kept_traverses_close(checked: [Loop], book: FieldBook, measured: Measurements) -> Bool {
  opaque
  any markers: Map<Int, Corner> {
    book.has_markers(markers) and any kept: Measurements {
      are_kept(kept, measured, checked) and traverses.all_close(markers, kept, book.tolerance)
    }
  }
}

spec fn are_kept(kept: Measurements, measured: Measurements, checked: [Loop]) -> Bool {
  every line: Line {
    identical(
      kept.get(line),
      if loops.is_in_failed_loop(line, checked) { none } else { measured.get(line) },
    )
  }
}

pub fn screen(book: FieldBook, measured: Measurements) -> Screening {
  proved require lines.are_ordered(measured)
  claim result.tolerance == book.tolerance
  claim result.is_true_to(book.markers_by_id(), measured)
  claim result.covers(book.boundaries, measured)
  claim loops.cover_named(result.loops, book.traverses, measured)
  claim kept_traverses_close(result.loops, book, measured)

  // Rule 10 rests on this, as proofs/screening explains.
  spec round = Round { markers: book.markers_by_id(), measured, tolerance: book.tolerance }
  claim has_failure(result.loops) == round.fails_for(book.boundaries, book.traverses)

  markers = book.markers_by_id()
  var screening = screen_fields_and_repeats(book, measured)
  spec earlier = screening
  screening.check_named_traverses(book.traverses, markers, measured)
  screening.check_routes(book.boundaries, markers, measured)
  proof still_covers(screening, earlier, book.boundaries, measured)
  screening
}

fn screen_fields_and_repeats(book: FieldBook, measured: Measurements) -> Screening {
  proved require lines.are_ordered(measured)
  claim result.tolerance == book.tolerance and result.covers(book.boundaries, measured)
  claim every markers: Map<Int, Corner> { result.is_true_to(markers, measured) }

  spec round = Round { markers: book.markers_by_id(), measured, tolerance: book.tolerance }
  claim has_failure(result.loops)
    == (round.any_field_fails(book.boundaries) or round.any_repeat_fails())

  var screening = Screening { tolerance: book.tolerance }
  for at, boundary in book.boundaries {
    invariant loops.cover_fields(screening.loops, book.boundaries[..at], measured)
    invariant every checked in screening.loops { walks.is_measured(checked.corners, measured) }
    invariant has_failure(screening.loops) == round.any_field_fails(book.boundaries[..at])

    if loops.check_field(boundary, measured, book.tolerance) is some(checked) {
      screening.record(checked)
    }
  }

  spec of_fields = screening
  for line, _ in measured {
    invariant screening.follows(of_fields)
    invariant every done, measurement in measured {
      if not _rest.has(done) and measurement.offsets.size >= 2 {
        any checked in screening.loops { checked.repeats(done) }
      }
    }

    invariant has_failure(screening.loops)
      == (has_failure(of_fields.loops)
        or any done, _ in measured { not _rest.has(done) and round.repeat_fails(done) })

    if loops.check_repeats(line, measured, book.tolerance) is some(checked) {
      screening.record(checked)
    }
  }

  screening
}

// Like a field, each is checked whatever else has failed, so their order makes no difference.
fn Screening.check_named_traverses(
  edit self,
  named: [NamedTraverse],
  markers: Map<Int, Corner>,
  measured: Measurements,
) {
  proved require @is_true_to(markers, measured)
  claim @follows(old self) and @is_true_to(markers, measured)
  claim loops.cover_named(@loops, named, measured)

  spec round = Round { markers, measured, tolerance: old @tolerance }
  claim has_failure(@loops) == (has_failure(old @loops) or round.any_named_fails(named))

  for at, traverse in named {
    invariant @follows(old self) and @is_true_to(markers, measured)
    invariant loops.cover_named(@loops, named[..at], measured)
    invariant has_failure(@loops) == (has_failure(old @loops) or round.any_named_fails(named[..at]))

    if loops.check_named_traverse(traverse, markers, measured, @tolerance) is some(checked) {
      @record(checked)
    }
  }
}

// Returns the measurements of the lines that haven't been sent back.
fn Screening.kept(self, measured: Measurements) -> Measurements {
  claim every line: Line {
    result.has(line) == (measured.has(line) and not @sent_back.has(line))
  }

  claim are_kept(result, measured, @loops)
  claim has_failure(@loops) or identical(result, measured)

  if @sent_back.is_empty() { return measured }
  measured.filter((line, _) => not @sent_back.has(line))
}

// Taking out a failed route doesn't always take out its error. If a marker is wrong, every other
// route to it is too. So the lines that are left are checked again, until none of their loops fail.
// A round in which any fails leaves fewer lines for the next, so the rounds end.
fn Screening.check_routes(
  edit self,
  boundaries: [Boundary],
  markers: Map<Int, Corner>,
  measured: Measurements,
) {
  proved require @is_true_to(markers, measured), lines.are_ordered(measured)
  proved require every id, marker in markers { marker.id == id }
  claim @follows(old self) and @is_true_to(markers, measured)
  claim any kept: Measurements {
    are_kept(kept, measured, @loops) and traverses.all_close(markers, kept, @tolerance)
  }

  spec round = Round { markers, measured, tolerance: old @tolerance }
  claim has_failure(@loops) == (has_failure(old @loops) or round.any_route_fails(boundaries))

  stretches = boundaries.flat_map(boundary => measured_stretches(boundary, markers, measured))
  prove round.any_walk_fails(stretches) == round.any_stretch_fails(boundaries)

  field_rings = Set.of(boundaries.map(boundary => sorted_lines(boundary.walk())))
  var passed = Set<SortedLines>()
  loop {
    invariant @follows(old self) and @is_true_to(markers, measured)
    invariant has_failure(@loops) == has_failure(old @loops)
      or (has_failure(@loops) and round.any_route_fails(boundaries))

    due = routes.find(@kept(measured), markers.keys()) + copy stretches
    var failed = @check_each(due, markers, measured, field_rings, edit passed)

    // Traverses wait for the circuits, which are shorter, and pin an error on fewer lines. They
    // don't wait for the routes between markers. A wrong marker may have hundreds, and a round only
    // finds a few, where one search for traverses finds them all.
    if not failed.has(:circuit) { failed += @check_shortest_traverses(markers, measured) }
    if failed.is_empty() { return }
  }
}

// Returns a boundary's stretches between markers, leaving out any with a line that's unmeasured.
fn measured_stretches(
  boundary: Boundary,
  markers: Map<Int, Corner>,
  measured: Measurements,
) -> List<List<Int>> {
  routes
    .stretches(boundary, corner => markers.has(corner))
    .filter(corners => lines.along(corners).all(line => measured.has(line)))
}

// Returns the kind of each route that it sent back. One that passes isn't recorded if it's a
// field's own ring, as most circuits are, or if it has `passed` before.
fn Screening.check_each(
  edit self,
  due: [List<Int>],
  markers: Map<Int, Corner>,
  measured: Measurements,
  field_rings: Set<SortedLines>,
  edit passed: Set<SortedLines>,
) -> List<LoopKind> {
  proved require @is_true_to(markers, measured)
  claim @follows(old self) and @is_true_to(markers, measured)
  claim if result.is_empty() { identical(@sent_back, old @sent_back) }

  spec round = Round { markers, measured, tolerance: old @tolerance }
  claim has_failure(@loops) == (has_failure(old @loops) or round.any_walk_fails(due))
  claim result.is_empty() or has_failure(@loops)

  in_order = shortest_first(due, markers, measured, @tolerance)
  var failed = List<LoopKind>()
  for at, checked in in_order {
    invariant has_failure(@loops) == (has_failure(old @loops) or has_failure(in_order[..at]))
    invariant failed.is_empty() or has_failure(@loops)

    // When a short loop has failed, a longer one that shares a line with it proves nothing more.
    sides = sorted_lines(checked.corners)
    if sides.any(line => @sent_back.has(line)) { continue }

    if not checked.is_accepted {
      failed.push(checked.kind)
      @record(checked)
    } else if not field_rings.has(sides) and passed.add(sides) {
      @record(checked)
    }
  }

  failed
}

// Returns the kind of each traverse that it sent back. Those share no line, so it records them
// all. It records none that pass.
fn Screening.check_shortest_traverses(
  edit self,
  markers: Map<Int, Corner>,
  measured: Measurements,
) -> List<LoopKind> {
  proved require @is_true_to(markers, measured), lines.are_ordered(measured)
  proved require every id, marker in markers { marker.id == id }
  claim @follows(old self) and @is_true_to(markers, measured)
  claim if result.is_empty() {
    any kept: Measurements {
      are_kept(kept, measured, @loops) and traverses.all_close(markers, kept, @tolerance)
    }
  }

  spec round = Round { markers, measured, tolerance: old @tolerance }
  claim has_failure(@loops) == (has_failure(old @loops) or round.any_traverse_fails())
  claim result.is_empty() or has_failure(@loops)

  kept = @kept(measured)
  failing = traverses.find_failing(kept, markers, @tolerance)
  prove are_kept(kept, measured, @loops)
  if failing.is_empty() { return [] }

  in_order = shortest_first(failing, markers, measured, @tolerance)
  for at, checked in in_order {
    invariant at == 0 or has_failure(@loops)

    if checked.is_accepted {
      panic("a traverse that failed in the search fails as a route")
    }

    @record(checked)
  }

  in_order.map(checked => checked.kind)
}

// Checks each of these routes, and returns their loops in order of precedence.
fn shortest_first(
  due: [List<Int>],
  markers: Map<Int, Corner>,
  measured: Measurements,
  tolerance: Tolerance,
) -> List<Loop> {
  claim result.size == due.size and every checked in result {
    checked.is_judged_by(tolerance)
      and checked.is_true_to(markers, measured)
      and checked.kind is not :field(_)
  }

  spec round = Round { markers, measured, tolerance }
  claim has_failure(result) == round.any_walk_fails(due)

  found = due.map(corners => loops.check_route(corners, markers, measured, tolerance))
  found.sorted_by(precedence)
}

// Of routes that are equally long, those that pass come first. Those that fail are in order of
// their lines, and not their corners, since the way that a boundary is listed mustn't choose among
// them.
fn precedence(route: Loop) -> (Int, SortedLines, List<Int>) {
  failed_lines = if route.is_accepted { SortedLines() } else { sorted_lines(route.corners) }
  (route.length_mm, failed_lines, route.corners)
}

// A walk's lines, which are the same wherever it begins and whichever way it goes.
type SortedLines = List<Line>

fn sorted_lines(corners: [Int]) -> SortedLines { lines.along(corners).sorted() }

fn Screening.record(edit self, checked: Loop) {
  proved require checked.is_judged_by(@tolerance)
  claim @tolerance == old @tolerance and @loops == old @loops + [checked]
  claim if checked.is_accepted { identical(@sent_back, old @sent_back) }

  if not checked.is_accepted { @sent_back.extend(lines.along(checked.corners)) }
  @loops.push(checked)
}
