// Why one more field can't clear a book, and why later checks leave each field its loop.
//
// Until a loop fails, every line is kept. So whether any fails is settled by the first round of
// checks. Each of those belongs to one field, or doesn't depend on the fields at all.

part of screening

pub spec fn has_failure(all: [Loop]) -> Bool {
  any checked in all { not checked.is_accepted }
}

// What the first round's checks depend on, apart from the fields.
spec data Round { markers: Map<Int, Corner>, measured: Measurements, tolerance: Tolerance }

spec fn Round.fails_for(self, boundaries: [Boundary], named: [NamedTraverse]) -> Bool {
  @any_field_fails(boundaries)
    or @any_repeat_fails()
    or @any_named_fails(named)
    or @any_route_fails(boundaries)
}

spec fn Round.any_field_fails(self, boundaries: [Boundary]) -> Bool {
  any boundary in boundaries {
    loops.check_field(boundary, @measured, @tolerance) is some(checked) and not checked.is_accepted
  }
}

spec fn Round.any_repeat_fails(self) -> Bool {
  any line, _ in @measured { @repeat_fails(line) }
}

spec fn Round.repeat_fails(self, line: Line) -> Bool {
  loops.check_repeats(line, @measured, @tolerance) is some(checked) and not checked.is_accepted
}

spec fn Round.any_named_fails(self, named: [NamedTraverse]) -> Bool {
  any traverse in named {
    loops.check_named_traverse(traverse, @markers, @measured, @tolerance) is some(checked)
      and not checked.is_accepted
  }
}

spec fn Round.any_route_fails(self, boundaries: [Boundary]) -> Bool {
  @any_stretch_fails(boundaries)
    or @any_walk_fails(routes.find(@measured, @markers.keys()))
    or @any_traverse_fails()
}

spec fn Round.any_stretch_fails(self, boundaries: [Boundary]) -> Bool {
  any boundary in boundaries {
    @any_walk_fails(measured_stretches(boundary, @markers, @measured))
  }
}

spec fn Round.any_traverse_fails(self) -> Bool {
  traverses.find_failing(@measured, @markers, @tolerance).size > 0
}

spec fn Round.any_walk_fails(self, due: [List<Int>]) -> Bool {
  any corners in due {
    not loops.check_route(corners, @markers, @measured, @tolerance).is_accepted
  }
}

pub proof fn more_fields_fail_too(given: FieldBook, fuller: FieldBook, measured: Measurements) {
  require lines.are_ordered(measured),
    fuller == FieldBook { ..given, boundaries: fuller.boundaries }
  require every boundary in given.boundaries { fuller.boundaries.has(boundary) }
  claim if screen(given, measured) returns before and screen(fuller, measured) returns after {
    if has_failure(before.loops) { has_failure(after.loops) }
  }
}

// Whether this has the loops of an earlier screening, and after them none of a field's.
spec fn Screening.follows(self, earlier: Screening) -> Bool {
  @tolerance == earlier.tolerance
    and @loops.size >= earlier.loops.size
    and every i, checked in @loops {
      if i < earlier.loops.size {
        checked == earlier.loops[i]
      } else {
        checked.kind is not :field(_)
      }
    }
}

proof fn still_covers(
  later: Screening,
  earlier: Screening,
  boundaries: [Boundary],
  measured: Measurements,
) {
  require later.follows(earlier), earlier.covers(boundaries, measured)
  claim later.covers(boundaries, measured)
}
