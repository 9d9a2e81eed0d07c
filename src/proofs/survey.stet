// Why the rules that compare two calls of `close` hold.
//
// No claim says just which loops are found, or where the solver puts a corner. But the same code
// gives the same answer to the same arguments. So `loops_from` and its like redo the steps of
// `adjust` that lead to one part of a report, from only what that part may depend on. Two books
// that agree on those arguments then agree on that part. They're never run.

part of survey

spec fn Report.is_built_from(self, given: FieldBook) -> Bool fails Problem {
  if not given.is_well_formed() { return false }
  undated = without_days(given)
  kept = @kept_from(undated)
  @loops == loops_from(undated)
    and @remeasure == remeasure_from(given, undated)
    and @corners == corners_from(given.markers, kept, given.step_mm)
    and @untied == ties.find_untied(given, lines.measure(kept))
}

// This only holds until the fields are compared with the register.
spec fn Report.has_fields_from(self, given: FieldBook) -> Bool fails Problem {
  if not given.is_well_formed() { return false }
  undated = without_days(given)
  @fields == fields_from(undated, @kept_from(undated))
}

// The loops that a book with no days gives, with nothing else to go on.
fn loops_from(undated: FieldBook) -> List<Loop> {
  proved require undated.is_well_formed()

  screening.screen(undated, lines.measure(undated.observations)).loops
}

// Its fields, given the observations that are kept.
fn fields_from(undated: FieldBook, kept: [Observation]) -> List<Field> fails Problem {
  proved require undated.is_well_formed(), book.has_one_place_each(undated.markers)
  proved require every seen in kept { seen.is_well_formed() }

  screened = screening.screen(undated, lines.measure(undated.observations))
  unrounded = placing.place(undated.markers, lines.measure(kept))
  fields.draw_all(
    undated.boundaries,
    screened,
    placing.round_all(unrounded, undated.markers, undated.step_mm),
    unrounded,
  )
}

// Its lines to measure again, given the book that still has the held observations.
fn remeasure_from(given: FieldBook, undated: FieldBook) -> List<Remeasure> {
  proved require undated.is_well_formed()

  measured = lines.measure(undated.observations)
  remeasuring.list(given, measured, screening.screen(undated, measured))
}

// The corners that these markers and observations give at this step, with nothing else to go on.
fn corners_from(markers: [Corner], observations: [Observation], step_mm: Int) -> List<Corner>
    fails Problem {
  proved require book.has_one_place_each(markers)
  proved require every seen in observations { seen.is_well_formed() }
  claim if succeeds {
    are_reported(result, placing.place(markers, lines.measure(observations)), markers, step_mm)
  }

  in_order(placing.round_all(placing.place(markers, lines.measure(observations)), markers, step_mm))
}

proof fn step_keeps_same_lines(given: FieldBook, register: Register) {
  claim if close(given, register) returns stepped
      and close(without_step(given), register) returns unstepped {
    stepped.kept_from(without_days(given)) == unstepped.kept_from(without_days(without_step(given)))
  }

  if given.is_well_formed() { screening_ignores_step(given) }
}

proof fn screening_ignores_step(given: FieldBook) {
  require given.is_well_formed()
  claim if without_days(given) returns a and without_days(without_step(given)) returns b {
    a.observations == b.observations
      and loops_from(a) == loops_from(b)
      and remeasure_from(given, a) == remeasure_from(without_step(given), b)
  }
}

proof fn failures_send_back(given: FieldBook, register: Register) {
  claim if close(given, register) returns report {
    report.sends_back_a_line() == screening.has_failure(report.loops)
  }

  if close(given, register) returns report {
    (markers, measured) = (given.markers_by_id(), lines.measure(without_days(given).observations))
    prove every item in report.remeasure {
      if item.reason is :failed_loop { loops.is_in_failed_loop(item.line, report.loops) }
    }

    prove every checked in report.loops {
      if not checked.is_accepted { report.sends_back_a_line() }
    } by {
      loops.failed_has_line(checked, markers, measured, given.tolerance)
    }
  }
}

// Without a step, a field's outline is the one that its status was judged against.
proof fn same_way_round(
  stepped: Report,
  unstepped: Report,
  given: FieldBook,
  unrounded: placing.Places,
) {
  require stepped.has_due_statuses(given, unrounded), stepped.has_true_areas(given)
  require unstepped.has_due_statuses(given, unrounded), unstepped.has_true_areas(given)
  require unstepped.shares_corners(), are_reported(unstepped.corners, unrounded, given.markers, 0)
  claim every i, field in stepped.fields {
    if field.area_mm2 is not none and unstepped.fields[i].area_mm2 is not none {
      grid.is_clockwise_ring(field.outline) == grid.is_clockwise_ring(unstepped.fields[i].outline)
    }
  } by {
    prove unstepped.fields[i].outline == fields.outline_in(unrounded, given.boundaries[i])
  }
}
