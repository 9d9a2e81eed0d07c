// The rules of NOTES.md, by number. `close` claims `keeps_rules_for` of every report. Each
// `pub proof fn` is a rule that follows from its claims, and src/proofs/survey.stet has the lemmas.

part of survey

// The rules that a report keeps, whatever the register says.
spec fn Report.keeps_rules_for(self, given: FieldBook) -> Bool fails Problem {
  if not given.is_well_formed() { return false }
  judged = days.judge_all(given)
  undated = without_days(given)
  measured = lines.measure(undated.observations)
  kept = lines.measure(@kept_from(undated))
  unrounded = placing.place(given.markers, kept)

  @keeps_map_rules(given, judged, unrounded)
    and @keeps_loop_rules(given, undated, measured)
    and ties.are_untied(@untied, given, kept)  // Rule 11.
    and @days == judged.values()               // Rule 13.
}

// The rules about corners and fields. `unrounded` has the corners as they were before the step.
spec fn Report.keeps_map_rules(
  self,
  given: FieldBook,
  judged: days.Days,
  unrounded: placing.Places,
) -> Bool {
  opaque
  @keeps_markers(given)  // Rule 1.
    and @shares_corners()                                                // Rule 2.
    and @has_due_statuses(given, unrounded)                              // Rules 3 and 6.
    and @has_true_areas(given)                                           // Rule 6.
    and @uses_kept_lines(given, judged)                                  // Rules 6 and 12.
    and are_reported(@corners, unrounded, given.markers, given.step_mm)  // Rule 15.
}

// The rules about loops, and the lines to measure again.
spec fn Report.keeps_loop_rules(
  self,
  given: FieldBook,
  undated: FieldBook,
  measured: lines.Measurements,
) -> Bool {
  opaque
  @checks_given_loops(given, measured)  // Rule 3.
    and @has_true_loops(given.markers_by_id(), measured)           // Rule 3.
    and @sends_back_failed_loops(given)                            // Rule 3.
    and screening.kept_traverses_close(@loops, undated, measured)  // Rule 7.
    and @lists_lines_in_doubt(given, measured)                     // Rule 8.
    and @lists_held_lines(given, measured)                         // Rule 8.
}

// Whether a refusal is for a corner, an area or a stretched distance that's too large.
spec fn is_for_size(problem: Problem, given: FieldBook) -> Bool {
  match problem {
    :off_grid(_) | :area_too_large(_) => true
    :bad_distance(_) =>
      given.is_well_formed() and days.overstretch(given.observations, days.judge_all(given))
    else => false
  }
}

// The book with its accepted observations corrected and its held ones removed. `days.apply` claims
// just what that means, and the rules about loops and kept lines are stated of this book.
fn without_days(given: FieldBook) -> FieldBook fails Problem {
  proved require given.is_well_formed()

  days.apply(given, days.judge_all(given))
}

// Rule 1. With `shares_corners`, a marker has no other place either.
spec fn Report.keeps_markers(self, given: FieldBook) -> Bool {
  every marker in given.markers { @corners.has(marker) }
}

// Rule 2. A corner has one place, and every outline uses that.
spec fn Report.shares_corners(self) -> Bool {
  book.has_one_place_each(@corners) and every field in @fields {
    every corner in field.outline { @corners.has(corner) }
  }
}

// Rule 3, as far as one report shows it. What's sent back isn't also corrected.
spec fn Report.sends_back_failed_loops(self, given: FieldBook) -> Bool {
  (every checked in @loops { checked.is_judged_by(given.tolerance) })
    and (every line: lines.Line {
      remeasuring.is_sent_back(line, @remeasure) == loops.is_in_failed_loop(line, @loops)
    })
    and every correction in @corrections {
      given.observations.get(correction.observation) is some(seen)
        and not loops.is_in_failed_loop(lines.line_of(seen), @loops)
    }
}

// Rule 3. With `lines.measure`'s claim, a loop's figures are those of the book's observations.
spec fn Report.has_true_loops(
  self,
  markers: Map<Int, Corner>,
  measured: lines.Measurements,
) -> Bool {
  every checked in @loops { checked.is_true_to(markers, measured) }
}

// Rule 3. Without this, a report could keep the rule by checking nothing.
spec fn Report.checks_given_loops(self, given: FieldBook, measured: lines.Measurements) -> Bool {
  loops.cover_fields(@loops, given.boundaries, measured)
    and loops.cover_repeats(@loops, measured)
    and loops.cover_named(@loops, given.traverses, measured)
}

// Rule 3. Whatever was observed of the lines that are sent back, the corners are the same.
pub proof fn sent_back_lines_move_nothing(one: FieldBook, other: FieldBook, register: Register) {
  claim if close(one, register) returns first and close(other, register) returns second {
    if one.markers == other.markers
        and one.step_mm == other.step_mm
        and first.kept_from(without_days(one)) == second.kept_from(without_days(other)) {
      first.corners == second.corners
    }
  }
}

// The observations of the lines that aren't sent back.
spec fn Report.kept_from(self, given: FieldBook) -> [Observation] {
  given.observations.filter(seen => not loops.is_in_failed_loop(lines.line_of(seen), @loops))
}

// Rule 4.
pub proof fn old_records_move_nothing(given: FieldBook, one: Register, other: Register) {
  claim if close(given, one) succeeds and close(given, other) succeeds {
    close(given, one).has_same_map(close(given, other))
  }
}

spec fn Report.has_same_map(self, other: Report) -> Bool {
  @corners == other.corners and @fields.size == other.fields.size and every i, field in @fields {
    field.outline == other.fields[i].outline and field.area_mm2 == other.fields[i].area_mm2
  }
}

// Rule 6.
spec fn Report.has_true_areas(self, given: FieldBook) -> Bool {
  @fields.size == given.boundaries.size
    and every i, field in @fields { field.is_true_to(given.boundaries[i]) }
}

// Rules 3 and 6. A field with a side that's sent back has no area, and a sound field has one.
spec fn Report.has_due_statuses(self, given: FieldBook, unrounded: placing.Places) -> Bool {
  @fields.size == given.boundaries.size and every i, field in @fields {
    boundary = given.boundaries[i]
    is_placed = boundary.corners.all(id => grid.has_place(id, @corners))
    field.has_due_status(boundary, @loops, is_placed, unrounded)
  }
}

// Rule 6. A kept line has both ends placed or neither, so with rule 1, each corner that kept lines
// join to a marker has a place. If its ends are placed, each observation of it has a correction,
// unless it's held.
spec fn Report.uses_kept_lines(self, given: FieldBook, judged: days.Days) -> Bool {
  every index, seen in given.observations {
    is_placed = grid.has_place(seen.from, @corners)
    if days.is_held(seen, judged) {
      not any correction in @corrections { correction.observation == index }
    } else if not loops.is_in_failed_loop(lines.line_of(seen), @loops) {
      is_placed == grid.has_place(seen.to, @corners)
        and if is_placed {
          any correction in @corrections { correction.observation == index }
        }
    }
  }
}

spec fn Report.has_own_records(self, given: Register) -> Bool {
  every field in @fields { given.gives(field.id, field.recorded_mm2) }
}

spec fn Report.has_true_differences(self) -> Bool {
  every field in @fields {
    if field.area_mm2 is some(area) and field.recorded_mm2 is some(recorded) {
      field.difference_mm2 is some(difference) and recorded + difference == area
    } else {
      field.difference_mm2 is none
    }
  }
}

// Rule 8. An office signs off when nothing is listed, so no line that's in doubt may be left out.
spec fn Report.lists_lines_in_doubt(self, given: FieldBook, measured: lines.Measurements) -> Bool {
  every line: lines.Line {
    remeasuring.is_listed(line, @remeasure)
      == remeasuring.is_in_doubt(line, given, measured, @loops)
  }
}

spec fn Report.lists_held_lines(self, given: FieldBook, measured: lines.Measurements) -> Bool {
  every line: lines.Line {
    if not loops.is_in_failed_loop(line, @loops) {
      remeasuring.is_listed_as_held(line, @remeasure)
        == remeasuring.is_wholly_held(line, given.observations, measured)
    }
  }
}

// Rule 8. It's stated of the book, and not of the report's loops.
pub proof fn named_traverses_close_when_signed_off(given: FieldBook, register: Register) {
  claim if close(given, register) returns report and report.remeasure.is_empty() {
    every traverse in given.traverses {
      loops.is_sound(
        traverse,
        given.markers_by_id(),
        lines.measure(without_days(given).observations),
        given.tolerance,
      )
    }
  }

  if close(given, register) returns report and report.remeasure.is_empty() {
    (markers, measured) = (given.markers_by_id(), lines.measure(without_days(given).observations))
    prove every traverse in given.traverses {
      every checked in report.loops {
        if checked.is_along(traverse) {
          loops.is_sound(traverse, markers, measured, given.tolerance)
        }
      }
    } by {
      prove checked.has(lines.Line.between(traverse.corners[0], traverse.corners[1]))
      loops.accepted_is_sound(checked, traverse, markers, measured, given.tolerance)
    }
  }
}

// Rule 12. The two books may have any observations and check readings on the days that they hold.
pub proof fn held_days_move_nothing(one: FieldBook, other: FieldBook, register: Register) {
  require other
    == FieldBook { ..one, observations: other.observations, check_readings: other.check_readings }
  claim if close(one, register) returns first and close(other, register) returns second {
    (a, b) = (days.judge_all(one), days.judge_all(other))
    if days.unheld(one.observations, a) == days.unheld(other.observations, b)
        and days.unheld(one.check_readings, a) == days.unheld(other.check_readings, b) {
      first.corners == second.corners
    }
  }

  if one.is_well_formed() and other.is_well_formed() { days.held_days_leave_no_trace(one, other) }
}

// Rule 12.
pub proof fn days_only_correct_and_hold(given: FieldBook, register: Register) {
  claim if close(given, register) returns report
      and close(without_days(given), register) returns by_hand {
    report.loops == by_hand.loops and report.has_same_map(by_hand)
  }

  if given.is_well_formed() { days.applying_twice_changes_nothing(given) }
}

// Whether these are just the corners that were placed, each as the step has it reported.
spec fn are_reported(
  corners: [Corner],
  unrounded: placing.Places,
  markers: [Corner],
  step_mm: Int,
) -> Bool {
  opaque
  (every id: Int { grid.has_place(id, corners) == unrounded.has(id) }) and every corner in corners {
    unrounded.get(corner.id) is some(own) and placing.is_reported_as(corner, own, markers, step_mm)
  }
}

fn without_step(given: FieldBook) -> FieldBook { FieldBook { ..given, step_mm: 0 } }

// Rule 15, and the rounding that it follows from.
pub proof fn step_only_rounds_corners(given: FieldBook, register: Register) {
  claim if close(given, register) returns stepped
      and close(without_step(given), register) returns unstepped {
    are_rounded(stepped.corners, unstepped.corners, given.markers, given.step_mm)
      and are_within_half_a_step(stepped.corners, unstepped.corners, given.step_mm)
  }

  step_keeps_same_lines(given, register)
  if close(given, register) returns stepped
      and close(without_step(given), register) returns unstepped {
    unrounded = placing.place(given.markers, lines.measure(stepped.kept_from(without_days(given))))
    prove are_reported(unstepped.corners, unrounded, given.markers, 0)
    prove are_reported(stepped.corners, unrounded, given.markers, given.step_mm)
  }
}

// Whether the same corners are placed, and each that isn't a marker is rounded to the step.
spec fn are_rounded(
  stepped: [Corner],
  unstepped: [Corner],
  markers: [Corner],
  step_mm: Int,
) -> Bool {
  (every id: Int { grid.has_place(id, stepped) == grid.has_place(id, unstepped) })
    and every corner in stepped {
      every unrounded in unstepped {
        if corner.id == unrounded.id and not grid.has_place(corner.id, markers) {
          corner.is_rounded_from(unrounded, max(step_mm, 1))
        }
      }
    }
}

spec fn are_within_half_a_step(stepped: [Corner], unstepped: [Corner], step_mm: Int) -> Bool {
  every corner in stepped {
    every unrounded in unstepped {
      if corner.id == unrounded.id {
        2 * (corner.east_mm - unrounded.east_mm).abs() <= step_mm
          and 2 * (corner.north_mm - unrounded.north_mm).abs() <= step_mm
      }
    }
  }
}

// Rule 15.
pub proof fn step_judges_nothing(given: FieldBook, register: Register) {
  claim if close(given, register) returns stepped
      and close(without_step(given), register) returns unstepped {
    stepped.days == unstepped.days
      and stepped.loops == unstepped.loops
      and stepped.remeasure == unstepped.remeasure
      and stepped.untied == unstepped.untied
  }

  if given.is_well_formed() { screening_ignores_step(given) }
}

// Rule 10. The fuller book may have any number of other fields, in any order.
pub proof fn more_fields_clear_nothing(given: FieldBook, fuller: FieldBook, register: Register) {
  require fuller == FieldBook { ..given, boundaries: fuller.boundaries }
  require every boundary in given.boundaries { fuller.boundaries.has(boundary) }
  claim if close(given, register) returns before and close(fuller, register) returns after {
    if before.sends_back_a_line() { after.sends_back_a_line() }
  }

  if close(given, register) returns before and close(fuller, register) returns after {
    (a, b) = (without_days(given), without_days(fuller))
    prove b == FieldBook { ..a, boundaries: fuller.boundaries }
    screening.more_fields_fail_too(a, b, lines.measure(a.observations))
    prove if screening.has_failure(before.loops) { screening.has_failure(after.loops) }
  }

  // In both books, a line is sent back just when a loop fails.
  failures_send_back(given, register)
  failures_send_back(fuller, register)
}

spec fn Report.sends_back_a_line(self) -> Bool {
  any item in @remeasure { item.reason is :failed_loop }
}

// Rule 13.
pub proof fn accepted_days_have_long_readings(given: FieldBook, register: Register) {
  claim if close(given, register) returns report {
    every day in report.days {
      if day.status is :accepted {
        days.has_two_long(given.check_readings.filter(reading => reading.day == day.id))
      }
    }
  }
}

// Rule 6. A field that has an area with the step and without it runs the same way round in both.
pub proof fn inside_out_fields_get_no_area(given: FieldBook, register: Register) {
  claim if close(given, register) returns stepped
      and close(without_step(given), register) returns unstepped {
    stepped.fields.size == unstepped.fields.size and every i, field in stepped.fields {
      if field.area_mm2 is not none and unstepped.fields[i].area_mm2 is not none {
        grid.is_clockwise_ring(field.outline) == grid.is_clockwise_ring(unstepped.fields[i].outline)
      }
    }
  }

  step_keeps_same_lines(given, register)
  if close(given, register) returns stepped
      and close(without_step(given), register) returns unstepped {
    unrounded = placing.place(given.markers, lines.measure(stepped.kept_from(without_days(given))))
    same_way_round(stepped, unstepped, given, unrounded)
  }
}
