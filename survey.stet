// Closes the loops of a village's field survey, and compares each field with its old record.

part rules

import ./src/book { FieldBook }
import ./src/days { Day }
import ./src/fields { Field }
import ./src/grid { Corner }
import ./src/lines
import ./src/loops { Loop }
import ./src/placing { Correction }
import ./src/problem { Problem }
import ./src/register { Register }
import ./src/remeasuring { Remeasure }
import ./src/screening
import ./src/ties { UntiedMarker }

pub data Report {
  // The loops that were checked, with the fields' own first. Of the routes that weren't named, it
  // leaves out most traverses that pass, and any along a line that had already been sent back.
  loops: List<Loop>,
  corners: List<Corner>,  // The markers, and each corner that could be placed, in order of number.
  corrections: List<Correction>,  // One for each observation that was used, in the book's order.
  fields: List<Field>,  // One for each boundary, in the book's order.
  remeasure: List<Remeasure>,  // Until this is empty, the corners and the areas are provisional.
  untied: List<UntiedMarker>,  // In order of number. This is only a warning.
  days: List<Day>,  // Each that an observation or a check reading mentions, in order of number.
}

// Checks the book's loops, spreads the acceptable error, and compares each field's area with the
// register's. It keeps nothing between calls, so call it again with the whole book after
// remeasuring.
export fn close(book: FieldBook, register: Register) -> Report fails Problem {
  claim if succeeds { book.is_well_formed() and register.is_well_formed() }
  claim if book.is_well_formed() and register.is_well_formed() {
    succeeds
      or fails :off_grid(_)
      or fails :area_too_large(_)
      or (fails :bad_distance(_) and days.overstretch(book.observations, days.judge_all(book)))
  }

  claim if succeeds { result.days == days.judge_all(book).values() }
  claim if succeeds { result.loops == loops_from(without_days(book)) }
  claim if succeeds { result.remeasure == remeasure_from(book, without_days(book)) }
  claim if succeeds { result.keeps_markers(book) and result.shares_corners() }
  claim if succeeds {
    result.sends_back_failed_loops(book) and result.has_true_areas(book)
  }

  claim if succeeds {
    result.corners == corners_from(book.markers, result.kept_from(without_days(book)), book.step_mm)
  }

  claim if succeeds {
    unrounded = placing.place(book.markers, lines.measure(result.kept_from(without_days(book))))
    are_reported(result.corners, unrounded, book.markers, book.step_mm)
  }

  claim if succeeds {
    kept = lines.measure(result.kept_from(without_days(book)))
    result.lists_untied_markers(book, kept) and result.untied == ties.find_untied(book, kept)
  }

  claim if succeeds {
    unrounded = placing.place(book.markers, lines.measure(result.kept_from(without_days(book))))
    result.has_due_statuses(book, unrounded) and result.uses_kept_lines(book, days.judge_all(book))
  }

  claim if succeeds {
    measured = lines.measure(without_days(book).observations)
    result.has_true_loops(book.markers_by_id(), measured)
      and result.checks_given_loops(book, measured)
      and result.has_closing_traverses(without_days(book), measured)
      and result.lists_lines_in_doubt(book, measured)
      and result.lists_held_lines(book, measured)
  }

  claim if succeeds {
    result.has_own_records(register) and result.has_true_differences()
  }

  claim if succeeds { result.has_same_map(adjust(book)) }

  recorded = register.areas()
  report = adjust(book)
  Report {
    ..report,
    fields: report.fields.map(field => field.compared_with(recorded.get(field.id))),
  }
}

// Returns a problem as a line of English.
export fn explain(problem: Problem) -> Text { "{problem}" }

// Does all but the comparison. It isn't given the register, so no old area can move a corner.
fn adjust(book: FieldBook) -> Report fails Problem {
  claim if succeeds { book.is_well_formed() }
  claim if book.is_well_formed() {
    succeeds
      or fails :off_grid(_)
      or fails :area_too_large(_)
      or (fails :bad_distance(_) and days.overstretch(book.observations, days.judge_all(book)))
  }

  claim if succeeds { result.days == days.judge_all(book).values() }
  claim if succeeds { result.loops == loops_from(without_days(book)) }
  claim if succeeds { result.remeasure == remeasure_from(book, without_days(book)) }
  claim if succeeds { result.keeps_markers(book) and result.shares_corners() }
  claim if succeeds {
    result.sends_back_failed_loops(book) and result.has_true_areas(book)
  }

  claim if succeeds {
    result.corners == corners_from(book.markers, result.kept_from(without_days(book)), book.step_mm)
  }

  claim if succeeds {
    unrounded = placing.place(book.markers, lines.measure(result.kept_from(without_days(book))))
    are_reported(result.corners, unrounded, book.markers, book.step_mm)
  }

  claim if succeeds {
    kept = lines.measure(result.kept_from(without_days(book)))
    result.lists_untied_markers(book, kept) and result.untied == ties.find_untied(book, kept)
  }

  claim if succeeds {
    unrounded = placing.place(book.markers, lines.measure(result.kept_from(without_days(book))))
    result.has_due_statuses(book, unrounded) and result.uses_kept_lines(book, days.judge_all(book))
  }

  claim if succeeds {
    measured = lines.measure(without_days(book).observations)
    result.has_true_loops(book.markers_by_id(), measured)
      and result.checks_given_loops(book, measured)
      and result.has_closing_traverses(without_days(book), measured)
      and result.lists_lines_in_doubt(book, measured)
      and result.lists_held_lines(book, measured)
  }

  claim if succeeds {
    result.fields == fields_from(without_days(book), result.kept_from(without_days(book)))
  }

  book.validate()
  judged = days.judge_all(book)
  undated = days.apply(book, judged)
  measured = lines.measure(undated.observations)
  screened = screening.screen(undated, measured)

  // The corners are placed from a book that has no trace of the lines that were sent back.
  kept_observations =
    undated.observations.filter(seen => not screened.sent_back.has(lines.line_of(seen)))
  proof filter_same(
    undated.observations,
    seen => not screened.sent_back.has(lines.line_of(seen)),
    seen => not loops.is_in_failed_loop(lines.line_of(seen), screened.loops),
  )
  kept = if kept_observations == undated.observations {
    copy measured
  } else {
    lines.measure(kept_observations)
  }

  unrounded = placing.place(book.markers, kept)
  places = placing.round_all(unrounded, book.markers, book.step_mm)
  prove every seen in undated.observations {
    if not loops.is_in_failed_loop(lines.line_of(seen), screened.loops) {
      kept_observations.has(seen)
        and kept.has(lines.line_of(seen))
        and places.has(seen.from) == places.has(seen.to)
    }
  }

  Report {
    loops: screened.loops,
    corners: in_order(places),
    corrections: placing.corrections(book.observations, judged, kept, places),
    fields: fields.draw_all(book.boundaries, screened, places, unrounded),
    remeasure: remeasuring.list(book, measured, screened),
    untied: ties.find_untied(book, kept),
    days: judged.values(),
  }
}

fn in_order(places: placing.Places) -> List<Corner> {
  proved require every id, corner in places { corner.id == id }
  claim every corner: Corner { result.has(corner) == (places.get(corner.id) == corner) }
  claim every id: Int { grid.has_place(id, result) == places.has(id) }

  places.values().sorted_by(corner => corner.id)
}
