// Closes the loops of a village's field survey, and compares each field with its old record.

part rules, src/proofs/survey

import ./src/book { FieldBook, Observation }
import ./src/days { Day }
import ./src/fields { Field }
import ./src/grid { Corner }
import ./src/lines
import ./src/loops { Loop }
import ./src/placing { Correction }
import ./src/problem { Problem }
import ./src/register { Register }
import ./src/remeasuring { Remeasure }
import ./src/screening { Screening }
import ./src/ties { UntiedMarker }

pub data Report {
  // The loops that were checked, with the fields' own first. Of the routes that weren't named, it
  // leaves out most traverses that pass, and any along a line that had already been sent back.
  loops: List<Loop>,
  corners: List<Corner>,  // The markers, and each corner that could be placed, in order of number.
  corrections: List<Correction>,  // One for each observation that was used, in the book's order.
  fields: List<Field>,  // One for each boundary, in the book's order.
  remeasure: List<Remeasure>,  // Until this is empty, the corners and the areas are provisional.
  untied: List<UntiedMarker>,  // In order of number. This is only a warning.
  days: List<Day>,  // Each that an observation or a check reading mentions, in order of number.
}

// Checks the book's loops, spreads the acceptable error, and compares each field's area with the
// register's. It keeps nothing between calls, so call it again with the whole book after
// remeasuring.
export fn close(book: FieldBook, register: Register) -> Report fails Problem {
  // Malformed input is always refused, and other input only for its size.
  claim if succeeds { book.is_well_formed() and register.is_well_formed() }
  claim if book.is_well_formed() and register.is_well_formed() and fails problem {
    is_for_size(problem, book)
  }

  // rules.stet lists these by number.
  claim if succeeds { result.keeps_rules_for(book) }

  // Rule 4. The corners and areas are those that are found without the register.
  claim if succeeds { result.has_same_map(adjust(book)) }

  // Rule 6, as it applies to the old record.
  claim if succeeds {
    result.has_own_records(register) and result.has_true_differences()
  }

  // The rules that compare two calls are proved from this.
  claim if succeeds { result.is_built_from(book) }

  recorded = register.areas()
  report = adjust(book)
  Report {
    ..report,
    fields: report.fields.map(field => field.compared_with(recorded.get(field.id))),
  }
}

// Returns a problem as a line of English.
export fn explain(problem: Problem) -> Text { "{problem}" }

// Does all but the comparison. It isn't given the register, so no old area can move a corner.
fn adjust(book: FieldBook) -> Report fails Problem {
  claim if succeeds { book.is_well_formed() }
  claim if book.is_well_formed() and fails problem { is_for_size(problem, book) }
  claim if succeeds { result.keeps_rules_for(book) }
  claim if succeeds { result.is_built_from(book) and result.has_fields_from(book) }

  book.validate()
  judged = days.judge_all(book)
  undated = days.apply(book, judged)
  measured = lines.measure(undated.observations)
  screened = screening.screen(undated, measured)

  // The corners are placed from a book that has no trace of the lines that were sent back.
  kept_observations = without_sent_back(undated.observations, screened)
  kept = if kept_observations == undated.observations {
    copy measured
  } else {
    lines.measure(kept_observations)
  }

  unrounded = placing.place(book.markers, kept)
  places = placing.round_all(unrounded, book.markers, book.step_mm)

  report = Report {
    loops: screened.loops,
    corners: in_order(places),
    corrections: placing.corrections(book.observations, judged, kept, places),
    fields: fields.draw_all(book.boundaries, screened, places, unrounded),
    remeasure: remeasuring.list(book, measured, screened),
    untied: ties.find_untied(book, kept),
    days: judged.values(),
  }

  // The rest is proof. The lines that were kept are those that the claims call kept.
  prove without_days(book) == undated
  prove report.kept_from(undated) == kept_observations
  prove lines.measure(kept_observations) returns _
  prove identical(lines.measure(kept_observations), kept)

  // The report keeps the rules, in terms of the values above.
  prove every seen in undated.observations {
    if not loops.is_in_failed_loop(lines.line_of(seen), report.loops) {
      kept_observations.has(seen)
        and kept.has(lines.line_of(seen))
        and places.has(seen.from) == places.has(seen.to)
    }
  }

  prove report.uses_kept_lines(book, judged)
  prove report.keeps_map_rules(book, judged, unrounded)
  prove report.keeps_loop_rules(book, undated, measured)

  // `keeps_rules_for` works out the same values from the book.
  prove identical(lines.measure(report.kept_from(without_days(book))), kept)
  prove identical(
    placing.place(book.markers, lines.measure(report.kept_from(without_days(book)))),
    unrounded,
  )
  prove identical(lines.measure(without_days(book).observations), measured)
  report
}

fn without_sent_back(observations: [Observation], screened: Screening) -> List<Observation> {
  claim result
    == observations.filter(seen => not loops.is_in_failed_loop(lines.line_of(seen), screened.loops))

  observations.filter(seen => not screened.sent_back.has(lines.line_of(seen)))
}

fn in_order(places: placing.Places) -> List<Corner> {
  proved require every id, corner in places { corner.id == id }
  claim every corner: Corner { result.has(corner) == (places.get(corner.id) == corner) }
  claim every id: Int { grid.has_place(id, result) == places.has(id) }

  places.values().sorted_by(corner => corner.id)
}
