// Lists the lines that the team has to go back to.

import ./book { Boundary, FieldBook, NamedTraverse, Observation }
import ./lines { Line, Measurements }
import ./loops { Loop }
import ./screening { Screening }
import ./walks

pub type Reason =
  | failed_loop  // It's in a loop that exceeds the tolerance, so it placed no corner.
  | unmeasured   // It's a side of a field or a leg of a named traverse, and has no observation.
  | unchecked    // It's in no loop, so a blunder in it wouldn't show. It's used as it was measured.
  | held         // It was only observed on days that are held, so it counts as unmeasured.

// A line to measure. The likeliest to be wrong are in many failed loops and few accepted ones.
pub data Remeasure { line: Line, reason: Reason, failed_loops: Int, accepted_loops: Int }

// Returns each such line once, with the likeliest to be wrong first. The book still has its held
// observations, which weren't measured.
pub fn list(book: FieldBook, measured: Measurements, screening: Screening) -> List<Remeasure> {
  claim every line: Line { is_sent_back(line, result) == screening.sent_back.has(line) }
  claim every line: Line {
    is_listed(line, result) == is_in_doubt(line, book, measured, screening.loops)
  }

  claim every line: Line {
    if not screening.sent_back.has(line) {
      is_listed_as_held(line, result) == is_wholly_held(line, book.observations, measured)
    }
  }

  failed = count_by_line(screening.loops.filter(checked => not checked.is_accepted))
  accepted = count_by_line(screening.loops.filter(checked => checked.is_accepted))

  found = find_reasons(book, measured, screening).map((line, reason) => Remeasure {
    line,
    reason,
    failed_loops: failed.get(line) else 0,
    accepted_loops: accepted.get(line) else 0,
  })

  found.sorted_by(item => (-item.failed_loops, item.accepted_loops, item.line))
}

pub spec fn is_sent_back(line: Line, items: [Remeasure]) -> Bool {
  any item in items { item.line == line and item.reason is :failed_loop }
}

pub spec fn is_listed(line: Line, items: [Remeasure]) -> Bool {
  any item in items { item.line == line }
}

pub spec fn is_listed_as_held(line: Line, items: [Remeasure]) -> Bool {
  any item in items { item.line == line and item.reason is :held }
}

// Whether a line was observed, but none of its observations went into a measurement.
pub spec fn is_wholly_held(
  line: Line,
  observations: [Observation],
  measured: Measurements,
) -> Bool {
  lines.is_observed(line, observations) and not measured.has(line)
}

// Whether a line is in a loop that failed, or was measured and is in no loop, or wasn't measured
// and is a side or a leg or has held observations.
pub spec fn is_in_doubt(line: Line, book: FieldBook, measured: Measurements, all: [Loop]) -> Bool {
  loops.is_in_failed_loop(line, all)
    or if measured.has(line) {
      not any checked in all { checked.has(line) }
    } else {
      is_needed(line, book) or lines.is_observed(line, book.observations)
    }
}

spec fn is_needed(line: Line, book: FieldBook) -> Bool {
  (any boundary in book.boundaries { walks.has_line(boundary.ring(), line) })
    or any traverse in book.traverses { walks.has_line(traverse.corners, line) }
}

fn find_reasons(
  book: FieldBook,
  measured: Measurements,
  screening: Screening,
) -> Map<Line, Reason> {
  claim every line: Line {
    (result.get(line) == :failed_loop) == screening.sent_back.has(line)
  }

  claim every line: Line {
    result.has(line) == is_in_doubt(line, book, measured, screening.loops)
  }

  claim every line: Line {
    if not screening.sent_back.has(line) {
      (result.get(line) == :held) == is_wholly_held(line, book.observations, measured)
    }
  }

  var reasons = Map<Line, Reason>()
  needed = sides_of(book.boundaries) + legs_of(book.traverses)
  for at, line in needed {
    invariant every key: Line {
      reasons.has(key) == (needed[..at].has(key) and not measured.has(key))
    }

    if not measured.has(line) { reasons[line] = :unmeasured }
  }

  in_loops = lines_of(screening.loops)
  spec unmeasured = reasons
  for line, _ in measured {
    invariant every key: Line {
      reasons.has(key)
        == (unmeasured.has(key)
          or (measured.has(key) and not _rest.has(key) and not in_loops.has(key)))
    }

    if not in_loops.has(line) { reasons[line] = :unchecked }
  }

  held = held_lines(book.observations, measured)
  spec others = reasons
  prove every key: Line { others.get(key) != :held }
  for at, line in held {
    invariant every key: Line {
      reasons.get(key) == if held[..at].has(key) { some(:held) } else { others.get(key) }
    }

    reasons[line] = :held
  }

  spec earlier = reasons
  for line in screening.sent_back {
    invariant every key: Line {
      screening.sent_back.has(key) or reasons.get(key) == earlier.get(key)
    }

    reasons[line] = :failed_loop
  }

  reasons
}

fn held_lines(observations: [Observation], measured: Measurements) -> List<Line> {
  claim every line: Line {
    result.has(line) == is_wholly_held(line, observations, measured)
  }

  observations.map(lines.line_of).filter(line => not measured.has(line))
}

fn sides_of(boundaries: [Boundary]) -> List<Line> {
  claim every line: Line {
    result.has(line) == any boundary in boundaries { walks.has_line(boundary.ring(), line) }
  }

  boundaries.flat_map(boundary => lines.along(boundary.walk()))
}

fn legs_of(traverses: [NamedTraverse]) -> List<Line> {
  claim every line: Line {
    result.has(line) == any traverse in traverses { walks.has_line(traverse.corners, line) }
  }

  traverses.flat_map(traverse => lines.along(traverse.corners))
}

fn lines_of(all: [Loop]) -> Set<Line> {
  claim every line: Line {
    result.has(line) == any checked in all { checked.has(line) }
  }

  Set.of(all.flat_map(checked => lines.along(checked.corners)))
}

fn count_by_line(checked_loops: [Loop]) -> Map<Line, Int> {
  var counts = Map<Line, Int>()
  for checked in checked_loops {
    for line in Set.of(lines.along(checked.corners)) { counts.increment(line) }
  }

  counts
}
