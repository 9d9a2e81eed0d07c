// Lists the lines that the team has to go back to.

import ./book { Boundary }
import ./lines { Line, Measurements }
import ./loops { Loop }
import ./screening { Screening }

pub type Reason =
  | failed_loop  // It's in a loop that exceeds the tolerance, so it placed no corner.
  | unmeasured   // It's a side of a field, and has no observation.
  | unchecked    // It's in no loop, so a blunder in it wouldn't show. It's used as it was measured.

// A line to measure. The likeliest to be wrong are in many failed loops and few accepted ones.
pub data Remeasure { line: Line, reason: Reason, failed_loops: Int, accepted_loops: Int }

// Returns each such line once, with the likeliest to be wrong first.
pub fn list(
  boundaries: [Boundary],
  measured: Measurements,
  screening: Screening,
) -> List<Remeasure> {
  claim every line: Line { is_sent_back(line, result) == screening.sent_back.has(line) }

  failed = count_by_line(screening.loops.filter(checked => not checked.is_accepted))
  accepted = count_by_line(screening.loops.filter(checked => checked.is_accepted))

  found = find_reasons(boundaries, measured, screening).map((line, reason) => Remeasure {
    line,
    reason,
    failed_loops: failed.get(line) else 0,
    accepted_loops: accepted.get(line) else 0,
  })

  found.sorted_by(item => (-item.failed_loops, item.accepted_loops, item.line))
}

pub spec fn is_sent_back(line: Line, items: [Remeasure]) -> Bool {
  any item in items { item.line == line and item.reason is :failed_loop }
}

fn find_reasons(
  boundaries: [Boundary],
  measured: Measurements,
  screening: Screening,
) -> Map<Line, Reason> {
  claim every line: Line {
    (result.get(line) == :failed_loop) == screening.sent_back.has(line)
  }

  var reasons = Map<Line, Reason>()
  for side in boundaries.flat_map(boundary => lines.along(boundary.walk())) {
    if not measured.has(side) { reasons[side] = :unmeasured }
  }

  in_loops = Set.of(screening.loops.flat_map(checked => lines.along(checked.corners)))
  for line, _ in measured {
    if not in_loops.has(line) { reasons[line] = :unchecked }
  }

  for line in screening.sent_back { reasons[line] = :failed_loop }
  reasons
}

fn count_by_line(checked_loops: [Loop]) -> Map<Line, Int> {
  var counts = Map<Line, Int>()
  for checked in checked_loops {
    for line in Set.of(lines.along(checked.corners)) { counts.increment(line) }
  }

  counts
}
