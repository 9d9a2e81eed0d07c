// What the tests of the whole library share, to get a report and to read it.

import ../survey { Report }
import ../src/loops { Loop }
import ../src/register { Register }
import ../src/remeasuring { Reason, Remeasure }

pub const no_records = Register { units: [], records: [] }

pub fn failed_loops(report: Report) -> List<Loop> {
  report.loops.filter(checked => not checked.is_accepted)
}

// The ends of each line to measure again, and why, in the order given.
pub fn listed(remeasure: [Remeasure]) -> List<(Int, Int, Reason)> {
  remeasure.map(item => (item.line.from, item.line.to, item.reason))
}

// The ends of each line that's sent back, in order of number.
pub fn sent_back(report: Report) -> List<(Int, Int)> {
  report.remeasure
    .filter(item => item.reason is :failed_loop)
    .map(item => (item.line.from, item.line.to))
    .sorted()
}

// Each untied marker, and whether it was observed.
pub fn warnings(report: Report) -> List<(Int, Bool)> {
  report.untied.map(marker => (marker.id, marker.is_observed))
}
