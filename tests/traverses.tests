// Tries the whole library on traverses between markers.

import random
import ../survey { Report, close }
import ../src/book { Boundary, FieldBook, Tolerance }
import ../src/lines { Line }
import ../src/loops { Loop }
import ../src/register { Register }
import ../src/samples { corner, observe }

const no_records = Register { units: [], records: [] }

fn Report.failed(self) -> List<Loop> { @loops.filter(checked => not checked.is_accepted) }

fn Report.sent_back(self) -> List<(Int, Int)> {
  @remeasure
    .filter(item => item.reason is :failed_loop)
    .map(item => (item.line.from, item.line.to))
    .sorted()
}

// A traverse between markers 2 and 3, which are 200 m apart, with a good tie from marker 1.
//
//            1
//            |
//     2 ---- 4 ---- 3
fn tied_traverse(west_mm: Int, east_mm: Int) -> FieldBook {
  FieldBook {
    markers: [corner(1, 0, 90_000), corner(2, -100_000, 0), corner(3, 100_000, 0)],
    observations: [
      observe(1, 4, 180, 90_000),
      observe(2, 4, 90, west_mm),
      observe(4, 3, 90, east_mm),
    ],
    boundaries: [],
    tolerance: Tolerance { base_mm: 30, ratio: 2000 },
  }
}

test "a good tie doesn't hide a traverse that's over the tolerance" {
  report = close(tied_traverse(100_120, 100_120), no_records)
  expect report.failed() is [route] and route.corners == [2, 4, 3]
  expect report.failed()[0]
    is Loop { kind: :between_markers, length_mm: 200_240, error_mm: 240, allowed_mm: 130, .. }
  expect report.sent_back() == [(2, 4), (3, 4)] and report.remeasure.size == 2
  expect report.corrections.map(correction => correction.observation) == [0]
  expect report.corners.has(corner(4, 0, 0))
}

test "a traverse at the tolerance is accepted, and isn't listed" {
  report = close(tied_traverse(100_065, 100_065), no_records)
  expect report.remeasure.is_empty() and report.corners.has(corner(4, 0, 0))
  expect report.loops.map(checked => checked.corners) == [[2, 4, 1], [3, 4, 1]]
}

test "a traverse that's one millimeter over is sent back" {
  report = close(tied_traverse(100_065, 100_066), no_records)
  expect report.failed() is [Loop { error_mm: 131, allowed_mm: 130, .. }]
  expect report.sent_back() == [(2, 4), (3, 4)]
}

test "a field that closes waits for the traverse along its side" {
  var book = tied_traverse(100_120, 100_120)
  book.observations.extend([
    observe(3, 5, 180, 50_000),
    observe(5, 6, 270, 100_120),
    observe(6, 4, 0, 50_000),
  ])

  book.boundaries.push(Boundary { field: 9, corners: [4, 3, 5, 6] })
  report = close(book, no_records)
  expect report.sent_back() == [(2, 4), (3, 4)]
  expect report.fields[0].status == :side_sent_back and report.fields[0].area_mm2 is none
  expect report.corners[3..]
    == [corner(4, -37, 0), corner(5, 100_021, -50_000), corner(6, -58, -50_000)]
}

test "the shortest route that's left is checked too, in any order of the book" (seed: u32) {
  var rng = random.new(seed), book = tied_traverse(100_120, 100_120)
  book.observations.extend([
    observe(2, 7, 180, 5000),
    observe(7, 8, 90, 100_120),
    observe(8, 9, 90, 100_120),
    observe(9, 3, 0, 5000),
    observe(8, 4, 0, 5000),
  ])

  rng.shuffle(edit book.markers)
  rng.shuffle(edit book.observations)
  report = close(book, no_records)
  expect report.failed().map(route => (route.corners, route.error_mm, route.allowed_mm))
    == [([2, 4, 3], 240, 130), ([2, 7, 8, 9, 3], 240, 135)]
  expect report.sent_back() == [(2, 4), (2, 7), (3, 4), (3, 9), (7, 8), (8, 9)]
  expect report.remeasure.size == 6
  expect report.corners[3..] == [corner(4, 0, 0), corner(8, 0, -5000)]
}
