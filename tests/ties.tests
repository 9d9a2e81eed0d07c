// Tries the whole library on markers that check nothing.

import random
import ../survey { close }
import ../src/book { FieldBook }
import ../src/lines { Line }
import ../src/samples { box, corner, observe, ramble, with_traverses }
import ./reports { no_records, warnings }

// A box that's really 100 m by 100 m, with markers at corners 1 and 3. The second is booked as
// `far_marker`, and each side as `side_mm`.
fn square(far_marker: Int, side_mm: Int) -> FieldBook {
  var book = box(side_mm, side_mm)
  book.markers.push(corner(far_marker, 100_000, 100_000))
  book
}

test "a mistyped marker leaves both untied, which is only a warning" {
  report = close(square(33, 99_000), no_records)
  expect warnings(report) == [(1, true), (33, false)]
  expect report.fields[0].status == :adjusted and report.fields[0].area_mm2 == 9_801_000_000
  expect report.remeasure.is_empty()
}

test "lines that are sent back tie nothing, and still count as observed" {
  report = close(square(3, 99_000), no_records)
  expect report.remeasure.size == 4 and report.remeasure.all(item => item.reason is :failed_loop)
  expect warnings(report) == [(1, true), (3, true)]
}

test "only the untied markers are listed, in order of number" {
  var book = square(3, 100_000)
  expect warnings(close(book, no_records)).is_empty()
  book.markers.extend([corner(20, 900_000, 0), corner(10, 500_000, 0)])
  book.observations.push(observe(10, 11, 90, 50_000))
  expect warnings(close(book, no_records)) == [(10, true), (20, false)]
}

test "a survey's only marker is untied, and one with no markers lists none" {
  var book = square(3, 100_000)
  book.markers.truncate(1)
  expect warnings(close(book, no_records)) == [(1, true)]
  book.markers.clear()
  expect warnings(close(book, no_records)).is_empty()
}

// A plain model of the corners that these lines join to one, which is among them.
fn joined_to(start: Int, kept: [Line]) -> Set<Int> {
  var reached = Set.of([start])
  while kept.first_where(line => reached.has(line.from) != reached.has(line.to)) is some(line) {
    reached.extend([line.from, line.to])
  }

  reached
}

// Rule 11. Lines are dropped at random, so that the survey falls into parts.
test "the untied markers are those of the plain model" (seed: u32) {
  var rng = random.new(seed), book = ramble(edit rng)
  one_in = 1 + rng.below(4)
  book.observations.retain(_ => rng.below(one_in) == 0)
  if rng.below(2) == 0 { book = with_traverses(book, edit rng) }
  report = close(book, no_records)
  kept = book.observations.map(lines.line_of).filter(
    line => not report.remeasure.any(item => item.line == line and item.reason is :failed_loop)
  )

  ids = book.markers.map(marker => marker.id).sorted()
  expect warnings(report)
    == ids
      .filter(id => joined_to(id, kept).count(other => ids.has(other)) == 1)
      .map(id => (id, book.observations.any(seen => seen.from == id or seen.to == id)))
}
