// Tries the whole library on the traverses that a book names.

import random
import ../survey { Report, close }
import ../src/book { Boundary, FieldBook, NamedTraverse }
import ../src/loops { Loop }
import ../src/samples { Layout, corner, observe, tied_traverse }
import ./reports { listed, no_records, sent_back, warnings }
import ./walk_model { walk_from }

fn Report.loop_of(self, id: Int) -> Loop? {
  @loops.first_where(checked => checked.kind == :named_traverse(id))
}

// Markers 2 and 3 also have a sound line between them, which is shorter than the way through 4.
fn with_short_cut(west_mm: Int, east_mm: Int, traverses: [NamedTraverse]) -> FieldBook {
  book = tied_traverse(west_mm, east_mm)
  FieldBook { ..book, observations: book.observations + [observe(2, 3, 90, 200_000)], traverses }
}

const seventh = NamedTraverse { id: 7, corners: [2, 4, 3] }

test "a shorter sound route only hides a traverse that isn't named" {
  expect close(with_short_cut(100_120, 100_120, []), no_records).remeasure.is_empty()

  corners: List<Int> = each([2, 4, 3], [3, 4, 2])
  report = close(with_short_cut(100_120, 100_120, [NamedTraverse { id: 7, corners }]), no_records)
  expect report.loop_of(7)
    is some(Loop { length_mm: 200_240, error_mm: 240, allowed_mm: 130, is_accepted: false, .. })
  expect report.loop_of(7)?.corners == corners
  expect listed(report.remeasure)
    == [(2, 4, :failed_loop), (3, 4, :failed_loop), (1, 4, :unchecked)]
  expect report.corrections.map(correction => correction.observation) == [0, 3]
  expect report.corners.has(corner(4, 0, 0)) and warnings(report) == [(1, true)]
}

test "a named traverse at the tolerance is reported, and changes nothing" {
  report = close(with_short_cut(100_065, 100_065, [seventh]), no_records)
  expect report.loop_of(7) is some(Loop { error_mm: 130, allowed_mm: 130, is_accepted: true, .. })
  expect report.remeasure.is_empty() and report.untied.is_empty()

  unnamed = close(with_short_cut(100_065, 100_065, []), no_records)
  expect report.corners == unnamed.corners and report.corrections == unnamed.corrections
}

test "a named traverse that's one millimeter over is sent back" {
  report = close(with_short_cut(100_065, 100_066, [seventh]), no_records)
  expect report.loop_of(7) is some(Loop { error_mm: 131, allowed_mm: 130, is_accepted: false, .. })
  expect listed(report.remeasure)
    == [(2, 4, :failed_loop), (3, 4, :failed_loop), (1, 4, :unchecked)]
}

test "a named traverse is judged from end to end, though one of its lines is sent back" {
  eighth = NamedTraverse { id: 8, corners: [1, 4, 2, 3] }
  book = with_short_cut(100_120, 100_120, each([seventh, eighth], [eighth, seventh]))
  report = close(book, no_records)
  expect report.loop_of(7) is some(Loop { error_mm: 240, is_accepted: false, .. })
  expect report.loop_of(8)
    is some(Loop { length_mm: 390_120, error_mm: 120, allowed_mm: 225, is_accepted: true, .. })
  expect listed(report.remeasure) == [(3, 4, :failed_loop), (2, 4, :failed_loop)]
  expect warnings(report) == [(1, true)]
}

test "a named traverse with legs that weren't observed has no loop, and those are listed" {
  book = with_short_cut(100_120, 100_120, [NamedTraverse { id: 7, corners: [2, 4, 5, 3] }])
  report = close(book, no_records)
  expect report.loop_of(7) is none
  expect listed(report.remeasure) == [(3, 5, :unmeasured), (4, 5, :unmeasured)]
}

test "a field that closes waits for a named traverse, which may have the same number" {
  var book = with_short_cut(100_120, 100_120, [seventh])
  book.observations.extend([
    observe(3, 5, 180, 50_000),
    observe(5, 6, 270, 100_120),
    observe(6, 4, 0, 50_000),
  ])

  book.boundaries.push(Boundary { field: 7, corners: [4, 3, 5, 6] })
  field = close(book, no_records).fields[0]
  expect field.status == :side_sent_back and field.area_mm2 is none
}

test "a long traverse that passes doesn't hide a route between the markers along it" {
  book = with_short_cut(100_120, 100_000, [NamedTraverse { id: 7, corners: [3, 2, 4, 1] }])
  report = close(FieldBook { ..book, markers: book.markers + [corner(4, 0, 0)] }, no_records)
  expect report.loop_of(7)?.is_accepted == true
    and listed(report.remeasure) == [(2, 4, :failed_loop)]
}

// Rule 8.
test "a named traverse is judged as the plain model judges it, or isn't signed off" (seed: u32) {
  var rng = random.new(seed)
  book = each(Layout.named_patchwork, Layout.named_ramble).draw(edit rng)
  report = close(book, no_records)
  markers = Map.of(book.markers, marker => (marker.id, marker))
  for traverse in book.traverses {
    verdicts = report.loops
      .filter(checked => checked.kind == :named_traverse(traverse.id))
      .map(checked => checked.is_accepted)
    if walk_from(markers[traverse.corners[0]], traverse.corners[1..], book) is some(walk) {
      expect verdicts == [walk.closes_on(markers[walk.last()])]
    } else {
      expect verdicts.is_empty()
    }

    expect verdicts == [true] or not report.remeasure.is_empty()
  }
}

// Rule 9. The book's other named traverses may pass or fail.
test "naming a traverse that passes changes no corner, field or other loop" (seed: u32) {
  var rng = random.new(seed)
  book = each(Layout.named_patchwork, Layout.named_ramble).draw(edit rng)
  named = close(book, no_records)
  for checked in named.loops.filter(reported => reported.is_accepted) {
    :named_traverse(id) = checked.kind else continue
    traverses = book.traverses.filter(traverse => traverse.id != id)
    unnamed = close(FieldBook { ..book, traverses }, no_records)
    expect named.corners == unnamed.corners and named.corrections == unnamed.corrections
    expect named.fields == unnamed.fields and sent_back(named) == sent_back(unnamed)
    expect named.loops.filter(other => other != checked) == unnamed.loops
  }
}

test "the named traverses' order and directions change no corner or line" (seed: u32) {
  var rng = random.new(seed)
  var book = each(Layout.named_patchwork, Layout.named_ramble).draw(edit rng)
  before = close(book, no_records)
  rng.shuffle(edit book.traverses)
  for edit traverse in book.traverses {
    if rng.below(2) == 0 { traverse.corners.reverse() }
  }

  after = close(book, no_records)
  expect after.corners == before.corners and after.remeasure == before.remeasure
}
