// Tries the whole library on traverses between markers.

import random
import ../survey { Report, close }
import ../src/book { Boundary, FieldBook, Tolerance }
import ../src/loops { Loop }
import ../src/samples { Layout, corner, observe, tied_traverse }
import ./reports { failed_loops, no_records, sent_back }
import ./walk_model { every_route, walk_from }

test "a good tie doesn't hide a traverse that's over the tolerance" {
  report = close(tied_traverse(100_120, 100_120), no_records)
  expect failed_loops(report) is [route] and route.corners == [2, 4, 3]
  expect failed_loops(report)[0]
    is Loop { kind: :between_markers, length_mm: 200_240, error_mm: 240, allowed_mm: 130, .. }
  expect sent_back(report) == [(2, 4), (3, 4)] and report.remeasure.size == 2
  expect report.corrections.map(correction => correction.observation) == [0]
  expect report.corners.has(corner(4, 0, 0))
}

test "a traverse at the tolerance is accepted, and isn't listed" {
  report = close(tied_traverse(100_065, 100_065), no_records)
  expect report.remeasure.is_empty() and report.corners.has(corner(4, 0, 0))
  expect report.loops.map(checked => checked.corners) == [[2, 4, 1], [3, 4, 1]]
}

test "a traverse that's one millimeter over is sent back" {
  report = close(tied_traverse(100_065, 100_066), no_records)
  expect failed_loops(report) is [Loop { error_mm: 131, allowed_mm: 130, .. }]
  expect sent_back(report) == [(2, 4), (3, 4)]
}

test "a field that closes waits for the traverse along its side" {
  var book = tied_traverse(100_120, 100_120)
  book.observations.extend([
    observe(3, 5, 180, 50_000),
    observe(5, 6, 270, 100_120),
    observe(6, 4, 0, 50_000),
  ])

  book.boundaries.push(Boundary { field: 9, corners: [4, 3, 5, 6] })
  report = close(book, no_records)
  expect sent_back(report) == [(2, 4), (3, 4)]
  expect report.fields[0].status == :side_sent_back and report.fields[0].area_mm2 is none
  expect report.corners[3..]
    == [corner(4, -37, 0), corner(5, 100_021, -50_000), corner(6, -58, -50_000)]
}

test "the shortest route that's left is checked too, in any order of the book" (seed: u32) {
  var rng = random.new(seed), book = tied_traverse(100_120, 100_120)
  book.observations.extend([
    observe(2, 7, 180, 5000),
    observe(7, 8, 90, 100_120),
    observe(8, 9, 90, 100_120),
    observe(9, 3, 0, 5000),
    observe(8, 4, 0, 5000),
  ])

  rng.shuffle(edit book.markers)
  rng.shuffle(edit book.observations)
  report = close(book, no_records)
  expect failed_loops(report).map(route => (route.corners, route.error_mm, route.allowed_mm))
    == [([2, 4, 3], 240, 130), ([2, 7, 8, 9, 3], 240, 135)]
  expect sent_back(report) == [(2, 4), (2, 7), (3, 4), (3, 9), (7, 8), (8, 9)]
  expect report.remeasure.size == 6
  expect report.corners[3..] == [corner(4, 0, 0), corner(8, 0, -5000)]
}

// The route between markers 1 and 2 is out by 126.5 mm, where 126 is allowed.
test "a route that's half a millimeter over isn't accepted, and doesn't hide a traverse" {
  book = FieldBook {
    markers: [corner(1, 0, 60_000), corner(2, -130_000, 0), corner(3, 130_000, 0)],
    observations: [1138, 1138, 1137].map(mm => observe(1, 5, 90, mm))
      + [1145, 1144, 1144, 1144, 1144, 1144].map(mm => observe(6, 4, 270, mm))
      + [observe(5, 6, 180, 60_000), observe(2, 4, 90, 130_120), observe(4, 3, 90, 130_120)],
    boundaries: [],
    tolerance: Tolerance { base_mm: 30, ratio: 2000 },
  }

  report = close(book, no_records)
  expect failed_loops(report).map(route => (route.corners, route.error_mm, route.allowed_mm))
    == [([2, 4, 6, 5, 1], 127, 126)]
  expect sent_back(report) == [(1, 5), (2, 4), (4, 6), (5, 6)]
  expect report.loops.count(checked => checked.corners.has(1) and checked.corners.has(2)) == 1
}

fn without_sent_back(book: FieldBook, report: Report) -> FieldBook {
  sent_back = sent_back(report)
  observations = book.observations.filter(
    seen => not sent_back.has((min(seen.from, seen.to), max(seen.from, seen.to)))
  )
  FieldBook { ..book, observations }
}

test "among the lines that are kept, a shortest route between any two markers closes" (seed: u32) {
  var rng = random.new(seed)
  book = each(Layout.all).draw(edit rng)
  kept = without_sent_back(book, close(book, no_records))
  for start in book.markers {
    routes = every_route(start, kept)
    for end in book.markers {
      joining = routes.filter(route => route.last() == end.id)
      least_mm = joining.map(route => route.length_mm).min() else continue
      expect joining.any(route => route.length_mm == least_mm and route.closes_on(end))
    }
  }
}

test "a failed route is over the tolerance, and its lines move no corner" (seed: u32) {
  var rng = random.new(seed)
  book = each(Layout.all).draw(edit rng)
  report = close(book, no_records)
  markers = Map.of(book.markers, marker => (marker.id, marker))
  for failed in failed_loops(report).filter(checked => checked.kind is :between_markers) {
    routes = every_route(markers[failed.corners[0]], book)
    expect routes.first_where(route => route.corners == failed.corners) is some(route)
      and not route.closes_on(markers[route.last()])
  }

  again = close(without_sent_back(book, report), no_records)
  expect failed_loops(again).is_empty() and again.corners == report.corners
}

test "each loop but a repeated line has the plain model's length and error" (seed: u32) {
  var rng = random.new(seed)
  book = each(Layout.all).draw(edit rng)
  markers = Map.of(book.markers, marker => (marker.id, marker))
  for checked in close(book, no_records).loops {
    if checked.kind is :repeated_line { continue }
    joins_markers = checked.kind is :between_markers | :named_traverse(_)
    ends = [checked.corners[0], checked.corners[checked.corners.size - 1]].map(
      id => if joins_markers { markers[id] } else { corner(id, 0, 0) }
    )

    expect walk_from(ends[0], checked.corners[1..], book) is some(walk)
      and (walk.length_mm, walk.error_from(ends[1])) == (checked.length_mm, checked.error_mm)
  }
}

test "among the lines that are kept, each stretch of a boundary between markers closes" (
  seed: u32,
) {
  var rng = random.new(seed)
  book = each(Layout.all).draw(edit rng)
  kept = without_sent_back(book, close(book, no_records))
  markers = Map.of(book.markers, marker => (marker.id, marker))
  for boundary in book.boundaries {
    for at, id in boundary.corners {
      start = markers.get(id) else continue
      onward = boundary.corners[at + 1..] + boundary.corners[..at]
      stop = onward.find_where(next => markers.has(next)) else continue
      walk = walk_from(start, onward[..stop + 1], kept) else continue
      expect walk.closes_on(markers[walk.last()])
    }
  }
}
