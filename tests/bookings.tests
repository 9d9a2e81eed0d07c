// The same measurements can be written down in many ways, which all have to get the same answer.

import random
import ../survey { close }
import ../src/book { Boundary, FieldBook, Tolerance }
import ../src/loops { Loop }
import ../src/samples { Layout, corner, observe, patchwork }
import ./reports { no_records }

// One side was measured twice, and the field is out by 240.5 mm.
test "a field that's half a millimeter over is sent back, wherever its boundary begins" {
  book = FieldBook {
    markers: [corner(1, 0, 0)],
    observations: [
      observe(1, 2, 90, 130_240),
      observe(1, 2, 90, 130_241),
      observe(2, 3, each(0, 360), 80_000),
      observe(3, 4, 270, 130_000),
      observe(4, 1, 180, 80_000),
    ],
    boundaries: [Boundary { field: 1, corners: each([1, 2, 3, 4], [2, 3, 4, 1], [4, 3, 2, 1]) }],
    tolerance: Tolerance { base_mm: 30, ratio: 2000 },
  }

  expect close(book, no_records).loops[0]
    is Loop { error_mm: 241, allowed_mm: 240, is_accepted: false, .. }
}

// The line from marker 2 is 100 mm too long. The fields close, but both stretches along it fail.
//
//            2
//         /  |  \
//     3 ---- 1 ---- 4
test "which way a boundary is listed doesn't choose between failing routes that tie" {
  book = FieldBook {
    markers: [corner(2, 0, 50_000), corner(3, -50_000, 0), corner(4, 50_000, 0)],
    observations: [
      observe(2, 1, 180, 50_100),
      observe(3, 1, 90, 50_030),
      observe(1, 4, 90, 50_030),
      observe(3, 2, 45, 70_711),
      observe(2, 4, 135, 70_711),
    ],
    boundaries: [
      Boundary { field: 1, corners: each([2, 1, 3], [3, 1, 2]) },
      Boundary { field: 2, corners: each([4, 1, 2], [2, 1, 4]) },
    ],
    tolerance: Tolerance { base_mm: 30, ratio: 2000 },
  }

  report = close(book, no_records)
  expect report.corners[0] == corner(1, -30, 0)
  expect report.remeasure.map(item => (item.line.from, item.line.to)) == [(1, 2), (1, 3)]
}

test "the book's order doesn't choose between routes that tie" (seed: u32) {
  var rng = random.new(seed), book = each(Layout.all).draw(edit rng)
  before = close(book, no_records)
  rng.shuffle(edit book.markers)
  rng.shuffle(edit book.observations)
  rng.shuffle(edit book.boundaries)
  after = close(book, no_records)
  expect after.corners == before.corners and after.remeasure == before.remeasure
}

// With many markers, failing stretches often tie.
test "where a boundary begins and which way it goes change no corner or line" (seed: u32) {
  var rng = random.new(seed)
  for _ in 0..20 {
    var book = patchwork(edit rng, least_markers: 9)
    before = close(book, no_records)
    for edit boundary in book.boundaries {
      start = rng.below(boundary.corners.size)
      boundary.corners = boundary.corners[start..] + boundary.corners[..start]
      if rng.below(2) == 0 { boundary.corners.reverse() }
    }

    after = close(book, no_records)
    expect after.corners == before.corners and after.remeasure == before.remeasure
  }
}
