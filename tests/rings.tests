// Tries the whole library on books that give the ring round several plots as one more field.

import random
import ../survey { close }
import ../src/book { Boundary, FieldBook, Tolerance }
import ../src/loops { Loop }
import ../src/samples { block, corner, observe, plots }
import ./reports { failed_loops, no_records, sent_back }

// The pond's side from 3 to 4 is booked 1 m too long.
//
//     6 ------------ 5 ---- 4
//     |      41      | pond |
//     1 ------------ 2 ---- 3
test "a pond is sent back, with or without the ring round it and its neighbor" {
  field = Boundary { field: 41, corners: [1, 2, 5, 6] }
  ring = Boundary { field: 99, corners: [1, 2, 3, 4, 5, 6] }
  book = FieldBook {
    markers: [corner(1, 0, 0), corner(6, 0, 30_000)],
    observations: [
      observe(1, 2, 90, 1_000_000),
      observe(5, 6, 270, 1_000_000),
      observe(2, 5, 0, 30_000),
      observe(6, 1, 180, 30_000),
      observe(2, 3, 90, 30_000),
      observe(4, 5, 270, 30_000),
      observe(3, 4, 0, 31_000),
    ],
    boundaries: each([field], [field, ring]),
    tolerance: Tolerance { base_mm: 30, ratio: 2000 },
  }

  report = close(book, no_records)
  expect failed_loops(report) is [Loop { error_mm: 1000, allowed_mm: 90, .. }]
  expect sent_back(report) == [(2, 3), (2, 5), (3, 4), (4, 5)] and report.remeasure.size == 4
  expect report.fields.all(drawn => drawn.area_mm2 is none)
}

test "a plot on the edge that isn't a field is sent back, with or without the village's ring" {
  var book = plots([30_000; 10], [30_000; 10])
  book.markers.push(corner(505, 150_000, 150_000))
  x = each(0..10)
  book.boundaries.retain(boundary => boundary.field != x)
  for edit seen in book.observations {
    if (seen.from, seen.to) == (x, x + 1) { seen.distance_mm = 30_500 }
  }

  if each(false, true) { book.boundaries.push(block(9999, 0, 10, 10)) }
  expect sent_back(close(book, no_records))
    == [(x, x + 1), (x, x + 100), (x + 1, x + 101), (x + 100, x + 101)]
}

// Unequal plots with a few markers and a few errors, and no fields yet. Also returns some of the
// plots and blocks of plots, in any order, and a block may overlap others or leave the village.
fn plots_and_rings(edit rng: random.Rng) -> (FieldBook, List<Boundary>) {
  sizes = List.filled_by(8, _ => 30_000 * rng.between(1, 4).pow(2))
  var book = plots(sizes[..4], sizes[4..])
  book.markers = rng.sample(List.filled_by(25, at => (at % 5, at / 5)), rng.between(0, 3))
    .map(((x, y)) => corner(100 * y + x, sizes[..x].sum(), sizes[4..4 + y].sum()))
  for _ in 0..rng.between(1, 3) {
    book.observations[rng.below(book.observations.size)].distance_mm += rng.between(-400, 400)
  }

  var boundaries = rng.sample(book.boundaries, rng.between(10, 16))
  for field in 1000..1006 {
    first = 100 * rng.below(2) + rng.below(2)
    boundaries.push(block(field, first, rng.between(1, 4), rng.between(1, 4)))
  }

  rng.shuffle(edit boundaries)
  (FieldBook { ..book, boundaries: [] }, boundaries)
}

// Rule 10.
test "one more field clears no book, and changes no corner or area of one that passes" (seed: u32) {
  var rng = random.new(seed)
  (bare, boundaries) = plots_and_rings(edit rng)
  var before = close(bare, no_records)
  for count in 1..=boundaries.size {
    after = close(FieldBook { ..bare, boundaries: boundaries[..count] }, no_records)
    if sent_back(after).is_empty() {
      expect sent_back(before).is_empty()
      expect after.corners == before.corners and after.fields[..count - 1] == before.fields
    }

    before = after
  }
}
