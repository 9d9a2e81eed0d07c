import random
import ./book { FieldBook, Observation }
import ./samples { corner, observe, three_fields }

fn check_first_field(book: FieldBook) -> Loop? {
  check_field(book.boundaries[0], lines.measure(book.observations), book.tolerance)
}

test "a field's error is how far its measurements end from where they began" {
  var book = three_fields()
  book.observations[0] = observe(1, 2, 90, 100_030)
  book.observations[6] = observe(5, 1, 180, 50_040)
  expect check_first_field(book) == Loop {
    kind: :field(11),
    corners: [1, 2, 6, 5, 1],
    length_mm: 300_070,
    east_mm: 30,
    north_mm: -40,
    error_mm: 50,
    allowed_mm: 300,
    is_accepted: true,
  }
}

test "an error at the tolerance is accepted, and one more millimeter isn't" {
  var book = three_fields()
  book.tolerance.base_mm = 20
  book.observations[0].distance_mm += 320
  expect check_first_field(book)?.is_accepted == true
  book.observations[0].distance_mm += 1
  expect check_first_field(book)?.is_accepted == false
}

test "a field with an unmeasured side has no loop" {
  var book = three_fields()
  book.observations.remove(0)
  expect check_first_field(book) is none
}

test "a repeated line is judged by its two observations that differ most" {
  seen = [observe(1, 2, 90, 100_000), observe(2, 1, 270, 100_150), observe(1, 2, 90, 99_850)]
  line = Line.between(1, 2)
  checked = check_repeats(line, lines.measure(seen), three_fields().tolerance)
  expect checked is some(Loop { error_mm: 300, allowed_mm: 200, is_accepted: false, .. })
}

test "a route between markers has to end at the second one" {
  book = three_fields()
  markers = Map.of_pairs([(1, corner(1, 0, 0)), (3, corner(3, 200_000, 70))])
  checked = check_route([3, 2, 1], markers, lines.measure(book.observations), book.tolerance)
  expect checked is Loop { kind: :between_markers, east_mm: 0, north_mm: 70, allowed_mm: 200, .. }
}

// Lines that run due east or north keep their means' halves, thirds and sixths of a millimeter, so
// the loop's error is often midway between two whole ones.
test "a loop has the same error from any corner, and in either direction" (seed: u32) {
  var rng = random.new(seed), seen = List<Observation>()
  for from, degrees in [90, 0, 90, 0, 270, 270, 180, 180] {
    for _ in 0..rng.between(1, 6) {
      seen.push(observe(from, (from + 1) % 8, degrees, 50_000 + rng.between(-1, 1)))
    }
  }

  (measured, tolerance) = (lines.measure(seen), three_fields().tolerance)
  first = check_route([0, 1, 2, 3, 4, 5, 6, 7, 0], Map(), measured, tolerance)
  for start in 0..8 {
    corners = List.filled_by(9, step => (start + step) % 8)
    for (walk, sign) in [(corners, 1), (corners.reversed(), -1)] {
      checked = check_route(walk, Map(), measured, tolerance)
      expect (checked.error_mm, sign * checked.east_mm, sign * checked.north_mm)
        == (first.error_mm, first.east_mm, first.north_mm)
    }
  }
}
