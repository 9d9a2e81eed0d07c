import ./samples { corner, dated_square, observe, read_on, three_fields }

test "a sound book is accepted" { expect three_fields().validate() succeeds }

test "a bearing is from 0 to 360 degrees" {
  expect Bearing { degrees: 359, minutes: 59, seconds: 59 }.is_valid()
  expect Bearing { degrees: 360 }.is_valid()
  (degrees, minutes, seconds) =
    each((-1, 0, 0), (360, 0, 1), (9, 60, 0), (9, 0, 60), (9, -1, 0), (9, 0, -1))
  expect not Bearing { degrees, minutes, seconds }.is_valid()
}

test "a bad observation is refused by its index" {
  var book = three_fields()
  book.observations[3] = observe(5, 5, 90, 1)
  expect book.validate() fails :same_ends(3)
  book.observations[3] = observe(5, 6, 361, 1)
  expect book.validate() fails :bad_bearing(3)
  book.observations[3] = observe(5, 6, 90, each(0, -1, max_distance_mm + 1))
  expect book.validate() fails :bad_distance(3)
}

test "a marker is given once, and is on the grid" {
  var book = three_fields()
  book.markers.push(corner(1, 5, 5))
  expect book.validate() fails :duplicate_marker(1)
  book.markers[1] = each(corner(4, Int.min_value(), 0), corner(4, 0, 100_000_000_001))
  expect book.validate() fails :off_grid(4)
}

test "a field has one boundary, of three or more different corners" {
  var book = three_fields()
  book.boundaries[1].corners = [2, 3]
  expect book.validate() fails :bad_boundary(12)
  book.boundaries[1].corners = [2, 3, 7, 2]
  expect book.validate() fails :bad_boundary(12)
  book.boundaries[1] = book.boundaries[0]
  expect book.validate() fails :duplicate_field(11)
}

fn naming(traverses: [NamedTraverse]) -> FieldBook {
  markers = [corner(1, 0, 90_000), corner(2, -100_000, 0), corner(3, 100_000, 0)]
  FieldBook { ..three_fields(), markers, traverses }
}

test "a named traverse runs from one marker to another, and has no corner twice" {
  corners: List<Int> = each([], [2], [2, 2], [2, 4], [4, 3], [2, 4, 3, 2], [2, 4, 5, 4, 3])
  expect naming([NamedTraverse { id: 7, corners }]).validate() fails :bad_traverse(7)
}

test "a named traverse may be one leg, pass a marker, or have a field's number" {
  corners: List<Int> = each([2, 3], [1, 4, 2, 3])
  expect naming([NamedTraverse { id: each(7, 11), corners }]).validate() succeeds
}

test "a named traverse's number is given once" {
  first = NamedTraverse { id: 7, corners: [2, 4, 3] }
  second = NamedTraverse { id: 7, corners: each([2, 4, 3], [1, 4, 2]) }
  expect naming([first, second]).validate() fails :duplicate_traverse(7)
}

test "a tolerance that's out of range is refused" {
  (base_mm, ratio) = each((0, 0), (-1, 1000), (Int.max_value(), 1000))
  book = FieldBook { ..three_fields(), tolerance: Tolerance { base_mm, ratio } }
  expect book.validate() fails :bad_tolerance
}

test "a bad check reading is refused by its index" {
  var book = dated_square()
  book.markers.push(corner(7, 0, 0))
  expect book.validate() succeeds
  book.check_readings.push(read_on(0, 1, 2, 90, 30, 99_900))
  expect book.validate() fails :bad_check_day(2)
  (from, to) = each((1, 3), (3, 1), (1, 1), (1, 7))
  book.check_readings[2] = read_on(1, from, to, 90, 30, 99_900)
  expect book.validate() fails :bad_check_ends(2)
  book.check_readings[2] = read_on(1, 1, 2, 90, 60, 99_900)
  expect book.validate() fails :bad_check_bearing(2)
  book.check_readings[2] = read_on(1, 1, 2, 90, 30, each(0, max_distance_mm + 1))
  expect book.validate() fails :bad_check_distance(2)
}

test "the tape limit is from 0 to 100,000 parts per million" {
  var book = dated_square()
  book.tape_limit_ppm = each(0, 100_000)
  expect book.validate() succeeds
  book.tape_limit_ppm = each(-1, 100_001)
  expect book.validate() fails :bad_tape_limit
}

test "the step is from 1 to 1,000 mm, or 0" {
  var book = three_fields()
  book.step_mm = each(0, 1, 1000)
  expect book.validate() succeeds
  book.step_mm = each(-1, 1001, Int.min_value(), Int.max_value())
  expect book.validate() fails :bad_step
}
