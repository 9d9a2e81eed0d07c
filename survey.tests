import ./src/book { Boundary }
import ./src/fields { FieldStatus }
import ./src/register { Part, Record, Unit }
import ./src/samples { blank_book, corner, observe, three_fields, turned }
import ./tests/reports { no_records }

fn Report.statuses(self) -> List<FieldStatus> { @fields.map(field => field.status) }

test "each field is compared with its own record, if it has one" {
  register = Register {
    units: [Unit { id: 1, count: 1, area_mm2: 10_000_000_000 }],
    records: [
      Record { field: 13, parts: [Part { amount: 0.52, unit: 1 }] },
      Record { field: 11, parts: [Part { amount: 0.49, unit: 1 }] },
      Record { field: 99, parts: [Part { amount: 1, unit: 1 }] },
    ],
  }

  report = close(three_fields(), register)
  expect report.fields.all(field => field.area_mm2 == 5_000_000_000)
  expect report.fields.map(field => field.difference_mm2)
    == [some(100_000_000), none, some(-200_000_000)]
}

test "the library's own difference isn't rounded to hundredths of a square meter" {
  register = Register {
    units: [Unit { id: 1, count: 1, area_mm2: 1_000_000 }],
    records: [Record { field: 9, parts: [Part { amount: 2400, unit: 1 }] }],
  }

  book = FieldBook {
    ..blank_book(),
    markers: [corner(1, 0, 0)],
    observations: [
      observe(1, 2, 90, 80_100),
      turned(observe(2, 3, 306, 100_140), 52 * 60 + 53),
      observe(3, 1, 180, 60_100),
    ],
    boundaries: [Boundary { field: 9, corners: [1, 2, 3] }],
    step_mm: 100,
  }

  field = close(book, register).fields[0]
  expect field.area_mm2 == 2_407_005_000 and field.difference_mm2 == 7_005_000
}

test "a small error is spread, and neighbors still share their corners" {
  var book = three_fields()
  book.observations[0].distance_mm += 204
  report = close(book, no_records)
  expect report.remeasure.is_empty() and report.corrections.size == 10

  // Solving the three loops' conditions by hand gives 35, 6 and 1 mm for each 50 m of their sides.
  expect report.corrections.map(correction => correction.east_mm)
    == [-70, -12, -2, 70, 12, 2, 35, -29, -5, -1]
  expect report.fields[0].outline[1..3] == [corner(2, 100_134, 0), corner(6, 100_105, 50_000)]
  expect report.fields[1].outline[0] == report.fields[0].outline[1]
  expect report.fields[1].outline[3] == report.fields[0].outline[2]
}

test "a blunder holds up its field and the neighbor, and the rest go ahead" {
  var book = three_fields()
  book.markers = [corner(4, 300_000, 0)]
  book.observations[0].distance_mm += each(301, 20_000)
  report = close(book, no_records)
  expect report.statuses() == [:failed_loop, :side_sent_back, :adjusted]
  expect report.fields.map(field => field.area_mm2) == [none, none, some(5_000_000_000)]
  expect report.corners.map(placed => placed.id) == [2, 3, 4, 6, 7, 8]
  expect report.remeasure.size == 4
}

test "two neighbors can each pass, though the ring round both wouldn't" {
  var book = three_fields()
  book.observations[0].distance_mm += 290  // Each field allows 300 mm, and the ring only 500.
  book.observations[1].distance_mm += 290
  expect close(book, no_records).remeasure.is_empty()
}

test "a field needs all of its sides, and a way to a marker" {
  var book = three_fields()
  book.observations.remove(0)
  expect close(book, no_records).statuses() == [:unmeasured_side, :adjusted, :adjusted]
  book.markers.clear()
  expect close(book, no_records).statuses() == [:unmeasured_side, :no_marker, :no_marker]
}

test "a boundary that closes but crosses itself has an outline and no area" {
  book = FieldBook {
    ..three_fields(),
    observations: [
      observe(1, 2, 45, 14_142),
      observe(2, 3, 180, 10_000),
      observe(3, 4, 315, 14_142),
      observe(4, 1, 180, 10_000),
    ],
    boundaries: [Boundary { field: 1, corners: [1, 2, 3, 4] }],
  }

  field = close(book, no_records).fields[0]
  expect field.status == :crosses_itself and field.outline.size == 4 and field.area_mm2 is none
}

test "a malformed book is refused, with a reason that can be shown" {
  var book = three_fields()
  book.markers.push(corner(1, 0, 0))
  expect close(book, no_records) fails :duplicate_marker(1)
  expect explain(:duplicate_marker(1)) == "marker 1 is given twice"
}

test "the longest lines still close, and an area that's too large is refused" {
  expect close(square_of_longest_lines(3), no_records).fields[0].area_mm2
    == 9_000_000_000_000_000_000
  expect close(square_of_longest_lines(4), no_records) fails :area_too_large(1)
}

fn square_of_longest_lines(per_side: Int) -> FieldBook {
  corners = List.filled_by(4 * per_side, id => id)
  observations =
    corners.map(id => observe(id, (id + 1) % corners.size, id / per_side * 90, 1_000_000_000))
  FieldBook { ..three_fields(), observations, boundaries: [Boundary { field: 1, corners }] }
}
