import ./loops { LoopKind }
import ./samples { corner, observe, plots, three_fields }

fn screened(book: FieldBook) -> Screening { screen(book, lines.measure(book.observations)) }

fn Screening.failed_kinds(self) -> List<LoopKind> {
  @loops.filter(checked => not checked.is_accepted).map(checked => checked.kind)
}

test "a sound survey keeps all of its lines" {
  screening = screened(three_fields())
  expect screening.loops.size == 3 and screening.failed_kinds().is_empty()
  expect screening.sent_back.is_empty()
}

test "a pond between two fields is a circuit, and the fields aren't listed again" {
  var book = three_fields()
  book.boundaries.remove(1)
  expect screened(book).loops[2..] is [Loop { kind: :circuit, corners: [3, 2, 6, 7, 3], .. }]
}

test "a blunder fails its field, and not the route between markers that passes it" {
  var book = three_fields()
  book.markers.push(corner(4, 300_000, 0))
  book.observations[0].distance_mm += 1000
  screening = screened(book)
  expect screening.failed_kinds() == [:field(11)] and screening.sent_back.size == 4
}

test "observations that disagree are caught, though their mean closes the field" {
  var book = three_fields()
  book.observations[0].distance_mm = 101_000
  book.observations.push(observe(2, 1, 270, 99_000))
  screening = screened(book)
  expect screening.failed_kinds() == [:repeated_line]
    and screening.sent_back.keys() == [Line.between(1, 2)]
}

test "a bad diagonal fails its triangle, and not the longer route that takes it" {
  var book = three_fields()
  book.markers.push(corner(8, 300_000, 50_000))
  book.observations.push(observe(1, 6, 63, 101_803))
  expect screened(book).failed_kinds() == [:circuit]
}

test "while circuits fail, a second blunder isn't pinned on a long traverse" {
  var book = FieldBook { ..plots([30_000; 4], [30_000; 3]), boundaries: [] }
  book.markers = [corner(2, 60_000, 0), corner(204, 120_000, 60_000), corner(300, 0, 90_000)]
  for edit seen in book.observations {
    if (seen.from, seen.to) is (3, 103) | (101, 102) { seen.distance_mm += 1000 }
  }

  expect screened(book).sent_back.size == 8
}

test "a wrong marker fails every route to it, though each field closes" {
  var book = three_fields()
  book.markers.push(corner(4, 303_000, 0))
  screening = screened(book)
  expect screening.failed_kinds() == [:between_markers, :between_markers]
  expect screening.kept(lines.measure(book.observations)).keys()
    == [Line.between(2, 6), Line.between(3, 7)]
}

test "a route that passes in two rounds is reported once" {
  var book = three_fields()
  book.markers.extend([corner(5, 0, 50_000), corner(4, 303_000, 0)])
  expect screened(book).loops.count(checked => checked.corners == [1, 5]) == 1
}

test "each way round a field from one marker to another has to close by itself" {
  var book = three_fields()
  book.markers.push(corner(6, 100_000, 50_000))
  book.observations[0].distance_mm += 250  // The field allows 300 mm, and half of it only 150.
  screening = screened(book)
  expect screening.failed_kinds() == [:between_markers]
  expect screening.sent_back == Set.of([Line.between(1, 2), Line.between(2, 6)])
}
