import ./samples { observe, three_fields }
import ../tests/reports { listed }

fn to_measure(book: FieldBook) -> List<(Int, Int, Reason)> {
  measured = lines.measure(book.observations)
  listed(list(book, measured, screening.screen(book, measured)))
}

test "a sound survey has nothing to measure again" { expect to_measure(three_fields()).is_empty() }

test "the side that two failed fields share is first, and one that closes a third is last" {
  var book = three_fields()
  book.observations[7] = observe(2, 6, 0, 52_000)
  found = to_measure(book)
  expect found.size == 7 and found[0] == (2, 6, :failed_loop) and found[6] == (3, 7, :failed_loop)
}

test "a missing side is listed, with the sides that it leaves unchecked" {
  var book = three_fields()
  book.observations.remove(0)
  expect to_measure(book) == [(1, 2, :unmeasured), (1, 5, :unchecked), (5, 6, :unchecked)]
}

test "a lone tie line is unchecked until it's measured twice" {
  var book = three_fields()
  book.observations.push(observe(1, 9, 180, 20_000))
  expect to_measure(book) == [(1, 9, :unchecked)]
  book.observations.push(observe(9, 1, 0, 20_005))
  expect to_measure(book).is_empty()
}
