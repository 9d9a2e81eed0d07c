import ./book { FieldBook }
import ./samples { corner, observe, three_fields }

fn routes_in(book: FieldBook) -> List<List<Int>> {
  find(lines.measure(book.observations), book.markers.map(marker => marker.id))
}

const circuits: List<List<Int>> = [[2, 1, 5, 6, 2], [3, 2, 6, 7, 3], [4, 3, 7, 8, 4]]

test "each plot that hangs from one marker is a circuit" {
  expect routes_in(three_fields()) == circuits
}

test "a second marker is checked by the shortest route to it" {
  var book = three_fields()
  book.markers.push(corner(4, 300_000, 0))
  expect routes_in(book).filter(route => route.first() != route.last()) == [[1, 2, 3, 4]]
}

test "a diagonal is checked by a triangle, with or without a marker" {
  var book = three_fields()
  book.observations.push(observe(3, 8, 63, 111_803))
  if each(false, true) { book.markers.clear() }
  expect routes_in(book).any(route => route.size == 4 and route.has(3) and route.has(8))
}

test "a boundary is cut at each of its markers" {
  boundary = Boundary { field: 1, corners: [1, 2, 3, 4, 5] }
  expect stretches(boundary, id => id == 2).is_empty()
  expect stretches(boundary, id => id is 2 | 4 | 5) == [[2, 3, 4], [4, 5], [5, 1, 2]]
}

type Id = Int where 1 <= it <= 10

// Returns how many of these loops are independent. Each has a bit for each of its lines.
fn rank(loops: [u64]) -> Int {
  var basis = List<u64>()
  for bits in loops {
    var rest = bits
    for known in basis { rest = min(rest, rest ^ known) }
    if rest != 0 { basis.push(rest) }
  }

  basis.size
}

test "every loop can be made from the routes" (ties: List<(Id, Id, u16)>, markers: Set<Id>) {
  var book = three_fields()
  book.markers = markers.map(id => corner(id, 0, 0))
  for (from, to, length) in ties {
    if from != to {
      book.observations.push(observe(from, to, 0, 1 + 9 * Int(length)))
    }
  }

  // With all the markers joined, each line whose ends are joined already makes one more loop.
  measured = lines.measure(book.observations).keys()
  var group = List.filled_by(11, id => if book.markers.any(m => m.id == id) { 0 } else { id })
  var independent = 0
  for line in measured {
    (a, b) = (group[line.from], group[line.to])
    if a == b { independent += 1 }
    group = group.map(label => if label == a { b } else { label })
  }

  loops = routes_in(book).map(
    walk => lines.along(walk).sum(line => u64(1) << (measured.find(line) else panic("unmeasured")))
  )
  expect rank(loops) == independent
}
