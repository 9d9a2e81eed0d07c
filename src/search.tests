fn way(length_mm: Int, from: u32, edge: u32) -> Way { Way { ..no_way, length_mm, from, edge } }

fn Search.rest(edit self) -> List<(Int, Int)> {
  var found = List<(Int, Int)>()
  while @next() is some((node, best)) { found.push((node, best.length_mm)) }
  found
}

test "each node comes out once, by the first of its shortest ways, and ties go to the lowest" {
  var search = Search(4)
  search.start(2)
  search.offer(0, way(9, 2, 10))
  search.offer(3, way(4, 2, 11))
  search.offer(1, way(4, 2, 12))
  search.offer(0, way(7, 1, 13))
  search.offer(0, way(7, 3, 14))
  expect search.rest() == [(2, 0), (1, 4), (3, 4), (0, 7)]
  expect search.path(0) == ([2, 1, 0], [12, 13])
}

test "a new round forgets the last one's ways, and what was still due" {
  var search = Search(3)
  search.start(0)
  search.offer(1, way(1, 0, 10))
  search.start(2)
  search.offer(1, way(5, 2, 11))
  expect search.rest() == [(2, 0), (1, 5)]
}
