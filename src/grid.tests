fn ring(points: [(Int, Int)]) -> List<Corner> {
  points.map(((east_mm, north_mm)) => Corner { id: 0, east_mm, north_mm })
}

test "an L-shaped field has the same area whichever way it's walked" {
  shape = ring([(0, 0), (40, 0), (40, 10), (10, 10), (10, 30), (0, 30)])
  expect is_simple(shape)
  expect area(shape) == 600 and area(shape.reversed()) == 600
}

test "half a square millimeter is rounded up, even at the edge of the grid" {
  far = each(1, max_coordinate_mm)
  expect area(ring([(far, far), (far - 1, far), (far, far - 3)])) == 2
}

test "an area that's too large for an Int is none" {
  expect area(ring([(0, 0), (max_coordinate_mm, 0), (0, max_coordinate_mm)])) is none
}

test "a stone partway along a straight side is allowed" {
  expect is_simple(ring([(0, 0), (3, 0), (6, 0), (9, 0), (9, 9)]))
}

test "a boundary that crosses, touches or retraces itself isn't simple" {
  expect not is_simple(ring([(0, 0), (9, 9), (9, 0), (0, 9)]))
  expect not is_simple(ring([(0, 0), (8, 0), (8, 8), (4, 0), (0, 8)]))
  expect not is_simple(ring([(0, 0), (4, 0), (8, 0)]))
  expect not is_simple(ring([(0, 0), (0, 0), (8, 0), (0, 8)]))
}

type Small = Int where 0 <= it <= 4

test "a mirror image is simple if the original is" (points: [(Small, Small); 5]) {
  original = points.map(((x, y)) => Corner { id: 0, east_mm: x, north_mm: y })
  mirrored = points.map(((x, y)) => Corner { id: 0, east_mm: y, north_mm: x })
  expect is_simple(mirrored) == is_simple(original)
}
