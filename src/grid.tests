fn ring(points: [(Int, Int)]) -> List<Corner> {
  points.map(((east_mm, north_mm)) => Corner { id: 0, east_mm, north_mm })
}

test "an L-shaped field has the same area whichever way it's walked" {
  shape = ring([(0, 0), (40, 0), (40, 10), (10, 10), (10, 30), (0, 30)])
  expect is_simple(shape)
  expect area(shape) == 600 and area(shape.reversed()) == 600
}

test "half a square millimeter is rounded up, even at the edge of the grid" {
  far = each(1, max_coordinate_mm)
  expect area(ring([(far, far), (far - 1, far), (far, far - 3)])) == 2
}

test "an area that's too large for an Int is none" {
  expect area(ring([(0, 0), (max_coordinate_mm, 0), (0, max_coordinate_mm)])) is none
}

test "a stone partway along a straight side is allowed" {
  expect is_simple(ring([(0, 0), (3, 0), (6, 0), (9, 0), (9, 9)]))
}

test "a boundary that crosses, touches or retraces itself isn't simple" {
  expect not is_simple(ring([(0, 0), (9, 9), (9, 0), (0, 9)]))
  expect not is_simple(ring([(0, 0), (8, 0), (8, 8), (4, 0), (0, 8)]))
  expect not is_simple(ring([(0, 0), (4, 0), (8, 0)]))
  expect not is_simple(ring([(0, 0), (0, 0), (8, 0), (0, 8)]))
}

test "a coordinate goes to the nearest multiple of a step, and the higher of two that tie" {
  step_mm = each(1, 2, 3, 10, 25, 999, 1000)
  multiples = List.filled_by(5, at => (at - 2) * step_mm)
  for mm in -2 * step_mm..=2 * step_mm {
    expect multiples.min_by(near => ((near - mm).abs(), -near)) == nearest_multiple(mm, step_mm)
  }
}

type Small = Int where 0 <= it <= 4

test "a mirror image is simple if the original is" (points: [(Small, Small); 5]) {
  original = points.map(((x, y)) => Corner { id: 0, east_mm: x, north_mm: y })
  mirrored = points.map(((x, y)) => Corner { id: 0, east_mm: y, north_mm: x })
  expect is_simple(mirrored) == is_simple(original)
}

// A plain model, which solves for how far along each side the two lines cross.
fn share_a_point(a: Corner, b: Corner, c: Corner, d: Corner) -> Bool {
  (x1, y1) = (b.east_mm - a.east_mm, b.north_mm - a.north_mm)
  (x2, y2) = (d.east_mm - c.east_mm, d.north_mm - c.north_mm)
  (x, y) = (c.east_mm - a.east_mm, c.north_mm - a.north_mm)
  whole = x1 * y2 - y1 * x2
  if whole == 0 {
    return points_along(a, b).any(point => points_along(c, d).has(point))
  }

  [x * y2 - y * x2, x * y1 - y * x1].all(share => 0 <= share * whole <= whole * whole)
}

// On a grid of 4 by 4, a side's sixths include each grid point that it passes.
fn points_along(a: Corner, b: Corner) -> List<(Int, Int)> {
  List.filled_by(
    7,
    k => ((6 - k) * a.east_mm + k * b.east_mm, (6 - k) * a.north_mm + k * b.north_mm),
  )
}

test "two sides on a small grid meet just when they share a point" {
  points = ring(List.filled_by(16, at => (at % 4, at / 4)))
  sides = points.flat_map(start => points.map(end => Side { index: 0, start, end }))
  for one in sides {
    for other in sides {
      expect one.meets(other) == share_a_point(one.start, one.end, other.start, other.end)
    }
  }
}
