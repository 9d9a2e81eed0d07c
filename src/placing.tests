import ./samples { corner, observe }

// A field of 300 m by 100 m, whose measurements end 80 mm east of where they began.
const oblong: List<Observation> = [
  observe(1, 2, 90, 300_040),
  observe(2, 3, 0, 100_000),
  observe(3, 4, 270, 299_960),
  observe(4, 1, 180, 100_000),
]

test "one loop is adjusted by the compass rule" {
  places = place([corner(1, 5000, 7000)], lines.measure(oblong))
  expect places[1] == corner(1, 5000, 7000)
  expect places[2] == corner(2, 305_010, 7000)
  expect places[3] == corner(3, 305_000, 107_000)
  expect places[4] == corner(4, 5010, 107_000)
}

test "each observation is corrected in the direction that it was made" {
  measured = lines.measure(oblong)
  found = corrections(oblong, Days(), measured, place([corner(1, 0, 0)], measured))
  expect found.map(c => (c.observation, c.east_mm, c.north_mm, c.distance_mm, c.bearing_seconds))
    == [(0, -30, 0, -30, 0), (1, -10, 0, 0, -21), (2, -30, 0, 30, 0), (3, -10, 0, 0, 21)]
}

test "between two markers, a line that was measured twice takes half the share" {
  markers = [corner(1, 0, 0), corner(3, 0, 200_030)]
  seen = [observe(1, 2, 0, 100_000), observe(2, 1, 180, 100_000), observe(2, 3, 0, 100_000)]
  expect place(markers, lines.measure(seen))[2] == corner(2, 0, 100_010)
}

test "corners that reach no marker have no place, and their lines no correction" {
  measured = lines.measure(oblong)
  places = place([corner(9, 1, 2)], measured)
  expect places.values() == [corner(9, 1, 2)]
    and corrections(oblong, Days(), measured, places).is_empty()
  expect place([], measured).is_empty()
}

test "a corner that falls off the grid is refused" {
  expect place([corner(1, grid.max_coordinate_mm, 0)], lines.measure(oblong)) fails :off_grid(2)
}

test "a corner that the step takes off the grid is refused, and a marker there stays" {
  edge = corner(2, 0, each(-1, 1) * grid.max_coordinate_mm)
  places = Map.of_pairs([(2, edge)])
  expect round_all(places, [], 1000) == places and round_all(places, [edge], 7) == places
  expect round_all(places, [], 7) fails :off_grid(2)
}

test "a line between two corners in the same place keeps its bearing" {
  seen = [observe(1, 2, each(45, 135, 225, 315), 10)]
  measured = lines.measure(seen)
  found = corrections(seen, Days(), measured, place([corner(1, 0, 0), corner(2, 0, 0)], measured))
  expect found is [Correction { distance_mm: -10, bearing_seconds: 0, .. }]
}
