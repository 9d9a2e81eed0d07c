import ./book { Observation }
import ./samples { corner, observe }

fn failing(markers: [Corner], observations: [Observation]) -> List<List<Int>> {
  by_id = Map.of(markers, marker => (marker.id, marker))
  find_failing(lines.measure(observations), by_id, Tolerance { base_mm: 30, ratio: 2000 })
}

test "a traverse doesn't pass a third marker" {
  markers = [corner(1, 0, 0), corner(2, 100_000, 0), corner(3, 200_000, 0)]
  observations = [observe(1, 2, 90, 100_080), observe(2, 3, 90, 100_080)]
  expect failing(markers, observations).is_empty()
  expect failing([markers[0], markers[2]], observations) == [[1, 2, 3]]
}

test "a longer route between the same markers isn't their traverse" {
  markers = [corner(1, 0, 0), corner(2, 100_000, 0)]
  detour = [observe(1, 3, 0, 5000), observe(3, 4, 90, 101_000), observe(4, 2, 180, 5000)]
  expect failing(markers, detour) == [[1, 3, 4, 2]]
  expect failing(markers, detour + [observe(1, 2, 90, 100_000)]).is_empty()
}

test "of two failing traverses that share a line, only the shorter is taken" {
  markers = [corner(1, 0, 90_000), corner(2, -50_000, 0), corner(3, 100_000, 0)]
  observations = [observe(1, 4, 180, 90_000), observe(2, 4, 90, 50_000), observe(4, 3, 90, 101_000)]
  expect failing(markers, observations) == [[2, 4, 3]]
}
