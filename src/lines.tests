import ./book { Bearing }
import ./samples { observe }

fn in_mm(offset: Offset) -> (Int, Int) { (nearest_mm(offset.x), nearest_mm(offset.y)) }

fn kilometer_toward(degrees: Int, minutes: Int, seconds: Int) -> (Int, Int) {
  bearing = Bearing { degrees, minutes, seconds }
  in_mm(observed_offset(Observation { from: 1, to: 2, bearing, distance_mm: 1_000_000 }))
}

test kilometer_toward {
  0, 0, 0   => (0, 1_000_000)
  0, 0, 1   => (5, 1_000_000)
  0, 1, 0   => (291, 1_000_000)
  30, 0, 0  => (500_000, 866_025)
  90, 0, 0  => (1_000_000, 0)
  225, 0, 0 => (-707_107, -707_107)
  360, 0, 0 => (0, 1_000_000)
}

test "a line that's observed from both ends has one measurement, which is their mean" {
  measurements = measure([observe(7, 3, 270, 1010), observe(3, 7, 90, 1000), observe(2, 1, 0, 5)])
  expect measurements.keys() == [Line { from: 1, to: 2 }, Line { from: 3, to: 7 }]
  expect measurements.map((_, measured) => in_mm(measured.mean)) == [(0, -5), (1005, 0)]
  expect measurements[Line.between(7, 3)].length_mm == 1005
}

test "the order of a line's observations doesn't change the last bit of its mean" (
  sights: List<(u8, u16)>,
) {
  seen = sights.map(((degrees, mm)) => observe(1, 2, degrees, 1 + Int(mm)))
  means = measure(seen).map((_, measured) => measured.mean)
  expect measure(seen.reversed()).map((_, measured) => measured.mean) == means
}

fn toward(seconds: Int) -> Bearing {
  Bearing { degrees: seconds / 3600, minutes: seconds / 60 % 60, seconds: seconds % 60 }
}

type UpToHalfATurn = Int where 0 <= it <= 180 * 3600
type Distance = Int where 1 <= it <= 1_000_000_000

test "the end that a line is booked from doesn't change the last bit of its measurement" (
  seconds: UpToHalfATurn,
  distance_mm: Distance,
) {
  outward = Observation { from: 1, to: 2, bearing: toward(seconds), distance_mm }
  back = Observation { from: 2, to: 1, bearing: toward(seconds + 180 * 3600), distance_mm }
  expect measure([back]) == measure([outward])
}
