// Whole-millimeter points on the survey's flat grid, and the polygons that they make.

// No map grid reaches this far from its origin: it's 100,000 km.
export const max_coordinate_mm = 100_000_000_000

// A numbered point and its place on the grid. It needn't be on any field's boundary.
pub data Corner { id: Int, east_mm: Int, north_mm: Int }

pub fn Corner.is_on_grid(self) -> Bool {
  [@east_mm, @north_mm].all(mm => -max_coordinate_mm <= mm <= max_coordinate_mm)
}

// Returns the area inside a simple polygon, in square millimeters with a half rounded up, or none
// if that's too large for an Int.
pub fn area(ring: [Corner]) -> Int? {
  claim if result is some(area_mm2) { is_area(area_mm2, ring) }
  claim (result is none) == (doubled_area(ring, ring.size).abs() > 2 * Int.max_value())

  var total: i128 = 0
  for i, point in ring {
    invariant total == doubled_area(ring, i)

    next = ring[(i + 1) % ring.size]
    total += i128(point.east_mm) * next.north_mm - i128(next.east_mm) * point.north_mm
  }

  Int.of((total.abs() + 1) / 2)
}

pub spec fn is_area(area_mm2: Int, ring: [Corner]) -> Bool {
  0 <= 2 * area_mm2 - doubled_area(ring, ring.size).abs() <= 1
}

// The shoelace formula, over a polygon's first `sides` sides.
spec fn doubled_area(ring: [Corner], sides: Int) -> Int {
  if not 0 < sides <= ring.size { return 0 }
  (a, b) = (ring[sides - 1], if sides == ring.size { ring[0] } else { ring[sides] })
  doubled_area(ring, sides - 1) + a.east_mm * b.north_mm - b.east_mm * a.north_mm
}

// Whether a polygon neither crosses nor touches itself. Otherwise it has no one inside, and its
// area would mean nothing.
pub fn is_simple(ring: [Corner]) -> Bool {
  if ring.size < 3 { return false }

  var sides = List<Side>()
  for index, start in ring {
    side = Side { index, start, end: ring[(index + 1) % ring.size] }
    next = Side { index: index + 1, start: side.end, end: ring[(index + 2) % ring.size] }
    if side.has(next.end) or next.has(side.start) { return false }  // It doubles back.
    sides.push(side)
  }

  // In this order, a side need only be tried against those that begin before it ends.
  sides.sort_by_int(side => side.west_end())
  for i, side in sides {
    for other in sides[i + 1..] {
      if other.west_end() > side.east_end() { break }
      gap = (side.index - other.index).abs()
      if gap != 1 and gap != ring.size - 1 and side.meets(other) { return false }
    }
  }

  true
}

data Side { index: Size, start: Corner, end: Corner }

fn Side.west_end(self) -> Int { min(@start.east_mm, @end.east_mm) }
fn Side.east_end(self) -> Int { max(@start.east_mm, @end.east_mm) }

// Returns 1 if the point is to the side's left, -1 if it's to the right, and 0 if it's in line.
fn Side.turn_to(self, point: Corner) -> i128 {
  left = i128(@end.east_mm - @start.east_mm) * (point.north_mm - @start.north_mm)
  right = i128(@end.north_mm - @start.north_mm) * (point.east_mm - @start.east_mm)
  (left - right).sign()
}

fn Side.has(self, point: Corner) -> Bool {
  @turn_to(point) == 0
    and @west_end() <= point.east_mm <= @east_end()
    and min(@start.north_mm, @end.north_mm) <= point.north_mm <= max(@start.north_mm, @end.north_mm)
}

fn Side.meets(self, other: Side) -> Bool {
  crosses =
    @turn_to(other.start) != @turn_to(other.end) and other.turn_to(@start) != other.turn_to(@end)

  crosses or @has(other.start) or @has(other.end) or other.has(@start) or other.has(@end)
}
