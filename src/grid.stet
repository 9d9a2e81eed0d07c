// Whole-millimeter points on the survey's flat grid, and the polygons that they make.

part proofs/grid

// No map grid reaches this far from its origin: it's 100,000 km.
export const max_coordinate_mm = 100_000_000_000

// A numbered point and its place on the grid. It needn't be on any field's boundary.
pub data Corner { id: Int, east_mm: Int, north_mm: Int }

pub fn Corner.is_on_grid(self) -> Bool {
  [@east_mm, @north_mm].all(mm => -max_coordinate_mm <= mm <= max_coordinate_mm)
}

// Returns the corner at the nearest multiples of a step, with a half going east or north.
pub fn Corner.rounded_to(self, step_mm: Int) -> Corner {
  proved require step_mm >= 1
  claim result.is_rounded_from(self, step_mm)

  Corner {
    id: @id,
    east_mm: nearest_multiple(@east_mm, step_mm),
    north_mm: nearest_multiple(@north_mm, step_mm),
  }
}

pub spec fn Corner.is_rounded_from(self, unrounded: Corner, step_mm: Int) -> Bool {
  (@id == unrounded.id and step_mm >= 1)
    and (@east_mm % step_mm == 0 and -step_mm < 2 * (@east_mm - unrounded.east_mm) <= step_mm)
    and (@north_mm % step_mm == 0 and -step_mm < 2 * (@north_mm - unrounded.north_mm) <= step_mm)
}

fn nearest_multiple(mm: Int, step_mm: Int) -> Int {
  (mm + step_mm / 2).floor_div(step_mm) * step_mm
}

pub spec fn has_place(id: Int, corners: [Corner]) -> Bool {
  any corner in corners { corner.id == id }
}

// Returns the area inside a simple polygon, in square millimeters with a half rounded up, or none
// if that's too large for an Int.
pub fn area(ring: [Corner]) -> Int? {
  claim if result is some(area_mm2) { is_area(area_mm2, ring) }
  claim (result is none) == (doubled_area(ring, ring.size).abs() > 2 * Int.max_value())

  Int.of((shoelace(ring).abs() + 1) / 2)
}

// Whether a simple polygon's corners run clockwise.
pub fn is_clockwise(ring: [Corner]) -> Bool {
  claim result == is_clockwise_ring(ring)

  shoelace(ring) < 0
}

fn shoelace(ring: [Corner]) -> i128 {
  claim result == doubled_area(ring, ring.size)

  var total: i128 = 0
  for i, point in ring {
    // The total so far is the formula's, over the sides before this one.
    invariant total == doubled_area(ring, i)

    next = ring[(i + 1) % ring.size]
    total += i128(point.east_mm) * next.north_mm - i128(next.east_mm) * point.north_mm
  }

  total
}

pub spec fn is_area(area_mm2: Int, ring: [Corner]) -> Bool {
  0 <= 2 * area_mm2 - doubled_area(ring, ring.size).abs() <= 1
}

pub spec fn is_clockwise_ring(ring: [Corner]) -> Bool { doubled_area(ring, ring.size) < 0 }

// The shoelace formula, over a polygon's first `sides` sides.
spec fn doubled_area(ring: [Corner], sides: Int) -> Int {
  if not 0 < sides <= ring.size { return 0 }
  (a, b) = (ring[sides - 1], if sides == ring.size { ring[0] } else { ring[sides] })
  doubled_area(ring, sides - 1) + a.east_mm * b.north_mm - b.east_mm * a.north_mm
}

// Whether no side of a polygon doubles back along the last, or meets any but its two neighbors.
pub spec fn is_simple_ring(ring: [Corner]) -> Bool {
  opaque
  ring.size >= 3 and every i in 0..ring.size {
    not doubles_back(ring, i) and every j in 0..ring.size { not sides_clash(ring, i, j) }
  }
}

spec fn doubles_back(ring: [Corner], i: Int) -> Bool {
  opaque
  if not 0 <= i < ring.size { return false }
  (a, b, c) = (ring[i], ring[(i + 1) % ring.size], ring[(i + 2) % ring.size])
  lies_on(c, a, b) or lies_on(a, b, c)
}

spec fn sides_clash(ring: [Corner], i: Int, j: Int) -> Bool {
  opaque
  0 <= i < ring.size
    and 0 <= j < ring.size
    and 1 < (i - j).abs() < ring.size - 1
    and segments_meet(ring[i], ring[(i + 1) % ring.size], ring[j], ring[(j + 1) % ring.size])
}

// Whether the segment from a to b has a point in common with the one from c to d.
spec fn segments_meet(a: Corner, b: Corner, c: Corner, d: Corner) -> Bool {
  opaque
  (turn(a, b, c).sign() != turn(a, b, d).sign() and turn(c, d, a).sign() != turn(c, d, b).sign())
    or lies_on(c, a, b)
    or lies_on(d, a, b)
    or lies_on(a, c, d)
    or lies_on(b, c, d)
}

spec fn lies_on(point: Corner, a: Corner, b: Corner) -> Bool {
  turn(a, b, point) == 0
    and min(a.east_mm, b.east_mm) <= point.east_mm <= max(a.east_mm, b.east_mm)
    and min(a.north_mm, b.north_mm) <= point.north_mm <= max(a.north_mm, b.north_mm)
}

// Twice the area of a triangle, which is negative if its corners run clockwise.
spec fn turn(a: Corner, b: Corner, c: Corner) -> Int {
  opaque
  (b.east_mm - a.east_mm) * (c.north_mm - a.north_mm)
    - (b.north_mm - a.north_mm) * (c.east_mm - a.east_mm)
}

// Whether a polygon neither crosses nor touches itself. Otherwise it has no one inside, and its
// area would mean nothing.
pub fn is_simple(ring: [Corner]) -> Bool {
  claim result == is_simple_ring(ring)

  if ring.size < 3 { return false }

  var sides = List<Side>()
  for index, start in ring {
    invariant sides.size == index
    invariant every i, done in sides {
      done.index == i and done.is_of(ring) and not doubles_back(ring, i)
    }

    side = Side { index, start, end: ring[(index + 1) % ring.size] }
    next = Side { index: index + 1, start: side.end, end: ring[(index + 2) % ring.size] }
    prove doubles_back(ring, index)
      == (lies_on(next.end, side.start, side.end) or lies_on(side.start, next.start, next.end))
    if side.has(next.end) or next.has(side.start) { return false }  // It doubles back.
    sides.push(side)
  }

  sides.sort_by_int(side => side.west_end())
  not any_clash(sides, ring)
}

// The sides are in order from the west, so each need only be tried against those that begin before
// it ends.
fn any_clash(sides: [Side], ring: [Corner]) -> Bool {
  proved require every side in sides { side.is_of(ring) }
  proved require sides.all_distinct(side => side.index)
  proved require every i in 0..sides.size {
    every j in i..sides.size { sides[i].west_end() <= sides[j].west_end() }
  }

  claim result == any a in sides {
    any b in sides { sides_clash(ring, a.index, b.index) }
  }

  for i, side in sides {
    for j in i + 1..sides.size {
      invariant every b in i..j { not sides_clash(ring, side.index, sides[b].index) }

      other = sides[j]
      if other.west_end() > side.east_end() {
        prove every b in j..sides.size { not sides_clash(ring, side.index, sides[b].index) } by {
          apart_dont_meet(side.start, side.end, sides[b].start, sides[b].end)
        }

        break
      }

      gap = (side.index - other.index).abs()
      if gap != 1 and gap != ring.size - 1 and side.meets(other) { return true }
    }
  }

  false
}

data Side { index: Size, start: Corner, end: Corner }

spec fn Side.is_of(self, ring: [Corner]) -> Bool {
  @index < ring.size and @start == ring[@index] and @end == ring[(@index + 1) % ring.size]
}

fn Side.west_end(self) -> Int { min(@start.east_mm, @end.east_mm) }
fn Side.east_end(self) -> Int { max(@start.east_mm, @end.east_mm) }

// Returns 1 if the point is to the side's left, -1 if it's to the right, and 0 if it's in line.
fn Side.turn_to(self, point: Corner) -> i128 {
  claim result == turn(@start, @end, point).sign()

  left = i128(@end.east_mm - @start.east_mm) * (point.north_mm - @start.north_mm)
  right = i128(@end.north_mm - @start.north_mm) * (point.east_mm - @start.east_mm)
  (left - right).sign()
}

fn Side.has(self, point: Corner) -> Bool {
  claim result == lies_on(point, @start, @end)

  @turn_to(point) == 0
    and @west_end() <= point.east_mm <= @east_end()
    and min(@start.north_mm, @end.north_mm) <= point.north_mm <= max(@start.north_mm, @end.north_mm)
}

fn Side.meets(self, other: Side) -> Bool {
  claim result == segments_meet(@start, @end, other.start, other.end)

  crosses =
    @turn_to(other.start) != @turn_to(other.end) and other.turn_to(@start) != other.turn_to(@end)

  crosses or @has(other.start) or @has(other.end) or other.has(@start) or other.has(@end)
}
