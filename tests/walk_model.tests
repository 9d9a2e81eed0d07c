// A plain model of routes, which shares no code with the library.

import ../src/book { Bearing, FieldBook }
import ../src/grid { Corner }
import ../src/samples { whole }

// A route, and where its observations lead.
pub data Walk { corners: List<Int>, east_mm: F64, north_mm: F64, length_mm: Int }

fn Walk.new(start: Corner) -> Walk {
  Walk {
    corners: [start.id],
    east_mm: F64(start.east_mm),
    north_mm: F64(start.north_mm),
    length_mm: 0,
  }
}

pub fn Walk.last(self) -> Int { @corners[@corners.size - 1] }

// Returns the walk with the mean of its observations of the line to `next` added, if it has any.
fn Walk.extended(self, next: Int, book: FieldBook) -> Walk? {
  var east_mm = 0.0, north_mm = 0.0, length_mm = 0.0, count = 0.0
  for seen in book.observations {
    is_outward = (seen.from, seen.to) == (@last(), next)
    if not is_outward and (seen.from, seen.to) != (next, @last()) { continue }

    Bearing { degrees, minutes, seconds } = seen.bearing
    angle = (F64(degrees) + F64(minutes) / 60.0 + F64(seconds) / 3600.0).to_radians()
    mm = F64(if is_outward { seen.distance_mm } else { -seen.distance_mm })
    east_mm += mm * angle.sin()
    north_mm += mm * angle.cos()
    length_mm += mm.abs()
    count += 1.0
  }

  if count == 0.0 { return none }

  Walk {
    corners: @corners + [next],
    east_mm: @east_mm + east_mm / count,
    north_mm: @north_mm + north_mm / count,
    length_mm: @length_mm + whole(length_mm / count),
  }
}

// Returns the walk from a corner through each of these in turn, if all of its lines were observed.
pub fn walk_from(start: Corner, through: [Int], book: FieldBook) -> Walk? {
  var walk = Walk(start)
  for next in through { walk = try walk.extended(next, book) }
  walk
}

// Returns every route from a marker to another that passes no third.
pub fn every_route(start: Corner, book: FieldBook) -> List<Walk> {
  ids = Set.of(book.observations.flat_map(seen => [seen.from, seen.to]))
  var found = List<Walk>()
  var due: List<Walk> = [Walk(start)]
  while due.pop() is some(walk) {
    for next in ids {
      if walk.corners.has(next) { continue }
      longer = walk.extended(next, book) else continue
      if book.markers.any(marker => marker.id == next) {
        found.push(longer)
      } else {
        due.push(longer)
      }
    }
  }

  found
}

pub fn Walk.error_from(self, end: Corner) -> Int {
  whole((@east_mm - F64(end.east_mm)).hypot(@north_mm - F64(end.north_mm)))
}

pub fn Walk.closes_on(self, marker: Corner) -> Bool {
  F64(@error_from(marker)) <= 30.0 + F64(@length_mm) / 2000.0
}
