// The lines that lead from each corner, for a search to walk.

import ./lines { Line, Measurements, Offset }

// Its nodes are positions in `corners`, and its edges are positions in the measurements. Both are
// in order of the lines, so the book's order can't choose between routes that tie.
pub type Mesh {
  pub readonly corners: Set<Int>,
  pub readonly legs: List<List<Leg>>,  // By the node that they lead from.
}

// A line, as it's walked from one of its ends.
pub data Leg { to: Int, edge: u32, length_mm: u32, offset: Offset }

// Whether each leg is a measured line, and each measured line has a leg from either end.
pub spec fn Mesh.is_of(self, measured: Measurements) -> Bool {
  @legs.size == @corners.size
    and are_measured(@legs, @corners.keys(), measured)
    and every line, _ in measured {
      has_leg(@legs, @corners.keys(), line.from, line.to)
        and has_leg(@legs, @corners.keys(), line.to, line.from)
    }
}

spec fn are_measured(legs: [List<Leg>], ids: [Int], measured: Measurements) -> Bool {
  every node, outward in legs {
    every leg in outward {
      ids.get(node) is some(from)
        and ids.get(leg.to) is some(to)
        and leg.is_between(from, to, measured)
    }
  }
}

pub spec fn Leg.is_between(self, from: Int, to: Int, measured: Measurements) -> Bool {
  measured.get(Line.between(from, to)) is some(measurement)
    and @length_mm == measurement.length_mm
    and identical(@offset, if from <= to { measurement.mean } else { -measurement.mean })
}

spec fn has_leg(legs: [List<Leg>], ids: [Int], from: Int, to: Int) -> Bool {
  any node, outward in legs {
    ids.get(node) == from and any leg in outward { ids.get(leg.to) == to }
  }
}

pub proof fn line_has_leg(mesh: Mesh, measured: Measurements, from: Int, to: Int) {
  require mesh.is_of(measured), measured.has(Line.between(from, to))
  claim mesh.corners.position(from) is some(node) and any leg in mesh.legs[node] {
    mesh.corners.position(to) == leg.to and leg.is_between(from, to, measured)
  }
}

pub fn Mesh.new(measured: Measurements) -> Mesh {
  proved require lines.are_ordered(measured)
  claim result.is_of(measured)

  (corners, ends) = lines.number_corners(measured)
  spec ids = corners.keys()
  var legs = List.filled(corners.size, List<Leg>())
  for edge, (from, to) in ends {
    invariant legs.size == corners.size and are_measured(legs, ids, measured)
    invariant every done in 0..edge {
      line = measured.key_at(done)
      has_leg(legs, ids, line.from, line.to) and has_leg(legs, ids, line.to, line.from)
    }

    measurement = measured.value_at(edge)
    leg = Leg {
      to,
      edge: u32(edge),
      length_mm: u32(measurement.length_mm),
      offset: measurement.mean,
    }

    prove lines.numbers_line((from, to), measured.key_at(edge), ids)
    spec before = legs
    legs[from].push(leg)
    legs[to].push(Leg { ..leg, to: from, offset: -leg.offset })
    prove every a: Int {
      every b: Int {
        if has_leg(before, ids, a, b) { has_leg(legs, ids, a, b) }
      }
    }

    prove legs[from][before[from].size].to == to and legs[to][before[to].size].to == from
  }

  Mesh { corners, legs }
}
