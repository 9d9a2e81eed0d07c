// Finds the traverses that exceed the tolerance. Two markers' traverse is the shortest route
// between them that passes no third marker.
//
// It can fail though the routes that it's made from all pass, so every pair of markers is tried.
// One search from a marker measures all of its traverses, and only one that fails is written out.

import graph
import vectors { vec2 }
import ./book { Tolerance }
import ./grid { Corner }
import ./lines { Measurements, Offset }
import ./loops

// Returns the corners of failing traverses that share no line. It takes the shortest first, and
// looks for the next among the lines that are left. That can reroute a traverse which had passed,
// so only an empty answer says that all is well.
pub fn find_failing(
  measured: Measurements,
  markers: Map<Int, Corner>,
  tolerance: Tolerance,
) -> List<List<Int>> {
  var finder = Finder(measured, markers, tolerance), failing = List<List<Int>>()
  var due = Heap.of(markers.filter_map((_, marker) => finder.first_failing(marker)), is_before)
  while due.pop(is_before) is some(traverse) {
    if traverse.edges.all(edge => finder.is_left[edge]) {
      for edge in traverse.edges { finder.is_left[edge] = false }
      failing.push(traverse.corners)
    }

    if finder.first_failing(markers[traverse.corners[0]]) is some(next) {
      due.push(next, is_before)
    }
  }

  failing
}

data Traverse { length_mm: Int, corners: List<Int>, edges: List<u32> }

fn is_before(a: Traverse, b: Traverse) -> Bool {
  (a.length_mm, a.corners[..]) < (b.length_mm, b.corners[..])
}

// The survey as a graph, whose nodes are positions in `corners` and whose edges are the lines. Both
// are numbered in order of the lines, so the book's order can't choose between routes that tie.
type Finder {
  tolerance: Tolerance,
  corners: Set<Int>,
  network: graph.Network,
  markers: List<Corner?>,  // By node.
  legs: List<Leg>,         // By edge.
  is_left: List<Bool>,     // By edge.
  search: graph.Search,
  travel: List<Offset>,  // By node: where the measurements lead from the search's start.
}

data Leg { from: Int, mean: Offset, length_mm: u32 }

fn Finder.new(measured: Measurements, markers: Map<Int, Corner>, tolerance: Tolerance) -> Finder {
  (corners, ends) = lines.number_corners(measured)
  Finder {
    tolerance,
    corners,
    network: graph.Network.undirected(corners.size, ends) else panic("there are under 2^30 lines"),
    markers: corners.map(id => markers.get(id)),
    legs: List.filled_by(measured.size, edge => Leg {
      from: ends[edge].0,
      mean: measured.value_at(edge).mean,
      length_mm: u32(measured.value_at(edge).length_mm),
    }),
    is_left: List.filled(measured.size, true),
    search: graph.Search.new(corners.size),
    travel: List.filled(corners.size, vec2(0.0, 0.0)),
  }
}

// Returns the shortest failing traverse from this marker to one with a higher number, so that each
// pair of markers has just one traverse.
fn Finder.first_failing(edit self, start: Corner) -> Traverse? {
  first = try @corners.position(start.id)
  @travel[first] = vec2(0.0, 0.0)

  // allow(slow-guard): The list has one item.
  @search.start([graph.Step { to: first, cost: 0 }])
  while @search.next() is some((node, length_mm)) {
    if @markers[node] is some(end) and node != first {
      gap = @travel[node] - lines.offset_between(start, end)
      if end.id < start.id or loops.closes(gap, length_mm, @tolerance) { continue }

      path = @search.paths.path(node) else panic("the search has reached it")
      corners = path.nodes.map(step => @corners.key_at(step))
      return Traverse { length_mm, corners, edges: path.edges }
    }

    for i, next in @network.successors(node) {
      edge = @network.out_edges(node)[i]
      leg = @legs[edge]
      if @is_left[edge] and @search.relax(graph.Step { to: next, cost: leg.length_mm, edge }) {
        @travel[next] = @travel[node] + if leg.from == node { leg.mean } else { -leg.mean }
      }
    }
  }

  none
}
