// Finds the traverses that exceed the tolerance. Two markers' traverse is the shortest route
// between them that passes no third marker.
//
// It can fail though the routes that it's made from all pass, so every pair of markers is tried.
// One search from a marker measures all of its traverses, and only one that fails is written out.

import ./book { Tolerance }
import ./grid { Corner }
import ./lines { Measurements }
import ./loops
import ./mesh { Mesh }
import ./search { Search, Way }

// Returns the corners of failing traverses that share no line. It takes the shortest first, and
// looks for the next among the lines that are left. That can reroute a traverse which had passed,
// so only an empty answer says that all is well.
pub fn find_failing(
  measured: Measurements,
  markers: Map<Int, Corner>,
  tolerance: Tolerance,
) -> List<List<Int>> {
  proved require lines.are_ordered(measured)

  var finder = Finder(measured, markers, tolerance), failing = List<List<Int>>()
  var due = Heap.of(markers.filter_map((_, marker) => finder.first_failing(marker)), is_before)
  while due.pop(is_before) is some(traverse) {
    if traverse.edges.all(edge => finder.is_left[edge]) {
      for edge in traverse.edges { finder.is_left[edge] = false }
      failing.push(traverse.corners)
    }

    if finder.first_failing(markers[traverse.corners[0]]) is some(next) {
      due.push(next, is_before)
    }
  }

  failing
}

data Traverse { length_mm: Int, corners: List<Int>, edges: List<u32> }

fn is_before(a: Traverse, b: Traverse) -> Bool {
  (a.length_mm, a.corners[..]) < (b.length_mm, b.corners[..])
}

type Finder {
  tolerance: Tolerance,
  mesh: Mesh,
  markers: List<Corner?>,  // By node.
  is_left: List<Bool>,     // By edge.
  search: Search,
}

fn Finder.new(measured: Measurements, markers: Map<Int, Corner>, tolerance: Tolerance) -> Finder {
  proved require lines.are_ordered(measured)

  mesh = Mesh(measured)
  Finder {
    tolerance,
    markers: mesh.corners.map(id => markers.get(id)),
    is_left: List.filled(measured.size, true),
    search: Search(mesh.corners.size),
    mesh,
  }
}

// Returns the shortest failing traverse from this marker to one with a higher number, so that each
// pair of markers has just one traverse.
fn Finder.first_failing(edit self, start: Corner) -> Traverse? {
  first = try @mesh.corners.position(start.id)
  @search.start(first)
  while @search.next() is some((node, way)) {
    if @markers[node] is some(end) and node != first {
      gap = way.travel - lines.offset_between(start, end)
      if end.id < start.id or loops.closes(gap, way.length_mm, @tolerance) { continue }

      (nodes, edges) = @search.path(node)
      corners = nodes.map(step => @mesh.corners.key_at(step))
      return Traverse { length_mm: way.length_mm, corners, edges }
    }

    for leg in @mesh.legs[node] {
      if not @is_left[leg.edge] { continue }
      @search.offer(leg.to, Way {
        length_mm: way.length_mm + leg.length_mm,
        travel: way.travel + leg.offset,
        from: u32(node),
        edge: leg.edge,
      })
    }
  }

  none
}
