// Finds the traverses that exceed the tolerance. Two markers' traverse is the shortest route
// between them that passes no third marker.
//
// It can fail though the routes that it's made from all pass, so every pair of markers is tried.
// One search from a marker measures all of its traverses, and only one that fails is written out.

part proofs/traverses

import vectors { vec2 }
import ./book { Tolerance }
import ./grid { Corner }
import ./lines { Line, Measurements, Offset }
import ./loops
import ./mesh { Leg, Mesh }
import ./search { Search, Way }
import ./walks { Route }

// Whether every two markers that a route joins have a shortest one that closes.
pub spec fn all_close(
  markers: Map<Int, Corner>,
  measured: Measurements,
  tolerance: Tolerance,
) -> Bool {
  every _, start in markers { close_from(start, Survey { markers, measured }, tolerance) }
}

// Whether, for each route from this marker to a later one, one that's no longer closes.
spec fn close_from(start: Corner, survey: Survey, tolerance: Tolerance) -> Bool {
  opaque
  every _, end in survey.markers {
    every route: Route {
      if start.id < end.id and survey.joins(route, start.id, end.id) {
        survey.closes_within(start, end, survey.length(route), tolerance)
      }
    }
  }
}

spec fn Survey.closes_within(
  self,
  start: Corner,
  end: Corner,
  limit_mm: Int,
  tolerance: Tolerance,
) -> Bool {
  any route: Route {
    gap = @travel(route) - lines.offset_between(start, end)
    @joins(route, start.id, end.id)
      and @length(route) <= limit_mm
      and loops.is_within(gap, @length(route), tolerance)
  }
}

spec data Survey { markers: Map<Int, Corner>, measured: Measurements }

// Whether a route leads along measured lines from one corner to another, and passes no other
// marker.
spec fn Survey.joins(self, route: Route, from: Int, to: Int) -> Bool {
  corners = route.corners
  route.leads(from, to, @measured)
    and every i in 1..corners.size - 1 { corners[i] == from or not @markers.has(corners[i]) }
}

spec fn Survey.length(self, route: Route) -> Int {
  walks.length_along(route.corners, route.corners.size - 1, @measured)
}

spec fn Survey.travel(self, route: Route) -> Offset {
  walks.travel_along(route.corners, route.corners.size - 1, @measured)
}

// Returns the corners of failing traverses that share no line. It takes the shortest first, and
// looks for the next among the lines that are left. That can reroute a traverse which had passed,
// so only an empty answer says that all is well.
pub fn find_failing(
  measured: Measurements,
  markers: Map<Int, Corner>,
  tolerance: Tolerance,
) -> List<List<Int>> {
  proved require lines.are_ordered(measured), every id, marker in markers { marker.id == id }
  claim if result.is_empty() { all_close(markers, measured, tolerance) }

  spec survey = Survey { markers, measured }
  var finder = Finder(measured, markers, tolerance), due = Heap<Traverse>()
  for _, marker in markers {
    invariant identical(finder.survey, survey)
      and finder.tolerance == tolerance
      and finder.has_all_lines()
    invariant due.size > 0
      or every id, start in markers { _rest.has(id) or close_from(start, survey, tolerance) }

    if finder.first_failing(marker) is some(traverse) { due.push(traverse, is_before) }
  }

  var failing = List<List<Int>>()
  while due.pop(is_before) is some(traverse) {
    invariant failing.size > 0
      or all_close(markers, measured, tolerance)
      or (due.size > 0 and finder.has_all_lines())

    if traverse.edges.all(edge => finder.is_left[edge]) {
      for edge in traverse.edges { finder.is_left[edge] = false }
      failing.push(traverse.corners)
    }

    if finder.first_failing(markers[traverse.corners[0]]) is some(next) {
      due.push(next, is_before)
    }
  }

  failing
}

data Traverse { length_mm: Int, corners: List<Int>, edges: List<u32> }

fn is_before(a: Traverse, b: Traverse) -> Bool {
  (a.length_mm, a.corners[..]) < (b.length_mm, b.corners[..])
}

type Finder {
  tolerance: Tolerance,
  mesh: Mesh,
  markers: List<Corner?>,  // By node.
  is_left: List<Bool>,     // By edge.
  search: Search,
  survey: ProofOnly<Survey>,
}
  claim @mesh.is_of(@survey.measured) and marks(@markers, @mesh, @survey)

spec fn Finder.has_all_lines(self) -> Bool {
  every is_left in @is_left { is_left }
}

fn Finder.new(measured: Measurements, markers: Map<Int, Corner>, tolerance: Tolerance) -> Finder {
  proved require lines.are_ordered(measured), every id, marker in markers { marker.id == id }
  claim identical(result.survey, Survey { markers, measured })
    and result.tolerance == tolerance
    and result.has_all_lines()

  mesh = Mesh(measured)
  Finder {
    tolerance,
    markers: mesh.corners.map(id => markers.get(id)),
    is_left: List.filled(measured.size, true),
    search: Search(mesh.corners.size),
    mesh,
    survey: proof_only(Survey { markers, measured }),
  }
}

// Returns the shortest failing traverse from this marker to one with a higher number, so that each
// pair of markers has just one traverse.
fn Finder.first_failing(edit self, start: Corner) -> Traverse? {
  claim identical(self, Finder { ..old self, search: @search })
  claim if result is none and @has_all_lines() { close_from(start, @survey, @tolerance) }

  spec ids = @mesh.corners.keys()
  spec sweep = Sweep { survey: @survey, mesh: @mesh, tolerance: @tolerance, start }
  first = @mesh.corners.position(start.id) else {
    proof unreached_marker_closes(sweep)
    return none
  }

  @search.start(first)
  proof start_is_reached(sweep)
  while @search.next() is some((node, way)) {
    invariant sweep.has_true_ways(@search)
    invariant @search.best(first) is some(home) and home.length_mm <= 0
    invariant if @has_all_lines() { sweep.is_settled_but(-1, @search) }

    prove if @has_all_lines() { sweep.is_settled_but(node, @search) }
    prove sweep.has_true_ways(@search)
    prove 0 <= node < ids.size and sweep.reaches(ids[node], way.length_mm, way.travel)
    prove (@markers[node] is not none and node != first) == (sweep.end_at(node) is not none)
    prove if sweep.end_at(node) is some(end) { @markers[node] == end }
    if @markers[node] is some(end) and node != first {
      gap = way.travel - lines.offset_between(start, end)
      if end.id < start.id or loops.closes(gap, way.length_mm, @tolerance) { continue }

      (nodes, edges) = @search.path(node)
      corners = nodes.map(step => @mesh.corners.key_at(step))
      return Traverse { length_mm: way.length_mm, corners, edges }
    }

    for at, leg in @mesh.legs[node] {
      invariant sweep.has_true_ways(@search)
      invariant @search.best(first) is some(home) and home.length_mm <= 0
      invariant if @has_all_lines() { sweep.is_settled_but(node, @search) }
      invariant @search.best(node) is some(known) and known.length_mm == way.length_mm
      invariant if @has_all_lines() { are_offered(@mesh.legs[node][..at], way.length_mm, @search) }

      if not @is_left[leg.edge] { continue }
      proof leg_extends_way(sweep, node, at, way.length_mm, way.travel)
      spec before = @search
      @search.offer(leg.to, Way {
        length_mm: way.length_mm + leg.length_mm,
        travel: way.travel + leg.offset,
        from: u32(node),
        edge: leg.edge,
      })

      prove improves(@search, before)
      proof improving_keeps_settled(sweep, node, @search, before)
    }
  }

  proof if @has_all_lines() { settled_search_closes(sweep, @search, first) }
  none
}
