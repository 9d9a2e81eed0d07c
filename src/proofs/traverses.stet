// Why a search that finds no failing traverse shows that there is none.
//
// Each way that it keeps is that of a real route. When no node is due, no leg can shorten a way, so
// no route is shorter than the way to its end. And the way to each later marker has closed.

part of traverses

// Whether these are the survey's markers, by the mesh's nodes.
spec fn marks(by_node: [Corner?], mesh: Mesh, survey: Survey) -> Bool {
  by_node.size == mesh.corners.size
    and (every id, marker in survey.markers { marker.id == id })
    and every node, id in mesh.corners.keys() { by_node[node] == survey.markers.get(id) }
}

// What stays the same during a search from one marker.
spec data Sweep { survey: Survey, mesh: Mesh, tolerance: Tolerance, start: Corner }

spec fn Sweep.id_at(self, node: Int) -> Int? { @mesh.corners.keys().get(node) }

// The marker at a node, unless it's the start. The search goes no further from there.
spec fn Sweep.end_at(self, node: Int) -> Corner? {
  if @id_at(node) is some(id) and id != @start.id { @survey.markers.get(id) } else { none }
}

spec fn Sweep.reaches(self, id: Int, length_mm: Int, travel: Offset) -> Bool {
  opaque
  any route: Route {
    @survey.joins(route, @start.id, id)
      and @survey.length(route) == length_mm
      and identical(@survey.travel(route), travel)
  }
}

spec fn Sweep.has_true_ways(self, search: Search) -> Bool {
  every node: Int {
    if search.best(node) is some(way) {
      @id_at(node) is some(id) and @reaches(id, way.length_mm, way.travel)
    }
  }
}

// Whether each node that's reached, but for one that's being worked on, is due or has been settled.
spec fn Sweep.is_settled_but(self, current: Int, search: Search) -> Bool {
  every node: Int {
    if search.best(node) is some(way) and node != current and not search.is_due(node) {
      @is_settled(node, way, search)
    }
  }
}

spec fn Sweep.is_settled(self, node: Int, way: Way, search: Search) -> Bool {
  if @end_at(node) is some(end) {
    gap = way.travel - lines.offset_between(@start, end)
    end.id < @start.id or loops.is_within(gap, way.length_mm, @tolerance)
  } else {
    @mesh.legs.get(node) is some(legs) and are_offered(legs, way.length_mm, search)
  }
}

spec fn are_offered(legs: [Leg], length_mm: Int, search: Search) -> Bool {
  every leg in legs { is_reached_within(leg.to, length_mm + leg.length_mm, search) }
}

spec fn is_reached_within(node: Int, length_mm: Int, search: Search) -> Bool {
  search.best(node) is some(way) and way.length_mm <= length_mm
}

// Whether no way has grown, and each node that was due or whose way has changed is due.
spec fn improves(after: Search, before: Search) -> Bool {
  every node: Int {
    (if before.best(node) is some(way) { is_reached_within(node, way.length_mm, after) })
      and (after.is_due(node)
        or (not before.is_due(node) and identical(after.best(node), before.best(node))))
  }
}

proof fn improving_keeps_settled(sweep: Sweep, current: Int, after: Search, before: Search) {
  require improves(after, before)
  claim if sweep.is_settled_but(current, before) { sweep.is_settled_but(current, after) }
}

proof fn route_reaches(sweep: Sweep, route: Route, id: Int) {
  require sweep.survey.joins(route, sweep.start.id, id)
  claim sweep.reaches(id, sweep.survey.length(route), sweep.survey.travel(route))
}

proof fn start_is_reached(sweep: Sweep) {
  claim sweep.reaches(sweep.start.id, 0, vec2(0.0, 0.0))

  route_reaches(sweep, Route { corners: [sweep.start.id] }, sweep.start.id)
}

proof fn leg_extends_way(sweep: Sweep, node: Int, at: Int, length_mm: Int, travel: Offset) {
  require sweep.mesh.is_of(sweep.survey.measured), sweep.end_at(node) is none
  require 0 <= node < sweep.mesh.legs.size, 0 <= at < sweep.mesh.legs[node].size
  require sweep.id_at(node) is some(from) and sweep.reaches(from, length_mm, travel)

  spec leg = sweep.mesh.legs[node][at]
  claim sweep.id_at(leg.to) is some(to)
    and sweep.reaches(to, length_mm + leg.length_mm, travel + leg.offset)

  survey = sweep.survey
  if sweep.id_at(node) is some(from) and sweep.id_at(leg.to) is some(to) {
    prove every route: Route {
      if survey.joins(route, sweep.start.id, from) {
        sweep.reaches(to, survey.length(route) + leg.length_mm, survey.travel(route) + leg.offset)
      }
    } by {
      // The new way is that of the old route, with the leg's far end added.
      route_reaches(sweep, Route { corners: route.corners + [to] }, to)
    }
  }
}

proof fn unreached_marker_closes(sweep: Sweep) {
  require sweep.mesh.is_of(sweep.survey.measured), not sweep.mesh.corners.has(sweep.start.id)
  claim close_from(sweep.start, sweep.survey, sweep.tolerance)

  prove every to: Int {
    not sweep.survey.measured.has(Line.between(sweep.start.id, to))
  }
}

spec fn Sweep.is_finished(self, search: Search, first: Int) -> Bool {
  @mesh.is_of(@survey.measured)
    and @id_at(first) == @start.id
    and is_reached_within(first, 0, search)
    and every node: Int {
      if search.best(node) is some(way) { @is_settled(node, way, search) }
    }
}

// No route is shorter than the way to its end, or to any corner along it.
proof fn ways_are_shortest(
  sweep: Sweep,
  search: Search,
  first: Int,
  route: Route,
  end: Int,
  sides: Int,
) {
  require sweep.is_finished(search, first), sweep.survey.joins(route, sweep.start.id, end)
  require 0 <= sides < route.corners.size
  claim sweep.mesh.corners.position(route.corners[sides]) is some(node)
    and is_reached_within(
      node,
      walks.length_along(route.corners, sides, sweep.survey.measured),
      search,
    )
  decreases sides

  if sides > 0 {
    ways_are_shortest(sweep, search, first, route, end, sides - 1)
    (from, to) = (route.corners[sides - 1], route.corners[sides])
    mesh.line_has_leg(sweep.mesh, sweep.survey.measured, from, to)
    if sweep.mesh.corners.position(from) is some(node) and search.best(node) is some(way) {
      prove sweep.is_settled(node, way, search)
    }
  }
}

proof fn settled_search_closes(sweep: Sweep, search: Search, first: Int) {
  require sweep.is_finished(search, first), sweep.has_true_ways(search)
  require every id, marker in sweep.survey.markers { marker.id == id }
  claim close_from(sweep.start, sweep.survey, sweep.tolerance)

  survey = sweep.survey
  prove every _, end in survey.markers {
    every route: Route {
      if sweep.start.id < end.id and survey.joins(route, sweep.start.id, end.id) {
        survey.closes_within(sweep.start, end, survey.length(route), sweep.tolerance)
      }
    }
  } by {
    ways_are_shortest(sweep, search, first, route, end.id, route.corners.size - 1)
    if sweep.mesh.corners.position(end.id) is some(node) and search.best(node) is some(way) {
      prove sweep.id_at(node) == end.id and sweep.end_at(node) == end
      prove sweep.is_settled(node, way, search) and sweep.reaches(end.id, way.length_mm, way.travel)
    }
  }
}
