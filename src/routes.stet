// Finds a survey's circuits, and its routes between markers.
//
// A survey has far too many loops to try them all, so this finds short ones from which all the
// others can be made. It starts from each corner's shortest path to a marker, and calls those lines
// covered. Each other line closes one independent loop, and gets a route along covered lines.
//
// A field can't stand in for one of these, since a long ring's tolerance would hide an error that
// a short circuit shows. So `find` isn't given the fields.

import graph
import ./book { Boundary }
import ./lines { Measurements }

// Returns each route's corners.
pub fn find(measured: Measurements, markers: [Int]) -> List<List<Int>> {
  rooted = RootedSurvey(measured, markers)
  var is_covered = List.filled(measured.size, false), search = graph.Search.new(rooted.corners.size)
  for node in 0..rooted.corners.size {
    if rooted.forest.last_step(node) is some((_, edge)) { is_covered[edge] = true }
  }

  // Working outward from the markers keeps the routes short, and so their tolerances tight.
  var routes = List<List<Int>>()
  for edge in List.filled_by(measured.size, edge => edge).sorted_by(edge => rooted.reach(edge)) {
    if is_covered[edge] { continue }
    nodes = rooted.circuit(edge, is_covered, edit search) else rooted.between_markers(edge)
    routes.push(nodes.map(node => rooted.corners.key_at(node)))
    is_covered[edge] = true
  }

  routes
}

// Returns the stretches of a boundary from each marker on it to the next, if it has two or more.
// Markers don't move, so a stretch has to absorb its own error, however well the field closes.
pub fn stretches(boundary: Boundary, is_marker: fn(Int) -> Bool) -> List<List<Int>> {
  if boundary.corners.count(is_marker) < 2 { return [] }

  first = boundary.corners.find_where(is_marker) else panic("it has two markers")
  walk = boundary.corners[first..] + boundary.corners[..first + 1]
  var found = List<List<Int>>(), start = 0
  for end in 1..walk.size {
    if not is_marker(walk[end]) { continue }
    found.push(walk[start..end + 1])
    start = end
  }

  found
}

// The survey as a graph, whose nodes are positions in `corners` and whose edges are the lines.
// `forest` has each node's shortest path from a root, which is a marker if the node reaches one.
type RootedSurvey {
  corners: Set<Int>,
  ends: List<(Int, Int)>,
  lengths: List<u32>,
  network: graph.Network,
  forest: graph.ShortestPaths,
}

fn RootedSurvey.new(measured: Measurements, markers: [Int]) -> RootedSurvey {
  (corners, ends) = lines.number_corners(measured)
  lengths = measured.map((_, measurement) => u32(measurement.length_mm))
  network = graph.Network.undirected(corners.size, ends) else panic("there are under 2^30 lines")

  // A part of the survey that reaches no marker still has loops, so one of its corners is a root.
  parts = network.graph.connected_components()
  var roots = markers.filter_map(marker => corners.position(marker))
  tied = Set.of(roots.map(node => Int(parts.labels[node])))
  for part in 0..parts.count {
    if not tied.has(part) { roots.push(parts.members(part)[0]) }
  }

  forest = network.shortest_paths(roots, lengths)
  RootedSurvey { corners, ends, lengths, network, forest }
}

// Returns the length of the way from a root, across this edge, and on to a root.
fn RootedSurvey.reach(self, edge: Int) -> Int {
  (from, to) = @ends[edge]
  @depth(from) + @lengths[edge] + @depth(to)
}

fn RootedSurvey.depth(self, node: Int) -> Int {
  @forest.cost(node) else panic("each part has a root")
}

fn RootedSurvey.path_from_root(self, node: Int) -> List<u32> {
  @forest.path(node)?.nodes else panic("each part has a root")
}

// Returns the shortest circuit of this edge and covered ones, unless it's longer than the edge's
// reach. That only happens if its ends have different roots, which are then both markers.
fn RootedSurvey.circuit(
  self,
  edge: Int,
  is_covered: [Bool],
  edit search: graph.Search,
) -> List<u32>? {
  (from, to) = @ends[edge]
  limit = @reach(edge)

  // allow(slow-guard): The list has one item.
  search.start([graph.Step { to: from, cost: @lengths[edge] }])
  while search.next() is some((node, length)) and length <= limit {
    if node == to {
      return search.paths.path(to).map(path => path.nodes + [u32(from)])
    }

    for i, next in @network.successors(node) {
      step = @network.out_edges(node)[i]
      if is_covered[step] {
        _ = search.relax(graph.Step { to: next, cost: @lengths[step] })
      }
    }
  }

  none
}

fn RootedSurvey.between_markers(self, edge: Int) -> List<u32> {
  (from, to) = @ends[edge]
  @path_from_root(from) + @path_from_root(to).reversed()
}
