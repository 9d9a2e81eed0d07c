// Finds the positions that best fit a set of measured offsets, by weighted least squares.
//
// Each measurement acts as a spring. A node can be removed by joining its neighbors to each other
// with weaker springs, which is Gaussian elimination that never subtracts one weight from another,
// so it's stable however unequal they are. Removing the node with the fewest neighbors first keeps
// a village's equations sparse.

import vectors { vec2 }
import ./lines { Offset }

pub type Solver { nodes: List<Node> }

// One equation: stiffness * position = pull + the sum of each link's weight * its node's position.
type Node {
  links: List<Link> = [],
  anchor: F64 = 0.0,  // The weight that ties it to fixed positions.
  pull: Offset = vec2(0.0, 0.0),
  is_removed: Bool = false,
}

data Link { node: Int, weight: F64 }

fn Node.stiffness(self) -> F64 { @anchor + @links.sum(link => link.weight) }

pub fn Solver.new(node_count: Size) -> Solver { Solver { nodes: List.filled(node_count, Node {}) } }

// Adds a measurement of where a node is.
pub fn Solver.anchor(edit self, node: Int, position: Offset, weight: F64) {
  @nodes[node].anchor += weight
  @nodes[node].pull += position * weight
}

// Adds a measurement of the offset between two different nodes that aren't yet joined.
pub fn Solver.join(edit self, from: Int, to: Int, offset: Offset, weight: F64) {
  @nodes[from].links.push(Link { node: to, weight })
  @nodes[to].links.push(Link { node: from, weight })
  @nodes[from].pull -= offset * weight
  @nodes[to].pull += offset * weight
}

// Returns each node's position, or none if no chain of measurements anchors it.
pub fn Solver.solve(take self) -> List<Offset?> {
  order = @remove_all()
  var positions: List<Offset?> = List.filled(@nodes.size, none)
  for node in reverse order { positions[node] = @nodes[node].position(positions) }
  positions
}

// A removed node's links lead only to nodes that were removed after it, and so are solved by now.
fn Node.position(self, positions: [Offset?]) -> Offset? {
  if @links.is_empty() and @anchor == 0.0 { return none }

  var pull = @pull
  for link in @links { pull += (try positions[link.node]) * link.weight }
  pull / @stiffness()
}

// Returns the nodes in the order that they were removed.
fn Solver.remove_all(edit self) -> List<Int> {
  var order = List<Int>(), slots = List.filled(@nodes.size, 0)
  var due = Heap.of(List.filled_by(@nodes.size, node => (@nodes[node].links.size, node)), is_before)
  while due.pop(is_before) is some((link_count, node)) {
    if @nodes[node].is_removed or link_count != @nodes[node].links.size { continue }  // It's stale.
    @remove(node, edit slots)
    order.push(node)
    for link in @nodes[node].links {
      due.push((@nodes[link.node].links.size, link.node), is_before)
    }
  }

  order
}

fn is_before(a: (Int, Int), b: (Int, Int)) -> Bool { a < b }

// `slots` is scratch space, which says where each node was last seen in a list of links.
fn Solver.remove(edit self, node: Int, edit slots: [Int]) {
  @nodes[node].is_removed = true
  removed = copy @nodes[node]
  stiffness = removed.stiffness()
  for link in removed.links {
    share = link.weight / stiffness
    edit neighbor = @nodes[link.node]
    neighbor.anchor += removed.anchor * share
    neighbor.pull += removed.pull * share
    neighbor.links.retain(kept => kept.node != node)
    for slot, kept in neighbor.links { slots[kept.node] = slot }

    for other in removed.links {
      if other.node == link.node { continue }
      if edit neighbor.links.get(slots[other.node]) is some(known) and known.node == other.node {
        known.weight += other.weight * share
      } else {
        neighbor.links.push(Link { node: other.node, weight: other.weight * share })
      }
    }
  }
}
