// The bookkeeping of a search for the shortest ways from one node, by Dijkstra's algorithm.
//
// graph.Search does the same, but makes no claim about what a step changes, and rule 7's proof
// needs that. The proof doesn't depend on the order in which nodes come out.

import vectors { vec2 }
import ./lines { Offset }

// A way from the start: how long it is, where its measurements lead, and its last step.
pub data Way { length_mm: Int, travel: Offset, from: u32 = 0, edge: u32 = 0 }

// A search is reused, so that each round costs only as much as it reaches.
pub type Search { labels: List<Label>, round: Int = 1, due: Heap<(Int, Int)> = Heap() }
  claim every label in @labels { label.round <= @round }

data Label { round: Int, way: Way }

pub spec fn Search.node_count(self) -> Int { @labels.size }

// The shortest way to a node that this round has found so far.
pub spec fn Search.best(self, node: Int) -> Way? {
  if @labels.get(node) is some(label) and label.round == @round { label.way } else { none }
}

// Whether `next` has yet to return a node since its way last changed.
pub spec fn Search.is_due(self, node: Int) -> Bool {
  @best(node) is some(way) and @due.items().has((way.length_mm, node))
}

pub fn Search.new(node_count: Size) -> Search {
  claim result.node_count() == node_count

  Search { labels: List.filled(node_count, Label { round: 0, way: no_way }) }
}

const no_way = Way { length_mm: 0, travel: vec2(0.0, 0.0) }

// Forgets the last round, and begins another at this node.
pub fn Search.start(edit self, first: Size) {
  claim @node_count() == (old self).node_count() and @is_due(first)
  claim @best(first) is some(way) and way.length_mm == 0 and identical(way.travel, vec2(0.0, 0.0))
  claim every node: Int { node == first or @best(node) is none }

  @round += 1
  @labels[first] = Label { round: @round, way: no_way }
  @due.clear()
  @due.push((0, first), is_before)
}

// Returns the nearest node that's due, and the way to it. Ties go to the lowest node.
pub fn Search.next(edit self) -> (Int, Way)? {
  claim @node_count() == (old self).node_count()
  claim every node: Int { identical(@best(node), (old self).best(node)) }
  claim if result is some((node, way)) { identical(@best(node), some(way)) }
  claim every node: Int {
    if (old self).is_due(node) {
      result is some((nearest, _)) and (node == nearest or @is_due(node))
    }
  }

  while @due.pop(is_before) is some((length_mm, node)) {
    invariant every other: Int {
      if (old self).is_due(other) { @is_due(other) }
    }

    label = @labels[node]
    if label.round == @round and label.way.length_mm == length_mm { return (node, label.way) }
  }

  none
}

// Keeps a way to a node if it's shorter than any so far, and then the node is due.
pub inline fn Search.offer(edit self, to: Size, way: Way) {
  claim @node_count() == (old self).node_count()
  claim if (old self).best(to) is some(known) and known.length_mm <= way.length_mm {
    identical(self, old self)
  } else {
    identical(@best(to), some(way)) and @is_due(to)
  }

  claim every node: Int {
    node == to
      or (identical(@best(node), (old self).best(node))
        and if (old self).is_due(node) { @is_due(node) })
  }

  if @labels[to].round == @round and @labels[to].way.length_mm <= way.length_mm { return }
  @labels[to] = Label { round: @round, way }
  @due.push((way.length_mm, to), is_before)
}

// Returns the nodes and the edges of the way to a node that this round has reached, in order.
pub fn Search.path(self, to: Size) -> (List<Int>, List<u32>) {
  var nodes: List<Int> = [to], edges = List<u32>(), way = @labels[to].way
  while way.length_mm > 0 {
    nodes.push(way.from)
    edges.push(way.edge)
    way = @labels[way.from].way
  }

  (nodes.reversed(), edges.reversed())
}

fn is_before(a: (Int, Int), b: (Int, Int)) -> Bool { a < b }
