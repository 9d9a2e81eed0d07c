// Why two corners have the same label just when a route joins them.
//
// Two parts are only merged for a line between them, so each part's corners stay joined. And in the
// end each line's ends have one label, so no route can leave its part.

part of ties

spec fn share_label(a: Int, b: Int, labels: Map<Int, Size>) -> Bool {
  labels.has(a) and labels.get(a) == labels.get(b)
}

spec fn joins_each_part(parts: UnionFind, ids: [Int], kept: Measurements) -> Bool {
  every a in 0..ids.size {
    every b in 0..ids.size {
      if parts.smallest_in_set(a) == parts.smallest_in_set(b) { are_joined(ids[a], ids[b], kept) }
    }
  }
}

proof fn route_joins(route: Route, from: Int, to: Int, kept: Measurements) {
  require route.leads(from, to, kept)
  claim are_joined(from, to, kept)
}

proof fn joined_to_themselves(ids: [Id], kept: Measurements) {
  claim every id in ids { are_joined(id, id, kept) } by {
    route_joins(Route { corners: [id] }, id, id, kept)
  }
}

// A route to one end of a line, and another from its other end, make one route.
proof fn joined_across(start: Int, from: Int, to: Int, end: Int, kept: Measurements) {
  require kept.has(Line.between(from, to))
  claim if are_joined(start, from, kept) and are_joined(to, end, kept) {
    are_joined(start, end, kept)
  }

  prove every first: Route {
    every second: Route {
      if first.leads(start, from, kept) and second.leads(to, end, kept) {
        are_joined(start, end, kept)
      }
    }
  } by {
    route_joins(Route { corners: first.corners + second.corners }, start, end, kept)
  }
}

proof fn union_keeps_joined(
  after: UnionFind,
  before: UnionFind,
  from: Int,
  to: Int,
  ids: [Id],
  kept: Measurements,
) {
  require joins_each_part(before, ids, kept)
  require 0 <= from < ids.size, 0 <= to < ids.size, kept.has(Line.between(ids[from], ids[to]))
  require every node: Int {
    (old_part, merged) =
      (before.smallest_in_set(node), [before.smallest_in_set(from), before.smallest_in_set(to)])
    after.smallest_in_set(node)
      == if merged.has(old_part) { min(merged[0], merged[1]) } else { old_part }
  }

  claim joins_each_part(after, ids, kept)

  prove every a in 0..ids.size {
    every b in 0..ids.size {
      if after.smallest_in_set(a) == after.smallest_in_set(b) { are_joined(ids[a], ids[b], kept) }
    }
  } by {
    // The line may be crossed in either direction.
    joined_across(ids[a], ids[from], ids[to], ids[b], kept)
    joined_across(ids[a], ids[to], ids[from], ids[b], kept)
  }
}

proof fn joined_share_label(labels: Map<Int, Size>, kept: Measurements) {
  require every line, _ in kept { share_label(line.from, line.to, labels) }
  claim every a: Int {
    every b: Int {
      if a != b and are_joined(a, b, kept) { share_label(a, b, labels) }
    }
  }

  prove every route: Route {
    corners = route.corners
    if corners.size >= 2 and walks.is_measured(corners, kept) {
      share_label(corners[0], corners[corners.size - 1], labels)
    }
  }
}
