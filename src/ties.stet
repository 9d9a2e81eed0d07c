// Finds the markers that check nothing, since no kept lines join them to another.

part proofs/ties

import graph { UnionFind }
import ./book { FieldBook, Observation }
import ./grid
import ./lines { Line, Measurements }
import ./walks { Id, Route }

// A marker that no route of kept lines joins to another.
pub data UntiedMarker {
  id: Int,
  // Whether any observation begins or ends at it, even one that's held or sent back. If so, it may
  // carry fields whose scale and direction nothing checks. If not, its number may be mistyped.
  is_observed: Bool,
}

// Whether this lists just the untied markers, in order of number, and says which were observed.
pub spec fn are_untied(listed: [UntiedMarker], book: FieldBook, kept: Measurements) -> Bool {
  opaque
  (every id: Int {
    (any marker in listed { marker.id == id }) == is_untied(id, book, kept)
  })
    and listed.all_distinct(marker => marker.id)
    and (every i in 1..listed.size { listed[i - 1].id <= listed[i].id })
    and every marker in listed {
      marker.is_observed == is_end_of_any(marker.id, book.observations)
    }
}

spec fn is_end_of_any(id: Int, observations: [Observation]) -> Bool {
  any seen in observations { seen.from == id or seen.to == id }
}

spec fn is_untied(id: Int, book: FieldBook, kept: Measurements) -> Bool {
  grid.has_place(id, book.markers)
    and every other in book.markers { other.id == id or not are_joined(id, other.id, kept) }
}

spec fn are_joined(from: Int, to: Int, kept: Measurements) -> Bool {
  opaque
  any route: Route { route.leads(from, to, kept) }
}

// Returns the untied markers in order of number.
pub fn find_untied(book: FieldBook, kept: Measurements) -> List<UntiedMarker> {
  proved require book.markers.all_distinct(marker => marker.id), lines.are_ordered(kept)
  claim are_untied(result, book, kept)

  ids = book.markers.map(marker => marker.id)
  tied = find_tied(ids, kept)
  untied = ids.filter(id => not tied.has(id)).sorted()
  prove every id: Int { untied.has(id) == is_untied(id, book, kept) }
  prove untied.all_distinct(id => id)

  observed = ends_of(book.observations)
  untied.map(id => UntiedMarker { id, is_observed: observed.has(id) })
}

fn ends_of(observations: [Observation]) -> Set<Int> {
  claim every id: Int { result.has(id) == is_end_of_any(id, observations) }

  var ends = Set<Int>()
  for seen in observations { ends.extend([seen.from, seen.to]) }
  ends
}

// Returns the markers that share their part of the survey with another.
fn find_tied(markers: [Int], kept: Measurements) -> Set<Int> {
  proved require lines.are_ordered(kept)
  claim every id in markers {
    result.has(id) == any other in markers { other != id and are_joined(id, other, kept) }
  }

  parts = label_parts(kept)
  var first_in_part = Map<Int, Int>(), tied = Set<Int>()
  for at, marker in markers {
    invariant every part, first in first_in_part {
      markers[..at].has(first) and parts.get(first) == part
    }

    invariant every id in tied {
      any other in markers { other != id and share_label(id, other, parts) }
    }

    invariant every id in markers[..at] {
      if parts.get(id) is some(part) {
        first_in_part.get(part) is some(first)
          and (first == id or (tied.has(id) and tied.has(first)))
      }
    }

    part = parts.get(marker) else continue
    first = first_in_part.get_or_insert(part, marker)
    if first != marker { tied.extend([first, marker]) }
  }

  tied
}

// Gives each end of a line a label, which it shares with just the corners that lines join it to.
fn label_parts(kept: Measurements) -> Map<Int, Size> {
  proved require lines.are_ordered(kept)
  claim every a: Int {
    every b: Int {
      if a != b { share_label(a, b, result) == are_joined(a, b, kept) }
    }
  }

  (corners, ends) = lines.number_corners(kept)
  spec ids = corners.keys()
  var parts = UnionFind()
  proof joined_to_themselves(ids, kept)
  for edge, (from, to) in ends {
    invariant joins_each_part(parts, ids, kept)
    invariant every done in 0..edge {
      parts.smallest_in_set(ends[done].0) == parts.smallest_in_set(ends[done].1)
    }

    spec before = parts
    _ = parts.union(from, to)
    prove lines.numbers_line((from, to), kept.key_at(edge), ids)
    proof union_keeps_joined(parts, before, from, to, ids, kept)
  }

  labels = parts.labels(corners.size)
  by_corner =
    Map.of_pairs(List.filled_by(corners.size, node => (corners.key_at(node), labels[node])))
  proof joined_share_label(by_corner, kept)
  by_corner
}
