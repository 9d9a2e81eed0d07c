// Finds the markers that check nothing, since no kept lines join them to another.

import graph { UnionFind }
import ./book { FieldBook }
import ./lines { Measurements }

// A marker that no route of kept lines joins to another.
pub data UntiedMarker {
  id: Int,
  // Whether any observation begins or ends at it, sent back or not. If so, it may carry fields
  // whose scale and direction nothing checks. If not, its number may be mistyped.
  is_observed: Bool,
}

// Returns the untied markers in order of number.
pub fn find_untied(book: FieldBook, kept: Measurements) -> List<UntiedMarker> {
  ids = book.markers.map(marker => marker.id)
  tied = find_tied(ids, kept)
  observed = Set.of(book.observations.flat_map(seen => [seen.from, seen.to]))
  ids
    .filter(id => not tied.has(id))
    .sorted()
    .map(id => UntiedMarker { id, is_observed: observed.has(id) })
}

// Returns the markers that share their part of the survey with another.
fn find_tied(markers: [Int], kept: Measurements) -> Set<Int> {
  parts = label_parts(kept)
  var first_in_part = Map<Int, Int>(), tied = Set<Int>()
  for marker in markers {
    part = parts.get(marker) else continue
    first = first_in_part.get_or_insert(part, marker)
    if first != marker { tied.extend([first, marker]) }
  }

  tied
}

// Gives each end of a line a label, which it shares with just the corners that lines join it to.
fn label_parts(kept: Measurements) -> Map<Int, Int> {
  (corners, ends) = lines.number_corners(kept)
  var parts = UnionFind()
  for (from, to) in ends { _ = parts.union(from, to) }

  Map.of_pairs(List.filled_by(corners.size, node => (corners.key_at(node), parts.find(node))))
}
