test "a node lies at the weighted mean of its measurements, and a loose pair lies nowhere" {
  var solver = Solver(3)
  solver.anchor(0, vec2(0.0, 8.0), 3.0)
  solver.anchor(0, vec2(4.0, 0.0), 1.0)
  solver.join(1, 2, vec2(5.0, 5.0), 1.0)
  expect solver.solve() == [some(vec2(1.0, 6.0)), none, none]
}

type Id = Int where 0 <= it < 8
data Spring { from: Id, to: Id, east: i16, north: i16, slack: u8 }

fn Spring.offset(self) -> Offset { vec2(F64(@east), F64(@north)) }
fn Spring.weight(self) -> F64 { 1.0 / (1.0 + F64(@slack)) }

// The sum of squares is least exactly where its slope is zero.
test "the weighted residuals cancel at every node" (extra: List<Spring>) {
  var springs = List.filled_by(7, i => Spring { from: i, to: i + 1, east: 9, north: 0, slack: 0 })
  for spring in extra {
    is_new = springs.all(known => (known.from, known.to) != (spring.from, spring.to))
    if spring.from < spring.to and is_new { springs.push(spring) }
  }

  anchors = [(0, vec2(0.0, 0.0)), (5, vec2(70.0, -30.0))]
  var solver = Solver(8)
  for (node, position) in anchors { solver.anchor(node, position, 1.0) }
  for spring in springs {
    solver.join(spring.from, spring.to, spring.offset(), spring.weight())
  }

  positions = solver.solve().filter_map(position => position)
  expect positions.size == 8

  var slopes = List.filled(8, vec2(0.0, 0.0))
  for (node, position) in anchors { slopes[node] += positions[node] - position }
  for spring in springs {
    residual = (positions[spring.to] - positions[spring.from] - spring.offset()) * spring.weight()
    slopes[spring.to] += residual
    slopes[spring.from] -= residual
  }

  expect slopes.all(slope => slope.length() < 1e-6)
}
