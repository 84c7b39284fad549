// The fixed things that bodies run into.
import ./vector { Vector }

pub table Part | grip: F64 {
  fence        | 0.05
  gate         | 0.05
  drum         | 0.1
  left_post    | 0.8
  right_post   | 0.8
}

// Every point within `radius` of a line. A drum's line has no length.
pub data Wall { part: Part, from: Vector, to: Vector, radius: F64 }

// The point on the wall's center line that's nearest to `point`.
pub fn Wall.nearest(self, point: Vector) -> Vector {
  along = @to - @from
  length_squared = along.dot(along)
  if length_squared == 0.0 { return @from }
  @from + along * ((point - @from).dot(along) / length_squared).clamp(0.0, 1.0)
}

test "the nearest point is beside a wall's middle, or at one of its ends" {
  wall = Wall { part: :fence, from: Vector { x: 10.0 }, to: Vector { x: 50.0 }, radius: 5.0 }
  expect wall.nearest(Vector { x: 20.0, y: 7.0 }) == Vector { x: 20.0 }
  expect wall.nearest(Vector { x: -20.0, y: 7.0 }) == wall.from
  expect wall.nearest(Vector { x: 90.0, y: -7.0 }) == wall.to
  expect Wall { ..wall, to: wall.from }.nearest(Vector { y: 7.0 }) == wall.from
}

test "no point along a wall is nearer than the nearest" (
  from: (i8, i8),
  to: (i8, i8),
  at: (i8, i8),
) {
  [start, end, point] = [from, to, at].map(((x, y)) => Vector { x: F64(x), y: F64(y) }) else return
  nearest = Wall { part: :fence, from: start, to: end, radius: 5.0 }.nearest(point)
  along = List.filled_by(1001, i => start + (end - start) * (F64(i) / 1000.0))
  expect along.any(other => other.distance_to(nearest) < 0.2)
  expect along.all(other => point.distance_to(other) > point.distance_to(nearest) - 1e-9)
}
