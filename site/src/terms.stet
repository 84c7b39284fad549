// What the rules mean by "touching", "toward" and "slower than". These are only for claims. They're
// worked out from bare coordinates and call none of the game's code, so that a slip there can't
// change a rule.
import ./body { Body }
import ./vector { Vector }
import ./wall { Wall }

spec fn hypotenuse(x: F64, y: F64) -> F64 { (x * x + y * y).sqrt() }

pub spec fn moves_under(speed: F64, body: Body) -> Bool {
  hypotenuse(body.velocity.x, body.velocity.y) < speed
}

// Turning is measured at the rim.
pub spec fn turns_under(speed: F64, body: Body) -> Bool { (body.spin * body.radius).abs() < speed }

pub spec fn lies_on_disk(point: Vector, center: Vector, radius: F64) -> Bool {
  hypotenuse(center.x - point.x, center.y - point.y) < radius
}

// Whether a body overlaps the disk that has this center and radius.
spec fn overlaps_disk(body: Body, center: Vector, radius: F64) -> Bool {
  hypotenuse(center.x - body.position.x, center.y - body.position.y) < body.radius + radius
}

pub spec fn touches_body(body: Body, other: Body) -> Bool {
  overlaps_disk(body, other.position, other.radius)
}

// A wall is a disk that's swept along a line. This is its center as it comes nearest to the body.
pub spec fn nearest_center(wall: Wall, body: Body) -> Vector {
  (run, rise) = (wall.to.x - wall.from.x, wall.to.y - wall.from.y)
  length_squared = run * run + rise * rise
  if length_squared == 0.0 { return wall.from }

  ahead = (body.position.x - wall.from.x) * run + (body.position.y - wall.from.y) * rise
  share = (ahead / length_squared).clamp(0.0, 1.0)
  Vector { x: wall.from.x + run * share, y: wall.from.y + rise * share }
}

pub spec fn touches_wall(body: Body, wall: Wall) -> Bool {
  overlaps_disk(body, nearest_center(wall, body), wall.radius)
}

// The unit vector from a body's center toward a point, or to the right if they're in one place.
pub spec fn toward(point: Vector, body: Body) -> Vector {
  (x, y) = (point.x - body.position.x, point.y - body.position.y)
  distance = hypotenuse(x, y)
  if distance > 0.0 { Vector { x: x / distance, y: y / distance } } else { Vector { x: 1.0 } }
}
