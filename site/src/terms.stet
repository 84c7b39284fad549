// What the rules mean by "touching" and "slower than". These are only for claims. They're worked
// out from bare coordinates and call none of the game's code, so that a slip there can't change a
// rule.
import ./body { Body }
import ./wall { Wall }

spec fn hypotenuse(x: F64, y: F64) -> F64 { (x * x + y * y).sqrt() }

pub spec fn moves_under(speed: F64, body: Body) -> Bool {
  hypotenuse(body.velocity.x, body.velocity.y) < speed
}

// Turning is measured at the rim.
pub spec fn turns_under(speed: F64, body: Body) -> Bool { (body.spin * body.radius).abs() < speed }

// Whether a body overlaps the disk that has this center and radius.
spec fn overlaps_disk(body: Body, x: F64, y: F64, radius: F64) -> Bool {
  hypotenuse(x - body.position.x, y - body.position.y) < body.radius + radius
}

pub spec fn touches_body(body: Body, other: Body) -> Bool {
  overlaps_disk(body, other.position.x, other.position.y, other.radius)
}

// A wall is a disk that's swept along a line. `share` is how far along it comes nearest to the
// body.
pub spec fn touches_wall(body: Body, wall: Wall) -> Bool {
  (run, rise) = (wall.to.x - wall.from.x, wall.to.y - wall.from.y)
  length_squared = run * run + rise * rise
  if length_squared == 0.0 {
    return overlaps_disk(body, wall.from.x, wall.from.y, wall.radius)
  }

  ahead = (body.position.x - wall.from.x) * run + (body.position.y - wall.from.y) * rise
  share = (ahead / length_squared).clamp(0.0, 1.0)
  overlaps_disk(body, wall.from.x + run * share, wall.from.y + rise * share, wall.radius)
}
