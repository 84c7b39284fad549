// The cannon in the storeroom, which fires the small ball up through the door.
import ./body { Body, Load, steps_per_second }
import ./pair { overlap, wall_overlap }
import ./ramp { Door, narrows_y }
import ./vector { Vector }
import ./world { World }

const pivot_y = 850.0
const ball_radius = 10.0
const muzzle_speed = 1300.0

// Degrees to the right of straight up.
pub type Swing = Int where -60 <= it <= 60

pub fn pivot(door: Door) -> Vector { Vector { x: door.x, y: pivot_y } }
pub fn barrel(swing: Swing) -> Vector { Vector.leaning(180.0 - F64(swing)) }

// The cannon only turns as far as keeps the ball between the doorposts.
pub fn widest_swing(door: Door) -> Int {
  Vector { x: door.gap / 2.0 - ball_radius, y: pivot_y - narrows_y }.lean().to_int_clamped(0, 60)
}

pub fn nearest_swing(door: Door, degrees: Int) -> Swing {
  degrees.clamp(-widest_swing(door), widest_swing(door))
}

// A point that's level with the cannon or behind it swings the barrel as far as it goes.
pub fn degrees_toward(door: Door, point: Vector) -> Int {
  offset = point - pivot(door)
  Vector { x: offset.x, y: max(-offset.y, 1.0) }.lean().round().to_int_clamped(-90, 90)
}

pub fn small_ball(door: Door, swing: Swing) -> Body {
  Body(:small_ball, ball_radius, pivot(door), velocity: barrel(swing) * muzzle_speed)
}

// Where the ball will be when it first touches something.
pub fn point_of_impact(scene: World, door: Door, swing: Swing) -> Vector {
  heads = scene.bodies.filter(body => body.kind == :head)
  var ball = small_ball(door, swing)
  for _ in 0..steps_per_second {
    if heads.any(head => overlap(ball, head) > 0.0) { break }
    if scene.walls.any(wall => wall_overlap(ball, wall) > 0.0) { break }
    ball.move(Load {})
  }

  ball.position
}
