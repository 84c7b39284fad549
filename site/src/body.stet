// The round things that roll down the ramp, how each one moves, and whether it has passed the door.
// Lengths are in the picture's units, and times are in seconds.
import ./vector { Vector }

// The pull of the ramp's slope.
pub const gravity = 560.0

// The share of its speed that a body loses to the ramp's boards, per second. This is nothing for a
// body at rest, so it can't hold one up.
pub const slowing = 1.5

// Steps are short, so that the stiff springs in contact.stet stay stable.
pub const steps_per_second = 1200
pub const step_seconds = 1.0 / F64(steps_per_second)

// Whatever has its center beyond this line is through the door.
pub const sill_y = 745.0

pub table Kind | density: F64 {
  head         | 1.0
  beach_ball   | 0.22
  small_ball   | 9.0
}

// What acts on a body during one step, apart from its weight.
pub data Load { force: Vector = Vector {}, torque: F64 = 0.0 }

pub type Body {
  pub readonly kind: Kind,
  pub readonly radius: F64,
  pub readonly position: Vector,
  pub readonly velocity: Vector,
  pub readonly angle: F64 = 0.0,
  pub readonly spin: F64 = 0.0,
  // There's no counter to add to twice. A tally is the number of bodies that have passed.
  pub readonly has_passed: Bool = false,
}
  // Nothing is ever on the far side of the door without having been counted.
  claim if is_across_sill(@kind, @position) { @has_passed }
  // No method, even one that's added later, can change a body except as a load would.
  claim every method {
    any load: Load { obeys_newton(old self, load, self) }
  }

// The small ball is fired from inside the storeroom, so it passes the door the other way.
pub fn is_across_sill(kind: Kind, position: Vector) -> Bool {
  claim result == if kind == :small_ball { position.y < 745.0 } else { position.y > 745.0 }

  if kind == :small_ball { position.y < sill_y } else { position.y > sill_y }
}

pub fn Body.new(kind: Kind, radius: F64, position: Vector, velocity: Vector = Vector {}) -> Body {
  claim result.has_passed == is_across_sill(kind, position)

  Body { kind, radius, position, velocity, has_passed: is_across_sill(kind, position) }
}

pub fn Body.mass(self) -> F64 { @kind.density * @radius * @radius }

// One step of 1/1200 of a second, for a disk. The numbers are written out again, so that a slip in
// the code's own can't change the rule.
pub spec fn obeys_newton(before: Body, load: Load, after: Body) -> Bool {
  seconds = 1.0 / 1200.0
  kept = 1.0 - 1.5 * seconds
  per_mass = seconds / (before.kind.density * before.radius * before.radius)
  falling = load.force.y * per_mass + 560.0 * seconds
  turning = load.torque * per_mass * 2.0 / (before.radius * before.radius)

  after.kind == before.kind
    and identical(after.radius, before.radius)
    and identical(after.velocity.x, before.velocity.x * kept + load.force.x * per_mass)
    and identical(after.velocity.y, before.velocity.y * kept + falling)
    and identical(after.spin, before.spin * kept + turning)
    and identical(after.position.x, before.position.x + after.velocity.x * seconds)
    and identical(after.position.y, before.position.y + after.velocity.y * seconds)
    and identical(after.angle, before.angle + after.spin * seconds)
}

// Moves the body through one step. This is the only code that changes a body.
pub fn Body.move(edit self, load: Load) {
  claim @has_passed == (old @has_passed or is_across_sill(@kind, @position))
  claim @kind == old @kind

  // However slow a body is, it's never put to sleep or snapped into place. Only its load, its
  // weight and the ramp's slowing change its motion, and it goes just where that motion takes it.
  claim obeys_newton(old self, load, self)

  // Nothing but its load holds a body up. If that falls short of its weight, the body heads down.
  spec falls_short = 0.0 <= -load.force.y <= 0.999 * 560.0 * old @mass()
  claim if falls_short and 0.0 <= old @velocity.y <= 1e6 and 1.0 <= @radius <= 1000.0 {
    @velocity.y > 0.0
  }

  per_mass = step_seconds / @mass()
  @velocity *= 1.0 - slowing * step_seconds
  @spin *= 1.0 - slowing * step_seconds
  @velocity.x += load.force.x * per_mass
  @velocity.y += load.force.y * per_mass + gravity * step_seconds
  @spin += load.torque * per_mass * 2.0 / (@radius * @radius)
  @position += @velocity * step_seconds
  @angle += @spin * step_seconds
  if is_across_sill(@kind, @position) { @has_passed = true }
}
