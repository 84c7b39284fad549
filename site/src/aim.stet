// How a head is pushed off. An aim is in whole numbers, so that a good one can be found again.
import json { Json }
import ./vector { Vector }

pub const widest_lean = 90
pub const full_power = 100
pub const speed_per_power = 8.0

// Degrees to the right of straight down. No head can be sent back up the ramp.
pub type Lean = Int where -widest_lean <= it <= widest_lean
pub type Power = Int where 0 <= it <= full_power

pub data Aim { lean: Lean = 0, power: Power = 30 }
pub Aim is Json

pub fn Aim.velocity(self) -> Vector { Vector.leaning(F64(@lean)) * F64(@power) * speed_per_power }

pub fn Aim.clamped(lean: Int, power: Int) -> Aim {
  Aim { lean: lean.clamp(-widest_lean, widest_lean), power: power.clamp(0, full_power) }
}

// Whatever part of the velocity points up the ramp is dropped.
pub fn Aim.nearest(velocity: Vector) -> Aim {
  downhill = Vector { x: velocity.x, y: max(velocity.y, 0.0) }
  power = downhill.length() / speed_per_power
  Aim.clamped(downhill.lean().round().to_int_clamped(), power.round().to_int_clamped())
}

expect Aim.nearest(Vector { x: -80.0, y: -500.0 }) == Aim { lean: -90, power: 10 }
expect Aim.nearest(Vector { x: 9000.0, y: 9000.0 }) == Aim { lean: 45, power: 100 }
