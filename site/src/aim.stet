// How a head is pushed off, and how the cannon is pointed. Aims are whole numbers, so that a good
// one can be found again.
import ./vector { Vector }

pub const widest_lean = 90
pub const full_power = 100
const speed_per_power = 8.0

// Degrees to the right of straight down. No head can be sent back up the ramp.
pub type Lean = Int where -widest_lean <= it <= widest_lean
pub type Power = Int where 0 <= it <= full_power

pub data Aim { lean: Lean = 0, power: Power = 30 }

pub fn Aim.velocity(self) -> Vector { Vector.leaning(F64(@lean)) * F64(@power) * speed_per_power }

pub const widest_swing = 45

// Degrees to the right of straight up.
pub type Swing = Int where -widest_swing <= it <= widest_swing

pub fn barrel_direction(swing: Swing) -> Vector { Vector.leaning(180.0 - F64(swing)) }
