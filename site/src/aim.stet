// How a miner throws. It's kept in whole steps, so that a throw can be repeated exactly.
import ./crew { Miner }
import ./plane { Vector, turned }

pub const max_lean = 100
pub const min_power = 10
pub const max_power = 180

const speed_per_power = 0.05

// Degrees from straight up, toward the right of someone who sees the miner upright.
pub type Lean = Int where -max_lean <= it <= max_lean
pub type Power = Int where min_power <= it <= max_power

pub data Aim { lean: Lean = 0, power: Power = 60 }

pub fn Aim.speed(self) -> F64 { F64(@power) * speed_per_power }

// The sack's velocity over the ground as it leaves the miner's hands.
pub fn Aim.velocity(self, thrower: Miner) -> Vector {
  turned(thrower.stance().up, -F64(@lean).to_radians()) * @speed()
}

// The throw that comes closest to a velocity, of those that a miner can make.
pub fn Aim.nearest(velocity: Vector, thrower: Miner) -> Aim {
  up = thrower.stance().up
  lean = velocity.cross(up).atan2(velocity.dot(up)).to_degrees()
  Aim {
    lean: lean.round().to_int_clamped(-max_lean, max_lean),
    power: (velocity.length() / speed_per_power).round().to_int_clamped(min_power, max_power),
  }
}

pub fn Aim.nudged(self, lean: Int = 0, power: Int = 0) -> Aim {
  Aim {
    lean: (@lean + lean).clamp(-max_lean, max_lean),
    power: (@power + power).clamp(min_power, max_power),
  }
}

test "an aim is the nearest to its own velocity" (aim: Aim, thrower: Miner) {
  expect Aim.nearest(aim.velocity(thrower), thrower) == aim
}

expect Aim { lean: 99, power: 11 }.nudged(lean: 5, power: -5) == Aim { lean: 100, power: 10 }
