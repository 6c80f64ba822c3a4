// The miners, where they stand, and what they can catch.
import json { Json }
import ./peanut
import ./plane { Vector }

// A miner's longitude is in degrees, counterclockwise from the tip of the larger lobe.
pub table Miner | title: Str | longitude: F64 | color: Literal {
  ada           | "Ada"      | 130.0          | "#ff8a65"
  bo            | "Bo"       | 48.0           | "#64b5f6"
  cruz          | "Cruz"     | 354.0          | "#f48fb1"
  dara          | "Dara"     | 312.0          | "#c5e17a"
  eli           | "Eli"      | 270.0          | "#c3a6ff"
  fen           | "Fen"      | 196.0          | "#5fd9cb"
}

pub Miner is Json

// How far a miner's net reaches from their hands.
pub const reach = 1.7

const hand_height = 1.0

pub data Stance { feet: Vector, up: Vector, hands: Vector }

const stances = Miner.all.map(miner => stance_at(miner.longitude.to_radians()))

fn stance_at(angle: F64) -> Stance {
  (feet, up) = (peanut.surface_at(angle), peanut.up_at(angle))
  Stance { feet, up, hands: feet + up * hand_height }
}

pub fn Miner.stance(self) -> Stance { stances[Int(self)] }

pub fn Miner.distance_to(self, point: Vector) -> F64 { (point - @stance().hands).length() }
