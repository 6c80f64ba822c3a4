// Where the player may drill. A bore is a hollow like any other, but it gives no sack.
import json { Json }
import ./crew { Miner }
import ./peanut
import ./plane { Vector, vector }
import ./rock { Hollow }

pub const bore_radius = 1.25

// No bore's center may be nearer than this to a miner's feet.
const footing = 1.5

const steps_per_km = 10.0

// Spots go out to the asteroid's outer radius, so there's one for every part of the rock.
const max_steps = 110
claim F64(max_steps) == peanut.outer_radius * steps_per_km

pub type Steps = Int where -max_steps <= it <= max_steps

// A bore's center on the rock's map. It's kept in whole steps, so that it can be found again.
pub data Spot { along: Steps, across: Steps }
pub Spot is Json

pub fn Spot.nearest(point: Vector) -> Spot {
  Spot { along: steps_in(point.x), across: steps_in(point.y) }
}

fn steps_in(km: F64) -> Steps {
  (km * steps_per_km).round().to_int_clamped(-max_steps, max_steps)
}

pub fn Spot.center(self) -> Vector {
  vector(F64(@along) / steps_per_km, F64(@across) / steps_per_km)
}

// One step on, either along or across, whichever is nearer to this heading.
pub fn Spot.nudged(self, heading: Vector) -> Spot {
  step = if heading.x.abs() >= heading.y.abs() {
    vector(heading.x, 0.0)
  } else {
    vector(0.0, heading.y)
  }

  Spot.nearest(@center() + step.normalize_or_zero() / steps_per_km)
}

pub fn Spot.hollow(self) -> Hollow { Hollow { center: @center(), radius: bore_radius } }

pub fn Spot.spoils(self, pocket: Hollow) -> Bool {
  (@center() - pocket.center).length() < pocket.radius + bore_radius
}

pub fn km_text(km: F64) -> Text { km.to_fixed(1).replace("-", "−") }

pub type Refusal = off_the_rock | spoils_ore | undermines(Miner)

// The first reason not to drill here, among these buried pockets and this crew.
pub fn Spot.refusal(self, buried: [Hollow], crew: [Miner]) -> Refusal? {
  spec is_on_rock = peanut.contains(@center())
  spec spares_ore = every pocket in buried { not overlaps(self, pocket) }
  claim match result {
    some(:off_the_rock) => not is_on_rock
    some(:spoils_ore) => is_on_rock and not spares_ore
    some(:undermines(miner)) =>
      is_on_rock and spares_ore and crew.has(miner) and is_under(self, miner)
    none => is_on_rock and spares_ore and every miner in crew { not is_under(self, miner) }
  }

  center = @center()
  if not peanut.contains(center) { return :off_the_rock }
  if buried.any(pocket => @spoils(pocket)) { return :spoils_ore }
  miner = try crew.first_where(it => (center - it.stance().feet).length() < footing)
  :undermines(miner)
}

// README.md's distances are written out, so that they check the constants above.
pub spec fn overlaps(bore: Spot, pocket: Hollow) -> Bool {
  (bore.center() - pocket.center).length() < pocket.radius + 1.25
}

pub spec fn is_under(bore: Spot, miner: Miner) -> Bool {
  (bore.center() - miner.stance().feet).length() < 1.5
}

pub fn Refusal.reason(self) -> Text {
  match self {
    :off_the_rock => "That's off the rock."
    :spoils_ore => "That would spoil the ore."
    :undermines(miner) => "That would undermine {miner.title}."
  }
}
