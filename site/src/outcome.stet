// What came of a flight, and how to say it.
import ./bore { Spot }
import ./crew { Miner, reach }
import ./flight { Flight }

pub type Outcome = caught(Miner, F64) | too_fast(Miner, F64) | never_clear(Miner) | crashed | adrift

pub fn Outcome.of(flight: Flight) -> Outcome {
  // The player is only told what happened, and never about a miner who wasn't there.
  claim match result {
    :caught(miner, speed) =>
      flight.ending == :caught(miner) and identical(speed, flight.landing().velocity.length())
    :too_fast(miner, speed) => flight.ending is not :caught(_) and sped_past(flight, miner, speed)
    :never_clear(miner) =>
      flight.ending == :crashed and stays_in_ring(flight) and miner == flight.throw.thrower
    :crashed => flight.ending == :crashed and not stays_in_ring(flight)
    :adrift => flight.ending == :adrift
  }

  match flight.ending {
    :caught(miner) => :caught(miner, flight.landing().velocity.length())
    :crashed if flight.time_to_clear() is none => :never_clear(flight.throw.thrower)
    :crashed => gentlest_pass(flight) else :crashed
    :adrift => gentlest_pass(flight) else :adrift
  }
}

spec fn stays_in_ring(flight: Flight) -> Bool {
  not any sample in flight.samples { flight.throw.thrower.distance_to(sample.position) > reach }
}

spec fn sped_past(flight: Flight, miner: Miner, speed: F64) -> Bool {
  flight.throw.crew.has(miner)
    and speed >= flight.throw.safe_speed
    and any sample in flight.samples {
      miner.distance_to(sample.position) <= reach and identical(sample.velocity.length(), speed)
    }
}

// The nearest that a sack came to being safe while it was within a neighbor's reach.
fn gentlest_pass(flight: Flight) -> Outcome? {
  var gentlest: Outcome? = none, lowest = F64.infinity()
  for miner in flight.throw.crew.filter(it => it != flight.throw.thrower) {
    for sample in flight.samples {
      speed = sample.velocity.length()
      if flight.throw.safe_speed <= speed < lowest and miner.distance_to(sample.position) <= reach {
        gentlest = :too_fast(miner, speed)
        lowest = speed
      }
    }
  }

  gentlest
}

pub fn Outcome.prediction(self) -> Text {
  match self {
    :caught(miner, speed) => "{miner.title} will catch it at {speed_text(speed)}."
    :too_fast(miner, speed) => "Too fast for {miner.title}, at {speed_text(speed)}."
    :never_clear(miner) => "It won't get clear of {miner.title}'s ring."
    :crashed => "It will hit the ground."
    :adrift => "It will be left adrift."
  }
}

fn Outcome.report(self) -> Text {
  match self {
    :caught(miner, speed) => "{miner.title} caught it at {speed_text(speed)}."
    :too_fast(miner, speed) => "It was too fast for {miner.title}, at {speed_text(speed)}."
    :never_clear(miner) => "It never got clear of {miner.title}'s ring."
    :crashed => "It hit the ground."
    :adrift => "It was left adrift."
  }
}

// All that the player is told once a sack has landed.
pub fn news_of_landing(flight: Flight, has_filled_order: Bool, bores: [Spot]) -> Text {
  report = Outcome.of(flight).report()
  if flight.ending is not :caught(_) { return "{report} A drone fetched it back." }
  cheer = if went_round(flight, bores) { "The long way round! " } else { "" }
  sequel = if has_filled_order { "Order filled!" } else { "Now pass it on." }
  "{cheer}{report} {sequel}"
}

// A tunnel passes so near the axis that going straight through it can make half a lap.
fn went_round(flight: Flight, bores: [Spot]) -> Bool {
  flight.laps() > 0.5 and not flight.samples.any(sample => {
    bores.any(bore => bore.hollow().contains(sample.position))
  })
}

// This rounds down, so that a safe speed never reads the same as the limit.
pub fn speed_text(speed: F64) -> Text { "{((speed * 10.0).floor() / 10.0).to_fixed(1)} m/s" }

pub fn time_text(time: F64) -> Text {
  minutes = (time * 1000.0 / 60.0).round().to_int_clamped(0)
  if minutes < 60 { "{minutes} min" } else { "{minutes / 60} h {(minutes % 60).zero_pad(2)} min" }
}

expect speed_text(4.999) == "4.9 m/s" and speed_text(5.0) == "5.0 m/s"
expect time_text(3.0) == "50 min" and time_text(3.599) == "1 h 00 min"
