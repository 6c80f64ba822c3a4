import ./plane { origin, turned, vector }
import ./rock { Hollow }
import ./samples { feeble_toss }

fn throw_by(thrower: Miner, aim: Aim, safe_speed: F64 = 0.0) -> Throw {
  Throw { thrower, aim, safe_speed, spin: 0.3, crew: Miner.all }
}

// What a miner would say moves the sack: gravity, the centrifugal force and the Coriolis force.
fn felt_pull(rock: Rock, sample: Sample, spin: F64) -> Vector {
  rock.pull_at(sample.position)
    + sample.position * (spin * spin)
    - sample.velocity.perpendicular() * (2.0 * spin)
}

// The next sample, by the midpoint rule.
fn modeled_step(rock: Rock, sample: Sample, spin: F64) -> Sample {
  middle = Sample {
    position: sample.position + sample.velocity * (sample_time / 2.0),
    velocity: sample.velocity + felt_pull(rock, sample, spin) * (sample_time / 2.0),
  }

  Sample {
    position: sample.position + middle.velocity * sample_time,
    velocity: sample.velocity + felt_pull(rock, middle, spin) * sample_time,
  }
}

test "the flight through space is the one that a miner's own physics predicts" {
  rock = Rock([Hollow { center: vector(5.0, 1.0), radius: 1.6 }])
  aim = Aim { lean: each(-40, 10, 70), power: 110 }
  flight = fly(rock, throw_by(each(Miner.ada, Miner.cruz, Miner.eli), aim))
  var modeled = flight.samples[0]
  for sample in flight.samples {
    expect (sample.position - modeled.position).length() < 0.05
    expect (sample.velocity - modeled.velocity).length() < 0.05
    modeled = modeled_step(rock, modeled, 0.3)
  }
}

test "with no rock left, a sack goes straight through space, carrying the ground's speed" {
  nothing = Rock([Hollow { center: origin, radius: 20.0 }])
  flight = fly(nothing, throw_by(:cruz, Aim { lean: 0, power: 40 }))
  stance = Miner.cruz.stance()
  expected = stance.hands + (stance.up * 2.0 + stance.hands.perpendicular() * 0.3) * 5.02
  expect (turned(flight.at(5.02).position, 0.3 * 5.02) - expected).length() < 0.002
  expect flight.ending == :adrift
}

test "a sack that's tossed straight up is caught again, but not as it leaves" {
  flight = fly(Rock([]), Throw { ..throw_by(:ada, Aim { lean: 0, power: 80 }, 5.0), spin: 0.0 })
  expect flight.ending == :caught(:ada)
  expect flight.duration() > 1.0 and flight.laps() < 0.05
}

test "a sack that never leaves its thrower's reach falls through their hands" {
  flight = fly(Rock([]), throw_by(each(Miner.all), feeble_toss, 6.0))
  for sample in flight.samples {
    expect flight.throw.thrower.distance_to(sample.position) < 1.7
    expect sample.velocity.length() < 6.0
  }

  expect flight.ending == :crashed
}

test "a sack at exactly the safe speed, or just out of reach, isn't caught" {
  throw = throw_by(:ada, Aim {}, 4.0)
  near = Miner.bo.stance().hands + vector(0.0, 1.69)
  far = Miner.bo.stance().hands + vector(0.0, 1.71)
  expect catcher_of(Sample { position: near, velocity: vector(0.0, -3.99) }, throw, true) == :bo
  expect catcher_of(Sample { position: near, velocity: vector(0.0, -4.0) }, throw, true) is none
  expect catcher_of(Sample { position: far, velocity: vector(0.0, -3.99) }, throw, true) is none
}

test "digging moves where the same throw lands" {
  throw = throw_by(:ada, Aim { lean: 30, power: 110 })
  dug = Rock([Hollow { center: vector(-5.0, 2.0), radius: 1.6 }])
  expect (fly(dug, throw).landing().position - fly(Rock([]), throw).landing().position).length()
    > 1.0
}

test "every flight starts in the thrower's hands and stays where it ends" (
  thrower: Miner,
  aim: Aim,
) {
  flight = fly(Rock([]), throw_by(thrower, aim, 4.0))
  expect flight.at(0.0).position == thrower.stance().hands
  expect flight.at(flight.duration()) == flight.landing() and flight.at(99.0) == flight.landing()
  expect 0.0 < flight.duration() <= 36.0
}

test "a sack that escapes is given up as soon as it's beyond 42 km" {
  flight = fly(Rock([]), throw_by(:cruz, Aim { lean: 0, power: 180 }))
  before = flight.samples[flight.samples.size - 2]
  expect flight.ending == :adrift
  expect before.position.length() <= 42.0 < flight.landing().position.length()
}

test "a sack that stays near is given up after ten hours" {
  // Nothing pulls or turns, so in 36,000 seconds at half a meter a second it goes 18 km.
  nothing = Rock([Hollow { center: origin, radius: 20.0 }])
  flight = fly(nothing, Throw { ..throw_by(:eli, feeble_toss), spin: 0.0 })
  expect flight.ending == :adrift and flight.duration() == 36.0
  expect Miner.eli.distance_to(flight.landing().position).is_near(18.0, 1e-6)
}
