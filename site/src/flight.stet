// A sack's flight. It's worked out once, in full, and knows nothing of how it will be viewed.
import ./aim { Aim }
import ./crew { Miner, reach }
import ./plane { Vector, direction }
import ./rock { Rock, are_among, same_hollows_pull_alike }

// Gravity is costly to sum, so that's done once a step. But a sack can cross the lip of a hollow in
// less than a step, so catches and crashes are looked for at several samples along each one.
pub const time_step = 0.04
pub const samples_per_step = 16
pub const sample_time = time_step / F64(samples_per_step)

// The crew gives up on a sack that gets this far away, or that flies for this many samples.
pub const max_distance = 42.0
const max_samples = 900 * samples_per_step

// Where a sack is on the map of the rock, and its velocity over the turning ground.
pub data Sample { position: Vector, velocity: Vector }

fn Sample.mix(self, later: Sample, share: F64) -> Sample {
  Sample {
    position: @position.mix(later.position, share),
    velocity: @velocity.mix(later.velocity, share),
  }
}

// `spin` is the rock's, in radians counterclockwise for each unit of time.
pub data Throw { thrower: Miner, aim: Aim, safe_speed: F64, spin: F64, crew: List<Miner> }

pub type Ending = caught(Miner) | crashed | adrift

// The samples are `sample_time` apart. Only `fly` can make a Flight.
pub type Flight {
  pub readonly throw: Throw,
  pub readonly samples: List<Sample>,
  pub readonly ending: Ending,
}
  claim @samples.size > 0
  claim if @ending is :caught(miner) {
    miner.distance_to(@samples[@samples.size - 1].position) <= reach
      and @samples[@samples.size - 1].velocity.length() < @throw.safe_speed
  }
  claim if @ending is :caught(miner) { @throw.crew.has(miner) }

pub fn fly(rock: Rock, throw: Throw) -> Flight {
  claim terminates
  claim identical(result.throw, throw)
  claim (result.ending == :crashed) == rock.is_solid_at(result.landing().position)

  // It leaves the thrower's hands as aimed, and each step is taken over this rock, at this spin.
  claim identical(result.samples[0], first_sample(throw))
  claim every i in 1..result.samples.size {
    follows(result.samples[i], i, result.samples[start_of_step(i)], rock, throw.spin)
  }

  // A sack never flies on from inside the rock, or past a neighbor who could have caught it.
  claim every sample in result.samples[..result.samples.size - 1] { is_free(sample, rock, throw) }
  claim if result.ending == :adrift { is_free(result.landing(), rock, throw) }

  // Its thrower catches it only after it has left their reach, and from then on never lets it by.
  claim if result.ending == :caught(throw.thrower) {
    any sample in result.samples { is_away(sample, throw) }
  }

  claim every later in 0..result.samples.size - 1 {
    every earlier in 0..later {
      not (is_away(result.samples[earlier], throw) and is_back(result.samples[later], throw))
    }
  }

  claim every sample in result.samples {
    not (result.ending == :adrift and is_away(sample, throw) and is_back(result.landing(), throw))
  }

  // If two miners could catch it at once, it's the first of the crew who does.
  claim if result.ending is :caught(miner) {
    catcher_of(result.landing(), throw, any sample in result.samples { is_away(sample, throw) })
      == miner
  }

  // It's given up as soon as it's beyond 42 km or has flown for ten hours, and never before.
  claim if result.ending == :adrift { is_lost(result.landing(), result.samples.size - 1) }
  claim every i in 0..result.samples.size - 1 { not is_lost(result.samples[i], i) }

  var sample = first_sample(throw)
  var step_start = sample, step_end = sample
  var samples = List<Sample>(), has_left = false
  loop {
    invariant has_left == any earlier in samples { is_away(earlier, throw) }
    invariant if samples.size > 0 {
      identical(step_start, samples[start_of_step(samples.size)])
        and identical(step_end, after_step(step_start, rock, throw.spin))
        and follows(sample, samples.size, step_start, rock, throw.spin)
    }

    has_left = has_left or throw.thrower.distance_to(sample.position) > reach
    samples.push(sample)
    if rock.is_solid_at(sample.position) { return Flight { throw, samples, ending: :crashed } }
    if catcher_of(sample, throw, has_left) is some(miner) {
      return Flight { throw, samples, ending: :caught(miner) }
    }

    prove not (has_left and is_back(sample, throw))
    if samples.size > max_samples or sample.position.length() > max_distance {
      return Flight { throw, samples, ending: :adrift }
    }

    parts_done = (samples.size - 1) % samples_per_step
    if parts_done == 0 {
      step_start = sample
      step_end = after_step(sample, rock, throw.spin)
    }

    sample = along_step(step_start, step_end, parts_done + 1)
  }
}

// A flight depends on which hollows there are, but not on the order in which they were made.
pub proof fn same_hollows_fly_alike(a: Rock, b: Rock, throw: Throw) {
  require are_among(a.hollows, b.hollows) and are_among(b.hollows, a.hollows)

  claim identical(fly(a, throw), fly(b, throw))

  spec last = min(fly(a, throw).samples.size, fly(b, throw).samples.size) - 1
  paths_agree_up_to(last, a, b, throw)
  same_hollows_pull_alike(a, b, fly(a, throw).samples[last].position)
}

proof fn paths_agree_up_to(last: Int, a: Rock, b: Rock, throw: Throw) {
  require are_among(a.hollows, b.hollows) and are_among(b.hollows, a.hollows)
  require 0 <= last < min(fly(a, throw).samples.size, fly(b, throw).samples.size)

  claim every i in 0..=last {
    identical(fly(a, throw).samples[i], fly(b, throw).samples[i])
  }

  if last == 0 { return }
  paths_agree_up_to(last - 1, a, b, throw)
  start = fly(a, throw).samples[start_of_step(last)]
  same_hollows_pull_alike(a, b, coasted(start, throw.spin, time_step / 2.0).position)
}

// The index of the sample that began the step which leads to this one.
spec fn start_of_step(index: Int) -> Int { index - 1 - (index - 1) % samples_per_step }

spec fn follows(sample: Sample, index: Int, start: Sample, rock: Rock, spin: F64) -> Bool {
  identical(sample, along_step(start, after_step(start, rock, spin), index - start_of_step(index)))
}

spec fn is_free(sample: Sample, rock: Rock, throw: Throw) -> Bool {
  is_catchable = sample.velocity.length() < throw.safe_speed and any miner in throw.crew {
    miner != throw.thrower and miner.distance_to(sample.position) <= reach
  }

  not rock.is_solid_at(sample.position) and not is_catchable
}

spec fn is_away(sample: Sample, throw: Throw) -> Bool {
  throw.thrower.distance_to(sample.position) > reach
}

spec fn is_back(sample: Sample, throw: Throw) -> Bool {
  throw.crew.has(throw.thrower)
    and throw.thrower.distance_to(sample.position) <= reach
    and sample.velocity.length() < throw.safe_speed
}

// README.md's limits are written out, so that they check the constants above. There are 24
// samples in a minute.
spec fn is_lost(sample: Sample, index: Int) -> Bool {
  sample.position.length() > 42.0 or index >= 10 * 60 * 24
}

claim time_step * 1000.0 == 40.0 and sample_time * 1000.0 == 2.5

// Throwers can catch their own sacks, but only once those have left their reach.
fn catcher_of(sample: Sample, throw: Throw, has_left: Bool) -> Miner? {
  is_safe = sample.velocity.length() < throw.safe_speed
  if not is_safe { return none }
  throw.crew.first_where(miner => {
    miner.distance_to(sample.position) <= reach and (has_left or miner != throw.thrower)
  })
}

fn first_sample(throw: Throw) -> Sample {
  claim identical(result.position, throw.thrower.stance().hands)

  Sample { position: throw.thrower.stance().hands, velocity: throw.aim.velocity(throw.thrower) }
}

// This is a leapfrog step, which keeps an orbit from gaining or losing energy.
fn after_step(sample: Sample, rock: Rock, spin: F64) -> Sample {
  var halfway = coasted(sample, spin, time_step / 2.0)
  halfway.velocity += rock.pull_at(halfway.position) * time_step
  coasted(halfway, spin, time_step / 2.0)
}

fn along_step(start: Sample, end: Sample, parts: Int) -> Sample {
  start.mix(end, F64(parts) / F64(samples_per_step))
}

// The sack goes straight on through space, while the ground turns underneath it.
fn coasted(sample: Sample, spin: F64, time: F64) -> Sample {
  through_space = sample.velocity + sample.position.perpendicular() * spin
  turn = direction(-spin * time)
  position = (sample.position + through_space * time).rotate(turn)
  Sample { position, velocity: through_space.rotate(turn) - position.perpendicular() * spin }
}

pub fn Flight.landing(self) -> Sample { @samples[@samples.size - 1] }

pub fn Flight.duration(self) -> F64 { F64(@samples.size - 1) * sample_time }

// When the sack first leaves its thrower's ring, if it ever does.
pub fn Flight.time_to_clear(self) -> F64? {
  index = try @samples.find_where(sample => @throw.thrower.distance_to(sample.position) > reach)
  F64(index) * sample_time
}

// The sack at any time since the throw. After the flight's end, it stays where it landed.
pub fn Flight.at(self, time: F64) -> Sample {
  if time >= @duration() { return @landing() }
  place = max(time, 0.0) / sample_time
  index = place.floor().to_int_clamped(0, @samples.size - 1)
  @samples[index].mix(@samples.get(index + 1) else @landing(), place - F64(index))
}

// How many times the sack went around the rock, as the miners saw it.
pub fn Flight.laps(self) -> F64 {
  var angle = 0.0
  for i in 1..@samples.size {
    (from, to) = (@samples[i - 1].position, @samples[i].position)
    angle += from.cross(to).atan2(from.dot(to))
  }

  angle.abs().to_degrees() / 360.0
}
