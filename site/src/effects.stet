// The burst of chips and the chime that mark each thing that happens.
import ./plane { Vector }
import ./sound

const burst_seconds = 1.1

pub table Effect | chips: Int | spread: F64 | notes: List<Int> {
  dig            | 44         | 3.2         | [-17, -12, -15]
  throw          | 0          | 1.2         | [0, 7]
  miss           | 22         | 2.0         | [-14, -20]
  caught         | 14         | 2.2         | [7, 12]
  delivery       | 50         | 4.5         | [7, 12, 16, 19, 24]
}

// A burst's `progress` runs from 0 to 1.
pub data Burst { effect: Effect, center: Vector, color: Text, progress: F64 = 0.0 }

pub var bursts: List<Burst> = []

pub fn show(effect: Effect, center: Vector, color: Str) {
  @bursts.push(Burst { effect, center, color })
  sound.play(effect.notes)
}

pub fn advance(seconds: F64) {
  for edit burst in @bursts { burst.progress += seconds / burst_seconds }
  @bursts.retain(burst => burst.progress < 1.0)
}
