// The asteroid's shape before anyone digs. It spins about the origin, which is its center of mass.
import math { tau }
import ./plane { Vector, angle_of, direction, vector }

// The surface's distance from the origin is a sum of waves. The wave with two crests makes the
// lobes, the one with a single crest balances them, and the rest are lumps.
data Wave { crests: F64, height: F64, phase: F64 }

const mean_radius = 7.2

const waves = [
  Wave { crests: 1.0, height: 0.151, phase: 3.74 },
  Wave { crests: 2.0, height: 2.9, phase: 0.0 },
  Wave { crests: 3.0, height: 0.6, phase: 0.3 },
  Wave { crests: 4.0, height: 0.65, phase: 3.3 },
  Wave { crests: 6.0, height: 0.2, phase: 0.4 },
  Wave { crests: 9.0, height: 0.13, phase: 1.0 },
  Wave { crests: 14.0, height: 0.09, phase: 4.0 },
  Wave { crests: 23.0, height: 0.05, phase: 2.0 },
  Wave { crests: 41.0, height: 0.025, phase: 5.0 },
]

// No rock lies further from the origin than this.
pub const outer_radius = 11.0

const lobe_radius = 5.0
const column_width = 0.5

// Newton's constant times the density of a stony iron, 4,500 kg a cubic meter, in our units.
const pull_per_volume = 0.3003

// The rock is cut into square columns that run right through it, parallel to its axis. A column's
// `strength` is its mass times Newton's constant.
pub data Column { position: Vector, half_height: F64, strength: F64 }

pub const outline = List.filled_by(240, i => surface_at(tau * F64(i) / 240.0))
pub const columns = cut_into_columns()

fn radius_at(angle: F64) -> F64 {
  var radius = mean_radius
  for wave in waves {
    radius += wave.height * (wave.crests * angle + wave.phase).cos()
  }

  radius
}

pub fn surface_at(angle: F64) -> Vector { direction(angle) * radius_at(angle) }

// Which way is up for someone who stands there. It ignores the smallest lumps.
pub fn up_at(angle: F64) -> Vector {
  (surface_at(angle - 0.1) - surface_at(angle + 0.1)).perpendicular().normalize_or_zero()
}

pub fn contains(point: Vector) -> Bool {
  point.length() < outer_radius and point.length() < radius_at(angle_of(point))
}

fn cut_into_columns() -> List<Column> {
  count = (outer_radius / column_width).to_int_clamped(0, 100)
  var found = List<Column>()
  for row in -count..=count {
    for place in -count..=count {
      position = vector(F64(place), F64(row)) * column_width
      if contains(position) { found.push(column_at(position)) }
    }
  }

  found
}

// The rock thickens away from its edge as a ball does.
fn column_at(position: Vector) -> Column {
  var depth = lobe_radius
  for point in outline { depth = min(depth, (point - position).length()) }
  half_height = (depth * (2.0 * lobe_radius - depth)).sqrt()
  volume = 2.0 * half_height * column_width * column_width
  Column { position, half_height, strength: volume * pull_per_volume }
}

// Newton's pull toward a thin rod, from a point level with its middle. The rod is blurred a little,
// or a sack that skimmed one would be flung away.
pub fn Column.pull_on(self, point: Vector) -> Vector {
  toward = @position - point
  squared = toward.length_squared() + column_width * column_width / 4.0
  toward * (@strength / (squared * (squared + @half_height * @half_height).sqrt()))
}
