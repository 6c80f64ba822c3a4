import math { pi }
import ./plane { origin }

fn center_of_mass() -> Vector {
  var moment = origin
  for column in columns { moment += column.position * column.strength }
  moment / math.sum_of(columns, column => column.strength)
}

test "it spins about its center of mass" { expect center_of_mass().length() < 0.03 }

test "it has two lobes and a waist" {
  expect contains(vector(-5.5, 4.2)) and contains(vector(5.5, -4.0))
  expect not contains(vector(0.0, 4.2)) and not contains(vector(0.0, -4.0))
}

test "the outline that's drawn is the edge of what's solid" {
  for point in outline {
    expect contains(point * 0.999) and not contains(point * 1.001)
    expect point.length() < outer_radius
  }
}

test "up leads out of the ground" {
  angle = F64(each(0..72)) * pi / 36.0
  expect not contains(surface_at(angle) + up_at(angle) * 0.3)
}

test "a column pulls as a stack of small masses would" {
  column = Column { position: vector(6.0, 0.0), half_height: 4.0, strength: 2.0 }
  var expected = 0.0
  for i in 0..800 {
    height = -4.0 + (F64(i) + 0.5) / 100.0
    expected += 2.0 / 800.0 * 6.0 / height.hypot(6.0).powi(3)
  }

  expect (column.pull_on(origin) - vector(expected, 0.0)).length() < expected / 200.0
}
