import ./plane { direction, vector }

const pit = Hollow { center: vector(-6.0, 1.0), radius: 1.5 }

test "from far away, the rock pulls as one mass at its center would" {
  outward = direction(F64(each(0..6)))
  expected = outward * (-strength_of(peanut.columns) / (300.0 * 300.0))
  expect (Rock([]).pull_at(outward * 300.0) - expected).length() < expected.length() / 200.0
}

test "close by, the pull leans toward the nearer lobe" {
  point = vector(-6.0, 6.5)
  expect point.cross(Rock([]).pull_at(point)) > 3.0
}

test "a hollow takes away the pull of the rock that was in it" {
  point = vector(-6.0, 9.0)
  lost = Rock([]).pull_at(point) - Rock([pit]).pull_at(point)

  // The hollow takes 25 columns, each 0.25 km² across and about 8.8 km long, so their strength is
  // 55 × 0.3 = 16.5. From 8 km away they pulled with 16.5 / (8 × √(8² + 4.4²)) = 0.226.
  expect lost.y.is_near(-0.226, 0.01) and lost.x.abs() < 0.005
}

test "rock that two hollows share is only removed once" {
  inner = Hollow { ..pit, radius: 1.0 }
  expect Rock([pit, inner, pit]).pull_at(vector(0.0, 8.0)) == Rock([pit]).pull_at(vector(0.0, 8.0))
}

test "with everything dug out, nothing pulls" {
  nothing = Rock([Hollow { center: origin, radius: 20.0 }])
  expect nothing.pull_at(vector(3.0, 9.0)) == origin
  expect nothing.share_left() == 0.0 and Rock([]).share_left() == 1.0
}

test "a hollow isn't solid, but the rock beside it is" {
  expect Rock([]).is_solid_at(pit.center)
  expect not Rock([pit]).is_solid_at(vector(-4.6, 1.0))
  expect Rock([pit]).is_solid_at(vector(-4.4, 1.0))
}
