import ../plane { vector }
import ../rock { Hollow }

test "the needles show no change until there's a hollow, and then the most beside it" {
  expect needles_around(Rock([])).all(needle => needle.change == 0.0)
  pit = Hollow { center: vector(-5.0, 3.0), radius: 1.6 }
  needles = needles_around(Rock([pit]))
  most = needles.max_by(needle => needle.change) else panic("there are needles")
  expect (most.position - pit.center).length() < 4.0

  // The hollow takes 6% of the mass, and counts for less than that beyond the other lobe.
  beyond = needles.filter(needle => needle.position.x > 10.0 and needle.position.y.abs() < 4.0)
  expect not beyond.is_empty() and beyond.all(needle => 0.0 < needle.change < 0.06)
}
