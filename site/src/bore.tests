import math { tau }
import ./plane { direction }
import ./rock { Rock }
import ./samples { spot }
import ./shifts { Site }

fn reason_at(place: Spot, buried: [Site], crew: [Miner]) -> Text {
  place.refusal(buried.map(site => site.hollow()), crew)?.reason() else "allowed"
}

test reason_at {
  spot(0, 60), [:dara_deep], [:cruz, :dara]   => "That's off the rock."
  spot(40, -20), [:dara_deep], [:cruz, :dara] => "That would spoil the ore."
  spot(95, -10), [:dara_deep], [:cruz, :dara] => "That would undermine Cruz."
  spot(40, -20), [], [:cruz, :dara]           => "allowed"
  spot(95, -10), [], [:dara]                  => "allowed"
}

test "each limit is met to within one step" {
  // The opal is 1.5 km in radius, so a bore's center has to be 2.75 km from (4.1, -2.6).
  expect reason_at(spot(68, -26), [:dara_deep], []) == "That would spoil the ore."
  expect reason_at(spot(69, -26), [:dara_deep], []) == "allowed"

  // Eli stands at (0.0, -3.31).
  expect reason_at(spot(0, -19), [], [:eli]) == "That would undermine Eli."
  expect reason_at(spot(0, -18), [], [:eli]) == "allowed"
  expect reason_at(spot(0, -34), [], []) == "That's off the rock."
  expect reason_at(spot(0, -33), [], []) == "allowed"
}

test "where several reasons apply, the first is given" {
  expect reason_at(spot(48, -55), [:dara_deep], [:dara]) == "That's off the rock."
  expect reason_at(spot(0, -31), [:eli_deep], [:eli]) == "That would spoil the ore."
  expect reason_at(spot(0, -31), [], [:eli]) == "That would undermine Eli."
}

fn all_spots() -> List<Spot> {
  line = List.filled_by(2 * max_steps + 1, i => Steps(i - max_steps))
  line.flat_map(along => line.map(across => spot(along, across)))
}

test "all the bores that are allowed, drilled at once, take no ore and nobody's foothold" {
  site = each(Site.all)
  Hollow { center, radius } = site.hollow()
  allowed = all_spots().filter(it => it.refusal([site.hollow()], Miner.all) is none)
  expect allowed.size > 10_000
  rock = Rock(allowed.map(it => it.hollow()))
  for i in 0..90 {
    ore = center + direction(F64(i) * tau / 90.0) * radius
    expect rock.is_solid_at(ore) == peanut.contains(ore)
  }

  expect Miner.all.all(miner => rock.is_solid_at(miner.stance().feet - miner.stance().up * 0.2))
}

test "a spot is the nearest to its own center" (place: Spot) {
  expect Spot.nearest(place.center()) == place
}

expect Spot.nearest(vector(7.96, -1.04)) == spot(80, -10)
expect reason_at(Spot.nearest(vector(300.0, -1.0)), [], []) == "That's off the rock."

expect spot(3, 4).nudged(vector(-0.8, 0.6)) == spot(2, 4)
expect spot(3, 4).nudged(vector(-0.6, 0.8)) == spot(3, 5)
expect spot(110, 4).nudged(vector(1.0, 0.0)) == spot(110, 4)
