import test_tabs { TestColor, wait }
import ../aim { Aim }
import ../camera { Viewpoint }
import ../flight { fly }
import ../pictures { Sight, first_flight, first_spin, open_aimed_game }
import ../plane { vector }
import ../rock { Hollow }
import ../samples { feeble_toss }
import ../shifts { Site }

test "the needles show no change until there's a hollow, and then the most beside it" {
  expect needles_around(Rock([])).all(needle => needle.change == 0.0)
  pit = Hollow { center: vector(-5.0, 3.0), radius: 1.6 }
  needles = needles_around(Rock([pit]))
  most = needles.max_by(needle => needle.change) else panic("there are needles")
  expect (most.position - pit.center).length() < 4.0

  // The hollow takes 6% of the mass, and counts for less than that beyond the other lobe.
  beyond = needles.filter(needle => needle.position.x > 10.0 and needle.position.y.abs() < 4.0)
  expect not beyond.is_empty() and beyond.all(needle => 0.0 < needle.change < 0.06)
}

// A needle is a thin triangle, which is broad at its tail and sharp where it points.
fn points_along(sight: Sight, spot: Vector, pull: Vector) -> Bool {
  along = pull * (0.3 / pull.length().sqrt())
  [-0.15, 0.15].all(side => {
    across = along.perpendicular() * side
    (tail, tip) = (spot - along * 0.8 + across, spot + along * 0.8 + across)
    sight.color_of(tail).g > sight.color_of(tip).g + 30
  })
}

test "the painted needles show the pull of the rock that remains" with test_tabs {
  set_time_limit(120s)
  tab = open_aimed_game(feeble_toss, :miner)
  tab.click("Show gravity")
  wait(250ms)
  sight = Sight(tab, "#large", 0.0)
  hollow = Site.bo_deep.hollow()
  rock = Rock([hollow])

  inside = spots.filter(spot => (spot - hollow.center).length() < 1.1)
  expect not inside.is_empty()
  for spot in inside {
    expect sight.color_of(spot).r > sight.color_of(spot).b + 100
    expect points_along(sight, spot, rock.pull_at(spot))
    expect not points_along(sight, spot, Rock([]).pull_at(spot))
  }

  beyond = spots.filter(spot => -14.0 < spot.x < -11.0 and spot.y.abs() < 3.0)
  expect not beyond.is_empty()
  for spot in beyond {
    expect sight.color_of(spot).b > sight.color_of(spot).r + 40
    expect points_along(sight, spot, rock.pull_at(spot))
  }
}

test "the needles beside a pocket turn blue again once its sack is put back" with test_tabs {
  set_time_limit(120s)
  tab = open_aimed_game(feeble_toss, :miner)
  tab.click("Show gravity")
  wait(250ms)
  sight = Sight(tab, "#large", 0.0)
  beside = spots.filter(spot => 0.0 < spot.x < 4.0 and 4.8 < spot.y < 6.0)
  expect beside.any(spot => sight.color_of(spot).r > sight.color_of(spot).b)
  tab.click("Put back")
  wait(1500ms)  // The chips have to clear.
  for spot in beside {
    expect sight.color_of(spot).b > sight.color_of(spot).r + 40
    expect points_along(sight, spot, Rock([]).pull_at(spot))
  }
}

fn is_blue_dash(color: TestColor) -> Bool { color.b > 240 and 130 < color.r < 155 }

test "the blue dashes follow the same throw over a rock with no hollows" with test_tabs {
  set_time_limit(120s)
  large = each(Viewpoint.all)
  aim = Aim { lean: -40, power: 70 }
  tab = open_aimed_game(aim, large)
  tab.click("Show gravity")
  wait(250ms)
  sight = Sight(tab, "#large", if large == :space { first_spin } else { 0.0 })
  dug = first_flight(aim)
  undug = fly(Rock([]), dug.throw)

  // The two flights have parted by then, and over half of a dashed line is drawn.
  times = List.filled_by(20, i => undug.duration() - 0.04 * F64(i))
  expect times.count(time => is_blue_dash(sight.color_of(undug.at(time).position, time))) >= 8
  expect not times.any(time => is_blue_dash(sight.color_of(dug.at(time).position, time)))
}
