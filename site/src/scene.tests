// These read pixels back from both pictures.
import test_tabs { wait }
import ./crew { Miner, Stance }
import ./paint/gravity
import ./pictures {
  Sight, color_on, is_green, is_white, open_still_game, open_still_shift, short_flight, short_throw,
}
import ./plane { direction, vector }
import ./samples { feeble_toss, flight_of, new_game }
import ./solutions { adas_gold_round_to_bo, bos_ice_to_ada }
import ./steps { open_game, set_aim, text_of, throw }

with test_tabs

test "both pictures forecast the same flight" {
  tab = open_still_game()
  tab.click("Dig Bo's ice")
  set_aim(tab, short_throw)
  wait(500ms)
  for time in [0.96, 1.08, 1.2] {
    position = short_flight().at(time).position
    expect is_green(color_on(tab, "#large", position))
    expect is_green(color_on(tab, "#small", position, time))
    expect not is_green(color_on(tab, "#small", position))
  }

  // Once it has fallen too fast for ice, its dots are no longer green.
  late = short_flight().at(1.44)
  expect late.velocity.length() > 5.0 and not is_green(color_on(tab, "#large", late.position))
}

test "both pictures mark the same landing, whichever is the large one" {
  set_time_limit(120s)
  tab = open_still_game()
  (miner_view, space_view) = each(("#large", "#small"), ("#small", "#large"))
  if space_view == "#large" { tab.click("Swap the views") }
  wait(2s)
  tab.click("Dig Bo's ice")
  throw(tab, short_throw)
  set_aim(tab, feeble_toss)
  wait(1500ms)  // The dust has to clear.

  flight = short_flight()
  expect flight.ending == :crashed
  expect is_white(color_on(tab, miner_view, flight.landing().position))
  expect is_white(color_on(tab, space_view, flight.landing().position, flight.duration()))
  expect not is_white(color_on(tab, space_view, flight.landing().position))
}

test "the sky shows through a hollow once it's dug, and nowhere else" {
  tab = open_still_game()
  wait(500ms)
  expect color_on(tab, "#large", vector(4.0, 2.3)).b > 200
  tab.click("Dig Bo's ice")
  wait(2s)
  for canvas in ["#large", "#small"] {
    expect color_on(tab, canvas, vector(4.0, 2.3)).r < 45
    expect color_on(tab, canvas, vector(4.0, 1.1)).r < 45
    expect color_on(tab, canvas, vector(4.0, 0.2)).r > 80
  }
}

test "swapping the views all through a flight doesn't change its end" {
  tab = open_game()
  tab.click("Dig Bo's ice")
  set_aim(tab, bos_ice_to_ada)
  tab.click("Throw")
  for _ in 0..6 {
    tab.press("v")
    wait(500ms)
  }

  expect text_of(tab, "#news") == "Ada caught it at 3.7 m/s. Order filled!"
}

test "the gravity switch draws needles over the sky, and takes them away" {
  tab = open_still_game()
  field = gravity.needles_around(new_game("First toss").rock)
  below = field.first_where(needle => needle.position.y < -7.0) else panic("there are needles")
  tab.click("Show gravity")
  wait(500ms)
  expect color_on(tab, "#large", below.position).b > 110
  tab.press("g")
  wait(500ms)
  expect color_on(tab, "#large", below.position).b < 70 and not tab.is_checked("Show gravity")
}

test "a miner's ring is drawn at their reach" {
  tab = open_still_game()
  wait(500ms)
  hands = Miner.ada.stance().hands
  inside = color_on(tab, "#large", hands - vector(1.6, 0.0))
  outside = color_on(tab, "#large", hands - vector(1.8, 0.0))
  expect inside.r > outside.r + 15
}

test "both pictures show the sack at the same point of its flight" {
  tab = open_still_game()
  tab.click("Dig Bo's ice")
  set_aim(tab, short_throw)
  wait(2s)
  tab.click("Throw")

  // One unit of time is 1,000 seconds.
  expect test_tabs.becomes_true(2s, () => text_of(tab, "#forecast") == "In the air for 17 min")
  position = short_flight().at(1.0).position
  expect color_on(tab, "#small", position, 1.0).g > 180
  rim = List.filled_by(6, i => color_on(tab, "#large", position + direction(F64(i)) * 0.28))
  expect rim.any(burlap => burlap.r > burlap.b + 50)
}

test "a ring is drawn for each miner on the shift, and for nobody else" {
  tab = open_still_game()
  wait(500ms)
  sight = Sight(tab, "#large", 0.0)
  ringed = Miner.all.filter(miner => {
    Stance { hands, up, .. } = miner.stance()
    sight.color_of(hands + up * 1.6).g > sight.color_of(hands + up * 1.8).g + 8
  })

  expect ringed == [:ada, :bo]
}

test "both pictures pull back for a high throw on a backspin, and agree on its landing" {
  set_time_limit(120s)
  tab = open_still_shift("The long way round")
  tab.click("Dig Ada's gold")
  aim = adas_gold_round_to_bo
  flight = flight_of(new_game("The long way round", dug: [:ada_deep]), :ada_deep, aim)
  highest = flight.samples.map(it => it.position.length()).max() else panic("there are samples")
  expect highest > 15.0

  // The view from space hasn't turned since the page opened, with Bo upright.
  radius = highest * 1.2
  sights = [
    Sight(tab, "#large", 0.0, upright: :ada, radius: radius),
    Sight(tab, "#small", -0.62, radius: radius),
  ]

  (landing, time) = (flight.landing().position, flight.duration())
  set_aim(tab, aim)
  wait(3s)

  // The flight outlasts this shift's forecast, so the dots show its start but not its end.
  for sight in sights {
    expect is_green(sight.color_of(flight.at(0.6).position, 0.6))
    expect not is_green(sight.color_of(landing, time))
  }

  throw(tab, aim)
  wait(1500ms)

  // The spot is too far from Bo for his white suit to be taken for the mark.
  expect Miner.bo.distance_to(landing) > 1.5
  for sight in sights { expect is_white(sight.color_of(landing, time)) }
}
