// These read the circle, the bores and their numbers back from the pixels.
import math { tau }
import test_tabs { BrowserTab, becomes_true, wait }
import ../camera { Attitude }
import ../pictures { Sight, is_green, is_red, is_white, open_still_shift, sharpen, shows_rock }
import ../plane { direction, vector }
import ../rock { Rock }
import ../samples { flight_of, new_game, shift_titled, spot }
import ../solutions { adas_ice_to_eli, daras_opal_to_cruz, prepare, tunnel, under_cruz }
import ../steps { drill, finish_flight, place_circle, set_aim, slide_circle_to, text_of, throw }
import ../tags { arrange_numbers }
import ./gravity

with test_tabs

// The large picture has the miner upright. The small one began with Bo upright, and then spins.
fn settled_sights(tab: BrowserTab, title: Str) -> List<Sight> {
  shift = shift_titled(title)
  wait(3s)
  sharpen(tab)
  [
    Sight(tab, "#large", 0.0, upright: shift.pockets[0].site.miner),
    Sight(tab, "#small", shift.spin),
  ]
}

fn rim_of(place: Spot) -> List<Vector> {
  List.filled_by(8, i => place.center() + direction(F64(i) * tau / 8.0) * 1.25)
}

test "the circle is 2.5 km across in both pictures, turns with the rock, and is red if refused" {
  set_time_limit(120s)
  tab = open_still_shift("Lighten the load")
  tab.click("Dig out the opal")
  aim = daras_opal_to_cruz
  throw(tab, aim)
  time = flight_of(new_game("Lighten the load", dug: [:dara_deep]), :dara_deep, aim).duration()

  place_circle(tab, spot(-60, 0))
  sights = settled_sights(tab, "Lighten the load")
  for sight in sights {
    expect rim_of(spot(-60, 0)).all(point => is_white(sight.color_of(point, time)))
  }

  slide_circle_to(tab, spot(0, 60))
  wait(250ms)
  for sight in sights {
    expect rim_of(spot(0, 60)).all(point => is_red(sight.color_of(point, time)))
  }

  tab.click("Cancel")
  wait(250ms)
  for sight in sights {
    expect not rim_of(spot(0, 60)).any(point => is_red(sight.color_of(point, time)))
  }
}

test "the forecast is painted as it would be after drilling, and not at all for a refused spot" {
  set_time_limit(120s)
  tab = open_still_shift("Lighten the load")
  tab.click("Dig out the opal")
  aim = daras_opal_to_cruz
  set_aim(tab, aim)
  var game = new_game("Lighten the load", dug: [:dara_deep])
  game.drill(under_cruz)
  flight = flight_of(game, :dara_deep, aim)

  sights = settled_sights(tab, "Lighten the load")
  for (place, is_caught) in [(under_cruz, true), (spot(95, -10), false), (spot(-60, 0), false)] {
    place_circle(tab, place)
    wait(250ms)
    for sight in sights {
      expect is_green(sight.color_of(flight.landing().position, flight.duration())) == is_caught
    }

    early_dots = [0.6, 0.72, 0.84].map(time => sights[0].color_of(flight.at(time).position))
    expect place == spot(-60, 0) or early_dots.all(it => it.r < 80) == (place != under_cruz)
    tab.click("Cancel")
  }
}

test "in both pictures, a tunnel is open, a sack goes through it, and filling in closes it" {
  set_time_limit(120s)
  tab = open_still_shift("Straight through")
  for sack in ["Dig Eli's gold", "Dig Ada's ice"] { tab.click(sack) }
  for bore in tunnel { drill(tab, bore) }
  var game = new_game("Straight through")
  prepare(edit game)
  aim = adas_ice_to_eli
  flight = flight_of(game, :ada_deep, aim)

  // These are beside the second and third bores' numbers, and just past their edges.
  (inside, outside) =
    ([vector(1.8, -1.6), vector(-1.1, 1.6)], [vector(2.6, -1.4), vector(-1.9, 1.6)])
  sights = settled_sights(tab, "Straight through")
  for sight in sights {
    expect not inside.any(it => shows_rock(sight, it)) and outside.all(it => shows_rock(sight, it))
  }

  set_aim(tab, aim)
  tab.click("Throw")
  expect becomes_true(4s, () => text_of(tab, "#forecast") == "In the air for 42 min")
  position = flight.at(2.5).position
  expect Rock([]).is_solid_at(position)
  for sight in sights {
    color = sight.color_of(position, 2.5)
    expect color.g > 200 and color.b > 240
  }

  finish_flight(tab)
  for _ in tunnel { tab.click("Fill in bore 1") }
  wait(1500ms)  // The dust has to clear.
  for sight in sights {
    later = Sight { ..sight, angle: sight.angle + sight.spin * flight.duration() }
    expect inside.all(it => shows_rock(later, it))
  }
}

test "needles beside a bore turn orange, with nothing dug" {
  set_time_limit(120s)
  tab = open_still_shift("Off duty")
  drill(tab, spot(5, 25))
  tab.click("Show gravity")
  sight = settled_sights(tab, "Off duty")[0]
  var game = new_game("Off duty")
  game.drill(spot(5, 25))
  changed = gravity.needles_around(game.rock).filter(needle => {
    needle.change > 0.2 and (needle.position - vector(0.5, 2.5)).length() > 0.6
  })

  expect not changed.is_empty()
  for needle in changed {
    expect sight.color_of(needle.position).r > sight.color_of(needle.position).b + 100
  }
}

// The pixels of a number's ink, row by row.
fn ink_at(sight: Sight, center: Vector) -> List<Bool> {
  List.filled_by(
    9 * 11,
    i => sight.color_at(center + vector(F64(i % 9 - 4), F64(i / 9 - 5))).r > 150,
  )
}

fn differences(a: [Bool], b: [Bool]) -> Int {
  List.filled_by(a.size, i => a[i] != b[i]).count(it => it)
}

test "each bore shows the number that it has in the list" {
  set_time_limit(120s)
  tab = open_still_shift("Lighten the load")
  (first, second) = (spot(-60, 0), spot(50, 20))
  for bore in [first, second] { drill(tab, bore) }
  sight = settled_sights(tab, "Lighten the load")[0]
  (one, two) = (
    ink_at(sight, sight.pixel_of(first.center(), 0.0)),
    ink_at(sight, sight.pixel_of(second.center(), 0.0)),
  )
  expect one.count(it => it) > 8 and two.count(it => it) > 8

  tab.click("Fill in bore 1")
  wait(250ms)
  expect text_of(tab, "#bores span") == "Bore 1 at (5.0, 2.0)"
  renumbered = ink_at(sight, sight.pixel_of(second.center(), 0.0))
  expect differences(renumbered, one) < differences(renumbered, two)
}

test "on a phone, five bores in one spot each have their own number, inside that bore" {
  camera = Camera(Attitude(:miner, :dara), vector(390.0, 437.0), 15.0)
  areas = arrange_numbers([under_cruz; 5], camera, [])
  for i, area in areas {
    expect (area.center - camera.place(under_cruz.center())).length() < 1.25 * camera.scale
    expect areas[..i].all(earlier => (earlier.center - area.center).length() >= 14.0)
  }
}
