// These read the sacks back from the pixels of both pictures.
import test_tabs { TestColor, css, wait }
import ../aim { Aim }
import ../crew { Stance }
import ../game { Game }
import ../pictures { Sight, first_flight, first_spin, open_aimed_game, open_still_shift, sharpen }
import ../samples { feeble_toss, new_game, sack_from }
import ../shifts { Site }
import ../solutions { bos_ice_to_ada_with_all_dug, bos_opal_to_ada_with_all_dug }
import ../steps { finish_flight, set_aim, take_up, text_of, throw }

with test_tabs

fn is_burlap(color: TestColor) -> Bool {
  (color.r - 148).abs() < 20 and (color.g - 104).abs() < 20 and color.b < 80
}

// A sack is a nugget with a rim of burlap.
fn shows_sack(sight: Sight, point: Vector, time: F64) -> Bool {
  rim = 0.8 * max(sight.scale * 0.36, 3.5)
  around = List.filled_by(12, i => sight.pixel_of(point, time) + direction(F64(i) * pi / 6.0) * rim)
  around.count(pixel => is_burlap(sight.color_at(pixel))) >= 3
}

// How many of a miner's sides have a sack, once the rock has turned for `time`.
fn sacks_beside(sight: Sight, miner: Miner, time: F64) -> Int {
  Stance { feet, up, .. } = miner.stance()
  left = up.perpendicular()
  [feet + up * 1.7 - left * 0.8, feet + up * 0.5 + left * 0.95].count(
    it => shows_sack(sight, it, time)
  )
}

test "a crash is replayed with Bo's hands empty, and then he has the sack again" {
  set_time_limit(120s)
  aim = Aim { lean: 0, power: 100 }
  flight = first_flight(aim)
  tab = open_aimed_game(aim, :miner)
  throw(tab, aim)
  expect text_of(tab, "#news") == "It hit the ground. A drone fetched it back."

  // The cameras pull back to fit the top of the flight, which comes after three units of time.
  radius = flight.at(3.0).position.length() * 1.2
  sights = [
    Sight(tab, "#large", 0.0, radius: radius),
    Sight(tab, "#small", first_spin, radius: radius),
  ]
  tab.click("Replay")
  expect test_tabs.becomes_true(4s, () => text_of(tab, "#forecast") == "In the air for 50 min")
  for sight in sights {
    expect shows_sack(sight, flight.at(3.0).position, flight.duration() + 3.0)
    expect sacks_beside(sight, :bo, flight.duration() + 3.0) == 0
  }

  finish_flight(tab)
  wait(250ms)
  for sight in sights {
    expect sacks_beside(sight, :bo, 2.0 * flight.duration()) == 1
  }

  expect text_of(tab, "#throws") == "1"
}

test "wherever a sack has ended up, its replay takes it out of view there, and no other" {
  set_time_limit(180s)

  // It's fetched back to a miner who has another, passed on, or delivered.
  (title, thrown, other, aim) = each(
    ("Hollow ground", Site.fen_deep, Site.fen_cliff, feeble_toss),
    ("Handle with care", Site.bo_cliff, Site.eli_deep, bos_opal_to_ada_with_all_dug),
    ("First toss", Site.bo_deep, Site.ada_deep, bos_ice_to_ada_with_all_dug),
  )
  var game = new_game(title, dug: [other, thrown])
  tab = open_still_shift(title)
  for site in [other, thrown] { take_up(tab, site) }
  game.throw(sack_from(game, thrown), aim)
  in_flight = copy game
  duration = game.airborne?.flight.duration() else panic("it was thrown")
  game.land()
  throw(tab, aim)

  // The player may take up the other sack before they watch.
  takes_other = each(false, true)
  if takes_other {
    tab.click(css("#sacks [aria-pressed=false]", showing: " has "))
  }

  upright = game.holder_of(sack_from(game, if takes_other { other } else { thrown })) else Miner.bo
  if tab.is_enabled("Speed") { set_aim(tab, feeble_toss) }
  wait(2s)  // The camera has to settle.
  sharpen(tab)

  sights = [Sight(tab, "#large", 0.0, upright: upright), Sight(tab, "#small", game.shift.spin)]
  tab.click("Replay")
  wait(250ms)
  for sight in sights { expect_sacks_of(in_flight, sight, duration + 0.25) }
  finish_flight(tab)
  wait(250ms)
  for sight in sights { expect_sacks_of(game, sight, 2.0 * duration) }
}

fn expect_sacks_of(game: Game, sight: Sight, time: F64) {
  expect game.shift.crew.map(miner => sacks_beside(sight, miner, time))
    == game.shift.crew.map(miner => game.sacks.count(sack => sack == :held(miner)))
}
