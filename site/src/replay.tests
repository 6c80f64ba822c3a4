// What becomes of the last throw's trail, its report and its replay.
import test_tabs { BrowserTab, css, role, wait }
import ./aim { Aim }
import ./flight { Flight }
import ./pictures {
  Sight, both_sights, first_flight, is_white, open_aimed_game, open_still_shift, sharpen,
  short_throw,
}
import ./samples { feeble_toss, flight_of, new_game, spot }
import ./shifts { Site }
import ./solutions { fens_deep_ice_to_ada }
import ./steps { drill, finish_flight, open_shift, set_aim, text_of, throw }

with test_tabs

const straight_up = Aim { lean: 0, power: 60 }
const report_of_crash = "It hit the ground. A drone fetched it back."
const hint = "Drag anywhere to aim. Drill takes away rock, to weaken the pull or to open a tunnel."

// How Ada's gold flies off duty, once these pockets have been dug.
fn flight_of_gold(dug: [Site]) -> Flight {
  flight_of(new_game("Off duty", dug: dug), :ada_deep, straight_up)
}

fn open_after_gold_crashed() -> BrowserTab {
  tab = open_still_shift("Off duty")
  tab.click("Dig Ada's gold")
  throw(tab, straight_up)
  expect text_of(tab, "#news") == report_of_crash and tab.is_visible("Replay")
  sharpen(tab)
  tab
}

// Both the faint line over the sky and the white dot of the landing are painted, or else neither
// is.
fn shows_trail(tab: BrowserTab, flight: Flight) -> Bool {
  // The next throw's forecast would cover the dot, so it's moved away for a moment.
  set_aim(tab, feeble_toss)
  wait(1500ms)  // The chips have to clear.
  sight = Sight(tab, "#large", 0.0, upright: :ada)
  has_dot = is_white(sight.color_of(flight.landing().position))
  for time in [1.5, 1.8, 2.1] {
    expect (sight.color_of(flight.at(time).position).g > 70) == has_dot
  }

  set_aim(tab, straight_up)
  has_dot
}

test "digging and drilling end the replay but leave the trail, and filling in takes that too" {
  set_time_limit(180s)
  tab = open_after_gold_crashed()
  tab.click("Dig Ada's ice")
  expect text_of(tab, "#news, #rock-left") == "{hint} | 92%" and not tab.is_visible("Replay")
  expect shows_trail(tab, flight_of_gold([:ada_deep]))

  tab.click("Ada has gold")
  throw(tab, straight_up)
  expect text_of(tab, "#news") == report_of_crash and tab.is_visible("Replay")
  tab.click("Ada has ice")
  expect text_of(tab, "#news") == hint and tab.is_visible("Replay")

  flight = flight_of_gold([:ada_deep, :ada_cliff])
  drill(tab, spot(-30, 8))
  expect text_of(tab, "#rock-left") == "88%" and not tab.is_visible("Replay")
  expect shows_trail(tab, flight)
  tab.click("Fill in bore 1")
  expect text_of(tab, "#rock-left") == "92%" and not tab.is_visible("Replay")
  expect not shows_trail(tab, flight)
}

test "a new spin takes away the trail and the replay, but leaves the report" {
  set_time_limit(120s)
  tab = open_after_gold_crashed()
  flight = flight_of_gold([:ada_deep])
  expect shows_trail(tab, flight)
  tab.type(role(:field, "Spin"), "0.2")
  expect text_of(tab, "#spin") == "One turn in 8 h 44 min, counterclockwise."
  expect text_of(tab, "#news") == report_of_crash and not tab.is_visible("Replay")
  expect not shows_trail(tab, flight)
}

test "a replay isn't offered once the spin has changed, since the views would then disagree" {
  tab = open_shift("Off duty")
  tab.click("Dig Ada's gold")
  throw(tab, feeble_toss)
  expect tab.is_visible("Replay")
  tab.type(test_tabs.role(:field, "Spin"), "0.2")
  expect not tab.is_visible("Replay")
}

test "putting a sack back takes away the last throw's trail, in both pictures" {
  set_time_limit(120s)
  tab = open_aimed_game(short_throw, :miner)
  flight = first_flight(short_throw)
  throw(tab, short_throw)
  set_aim(tab, feeble_toss)
  for has_trail in [true, false] {
    wait(1250ms)  // The chips have to clear.
    for sight in both_sights(tab, :miner) {
      expect is_white(sight.color_of(flight.landing().position, flight.duration())) == has_trail
    }

    tab.press("b")
  }
}

test "a replay fills no second order, and isn't offered once the rock has changed" {
  tab = open_shift("Hollow ground")
  tab.click("Dig out the ice")
  throw(tab, fens_deep_ice_to_ada)
  tab.click("Swap the views")
  tab.click("Replay")
  expect text_of(tab, "#go") == "In flight…"
  finish_flight(tab)
  expect tab.count(css("#orders .done")) == 1 and text_of(tab, "#throws") == "1"
  tab.click("Dig out the ice")
  expect not tab.is_visible("Replay")
}
