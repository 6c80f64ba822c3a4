// Placing, drilling and filling in bores, by the panel's controls.
import test_tabs { BrowserTab, css, role }
import ./aim { Aim }
import ./samples { spot }
import ./solutions { adas_ice_to_eli, daras_opal_to_cruz, elis_gold_to_ada, under_cruz }
import ./steps {
  drill, finish_flight, open_shift, open_with_opal_aimed, open_with_tunnel, place_circle,
  rock_forecast_and_drill, set_aim, slide_circle_to, text_of, throw,
}

with test_tabs

test "a bore is previewed and canceled, and then drilled, and the throw flies as previewed" {
  set_time_limit(120s)
  tab = open_with_opal_aimed()
  expect text_of(tab, ".reading") == "62° left | 5.75 m/s"
  expect rock_forecast_and_drill(tab) == "95% | Too fast for Cruz, at 4.3 m/s. | Drill (2 left)"
  (before, kept) = (text_of(tab, ".stage, aside"), tab.stored(:local, "shift"))
  place_circle(tab, under_cruz)
  expect text_of(tab, ".reading") == "8.0 km | −1.0 km"
  tab.press("t")
  expect rock_forecast_and_drill(tab) == "95% | Cruz will catch it at 3.9 m/s."
    and text_of(tab, "#throws") == "0"
  tab.click("Cancel")
  expect text_of(tab, ".stage, aside") == before and tab.stored(:local, "shift") == kept

  drill(tab, under_cruz)
  expect rock_forecast_and_drill(tab) == "92% | Cruz will catch it at 3.9 m/s. | Drill (1 left)"
  expect text_of(tab, "#throws") == "0"
  throw(tab, daras_opal_to_cruz)
  expect text_of(tab, "#news") == "Cruz caught it at 3.9 m/s. Order filled!"
  expect text_of(tab, ".result p") == "1 throw. Your best is 1."
  expect tab.name_of(css(".result .stars")) == "3 of 3 stars"

  // The shift is over, so the rock stays as it was for the winning throw.
  tab.press("d")
  expect tab.is_disabled("Fill in bore 1") and tab.is_visible("Replay")
}

test "a refused spot says why and can't be drilled, and ore only stands in the way until it's dug" {
  set_time_limit(120s)
  tab = open_shift("Lighten the load")
  tab.click("Drill (2 left)")
  for (place, reason) in [
    (spot(0, 60), "That's off the rock."),
    (spot(40, -20), "That would spoil the ore."),
    (spot(95, -10), "That would undermine Cruz."),
  ] {
    slide_circle_to(tab, place)
    expect tab.attribute("Drill here", "aria-disabled") == "true"
    tab.press_in("Drill here", "enter")
    expect rock_forecast_and_drill(tab) == "100% | {reason}"
  }

  tab.press("t")
  expect tab.is_disabled("Dig Dara's opal") and text_of(tab, "#rock-left") == "100%"
  tab.click("Cancel")
  tab.click("Dig Dara's opal")
  drill(tab, spot(40, -20))
  expect tab.is_visible("Drill (1 left)")
}

test "the circle first appears where it may be drilled, and goes when the shift starts over" {
  tab = open_shift(each("Lighten the load", "Straight through", "Off duty"))
  tab.click(css("#drill"))
  expect rock_forecast_and_drill(tab) == "100% | No sack is in hand."
  expect text_of(tab, "#news") == "Tap or drag to place the bore, and then press Drill here."
  tab.click("Start over")
  expect not tab.is_visible("Drill here") and tab.is_enabled(css("#drill"))
}

test "a preview is no longer than the forecast, and the last throw waits to be replayed" {
  set_time_limit(120s)
  tab = open_with_opal_aimed()
  throw(tab, daras_opal_to_cruz)
  set_aim(tab, Aim { lean: 0, power: 150 })
  report = text_of(tab, ".commentary")
  place_circle(tab, under_cruz)
  tab.press("r")
  expect not tab.is_visible("Replay")
  expect text_of(tab, "#forecast") == "The forecast ends after 5 h 17 min."
  tab.click("Cancel")
  expect text_of(tab, ".commentary") == report and tab.is_visible("Replay")

  drill(tab, under_cruz)
  expect not tab.is_visible("Replay")
  expect text_of(tab, "#throws, #forecast") == "1 | The forecast ends after 5 h 17 min."
}

test "a tunnel survives a reload, and both sacks go through it" {
  set_time_limit(120s)
  tab = open_with_tunnel()
  expect rock_forecast_and_drill(tab) == "83% | Eli will catch it at 4.9 m/s. | Drill (1 left)"
  throw(tab, adas_ice_to_eli)
  expect text_of(tab, "#news") == "Eli caught it at 4.9 m/s. Order filled!"
  tab.click("Pick up the gold")
  throw(tab, elis_gold_to_ada)
  expect text_of(tab, "#news").ends_with("Ada caught it at 5.5 m/s. Order filled!")
  expect tab.is_visible("Go off duty")
}

test "Escape closes the help, and leaves the circle where it is" {
  tab = open_shift("Off duty")
  place_circle(tab, spot(5, 25))
  tab.click("Help")
  tab.press("escape")
  expect not tab.is_visible("Back to work") and text_of(tab, ".reading") == "0.5 km | 2.5 km"
}

test "of two bores in one spot, the rock only comes back once both are filled in" {
  set_time_limit(120s)
  tab = open_with_opal_aimed()
  for _ in 0..2 { drill(tab, under_cruz) }
  expect rock_forecast_and_drill(tab) == "92% | Cruz will catch it at 3.9 m/s. | Drill (0 left)"
  expect text_of(tab, "#bores span") == "Bore 1 at (8.0, −1.0) | Bore 2 at (8.0, −1.0)"
  tab.press("d")
  expect tab.is_disabled("Drill (0 left)")
  tab.double_click("Fill in bore 1")
  expect rock_forecast_and_drill(tab) == "92% | Cruz will catch it at 3.9 m/s. | Drill (1 left)"
  tab.click("Fill in bore 1")
  expect rock_forecast_and_drill(tab) == "95% | Too fast for Cruz, at 4.3 m/s. | Drill (2 left)"
  tab.reload()
  expect rock_forecast_and_drill(tab) == "95% | Too fast for Cruz, at 4.3 m/s. | Drill (2 left)"
}

fn expect_bores_locked(tab: BrowserTab) {
  tab.press("d")
  expect text_of(tab, "#go") == "In flight…" and tab.is_disabled("Drill (1 left)")
  expect tab.count(css("#bores button:disabled")) == 4
}

test "bores can't change during a flight or a replay, and filling them in undoes no delivery" {
  set_time_limit(120s)
  tab = open_with_tunnel()
  for button in ["Throw", "Replay"] {
    tab.click(button)
    expect_bores_locked(tab)
    finish_flight(tab)
  }

  tab.click("Fill in bore 2")
  expect not tab.is_visible("Replay")
  expect text_of(tab, "#bores span")
    == "Bore 1 at (1.6, −3.5) | Bore 2 at (−0.3, 1.5) | Bore 3 at (−0.6, 3.6)"
  for _ in 0..3 { tab.click("Fill in bore 1") }
  expect text_of(tab, "dd, #orders small") == "1 | 4 | 90% | filled | under 6 m/s"
  expect not tab.is_visible("Replay") and tab.is_enabled("Drill (5 left)")
}

test "filling in a bore while another is being placed changes the preview" {
  tab = open_with_opal_aimed()
  drill(tab, spot(50, 20))
  place_circle(tab, under_cruz)
  expect text_of(tab, "#forecast") != "Cruz will catch it at 3.9 m/s."
  tab.click("Fill in bore 1")
  expect text_of(tab, "#forecast") == "Cruz will catch it at 3.9 m/s."
}

test "off duty, a bore stays when the spin changes, and goes on starting over" {
  tab = open_shift("Off duty")
  drill(tab, spot(5, 25))
  expect rock_forecast_and_drill(tab) == "97% | No sack is in hand. | Drill (4 left)"
  tab.type(role(:field, "Spin"), "-0.2")
  expect rock_forecast_and_drill(tab) == "97% | No sack is in hand. | Drill (4 left)"
  tab.click("Start over")
  tab.click(role(:button, "Give up"))
  expect rock_forecast_and_drill(tab) == "100% | No sack is in hand. | Drill (5 left)"
}

test "a double click on a button of the drill does just what one click does" {
  tab = open_with_opal_aimed()
  tab.double_click("Drill (2 left)")
  tab.double_click("Cancel")
  tab.double_click("Drill (2 left)")
  tab.double_click("Drill here")
  expect text_of(tab, "#throws, #drill") == "0 | Drill (1 left)"
}

test "an Enter that's held down on Drill doesn't go on to drill" {
  tab = open_with_opal_aimed()
  tab.focus("Drill (2 left)")
  tab.key_down("enter")
  tab.key_repeat("enter")
  tab.key_up("enter")
  expect tab.is_focused("Drill here")
  tab.press("enter")
  expect text_of(tab, "#throws, #drill") == "0 | Drill (1 left)"
}
