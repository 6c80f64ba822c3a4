// Starting over or choosing another shift: when the player is asked first, and what is lost.
import test_tabs { BrowserTab, becomes_true, css, role, wait }
import ./aim { Aim }
import ./samples { feeble_toss, spot }
import ./solutions {
  adas_gold_to_bo, adas_ice_to_eli, bos_ice_to_ada, daras_opal_to_cruz, fens_deep_ice_to_ada,
  tunnel, under_cruz,
}
import ./steps {
  choose_shift, drill, open_game, open_shift, place_circle, set_aim, shift_button, text_of, throw,
}

with test_tabs

// It's empty if nothing is being asked.
fn question(tab: BrowserTab) -> Text { text_of(tab, "dialog p") }

test "starting over asks first after a throw that missed" {
  tab = open_game()
  tab.click("Dig Bo's ice")
  throw(tab, Aim {})
  tab.click("Start over")
  expect tab.is_visible("Give up this shift?")
}

test "digging and aiming are no reason to ask, but a throw is" {
  tab = open_game()
  tab.click("Dig Bo's ice")
  set_aim(tab, Aim { lean: 15, power: 81 })
  tab.click("Start over")
  expect question(tab) == "" and text_of(tab, "#rock-left") == "100%"
  tab.click("Dig Bo's ice")
  throw(tab, bos_ice_to_ada)
  tab.click("Start over")
  expect question(tab) == "Your throws so far will be lost, with any orders that they filled."
}

test "Cancel keeps the one order of three that a sack filled, and giving up reopens it" {
  tab = open_shift("Hollow ground")
  tab.click("Dig out the ice")
  throw(tab, fens_deep_ice_to_ada)
  tab.click("Start over")
  tab.click("Cancel")
  expect text_of(tab, "#orders small") == "filled | under 5 m/s | under 5 m/s"
  tab.click("Start over")
  tab.click(role(:button, "Give up"))
  expect text_of(tab, "#orders small") == "under 5 m/s | under 5 m/s | under 5 m/s"
}

test "choosing another shift asks before a tunnel is lost, even after a reload" {
  set_time_limit(120s)
  tab = open_shift("Straight through")
  for sack in ["Dig Eli's gold", "Dig Ada's ice"] { tab.click(sack) }
  set_aim(tab, adas_ice_to_eli)
  for bore in tunnel { drill(tab, bore) }
  kept = tab.stored(:local, "shift")
  choose_shift(tab, "Lighten the load")
  expect question(tab) == "Your bores so far will be lost."
  tab.click("Cancel")
  expect text_of(tab, "#rock-left, #forecast, #drill")
    == "83% | Eli will catch it at 4.9 m/s. | Drill (1 left)"
  expect tab.stored(:local, "shift") == kept

  tab.reload()
  choose_shift(tab, "Lighten the load")
  tab.click(role(:button, "Give up"))
  expect text_of(tab, "h2, #rock-left") == "Lighten the load | 100%"
}

test "off duty, starting over asks about a bore, but not once it's filled in" {
  tab = open_shift("Off duty")
  drill(tab, spot(-30, 8))
  tab.click("Start over")
  expect question(tab) == "Your bores so far will be lost."
  tab.click("Cancel")
  expect text_of(tab, "dd") == "0 | 96%"
  for button in ["Fill in bore 1", "Dig Ada's gold"] { tab.click(button) }
  throw(tab, Aim {})
  tab.click("Start over")
  expect question(tab) == "" and text_of(tab, "dd") == "0 | 100%"
}

test "a finished shift is left without a question, though its bore is still there" {
  set_time_limit(120s)
  (button, next) = each(("Start over", "Lighten the load"), ("Next shift", "Straight through"))
  tab = open_shift("Lighten the load")
  tab.click("Dig out the opal")
  drill(tab, under_cruz)
  throw(tab, daras_opal_to_cruz)
  expect tab.is_visible("Every order filled") and tab.count(css("#bores li")) == 1
  tab.click(button)
  expect question(tab) == "" and text_of(tab, "h2, #rock-left") == "{next} | 100%"
}

test "either way out of a shift asks just when it should, and names what would be lost" {
  set_time_limit(180s)
  (title, has_bore, has_thrown) =
    (each("Lighten the load", "Off duty"), each(false, true), each(false, true))
  tab = open_shift(title)
  tab.press("t")
  if title == "Off duty" { tab.type(role(:field, "Spin"), "-0.2") }
  if has_thrown { throw(tab, feeble_toss) }
  if has_bore { drill(tab, spot(5, 25)) }
  place_circle(tab, spot(-30, 8))
  if not has_bore and not (has_thrown and title != "Off duty") {
    choose_shift(tab, "Backspin")
    expect question(tab) == "" and text_of(tab, "h2") == "Backspin"
    return
  }

  before = (text_of(tab, ".stage, aside"), tab.stored(:local, "shift"))
  for button in ["Start over", shift_button("Backspin")] {
    tab.click(button)
    expect question(tab).contains("bores") == has_bore
    expect question(tab).contains("throws") == has_thrown
    expect question(tab).contains("orders") == (has_thrown and title != "Off duty")
    tab.click(css("dialog button", text: "Cancel"))
    expect (text_of(tab, ".stage, aside"), tab.stored(:local, "shift")) == before
  }
}

test "starting over discards what was kept, so a reload doesn't bring the old shift back" {
  set_time_limit(120s)
  (title, has_thrown) = each(("Backspin", false), ("Backspin", true), ("Off duty", true))
  tab = open_shift(title)
  fresh = text_of(tab, "aside")
  tab.click(css("#go"))
  if has_thrown { tab.click("Throw") }
  tab.click("Start over")
  if title == "Backspin" and has_thrown { tab.click(role(:button, "Give up")) }
  tab.reload()
  expect text_of(tab, "aside") == fresh
}

test "a sack that's in the air when the shift changes never lands" {
  tab = open_game()
  tab.click("Dig Bo's ice")
  set_aim(tab, bos_ice_to_ada)
  tab.click("Throw")
  choose_shift(tab, "Hollow ground")
  tab.click(role(:button, "Give up"))
  wait(4s)
  expect text_of(tab, "aside dd") == "0 | 4 | 100%" and tab.count(css("#orders .done")) == 0
  expect text_of(tab, "#go") == "Dig out the ice"
}

// Bo's first throw is given up in mid-flight, and his second reaches Ada.
fn start_over_from_space_and_deliver_ice(tab: BrowserTab) {
  for button in ["Swap the views", "Show gravity", "Dig Bo's ice"] { tab.click(button) }
  set_aim(tab, Aim { lean: 0, power: 100 })
  for button in ["Throw", "Fast forward", "Start over"] { tab.click(button) }
  expect text_of(tab, "#go, .commentary [aria-pressed=true]") == "Fast forward | In flight…"
  tab.click(role(:button, "Give up"))
  expect text_of(tab, "[aria-pressed=true]") == "From space" and tab.is_checked("Show gravity")
  expect text_of(tab, ".reading") == "straight up | 3.00 m/s"

  tab.click("Dig Bo's ice")
  set_aim(tab, bos_ice_to_ada)
  tab.click("Throw")
  expect tab.attribute("Fast forward", "aria-pressed") == "false"
  wait(2s)
  expect text_of(tab, "#forecast") == "In the air for 33 min"
  expect becomes_true(2s, () => tab.is_visible("Replay"))
}

test "starting over keeps the view, the current shift's button does nothing, and a late win counts" {
  set_time_limit(120s)
  tab = open_game()
  start_over_from_space_and_deliver_ice(tab)
  choose_shift(tab, "First toss")
  expect question(tab) == "" and tab.is_visible("Replay")
  expect text_of(tab, "#news, #throws") == "Ada caught it at 3.7 m/s. Order filled! | 1"
  tab.reload()
  expect text_of(tab, "[aria-pressed=true]") == "Bo's view" and not tab.is_checked("Show gravity")
  expect text_of(tab, "#throws, #rock-left") == "1 | 95%" and not tab.is_visible("Replay")

  tab.click("Dig Ada's gold")
  set_aim(tab, adas_gold_to_bo)
  for button in ["Throw", "Start over"] { tab.click(button) }
  expect becomes_true(20s, () => text_of(tab, ".result h2") == "Every order filled")
  expect question(tab) == "Your throws so far will be lost, with any orders that they filled."
  tab.click(role(:button, "Give up"))
  expect text_of(tab, "h2, #throws, #rock-left") == "First toss | 0 | 100%"
  expect tab.is_visible("First toss, 3 of 3 stars")
}
