import test_tabs { BrowserTab, css, role }
import ./aim { Aim }
import ./samples { feeble_toss, spot, titles_with_no_drill }
import ./solutions {
  adas_gold_round_to_bo, adas_gold_to_bo, adas_ice_to_eli, adas_opal_to_fen, bos_ice_to_ada,
  bos_opal_to_ada, daras_opal_to_cruz, fens_deep_ice_to_ada, tunnel, under_cruz,
}
import ./steps {
  choose_shift, drill, open_game, open_shift, place_circle, set_aim, shift_button, take_up, text_of,
  throw,
}

with test_tabs

fn play_first_shift(tab: BrowserTab, misses: Int) {
  tab.click("Dig Bo's ice")
  for _ in 0..misses { throw(tab, feeble_toss) }
  throw(tab, bos_ice_to_ada)
  tab.click("Dig Ada's gold")
  expect not tab.is_visible("Every order filled")
  throw(tab, adas_gold_to_bo)
  expect tab.is_visible("Every order filled")
}

test "the row has every shift in order, each with its title and its stars" {
  tab = open_game()
  titles = titles_with_no_drill + ["Lighten the load", "Straight through"]
  for i, title in titles {
    button = css("nav button:nth-child({i + 1})", text: "{i + 1}")
    expect tab.name_of(button) == "{title}, 0 of 3 stars"
  }

  expect tab.name_of(css("nav button:last-child")) == "Off duty"
  expect tab.count(css("nav button")) == 9
}

test "the best result is kept, and the page reopens at the next shift" {
  set_time_limit(120s)
  tab = open_game()
  play_first_shift(tab, 0)
  expect text_of(tab, ".result p") == "2 throws. Your best is 2."
  expect tab.name_of(css(".result .stars")) == "3 of 3 stars"

  tab.click("Start over")
  expect text_of(tab, "aside dd") == "0 | 2 | 100%"
  play_first_shift(tab, 1)
  expect text_of(tab, ".result p") == "3 throws. Your best is 2."
  expect tab.count(css(".result .earned")) == 2
  tab.click("Next shift")
  expect text_of(tab, "h2") == "Hollow ground"

  tab.reload()
  expect text_of(tab, "h2") == "Hollow ground" and tab.is_visible("Fen's view")
  expect tab.is_visible("First toss, 3 of 3 stars")
}

test "one sack fills one of three like orders, and giving up then asks first" {
  tab = open_shift("Hollow ground")
  tab.click("Dig out the ice")
  throw(tab, fens_deep_ice_to_ada)
  tab.click("Start over")
  tab.click("Cancel")
  expect text_of(tab, "#orders small") == "filled | under 5 m/s | under 5 m/s"
  tab.click("Start over")
  tab.click(role(:button, "Give up"))
  expect text_of(tab, "#orders small") == "under 5 m/s | under 5 m/s | under 5 m/s"
}

test "digging spoils a throw that was forecast to arrive" {
  tab = open_shift("Hollow ground")
  tab.click("Dig out the ice")
  set_aim(tab, fens_deep_ice_to_ada)
  take_up(tab, :fen_cliff)
  throw(tab, fens_deep_ice_to_ada)
  expect text_of(tab, "#news").ends_with("A drone fetched it back.")
  expect text_of(tab, "#rock-left") == "92%"
}

test "a sack is passed on by a miner who didn't order it" {
  set_time_limit(120s)
  tab = open_shift("Handle with care")
  tab.click("Dig Bo's opal")
  set_aim(tab, bos_opal_to_ada)
  expect text_of(tab, "#forecast") == "The forecast ends after 50 min."
  throw(tab, bos_opal_to_ada)
  expect text_of(tab, "#news") == "Ada caught it at 2.9 m/s. Now pass it on."
  expect tab.is_visible("Ada's view") and tab.is_visible("Ada has opal")
  throw(tab, adas_opal_to_fen)
  expect text_of(tab, "#orders li") == "Opal for Fen filled | Opal for Cruz under 4 m/s"
}

test "a sack that's in the air when the shift changes never lands" {
  tab = open_game()
  tab.click("Dig Bo's ice")
  set_aim(tab, bos_ice_to_ada)
  tab.click("Throw")
  choose_shift(tab, "Hollow ground")
  tab.click(role(:button, "Give up"))
  test_tabs.wait(4s)
  expect text_of(tab, "aside dd") == "0 | 4 | 100%" and tab.count(css("#orders .done")) == 0
  expect text_of(tab, "#go") == "Dig out the ice"
}

test "a sack reaches the neighbor by going round the rock" {
  tab = open_shift("The long way round")
  tab.click("Dig out the gold")
  throw(tab, adas_gold_round_to_bo)
  expect text_of(tab, "#news") == "The long way round! Bo caught it at 3.8 m/s. Order filled!"
}

// It's empty if nothing is being asked.
fn question(tab: BrowserTab) -> Text { text_of(tab, "dialog p") }

test "choosing another shift asks before a tunnel is lost, even after a reload" {
  set_time_limit(120s)
  tab = open_shift("Straight through")
  for sack in ["Dig Eli's gold", "Dig Ada's ice"] { tab.click(sack) }
  set_aim(tab, adas_ice_to_eli)
  for bore in tunnel { drill(tab, bore) }
  kept = tab.stored(:local, "shift")
  choose_shift(tab, "Lighten the load")
  expect question(tab) == "Your bores so far will be lost."
  tab.click("Cancel")
  expect text_of(tab, "#rock-left, #forecast, #drill")
    == "83% | Eli will catch it at 4.9 m/s. | Drill (1 left)"
  expect tab.stored(:local, "shift") == kept

  tab.reload()
  choose_shift(tab, "Lighten the load")
  tab.click(role(:button, "Give up"))
  expect text_of(tab, "h2, #rock-left") == "Lighten the load | 100%"
}

test "off duty, starting over asks about a bore, but not once it's filled in" {
  tab = open_shift("Off duty")
  drill(tab, spot(-30, 8))
  tab.click("Start over")
  expect question(tab) == "Your bores so far will be lost."
  tab.click("Cancel")
  expect text_of(tab, "dd") == "0 | 96%"
  for button in ["Fill in bore 1", "Dig Ada's gold"] { tab.click(button) }
  throw(tab, Aim {})
  tab.click("Start over")
  expect question(tab) == "" and text_of(tab, "dd") == "0 | 100%"
}

test "digging and aiming are no reason to ask, but a throw is" {
  tab = open_game()
  tab.click("Dig Bo's ice")
  set_aim(tab, Aim { lean: 15, power: 81 })
  tab.click("Start over")
  expect question(tab) == "" and text_of(tab, "#rock-left") == "100%"
  tab.click("Dig Bo's ice")
  throw(tab, bos_ice_to_ada)
  tab.click("Start over")
  expect question(tab) == "Your throws so far will be lost, with any orders that they filled."
}

test "a finished shift is left without a question, though its bore is still there" {
  set_time_limit(120s)
  (button, next) = each(("Start over", "Lighten the load"), ("Next shift", "Straight through"))
  tab = open_shift("Lighten the load")
  tab.click("Dig out the opal")
  drill(tab, under_cruz)
  throw(tab, daras_opal_to_cruz)
  expect tab.is_visible("Every order filled") and tab.count(css("#bores li")) == 1
  tab.click(button)
  expect question(tab) == "" and text_of(tab, "h2, #rock-left") == "{next} | 100%"
}

test "either way out of a shift asks just when it should, and names what would be lost" {
  set_time_limit(180s)
  (title, has_bore, has_thrown) =
    (each("Lighten the load", "Off duty"), each(false, true), each(false, true))
  tab = open_shift(title)
  tab.press("t")
  if title == "Off duty" { tab.type(role(:field, "Spin"), "-0.2") }
  if has_thrown { throw(tab, feeble_toss) }
  if has_bore { drill(tab, spot(5, 25)) }
  place_circle(tab, spot(-30, 8))
  if not has_bore and not (has_thrown and title != "Off duty") {
    choose_shift(tab, "Backspin")
    expect question(tab) == "" and text_of(tab, "h2") == "Backspin"
    return
  }

  before = (text_of(tab, ".stage, aside"), tab.stored(:local, "shift"))
  for button in ["Start over", shift_button("Backspin")] {
    tab.click(button)
    expect question(tab).contains("bores") == has_bore
    expect question(tab).contains("throws") == has_thrown
    expect question(tab).contains("orders") == (has_thrown and title != "Off duty")
    tab.click(css("dialog button", text: "Cancel"))
    expect (text_of(tab, ".stage, aside"), tab.stored(:local, "shift")) == before
  }
}

// Bo's first throw is given up in mid-flight, and his second reaches Ada.
fn start_over_from_space_and_deliver_ice(tab: BrowserTab) {
  for button in ["Swap the views", "Show gravity", "Dig Bo's ice"] { tab.click(button) }
  set_aim(tab, Aim { lean: 0, power: 100 })
  for button in ["Throw", "Fast forward", "Start over"] { tab.click(button) }
  expect text_of(tab, "#go, .commentary [aria-pressed=true]") == "Fast forward | In flight…"
  tab.click(role(:button, "Give up"))
  expect text_of(tab, "[aria-pressed=true]") == "From space" and tab.is_checked("Show gravity")
  expect text_of(tab, ".reading") == "straight up | 3.00 m/s"

  tab.click("Dig Bo's ice")
  set_aim(tab, bos_ice_to_ada)
  tab.click("Throw")
  expect tab.attribute("Fast forward", "aria-pressed") == "false"
  test_tabs.wait(2s)
  expect text_of(tab, "#forecast") == "In the air for 33 min"
  expect test_tabs.becomes_true(2s, () => tab.is_visible("Replay"))
}

test "starting over keeps the view, the current shift's button does nothing, and a late win counts" {
  set_time_limit(120s)
  tab = open_game()
  start_over_from_space_and_deliver_ice(tab)
  choose_shift(tab, "First toss")
  expect question(tab) == "" and tab.is_visible("Replay")
  expect text_of(tab, "#news, #throws") == "Ada caught it at 3.7 m/s. Order filled! | 1"
  tab.reload()
  expect text_of(tab, "[aria-pressed=true]") == "Bo's view" and not tab.is_checked("Show gravity")
  expect text_of(tab, "#throws, #rock-left") == "1 | 95%" and not tab.is_visible("Replay")

  tab.click("Dig Ada's gold")
  set_aim(tab, adas_gold_to_bo)
  for button in ["Throw", "Start over"] { tab.click(button) }
  expect test_tabs.becomes_true(20s, () => text_of(tab, ".result h2") == "Every order filled")
  expect question(tab) == "Your throws so far will be lost, with any orders that they filled."
  tab.click(role(:button, "Give up"))
  expect text_of(tab, "h2, #throws, #rock-left") == "First toss | 0 | 100%"
  expect tab.is_visible("First toss, 3 of 3 stars")
}
