// Putting a sack back, by the panel's button and by its key.
import test_tabs { BrowserTab, css }
import ./aim { Aim }
import ./samples { spot }
import ./shifts { Site }
import ./solutions { tunnel, under_cruz }
import ./steps {
  choose_shift, drill, finish_flight, open_game, open_shift, place_circle, set_aim, take_up,
  text_of, throw,
}

with test_tabs

// Bo's ice reaches Ada this way, but not once her gold has been dug.
const easily_spoiled = Aim { lean: -60, power: 70 }

fn throws_rock_and_forecast(tab: BrowserTab) -> Text {
  text_of(tab, "#throws, #rock-left, #forecast")
}

// All that the page says, apart from the news, and all that the browser keeps.
fn everything(tab: BrowserTab) -> (Text, Text?) {
  (text_of(tab, "aside, [aria-pressed=true], .commentary button"), tab.stored(:local, "shift"))
}

fn expect_b_does_nothing(tab: BrowserTab) {
  before = (everything(tab), text_of(tab, "#news"))
  tab.press("b")
  expect (everything(tab), text_of(tab, "#news")) == before
}

test "a sack that's put back can be dug again, as often as the player likes" {
  set_time_limit(120s)
  tab = open_game()
  for _ in 0..3 {
    tab.click("Dig Bo's ice")
    expect text_of(tab, "#rock-left") == "95%"
    tab.click("Put back")
    expect throws_rock_and_forecast(tab) == "0 | 100% | No sack is in hand."
      and tab.is_disabled("Put back")
    expect text_of(tab, "#sacks button") == "Dig Bo's ice | Dig Ada's gold"
    expect_b_does_nothing(tab)
  }

  // The keys are still heard, though the button that had the focus is disabled.
  tab.press("t")
  expect text_of(tab, "#sacks [aria-pressed=true]") == "Bo has ice"
}

test "putting back a stray sack mends the aim that it spoiled, and undoes no delivery" {
  set_time_limit(120s)
  tab = open_game()
  tab.click("Dig Bo's ice")
  set_aim(tab, easily_spoiled)
  expect text_of(tab, ".reading") == "60° left | 3.50 m/s"
  expect throws_rock_and_forecast(tab) == "0 | 95% | Ada will catch it at 4.5 m/s."
  for sack in ["Dig Ada's gold", "Bo has ice"] { tab.click(sack) }
  expect throws_rock_and_forecast(tab) == "0 | 88% | It will hit the ground."
  tab.click("Ada has gold")
  tab.press("b")
  expect text_of(tab, "[aria-pressed=true]") == "Ada's view"
  tab.click("Bo has ice")
  expect throws_rock_and_forecast(tab) == "0 | 95% | Ada will catch it at 4.5 m/s."

  tab.click("Throw")
  finish_flight(tab)
  expect text_of(tab, "#news") == "Ada caught it at 4.5 m/s. Order filled!"
  expect_b_does_nothing(tab)
  for button in ["Dig Ada's gold", "Put back"] { tab.click(button) }
  tab.reload()
  expect throws_rock_and_forecast(tab) == "1 | 95% | No sack is in hand."
  expect text_of(tab, "#sacks button") == "Dig Ada's gold"
  expect text_of(tab, "#orders li") == "Ice for Ada filled | Gold for Bo under 6 m/s"
}

test "a sack that missed is put back once it has landed, and the aim and the forecast's length stay" {
  set_time_limit(120s)
  tab = open_shift("Hollow ground")
  tab.click("Dig out the ice")
  set_aim(tab, Aim { lean: 0, power: 180 })
  report = "It was left adrift. A drone fetched it back."
  for button in ["Throw", "Replay"] {
    tab.click(button)
    tab.press("b")
    expect tab.is_disabled("Put back") and text_of(tab, "#rock-left") == "95%"
    expect text_of(tab, "#news") == if button == "Throw" { "" } else { report }
    finish_flight(tab)
    expect text_of(tab, "#sacks [aria-pressed=true]") == "Fen has ice"
    expect text_of(tab, "#news") == report
  }

  tab.type("Speed", "100")
  expect text_of(tab, "#forecast") == "The forecast ends after 1 h 40 min."
  tab.click("Put back")
  tab.press("r")
  expect throws_rock_and_forecast(tab) == "1 | 100% | No sack is in hand."
  expect text_of(tab, ".commentary") == "Tap a glowing pocket of ore to dig it out."
  tab.click("Dig out the ice")
  expect text_of(tab, ".reading") == "straight up | 5.00 m/s" and not tab.is_visible("Replay")
  expect text_of(tab, "#forecast") == "The forecast ends after 1 h 40 min."
}

test "of a miner's three sacks, only the one in hand is put back" {
  set_time_limit(120s)
  tab = open_shift("Hollow ground")
  for site in [Site.fen_deep, :fen_cliff, :fen_far, :fen_cliff] { take_up(tab, site) }
  expect text_of(tab, "#rock-left") == "87%"
  tab.click("Put back")
  expect_b_does_nothing(tab)
  expect throws_rock_and_forecast(tab) == "0 | 90% | No sack is in hand."
  expect text_of(tab, "#sacks button") == "Fen has ice | Dig Fen's ice | Fen has ice"
}

test "a sack that another miner dug can't be put back, and the page says whose it is" {
  set_time_limit(120s)
  tab = open_shift("Handle with care")
  tab.click("Dig Bo's opal")
  throw(tab, Aim { lean: -70, power: 90 })
  expect text_of(tab, "#news") == "Ada caught it at 3.4 m/s. Now pass it on."
  before = everything(tab)
  if each(false, true) { tab.click("Put back") } else { tab.press("b") }
  expect text_of(tab, "#news") == "Only Bo can put that back." and everything(tab) == before
  expect text_of(tab, "#rock-left, #sacks [aria-pressed=true]") == "98% | Ada has opal"
  expect tab.is_visible("Replay")
}

test "a bore in a sack's pocket has to be filled in first, and a reload keeps the shift either way" {
  set_time_limit(120s)
  tab = open_shift("Lighten the load")
  tab.click("Dig Dara's opal")
  for place in [under_cruz, spot(40, -20)] { drill(tab, place) }
  before = everything(tab)
  tab.click("Put back")
  expect text_of(tab, "#news") == "Bore 2 is in the way. Fill it in first."
  tab.reload()
  expect everything(tab) == before

  for button in ["Fill in bore 2", "Put back"] { tab.click(button) }
  tab.reload()
  expect text_of(tab, "#sacks button, #bores span") == "Dig Dara's opal | Bore 1 at (8.0, −1.0)"
  place_circle(tab, spot(40, -20))
  expect text_of(tab, "#forecast") == "That would spoil the ore."
}

test "nothing is put back while a bore is being placed, or by a double click on the drill's buttons" {
  set_time_limit(120s)
  tab = open_shift("Off duty")
  tab.click("Dig Ada's gold")
  tab.press("d")
  expect_b_does_nothing(tab)
  expect not tab.is_visible("Put back")
  tab.double_click(each("Cancel", "Drill here"))
  expect text_of(tab, "#throws, #sacks [aria-pressed=true]") == "0 | Ada has gold"
}

test "in every shift, a double click on Put back puts one sack back and does no more" {
  set_time_limit(120s)
  tab = open_game()
  for shift in shifts.all {
    choose_shift(tab, shift.title)
    fresh = text_of(tab, ".stage, aside")
    tab.press("t")
    tab.double_click("Put back")
    expect text_of(tab, ".stage, aside") == fresh
  }
}

test "off duty, with all ten pockets dug and five bores, just the sacks with no bore go back" {
  set_time_limit(120s)
  tab = open_shift("Off duty")
  tab.click("Show gravity")
  for site in Site.all { take_up(tab, site) }
  for bore in tunnel + [under_cruz] { drill(tab, bore) }
  for site in Site.all {
    take_up(tab, site)
    tab.press("b")
  }

  // The tunnel cuts Ada's cliff, Dara's pocket and Eli's, and the fifth bore is in Cruz's.
  tab.reload()
  expect tab.texts(css("#sacks button")).filter(it => not it.starts_with("Dig"))
    == ["Ada has ice", "Cruz has ice", "Dara has opal", "Eli has gold"]
  expect tab.is_disabled("Drill (0 left)")
}

test "a miner who catches their own sack is told to pass it on, and can still put it back" {
  tab = open_game()
  tab.click("Dig Bo's ice")
  throw(tab, Aim { lean: 0, power: 70 })
  expect text_of(tab, "#news") == "Bo caught it at 1.5 m/s. Now pass it on."
  tab.click("Put back")
  expect throws_rock_and_forecast(tab) == "1 | 100% | No sack is in hand."
}
