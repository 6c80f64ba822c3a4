// What the browser keeps of a shift in progress.
import test_tabs { BrowserTab, css, role, wait }
import ./steps { finish_flight, open_game, open_shift, text_of }

with test_tabs

const throw_to_ada = Aim { lean: -62, power: 76 }

test "a half-played shift is still there after a reload" {
  set_time_limit(120s)
  tab = open_shift("Hollow ground")
  tab.click("Dig out the ice")
  steps.throw(tab, Aim { lean: 10, power: 95 })
  expect text_of(tab, "#news") == "Ada caught it at 3.9 m/s. Order filled!"
  tab.click("Dig out the ice")
  steps.throw(tab, Aim { lean: 0, power: 20 })
  steps.set_aim(tab, Aim { lean: -40, power: 90 })
  tab.reload()
  expect text_of(tab, "h2, dd") == "Hollow ground | 2 | 4 | 92%"
  expect text_of(tab, "#orders small") == "filled | under 5 m/s | under 5 m/s"
  expect text_of(tab, "#sacks [aria-pressed=true]") == "Fen has ice"
  expect text_of(tab, ".reading") == "40° left | 4.50 m/s"
  expect text_of(tab, "#forecast") == "The forecast ends after 1 h 40 min."
}

test "a throw that's in the air at a reload counts once, and is caught" {
  set_time_limit(120s)
  tab = open_game()
  tab.click("Dig Bo's ice")
  steps.set_aim(tab, throw_to_ada)
  tab.click("Throw")
  wait(1s)
  for _ in 0..2 {
    tab.reload()
    wait(4s)
    expect text_of(tab, "#orders li") == "Ice for Ada filled | Gold for Bo under 6 m/s"
    expect text_of(tab, "#throws") == "1"
  }
}

test "starting over asks first after a throw that missed" {
  tab = open_game()
  tab.click("Dig Bo's ice")
  steps.throw(tab, Aim {})
  tab.click("Start over")
  expect tab.is_visible("Give up this shift?")
}
