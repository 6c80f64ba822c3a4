import test_tabs { BrowserTab, css, role }
import ./aim { Aim }
import ./solutions
import ./steps { open_game, open_shift, text_of, throw }

with test_tabs

fn play_first_shift(tab: BrowserTab, misses: Int) {
  tab.click("Dig Bo's ice")
  for _ in 0..misses { throw(tab, Aim { lean: 0, power: 10 }) }
  throw(tab, solutions.all[0][0].aim)
  tab.click("Dig Ada's gold")
  expect not tab.is_visible("Every order filled")
  throw(tab, solutions.all[0][1].aim)
  expect tab.is_visible("Every order filled")
}

test "the best result is kept, and the page reopens at the next shift" {
  set_time_limit(120s)
  tab = open_game()
  play_first_shift(tab, 0)
  expect text_of(tab, ".result p") == "2 throws. Your best is 2."
  expect tab.name_of(css(".result .stars")) == "3 of 3 stars"

  tab.click("Start over")
  expect text_of(tab, "aside dd") == "0 | 2 | 100%"
  play_first_shift(tab, 1)
  expect text_of(tab, ".result p") == "3 throws. Your best is 2."
  expect tab.count(css(".result .earned")) == 2
  tab.click("Next shift")
  expect text_of(tab, "h2") == "Hollow ground"

  tab.reload()
  expect text_of(tab, "h2") == "Hollow ground" and tab.is_visible("Fen's view")
  expect tab.is_visible("First toss, 3 of 3 stars")
}

test "one sack fills one of three like orders, and giving up then asks first" {
  tab = open_shift("Hollow ground")
  tab.click("Dig out the ice")
  throw(tab, solutions.all[1][0].aim)
  tab.click("Start over")
  tab.click("Cancel")
  expect text_of(tab, "#orders small") == "filled | under 5 m/s | under 5 m/s"
  tab.click("Start over")
  tab.click(role(:button, "Give up"))
  expect text_of(tab, "#orders small") == "under 5 m/s | under 5 m/s | under 5 m/s"
}

test "digging spoils a throw that was forecast to arrive" {
  tab = open_shift("Hollow ground")
  tab.click("Dig out the ice")
  steps.set_aim(tab, solutions.all[1][0].aim)
  tab.click(css("#sacks button:nth-child(2)"))
  throw(tab, solutions.all[1][0].aim)
  expect text_of(tab, "#news").ends_with("A drone fetched it back.")
  expect text_of(tab, "#rock-left") == "92%"
}

test "a sack is passed on by a miner who didn't order it" {
  set_time_limit(120s)
  tab = open_shift("Handle with care")
  tab.click("Dig Bo's opal")
  steps.set_aim(tab, solutions.all[2][0].aim)
  expect text_of(tab, "#forecast") == "The forecast ends after 50 min."
  throw(tab, solutions.all[2][0].aim)
  expect text_of(tab, "#news") == "Ada caught it at 2.9 m/s. Now pass it on."
  expect tab.is_visible("Ada's view") and tab.is_visible("Ada has opal")
  throw(tab, solutions.all[2][1].aim)
  expect text_of(tab, "#orders li") == "Opal for Fen filled | Opal for Cruz under 4 m/s"
}

test "a sack that's in the air when the shift changes never lands" {
  tab = open_game()
  tab.click("Dig Bo's ice")
  steps.set_aim(tab, solutions.all[0][0].aim)
  tab.click("Throw")
  tab.click("Hollow ground, 0 of 3 stars")
  tab.click(role(:button, "Give up"))
  test_tabs.wait(4s)
  expect text_of(tab, "aside dd") == "0 | 4 | 100%" and tab.count(css("#orders .done")) == 0
  expect text_of(tab, "#go") == "Dig out the ice"
}

test "a sack reaches the neighbor by going round the rock" {
  tab = open_shift("The long way round")
  tab.click("Dig out the gold")
  throw(tab, solutions.all[4][0].aim)
  expect text_of(tab, "#news") == "The long way round! Bo caught it at 3.8 m/s. Order filled!"
}
