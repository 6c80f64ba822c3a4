import test_tabs { BrowserTab, css, wait }
import ./solutions { bos_ice_to_ada, bos_ice_to_ada_with_all_dug }
import ./steps { close_and_forget, open_game, open_shift, set_aim, text_of, throw }

with test_tabs

test "each miner keeps their own aim, and choosing a sack again digs nothing more" {
  tab = open_game()
  tab.click("Dig Bo's ice")
  set_aim(tab, Aim { lean: 15, power: 81 })
  tab.click("Dig Ada's gold")
  expect text_of(tab, ".reading") == "straight up | 3.00 m/s"
  tab.click("Bo has ice")
  expect text_of(tab, ".reading") == "15° right | 4.05 m/s" and text_of(tab, "#rock-left") == "88%"
}

test "a double click throws once" {
  tab = open_game()
  tab.click("Dig Bo's ice")
  set_aim(tab, bos_ice_to_ada)
  tab.double_click("Throw")
  wait(2s)
  expect text_of(tab, "#throws") == "1"
}

test "a double click on Dig out digs, and doesn't go on to throw" {
  tab = open_game()
  tab.double_click("Dig out the ice")
  expect text_of(tab, "#throws") == "0" and text_of(tab, "#go") == "Throw"
}

type Situation = about_to_dig | about_to_throw | about_to_pick_up

fn open_game_at(situation: Situation) -> BrowserTab {
  tab = open_game()
  if situation == :about_to_dig { return tab }
  tab.click("Dig Ada's gold")
  tab.click("Dig Bo's ice")
  if situation == :about_to_throw { return tab }
  throw(tab, bos_ice_to_ada_with_all_dug)
  expect text_of(tab, "#go") == "Pick up the gold"
  tab
}

test "a double click on a button of the panel does just what one click does" {
  set_time_limit(120s)
  situation = each(Situation.all)
  button = each(css("#go"), css("#sacks button", showing: "gold"))
  panels = [false, true].map(is_double => {
    tab = open_game_at(situation)
    if is_double { tab.double_click(button) } else { tab.click(button) }
    panel = text_of(tab, "dd, #sacks button, #go")
    close_and_forget(tab)
    panel
  })

  expect panels[1] == panels[0]
}

test "off duty, the spin can be changed, and the forecast follows it" {
  tab = open_shift("Off duty")
  tab.click("Dig Ada's gold")
  set_aim(tab, Aim { lean: 0, power: 80 })

  // Half a radian in 1,000 seconds is a turn in 12,566 seconds.
  expect text_of(tab, "#spin") == "One turn in 3 h 29 min, counterclockwise."
  expect not text_of(tab, "#forecast").starts_with("Ada will catch it")
  tab.type(test_tabs.role(:field, "Spin"), "0")
  expect text_of(tab, "#spin") == "The rock is still."
  expect text_of(tab, "#forecast").starts_with("Ada will catch it")
  expect not tab.is_visible("Every order filled")
}
