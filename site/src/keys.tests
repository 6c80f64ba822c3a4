import test_tabs { BrowserTab, css, role, wait }
import ./samples { titles_with_no_drill }
import ./steps { choose_shift, open_game, open_shift, text_of }

with test_tabs

test "the keyboard digs, aims, swaps the views and throws" {
  tab = open_game()
  for key in ["left", "t", "right", "right", "right", "left", "up", "up", "down", "v"] {
    tab.press(key)
  }

  expect text_of(tab, ".reading") == "2° right | 3.05 m/s" and text_of(tab, ".inset") == "Bo's view"
  tab.press("t")
  expect text_of(tab, "#throws") == "1"
}

test "a key that's held down doesn't go on to throw" {
  tab = open_game()
  tab.key_down("t")
  wait(1s)
  tab.key_repeat("t")
  expect text_of(tab, "#throws") == "0" and text_of(tab, "#go") == "Throw"
}

test "a slider keeps its own arrow keys" {
  tab = open_game()
  tab.press("t")
  tab.press_in("Speed", "right")
  expect text_of(tab, ".reading") == "straight up | 3.05 m/s"
}

test "an arrow key on the Spin slider changes the spin, and not the aim" {
  tab = open_shift("Off duty")
  tab.press("t")
  tab.press_in(role(:field, "Spin"), "left")

  // At 0.48 radians in 1,000 seconds, a turn takes 13,090 seconds.
  expect text_of(tab, "#spin") == "One turn in 3 h 38 min, counterclockwise."
  expect text_of(tab, ".reading") == "straight up | 3.00 m/s"
}

// The name and the step of every slider on the page.
const sliders: List<(Text, F64)> = [("Angle", 1.0), ("Speed", 1.0), ("Spin", 0.02)]

fn slider_values(tab: BrowserTab) -> List<F64> {
  sliders.map(((name, _)) => tab.value(role(:field, name)).to_float() else panic("it's a number"))
}

test "each arrow key moves the slider that has the focus by one step, and no other" {
  tab = open_shift("Off duty")
  tab.press("t")
  expect tab.count(css("[type=range]")) == sliders.size
  for moved, (name, step) in sliders {
    for (key, sign) in [("left", -1.0), ("down", -1.0), ("right", 1.0), ("up", 1.0)] {
      var expected = slider_values(tab)
      expected[moved] += sign * step
      tab.press_in(role(:field, name), key)
      for i, value in slider_values(tab) { expect value.is_near(expected[i], 1e-9) }
    }
  }
}

test "the six shifts with no drill have no button for it, and D does nothing" {
  set_time_limit(120s)
  tab = open_game()
  for title in titles_with_no_drill {
    choose_shift(tab, title)
    tab.press("t")
    before = text_of(tab, ".stage, aside")
    tab.press("d")
    expect text_of(tab, ".stage, aside") == before and not before.contains("Drill")
  }
}

test "the arrows move the circle the way that they point, and Escape leaves the aim as it was" {
  set_time_limit(120s)

  // Ada stands on top of the map, and Dara nearly underneath it.
  (title, moved) =
    each(("Straight through", "−2.8 km | 0.9 km"), ("Lighten the load", "−3.2 km | 0.7 km"))
  tab = open_shift(title)
  tab.press("t")
  wait(2s)  // The camera has to settle.
  before = text_of(tab, ".stage, aside")
  expect before.contains("Drill takes away rock, to weaken the pull or to open a tunnel.")
  tab.press("d")
  expect text_of(tab, ".reading") == "−3.0 km | 0.8 km"
  for key in ["right", "right", "right", "left", "up", "up", "down", "d"] { tab.press(key) }
  expect text_of(tab, ".reading") == moved
  tab.press("escape")
  expect text_of(tab, ".stage, aside") == before
}

test "Along and Across keep their own arrow keys, but not Escape" {
  tab = open_shift("Lighten the load")
  tab.press("d")
  for slider in ["Along", "Along", "Across"] { tab.press_in(slider, "right") }
  expect text_of(tab, ".reading") == "−2.8 km | 0.9 km"
  tab.press_in("Across", "escape")
  tab.press("d")
  tab.press("enter")
  expect text_of(tab, "#bores span") == "Bore 1 at (−3.0, 0.8)"
}
