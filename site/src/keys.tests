import test_tabs { BrowserTab, css, role, wait }
import ./steps { open_game, open_shift, text_of }

with test_tabs

test "the keyboard digs, aims, swaps the views and throws" {
  tab = open_game()
  for key in ["left", "t", "right", "right", "right", "left", "up", "up", "down", "v"] {
    tab.press(key)
  }

  expect text_of(tab, ".reading") == "2° right | 3.05 m/s" and text_of(tab, ".inset") == "Bo's view"
  tab.press("t")
  expect text_of(tab, "#throws") == "1"
}

test "a key that's held down doesn't go on to throw" {
  tab = open_game()
  tab.key_down("t")
  wait(1s)
  tab.key_repeat("t")
  expect text_of(tab, "#throws") == "0" and text_of(tab, "#go") == "Throw"
}

test "a slider keeps its own arrow keys" {
  tab = open_game()
  tab.press("t")
  tab.press_in("Speed", "right")
  expect text_of(tab, ".reading") == "straight up | 3.05 m/s"
}

test "an arrow key on the Spin slider changes the spin, and not the aim" {
  tab = open_shift("Off duty")
  tab.press("t")
  tab.press_in(role(:field, "Spin"), "left")

  // At 0.48 radians in 1,000 seconds, a turn takes 13,090 seconds.
  expect text_of(tab, "#spin") == "One turn in 3 h 38 min, counterclockwise."
  expect text_of(tab, ".reading") == "straight up | 3.00 m/s"
}

// The name and the step of every slider on the page.
const sliders: List<(Text, F64)> = [("Angle", 1.0), ("Speed", 1.0), ("Spin", 0.02)]

fn slider_values(tab: BrowserTab) -> List<F64> {
  sliders.map(((name, _)) => tab.value(role(:field, name)).to_float() else panic("it's a number"))
}

test "each arrow key moves the slider that has the focus by one step, and no other" {
  tab = open_shift("Off duty")
  tab.press("t")
  expect tab.count(css("[type=range]")) == sliders.size
  for moved, (name, step) in sliders {
    for (key, sign) in [("left", -1.0), ("down", -1.0), ("right", 1.0), ("up", 1.0)] {
      var expected = slider_values(tab)
      expected[moved] += sign * step
      tab.press_in(role(:field, name), key)
      for i, value in slider_values(tab) { expect value.is_near(expected[i], 1e-9) }
    }
  }
}
