import test_tabs { BrowserTab, css, open_tab }
import ./samples { titles_with_no_drill }
import ./shifts
import ./solutions { adas_gold_to_bo, bos_ice_to_ada, daras_opal_to_cruz, under_cruz }
import ./steps {
  choose_shift, finish_flight, open_game, open_shift, place_circle, set_aim, text_of, throw,
}

with test_tabs

test "First toss is won just as README.md shows" {
  set_time_limit(120s)
  tab = open_game()
  tab.click("Dig Bo's ice")
  set_aim(tab, bos_ice_to_ada)
  expect text_of(tab, ".reading, #forecast")
    == "62° left | 3.80 m/s | Ada will catch it at 3.7 m/s."
  tab.click("Throw")
  finish_flight(tab)
  expect text_of(tab, "#news") == "Ada caught it at 3.7 m/s. Order filled!"

  tab.click("Dig Ada's gold")
  set_aim(tab, adas_gold_to_bo)
  expect text_of(tab, ".reading, #forecast")
    == "20° right | 5.60 m/s | Bo will catch it at 5.1 m/s."
  tab.click("Throw")
  finish_flight(tab)
  expect text_of(tab, ".result p") == "2 throws. Your best is 2."
  expect tab.name_of(css(".result .stars")) == "3 of 3 stars"
}

test "the switch and the small picture both swap the views" {
  tab = open_tab("/")
  expect tab.texts(css("[aria-pressed=true], .inset")) == ["Bo's view", "From space"]
  tab.click(css(".viewpoints button", text: "From space"))
  expect tab.texts(css("[aria-pressed=true], .inset")) == ["From space", "Bo's view"]
  tab.click("Swap the views")
  expect tab.texts(css("[aria-pressed=true], .inset")) == ["Bo's view", "From space"]
}

test "the small picture swaps the views while a bore is being placed, and the circle stays put" {
  tab = open_shift("Lighten the load")
  place_circle(tab, under_cruz)
  tab.click("Swap the views")
  expect text_of(tab, ".inset, .reading") == "Dara's view | 8.0 km | −1.0 km"
}

test "the sound stays off after a reload" {
  tab = open_tab("/")
  tab.click("Turn sound off")
  tab.reload()
  expect tab.is_visible("Turn sound on")
}

test "on a phone, the picture and the Throw button fit on the screen together" {
  tab = open_tab("/")
  tab.resize(360, 720)
  choose_shift(tab, "Last freighter out")
  expect not tab.overflows_horizontally(css("html"))
  button = tab.bounding_box(css("#go"))
  expect button.y + button.height <= 720.0 and tab.bounding_box(css("#large")).height >= 360.0
}

test "in a short window, a sack that's tabbed to isn't hidden behind the controls" {
  tab = open_tab("/")
  tab.resize(1280, 600)
  choose_shift(tab, "Last freighter out")
  tab.press_in("Dig Bo's ice", "tab")
  expect tab.is_focused("Dig Ada's opal")
  expect not tab.bounding_box("Dig Ada's opal").overlaps(tab.bounding_box(css(".controls")))
}

test "in any window, whatever Tab reaches in the panel can be seen" {
  set_time_limit(180s)
  (width, height) = each((1280, 800), (1280, 600), (844, 390), (800, 240), (360, 720))
  tab = open_tab("/")
  tab.set_frame_rate(1)
  tab.resize(width, height)
  choose_shift(tab, each("Last freighter out", "Off duty"))
  tab.press("t")
  tab.focus("Swap the views")
  for _ in 0..tab.count(css("aside button, aside input")) {
    tab.press("tab")
    focused = tab.bounding_box(css(":focus"))
    expect 0.0 < focused.y + focused.height / 2.0 < F64(height)
    for cover in tab.bounding_boxes(css("header, .controls:not(:focus-within)")) {
      expect not focused.overlaps(cover)
    }
  }

  expect tab.is_focused("Throw")
}

test "random presses don't break the page" {
  set_time_limit(180s)
  tab = open_tab("/")
  tab.set_frame_rate(1)
  tab.run_random_steps(60)
}

fn expect_in_view(tab: BrowserTab, selector: Str, count: Int) {
  boxes = tab.bounding_boxes(css(selector))
  expect boxes.size == count and not tab.overflows_horizontally(css("html"))
  expect tab.bounding_box(css("header")).y == 0.0
  for box in boxes {
    expect box.x >= 0.0 and box.x + box.width <= 390.0 and box.y + box.height <= 800.0
  }
}

test "at 390 by 800, the figures, the title and every shift's buttons are in view without scrolling" {
  set_time_limit(180s)
  tab = open_game()
  tab.resize(390, 800)
  for shift in shifts.all {
    choose_shift(tab, shift.title)
    tab.press("t")
    expect_in_view(tab, "nav button", 9)
    expect_in_view(tab, "dd", if shift.is_free_play() { 2 } else { 3 })
    if not titles_with_no_drill.has(shift.title) { expect_in_view(tab, "#drill", 1) }
    expect_in_view(tab, "#put-back, #go, h2", 3)
  }

  choose_shift(tab, "Lighten the load")
  tab.press("t")
  place_circle(tab, under_cruz)
  expect_in_view(tab, "dd, .buttons button", 5)
  tab.click("Drill here")
  throw(tab, daras_opal_to_cruz)
  expect_in_view(tab, "dd, .result button", 4)
}

test "Put back shares the row of Drill and Throw, and no button moves when it's pressed" {
  set_time_limit(120s)
  tab = open_shift("Off duty")
  for (width, height) in [(1280, 800), (390, 800), (320, 700)] {
    tab.resize(width, height)
    tab.press("t")
    row = tab.bounding_boxes(css(".buttons button"))
    expect row.size == 3 and row.all(box => box.y == row[0].y and box.height < 45.0)
    expect row[2].x + row[2].width <= F64(width) - 15.0
    tab.press("b")
    expect tab.is_visible("Dig out the gold") and tab.bounding_boxes(css(".buttons button")) == row
  }
}
