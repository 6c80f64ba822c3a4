// Steps that the page's tests share.
import test_tabs { BrowserTab, becomes_true, css, open_tab }
import ./aim { Aim }
import ./bore { Spot }
import ./camera { Attitude, Camera }
import ./plane { Vector, vector }
import ./samples { new_game, sack_from }
import ./shifts { Site }
import ./solutions { adas_ice_to_eli, daras_opal_to_cruz, tunnel }

pub fn open_game(browser: Str = "tab") -> BrowserTab {
  tab = open_tab("/", browser: browser)
  tab.set_frame_rate(4)
  tab
}

pub fn shift_button(title: Str) -> Text { css("nav [data-tip='{title}']") }

pub fn choose_shift(tab: BrowserTab, title: Str) { tab.click(shift_button(title)) }

pub fn open_shift(title: Str) -> BrowserTab {
  tab = open_game()
  choose_shift(tab, title)
  tab
}

// The next tab would otherwise go on with this one's shift.
pub fn close_and_forget(tab: BrowserTab) {
  tab.store(:local, "shift", none)
  tab.close()
}

pub fn text_of(tab: BrowserTab, selector: Str) -> Text { tab.texts(css(selector)).join(" | ") }

// The panel's button for the sack from this site, since its label may be shared or may change.
pub fn sack_button(tab: BrowserTab, site: Site) -> Text {
  game = new_game(text_of(tab, ".briefing h2"))

  // A delivered sack has no button, so the rest would have moved up.
  expect tab.count(css("#sacks button")) == game.sacks.size
  css("#sacks button:nth-child({sack_from(game, site) + 1})")
}

// Takes up a sack, and digs it out first if it's still buried.
pub fn take_up(tab: BrowserTab, site: Site) { tab.click(sack_button(tab, site)) }

pub fn set_aim(tab: BrowserTab, aim: Aim) {
  tab.type("Angle", "{aim.lean}")
  tab.type("Speed", "{aim.power}")
}

pub fn finish_flight(tab: BrowserTab) {
  tab.click("Fast forward")
  expect becomes_true(10s, () => tab.is_visible("Replay"))
}

pub fn throw(tab: BrowserTab, aim: Aim) {
  set_aim(tab, aim)
  tab.click("Throw")
  finish_flight(tab)
}

pub fn slide_circle_to(tab: BrowserTab, spot: Spot) {
  tab.type("Along", "{spot.center().x}")
  tab.type("Across", "{spot.center().y}")
}

pub fn place_circle(tab: BrowserTab, spot: Spot) {
  tab.click(css("#drill"))
  slide_circle_to(tab, spot)
}

pub fn drill(tab: BrowserTab, spot: Spot) {
  place_circle(tab, spot)
  tab.click("Drill here")
}

// The large picture's camera as the page opens, with Bo upright.
pub fn first_camera(tab: BrowserTab) -> Camera {
  box = tab.bounding_box(css("#large"))
  Camera(Attitude(:miner, :bo), vector(box.width, box.height), 15.0)
}

pub fn point_at(tab: BrowserTab, pixel: Vector) { tab.point_at(css("#large"), pixel.x, pixel.y) }

pub type Tool = mouse | finger

// Clicks or taps a pixel of the large picture.
pub fn tap_at(tab: BrowserTab, pixel: Vector, tool: Tool = :mouse) {
  if tool == :finger {
    tab.finger_down(css("#large"), pixel.x, pixel.y)
    tab.finger_up()
  } else {
    point_at(tab, pixel)
    tab.pointer_down()
    tab.pointer_up()
  }
}

pub fn rock_forecast_and_drill(tab: BrowserTab) -> Text {
  text_of(tab, "#rock-left, #forecast, #drill")
}

pub fn open_with_opal_aimed() -> BrowserTab {
  tab = open_shift("Lighten the load")
  tab.click("Dig out the opal")
  set_aim(tab, daras_opal_to_cruz)
  tab
}

pub fn open_with_tunnel() -> BrowserTab {
  tab = open_shift("Straight through")
  for sack in ["Dig Eli's gold", "Dig Ada's ice"] { tab.click(sack) }
  set_aim(tab, adas_ice_to_eli)
  expect rock_forecast_and_drill(tab) == "90% | It will hit the ground. | Drill (5 left)"
  for bore in tunnel { drill(tab, bore) }
  tab.reload()
  tab
}
