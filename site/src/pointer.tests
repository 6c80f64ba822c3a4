import test_tabs { BrowserTab, css, wait }
import ./crew { Miner }
import ./pictures { Sight, open_still_game, open_still_shift }
import ./plane
import ./samples { feeble_toss }
import ./shifts { Site }
import ./steps {
  Tool, choose_shift, first_camera, open_game, open_shift, point_at, sack_button, set_aim, take_up,
  tap_at, text_of,
}

with test_tabs

fn drag_by(tab: BrowserTab, from: Vector, speeds: Vector) {
  point_at(tab, from)
  tab.pointer_down()
  point_at(tab, from + speeds * first_camera(tab).pixels_per_speed())
}

test "a click on ore digs it out, but a click on plain rock or a drag from the ore doesn't" {
  tab = open_game()
  tap_at(tab, first_camera(tab).place(vector(4.0, 0.0)))
  drag_by(tab, first_camera(tab).place(vector(4.0, 2.3)), vector(1.0, 0.0))
  tab.pointer_up()
  expect text_of(tab, "#rock-left") == "100%"
  tap_at(tab, first_camera(tab).place(vector(4.0, 2.3)))
  expect text_of(tab, "#sacks button") == "Bo has ice | Dig Ada's gold"
}

test "clicks on a miner who has three sacks take up each in turn" {
  tab = open_still_shift("Off duty")
  ores = ["ice", "opal", "gold"]
  for ore in ores { tab.click("Dig Fen's {ore}") }
  set_aim(tab, feeble_toss)
  wait(3s)  // The camera has to settle.
  for ore in ores {
    tap_at(tab, Sight(tab, "#large", 0.0, upright: :fen).pixel_of(Miner.fen.stance().hands, 0.0))
    expect text_of(tab, "#sacks [aria-pressed=true]") == "Fen has {ore}"
  }
}

test "taps on a miner reach every sack that they hold, and nothing else" (
  number: u8,
  digs: List<u8>,
) {
  var game = Game(shifts.all[Int(number) % shifts.all.size]), last_dug: Int? = none
  for dug in digs {
    last_dug = Int(dug) % game.sacks.size
    game.dig(Int(dug) % game.sacks.size)
  }

  for miner in game.shift.crew {
    held = List.filled_by(game.sacks.size, i => i).filter(sack => game.holder_of(sack) == miner)
    var chosen = last_dug, reached = Set<Int>()
    for _ in held {
      sack = sack_at(game, chosen, miner.stance().hands) else chosen else panic("one was dug")
      reached.add(sack)
      chosen = sack
    }

    expect reached == Set.of(held)
    expect not held.is_empty() or sack_at(game, chosen, miner.stance().hands) is none
  }
}

test "a drag moves the arrow's tip, and letting go doesn't throw" {
  tab = open_game()
  tab.click("Dig Bo's ice")
  drag_by(tab, vector(200.0, 600.0), vector(4.0, 0.0))
  tab.pointer_up()
  point_at(tab, vector(100.0, 500.0))

  // It was 3 m/s upward, and now has 4 m/s to the right as well.
  expect text_of(tab, ".reading") == "53° right | 5.00 m/s" and text_of(tab, "#throws") == "0"
}

test "a drag from the thrower draws a new arrow" {
  tab = open_game()
  tab.click("Dig Bo's ice")
  drag_by(tab, first_camera(tab).place(Miner.bo.stance().hands), vector(-3.0, -4.0))
  expect text_of(tab, ".reading") == "37° left | 5.00 m/s"
}

test "a touch that's interrupted puts the aim back" {
  tab = open_game()
  tab.click("Dig Bo's ice")
  tab.finger_down(css("#large"), 200.0, 600.0)
  tab.finger_move(css("#large"), 300.0, 600.0)
  expect text_of(tab, ".reading") != "straight up | 3.00 m/s"
  tab.cancel_touch()
  expect text_of(tab, ".reading") == "straight up | 3.00 m/s"
}

test "a throw in the middle of a drag flies, and ends the drag" {
  tab = open_game()
  tab.click("Dig Bo's ice")
  drag_by(tab, vector(200.0, 500.0), vector(0.0, 2.0))
  tab.press("t")
  wait(2s)
  point_at(tab, vector(400.0, 400.0))
  expect text_of(tab, "#news") == "It never got clear of Bo's ring. A drone fetched it back."
  expect text_of(tab, ".reading") == "straight up | 1.00 m/s"
}

fn colors_across(tab: BrowserTab) -> List<test_tabs.TestColor> {
  List.filled_by(5, i => tab.color_at(css("#large"), 300.0 + 80.0 * F64(i), 450.0))
}

test "the rock waits during a drag, and turns again afterward" {
  tab = open_game()
  tab.click("Dig Bo's ice")
  drag_by(tab, vector(200.0, 600.0), vector(1.0, 0.0))
  wait(2s)
  held = colors_across(tab)
  wait(1s)
  expect colors_across(tab) == held
  tab.pointer_up()
  wait(1s)
  expect colors_across(tab) != held
}

test "in either view, a tap or a drag places the circle, and neither digs nor aims" {
  set_time_limit(120s)
  tab = open_still_game()
  is_from_space = each(false, true)
  if is_from_space { tab.press("v") }
  wait(3s)
  choose_shift(tab, "Straight through")
  tab.click("Dig Ada's ice")
  wait(3s)  // The camera has to settle.

  // From space, the rock is still as the page opened, with Bo upright.
  sight = Sight(tab, "#large", 0.0, upright: if is_from_space { :bo } else { :ada })
  tab.press("d")
  tap_at(tab, sight.pixel_of(vector(0.1, -0.5), 0.0))
  expect text_of(tab, ".reading, #forecast") == "0.1 km | −0.5 km | That would spoil the ore."

  tab.pointer_down()
  point_at(tab, sight.pixel_of(vector(7.0, 1.5), 0.0))
  tab.pointer_up()
  point_at(tab, sight.pixel_of(vector(2.0, 2.0), 0.0))
  expect text_of(tab, ".reading") == "7.0 km | 1.5 km"

  tab.finger_down(css("#large"), 200.0, 600.0)
  expect text_of(tab, "#forecast") == "That's off the rock."
  tab.cancel_touch()
  tab.click("Drill here")
  expect text_of(tab, "#bores span") == "Bore 1 at (7.0, 1.5)"
  expect text_of(tab, "#sacks button, .reading")
    == "Ada has ice | Dig Eli's gold | straight up | 3.00 m/s"
}

test "the rock neither turns nor zooms under a circle that's being dragged" {
  set_time_limit(120s)
  tab = open_shift("Lighten the load")
  tab.press("v")
  tab.click("Dig out the opal")
  set_aim(tab, Aim { lean: 0, power: 140 })
  tab.press("d")
  point_at(tab, first_camera(tab).center)
  tab.pointer_down()
  point_at(tab, first_camera(tab).center + vector(50.0, 0.0))
  wait(2s)  // The switch of views has to settle.
  point_at(tab, first_camera(tab).center + vector(60.0, 0.0))
  held = text_of(tab, ".reading")
  point_at(tab, first_camera(tab).center)
  wait(1s)
  point_at(tab, first_camera(tab).center + vector(60.0, 0.0))
  expect text_of(tab, ".reading") == held
}

test "a drag that was aiming doesn't go on to move the circle, or the other way round" {
  tab = open_shift("Lighten the load")
  tab.click("Dig out the opal")
  drag_by(tab, vector(200.0, 500.0), vector(0.0, 2.0))
  aimed = text_of(tab, ".reading")
  tab.press("d")
  point_at(tab, vector(400.0, 400.0))
  tab.pointer_up()
  expect text_of(tab, ".reading") == "−3.0 km | 0.8 km"
  tab.pointer_down()
  tab.press("escape")
  point_at(tab, vector(300.0, 300.0))
  expect text_of(tab, ".reading") == aimed
}

fn rock_and_hand(tab: BrowserTab) -> Text { text_of(tab, "#rock-left, #sacks [aria-pressed=true]") }

// Lets the camera come to rest, and then paints often enough to show it swing between two taps.
fn settle(tab: BrowserTab) {
  tab.set_frame_rate(4)
  wait(2s)
  tab.set_frame_rate(15)
  wait(250ms)
}

test "a double click on Ada's opal digs nothing else, though the rock swings round under it" {
  set_time_limit(120s)
  (tool, width) = each((Tool.mouse, 1280), (Tool.finger, 390))
  tab = open_shift("Last freighter out")
  tab.resize(width, 800)
  opal = Sight(tab, "#large", 0.0, upright: :dara).pixel_of(Site.ada_cliff.hollow().center, 0.0)
  for gap in [60ms, 150ms, 230ms, 400ms, 490ms] {
    settle(tab)
    tap_at(tab, opal, tool)
    wait(gap)
    tap_at(tab, opal, tool)
    expect rock_and_hand(tab) == "98% | Ada has opal"
    tab.click("Start over")
  }
}

test "from space, quick taps on two pockets dig both" {
  tab = open_still_game()
  tab.press("v")
  settle(tab)
  sight = Sight(tab, "#large", 0.0)
  tap_at(tab, sight.pixel_of(Site.bo_deep.hollow().center, 0.0))
  wait(200ms)
  tap_at(tab, sight.pixel_of(Site.ada_deep.hollow().center, 0.0))
  expect rock_and_hand(tab) == "88% | Ada has gold"
}

test "quick taps on a miner still go round their sacks" {
  tab = open_shift("Hollow ground")
  sites: List<Site> = [:fen_deep, :fen_cliff]
  for site in sites { take_up(tab, site) }
  settle(tab)
  fen = Sight(tab, "#large", 0.0, upright: :fen).pixel_of(Miner.fen.stance().hands, 0.0)
  for site in sites {
    tap_at(tab, fen)
    expect tab.attribute(sack_button(tab, site), "aria-pressed") == "true"
    wait(200ms)
  }
}

// From space, the rock stays as the page opened, with Bo upright.
fn open_off_duty(is_from_space: Bool) -> BrowserTab {
  tab = open_still_game()
  tab.resize(390, 800)
  if is_from_space { tab.press("v") }
  settle(tab)
  choose_shift(tab, "Off duty")
  tab
}

test "whatever a tap digs or takes up, shaky repeats of it change neither the rock nor the miner" {
  set_time_limit(240s)
  is_from_space = each(false, true)
  tab = open_off_duty(is_from_space)
  sight = Sight(tab, "#large", 0.0, upright: if is_from_space { :bo } else { :dara })

  // Dara's sack is in hand as each round begins.
  dug: List<Site> = [:bo_cliff, :eli_deep, :dara_deep]
  for i, site in Site.all {
    if site == :dara_deep { continue }
    for earlier in dug { take_up(tab, earlier) }
    settle(tab)
    target = if dug.has(site) { site.miner.stance().hands } else { site.hollow().center }
    tool: Tool = if i % 2 == 0 { :mouse } else { :finger }
    tap_at(tab, sight.pixel_of(target, 0.0), tool)
    expect tab.attribute(sack_button(tab, site), "aria-pressed") == "true"

    rock_left = text_of(tab, "#rock-left")
    for repeat in 0..5 {
      wait(95ms)
      tap_at(tab, sight.pixel_of(target, 0.0) + plane.direction(F64(repeat + i)) * 19.0, tool)
      expect rock_and_hand(tab).starts_with("{rock_left} | {site.miner.title} has")
    }

    tab.click("Start over")
  }
}

// Dara's opal and Cruz's ice are neighbors. This is a spot of the opal, moved toward the ice.
fn toward_the_ice(tab: BrowserTab, pixels: F64) -> Vector {
  sight = Sight(tab, "#large", 0.0)
  opal = sight.pixel_of(Site.dara_deep.hollow().center, 0.0)
  ice = sight.pixel_of(Site.cruz_deep.hollow().center, 0.0)
  opal + (ice - opal).normalize_or_zero() * (12.0 + pixels)
}

test "a tap only repeats another within half a second and 20 pixels" {
  (gap, pixels, in_hand) = each(
    (500ms, 19.5, "Dara has opal"),
    (505ms, 19.5, "Cruz has ice"),
    (10ms, 20.5, "Cruz has ice"),
  )
  tab = open_off_duty(true)
  tap_at(tab, toward_the_ice(tab, 0.0))
  wait(gap)
  tap_at(tab, toward_the_ice(tab, pixels))
  expect rock_and_hand(tab).ends_with(in_hand)
}

test "a repeat that did nothing doesn't prolong the half second, and a slow one doesn't outlast it" {
  (is_held_down, in_hand) = each((false, "Cruz has ice"), (true, "Dara has opal"))
  tab = open_off_duty(true)
  tap_at(tab, toward_the_ice(tab, 0.0))
  wait(400ms)
  if not is_held_down { tap_at(tab, toward_the_ice(tab, 19.0)) }
  point_at(tab, toward_the_ice(tab, 19.0))
  if is_held_down { tab.pointer_down() }
  wait(200ms)
  if not is_held_down { tab.pointer_down() }
  tab.pointer_up()
  expect rock_and_hand(tab).ends_with(in_hand)
}

test "a tap elsewhere doesn't end the half second, and drags and keys don't wait for it" {
  tab = open_off_duty(true)
  tap_at(tab, toward_the_ice(tab, 0.0))
  tap_at(tab, Sight(tab, "#large", 0.0).pixel_of(Site.ada_deep.hollow().center, 0.0))
  tap_at(tab, toward_the_ice(tab, 19.0))
  expect text_of(tab, "#sacks [aria-pressed=true]") == "Ada has gold"
  drag_by(tab, toward_the_ice(tab, 0.0), vector(3.0, 0.0))
  tab.pointer_up()
  expect text_of(tab, ".reading") != "straight up | 3.00 m/s"
  tab.press("b")
  expect tab.is_visible("Dig Ada's gold")
}
