// What the browser keeps of a shift in progress, and what a reload makes of it.
import random
import test_tabs { BrowserTab, becomes_true, css, role, wait }
import ./aim { Aim }
import ./samples { feeble_toss, half_played, shift_titled, spot }
import ./shifts { Site }
import ./solutions {
  adas_gold_to_bo, bos_ice_to_ada, bos_ice_to_ada_with_all_dug, daras_opal_to_cruz, solution_to,
  tunnel, under_cruz,
}
import ./steps {
  choose_shift, drill, finish_flight, open_game, open_shift, open_with_opal_aimed, open_with_tunnel,
  place_circle, rock_forecast_and_drill, set_aim, take_up, text_of, throw,
}

with test_tabs

test "a half-played shift is still there after a reload" {
  set_time_limit(120s)
  tab = open_shift("Hollow ground")
  tab.click("Dig out the ice")
  throw(tab, Aim { lean: 10, power: 95 })
  expect text_of(tab, "#news") == "Ada caught it at 3.9 m/s. Order filled!"
  tab.click("Dig out the ice")
  throw(tab, Aim { lean: 0, power: 20 })
  set_aim(tab, Aim { lean: -40, power: 90 })
  tab.reload()
  expect text_of(tab, "h2, dd") == "Hollow ground | 2 | 4 | 92%"
  expect text_of(tab, "#orders small") == "filled | under 5 m/s | under 5 m/s"
  expect text_of(tab, "#sacks [aria-pressed=true]") == "Fen has ice"
  expect text_of(tab, ".reading") == "40° left | 4.50 m/s"
  expect text_of(tab, "#forecast") == "The forecast ends after 1 h 40 min."
}

test "a throw that's in the air at a reload counts once, and is caught" {
  set_time_limit(120s)
  tab = open_game()
  tab.click("Dig Bo's ice")
  set_aim(tab, bos_ice_to_ada)
  tab.click("Throw")
  wait(1s)
  for _ in 0..2 {
    tab.reload()
    wait(4s)
    expect text_of(tab, "#orders li") == "Ice for Ada filled | Gold for Bo under 6 m/s"
    expect text_of(tab, "#throws") == "1"
  }
}

// `take_up` picks among the sacks that are left by their place in the panel, so any number will do.
type Step = take_up(Int) | aim(Aim) | spin(Text) | throw

const first_sack_left = 0

// A shift's first known throws, among misses, stray aims and other sacks that the seed chooses.
// Free play has none, so it borrows another shift's.
fn steps_for(title: Str, seed: u64) -> List<Step> {
  var rng = random.new(seed), chosen = List<Step>()
  is_free_play = shift_titled(title).is_free_play()
  for move in solution_to(if is_free_play { "Handle with care" } else { title }).moves[..2] {
    chosen.push(:take_up(first_sack_left))
    if is_free_play { chosen.push(:spin("-0.{rng.below(6)}2")) }
    if rng.below(2) == 0 { chosen += [:aim(Aim { lean: 5, power: 12 }), :throw] }
    chosen += [:aim(move.aim), :throw]
  }

  for _ in 0..2 {
    chosen += [
      :take_up(rng.below(10)),
      :aim(Aim { lean: rng.below(90), power: 30 + rng.below(50) }),
      :throw,
    ]
  }

  chosen
}

fn take_step(tab: BrowserTab, step: Step) {
  match step {
    :take_up(place) =>
      tab.click(css("#sacks button:nth-child({place % tab.count(css("#sacks button")) + 1})"))
    :aim(chosen) => set_aim(tab, chosen)
    :spin(spin) => tab.type(role(:field, "Spin"), spin)
    :throw => tab.click("Throw")
  }
}

test "a player who reloads after every step sees the same game as one who never does" {
  set_time_limit(240s)
  (title, seed) = each(("Hollow ground", 1), ("Handle with care", 2), ("Off duty", 8))
  (steady, reloaded) = (open_game(), open_game(browser: "other"))
  for tab in [steady, reloaded] { choose_shift(tab, title) }
  for step in steps_for(title, u64(seed)) {
    reloaded.reload()
    expect text_of(reloaded, "aside, .viewpoints") == text_of(steady, "aside, .viewpoints")
    for tab in [steady, reloaded] { take_step(tab, step) }
    if step == :throw {
      reloaded.reload()
      for tab in [steady, reloaded] { tab.press("f") }
      expect becomes_true(10s, () => [steady, reloaded].all(tab => tab.is_visible("Replay")))
    }

    expect text_of(reloaded, "aside, .viewpoints") == text_of(steady, "aside, .viewpoints")
  }
}

fn throw_last_sack_of_first_shift(tab: BrowserTab) {
  tab.click("Dig Bo's ice")
  throw(tab, bos_ice_to_ada)
  tab.click("Dig Ada's gold")
  set_aim(tab, adas_gold_to_bo)
  tab.click("Throw")
}

test "a throw that finishes the shift after a reload is recorded" {
  set_time_limit(120s)
  tab = open_game()
  throw_last_sack_of_first_shift(tab)
  tab.reload()
  finish_flight(tab)
  expect text_of(tab, ".result p") == "2 throws. Your best is 2."
  tab.reload()
  expect text_of(tab, "h2") == "Hollow ground" and tab.is_visible("First toss, 3 of 3 stars")
}

test "a damaged shift is dropped whole, and the stars stay" {
  set_time_limit(120s)
  tab = open_game()
  throw_last_sack_of_first_shift(tab)
  finish_flight(tab)
  tab.click("Next shift")
  for (sound, damaged) in [("}", ""), (`"buried"`, `{"delivered":0}`), ("0.42", "0.1")] {
    tab.click("Dig out the ice")
    text = tab.stored(:local, "shift") else panic("the shift is kept")
    tab.store(:local, "shift", text.replace(sound, damaged))
    tab.reload()
    expect text_of(tab, "h2, dd") == "Hollow ground | 0 | 4 | 100%"
    expect tab.is_visible("First toss, 3 of 3 stars")
  }
}

test "a half-played shift that was kept before there was drilling resumes as it was" {
  tab = open_game()
  tab.store(:local, "shift", half_played)
  tab.reload()
  expect text_of(tab, "h2, dd") == "Hollow ground | 2 | 4 | 92%"
  expect text_of(tab, "#orders small") == "filled | under 5 m/s | under 5 m/s"
  expect text_of(tab, "#sacks [aria-pressed=true], .reading") == "Fen has ice | 40° left | 4.50 m/s"
  expect text_of(tab, "#forecast") == "The forecast ends after 1 h 40 min."
}

test "of two tabs, the one last played is kept, even if the other's sack lands later" {
  set_time_limit(120s)
  (first, second) = (open_game(), open_shift("Backspin"))
  throw_last_sack_of_first_shift(first)
  second.click("Dig Dara's ice")
  expect becomes_true(20s, () => first.is_visible("Every order filled"))
  expect text_of(open_game(), "h2, #sacks [aria-pressed=true]") == "Backspin | Dara has ice"

  first.click("Next shift")
  expect text_of(second, "h2") == "Backspin"
  second.reload()
  expect text_of(second, "h2") == "Hollow ground"
}

test "with nothing left to dig, the hint after a reload is to take up a sack" {
  tab = open_game()
  for sack in ["Dig Ada's gold", "Dig Bo's ice"] { tab.click(sack) }
  throw(tab, bos_ice_to_ada_with_all_dug)
  tab.reload()
  expect text_of(tab, "#news") == "Tap a miner to take up their sack."
}

test "play goes on if the browser can keep nothing" {
  tab = open_game()
  tab.set_storage_full(true)
  tab.click("Dig Bo's ice")
  throw(tab, bos_ice_to_ada)
  expect text_of(tab, "#news") == "Ada caught it at 3.7 m/s. Order filled!"
}

test "free play is kept with every pocket dug, at either end of the Spin slider" {
  set_time_limit(120s)
  tab = open_shift("Off duty")
  for site in Site.all { take_up(tab, site) }
  for key in ["home", "end"] {
    tab.press_in(role(:field, "Spin"), key)
    before = text_of(tab, "aside")
    tab.reload()
    expect text_of(tab, "aside") == before and before.contains("One turn in 2 h 39 min")
  }
}

test "the browser keeps exactly this text while aiming, during a flight and after the win" {
  set_time_limit(120s)
  tab = open_shift("Lighten the load")
  tab.click("Dig out the opal")
  throw(tab, feeble_toss)
  drill(tab, under_cruz)
  set_aim(tab, daras_opal_to_cruz)
  aiming = `{"title":"Lighten the load","game":{"spin":-0.1,"sacks":[{"held":"dara"}],"throws":1,`
    + `"misses":1,"bores":[{"along":80,"across":-10}]},"miner":"dara","hand":{"holding":0},`
    + `"aims":[[0,60],[0,60],[0,60],[-62,115],[0,60],[0,60]]}`
  expect tab.stored(:local, "shift") == aiming

  tab.click("Throw")
  wait(1s)
  expect tab.stored(:local, "shift") == aiming.replace("holding", "thrown")

  finish_flight(tab)
  expect text_of(tab, "#news") == "Cruz caught it at 3.9 m/s. Order filled!"
  expect tab.stored(:local, "shift") == "null"
  expect tab.stored(:local, "progress") == `{"fewest_throws":{"Lighten the load":2}}`
}

test "a reload forgets a circle, and a sack that's in the tunnel flies through it again" {
  set_time_limit(120s)
  tab = open_with_tunnel()
  place_circle(tab, spot(-10, 0))
  tab.reload()
  expect rock_forecast_and_drill(tab) == "83% | Eli will catch it at 4.9 m/s. | Drill (1 left)"
  tab.click("Throw")
  wait(2500ms)
  tab.reload()
  finish_flight(tab)
  expect text_of(tab, "#news, #throws") == "Eli caught it at 4.9 m/s. Order filled! | 1"
}

test "a kept shift with a refused bore is dropped whole" {
  tab = open_with_opal_aimed()
  drill(tab, under_cruz)
  text = tab.stored(:local, "shift") else panic("the shift is kept")
  tab.store(:local, "shift", text.replace(`"along":80`, `"along":95`))
  tab.reload()
  expect text_of(tab, "h2, dd") == "First toss | 0 | 2 | 100%"
}

test "off duty, everything can be dug and five bores drilled, and a reload keeps it all" {
  set_time_limit(120s)
  tab = open_shift("Off duty")
  for site in Site.all { take_up(tab, site) }
  for bore in tunnel + [under_cruz] { drill(tab, bore) }
  before = text_of(tab, "aside")
  tab.reload()
  expect text_of(tab, "aside") == before and tab.is_disabled("Drill (0 left)")
}
