// What comes of a throw on the page: a delivery, a pass or a miss, and the words for each.
import test_tabs { wait }
import ./aim { Aim }
import ./samples { feeble_toss }
import ./solutions {
  adas_gold_round_to_bo, adas_opal_to_fen, bos_ice_to_ada, bos_opal_to_ada, fens_deep_ice_to_ada,
}
import ./steps { open_game, open_shift, set_aim, take_up, text_of, throw }

with test_tabs

test "a sack is dug, aimed, thrown and caught as the forecast said" {
  tab = open_game()
  expect text_of(tab, "dd") == "0 | 2 | 100%" and tab.is_disabled("Angle")
  tab.click("Dig out the ice")
  expect text_of(tab, "#sacks button") == "Bo has ice | Dig Ada's gold"
  set_aim(tab, bos_ice_to_ada)
  expect text_of(tab, ".reading") == "62° left | 3.80 m/s"
  expect text_of(tab, "#forecast") == "Ada will catch it at 3.7 m/s."

  tab.click("Throw")
  wait(2s)
  expect text_of(tab, "#orders li") == "Ice for Ada under 5 m/s | Gold for Bo under 6 m/s"
  expect tab.is_disabled("Dig Ada's gold") and tab.is_disabled("Speed")
  wait(1s)
  expect text_of(tab, "#news") == "Ada caught it at 3.7 m/s. Order filled!"
  expect text_of(tab, "#orders li") == "Ice for Ada filled | Gold for Bo under 6 m/s"
  expect text_of(tab, "#sacks button") == "Dig Ada's gold"
  expect text_of(tab, "dd") == "1 | 2 | 95%"
}

test "a sack that misses or comes too fast fills nothing, and can be thrown again" {
  set_time_limit(120s)
  tab = open_game()
  tab.click("Dig Bo's ice")
  throw(tab, feeble_toss)
  expect text_of(tab, "#news") == "It never got clear of Bo's ring. A drone fetched it back."
  throw(tab, Aim { lean: 0, power: 100 })
  expect text_of(tab, "#news") == "It hit the ground. A drone fetched it back."
  throw(tab, Aim { lean: -85, power: 140 })
  expect text_of(tab, "#news") == "It was too fast for Ada, at 6.3 m/s. A drone fetched it back."
  throw(tab, Aim { lean: -20, power: 180 })
  expect text_of(tab, "#news") == "It was left adrift. A drone fetched it back."
  expect text_of(tab, "#orders small") == "under 5 m/s | under 6 m/s"
  expect text_of(tab, "dd") == "4 | 2 | 95%"
}

test "the first aim is said not to get clear of Bo's ring, and still costs a throw" {
  tab = open_game()
  tab.click("Dig Bo's ice")
  expect text_of(tab, "#forecast") == "It won't get clear of Bo's ring."
  set_aim(tab, Aim { lean: 0, power: 70 })
  expect text_of(tab, "#forecast") == "Bo will catch it at 1.5 m/s."
  throw(tab, Aim { lean: 0, power: 60 })
  expect text_of(tab, "#news") == "It never got clear of Bo's ring. A drone fetched it back."
  expect text_of(tab, "#throws") == "1"
}

test "digging spoils a throw that was forecast to arrive" {
  tab = open_shift("Hollow ground")
  tab.click("Dig out the ice")
  set_aim(tab, fens_deep_ice_to_ada)
  take_up(tab, :fen_cliff)
  throw(tab, fens_deep_ice_to_ada)
  expect text_of(tab, "#news").ends_with("A drone fetched it back.")
  expect text_of(tab, "#rock-left") == "92%"
}

test "a sack is passed on by a miner who didn't order it" {
  set_time_limit(120s)
  tab = open_shift("Handle with care")
  tab.click("Dig Bo's opal")
  set_aim(tab, bos_opal_to_ada)
  expect text_of(tab, "#forecast") == "The forecast ends after 50 min."
  throw(tab, bos_opal_to_ada)
  expect text_of(tab, "#news") == "Ada caught it at 2.9 m/s. Now pass it on."
  expect tab.is_visible("Ada's view") and tab.is_visible("Ada has opal")
  throw(tab, adas_opal_to_fen)
  expect text_of(tab, "#orders li") == "Opal for Fen filled | Opal for Cruz under 4 m/s"
}

test "a sack reaches the neighbor by going round the rock" {
  tab = open_shift("The long way round")
  tab.click("Dig out the gold")
  throw(tab, adas_gold_round_to_bo)
  expect text_of(tab, "#news") == "The long way round! Bo caught it at 3.8 m/s. Order filled!"
}
