import test_tabs { css }
import ./samples { titles_with_no_drill }
import ./solutions {
  adas_gold_round_to_bo, adas_opal_to_fen, bos_opal_to_ada, fens_deep_ice_to_ada,
}
import ./steps { open_game, open_shift, set_aim, take_up, text_of, throw }

with test_tabs

test "the row has every shift in order, each with its title and its stars" {
  tab = open_game()
  titles = titles_with_no_drill + ["Lighten the load", "Straight through"]
  for i, title in titles {
    button = css("nav button:nth-child({i + 1})", text: "{i + 1}")
    expect tab.name_of(button) == "{title}, 0 of 3 stars"
  }

  expect tab.name_of(css("nav button:last-child")) == "Off duty"
  expect tab.count(css("nav button")) == 9
}

test "digging spoils a throw that was forecast to arrive" {
  tab = open_shift("Hollow ground")
  tab.click("Dig out the ice")
  set_aim(tab, fens_deep_ice_to_ada)
  take_up(tab, :fen_cliff)
  throw(tab, fens_deep_ice_to_ada)
  expect text_of(tab, "#news").ends_with("A drone fetched it back.")
  expect text_of(tab, "#rock-left") == "92%"
}

test "a sack is passed on by a miner who didn't order it" {
  set_time_limit(120s)
  tab = open_shift("Handle with care")
  tab.click("Dig Bo's opal")
  set_aim(tab, bos_opal_to_ada)
  expect text_of(tab, "#forecast") == "The forecast ends after 50 min."
  throw(tab, bos_opal_to_ada)
  expect text_of(tab, "#news") == "Ada caught it at 2.9 m/s. Now pass it on."
  expect tab.is_visible("Ada's view") and tab.is_visible("Ada has opal")
  throw(tab, adas_opal_to_fen)
  expect text_of(tab, "#orders li") == "Opal for Fen filled | Opal for Cruz under 4 m/s"
}

test "a sack reaches the neighbor by going round the rock" {
  tab = open_shift("The long way round")
  tab.click("Dig out the gold")
  throw(tab, adas_gold_round_to_bo)
  expect text_of(tab, "#news") == "The long way round! Bo caught it at 3.8 m/s. Order filled!"
}
