// How far ahead a flight is forecast: misses lengthen that, and a filled order takes it back.
import test_tabs { BrowserTab, css, wait }
import ./aim { Aim }
import ./pictures { color_on, is_green, open_still_shift }
import ./samples { feeble_toss, flight_of, new_game, play_sack, sack_from }
import ./solutions { bos_opal_to_ada, fens_deep_ice_to_ada, prepare }
import ./steps { open_game, open_shift, set_aim, text_of, throw }

test "each miss lengthens the forecast, until an order is filled" {
  var game = new_game("Hollow ground")
  for _ in 0..2 { play_sack(edit game, :fen_deep, feeble_toss) }
  expect game.forecast_time() == 9.0
  play_sack(edit game, :fen_deep, fens_deep_ice_to_ada)
  expect game.forecast_time() == 3.0
}

test "the landing is hidden until a miss has lengthened the forecast" with test_tabs {
  tab = open_still_shift("Handle with care")
  tab.click("Dig Bo's opal")
  aim = bos_opal_to_ada
  landing = flight_of(new_game("Handle with care", dug: [:bo_cliff]), :bo_cliff, aim).landing()

  set_aim(tab, aim)
  wait(500ms)
  expect not is_green(color_on(tab, "#large", landing.position))
  throw(tab, feeble_toss)
  set_aim(tab, aim)
  wait(500ms)
  expect is_green(color_on(tab, "#large", landing.position))
}

fn help_on_aiming(tab: BrowserTab) -> Text {
  tab.click("Help")
  tab.texts(css("dialog p")).first_where(it => it.starts_with("Aim.")) else panic("it's there")
}

test "the help explains why the forecast grew after a miss, and shrank after a delivery"
    with test_tabs {
  set_time_limit(120s)
  tab = open_shift("Hollow ground")
  tab.click("Dig out the ice")
  throw(tab, feeble_toss)
  set_aim(tab, Aim { lean: 0, power: 140 })
  expect text_of(tab, "#forecast") == "The forecast ends after 1 h 40 min."
  throw(tab, fens_deep_ice_to_ada)
  tab.click("Dig out the ice")
  set_aim(tab, Aim { lean: 0, power: 140 })
  expect text_of(tab, "#forecast") == "The forecast ends after 50 min."

  help = help_on_aiming(tab)
  expect help.contains("Each miss adds 50 minutes")
  expect help.contains("filling an order takes it back to the shift's own length")
}

test "on every shift, the forecast's length changes by just what the help says" with test_tabs {
  set_time_limit(120s)
  (_, rest) = help_on_aiming(open_game()).cut_text("miss adds ")
  minutes = rest?.cut_text(" minutes").0.to_int() else panic("the help gives no figure")
  for solution in solutions.all {
    var game = new_game(solution.title), added = 0
    prepare(edit game)
    for move in solution.moves {
      sack = sack_from(game, move.site)
      game.dig(sack)
      for aim in [feeble_toss, feeble_toss, move.aim] {
        open_orders = game.open_orders().size
        game.throw(sack, aim)
        game.land()
        if aim == feeble_toss { added += minutes }
        if game.open_orders().size < open_orders { added = 0 }

        // The game's times are in thousands of seconds.
        expect (game.forecast_time() - game.shift.forecast).is_near(F64(added) * 0.06, 1e-9)
      }
    }

    expect game.is_finished()
  }
}
