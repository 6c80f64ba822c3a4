import test_tabs { BrowserTab, css }
import ./aim { Aim }
import ./steps { open_shift, set_aim, text_of, throw }

with test_tabs

const feeble_toss = Aim { lean: 0, power: 10 }

fn help_on_aiming(tab: BrowserTab) -> Text {
  tab.click("Help")
  tab.texts(css("dialog p")).first_where(it => it.starts_with("Aim.")) else panic("it's there")
}

test "the help explains why the forecast grew after a miss, and shrank after a delivery" {
  set_time_limit(120s)
  tab = open_shift("Hollow ground")
  tab.click("Dig out the ice")
  throw(tab, feeble_toss)
  set_aim(tab, Aim { lean: 0, power: 140 })
  expect text_of(tab, "#forecast") == "The forecast ends after 1 h 40 min."
  throw(tab, Aim { lean: 20, power: 102 })
  tab.click("Dig out the ice")
  set_aim(tab, Aim { lean: 0, power: 140 })
  expect text_of(tab, "#forecast") == "The forecast ends after 50 min."

  help = help_on_aiming(tab)
  expect help.contains("Each miss adds 50 minutes")
  expect help.contains("filling an order takes it back to the shift's own length")
}
