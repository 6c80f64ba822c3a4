// The best results, and the shift that the page opens at.
import test_tabs { BrowserTab, css }
import ./samples { feeble_toss, titles_with_no_drill }
import ./solutions { adas_gold_to_bo, bos_ice_to_ada }
import ./steps { open_game, text_of, throw }

with test_tabs

fn play_first_shift(tab: BrowserTab, misses: Int) {
  tab.click("Dig Bo's ice")
  for _ in 0..misses { throw(tab, feeble_toss) }
  throw(tab, bos_ice_to_ada)
  tab.click("Dig Ada's gold")
  expect not tab.is_visible("Every order filled")
  throw(tab, adas_gold_to_bo)
  expect tab.is_visible("Every order filled")
}

test "the best result is kept, and the page reopens at the next shift" {
  set_time_limit(120s)
  tab = open_game()
  play_first_shift(tab, 0)
  expect text_of(tab, ".result p") == "2 throws. Your best is 2."
  expect tab.name_of(css(".result .stars")) == "3 of 3 stars"

  tab.click("Start over")
  expect text_of(tab, "aside dd") == "0 | 2 | 100%"
  play_first_shift(tab, 1)
  expect text_of(tab, ".result p") == "3 throws. Your best is 2."
  expect tab.count(css(".result .earned")) == 2
  tab.click("Next shift")
  expect text_of(tab, "h2") == "Hollow ground"

  tab.reload()
  expect text_of(tab, "h2") == "Hollow ground" and tab.is_visible("Fen's view")
  expect tab.is_visible("First toss, 3 of 3 stars")
}

test "best results from before shifts were kept still load" {
  tab = open_game()
  tab.store(:local, "progress", `{"fewest_throws":{"First toss":3}}`)
  tab.reload()
  expect text_of(tab, "h2") == "Hollow ground" and tab.is_visible("First toss, 2 of 3 stars")
}

test "with results for the first six shifts, the page opens at the first one with a drill" {
  tab = open_game()
  results = titles_with_no_drill.map(title => `"` + title + `":9`).join(",")
  tab.store(:local, "progress", `{"fewest_throws":{` + results + "}}")
  tab.reload()
  expect text_of(tab, "h2, dd") == "Lighten the load | 0 | 2 | 100%"
}
