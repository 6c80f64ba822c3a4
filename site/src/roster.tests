import test_tabs { css }
import ./samples { titles_with_no_drill }
import ./steps { open_game }

with test_tabs

test "the row has every shift in order, each with its title and its stars" {
  tab = open_game()
  titles = titles_with_no_drill + ["Lighten the load", "Straight through"]
  for i, title in titles {
    button = css("nav button:nth-child({i + 1})", text: "{i + 1}")
    expect tab.name_of(button) == "{title}, 0 of 3 stars"
  }

  expect tab.name_of(css("nav button:last-child")) == "Off duty"
  expect tab.count(css("nav button")) == 9
}
