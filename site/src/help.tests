import test_tabs { css, open_tab }

with test_tabs

test "the help lists the keys, which do nothing while it's open" {
  tab = open_tab("/")
  tab.click("Help")
  expect tab.is_visible("Dig or throw")
  expect tab.has_text(
    css("dialog"),
    "never gets clear hits the ground, and still counts as a throw",
  )
  expect tab.has_text(css("dialog"), "a bore takes away rock") and tab.is_visible("Cancel drilling")
  expect tab.has_text(css("dialog"), "buries the sack in hand")
  expect tab.is_visible("Put the sack back")
  tab.press("t")
  tab.click("Back to work")
  expect not tab.is_visible("Dig or throw") and tab.texts(css("#rock-left")) == ["100%"]
}
