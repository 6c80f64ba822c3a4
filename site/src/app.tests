import test_tabs { css, open_tab }

with test_tabs

test "the switch and the small picture both swap the views" {
  tab = open_tab("/")
  expect tab.texts(css("[aria-pressed=true], .inset")) == ["Bo's view", "From space"]
  tab.click(css(".viewpoints button", text: "From space"))
  expect tab.texts(css("[aria-pressed=true], .inset")) == ["From space", "Bo's view"]
  tab.click("Swap the views")
  expect tab.texts(css("[aria-pressed=true], .inset")) == ["Bo's view", "From space"]
}

test "the sound stays off after a reload" {
  tab = open_tab("/")
  tab.click("Turn sound off")
  tab.reload()
  expect tab.is_visible("Turn sound on")
}

test "the help lists the keys, which do nothing while it's open" {
  tab = open_tab("/")
  tab.click("Help")
  expect tab.is_visible("Dig or throw")
  tab.press("t")
  tab.click("Back to work")
  expect not tab.is_visible("Dig or throw") and tab.texts(css("#rock-left")) == ["100%"]
}
