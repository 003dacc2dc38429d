import test_tabs { css, open_tab }
import ./page_helpers { draws }

with test_tabs

test "the help shows a fall, a rise and a finished column, and explains the workshop" {
  tab = open_tab("/")
  if each(true, false) { tab.click("Help") } else { tab.press("?") }
  expect tab.texts(css("dialog h3")) == ["Topple", "Raise", "Restore", "Make a court"]
  expect draws(tab, "r1 r2 rc", layer: "figure:nth-child(2)") and tab.count(css("dialog .arc")) == 2
  expect tab.is_visible("Choose a court") and tab.is_visible("Topple and raise")
  expect tab.screen().contains("Size, height and columns can be changed only before the first move")
  tab.click("Close")
  expect tab.count(css("dialog")) == 0
}
