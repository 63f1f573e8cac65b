// The warm-up on the first screen has seven lines to select from.
import test_tabs { BrowserTab, css, open_blank_tab, open_tab }

with test_tabs

fn selected(tab: BrowserTab) -> List<Int> {
  List
    .filled_by(7, at => at + 1)
    .filter(line => tab.attribute("Line {line}", "aria-pressed") == "true")
}

test "a drag selects a stretch in either direction, and stops when it's let go" {
  tab = open_tab("/")
  tab.drag("Line 2", "Line 4")
  expect selected(tab) == [2, 3, 4]
  tab.drag("Line 7", "Line 6")
  tab.hover("Line 1")
  expect selected(tab) == [6, 7]
}

test "a drag that's let go outside the listing is over" {
  tab = open_tab("/")
  tab.hover("Line 2")
  tab.pointer_down()
  tab.hover("Line 3")
  tab.hover(css("h1"))
  tab.pointer_up()
  tab.hover("Line 6")
  expect selected(tab) == [2, 3]
}

test "Shift and a click extends the selection from where it began" {
  tab = open_tab("/")
  tab.click("Line 4")
  tab.key_down("shift")
  tab.click("Line 6")
  expect selected(tab) == [4, 5, 6]
  tab.click("Line 3")
  expect selected(tab) == [3, 4]
}

test "the keys move and extend the selection, and stop at the ends" {
  tab = open_tab("/")
  tab.press_in("Line 1", "enter")
  tab.press("up")
  expect selected(tab) == [1]
  for key in ["down", "shift+down", "shift+down"] { tab.press(key) }
  expect selected(tab) == [2, 3, 4] and tab.is_focused("Line 4")
  for key in ["end", "down"] { tab.press(key) }
  expect selected(tab) == [7]
}

test "a finger taps each end, and a third tap starts again" {
  tab = open_blank_tab()
  tab.add_touch_screen()
  tab.visit("/")
  for line in [5, 3] { tab.tap("Line {line}") }
  expect selected(tab) == [3, 4, 5]
  tab.tap("Line 1")
  expect selected(tab) == [1]
}
