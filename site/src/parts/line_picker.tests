import test_tabs { BrowserTab, css, open_blank_tab, open_tab, wait }
import ../address { Screen }
import ../screens/readings { marks }
import ../screens/steps { gradebook, judge, open_as_instructor, start_turn }

with test_tabs

fn selected(tab: BrowserTab) -> List<Int> {
  count = tab.count(css(".picker [aria-pressed=true]"))
  nearby = [1, 2, 3, 4, 5, 6, 7, 34]
  lines = nearby.filter(line => tab.attribute(css("#pick-{line}"), "aria-pressed") == "true")
  expect lines.size == count
  lines
}

test "a drag selects a stretch in either direction, and stops when it's let go" {
  set_time_limit(120s)
  tab = open_as_instructor(gradebook, "class")
  tab.drag("Line 2", "Line 4")
  expect selected(tab) == [2, 3, 4]
  tab.drag("Line 7", "Line 6")
  tab.hover("Line 1")
  expect selected(tab) == [6, 7]
}

test "a drag that's let go outside the listing is over" {
  set_time_limit(120s)
  tab = open_as_instructor(gradebook, "class")
  tab.hover("Line 2")
  tab.pointer_down()
  tab.hover("Line 3")
  tab.hover(css("h1"))
  tab.pointer_up()
  tab.hover("Line 6")
  expect selected(tab) == [2, 3]
}

test "Shift and a click extends the selection from where it began" {
  tab = open_as_instructor(gradebook, "class")
  tab.click("Line 4")
  tab.key_down("shift")
  tab.click("Line 6")
  expect selected(tab) == [4, 5, 6]
  tab.click("Line 3")
  expect selected(tab) == [3, 4]
}

test "the keys move and extend the selection, and stop at the ends" {
  tab = open_as_instructor(gradebook, "class")
  tab.press_in("Line 1", "enter")
  tab.press("up")
  expect selected(tab) == [1]
  for key in ["down", "shift+down", "shift+down"] { tab.press(key) }
  expect selected(tab) == [2, 3, 4] and tab.is_focused("Line 4")
  for key in ["end", "down"] { tab.press(key) }
  expect selected(tab) == [34]
}

test "a finger taps each end, and a third tap starts again" {
  set_time_limit(120s)
  tab = open_blank_tab()
  tab.add_touch_screen()
  tab.visit("{gradebook}&screen=class")
  tab.click("I'm the instructor")
  for line in [5, 3] { tab.tap("Line {line}") }
  expect selected(tab) == [3, 4, 5]
  tab.tap("Line 1")
  expect selected(tab) == [1]
}

// Asking for the line's size moves a test to Chromium, where a layout can shift.
fn point_at_line(tab: BrowserTab, line: Int) {
  tab.point_at("Line {line}", 100.0, tab.bounding_box("Line {line}").height / 2.0)
}

fn press_without_moving(tab: BrowserTab, line: Int) {
  point_at_line(tab, line)
  tab.pointer_down()
  wait(100ms)
  tab.pointer_up()
}

test "a click marks just its line, and a drag just its stretch, in a narrow window too" {
  set_time_limit(120s)
  tab = open_tab(gradebook)
  tab.resize(each(500, 683, 800, 860, 861), 900)
  start_turn(tab, "Zed")
  press_without_moving(tab, 7)
  tab.click("Resource leak")
  tab.type("Explanation", "Left open.")
  tab.click("Add mark")
  expect marks(tab) == ["Resource leak, line 7"]
  expect tab.is_visible("You have 16 lines left, of 17.")
  tab.drag("Line 7", "Line 10")
  expect tab.is_visible("What's wrong with lines 7–10?")
}

test "in a narrow window, a click begins a fault at just its line" {
  set_time_limit(120s)
  tab = open_as_instructor(gradebook, "answers")
  tab.resize(800, 900)
  press_without_moving(tab, 2)
  expect tab.texts(css(".place")) == ["line 2"]
}

// The screens on which lines are selected. In the queue, that's while a finding's form is open.
fn open_listing(screen: Screen, width: Int) -> BrowserTab {
  tab = open_tab("{gradebook}&screen={screen.name}")
  tab.resize(width, 900)
  if screen == :review { start_turn(tab, "Zed") } else { tab.click("I'm the instructor") }
  if screen == :queue { judge(tab, 15, "Accept as a new fault") }

  tab
}

fn expect_selection(tab: BrowserTab, first: Int, last: Int) {
  expect tab.count(css(".picker [aria-pressed=true]")) == last - first + 1
  for line in first..=last {
    expect tab.attribute("Line {line}", "aria-pressed") == "true"
  }
}

// Moves the mouse to a place in the window, whatever has come to be there.
fn move_to(tab: BrowserTab, x: F64, y: F64) {
  page = tab.bounding_box(css("body"))
  tab.point_at(css("body"), x - page.x, y - page.y)
}

type Gesture = click | shaky_click | double_click | drag

test "on any screen, the mouse selects the lines that were under it when it went down" {
  set_time_limit(120s)
  tab = open_listing(each(Screen.review, :class, :queue, :answers), each(500, 800, 1280))

  // On a narrow window, the form opens over the second of these.
  for line in [3, 16] {
    for gesture in [Gesture.click, :shaky_click, :double_click, :drag] {
      if tab.count(css(".finding")) == 0 and tab.count(css(".line-panel")) > 0 {
        tab.click(if tab.is_visible("Close") { "Close" } else { "Cancel" })
      }

      wait(1s)
      tab.hover("Line {line + 3}")
      tab.point_at("Line {line}", 100.0, 18.0)
      box = tab.bounding_box("Line {line}")
      if gesture == :double_click {
        tab.double_click("Line {line}")
      } else {
        tab.pointer_down()
        wait(100ms)
        if gesture == :shaky_click { move_to(tab, box.x + 101.0, box.y + 21.0) }
        if gesture == :drag { move_to(tab, box.x + 100.0, box.y + 3.5 * box.height) }
        tab.pointer_up()
      }

      expect_selection(tab, line, if gesture == :drag { line + 3 } else { line })
    }
  }
}

test "lines that shift under a mouse that's held still aren't selected" {
  set_time_limit(120s)
  other = open_as_instructor(gradebook, "answers&setup=yes")
  other.paste("Title", "A title that takes up a few lines. ".repeat(10))
  tab = open_listing(:class, 800)
  point_at_line(tab, 7)
  tab.pointer_down()
  before = tab.bounding_box("Line 7").y
  other.click("Save")
  wait(1s)
  expect tab.bounding_box("Line 7").y > before + 20.0
  expect_selection(tab, 7, 7)
}

test "turning the wheel while the button is held extends the selection" {
  set_time_limit(120s)
  tab = open_as_instructor(gradebook, "class")
  tab.resize(1280, 500)
  tab.hover("Line 7")
  tab.pointer_down()
  tab.scroll_by("Line 7", 0.0, 60.0)
  wait(1s)
  expect_selection(tab, 7, 10)
}

test "a double click on the form's button doesn't select the line that was behind it" {
  set_time_limit(120s)
  tab = open_listing(:review, 800)
  press_without_moving(tab, 7)
  tab.click("Resource leak")
  tab.type("Explanation", "Left open.")
  tab.double_click(each("Add mark", "Cancel"))
  expect tab.count(css(".line-panel")) == 0
}
