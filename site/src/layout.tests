// These need a real layout, so they run in Chromium.
import test_tabs { BrowserTab, css, open_blank_tab, open_tab, wait }
import ./screens/round_trip { collect, get_handout, get_review }
import ./screens/steps { gradebook, hand_in, open_as_instructor, open_file, start_turn }

with test_tabs

fn open_phone(address: Str) -> BrowserTab {
  tab = open_blank_tab()
  tab.add_touch_screen()
  tab.resize(360, 740)
  tab.visit(address)
  tab
}

// The code is drawn by another package, so nothing but the style sheet keeps it under our rows.
fn expect_rows_to_match_code(tab: BrowserTab, last_line: Int) {
  code = tab.bounding_box(css(".listing .code-lines"))
  (first, last) = (tab.bounding_box("Line 1"), tab.bounding_box("Line {last_line}"))
  expect first.y == code.y and last.y + last.height == code.y + code.height
  expect tab.bounding_box(css("#line-{last_line}")).y == last.y
}

test "the code, its rows and its pins line up" {
  set_time_limit(120s)
  tab = open_as_instructor(gradebook, "class")
  expect_rows_to_match_code(tab, 34)
  expect (tab.bounding_box(css(".pin", text: "d2")).y - tab.bounding_box("Line 30").y).abs() <= 1.0
  expect_rows_to_match_code(open_phone(gradebook), 34)
}

test "every screen fits a phone" {
  set_time_limit(120s)
  tab = open_phone("/")
  expect not tab.overflows_horizontally(css("html"))
  tab.visit("{gradebook}&screen=class")
  tab.click("I'm the instructor")
  for screen in ["Class", "Scores", "Queue", "Answer key", "Review"] {
    tab.click(screen)
    expect not tab.overflows_horizontally(css("html"))
  }
}

test "on a phone, the form doesn't cover the tapped line, and the score is in view" {
  set_time_limit(120s)
  tab = open_phone(gradebook)
  start_turn(tab, "Ada")
  left_edge = tab.bounding_box("Line 10").x
  tab.tap("Line 10")
  wait(1s)
  line = tab.bounding_box("Line 10")
  expect 0.0 < line.y and line.y + line.height <= tab.bounding_box(css(".line-panel")).y
  expect line.x == left_edge
  tab.click("Cancel")
  hand_in(tab)
  wait(1s)
  expect 50.0 < tab.bounding_box(css("h1")).y < 200.0
}

fn open_code(lines: [Text]) -> BrowserTab {
  tab = open_tab("/?setup=yes")
  tab.type("Title", "Odd characters")
  tab.paste("Code", lines.join("\n"))
  tab.click("Next: mark the faults")
  tab
}

test "the rows stay over code that has zero-width spaces in it" {
  set_time_limit(120s)
  expect_rows_to_match_code(open_code(List.filled_by(30, at => "\u{200b}x = {at + 1}")), 30)
}

test "every line is under its own row, whatever characters it has" {
  set_time_limit(120s)
  odd = [
    "",
    "\t",
    "\u{c}",
    "\u{1b}",
    "\u{85}",
    "\u{a0}",
    "\u{ad}",
    "\u{200e}",
    "\u{202e}",
    "\u{2028}",
    "\u{3000}",
    "\u{feff}",
    "e\u{301}\u{301}\u{301}",
    "😀",
    "日本語",
    "ไทย",
    "مرحبا",
    "wide ".repeat(60),
  ]
  tab = open_code([""] + odd.map(it => "a{it}b") + ["", "end"])
  for width in [1280, 360] {
    tab.resize(width, 800)
    expect tab.bounding_boxes(css(".listing .code-line")).map(box => box.y)
      == tab.bounding_boxes(css(".picker button")).map(box => box.y)
  }
}

fn expect_in_view(tab: BrowserTab, target: Str) {
  wait(1s)
  box = tab.bounding_box(target)
  expect 0.0 <= box.x and box.x + box.width <= 360.0 and 0.0 <= box.y < 740.0
  expect not tab.overflows_horizontally(css("html")) and not tab.overflows_horizontally(target)
}

test "a handout is opened, marked, downloaded and collected on a phone" {
  set_time_limit(120s)
  tab = open_phone("/")
  open_file(tab, get_handout(open_tab("/", browser: "office")))
  expect_in_view(tab, css("#exercise-4"))
  tab.tap("The gradebook (handout)")
  start_turn(tab, "Chen")
  tab.tap("Line 7")
  tab.tap("Resource leak")
  tab.type("Explanation", "Left_open_".repeat(9))
  tab.tap("Add mark")
  review = get_review(tab)
  expect_in_view(tab, "Download my review")
  tab.visit("{gradebook}&screen=scores")
  tab.tap("I'm the instructor")
  collect(tab, [review, "", review.replace("Chen", "Zed")])
  expect_in_view(tab, css(".report"))
  tab.tap("Compare and choose for 1.json")
  expect_in_view(tab, css(".clash"))
}
