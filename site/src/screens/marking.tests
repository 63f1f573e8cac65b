import test_tabs { BrowserTab, css, open_tab, wait }
import ./readings { marks, pins }
import ./steps {
  add_mark, gradebook, guest_list, hand_in, open_as_instructor, plant_three_in_eight_lines, select,
  start_turn,
}

with test_tabs

fn adas_turn() -> BrowserTab {
  tab = open_tab(gradebook)
  start_turn(tab, "Ada")
  tab
}

test "a turn needs a name" {
  tab = open_tab(guest_list)
  expect tab.is_visible("Nobody has had a turn yet. Be the first.")
  tab.click("Line 5")
  expect tab.is_visible("Give your name first, and then you can mark lines.")
  start_turn(tab, "  ")
  expect tab.is_visible("Give your name first.")
}

test "marks are listed and pinned beside their lines, and outlast a reload" {
  tab = adas_turn()
  add_mark(tab, 19, 20, "Off by one", note: "Needs >=.")
  add_mark(tab, 7, 7, "Resource leak", note: "Never closed.")
  expect tab.is_focused("Line 7")
  tab.reload()
  expect marks(tab) == ["Off by one, lines 19–20", "Resource leak, line 7"]
  expect tab.texts(css(".mark .note")) == ["Needs >=.", "Never closed."]
  expect pins(tab, "You") == ["A at 19 / span 2", "B at 7 / span 1"]
}

test "a mark needs a type and an explanation, and keeps them when its lines change" {
  tab = adas_turn()
  tab.click("Line 7")
  tab.click("Add mark")
  expect tab.is_visible("Choose a fault type.")
  tab.click("Resource leak")
  tab.click("Add mark")
  expect tab.is_visible("Explain what goes wrong.")
  tab.type("Explanation", "Never closed.")
  tab.click("Line 10")
  tab.click("Add mark")
  expect marks(tab) == ["Resource leak, line 10"]
}

test "a student is warned once a selection is too wide to earn anything" {
  tab = adas_turn()
  select(tab, 6, 10)
  expect tab.count(css(".line-panel .alert")) == 0
  select(tab, 6, 11)
  expect tab.is_visible("That's 6 lines. A mark on more than 5 earns nothing.")
  add_mark(tab, 6, 11, "Wrong logic")
  expect tab.is_visible("This is too wide to earn anything.")
}

test "a mark can be rewritten, removed and brought back" {
  tab = adas_turn()
  for line in [7, 14] { add_mark(tab, line, line, "Wrong logic") }
  tab.click("Edit mark A")
  tab.click("Line 8")
  tab.click("Cancel")
  tab.click("Edit mark B")
  tab.click("Line 15")
  tab.click("Missing check")
  tab.click("Save mark")
  tab.click("Remove mark A")
  expect marks(tab) == ["Missing check, line 15"]
  tab.click("Undo")
  expect marks(tab) == ["Missing check, line 15", "Wrong logic, line 7"]
}

test "a half-written mark can't be lost by handing in or by leaving" {
  tab = adas_turn()
  tab.click("Line 7")
  tab.type("Explanation", "Never clo")
  expect tab.is_disabled("Hand in my review") and tab.is_disabled("Finish later")
  tab.click("Find the Planted Bugs")
  tab.click("Stay")
  expect tab.value("Explanation") == "Never clo"
  tab.click("Find the Planted Bugs")
  tab.click("Leave")
  expect tab.is_visible("Exercises")
}

test "the next student starts afresh, and the first can come back" {
  tab = adas_turn()
  add_mark(tab, 7, 7, "Resource leak")
  tab.click("Finish later")
  expect tab.texts(css(".roster small")).last() == "Not finished"
  start_turn(tab, "Bo")
  expect marks(tab).is_empty()
  tab.click("Finish later")
  start_turn(tab, " ADA")
  expect tab.is_visible("Ada has already started")
  tab.click("That's me")
  expect marks(tab) == ["Resource leak, line 7"]
}

test "students in two tabs keep their own turns, and lose none of each other's marks" {
  first = adas_turn()
  second = open_tab(gradebook)
  start_turn(second, "Bo")
  first.click("Line 7")
  add_mark(second, 19, 19, "Off by one")
  add_mark(first, 7, 7, "Resource leak")
  hand_in(first)
  second.reload()
  expect marks(second) == ["Off by one, line 19"]
  second.click("Finish later")
  expect second.texts(css(".roster small"))[7..] == ["Handed in", "Not finished"]
}

test "an offer to undo ends with the turn" {
  tab = adas_turn()
  add_mark(tab, 7, 7, "Resource leak")
  tab.click("Remove mark A")
  expect tab.is_visible("Undo")
  tab.click("Finish later")
  expect not tab.is_visible("Undo")
}

const too_few_lines = "You don't have enough lines left for that. Narrow or remove a mark."

fn allowance(tab: BrowserTab) -> Text { tab.texts(css(".allowance")).join("|") }

fn with_two_lines_left() -> BrowserTab {
  tab = open_tab(gradebook)
  start_turn(tab, "Zed")
  expect allowance(tab) == "You have 17 lines left, of 17."
  for first in [1, 6, 11] { add_mark(tab, first, first + 4, "Off by one") }
  expect allowance(tab) == "You have 2 lines left, of 17."
  tab
}

test "a mark that would go over the allowance is refused, and its form keeps the text" {
  tab = with_two_lines_left()
  add_mark(tab, 16, 20, "Off by one", note: "Needs >=.")
  expect tab.is_visible(too_few_lines) and tab.value("Explanation") == "Needs >=."
  expect allowance(tab) == "You have 2 lines left, of 17."
  select(tab, 18, 19)
  tab.click("Add mark")
  expect allowance(tab) == "You have 0 lines left, of 17."
  add_mark(tab, 7, 7, "Resource leak")
  tab.click("Cancel")
  expect marks(tab).size == 4
  hand_in(tab)
  expect tab.texts(css("h1")) == ["You caught 2 of 5"]
  expect tab.texts(css(".pair:has(.matched) h3"))
    == ["The best score is dropped", "Exactly 90 earns a B"]
}

fn move_mark(tab: BrowserTab, label: Str, first: Int, last: Int) {
  tab.click("Edit mark {label}")
  select(tab, first, last)
  tab.click("Save mark")
}

test "a mark that's too wide spends nothing, and an edit or an undo can't go over either" {
  tab = with_two_lines_left()
  add_mark(tab, 18, 19, "Off by one")
  add_mark(tab, 6, 21, "Off by one")
  expect tab.is_visible("This is too wide to earn anything.")
  expect allowance(tab) == "You have 0 lines left, of 17."
  move_mark(tab, "E", 6, 7)
  expect tab.is_visible(too_few_lines)
  tab.click("Cancel")
  move_mark(tab, "D", 26, 27)
  wait(10s)
  tab.click("Remove mark B")
  add_mark(tab, 6, 7, "Off by one")
  expect allowance(tab) == "You have 3 lines left, of 17." and not tab.is_visible(too_few_lines)
  tab.click("Undo")
  expect tab.is_visible(too_few_lines)
  expect marks(tab) == ["1–5", "11–15", "26–27", "6–21", "6–7"].map(it => "Off by one, lines {it}")
}

test "a student whom a shrinking key leaves over can reword a mark, but has to trim to hand in" {
  set_time_limit(120s)
  instructor = plant_three_in_eight_lines()
  expect instructor.has_text(css("main"), "Each review has an allowance of 9 lines")
  tab = open_tab("/?exercise=4")
  start_turn(tab, "Ada")
  for first in [1, 3, 5, 7] { add_mark(tab, first, first + 1, "Wrong value") }
  expect allowance(tab) == "You have 1 line left, of 9."

  // The key shrinks while she's being asked.
  tab.click("Hand in my review")
  instructor.click("Delete fault 3")
  instructor.click("Delete")
  tab.click("Hand in")
  expect tab.is_visible("Your marks are over the allowance of lines. Trim them before you hand in.")
  expect allowance(tab) == "You're 2 lines over your allowance of 6."
  tab.click("Edit mark A")
  tab.type("Explanation", "Reworded.")
  tab.click("Save mark")
  expect tab.texts(css(".mark .note"))[0] == "Reworded." and tab.is_disabled("Hand in my review")
  tab.click("Remove mark D")
  hand_in(tab)
  expect tab.texts(css("h1")) == ["You caught 1 of 2"]
}

test "the first screen and the answer key explain the allowance" {
  expect open_tab("/").has_text(css(".rules"), "half the program's lines, or three for each fault")
  expect open_as_instructor(gradebook, "answers").has_text(css("main"), "an allowance of 17 lines")
}
