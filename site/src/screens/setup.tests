import test_tabs { BrowserTab, css, open_tab }
import ./readings { pins }
import ./round_trip { get_handout }
import ./steps {
  add_mark, choose, gradebook, guest_list, hand_in, open_as_instructor, select, start_turn,
}

with test_tabs

// The program has eight lines, so a mark may cover two. Its fault is at line 3.
fn plant() -> BrowserTab {
  tab = open_tab("/")
  tab.click("Plant your own")
  tab.type("Title", "Letters")
  tab.type("Code", "a\nb\nc\nd\ne\nf\ng\nh\n\n")
  tab.click("Next: mark the faults")
  tab.click("Line 3")
  tab.type("Title", "The third letter")
  tab.click("Wrong value")
  tab.click("Save fault")
  tab
}

test "a new exercise needs a title and some code" {
  tab = open_tab("/?setup=yes")
  tab.click("Next: mark the faults")
  expect tab.is_visible("Give the exercise a title.")
  tab.type("Title", "Letters")
  tab.type("Code", " \n ")
  tab.click("Next: mark the faults")
  expect tab.is_visible("Paste in some code.")
  tab.click("Cancel")
  tab.click("Leave")
  expect tab.count(css(".exercises li")) == 3
}

test "a new exercise can be reviewed, and a short program makes for a tighter limit" {
  tab = plant()
  expect tab.is_visible("8 lines")
  for (student, last, heading) in [
    ("Ada", 4, "You caught 1 of 1"), ("Bo", 5, "You caught 0 of 1"),
  ] {
    tab.click("Review")
    start_turn(tab, student)
    add_mark(tab, 3, last, "Wrong value")
    hand_in(tab)
    expect tab.texts(css("h1")) == [heading]
    tab.click("Next student")
  }
}

test "a fault follows its line when the code is edited" {
  tab = plant()
  tab.click("Edit the program")
  tab.type("Code", "new\nnew\na\nb\nC\nd")
  tab.click("Save")
  expect pins(tab, "Key") == ["1 at 5 / span 1"]
}

test "once a student has started, the title can change but the code can't" {
  tab = open_as_instructor(gradebook, "answers")
  tab.click("Edit the program")
  expect tab.count(css("textarea[aria-label=Code]")) == 0
  tab.type("Title", "Quiz scores")
  tab.click("Save")
  expect tab.title() == "Answer key · Quiz scores"
}

test "an edit of the code is refused if a student starts meanwhile" {
  instructor = plant()
  instructor.click("Edit the program")
  expect instructor.count(css("textarea[aria-label=Code]")) == 1
  instructor.type("Code", "a")
  start_turn(open_tab("/?exercise=4"), "Ada")
  instructor.click("Save")
  expect instructor.is_visible("The code can't change once a student has started on it.")
}

test "a student is warned of a short program's own limit" {
  tab = plant()
  tab.click("Review")
  start_turn(tab, "Ada")
  select(tab, 3, 5)
  expect tab.is_visible("That's 3 lines. A mark on more than 2 earns nothing.")
}

test "a new title doesn't undo another tab's edit of the code, and isn't thrown away" {
  set_time_limit(120s)
  first = plant()
  first.click("Edit the program")
  second = open_as_instructor("/?exercise=4", "answers")
  second.click("Edit the program")
  second.type("Code", "new\na\nb\nc")
  second.click("Save")
  first.type("Title", "Capitals")
  first.click("Save")
  expect second.is_visible("4 lines") and pins(second, "Key") == ["1 at 4 / span 1"]
  expect first.is_visible("That has just been changed or removed in another tab.")
  expect first.value("Title") == "Capitals"
}

// Types an edit of the guest list's code, presses Save, and returns what was typed.
fn edit_guest_list(tab: BrowserTab, from: Str, to: Str) -> Text {
  tab.click("Edit the program")
  code = tab.value("Code").replace(from, to)
  tab.type("Code", code)
  tab.click("Save")
  code
}

// The titles that the question quotes.
fn asked_about(tab: BrowserTab) -> List<Text> {
  question = tab.texts(css("dialog")).join("")
  question.split_text("“").list()[1..].map(rest => "{rest.cut_text("”").0}")
}

test "deleting a fault's only line asks first, and No keeps the typing" {
  set_time_limit(120s)
  tab = open_as_instructor(guest_list, "answers")
  code = edit_guest_list(tab, "    printf(name);\n", "")
  expect asked_about(tab) == ["A name is used as a format"]
  tab.click("Keep editing")
  expect tab.value("Code") == code and open_tab(guest_list).is_visible("35 lines")
  tab.click("Save")
  tab.click("Save anyway")
  expect tab.is_visible("34 lines") and pins(tab, "Key").has("4 at 26 / span 1")
}

test "a comment at the top of the code asks nothing" {
  set_time_limit(120s)
  tab = open_as_instructor(guest_list, "answers")
  _ = edit_guest_list(tab, "#include <stdio.h>", "// Guests\n#include <stdio.h>")
  expect tab.count(css("dialog")) == 0 and pins(tab, "Key").has("4 at 27 / span 1")
}

test "the question names each fault and decoy concerned, and a yes covers no other" {
  set_time_limit(120s)
  tab = open_as_instructor(guest_list, "answers")
  tab.click("Edit the program")
  lines = tab.value("Code").lines().map(line => "{line}")
  tab.type("Code", (lines[..8] + lines[9..12] + lines[14..]).join("\n"))
  tab.click("Save")
  expect asked_about(tab) == ["There's no room for the terminator", "*g before g has a value"]
  expect tab.has_text(css("dialog"), "the decoy “*g")

  other = open_as_instructor(guest_list, "answers")
  other.click("Line 14")
  other.type("Title", "Added meanwhile")
  other.click("Wrong value")
  other.click("Save fault")
  tab.click("Save anyway")
  expect tab.is_visible("That has just been changed or removed in another tab.")
  tab.click("Save")
  expect asked_about(tab)[1] == "Added meanwhile" and other.is_visible("35 lines")
}

const handout_question = "Save, though you've handed out this code?"

fn open_handed_out() -> BrowserTab {
  _ = get_handout(open_tab("/"), exercise: "The guest list")
  open_as_instructor(guest_list, "answers")
}

test "once it's handed out, each change to the code asks first, and a new title doesn't" {
  set_time_limit(120s)
  tab = open_handed_out()
  tab.click("Edit the program")
  tab.type("Title", "Guests")
  tab.click("Save")
  expect tab.title() == "Answer key · Guests"
  for lines in [35, 36] {
    code = edit_guest_list(tab, "#include <stdio.h>", "// Guests\n#include <stdio.h>")
    expect tab.is_visible(handout_question)
    tab.click("Keep editing")
    expect tab.value("Code") == code and open_tab(guest_list).is_visible("{lines} lines")
    tab.click("Save")
    tab.click("Save anyway")
    expect tab.is_visible("{lines + 1} lines")
  }
}

test "an edit that needs both warnings gets them in one question" {
  set_time_limit(120s)
  tab = open_handed_out()
  _ = edit_guest_list(tab, "    printf(name);\n", "")
  expect tab.is_visible(
    "Save, though you've handed out this code, and the key can't follow this edit?"
  )
  expect asked_about(tab) == ["A name is used as a format"]
  expect tab.has_text(css("dialog"), "the fault “A name")
  tab.click("Save anyway")
  expect tab.count(css("dialog")) == 0 and tab.is_visible("34 lines")
}

test "a copy for a new class hasn't been handed out" {
  set_time_limit(120s)
  tab = open_handed_out()
  tab.visit("/")
  choose(tab, "The guest list", "Copy for a new class")
  tab.visit("/?exercise=4&screen=answers")
  _ = edit_guest_list(tab, "#include <stdio.h>", "// Guests\n#include <stdio.h>")
  expect tab.is_visible("36 lines")
}

test "a yes about the key doesn't cover a handout that another tab downloads meanwhile" {
  set_time_limit(120s)
  tab = open_as_instructor(guest_list, "answers")
  _ = edit_guest_list(tab, "    printf(name);\n", "")
  other = open_handed_out()
  tab.click("Save anyway")
  expect other.is_visible("35 lines")
  tab.click("Save")
  expect tab.has_text(css("dialog"), "reviews of the old code can't be collected")
  expect asked_about(tab) == ["A name is used as a format"]
  tab.click("Save anyway")
  expect other.is_visible("34 lines")
}
