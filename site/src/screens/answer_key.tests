import test_tabs { BrowserTab, css, open_tab }
import ./readings { pins, scores }
import ./steps {
  add_mark, click_each, gradebook, guest_list, hand_in, open_as_instructor, select, start_turn,
}

with test_tabs

fn effects(tab: BrowserTab) -> List<Text> { tab.texts(css(".effect")) }

test "a student who has handed in still isn't shown the key's editor" {
  tab = open_tab(guest_list)
  start_turn(tab, "Ada")
  hand_in(tab)
  tab.click("Answer key")
  expect tab.is_visible("This screen is for the instructor.")
}

test "a decoy needs a title and a type, and can have several places" {
  tab = open_as_instructor(guest_list, "answers")
  select(tab, 18, 19)
  tab.click("Decoy")
  tab.click("Save decoy")
  expect tab.is_visible("Give it a title.")
  tab.type("Title", "A loop with no start")
  tab.click("Save decoy")
  expect tab.is_visible("Choose at least one type.")
  click_each(tab, ["Off by one", "Missing check", "Wrong logic", "Off by one"])
  for line in [2, 31] {
    tab.click("Add a place")
    tab.click("Line {line}")
  }

  tab.click("Remove line 2")
  tab.click("Add a place")
  tab.click("Save decoy")
  expect tab.texts(css("[data-role=decoy] .entry-facts"))[1]
    == "Missing check / Wrong logic, at lines 18–19 or line 31"
  expect pins(tab, "Key").has("d2 at 31 / span 1")
}

test "changing a fault says who gains and loses, and then regrades them" {
  tab = open_as_instructor(gradebook, "answers")
  tab.click("Edit fault 4")
  expect effects(tab).is_empty()
  tab.click("Wrong logic")
  expect effects(tab) == ["This credits Freya."]
  tab.click("Line 18")
  expect effects(tab) == ["This takes a point from Amara, Bruno and Chen."]
  tab.click("Save fault")
  expect scores(tab) == ["Amara 3", "Emeka 3", "Goran 3", "Chen 2", "Freya 2", "Bruno 1", "Dalia 1"]
}

test "a new fault doesn't pay a mark that already earns one" {
  tab = open_as_instructor(gradebook, "answers")
  tab.click("Line 4")
  tab.click("Off by one")
  expect effects(tab) == ["This credits Emeka."]
  tab.click("Line 20")
  expect effects(tab) == ["Chen marked it too, but with a mark that already earns another fault."]
}

test "canceling an edit changes nothing, and deleting a fault takes back its credit" {
  tab = open_as_instructor(gradebook, "answers")
  tab.click("Edit fault 1")
  tab.type("Title", "Something else")
  expect tab.is_disabled("Edit fault 2")
  tab.click("Cancel")
  tab.click("Delete fault 1")
  expect tab.is_visible("Delete “Every call shares one dictionary”?")
  tab.click("Delete")
  expect tab.count(css("[data-role=fault] article")) == 4
  expect scores(tab)[0] == "Amara 3"
}

test "an edit is refused if another tab has deleted the fault, and isn't thrown away" {
  first = open_as_instructor(gradebook, "answers")
  second = open_as_instructor(gradebook, "answers")
  first.click("Edit fault 1")
  second.click("Delete fault 1")
  second.click("Delete")
  first.click("Save fault")
  expect first.is_visible("That has just been changed or removed in another tab.")
  expect first.texts(css("[data-role=fault] h3"))[0] == "The file is never closed"
  expect first.value("Title") == "Every call shares one dictionary"
}

test "a decoy can be rewritten and deleted, which leaves the faults and the scores alone" {
  tab = open_as_instructor(gradebook, "answers")
  faults = tab.texts(css("[data-role=fault] h3"))
  tab.click("Edit decoy d2")
  tab.type("Title", "Renamed")
  tab.click("Save decoy")
  tab.click("Delete decoy d1")
  tab.click("Delete")
  expect tab.texts(css("[data-role=decoy] h3")) == ["Renamed"]
  expect tab.texts(css("[data-role=fault] h3")) == faults
  expect scores(tab).map(row => row.cut(' ').1 else "").join("") == "4333221"
}

test "the instructor is told if a change takes a fault from a student who keeps their score" {
  student = open_tab(gradebook)
  start_turn(student, "Ada")
  add_mark(student, 29, 31, "Error handling")
  hand_in(student)
  tab = open_as_instructor(gradebook, "answers")
  tab.click("Line 31")
  tab.type("Title", "Printing can fail")
  tab.click("Error handling")
  tab.click("Save fault")
  tab.click("Edit fault 5")
  tab.click("Add a place")
  tab.click("Line 29")
  expect effects(tab) == ["This changes which faults Ada caught, but not how many."]
}
