import test_tabs { css, open_tab }
import ./readings { facts, titles }
import ./steps { choose, guest_list, hand_in, open_file, start_turn }

with test_tabs

test "a review counts on its exercise's card only once it's handed in" {
  tab = open_tab(guest_list)
  expect tab.texts(css(".eyebrow")) == ["5 faults to find"]
  start_turn(tab, "Ada")
  tab.click("Find the Planted Bugs")
  expect facts(tab)[2] == "5 faults · 0 handed in"
  tab.click("The guest list")
  start_turn(tab, "Ada")
  tab.click("That's me")
  hand_in(tab)
  tab.click("Find the Planted Bugs")
  expect facts(tab)[2] == "5 faults · 1 handed in"
}

test "a copy for a new class has the key and none of the reviews" {
  tab = open_tab("/")
  choose(tab, "The checkout", "Copy for a new class")
  expect titles(tab)[3] == "The checkout (new class)"
  expect facts(tab)[1] == "6 faults · 3 handed in" and facts(tab)[3] == "6 faults · 0 handed in"
}

test "a downloaded exercise opens in another browser, and a damaged one is refused" {
  first = open_tab("/")
  choose(first, "The gradebook", "Download, with its answers")
  text = first.downloads()[0].text()
  second = open_tab("/", browser: "laptop")
  for damaged in ["", "[]", text.replace("Bruno", "amara")] { open_file(second, damaged) }
  expect second.has_text(css(".toasts"), "That file isn't an exercise from this page")
  open_file(second, text)
  expect facts(second)[3..] == ["5 faults · 7 handed in"]
}

test "deleted exercises stay deleted, and the samples can be brought back" {
  tab = open_tab("/")
  choose(tab, "The gradebook", "Delete…")
  tab.click("Cancel")
  for title in ["The gradebook", "The checkout", "The guest list"] {
    choose(tab, title, "Delete…")
    tab.click("Delete")
  }

  tab.reload()
  expect facts(tab).is_empty()
  tab.click("Add the samples")
  expect facts(tab).size == 3
}

test "deleting an exercise leaves those before and after it" {
  tab = open_tab("/")
  choose(tab, "The checkout", "Delete…")
  tab.click("Delete")
  expect titles(tab) == ["The gradebook", "The guest list"]
}
