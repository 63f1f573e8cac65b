import test_tabs { css, open_tab }
import ./readings { heat, tinted }
import ./steps { add_mark, gradebook, guest_list, hand_in, open_as_instructor, start_turn }

with test_tabs

test "the faults that most people walked past come first" {
  tab = open_as_instructor(gradebook, "class")
  expect tab.has_text(css(".summary"), "7 handed in, and caught 2.6 of 5 on average.")
  expect tab.texts(css(".fault-tally .tag")) == ["1", "3", "5", "4", "2"]
  expect tab.texts(css(".fault-tally h3"))[1] == "The best score is dropped"
  expect tab.texts(css(".fault-tally .outcome")) == [6, 5, 3, 2, 1].map(n => "{n} of 7 walked past")
  expect tab.texts(css(".caught-by"))[..3]
    == ["Caught by Amara.", "Caught by Amara and Emeka.", "Caught by Chen, Dalia, Freya and Goran."]
  expect tab.count(css(".fault-tally:nth-child(2) .bar span")) == 7
  expect tab.count(css(".fault-tally:nth-child(2) .bar .tone-missed")) == 5
  expect tab.texts(css(".fault-tally .tag.tone-missed")) == ["1", "3"]
  expect tab.texts(css(".decoy-tally .outcome")) == ["Fooled 1 of 7", "Fooled 3 of 7"]
}

test "the listing shows how many marked each line, and which faults most people missed" {
  tab = open_as_instructor(gradebook, "class")
  expect [7, 12, 14, 26].map(line => heat(tab, line))
    == ["5 at 71%", " at 0%", "3 at 42%", "4 at 57%"]
  expect tinted(tab, "missed") == [6, 14] and tinted(tab, "found") == [7, 19, 26, 27]
}

test "on a narrow window, each card repeats its own lines" {
  set_time_limit(120s)
  tab = open_as_instructor(gradebook, "class")
  tab.resize(390, 800)
  expect tab.has_text(css(".fault-tally:nth-child(2) .excerpt"), "kept = sorted(scores)[:-1]")
  tab.click("Queue")
  expect tab.has_text(css("[data-line='15'] .excerpt"), "return sum(kept) / len(kept)")
  tab.click("Scores")
  tab.click("Amara")
  expect tab.has_text(css(".pair:nth-of-type(4) .excerpt"), "if mean > cutoff:")
}

test "a line shows all that was said about it" {
  tab = open_as_instructor(gradebook, "class")
  tab.click("Line 14")
  expect tab.texts(css(".quote strong")) == ["Amara", "Chen", "Dalia", "Emeka"]
  expect tab.texts(css(".quote .outcome"))
    == ["Caught fault 3", "Waiting", "Too wide", "Caught fault 3"]
  tab.click("Line 2")
  expect tab.is_visible("Nobody marked this.")
}

test "a class that hasn't started has nothing to show" {
  tab = open_as_instructor(guest_list, "class")
  expect tab.is_visible("Nobody has handed in yet.") and tab.count(css(".fault-tally")) == 0
}

test "a student sees the class only from handing in until the next turn" {
  tab = open_tab(gradebook)
  start_turn(tab, "Ada")
  add_mark(tab, 6, 6, "Shared state")
  tab.click("Class")
  expect tab.is_visible("The answers are behind here")
  tab.click("Go to my review")
  hand_in(tab)
  tab.click("See how the class did")
  expect tab.texts(css(".caught-by"))[0] == "Caught by Amara and Ada."
  tab.click("Review")
  tab.click("Next student")
  tab.back()
  expect tab.is_visible("The answers are behind here")
}

test "once the instructor hides the answers, Back doesn't bring them out again" {
  tab = open_as_instructor(gradebook, "class")
  tab.click("Hide answers")
  tab.back()
  expect tab.is_visible("The answers are behind here")
}

test "a fault that half of the class caught isn't shown as mostly missed" {
  tab = open_tab(guest_list)
  start_turn(tab, "Ada")
  add_mark(tab, 26, 26, "Security hole")
  hand_in(tab)
  tab.click("Next student")
  start_turn(tab, "Bo")
  hand_in(tab)
  tab.click("Class")
  expect tab.texts(css(".fault-tally .tag.tone-missed")) == ["1", "2", "3", "5"]
  expect tab.texts(css(".fault-tally .tag.tone-found")) == ["4"]
}
