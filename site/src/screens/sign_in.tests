import test_tabs { BrowserTab, css, open_tab }
import ./readings { marks, scores }
import ./saves { replace_in_save }
import ./steps { add_mark, gradebook, guest_list, hand_in, start_turn }

with test_tabs

// An earlier version saved a name with whatever spaces were inside it.
fn leave_old_review(tab: BrowserTab, student: Str, line: Int) {
  start_turn(tab, "Stand-in")
  add_mark(tab, line, line, "Wrong logic")
  tab.click("Finish later")
  replace_in_save(tab, "Stand-in", student)
}

test "a review that was saved under a no-break space can be resumed" {
  tab = open_tab(guest_list)
  leave_old_review(tab, "Ada\u{a0}King", 3)
  start_turn(tab, "Ada\u{a0}King")
  tab.click("That's me")
  expect marks(tab) == ["Wrong logic, line 3"]
}

test "a name finds its review, whichever space it was saved with and whichever is typed" {
  set_time_limit(120s)
  tab = open_tab(guest_list)
  leave_old_review(tab, "Ada{each(" ", "\u{a0}", " \u{2003}", "\u{3000}")}King", 3)
  for space in [" ", "\u{a0}", "\u{202f} ", "\u{3000}"] {
    start_turn(tab, "ada{space}king")
    tab.click("That's me")
    expect marks(tab) == ["Wrong logic, line 3"]
    tab.click("Finish later")
  }

  start_turn(tab, "AdaKing")
  expect tab.is_visible("You haven't marked anything yet.")
}

test "two old reviews whose names differ only by a space can each be resumed" {
  tab = open_tab(guest_list)
  reviews = [("Ada\u{a0}King", 3), ("Ada King", 5)]
  for (student, line) in reviews { leave_old_review(tab, student, line) }
  for (student, line) in reviews {
    start_turn(tab, student)
    tab.click("That's me")
    expect marks(tab) == ["Wrong logic, line {line}"]
    tab.click("Finish later")
  }
}

test "a curly apostrophe doesn't make a new student, but leaving it out does" {
  tab = open_tab(guest_list)
  start_turn(tab, "O'Brien")
  hand_in(tab)
  tab.click("Next student")
  start_turn(tab, "o’brien")
  expect tab.is_visible("O'Brien has already handed in")
  tab.click("Go back")
  start_turn(tab, "OBrien")
  expect tab.is_visible("You haven't marked anything yet.")
}

test "nor does a zero-width space" {
  tab = open_tab(gradebook)
  start_turn(tab, "Chen\u{200b}")
  expect tab.is_visible("Chen has already handed in")
}

test "an old save with both spellings has both scores, and each leads to its own review" {
  tab = open_tab(guest_list)
  for (student, line) in [("O'Brien", 20), ("Stand-in", 3)] {
    start_turn(tab, student)
    add_mark(tab, line, line, "Wrong logic")
    hand_in(tab)
    tab.click("Next student")
  }

  replace_in_save(tab, "Stand-in", "O’Brien")
  for (student, score) in [("O'Brien", 1), ("O’Brien", 0)] {
    tab.visit(guest_list)
    start_turn(tab, student)
    tab.click("That's me")
    tab.reload()
    expect tab.texts(css("h1")) == ["You caught {score} of 5"]
    expect scores(tab) == ["O'Brien 1", "O’Brien 0"]
    tab.click("Review")
    tab.click("Next student")
  }
}
