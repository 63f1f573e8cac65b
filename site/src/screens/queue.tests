import test_tabs { BrowserTab, css, open_tab }
import ./readings { pins, scores }
import ./steps {
  add_mark, gradebook, guest_list, hand_in, judge, open_as_instructor, read_results, start_turn,
}

with test_tabs

fn findings(tab: BrowserTab) -> List<Text> { tab.texts(css(".finding h3")) }

test "unexpected marks are grouped by their lines, with the most popular first" {
  tab = open_as_instructor(gradebook, "queue")
  expect findings(tab) == ["At line 15", "At line 9", "At line 19"]
  expect tab.texts(css("[data-line='15'] strong")) == ["Chen", "Amara", "Emeka"]
  expect pins(tab, "New") == ["×3 at 15 / span 1", "×1 at 9 / span 1", "×1 at 19 / span 1"]
  expect tab.texts(css(".queue-count")) == ["3"]
}

test "accepting a fault credits everyone who marked it, and whoever marks it later" {
  tab = open_as_instructor(gradebook, "queue")
  judge(tab, 15, "Accept as a new fault")
  expect tab.is_visible("This credits Amara, Chen and Emeka.") and tab.is_focused("Title")
  tab.click("Save fault")
  expect tab.is_visible("Credited Amara, Chen and Emeka.")
  expect findings(tab) == ["At line 9", "At line 19"]
  expect scores(tab) == ["Amara 5", "Chen 4", "Emeka 4", "Goran 3", "Freya 2", "Bruno 2", "Dalia 1"]
  tab.click("Review")
  start_turn(tab, "Ada")
  add_mark(tab, 15, 15, "Error handling")
  hand_in(tab)
  expect tab.texts(css("h1")) == ["You caught 1 of 6"]
}

test "a student's results follow the instructor's judgment in another tab" {
  student = open_tab(guest_list)
  start_turn(student, "Ada")
  add_mark(student, 25, 25, "Error handling")
  instructor = open_as_instructor(guest_list, "queue")
  expect instructor.is_visible("Nothing to judge")
  hand_in(student)
  judge(instructor, 25, "Accept as a new fault")
  instructor.click("Save fault")
  expect student.texts(css("h1")) == ["You caught 1 of 6"]
}

test "a mark in the right place under another name can count as the known fault" {
  tab = open_as_instructor(gradebook, "queue")
  tab.click("Count as fault 4")
  tab.click("Save fault")
  read_results(tab, "Freya")
  expect tab.texts(css("h1")) == ["Freya caught 3 of 5"]
}

test "a finding can be a known decoy, or a new one" {
  tab = open_as_instructor(gradebook, "queue")
  judge(tab, 9, "Same as")
  tab.click("Decoy d2: Counting from 1")
  tab.click("Save decoy")
  judge(tab, 15, "Accept as a new fault")
  tab.click("Decoy")
  expect tab.count(css(".effect")) == 0
  tab.click("Save decoy")
  tab.click("Class")
  expect tab.texts(css(".decoy-tally .outcome")) == [1, 4, 3].map(n => "Fooled {n} of 7")
}

test "lines can be selected only while a finding's form is open, and Cancel forgets them" {
  tab = open_as_instructor(gradebook, "queue")
  expect tab.count(css(".picker")) == 0
  judge(tab, 15, "Accept as a new fault")
  tab.click("Add a place")
  expect tab.is_visible("Select it in the code…") and tab.count(css(".picker")) == 1
  tab.click("Line 2")
  expect tab.texts(css(".place")) == ["line 15", "line 2"]
  tab.click("Cancel")
  expect tab.count(css("dialog")) == 0 and tab.texts(css("h1")) == ["3 findings to judge"]
  expect tab.count(css(".picker")) == 0
  judge(tab, 15, "Accept as a new fault")
  expect tab.texts(css(".place")) == ["line 15"]
}

test "a dismissal reaches the student with its reply, and can be reopened" {
  tab = open_as_instructor(gradebook, "queue")
  judge(tab, 9, "Dismiss")
  tab.type("Your reply, if you have one", "Half marks are allowed.")
  tab.click("Dismiss 1 mark")
  expect findings(tab) == ["At line 15", "At line 19"]
  read_results(tab, "Freya")
  expect tab.texts(css(".verdict-reason"))[0] == "The instructor says: Half marks are allowed."
  tab.click("Queue")
  tab.click("Reopen Freya's mark on line 9")
  expect findings(tab).size == 3 and not tab.is_visible("Dismissed")
}

test "one mark can be dismissed from a finding, and a change of mind leaves the queue alone" {
  tab = open_as_instructor(gradebook, "queue")
  judge(tab, 15, "Dismiss")
  tab.click("Cancel")
  tab.click("Dismiss only Emeka's mark")
  tab.click("Dismiss 1 mark")
  judge(tab, 15, "Accept as a new fault")
  expect tab.is_visible("This credits Amara and Chen.")
  tab.click("Cancel")
  expect tab.texts(css(".finding .outcome")) == ["2 marks", "1 mark", "1 mark"]
}

test "a dismissal does nothing at all if another tab has answered one of its marks" {
  first = open_as_instructor(gradebook, "queue")
  second = open_as_instructor(gradebook, "queue")
  judge(first, 15, "Dismiss")
  second.click("Dismiss only Emeka's mark")
  second.click("Dismiss 1 mark")
  first.click("Dismiss 3 marks")
  expect first.is_visible("That has just been changed or removed in another tab.")
  expect first.texts(css(".dismissed strong")) == ["Emeka"]
  first.reload()
  expect first.texts(css("[data-line='15'] strong")) == ["Chen", "Amara"]
}

test "a finding that's accepted in two tabs at once pays once" {
  first = open_as_instructor(gradebook, "queue")
  second = open_as_instructor(gradebook, "queue")
  judge(first, 15, "Accept as a new fault")
  judge(second, 15, "Accept as a new fault")
  first.click("Save fault")
  expect second.count(css(".effect")) == 0
  second.click("Save fault")
  expect second.is_visible("That has just been changed or removed in another tab.")
  expect second.value("Title") == "Missing check at line 15"
  expect scores(first)[..3] == ["Amara 5", "Chen 4", "Emeka 4"]
}

test "a dismissed mark is credited when a classmate's finding is accepted, and is dismissed no more" {
  tab = open_as_instructor(gradebook, "queue")
  tab.click("Dismiss only Amara's mark")
  tab.click("Dismiss 1 mark")
  expect tab.texts(css(".dismissed strong")) == ["Amara"]
  judge(tab, 15, "Accept as a new fault")
  tab.type("Explanation", "It divides by zero.")
  tab.click("Save fault")
  expect tab.count(css(".dismissed")) == 0
  read_results(tab, "Amara")
  expect tab.texts(css("h1")) == ["Amara caught 5 of 6"]
  expect tab.texts(css(".pair > .note")).last() == "It divides by zero."
}

test "a student with two marks in a finding isn't paid twice when two tabs accept it" {
  student = open_tab(gradebook)
  start_turn(student, "Ada")
  for kind in ["Missing check", "Error handling"] { add_mark(student, 15, 15, kind) }
  hand_in(student)
  tabs = [open_as_instructor(gradebook, "queue"), open_as_instructor(gradebook, "queue")]
  for tab in tabs { judge(tab, 15, "Accept as a new fault") }
  for tab in tabs { tab.click("Save fault") }
  expect student.texts(css("h1")) == ["You caught 1 of 6"]
}

test "a reply isn't thrown away when its dismissal is refused" {
  first = open_as_instructor(gradebook, "queue")
  second = open_as_instructor(gradebook, "queue")
  judge(first, 15, "Dismiss")
  first.type("Your reply, if you have one", "Everyone takes two quizzes.")
  second.click("Dismiss only Emeka's mark")
  second.click("Dismiss 1 mark")
  first.click("Dismiss 3 marks")
  expect first.value("Your reply, if you have one") == "Everyone takes two quizzes."
}

test "Escape closes a dismissal, and asks first if there's a reply" {
  tab = open_as_instructor(gradebook, "queue")
  for reply in ["", "No."] {
    judge(tab, 9, "Dismiss")
    tab.type("Your reply, if you have one", reply)
    expect tab.is_visible("Not a fault")
    tab.press("escape")
    if not reply.is_empty() { tab.click("Throw it away") }
    expect not tab.is_visible("Not a fault") and findings(tab).size == 3
  }
}
