import test_tabs { BrowserTab, css, open_tab }
import ./readings { figures }
import ./round_trip { collect, get_review, outcomes, own_turn }
import ./saves { current_save, saved_text }
import ./steps {
  add_mark, begin_ruling, checkout, choose, click_each, gradebook, hand_in, judge, last_download,
  open_as_instructor, open_file, read_results, start_turn, stop_counting,
}

with test_tabs

const reply = "Say what goes wrong."
const reply_field = "Your reply, if you have one"

fn results_of(student: Str, exercise: Str = gradebook) -> BrowserTab {
  tab = open_as_instructor(exercise, "scores")
  tab.click(student)
  tab
}

// Bruno's mark on line 19 isn't counted.
fn after_ruling() -> BrowserTab {
  tab = results_of("Bruno")
  stop_counting(tab, 4, reply: reply)
  tab
}

fn get_csv(tab: BrowserTab) -> Text {
  tab.click("Scores")
  tab.click("Download as CSV")
  last_download(tab).text()
}

fn delete_fault(tab: BrowserTab, number: Int) {
  click_each(tab, ["Answer key", "Delete fault {number}", "Delete"])
}

fn has_buttons(tab: BrowserTab) -> Bool {
  tab.has_text(css("main"), "Don't count this mark") or tab.has_text(css("main"), "Count it again")
}

test "a mark that isn't counted is a false alarm on Scores, in the CSV and on Class" {
  set_time_limit(120s)
  tab = after_ruling()
  expect tab.texts(css("h1")) == ["Bruno caught 1 of 5"] and tab.count(css("dialog")) == 0
  expect tab.texts(css(".pair .mark-buttons button")) == ["Don't count this mark"]
  expect tab.texts(css(".other-mark .mark-buttons button")) == ["Count it again"]
  expect figures(tab, "Bruno") == ["1", "2", "0"]
  expect get_csv(tab).lines().has("Bruno,1,2,0,0,1,0,0,0")
  tab.click("Class")
  at = tab.texts(css(".fault-tally h3")).find("Exactly 90 earns a B") else panic("it's missing")
  expect tab.texts(css(".fault-tally .outcome"))[at] == "3 of 7 walked past"
  expect tab.has_text(css(".summary"), "caught 2.4 of 5 on average")
  tab.click("Line 19")
  expect tab.texts(css(".quote strong"))[1] == "Bruno"
  expect tab.texts(css(".quote .outcome"))[..2] == ["Caught fault 4", "Not counted"]
  tab.click("Queue")
  expect tab.count(css(".finding")) == 3 and tab.count(css(".dismissed")) == 0
}

test "cancelling changes nothing" {
  tab = results_of("Bruno")
  saved = current_save(tab)
  begin_ruling(tab, 4)
  expect tab.texts(css("dialog .note")) == ["Should be >=."]
  tab.type(reply_field, reply)
  tab.click("Cancel")
  expect tab.count(css("dialog")) == 0 and current_save(tab) == saved
  expect figures(tab, "Bruno") == ["2", "1", "0"]
}

fn expect_brunos_view(tab: BrowserTab) {
  start_turn(tab, "Bruno")
  tab.click("That's me")
  expect tab.texts(css("h1")) == ["You caught 1 of 5"] and not has_buttons(tab)
  expect tab.texts(css(".other-mark .outcome")) == ["Not counted", "A decoy"]
  expect tab.texts(css(".verdict-reason"))[0] == "The instructor says: {reply}"
  expect tab.texts(css(".near-miss")) == ["Mark B is here, but the instructor doesn't count it."]
  for student in ["Amara", "Bruno"] {
    read_results(tab, student)
    expect tab.has_text(css("h1"), student) and not has_buttons(tab)
  }
}

test "the student sees the ruling after a reload and in a backup, until it's taken back" {
  set_time_limit(120s)
  instructor = open_as_instructor(gradebook, "scores")
  before = get_csv(instructor)
  tab = after_ruling()
  tab.reload()
  tab.click("Review")
  expect_brunos_view(tab)

  tab.visit("/")
  choose(tab, "The gradebook", "Download, with its answers")
  phone = open_tab("/", browser: "phone")
  open_file(phone, last_download(tab).text())
  phone.click(css("#exercise-4 h3 a"))
  expect_brunos_view(phone)

  instructor.click("Bruno")
  instructor.click("Count it again")
  expect get_csv(instructor) == before
  expect not saved_text(instructor).contains(reply)
}

test "a repeat takes over the fault, and can be ruled on too" {
  tab = results_of("Emeka")
  stop_counting(tab, 4)
  expect tab.texts(css(".matched small")).last() == "Off by one, line 19"
  expect tab.texts(css(".verdict-reason"))[0]
    == "The instructor looked, and doesn't count this mark."
  expect figures(tab, "Emeka") == ["3", "1", "1"]
  tab.click("Emeka")
  stop_counting(tab, 4)
  expect figures(tab, "Emeka") == ["2", "2", "1"]
}

test "a mark that fits two faults earns neither" {
  kim = open_tab(checkout)
  start_turn(kim, "Kim")
  add_mark(kim, 34, 34, "Missing check", note: "no idea")
  hand_in(kim)
  tab = results_of("Kim", exercise: checkout)
  stop_counting(tab, 5)
  expect kim.texts(css("h1")) == ["You caught 0 of 6"] and figures(tab, "Kim") == ["0", "1", "0"]
}

test "a lost fault's card names the ruling, ahead of any other near miss" {
  kim = open_tab(checkout)
  start_turn(kim, "Kim")
  add_mark(kim, 21, 21, "Wrong value")
  add_mark(kim, 21, 21, "Security hole")
  hand_in(kim)
  stop_counting(results_of("Kim", exercise: checkout), 3)
  expect kim.texts(css(".near-miss")) == ["Mark B is here, but the instructor doesn't count it."]
}

test "a fault whose mark has moved up to an earlier one says so" {
  kim = open_tab(checkout)
  start_turn(kim, "Kim")
  for line in [30, 34] { add_mark(kim, line, line, "Missing check") }
  hand_in(kim)
  expect kim.texts(css(".matched .tag")) == ["A", "B"]
  stop_counting(results_of("Kim", exercise: checkout), 5)
  expect kim.texts(css(".pair .outcome"))[4..] == ["Caught", "Walked past"]
  expect kim.texts(css(".near-miss"))
    == ["Mark B is here, but it's needed for fault 5 now that another mark isn't counted."]
}

test "a ruling lasts when faults are edited and deleted" {
  set_time_limit(120s)
  tab = after_ruling()
  click_each(tab, ["Answer key", "Edit fault 4"])
  tab.type("Title", "The cutoffs are left out")
  expect tab.count(css(".effect")) == 0
  tab.click("Save fault")
  delete_fault(tab, 1)
  expect figures(tab, "Bruno") == ["1", "2", "0"]
  tab.click("Bruno")
  expect tab.texts(css("h1")) == ["Bruno caught 1 of 4"]
  delete_fault(tab, 3)
  tab.click("Queue")
  queued = tab.texts(css("[data-line='19'] strong"))
  expect queued.has("Amara") and not queued.has("Bruno")
  expect figures(tab, "Bruno") == ["1", "2", "0"]
  tab.click("Bruno")
  expect tab.texts(css("h1")) == ["Bruno caught 1 of 3"]
}

test "a ruling stays if the file is already here, and goes if the review is replaced" {
  set_time_limit(120s)
  zed = own_turn("Zed")
  add_mark(zed, 7, 7, "Resource leak")
  add_mark(zed, 18, 19, "Off by one")
  tab = open_as_instructor(gradebook, "scores")
  collect(tab, [get_review(zed)])
  tab.click("Zed")
  stop_counting(tab, 2, reply: reply)
  expect figures(tab, "Zed") == ["1", "1", "0"]
  collect(tab, [get_review(zed)])
  expect outcomes(tab) == ["Already here"] and figures(tab, "Zed") == ["1", "1", "0"]

  zed.click("Edit mark A")
  zed.type("Explanation", "It's never closed.")
  zed.click("Save mark")
  collect(tab, [get_review(zed)])
  tab.click("Compare and choose for 1.json")
  expect tab.texts(css(".sides small")) == ["Not counted. {reply}"]
  click_each(tab, ["Replace it with the file…", "Replace"])
  expect figures(tab, "Zed") == ["2", "0", "0"]
}

type Meanwhile = fault_deleted | ruled_on | review_deleted

test "a ruling is refused with the reason, and keeps its reply, if another tab got there first" {
  set_time_limit(120s)
  (tab, other) = (results_of("Bruno"), results_of("Bruno"))
  begin_ruling(tab, 4)
  tab.type(reply_field, reply)
  meanwhile = each(Meanwhile.fault_deleted, :ruled_on, :review_deleted)
  match meanwhile {
    :fault_deleted => delete_fault(other, 4)
    :ruled_on => stop_counting(other, 4, reply: "No.")
    :review_deleted => click_each(other, ["Delete Bruno's review", "Delete"])
  }

  saved = current_save(tab)
  tab.click("Don't count it")
  expect tab.value(reply_field) == reply and current_save(tab) == saved
  if meanwhile == :review_deleted {
    expect tab.is_visible("That mark has just been removed or replaced in another tab.")
  } else {
    expect tab.is_visible("That mark is no longer earning anything.")
  }

  other.click("Queue")
  expect other.texts(css("[data-line='19'] strong")).has("Bruno") == (meanwhile == :fault_deleted)
}

test "the form doesn't follow the instructor to another screen" {
  tab = results_of("Bruno")
  begin_ruling(tab, 4)
  tab.back()
  expect tab.texts(css("h1")) == ["Scores"] and tab.count(css("dialog")) == 0
}

test "a new fault credits a mark that isn't counted, with a warning, until she rules again" {
  set_time_limit(120s)
  tab = after_ruling()
  student = open_tab(gradebook)
  start_turn(student, "Bruno")
  student.click("That's me")
  delete_fault(tab, 4)
  expect student.texts(css("h1")) == ["You caught 1 of 4"]
  tab.click("Queue")
  judge(tab, 19, "Accept as a new fault")
  expect tab.texts(css(".effect")) == [
    "This credits Amara, Bruno, Chen, Emeka, Freya and Goran.",
    "A new fault credits everyone who marked it, so Bruno will earn it with a mark that you aren't counting. You can rule on that mark again afterward.",
  ]
  tab.click("Save fault")
  tab.reload()
  expect figures(tab, "Bruno") == ["2", "1", "0"]
  expect student.has_text(css(".overruled"), "The reply was: {reply}")
  tab.click("Bruno")
  stop_counting(tab, 5, reply: "Still no.")
  expect student.texts(css("h1")) == ["You caught 1 of 5"]
  expect student.is_visible("The instructor says: Still no.")
  tab.click("Count it again")
  expect figures(tab, "Bruno") == ["2", "1", "0"]
}

// Kim's mark on 15–19 isn't counted, and the finding at 15 is about to be saved as a new fault.
fn about_to_accept(marks: [(Int, Int)]) -> BrowserTab {
  kim = open_tab(gradebook)
  start_turn(kim, "Kim")
  for (first, last) in marks { add_mark(kim, first, last, "Off by one") }
  hand_in(kim)
  tab = results_of("Kim")
  stop_counting(tab, 4)
  tab.click("Queue")
  judge(tab, 15, "Accept as a new fault")
  tab.click("Off by one")
  tab
}

test "a new fault leaves a ruling alone if the student's counted marks can earn it" {
  set_time_limit(120s)
  tab = about_to_accept([(14, 15), (12, 14), (15, 19)])
  expect tab.texts(css(".effect")) == ["This credits Amara, Chen, Emeka and Kim."]
  tab.click("Save fault")
  expect figures(tab, "Kim") == ["2", "1", "0"]
  expect tab.texts(css(".row-link"))[4..7] == ["Freya", "Bruno", "Kim"]
  expect tab.texts(css("tbody td:first-child"))[4..7] == ["5", "6", "6"]
  tab.click("Kim")
  expect tab.texts(css("h1")) == ["Kim caught 2 of 6"]
  expect tab.texts(css(".matched .tag")) == ["B", "A"]
  expect tab.texts(css(".other-mark .outcome")) == ["Not counted"]
}

test "a new fault overrules her if the student's only counted mark on it is needed elsewhere" {
  set_time_limit(120s)
  tab = about_to_accept([(14, 15), (15, 19)])
  expect tab.has_text(
    css(".effect.warning"),
    "Kim will earn it with a mark that you aren't counting",
  )
  tab.click("Save fault")
  expect figures(tab, "Kim") == ["2", "0", "0"]
  tab.click("Kim")
  expect tab.texts(css("h1")) == ["Kim caught 2 of 6"]
}
