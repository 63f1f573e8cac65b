import json
import test_tabs { BrowserTab, css, open_blank_tab, open_tab, wait }
import ../address { Screen }
import ../rules/course { Course }
import ../rules/exercise { MarkAt }
import ../rules/helpers { entry, exercise_with, hand_in, mark, named }
import ../rules/key { Entry }
import ../rules/span { Span }
import ../screens/readings { marks }
import ../screens/saves { current_save, set_save }
import ../screens/steps { add_mark, gradebook, open_as_instructor, start_turn }

with test_tabs

fn with_two_marks() -> BrowserTab {
  tab = open_tab(gradebook)
  start_turn(tab, "Zed")
  add_mark(tab, 7, 7, "Resource leak", note: "Left open.")
  add_mark(tab, 19, 19, "Off by one")
  tab
}

test "a double click on a mark's × removes just that mark, and Undo brings it back" {
  set_time_limit(120s)
  tab = with_two_marks()
  tab.double_click("Remove mark A")
  expect marks(tab) == ["Off by one, line 19"]
  tab.click("Undo")
  expect marks(tab) == ["Off by one, line 19", "Resource leak, line 7"]
  expect tab.texts(css(".mark .note"))[1] == "Left open."
}

type Means = mouse | finger | keys

test "one mark and then another can be removed on purpose" {
  set_time_limit(120s)
  tab = with_two_marks()
  means = each(Means.mouse, :finger, :keys)
  tab.focus("Remove mark A")
  for left in [1, 0] {
    match means {
      :mouse => tab.click("Remove mark A")
      :finger => tab.tap("Remove mark A")
      :keys => tab.press("enter")
    }

    expect marks(tab).size == left
    if means != :keys { wait(1s) }
  }
}

test "a double click on a place's × removes just that place" {
  set_time_limit(120s)
  tab = open_as_instructor(gradebook, "answers")
  tab.click("Edit fault 1")
  tab.double_click("Remove line 6")
  tab.click("Save fault")
  expect tab.texts(css(".entry-facts"))[0] == "Shared state, at line 25 or lines 33–34"
}

// Each list in this save has two rows that are alike, so that one can take the other's place.
fn save_with_twins() -> Text {
  var exercise = exercise_with([Entry { ..entry(4, 4), also_at: [Span.at(4), Span.at(6)] }])
  hand_in(edit exercise, "Ana", [4, 20, 20, 30, 30].map(line => mark(line, line)))
  for _ in 0..2 { exercise.set_dismissal(named("Ana"), mark(20, 20), "No.") }

  // Her first mark is ruled on twice, and the fault that came between is deleted.
  lucky = MarkAt { student: named("Ana"), position: 0, mark: mark(4, 4) }
  overruling = Entry { ..entry(4, 4), overrules: [1] }
  exercise.stop_counting(lucky, "No.")
  exercise.add_entry(:fault, overruling)
  exercise.stop_counting(lucky, "Still no.")
  exercise.remove_entry(:fault, overruling)

  exercise.enroll(named("Zed"))
  for _ in 0..2 { exercise.take_step(named("Zed"), :add(mark(9, 9))) }
  var course = Course()
  course.add(exercise)
  json.encode(course)
}

const focused_button = css(".notes button:focus")

// Starts afresh from the save, and presses Tab so many times among the screen's notes.
fn tab_through(tab: BrowserTab, screen: Screen, saved: Str, count: Int) {
  sitter = if screen == :review { `{"turn":[1,"Zed"]}` } else { `"instructor"` }

  set_save(tab, saved)
  tab.store(:session, "seat", sitter)
  tab.visit("/?exercise=1&screen={screen.name}&student=Ana")
  if screen == :answers { tab.click("Edit fault 1") }
  tab.focus("Width of the notes")
  for _ in 0..count { tab.press("tab") }
}

fn outcome(tab: BrowserTab) -> (Text?, List<Text>) { (current_save(tab), tab.texts(css(".place"))) }

test "a double click on any button changes just what one click would" {
  set_time_limit(5m)
  (screen, saved) = (each(Screen.review, :scores, :queue, :answers), save_with_twins())
  (once, twice) = (open_blank_tab(browser: "once"), open_blank_tab(browser: "twice"))
  var count = 0
  loop {
    count += 1
    tab_through(once, screen, saved, count)
    if once.count(css(".notes :focus")) == 0 { break }
    if once.count(focused_button) == 0 { continue }
    tab_through(twice, screen, saved, count)
    once.click(focused_button)
    twice.double_click(focused_button)
    expect outcome(twice) == outcome(once)
  }

  expect count > 3
}
