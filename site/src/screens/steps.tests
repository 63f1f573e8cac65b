// The steps that the page tests share.
import test_tabs { BrowserTab, TestFile, css, open_tab }

pub const gradebook = "/?exercise=1"
pub const checkout = "/?exercise=2"
pub const guest_list = "/?exercise=3"

pub fn click_each(tab: BrowserTab, targets: [Str]) {
  for target in targets { tab.click(target) }
}

pub fn choose(tab: BrowserTab, exercise: Str, item: Str) {
  tab.click("More for {exercise}")
  tab.click(item)
}

pub fn open_file(tab: BrowserTab, text: Str) {
  tab.add_file("exercise.json", "application/json", text.bytes)
  tab.type(css("input[type=file]"), "exercise.json")
}

pub fn last_download(tab: BrowserTab) -> TestFile {
  tab.downloads().last() else panic("nothing was downloaded")
}

pub fn start_turn(tab: BrowserTab, student: Str) {
  tab.type("Your name", student)
  tab.click("Start my review")
}

pub fn select(tab: BrowserTab, first: Int, last: Int) {
  tab.click("Line {first}")
  for _ in first..last { tab.press_in(css(".picker [tabindex='0']"), "shift+down") }
}

pub fn add_mark(tab: BrowserTab, first: Int, last: Int, kind: Str, note: Str = "It looks wrong.") {
  select(tab, first, last)
  tab.click(kind)
  tab.type("Explanation", note)
  tab.click("Add mark")
}

// Of these marks on the gradebook, two catch a fault, one waits and one is on a decoy.
pub fn add_zeds_marks(tab: BrowserTab) {
  add_mark(tab, 7, 7, "Resource leak", note: "Left open.")
  add_mark(tab, 15, 15, "Missing check", note: "May be empty.")
  add_mark(tab, 18, 19, "Off by one", note: "Needs >=.")
  add_mark(tab, 30, 30, "Off by one", note: "Starts at 1.")
}

pub fn hand_in(tab: BrowserTab) {
  tab.click("Hand in my review")
  tab.click("Hand in")
}

pub fn open_as_instructor(exercise: Str, screen: Str) -> BrowserTab {
  tab = open_tab("{exercise}&screen={screen}")
  tab.click("I'm the instructor")
  tab
}

pub fn read_results(tab: BrowserTab, student: Str) {
  tab.click("Scores")
  tab.click(student)
}

// This is exercise 4, and the tab is left on its answer key.
pub fn plant_three_in_eight_lines() -> BrowserTab {
  tab = open_tab("/?setup=yes")
  tab.type("Title", "Letters")
  tab.type("Code", "a\nb\nc\nd\ne\nf\ng\nh")
  tab.click("Next: mark the faults")
  for line in 1..=3 {
    tab.click("Line {line}")
    tab.type("Title", "Letter {line}")
    click_each(tab, ["Wrong value", "Save fault"])
  }

  tab
}

// In the queue, presses a button of the finding at a line.
pub fn judge(tab: BrowserTab, line: Int, button: Str) {
  tab.click(css("[data-line='{line}'] button", text: button))
}

// On a student's results, opens the form for the mark that's earning a fault, counting from 1.
pub fn begin_ruling(tab: BrowserTab, fault: Int) {
  tab.click(css(".pair:nth-of-type({fault}) button", text: "Don't count this mark"))
}

pub fn stop_counting(tab: BrowserTab, fault: Int, reply: Str = "") {
  begin_ruling(tab, fault)
  tab.type("Your reply, if you have one", reply)
  tab.click("Don't count it")
}
