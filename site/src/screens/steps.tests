// The steps that the page tests share.
import test_tabs { BrowserTab, TestFile, css, open_tab }

pub const gradebook = "/?exercise=1"
pub const checkout = "/?exercise=2"
pub const guest_list = "/?exercise=3"

pub fn choose(tab: BrowserTab, exercise: Str, item: Str) {
  tab.click("More for {exercise}")
  tab.click(item)
}

pub fn open_file(tab: BrowserTab, text: Str) {
  tab.add_file("exercise.json", "application/json", text.bytes)
  tab.type(css("input[type=file]"), "exercise.json")
}

pub fn last_download(tab: BrowserTab) -> TestFile {
  tab.downloads().last() else panic("nothing was downloaded")
}

pub fn get_handout(tab: BrowserTab, exercise: Str = "The gradebook") -> Text {
  tab.click("Find the Planted Bugs")
  choose(tab, exercise, "Download a handout")
  last_download(tab).text()
}

// Opens a handout on a student's own device, and goes to where they give their name.
pub fn open_handout(
  handout: Str,
  title: Str = "The gradebook",
  device: Str = "phone",
) -> BrowserTab {
  tab = open_tab("/", browser: device)
  open_file(tab, handout)
  tab.click("{title} (handout)")
  tab
}

pub fn start_turn(tab: BrowserTab, student: Str) {
  tab.type("Your name", student)
  tab.click("Start my review")
}

pub fn select(tab: BrowserTab, first: Int, last: Int) {
  tab.click("Line {first}")
  for _ in first..last { tab.press_in(css(".picker [tabindex='0']"), "shift+down") }
}

pub fn add_mark(tab: BrowserTab, first: Int, last: Int, kind: Str, note: Str = "It looks wrong.") {
  select(tab, first, last)
  tab.click(kind)
  tab.type("Explanation", note)
  tab.click("Add mark")
}

// Of these marks on the gradebook, two catch a fault, one waits and one is on a decoy.
pub fn add_zeds_marks(tab: BrowserTab) {
  add_mark(tab, 7, 7, "Resource leak", note: "Left open.")
  add_mark(tab, 15, 15, "Missing check", note: "May be empty.")
  add_mark(tab, 18, 19, "Off by one", note: "Needs >=.")
  add_mark(tab, 30, 30, "Off by one", note: "Starts at 1.")
}

pub fn hand_in(tab: BrowserTab) {
  tab.click("Hand in my review")
  tab.click("Hand in")
}

pub fn open_as_instructor(exercise: Str, screen: Str) -> BrowserTab {
  tab = open_tab("{exercise}&screen={screen}")
  tab.click("I'm the instructor")
  tab
}

pub fn read_results(tab: BrowserTab, student: Str) {
  tab.click("Scores")
  tab.click(student)
}

// On a student's results, opens the form for the mark that's earning a fault, counting from 1.
pub fn doubt(tab: BrowserTab, fault: Int) {
  tab.click(css(".pair:nth-of-type({fault}) button", text: "Don't count this mark"))
}

pub fn stop_counting(tab: BrowserTab, fault: Int, reply: Str = "") {
  doubt(tab, fault)
  tab.type("Your reply, if you have one", reply)
  tab.click("Don't count it")
}
