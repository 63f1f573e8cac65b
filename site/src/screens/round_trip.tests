// The steps that take a handout to a student's own device, and bring their review back.
import test_tabs { BrowserTab, css, open_tab }
import ./steps { add_mark, add_zeds_marks, choose, last_download, open_file, start_turn }

pub fn get_handout(tab: BrowserTab, exercise: Str = "The gradebook") -> Text {
  tab.click("Find the Planted Bugs")
  choose(tab, exercise, "Download a handout")
  last_download(tab).text()
}

// Opens a handout on a student's own device, and goes to where they give their name.
pub fn open_handout(
  handout: Str,
  title: Str = "The gradebook",
  device: Str = "phone",
) -> BrowserTab {
  tab = open_tab("/", browser: device)
  open_file(tab, handout)
  tab.click("{title} (handout)")
  tab
}

// Starts a turn on a device of the student's own, with a handout from yet another browser.
pub fn own_turn(student: Str, title: Str = "The gradebook") -> BrowserTab {
  handout = get_handout(open_tab("/", browser: "office"), exercise: title)
  tab = open_handout(handout, title: title, device: student)
  start_turn(tab, student)
  tab
}

pub fn get_review(tab: BrowserTab) -> Text {
  tab.click("Download my review")
  last_download(tab).text()
}

// Gives the file of a review of the gradebook that has just one mark.
pub fn review_marking(student: Str, line: Int, kind: Str) -> Text {
  phone = own_turn(student)
  add_mark(phone, line, line, kind)
  get_review(phone)
}

pub fn zeds_device() -> BrowserTab {
  tab = own_turn("Zed")
  add_zeds_marks(tab)
  tab
}

// Gives the files all at once, as 1.json, 2.json and so on. A test can pick only one at a time, so
// several are dropped on the button.
pub fn collect(tab: BrowserTab, texts: [Text]) {
  names = List.filled_by(texts.size, at => "{at + 1}.json")
  for at, text in texts { tab.add_file(names[at], "application/json", text.bytes) }
  if names.size == 1 {
    tab.type(css("input[type=file][multiple]"), names[0])
  } else {
    tab.drop_files("Collect reviews", names.map(name => name[..]))
  }
}

pub fn outcomes(tab: BrowserTab) -> List<Text> { tab.texts(css(".told strong")) }
