// A handout's way to a student, and their review's way out again.
import test_tabs { BrowserTab, css, open_tab }
import ./address { Screen }
import ./screens/readings { facts, pins }
import ./screens/round_trip { get_handout, open_handout }
import ./screens/saves { current_save, replace_in_save }
import ./screens/steps {
  add_mark, add_zeds_marks, click_each, gradebook, last_download, open_as_instructor, open_file,
  start_turn,
}

with test_tabs

test "a handout is the same whatever the key says and whoever has handed in" {
  set_time_limit(120s)
  tab = open_as_instructor(gradebook, "answers")
  first = get_handout(tab)
  expect last_download(tab).name == "The gradebook (handout).json"
  tab.visit("{gradebook}&screen=answers")
  click_each(tab, ["Edit fault 2", "Line 8", "Resource leak", "Wrong logic"])
  tab.type("Title", "Something else")
  tab.click("Save fault")
  click_each(tab, ["Delete decoy d2", "Delete", "Delete decoy d1", "Delete"])
  expect pins(tab, "Key").has("2 at 8 / span 1")
    and tab.count(css("[data-role=decoy] article")) == 0
  click_each(tab, ["Scores", "Bruno", "Delete Bruno's review", "Delete"])
  expect get_handout(tab) == first
  for given in ["The gradebook", "Each class has a file", "gradebook.py", "import csv"] {
    expect first.contains(given)
  }

  expect not first.contains("Amara") and not first.contains("Exactly 90")
}

fn zed_starts_on(handout: Str) -> BrowserTab {
  tab = open_handout(handout)
  start_turn(tab, "Zed")
  tab
}

test "a handout is marked within its allowance, and opening it again adds and loses nothing" {
  set_time_limit(120s)
  handout = get_handout(open_tab("/"))
  tab = zed_starts_on(handout)
  expect tab.is_visible("5 faults to find") and tab.is_visible("You have 17 lines left, of 17.")
  add_zeds_marks(tab)
  expect tab.is_visible("You have 12 lines left, of 17.")
  tab.click("Find the Planted Bugs")
  tab.reload()
  open_file(tab, handout)
  expect tab.is_visible("You have the handout “The gradebook” already.")
  expect facts(tab)[3..] == ["5 faults · 1 started"] and tab.texts(css(".badge")) == ["Handout"]
  tab.click("The gradebook (handout)")
  start_turn(tab, "Zed")
  tab.click("That's me")
  expect tab.count(css(".mark")) == 4
}

test "a handout has no other screen, whatever the address and whoever asks" {
  set_time_limit(120s)
  tab = zed_starts_on(get_handout(open_tab("/")))
  is_instructor = each(false, true)
  for screen in Screen.all {
    if is_instructor {
      tab.visit("{gradebook}&screen=queue")
      tab.click("I'm the instructor")
    }

    tab.visit("/?exercise=4&screen={screen.name}&student=Zed&setup=yes")
    expect tab.title() == "Review · The gradebook" and tab.count(css("nav a")) == 0
    expect tab.is_visible(if is_instructor { "Whose turn is it?" } else { "Your marks" })
  }
}

test "a handout's menu only deletes it, after a yes" {
  tab = zed_starts_on(get_handout(open_tab("/")))
  tab.visit("/")
  tab.click("More for The gradebook (handout)")
  expect tab.texts(css("[role=menuitem]")) == ["Delete…"]
  tab.click("Delete…")
  expect tab.is_visible("Its 1 review will be gone for good.") and facts(tab).size == 4
  tab.click("Delete")
  tab.reload()
  expect facts(tab).size == 3
}

test "a damaged handout is kept, and its mended text brings back its marks" {
  set_time_limit(120s)
  handout = get_handout(open_tab("/"))
  tab = zed_starts_on(handout)
  add_mark(tab, 32, 32, "Wrong logic")
  (sound, damaged) =
    (`"first":32,"last":32},"kind":"logic"`, `"first":32,"last":99},"kind":"logic"`)
  replace_in_save(tab, sound, damaged)
  tab.visit("/")
  expect facts(tab).size == 3 and tab.is_visible("One exercise, “The gradebook”, couldn't be read.")
  for text in [handout.first_bytes(400), handout[..]] { open_file(tab, text) }
  tab.click("Download its text")
  open_file(tab, last_download(tab).text().replace(damaged, sound))
  expect facts(tab)[3..] == ["5 faults · 0 started", "5 faults · 1 started"]
}

test "students who share a device each download just their own marks, and see no score" {
  set_time_limit(120s)
  tab = zed_starts_on(get_handout(open_tab("/")))
  add_zeds_marks(tab)
  always(
    () => not tab.has_text(css("main"), "caught"),
    () => {
      tab.click("Download my review")
      tab.click("Finish later")
      start_turn(tab, "Yan")
      add_mark(tab, 15, 15, "Error handling", note: "Divides by zero.")
      tab.click("Download my review")
      add_mark(tab, 6, 21, "Wrong logic", note: "Somewhere here.")
      tab.click("Download my review")
    },
  )

  expect tab.has_text(css("main"), "Send the file to your instructor")
  expect tab.texts(css("h1")) == ["The gradebook"] and not tab.is_visible("Hand in my review")
  expect tab.downloads().map(file => file.name)
    == ["Zed", "Yan", "Yan"].map(name => "{name} - The gradebook (review).json")
  words = ["Zed", "Left open.", "Starts at 1.", "Yan", "Divides by zero.", "Somewhere here."]
  expect tab.downloads().map(file => words.filter(it => file.text().contains(it)).join(" ")) == [
    "Zed Left open. Starts at 1.",
    "Yan Divides by zero.",
    "Yan Divides by zero. Somewhere here.",
  ]
}

test "a review that's opened as a file changes nothing, and the page says where it goes" {
  tab = open_tab("/")
  zed = zed_starts_on(get_handout(tab))
  zed.click("Download my review")
  saved = current_save(tab)
  open_file(tab, last_download(zed).text())
  expect tab.has_text(css(".toasts"), "on that exercise's Scores, with “Collect reviews”")
  expect current_save(tab) == saved and facts(tab).size == 3
}
