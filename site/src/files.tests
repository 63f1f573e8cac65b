// A handout's way to a student, and their review's way out again.
import test_tabs { BrowserTab, css, open_tab }
import ./screens/steps { get_handout, gradebook, last_download, open_as_instructor, pins }

with test_tabs

test "a handout is the same whatever the key says and whoever has handed in" {
  set_time_limit(120s)
  tab = open_as_instructor(gradebook, "answers")
  first = get_handout(tab)
  expect last_download(tab).name == "The gradebook (handout).json"
  tab.visit("{gradebook}&screen=answers")
  for target in ["Edit fault 2", "Line 8", "Resource leak", "Wrong logic"] { tab.click(target) }
  tab.type("Title", "Something else")
  tab.click("Save fault")
  for target in ["Delete decoy d2", "Delete", "Delete decoy d1", "Delete"] { tab.click(target) }
  expect pins(tab, "Key").has("2 at 8 / span 1")
    and tab.count(css("[data-role=decoy] article")) == 0
  for target in ["Scores", "Bruno", "Delete Bruno's review", "Delete"] { tab.click(target) }
  expect get_handout(tab) == first
  for given in ["The gradebook", "Each class has a file", "gradebook.py", "import csv"] {
    expect first.contains(given)
  }

  expect not first.contains("Amara") and not first.contains("Exactly 90")
}
