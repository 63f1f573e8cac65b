import test_tabs { BrowserTab, css, open_tab, wait }
import ../screens/steps { add_mark, gradebook, open_as_instructor, start_turn }

with test_tabs

fn marks(tab: BrowserTab) -> List<Text> { tab.texts(css(".mark h3")) }

fn with_two_marks() -> BrowserTab {
  tab = open_tab(gradebook)
  start_turn(tab, "Zed")
  add_mark(tab, 7, 7, "Resource leak", note: "Left open.")
  add_mark(tab, 19, 19, "Off by one")
  tab
}

test "a double click on a mark's × removes just that mark, and Undo brings it back" {
  set_time_limit(120s)
  tab = with_two_marks()
  tab.double_click("Remove mark A")
  expect marks(tab) == ["Off by one, line 19"]
  tab.click("Undo")
  expect marks(tab) == ["Off by one, line 19", "Resource leak, line 7"]
  expect tab.texts(css(".mark .note"))[1] == "Left open."
}

type Means = mouse | finger | keys

test "one mark and then another can be removed on purpose" {
  set_time_limit(120s)
  tab = with_two_marks()
  means = each(Means.mouse, :finger, :keys)
  tab.focus("Remove mark A")
  for left in [1, 0] {
    match means {
      :mouse => tab.click("Remove mark A")
      :finger => tab.tap("Remove mark A")
      :keys => tab.press("enter")
    }

    expect marks(tab).size == left
    if means != :keys { wait(1s) }
  }
}

test "a double click on a place's × removes just that place" {
  set_time_limit(120s)
  tab = open_as_instructor(gradebook, "answers")
  tab.click("Edit fault 1")
  tab.double_click("Remove line 6")
  tab.click("Save fault")
  expect tab.texts(css(".entry-facts"))[0] == "Shared state, at line 25 or lines 33–34"
}
