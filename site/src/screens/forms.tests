// No form loses what's being written in it unless its writer says so.
import test_tabs { BrowserTab, open_tab }
import ./steps { begin_ruling, judge, read_results, start_turn }

with test_tabs

table Form    | field: Str {
  mark        | "Explanation"
  entry       | "Explanation"
  finding     | "Explanation"
  dismissal   | "Your reply, if you have one"
  ruling      | "Your reply, if you have one"
  program     | "What the program is meant to do"
  new_program | "What the program is meant to do"
}

fn open_form(form: Form) -> BrowserTab {
  tab = open_tab("/")
  tab.click(if form == :new_program { "Plant your own" } else { "The gradebook" })
  if form is :entry | :finding | :dismissal | :ruling | :program {
    tab.click(if form is :entry | :program { "Answer key" } else { "Queue" })
    tab.click("I'm the instructor")
  }

  match form {
    :mark => {
      start_turn(tab, "Ada")
      tab.click("Line 2")
    }
    :entry => tab.click("Line 2")
    :finding => judge(tab, 9, "Accept as a new fault")
    :dismissal => judge(tab, 9, "Dismiss")
    :ruling => {
      read_results(tab, "Bruno")
      begin_ruling(tab, 4)
    }
    :program => tab.click("Edit the program")
    :new_program => {}
  }

  tab
}

// Nothing behind a dialog can be a target, so the pointer is dragged out of the field to get there.
fn click_the_corner(tab: BrowserTab, field: Str) {
  box = tab.bounding_box(field)
  tab.point_at(field, 10.0, 10.0)
  tab.pointer_down()
  tab.point_at(field, 2.0 - box.x, 2.0 - box.y)
  tab.pointer_up()
  tab.pointer_down()
  tab.pointer_up()
}

test "every form keeps its text through Escape, a click beside it and Back" {
  set_time_limit(5m)
  form = each(Form.mark, :entry, :finding, :dismissal, :ruling, :program, :new_program)
  tab = open_form(form)
  tab.type(form.field, "Half a tho")
  tab.press("escape")
  if form is :dismissal | :ruling { tab.click("Keep writing") }
  expect tab.value(form.field) == "Half a tho"
  click_the_corner(tab, form.field)
  if form is :dismissal | :ruling { tab.click("Keep writing") }
  expect tab.value(form.field) == "Half a tho"
  tab.back()
  tab.click("Stay")
  expect tab.value(form.field) == "Half a tho"
}
