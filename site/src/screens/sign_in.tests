import test_tabs { BrowserTab, css, open_tab }
import ./steps { add_mark, guest_list, start_turn }

with test_tabs

// An earlier version saved a name with whatever spaces were inside it.
fn leave_old_review(tab: BrowserTab, student: Str, line: Int) {
  start_turn(tab, "Stand-in")
  add_mark(tab, line, line, "Wrong logic")
  tab.click("Finish later")
  saved = tab.stored(:local, "planted-bugs") else ""
  tab.store(:local, "planted-bugs", saved.replace("Stand-in", student))
}

test "a review that was saved under a no-break space can be resumed" {
  tab = open_tab(guest_list)
  leave_old_review(tab, "Ada\u{a0}King", 3)
  start_turn(tab, "Ada\u{a0}King")
  tab.click("That's me")
  expect tab.texts(css(".mark h3")) == ["Wrong logic, line 3"]
}
