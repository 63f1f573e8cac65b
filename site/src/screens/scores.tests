import csv
import test_tabs { css, open_tab }
import ./readings { scores }
import ./steps { add_mark, gradebook, guest_list, hand_in, open_as_instructor, start_turn }

with test_tabs

test "students are ranked by what they caught, and then by their false alarms" {
  tab = open_as_instructor(gradebook, "scores")
  expect scores(tab) == ["Amara 4", "Chen 3", "Emeka 3", "Goran 3", "Freya 2", "Bruno 2", "Dalia 1"]
  expect tab.texts(css("tbody td:nth-child(1)")) == ["1", "2", "2", "4", "5", "6", "7"]
  expect tab.texts(css("tbody td:nth-child(5)")) == ["0", "0", "0", "1", "0", "1", "3"]
  expect tab.texts(css("tbody td:nth-child(6)")) == ["1", "1", "1", "0", "2", "0", "0"]
  expect tab.count(css("[aria-label='Caught 2, 3, 4'] .loose")) == 2
}

test "a row leads to that student's marks, whatever their name" {
  tab = open_tab(guest_list)
  start_turn(tab, "Zoë & Al #2")
  add_mark(tab, 26, 26, "Security hole")
  hand_in(tab)
  tab.click("Scores")
  tab.click("Zoë & Al #2")
  expect tab.texts(css("h1")) == ["Zoë & Al #2 caught 1 of 5"]
  expect not tab.has_text(css("main"), "Delete")
}

test "the spreadsheet has a column for each fault" {
  tab = open_as_instructor(gradebook, "scores")
  tab.click("Download as CSV")
  rows = csv.rows(tab.downloads()[0].text(), ',')
  expect rows.size == 8 and rows[0][5] == "The file is never closed"
  expect rows[4] == ["Dalia", "1", "3", "0", "0", "0", "0", "0", "1"]
}

test "the instructor can delete a review, finished or not" {
  tab = open_tab(gradebook)
  start_turn(tab, "Tpyo")
  tab.click("Scores")
  tab.click("I'm the instructor")
  expect tab.is_visible("Tpyo has made 0 marks.")
  tab.click("Delete Tpyo's review")
  tab.click("Delete")
  expect not tab.is_visible("Not handed in yet")
  tab.click("Amara")
  tab.click("Delete Amara's review")
  tab.click("Delete")
  expect scores(tab)[..2] == ["Chen 3", "Emeka 3"]
}

test "an empty table says why" {
  expect open_as_instructor(guest_list, "scores").is_visible("Nobody has handed in yet.")
}

test "a student's page leaves them out of the rest of the class, however the link spells them" {
  tab = open_as_instructor(gradebook, "scores")
  tab.visit("{gradebook}&screen=scores&student=AMARA")
  expect tab.texts(css("h1")) == ["Amara caught 4 of 5"]
  expect tab.has_text(css(".summary"), "The rest of the class averages 2.3.")
  expect tab.texts(css(".alone")) == ["No classmate caught it."]
}

test "only the instructor is offered the spreadsheet, or a way to delete a classmate's review" {
  tab = open_tab(gradebook)
  start_turn(tab, "Bo")
  tab.click("Finish later")
  start_turn(tab, "Ada")
  hand_in(tab)
  tab.click("Scores")
  instructor = open_as_instructor(gradebook, "scores")
  for button in ["Download as CSV", "Delete Bo's review"] {
    expect instructor.is_visible(button) and not tab.is_visible(button)
  }
}
