import test_tabs { BrowserTab, css, open_tab }
import ./readings { figures, handed_in }
import ./round_trip { collect, get_review, outcomes, own_turn, review_marking }
import ./saves { current_save }
import ./steps { click_each, gradebook, open_as_instructor, start_turn }

with test_tabs

const keep = "Keep the review that's here"

fn chens_file() -> Text { review_marking("chen\u{200b}", 6, "Shared state") }

fn compare(tab: BrowserTab, number: Int = 1) { tab.click("Compare and choose for {number}.json") }

fn open_clash(file: Text) -> BrowserTab {
  tab = open_as_instructor(gradebook, "scores")
  collect(tab, [file])
  expect outcomes(tab) == ["Name taken"] and figures(tab, "Chen")[0] == "3"
  compare(tab)
  tab
}

fn add_as(tab: BrowserTab, name: Str) {
  tab.type("Or add the file under another name", name)
  tab.click("Add under this name")
}

fn replace_it(tab: BrowserTab) {
  tab.click("Replace it with the file…")
  tab.click("Replace")
}

fn dismiss_chens_mark(tab: BrowserTab) {
  click_each(tab, ["Queue", "Dismiss only Chen's mark", "Dismiss 1 mark"])
}

test "both sets of marks are shown, and nothing changes on keeping, a no or putting it off" {
  set_time_limit(120s)
  tab = open_clash(chens_file())
  saved = current_save(tab)
  expect tab.texts(css(".sides section:first-child strong")) == [
    "Resource leak, line 7",
    "Missing check, lines 14–15",
    "Off by one, lines 19–20",
    "Error handling, lines 26–27",
  ]
  expect tab.texts(css(".sides section:last-child strong")) == ["Shared state, line 6"]
  click_each(tab, ["Replace it with the file…", "Go back", "Decide later"])
  compare(tab)
  tab.click(keep)
  expect outcomes(tab) == ["Left out"] and current_save(tab) == saved
}

test "the file can be added under a name that's free" {
  set_time_limit(120s)
  tab = open_clash(chens_file())
  for (name, problem) in [(" ", "Give a name first."), ("AMARA", "That name is taken too.")] {
    add_as(tab, name)
    expect tab.is_visible(problem)
  }

  add_as(tab, "Chen Li")
  expect outcomes(tab) == ["Added"] and handed_in(tab) == 8
  expect figures(tab, "Chen")[0] == "3" and figures(tab, "Chen Li")[0] == "1"
}

test "the report says why each file was left out, or what name it was added under" {
  set_time_limit(120s)
  files = ["Chen", "Bruno"].map(student => review_marking(student, 6, "Shared state"))
  tab = open_as_instructor(gradebook, "scores")
  collect(tab, files + [get_review(own_turn("Kay", title: "The checkout")), "hello"])
  compare(tab)
  tab.click(keep)
  compare(tab, number: 2)
  add_as(tab, "Bruno B")
  expect outcomes(tab) == ["Other code", "Unreadable", "Left out", "Added"]
  expect tab.texts(css(".told small")) == [
    "It wasn't made on this exercise's code.",
    "It's damaged, or isn't a review.",
    "You kept the review that was here.",
    "It's under the name Bruno B.",
  ]
  expect figures(tab, "Bruno B")[0] == "1" and figures(tab, "Bruno")[0] == "2"
}

test "replacing takes the old marks out of the scores and the queue" {
  set_time_limit(120s)
  file = chens_file()
  tab = open_clash(file)
  replace_it(tab)
  expect outcomes(tab) == ["Replaced"] and handed_in(tab) == 7
  tab.reload()
  collect(tab, [file])
  expect outcomes(tab) == ["Already here"] and figures(tab, "Chen") == ["1", "0", "0"]
  tab.click("Queue")
  expect tab.texts(css("[data-line='15'] strong")) == ["Amara", "Emeka"]
}

test "an unfinished review can be replaced, and a second file is compared with the new one" {
  set_time_limit(120s)
  file = chens_file().replace("chen", "kim")
  start_turn(open_tab(gradebook), "Kim")
  tab = open_as_instructor(gradebook, "scores")
  collect(tab, [file, file, file.replace("It looks wrong.", "Reworded.")])
  compare(tab)
  expect tab.is_visible("Here, not finished") and tab.is_visible("It has no marks.")
  replace_it(tab)
  compare(tab, number: 2)
  expect outcomes(tab) == ["Name taken", "Replaced", "Already here"] and handed_in(tab) == 8
  compare(tab, number: 3)
  expect tab.texts(css(".sides .note")) == ["It looks wrong.", "Reworded."]
}

test "each choice is refused if another tab has changed the review, and can be made afresh" {
  set_time_limit(120s)
  tab = open_clash(chens_file())
  tab.type("Or add the file under another name", "Chen Li")
  choice = each(keep, "Replace", "Add under this name")
  if choice == "Replace" { tab.click("Replace it with the file…") }
  dismiss_chens_mark(open_as_instructor(gradebook, "queue"))
  tab.click(choice)
  expect tab.is_visible("Nothing was changed. Chen's review has changed in another tab.")
  expect handed_in(tab) == 7 and figures(tab, "Chen") == ["3", "1", "0"]
  compare(tab)
  expect tab.is_visible("You dismissed it.")
  replace_it(tab)
  expect figures(tab, "Chen") == ["1", "0", "0"]
}

test "a choice is refused if the review has been deleted, and the file can then be added" {
  set_time_limit(120s)
  tab = open_clash(chens_file())
  other = open_as_instructor(gradebook, "scores")
  click_each(other, ["Chen", "Delete Chen's review", "Delete"])
  replace_it(tab)
  expect tab.is_visible("The review that had this name has been deleted.") and handed_in(tab) == 6
  tab.click("Try again")
  expect outcomes(tab) == ["Added"] and handed_in(tab) == 7
}

test "a choice is refused if another tab has left the file over the allowance" {
  set_time_limit(120s)
  other = open_as_instructor(gradebook, "answers")
  other.click("Line 1")
  other.type("Title", "A sixth fault, which allows an eighteenth line")
  click_each(other, ["Security hole", "Save fault"])
  mark = `{"span": {"first": 1, "last": 1}, "kind": "logic", "note": "Odd."},`
  tab = open_clash(chens_file().replace(`"marks": [`, `"marks": [` + mark.repeat(17)))
  click_each(other, ["Delete fault 6", "Delete"])
  if each(true, false) { replace_it(tab) } else { add_as(tab, "Chen Li") }
  expect tab.is_visible("Nothing was changed. It's 1 line over the allowance.")
  expect outcomes(tab) == ["Over"] and handed_in(tab) == 7 and figures(tab, "Chen")[0] == "3"
}

test "a choice that can't be saved changes nothing, and can be tried again" {
  set_time_limit(120s)
  tab = open_clash(chens_file())
  tab.set_storage_full(true)
  if each(true, false) { replace_it(tab) } else { add_as(tab, "Chen Li") }
  expect outcomes(tab) == ["Couldn't be saved"] and handed_in(tab) == 7
  tab.click("Chen")
  expect tab.count(css("[data-lane='Marks'] .pin")) == 4
  tab.set_storage_full(false)
  click_each(tab, ["All scores", "Try again"])
  compare(tab)
  replace_it(tab)
  tab.reload()
  expect handed_in(tab) == 7 and figures(tab, "Chen")[0] == "1"
}
