import test_tabs { css, open_tab }
import ./readings { facts, figures, handed_in }
import ./round_trip {
  collect, get_handout, get_review, open_handout, outcomes, own_turn, zeds_device,
}
import ./saves { current_save }
import ./steps {
  add_mark, choose, click_each, gradebook, hand_in, judge, last_download, open_as_instructor,
  open_file, plant_three_in_eight_lines, start_turn,
}

with test_tabs

test "a collected review is graded, queued and credited, and its result goes back" {
  set_time_limit(120s)
  (zed, yan) = (zeds_device(), own_turn("Yan"))
  add_mark(yan, 15, 15, "Error handling")
  add_mark(yan, 6, 21, "Wrong logic")
  tab = open_as_instructor(gradebook, "scores")
  collect(tab, [get_review(zed)])
  expect handed_in(tab) == 8 and figures(tab, "Zed") == ["2", "1", "1"]
  tab.click("Queue")
  expect tab.count(css("[data-line='15'] .quote")) == 4
  judge(tab, 15, "Accept as a new fault")
  click_each(tab, ["Save fault", "Scores"])
  collect(tab, [get_review(yan)])
  expect figures(tab, "Zed") == ["3", "1", "0"] and figures(tab, "Yan") == ["1", "1", "0"]
  tab.click("Download as CSV")
  expect last_download(tab).text().contains("Zed,3,1,0,0,1,0,1,0,1")
  tab.click("Class")
  expect tab.has_text(css("main"), "9 handed in")

  tab.visit("/")
  choose(tab, "The gradebook", "Download, with its answers")
  zed.visit("/")
  open_file(zed, last_download(tab).text())
  zed.click(css("#exercise-5 h3 a"))
  start_turn(zed, "Zed")
  zed.click("That's me")
  expect zed.texts(css("h1")) == ["You caught 3 of 6"]
}

test "the same marks are already here, in any order, and the reply to them stays" {
  set_time_limit(120s)
  zed = zeds_device()
  tab = open_as_instructor(gradebook, "scores")
  first = get_review(zed)
  collect(tab, [first])
  click_each(tab, ["Queue", "Dismiss only Zed's mark"])
  tab.type("Your reply, if you have one", "It never is.")
  click_each(tab, ["Dismiss 1 mark", "Scores"])
  saved = current_save(tab)

  zed.click("Remove mark A")
  add_mark(zed, 7, 7, "Resource leak", note: "Left open.")
  reordered = get_review(zed)
  zed.click("Edit mark A")
  zed.type("Explanation", "Can be empty.")
  zed.click("Save mark")
  collect(tab, [first, reordered, get_review(zed)])
  expect outcomes(tab) == ["Name taken", "Already here", "Already here"] and reordered != first
  expect tab.texts(css(".report td:nth-child(1)")) == ["3.json", "1.json", "2.json"]
  expect figures(tab, "Zed") == ["2", "2", "0"] and current_save(tab) == saved
  tab.click("Zed")
  expect tab.is_visible("The instructor says: It never is.")
}

test "one bad file stops no other, and the report has those that need the instructor first" {
  set_time_limit(120s)
  zeds = get_review(zeds_device())
  other = get_review(own_turn("Gus", title: "The guest list"))
  tab = open_as_instructor(gradebook, "scores")
  collect(tab, [zeds.first_bytes(zeds.size / 2), other, zeds, get_handout(open_tab("/")), zeds])
  expect outcomes(tab) == ["Unreadable", "Other code", "Unreadable", "Added", "Already here"]
  expect tab.texts(css(".report td:nth-child(1)")) == [1, 2, 4, 3, 5].map(it => "{it}.json")
  expect tab.texts(css(".report td:nth-child(2)")) == ["", "Gus", "", "Zed", "Zed"]
  expect tab.texts(css(".counts span"))
    == ["Unreadable: 2", "Other code: 1", "Added: 1", "Already here: 1"]
  expect handed_in(tab) == 8

  tab.click("Find the Planted Bugs")
  choose(tab, "The gradebook", "Copy for a new class")
  click_each(tab, ["The gradebook (new class)", "Scores", "I'm the instructor"])
  expect outcomes(tab).is_empty()
  collect(tab, [zeds, zeds.replace("leak", "lake")])
  expect outcomes(tab) == ["Unreadable", "Added"] and handed_in(tab) == 1
  expect tab.texts(css(".report td:nth-child(2)")) == ["Zed", "Zed"]
  tab.click("Close the report")
  expect outcomes(tab).is_empty()
}

test "two hundred files from new names are all added" {
  set_time_limit(120s)
  zeds = get_review(zeds_device())
  tab = open_as_instructor(gradebook, "scores")
  collect(tab, List.filled_by(200, at => zeds.replace("Zed", "Student {at}")))
  expect tab.texts(css(".counts span")) == ["Added: 200"]
  tab.visit("/")
  expect facts(tab)[0] == "5 faults · 207 handed in"
}

test "a file is judged by the key and the code as they are now" {
  set_time_limit(120s)
  tab = plant_three_in_eight_lines()
  phone = open_handout(get_handout(tab, exercise: "Letters"), title: "Letters")
  start_turn(phone, "Bo")
  add_mark(phone, 1, 2, "Wrong value")
  bos = get_review(phone)
  phone.click("Finish later")
  start_turn(phone, "Ada")
  for line in [1, 3, 5, 7] { add_mark(phone, line, line + 1, "Wrong value") }
  expect phone.is_visible("You have 1 line left, of 9.")

  tab.visit("/?exercise=4&screen=answers")
  click_each(tab, ["Delete fault 3", "Delete", "Scores"])
  collect(tab, [get_review(phone)])
  expect tab.is_visible("It's 2 lines over the allowance.") and handed_in(tab) == 0
  phone.click("Remove mark D")
  collect(tab, [get_review(phone)])
  expect outcomes(tab) == ["Added"]

  click_each(tab, ["Ada", "Delete Ada's review", "Delete"])
  tab.reload()
  click_each(tab, ["Answer key", "Edit the program"])
  tab.type("Code", "a\nb\nc\nd\ne\nf\ng\nH")
  click_each(tab, ["Save", "Save anyway", "Scores"])
  collect(tab, [bos])
  expect outcomes(tab) == ["Other code"] and handed_in(tab) == 0
}

test "only the instructor can collect, or see the report" {
  tab = open_as_instructor(gradebook, "scores")
  collect(tab, [""])
  expect tab.is_visible("Collect reviews") and outcomes(tab) == ["Unreadable"]
  tab.click("Hide answers")
  start_turn(tab, "Ada")
  hand_in(tab)
  tab.click("Scores")
  expect handed_in(tab) == 8 and not tab.is_visible("Collect reviews") and outcomes(tab).is_empty()
}

test "a review that can't be saved isn't added, and can be tried again" {
  set_time_limit(120s)
  zeds = get_review(zeds_device())
  (has_saved, is_tidied_here) = (each(true, false), each(true, false))
  if has_saved { _ = get_handout(open_tab("/")) }
  tab = open_as_instructor(gradebook, "scores")
  tab.set_storage_full(true)
  always(() => handed_in(tab) == 7, () => collect(tab, [zeds]))
  expect outcomes(tab) == ["Couldn't be saved"]
  tab.reload()
  expect handed_in(tab) == 7
  picked: List<Text> = ["", zeds, zeds, zeds.replace("Zed", "Chen")]
  collect(tab, picked)
  tab.click("Try again")
  expect outcomes(tab) == ["Couldn't be saved", "Couldn't be saved", "Name taken", "Unreadable"]

  // The save that makes room mustn't bring the review in with it.
  tab.set_storage_full(false)
  tidier = if is_tidied_here { tab } else { open_tab("/") }
  tab.click("Find the Planted Bugs")
  choose(tidier, "The checkout", "Delete…")
  tidier.click("Delete")
  tab.back()
  expect handed_in(tab) == 7
  tab.click("Try again")

  // To the slot, samples that it never managed to save are an unsaved change, so this tab can't
  // save over the other's until it's reloaded.
  if not has_saved and not is_tidied_here {
    expect outcomes(tab)[0] == "Couldn't be saved" and handed_in(tab) == 7
    tab.reload()
    collect(tab, picked)
  }

  expect outcomes(tab) == ["Name taken", "Unreadable", "Added", "Already here"]
  tab.visit("/")
  expect facts(tab) == ["5 faults · 8 handed in", "5 faults · 0 handed in"]
}
