// What the page does when its storage is full or damaged.
import json
import test_tabs { BrowserTab, css, open_tab, wait }
import ./rules/exercise { MarkAt }
import ./rules/helpers { entry, exercise_with, mark, named }
import ./screens/readings { facts, figures, handed_in, marks, titles }
import ./screens/round_trip { outcomes, review_marking }
import ./screens/saves { replace_in_save, save_key, saved_text, set_save }
import ./screens/steps {
  add_mark, choose, click_each, gradebook, guest_list, hand_in, last_download, open_as_instructor,
  open_file, read_results, start_turn, stop_counting,
}

with test_tabs

test "a student is told if the browser can't save their marks" {
  tab = open_tab(guest_list)
  start_turn(tab, "Ada")
  tab.set_storage_full(true)
  add_mark(tab, 26, 26, "Security hole")
  expect tab.is_visible("Your changes couldn't be saved on this device.")
}

fn shows_answers(tab: BrowserTab) -> Bool {
  tab.has_text(css("body"), "There's no room for the terminator")
}

test "a hand-in that can't be saved doesn't happen, and can be tried again" {
  tab = open_tab(guest_list)
  start_turn(tab, "Ada")
  add_mark(tab, 11, 11, "Off by one")
  tab.set_storage_full(true)
  always(() => not shows_answers(tab), () => hand_in(tab))
  expect tab.has_text(css(".toasts"), "Your review couldn't be saved, so it isn't handed in.")
  expect marks(tab) == ["Off by one, line 11"]
  tab.click("Class")
  expect tab.is_visible("The answers are behind here")
  tab.click("Go to my review")
  tab.set_storage_full(false)
  hand_in(tab)
  expect tab.texts(css("h1")) == ["You caught 1 of 5"] and shows_answers(tab)
  tab.reload()
  expect tab.texts(css("h1")) == ["You caught 1 of 5"]
}

type Event = mark | fill | make_room | hand_in | reload | save_elsewhere

test "a student sees the answers just when her hand-in is saved, whatever the storage does" {
  set_time_limit(120s)
  var events: List<Event> = [each(Event.mark, :fill), each(Event.mark, :fill), :fill, :hand_in]
  events += [:make_room, each(Event.mark, :reload, :save_elsewhere), each(Event.fill, :make_room)]
  tab = open_tab(guest_list)
  start_turn(tab, "Ada")

  // A tab with unsaved marks can't save over what another has saved since.
  var (shown, saved, is_full, is_behind) = (0, 0, false, false)
  for event in events + [:hand_in, :make_room, :hand_in, :reload, :hand_in] {
    match event {
      :mark => {
        add_mark(tab, 11, 11, "Off by one")
        shown += 1
        if not is_full and not is_behind { saved = shown }
      }
      :fill | :make_room => {
        is_full = event == :fill
        tab.set_storage_full(is_full)
      }
      :reload => {
        tab.reload()
        (shown, is_behind) = (saved, false)
      }
      :save_elsewhere => if not is_full {
        other = open_tab("/")
        other.click("More for The checkout")
        other.click("Copy for a new class")
        other.close()
        is_behind = shown > saved
      }
      :hand_in => {
        hand_in(tab)
        if not is_full and not is_behind { break }
      }
    }

    expect marks(tab).size == shown and not shows_answers(tab)
  }

  for _ in 0..2 {
    expect tab.texts(css("h1")) == ["You caught {min(shown, 1)} of 5"]
    expect tab.count(css("[data-lane='You'] .pin")) == shown
    tab.reload()
  }
}

// With storage full, the instructor stops counting Bruno's mark on line 19.
fn after_unsaved_ruling() -> BrowserTab {
  tab = open_as_instructor(gradebook, "scores")
  tab.set_storage_full(true)
  tab.click("Bruno")
  stop_counting(tab, 4)
  tab
}

test "a ruling that can't be saved stays on screen, and goes in with the next save" {
  set_time_limit(120s)
  tab = after_unsaved_ruling()
  expect tab.count(css("dialog")) == 0 and tab.texts(css("h1")) == ["Bruno caught 1 of 5"]
  expect tab.is_visible("Your changes couldn't be saved on this device.")
  tab.set_storage_full(false)
  tab.click("Find the Planted Bugs")
  choose(tab, "The checkout", "Copy for a new class")
  tab.back()
  tab.reload()
  expect figures(tab, "Bruno") == ["1", "2", "0"]
}

test "taking back a review that can't be saved leaves an earlier unsaved ruling" {
  set_time_limit(120s)
  zeds = review_marking("Zed", 7, "Resource leak")
  tab = after_unsaved_ruling()
  tab.click("All scores")
  round_trip.collect(tab, [zeds])
  expect outcomes(tab) == ["Couldn't be saved"]
  expect tab.is_visible("Storage may be full. Make room from this tab.")
  expect handed_in(tab) == 7 and figures(tab, "Bruno") == ["1", "2", "0"]
  tab.set_storage_full(false)
  tab.click("Try again")
  expect outcomes(tab) == ["Added"]
  tab.reload()
  expect figures(tab, "Zed") == ["1", "0", "0"] and figures(tab, "Bruno") == ["1", "2", "0"]
}

test "a new exercise replaces none, even if the saved counter is behind" {
  tab = open_tab("/")
  choose(tab, "The checkout", "Copy for a new class")
  replace_in_save(tab, `"next_id":5`, `"next_id":1`)
  choose(tab, "The guest list", "Copy for a new class")
  expect facts(tab).size == 5 and facts(tab)[0] == "5 faults · 7 handed in"
}

fn notices(tab: BrowserTab) -> List<Text> { tab.texts(css(".unread strong")) }

fn after_adas_hand_in() -> BrowserTab {
  tab = open_tab(guest_list)
  start_turn(tab, "Ada")
  hand_in(tab)
  tab.click("Next student")
  tab.visit("/")
  tab
}

const chens_mark = `"first":21,"last":22`
const damaged_mark = `"first":21,"last":99`

test "one damaged exercise hides no other, and is kept until it's deleted after a yes" {
  set_time_limit(120s)
  tab = after_adas_hand_in()
  replace_in_save(tab, chens_mark, damaged_mark)
  tab.reload()
  expect titles(tab) == ["The gradebook", "The guest list"]
  expect notices(tab) == ["One exercise, “The checkout”, couldn't be read."]
  tab.click("The guest list")
  expect tab.texts(css(".roster strong")) == ["Ada"]
  start_turn(tab, "Bo")
  tab.visit("/")
  tab.reload()
  tab.click("Download its text")
  text = tab.downloads()[0].text()
  expect text.contains(damaged_mark) and text.contains("The checkout")
  tab.click("Delete it…")
  tab.click("Cancel")
  expect notices(tab).size == 1
  tab.click("Delete it…")
  tab.click("Delete")
  expect notices(tab).is_empty()
  tab.reload()
  expect notices(tab).is_empty() and titles(tab).size == 2
  expect tab.stored_keys(:local) == [save_key] and not saved_text(tab).contains("checkout")
}

// Gives the damaged save, the exercises that can still be read, and the text that can't.
fn damage(saved: Str) -> (Text, List<Text>, Text) {
  all: List<Text> = ["The gradebook", "The checkout", "The guest list"]
  (from, to, lost) = each(
    (`"student":"Bruno"`, `"student":"AMARA"`, "The gradebook"),
    (`"file_name":"gradebook.py"`, `"file_name":7`, "The gradebook"),
    (`"title":"The checkout"`, `"title":"","title":""`, "The checkout"),
    (`"kinds":["wrong_value"]`, `"kinds":["newer_type"]`, "The checkout"),
    (`"student":"Ada"`, `"pupil":"Ada"`, "The guest list"),
    (`{"exercises":`, `{"exorcises":`, ""),
    (`"next_id":4`, `"next_i`, ""),
  )

  expect saved.contains(from)
  damaged = saved.replace(from, to)
  (damaged, all.filter(title => title != lost), if lost.is_empty() { damaged } else { to })
}

test "whatever is damaged, the rest opens, and no later save loses the text or its notice" {
  set_time_limit(120s)
  tab = after_adas_hand_in()
  (damaged, readable, lost) = damage(saved_text(tab))
  set_save(tab, damaged)
  if each(true, false) { tab.reload() }
  expect titles(tab) == readable and notices(tab).size == 1
  for item in ["Copy for a new class", "Delete…"] {
    tab.click("More for {readable[0]}")
    tab.click(item)
  }

  tab.click("Delete")
  tab.reload()
  expect titles(tab) == readable[1..] + ["{readable[0]} (new class)"] and notices(tab).size == 1
  tab.click("Download its text")
  expect tab.downloads()[0].text().contains(lost) and damaged.contains(tab.downloads()[0].text())
}

test "a save that an earlier version set aside comes back, once, and only then is cleared" {
  set_time_limit(120s)
  tab = after_adas_hand_in()
  set_aside = saved_text(tab).replace(chens_mark, damaged_mark)
  set_save(tab, none)
  tab.store(:local, "{save_key}.unread", set_aside)
  is_full = each(false, true)
  tab.set_storage_full(is_full)
  tab.reload()
  if is_full {
    expect titles(tab).size == 5 and tab.stored(:local, "{save_key}.unread") == set_aside
    tab.set_storage_full(false)
    tab.click("The checkout")
    start_turn(tab, "Bo")
  }

  tab.visit("/")
  tab.reload()
  expect titles(tab)[3..] == ["The gradebook", "The guest list"]
  expect facts(tab)[4] == "5 faults · 1 handed in"
  expect notices(tab) == ["One exercise, “The checkout”, couldn't be read."]
  expect tab.stored(:local, "{save_key}.unread") is none
}

const samples: List<Text> = ["The gradebook", "The checkout", "The guest list"]
const refusal = "That file isn't an exercise from this page, or it's damaged."

// Zed hands in, a mark of Bruno's isn't counted, and the save loses its last brace. This gives the
// text that the page then offers.
fn cut_save_short(tab: BrowserTab) -> Text {
  tab.visit(gradebook)
  start_turn(tab, "Zed")
  add_mark(tab, 7, 7, "Resource leak")
  hand_in(tab)
  click_each(tab, ["Queue", "I'm the instructor"])
  read_results(tab, "Bruno")
  stop_counting(tab, 4, reply: "Say what goes wrong.")
  set_save(tab, saved_text(tab).strip_suffix("}"))
  tab.visit("/")
  tab.click("Download its text")
  last_download(tab).text()
}

test "a save that was damaged as a whole opens once it's mended, beside what's here" {
  set_time_limit(120s)
  tab = open_tab("/")
  text = cut_save_short(tab)
  open_file(tab, text)
  expect tab.is_visible(refusal) and titles(tab) == samples
  open_file(tab, text + "}")
  expect titles(tab) == samples + samples
  tab.reload()
  expect titles(tab) == samples + samples
  expect facts(tab)[0] == "5 faults · 7 handed in"
  expect facts(tab)[3] == "5 faults · 8 handed in"
  tab.visit("/?exercise=4&screen=scores")
  expect figures(tab, "Zed") == ["1", "0", "0"] and figures(tab, "Bruno") == ["1", "2", "0"]
  tab.click("Bruno")
  expect tab.is_visible("The instructor says: Say what goes wrong.")
}

test "if one exercise in a mended save is still damaged, the others are added, and she's told" {
  set_time_limit(120s)
  tab = open_tab("/")
  zeds_mark = `"student":"Zed","marks":[{"span":{"first":7,"last":`
  open_file(tab, cut_save_short(tab).replace("{zeds_mark}7", "{zeds_mark}99") + "}")
  expect titles(tab) == samples + samples[1..]
  expect tab.is_visible("Added “The checkout” and “The guest list”.")
  expect tab.is_visible("One exercise, “The gradebook”, couldn't be read.")
}

test "a save that was damaged twice opens once it's mended, and she's told of the older damage" {
  set_time_limit(120s)
  tab = open_tab("/")
  expect tab.count(css(".alert")) == 0
  set_save(tab, "not JSON")
  tab.reload()
  expect tab.has_text(css(".alert"), "Something that this browser had saved couldn't be read.")
  choose(tab, "The checkout", "Copy for a new class")
  set_save(tab, saved_text(tab).strip_suffix("}"))
  tab.reload()
  tab.click("Download its text")
  expect last_download(tab).name == "Saved text (unread).json"
  open_file(tab, last_download(tab).text() + "}")
  expect titles(tab) == samples + samples + ["The checkout (new class)"]
  expect tab.is_visible("Part of that file couldn't be read.")
}

// This has a reply, a ruling and a handout with a mark, and none of the samples.
fn classes_work() -> Course {
  var marked = exercise_with([entry(4, 4)]), handout = Exercise.handout(marked.program, 1)
  helpers.hand_in(edit marked, "Ana", [mark(4, 4), mark(9, 9)])
  marked.set_dismissal(named("Ana"), mark(9, 9), "It's fine.")
  marked.stop_counting(MarkAt { student: named("Ana"), position: 0, mark: mark(4, 4) }, "Lucky.")
  handout.enroll(named("Ben"))
  handout.take_step(named("Ben"), :add(mark(7, 7)))
  var course = Course()
  for exercise in [marked, handout, exercise_with([])] { course.add(exercise) }
  course
}

fn saved_exercises(tab: BrowserTab) -> List<Exercise> {
  json.decode_strict<Course>(saved_text(tab)).exercises.values()
}

test "whatever text the page offers, mending and opening it brings back all that was lost" {
  set_time_limit(120s)
  (work, tab) = (classes_work(), open_tab("/"))
  (sound, damaged) = each(
    (`"student":"Ana"`, `"student":7`),
    (`"hidden_faults":1`, `"hidden_faults":-1`),
    (`{"exercises":`, `{"exorcises":`),
    (`{"exercises":`, `junk{"exercises":`),
    (`"reply":"Lucky."`, `"reply":"Lucky.`),
    (`"next_id":4`, `"next_i`),
  )

  set_save(tab, json.encode(work).replace(sound, damaged))
  tab.reload()

  // She goes on working before she mends it.
  click_each(tab, [css(".exercises li:last-child .more button"), "Copy for a new class"])

  before = saved_exercises(tab)
  tab.click("Download its text")
  open_file(tab, last_download(tab).text().replace(damaged, sound))
  expect saved_exercises(tab) == before + work.exercises.values().filter(it => not before.has(it))
}

test "a mended save's handout is listed once, and all that's left out is counted" {
  tab = open_tab("/")
  saved = json.encode(classes_work())
  open_file(tab, saved)
  expect tab.is_visible("Added “Forty lines”, the handout “Forty lines” and “Forty lines”.")
  open_file(tab, saved.replace(`"student":"Ana"`, `"student":7`).replace("[[1,", "[null,[1,"))
  expect tab.is_visible("Added “Forty lines”.") and titles(tab).size == 7
  expect tab.is_visible("You have the handout “Forty lines” already.")
  wait(1m)
  expect tab.is_visible("2 exercises, including “Forty lines”, couldn't be read.")
}
