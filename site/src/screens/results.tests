import test_tabs { BrowserTab, css, open_tab }
import ./readings { figures, heat, pins, tinted }
import ./steps { add_mark, checkout, gradebook, guest_list, hand_in, start_turn }

with test_tabs

// Ada catches faults 2 and 4, and makes one mark of every other sort.
fn adas_results() -> BrowserTab {
  tab = open_tab(gradebook)
  start_turn(tab, "Ada")
  add_mark(tab, 4, 4, "Off by one")
  add_mark(tab, 10, 10, "Resource leak", note: "It returns with the file open.")
  add_mark(tab, 19, 19, "Off by one", note: "Needs >=.")
  add_mark(tab, 23, 28, "Error handling")
  add_mark(tab, 30, 30, "Off by one")
  add_mark(tab, 14, 14, "Security hole")
  hand_in(tab)
  tab
}

test "each fault is shown with the mark that caught it, or with why none did" {
  tab = adas_results()
  expect tab.texts(css("h1")) == ["You caught 2 of 5"]
  expect [1, 2, 3, 4, 5].map(n => tab.count(css(".tray span:nth-child({n}) .loose")))
    == [1, 0, 1, 0, 1]
  expect tab.count(css(".tray .beetle")) == 5
  expect tab.texts(css(".pair .outcome"))
    == ["Walked past", "Caught", "Walked past", "Caught", "Walked past"]
  expect tab.texts(css(".matched .tag")) == ["B", "A"]
  expect tab.texts(css(".matched small")) == ["Resource leak, line 10", "Off by one, line 4"]
  expect tab.texts(css(".matched .note"))[0] == "It returns with the file open."
  expect tab.texts(css(".near-miss")) == [
    "Mark F is here, but it says “Security hole”, so the instructor will judge it.",
    "Mark D is here, but it's too wide to count.",
  ]
}

test "the marks that earned nothing each say why" {
  tab = adas_results()
  expect tab.texts(css(".other-mark .tag")) == ["C", "D", "E", "F"]
  expect tab.texts(css(".other-mark .outcome"))
    == ["Fault 4 again", "Too wide", "A decoy", "Waiting"]
  expect tab.texts(css(".verdict-reason"))[2]
    == "It only looks wrong. The number is a place to print and not an index, so 1 is right."
}

test "classmates are counted without the student, and can be read" {
  tab = adas_results()
  expect tab.texts(css("p.summary, p.still-waiting")) == [
    "The rest of the class averages 2.6.",
    "1 mark is waiting for the instructor, so the score may still rise.",
  ]
  expect tab.texts(css("summary")) == [1, 6, 2, 5, 4].map(n => "{n} of 7 classmates caught it")
  tab.click("2 of 7 classmates caught it")
  expect tab.texts(css("details[open] .quote strong")) == ["Amara", "Emeka"]
  expect [19, 30].map(line => heat(tab, line)) == ["6 at 85%", "3 at 42%"]
}

test "the margins pin each mark and each place in the key to its lines" {
  tab = adas_results()
  expect pins(tab, "You")[2..4] == ["C at 19 / span 1", "D at 23 / span 6"]
  expect pins(tab, "Key")[..3] == ["1 at 6 / span 1", "1 at 25 / span 1", "1 at 33 / span 2"]
  expect tab.texts(css("[data-lane=Key] .tone-found")) == ["2", "2", "4", "4"]
  expect ["found", "quiet", "decoy", "waiting"].map(
    tone => tab.texts(css("[data-lane=You] .tone-{tone}")).join(" ")
  ) == ["A B", "C D", "E", "F"]
  expect tinted(tab, "found") == [7, 19] and tinted(tab, "missed") == [6, 14, 26, 27]
}

test "pointing at a fault lights up each of its places" {
  set_time_limit(120s)
  tab = open_tab(gradebook)
  start_turn(tab, "Freya")
  tab.click("That's me")
  tab.hover(css("h3", text: "The file is never closed"))
  expect tab.count(css(".lit")) == 2 and tab.count(css("#line-7.lit, #line-10.lit")) == 2
}

test "of two marks on a fault, the closer earns it, and the other isn't a false alarm" {
  tab = open_tab(gradebook)
  start_turn(tab, "Zed")
  add_mark(tab, 6, 8, "Resource leak")
  add_mark(tab, 7, 7, "Resource leak")
  hand_in(tab)
  expect tab.texts(css("h1")) == ["You caught 1 of 5"]
  expect tab.texts(css(".pair:has(.matched) .tag")) == ["2", "B"]
  expect tab.texts(css(".other-mark .tag")) == ["A"]
  expect tab.texts(css(".other-mark .outcome")) == ["Fault 2 again"]
  expect tab.is_visible("It's a real fault, but each fault pays only once.")
  expect figures(tab, "Zed") == ["1", "0", "0"]
}

test "one mark over two faults earns only one" {
  tab = open_tab(checkout)
  start_turn(tab, "Ada")
  add_mark(tab, 30, 34, "Missing check")
  hand_in(tab)
  expect tab.texts(css("h1")) == ["You caught 1 of 6"]
  expect tab.texts(css(".near-miss")).last() == "Mark A is here, but it has already earned fault 5."
}

test "the answers are gone for the next student, and a review can't be done twice" {
  tab = open_tab(guest_list)
  start_turn(tab, "Ada")
  hand_in(tab)
  expect tab.texts(css("h1")) == ["You caught 0 of 5"]
  expect tab.is_visible("Nobody else has handed in yet.") and tab.is_visible("Strangers get in")
  tab.click("Next student")
  expect not tab.is_visible("Strangers get in") and tab.count(css(".pin, .tint, .lit")) == 0
  start_turn(tab, "ada")
  tab.click("Go back")
  expect tab.is_visible("Whose turn is it?")
  tab.click("Start my review")
  tab.click("That's me")
  expect tab.texts(css("h1")) == ["You caught 0 of 5"]
}

test "a name that's pasted with a no-break space doesn't get a second review" {
  tab = open_tab(guest_list)
  start_turn(tab, "Ada King")
  hand_in(tab)
  tab.click("Next student")
  start_turn(tab, "Ada\u{a0}King")
  expect tab.is_visible("Ada King has already handed in")
}
