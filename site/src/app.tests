import test_tabs { css, open_blank_tab, open_tab }
import ./address { Screen }
import ./screens/readings { facts, titles }
import ./screens/steps { add_mark, hand_in, start_turn }

with test_tabs

test "the first screen lists the samples, and each opens its program" {
  tab = open_tab("/")
  expect titles(tab) == ["The gradebook", "The checkout", "The guest list"]
  expect facts(tab)
    == ["5 faults · 7 handed in", "6 faults · 3 handed in", "5 faults · 0 handed in"]
  tab.click("The guest list")
  expect tab.has_text(css(".listing"), "printf(name);")
}

test "the example in README.md runs as shown" {
  tab = open_tab("/")
  tab.click("The gradebook")
  start_turn(tab, "Zed")
  expect tab.attribute("Line 7", "aria-description") == `    file = open(path, newline="")`
  add_mark(tab, 7, 7, "Resource leak", note: "It's never closed.")
  hand_in(tab)
  expect tab.texts(css("h1")) == ["You caught 1 of 5"]
}

test "the main button leads to the first exercise" {
  tab = open_tab("/")
  tab.click("Start a review")
  expect tab.texts(css("h1")) == ["The gradebook"]
}

test "the notes keep the width that they're given from one screen to the next" {
  tab = open_tab("/?exercise=1")
  tab.press_in("Width of the notes", "left")
  tab.click("Class")
  tab.click("I'm the instructor")
  expect tab.attribute("Width of the notes", "aria-valuenow") == "536"
}

test "a link to a missing exercise says so" {
  tab = open_tab("/?exercise=99")
  expect tab.is_visible("That exercise isn't here")
  tab.click("See all exercises")
  expect tab.count(css(".exercises li")) == 3
}

test "the warm-up tells the fault from the decoy and from a sound line" {
  tab = open_tab("/")
  for (line, words) in [(2, "is fine"), (4, "a decoy"), (6, "Caught!")] {
    tab.click("Line {line}")
    expect tab.has_text(css(".warm-up [role=status]"), words)
  }
}

test "on a touch screen, each tap in the warm-up is a fresh guess" {
  set_time_limit(120s)
  tab = open_blank_tab()
  tab.add_touch_screen()
  tab.visit("/")
  for line in [4, 6] { tab.tap("Line {line}") }
  expect tab.has_text(css(".warm-up [role=status]"), "Caught!") and tab.count(css(".lit")) == 0
}

test "clicking and typing at random never breaks a screen" {
  set_time_limit(5m)
  for screen in Screen.all {
    tab = open_tab("/?exercise=2&screen={screen.name}", browser: screen.name)
    if screen == :review { start_turn(tab, "Ada") } else { tab.click("I'm the instructor") }
    tab.run_random_steps(40)
    expect tab.is_visible("Find the Planted Bugs")
  }
}
