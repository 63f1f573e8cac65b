import test_tabs { css, open_tab }

with test_tabs

test "the first screen lists the samples, and each opens its program" {
  tab = open_tab("/")
  expect tab.texts(css(".exercises h3")) == ["The gradebook", "The checkout", "The guest list"]
  expect tab.texts(css(".facts span"))
    == ["5 faults · 7 handed in", "6 faults · 3 handed in", "5 faults · 0 handed in"]
  tab.click("The guest list")
  expect tab.has_text(css(".listing"), "printf(name);")
}

test "a link to a missing exercise says so" {
  tab = open_tab("/?exercise=99")
  expect tab.is_visible("That exercise isn't here")
  tab.click("See all exercises")
  expect tab.count(css(".exercises li")) == 3
}

test "the warm-up tells the fault from the decoy, a sound line and a wide guess" {
  tab = open_tab("/")
  for (line, words) in [(2, "is fine"), (4, "a decoy"), (6, "Caught!")] {
    tab.click("Line {line}")
    expect tab.has_text(css(".warm-up [role=status]"), words)
  }

  tab.drag("Line 1", "Line 7")
  expect tab.has_text(css(".warm-up [role=status]"), "earns nothing")
}
