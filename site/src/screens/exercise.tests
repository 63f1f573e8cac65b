import test_tabs { BrowserTab, css, open_tab }
import ../address { Screen }
import ./readings { marks }
import ./round_trip { get_handout, open_handout }
import ./saves { current_save }
import ./steps {
  add_mark, checkout, click_each, gradebook, guest_list, hand_in, open_as_instructor, start_turn,
}

with test_tabs

type Visitor = stranger | marking | handed_in | handed_in_elsewhere | instructor

fn open_as(visitor: Visitor) -> BrowserTab {
  if visitor == :instructor { return open_as_instructor(gradebook, "class") }
  tab = open_tab(if visitor == :handed_in_elsewhere { "/?exercise=2" } else { gradebook })
  if visitor != :stranger { start_turn(tab, "Ada") }
  if visitor is :handed_in | :handed_in_elsewhere { hand_in(tab) }
  tab
}

table screens_open_to(visitor: Visitor) -> List<Screen> {
  :instructor => [:class, :scores, :queue, :answers]
  :handed_in  => [:class, :scores]
  else        => []
}

test "the curtain is over just the screens that a visitor may not see, whatever the address" {
  set_time_limit(120s)
  visitor = each(Visitor.stranger, :marking, :handed_in, :handed_in_elsewhere, :instructor)
  tab = open_as(visitor)
  for screen in [Screen.class, :scores, :queue, :answers] {
    for rest in ["", "&student=Amara&setup=yes"] {
      tab.visit("{gradebook}&screen={screen.name}{rest}")
      expect tab.is_visible("The answers are behind here")
        == not screens_open_to(visitor).has(screen)
    }
  }
}

// Gives what shows at each point of a turn, up to handing in.
fn turn_on(tab: BrowserTab) -> List<Text> {
  var seen = [tab.screen()].list()
  start_turn(tab, "Ada")
  for (line, kind) in [(26, "Security hole"), (9, "Wrong logic"), (4, "Off by one")] {
    add_mark(tab, line, line, kind)
    seen.push("{tab.screen()} {tab.count(css(".tint"))} {tab.count(css(".pin"))}")
  }

  tab.click("Hand in my review")
  seen + [tab.screen()]
}

test "a student's turn looks the same whatever the key says" {
  changed = open_as_instructor(guest_list, "answers")
  changed.click("Edit fault 4")
  changed.click("Line 1")
  changed.type("Title", "Something else")
  changed.click("Save fault")
  changed.click("Hide answers")
  plain = open_tab("{guest_list}&screen=review", browser: "laptop")
  expect turn_on(changed) == turn_on(plain)
  for tab in [changed, plain] { tab.click("Hand in") }
  expect changed.texts(css("h1")) == ["You caught 0 of 5"]
  expect plain.texts(css("h1")) == ["You caught 1 of 5"]
}

test "a student who opens another exercise doesn't land in a namesake's results" {
  tab = open_tab(guest_list)
  start_turn(tab, "Chen")
  tab.visit(gradebook)
  expect tab.texts(css("h1")) == ["The gradebook"]
  tab.click("Start my review")
  expect tab.is_visible("Chen has already handed in")
}

// There's a Kim in every exercise, who has got as far as `stage`.
type Stage = started | finished

fn seat_kim_everywhere(stage: Stage) {
  tab = open_tab("/")
  for exercise in [gradebook, checkout] {
    tab.visit(exercise)
    start_turn(tab, "Kim")
    if stage == :finished { hand_in(tab) }
  }
}

test "a tab opens a review just in the exercise where its student last gave their name" {
  set_time_limit(120s)
  stage = each(Stage.started, :finished)
  seat_kim_everywhere(stage)
  tab = open_tab("/")
  for signed_in in [gradebook, checkout] {
    tab.visit(signed_in)
    start_turn(tab, "kim")
    tab.click("That's me")
    for opened in [gradebook, checkout] {
      is_own = opened == signed_in
      tab.visit("{opened}&screen=review")
      expect tab.is_visible("Whose turn is it?") == not is_own
      expect tab.is_visible("Hand in my review") == (is_own and stage == :started)
      tab.click("Class")
      expect tab.is_visible("What the class walked past") == (is_own and stage == :finished)
    }
  }
}

test "a turn that an earlier version saved with no exercise asks for the name again" {
  tab = open_tab(guest_list)
  start_turn(tab, "Ada")
  add_mark(tab, 26, 26, "Security hole")
  tab.store(:session, "seat", `{"student":"Ada"}`)
  tab.reload()
  start_turn(tab, "Ada")
  tab.click("That's me")
  expect marks(tab) == ["Security hole, line 26"]
}

const page_title = "Find the Planted Bugs"

fn asks_for_name(tab: BrowserTab) -> Bool {
  tab.is_visible("Whose turn is it?")
    and tab.value("Your name") == ""
    and tab.count(css(".pin, .mark, .pair")) == 0
}

test "whoever comes after a student who left by the page's title is asked for their name" {
  set_time_limit(120s)
  tab = open_tab(gradebook)
  start_turn(tab, "Zed")
  add_mark(tab, 7, 7, "Resource leak")
  hand_in(tab)
  tab.click(page_title)
  way_in = each("Start a review", "The gradebook", "Back")
  if way_in == "Back" { tab.back() } else { tab.click(way_in) }
  expect asks_for_name(tab)
  start_turn(tab, "Zed")
  tab.click("That's me")
  expect tab.texts(css("h1")) == ["You caught 1 of 5"]
  click_each(tab, [page_title, "Start a review"])
  start_turn(tab, "Yan")
  expect tab.is_visible("You haven't marked anything yet.")
}

test "the page's title ends a turn on a handout too, and a reload doesn't" {
  set_time_limit(120s)
  tab = open_handout(get_handout(open_tab("/")))
  start_turn(tab, "Zed")
  add_mark(tab, 7, 7, "Resource leak")
  click_each(tab, [page_title, "The gradebook (handout)"])
  expect asks_for_name(tab)
  start_turn(tab, "Zed")
  tab.click("That's me")
  for _ in 0..2 {
    expect marks(tab) == ["Resource leak, line 7"]
    tab.reload()
  }
}

type WayOut = title | back | address | odd_address | missing_exercise | cancelled_setup

fn go_to_first_screen(tab: BrowserTab, way: WayOut) {
  match way {
    :title => tab.click(page_title)
    :back => tab.back()
    :address => tab.visit("/")
    :odd_address => tab.visit("/?exercise=first")
    :missing_exercise => {
      tab.visit("/?exercise=99")
      tab.click("See all exercises")
    }
    :cancelled_setup => {
      tab.visit("/?setup=yes")
      tab.click("Cancel")
    }
  }

  expect tab.is_visible("Exercises")
}

test "however the first screen is reached, no screen shows a review until a name is given" {
  set_time_limit(120s)
  (tab, other) = (open_tab("/"), open_tab(gradebook))
  start_turn(other, "Yan")
  if each(true, false) { tab.click("The gradebook") } else { tab.visit(gradebook) }
  start_turn(tab, "Zed")
  add_mark(tab, 7, 7, "Resource leak")
  is_handed_in = each(true, false)
  if is_handed_in { hand_in(tab) }
  saved = current_save(tab)
  way = each(WayOut.title, :back, :address, :odd_address, :missing_exercise, :cancelled_setup)
  go_to_first_screen(tab, way)
  if way == :back { tab.forward() } else { tab.click("Start a review") }
  expect asks_for_name(tab)
  for screen in ["Class", "Scores"] {
    tab.click(screen)
    expect tab.is_visible("The answers are behind here")
  }

  tab.visit(gradebook)
  expect asks_for_name(tab)

  // His review is as he left it, and the turn in the other tab goes on.
  expect current_save(tab) == saved and other.is_visible("Hand in my review")
}

test "the instructor is still the instructor after the first screen" {
  tab = open_as_instructor(gradebook, "answers")
  tab.click(page_title)
  tab.back()
  expect tab.texts(css("h1")) == ["Answer key"]
}
