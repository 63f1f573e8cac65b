// What the page does when its storage is full or damaged.
import test_tabs { BrowserTab, css, open_tab }
import ./screens/steps { add_mark, guest_list, hand_in, start_turn }

with test_tabs

fn marks(tab: BrowserTab) -> List<Text> { tab.texts(css(".mark h3")) }

fn shows_answers(tab: BrowserTab) -> Bool {
  tab.has_text(css("body"), "There's no room for the terminator")
}

test "a hand-in that can't be saved doesn't happen, and can be tried again" {
  tab = open_tab(guest_list)
  start_turn(tab, "Ada")
  add_mark(tab, 11, 11, "Off by one")
  tab.set_storage_full(true)
  always(() => not shows_answers(tab), () => hand_in(tab))
  expect tab.has_text(css(".toasts"), "Your review couldn't be saved, so it isn't handed in.")
  expect marks(tab) == ["Off by one, line 11"]
  tab.click("Class")
  expect tab.is_visible("The answers are behind here")
  tab.click("Go to my review")
  tab.set_storage_full(false)
  hand_in(tab)
  expect tab.texts(css("h1")) == ["You caught 1 of 5"] and shows_answers(tab)
  tab.reload()
  expect tab.texts(css("h1")) == ["You caught 1 of 5"]
}
