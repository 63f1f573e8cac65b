// How the page tests read and damage what the page has saved.
import test_tabs { BrowserTab }

// This isn't taken from course.stet, so that a change of key, which would lose old saves, is
// noticed.
pub const save_key = "planted-bugs"

// This is none until the page first saves.
pub fn current_save(tab: BrowserTab) -> Text? { tab.stored(:local, save_key) }

pub fn saved_text(tab: BrowserTab) -> Text { current_save(tab) else panic("nothing is saved") }

// The page takes this for another tab's save.
pub fn set_save(tab: BrowserTab, text: Str?) { tab.store(:local, save_key, text) }

pub fn replace_in_save(tab: BrowserTab, from: Str, to: Str) {
  saved = saved_text(tab)
  expect saved.contains(from)
  set_save(tab, saved.replace(from, to))
}
