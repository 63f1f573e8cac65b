// The page's addresses are all query strings, so that it works from any folder on any static host.
import router
import ./rules/name { Name }

pub table Screen | label: Str {
  review         | "Review"
  class          | "Class"
  scores         | "Scores"
  queue          | "Queue"
  answers        | "Answer key"
}

pub live exercise_id = router.query("exercise")?.to_int()
pub live screen = Screen.from_name(router.query("screen") else "") else Screen.review
pub live student = Name.of(router.query("student") else "")
pub live is_setup = router.query("setup") is not none

pub const home: Href = "?"
pub const new_exercise: Href = "?setup=yes"

pub fn of(id: Int, screen: Screen) -> Href { "?exercise={id}&screen={screen.name}" }

pub fn of_paper(id: Int, name: Str) -> Href { "?exercise={id}&screen=scores&student={name}" }

pub fn of_setup(id: Int) -> Href { "?exercise={id}&screen=answers&setup=yes" }
