// The page's addresses are all query strings, so that it works from any folder on any static host.
import router
import ./rules/name { Name }

pub table Screen | label: Str {
  review         | "Review"
  class          | "Class"
  scores         | "Scores"
  queue          | "Queue"
  answers        | "Answer key"
}

pub live exercise_id = router.query("exercise")?.to_int()
pub live screen = Screen.from_name(router.query("screen") else "") else Screen.review
pub live student = Name.of(router.query("student") else "")

pub const home: Href = "?"

pub fn of(id: Int, screen: Screen) -> Href { "?exercise={id}&screen={screen.name}" }

pub fn of_paper(id: Int, name: Str) -> Href { "?exercise={id}&screen=scores&student={name}" }
