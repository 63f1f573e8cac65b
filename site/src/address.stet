// The page's addresses are all query strings, so that it works from any folder on any static host.
import router

pub table Screen | label: Str {
  review         | "Review"
}

pub live exercise_id = router.query("exercise")?.to_int()
pub live screen = Screen.from_name(router.query("screen") else "") else Screen.review

pub const home: Href = "?"

pub fn of(id: Int, screen: Screen) -> Href { "?exercise={id}&screen={screen.name}" }
