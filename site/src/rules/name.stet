// A student's name. Its `identity` ignores capitals and spacing, and picks out one review. It can't
// ignore more, since an old save may have a review for each of two spellings. `is_like` does, and
// says whether a name that's typed is someone who has a review already.
import unicode

pub type Name { pub readonly text: Text, pub readonly identity: Text }

const invisibles: List<Text> = [
  "\u{200b}",
  "\u{200c}",
  "\u{200d}",
  "\u{2060}",
  "\u{feff}",
  "\u{ad}",
]

const apostrophes: List<Text> = ["‘", "’", "ʼ"]

fn plain_spelling(name: Str) -> Text {
  var text: Text = name
  for invisible in invisibles { text = text.replace(invisible, "") }
  for apostrophe in apostrophes { text = text.replace(apostrophe, "'") }
  unicode.name_key(unicode.words(text).join(" "))
}

pub fn Name.is_like(self, other: Name) -> Bool {
  plain_spelling(@identity) == plain_spelling(other.identity)
}

// This is for a name that a person gives. Returns none if nothing that shows was typed.
pub fn Name.from_typed(typed: Str) -> Name? {
  if plain_spelling(typed).is_empty() { return none }

  // `words` would take this invisible character for a space.
  Name.of(unicode.words(typed.replace("\u{feff}", "")).join(" "))
}

// This reads a name that was saved, and leaves any no-break space inside it. Otherwise it could
// turn into a classmate's, and an exercise that has a student twice can't be read.
pub fn Name.of(typed: Str) -> Name? {
  text = unicode.trim(typed).words().list().join(" ")
  if text.is_empty() { return none }
  Name { text, identity: unicode.name_key(text) }
}

pub Name is StandIn {
  fn stand_in(self) -> Text { copy @text }

  rejection = "can't be blank"

  fn from_stand_in(take typed: Text) -> Name? { Name.of(typed) }
}

expect Name.from_typed("  Zoë   Park ")?.text == "Zoë Park"
expect Name.from_typed(" \u{a0}") is none
