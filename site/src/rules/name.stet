// A student's name. Two names belong to the same student if their `identity` is the same, which it
// is whatever capitals and spacing they were typed with.
import unicode

pub type Name { pub readonly text: Text, pub readonly identity: Text }

// This is for a name that a person gives. Returns none if nothing but spaces was typed.
pub fn Name.from_typed(typed: Str) -> Name? {
  if typed.is_blank() { return none }
  Name.of(unicode.words(typed).join(" "))
}

// This reads a name that was saved, and leaves any no-break space inside it. Otherwise it could
// turn into a classmate's, and an exercise that has a student twice can't be read.
pub fn Name.of(typed: Str) -> Name? {
  text = unicode.trim(typed).words().list().join(" ")
  if text.is_empty() { return none }
  Name { text, identity: unicode.name_key(text) }
}

pub Name is StandIn {
  fn stand_in(self) -> Text { copy @text }

  rejection = "can't be blank"

  fn from_stand_in(take typed: Text) -> Name? { Name.of(typed) }
}

expect Name.from_typed("  Zoë   Park ")?.text == "Zoë Park"
expect Name.from_typed(" \u{a0}") is none
