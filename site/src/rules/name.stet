// A student's name. Two names belong to the same student if their `identity` is the same, which it
// is whatever their capitals and spacing.
import unicode

pub type Name { pub readonly text: Text, pub readonly identity: Text }

// Returns none if nothing but spaces was typed.
pub fn Name.of(typed: Str) -> Name? {
  text = unicode.trim(typed).words().list().join(" ")
  if text.is_empty() { return none }
  Name { text, identity: unicode.name_key(text) }
}

pub Name is StandIn {
  fn stand_in(self) -> Text { copy @text }

  rejection = "can't be blank"

  fn from_stand_in(take typed: Text) -> Name? { Name.of(typed) }
}

expect Name.of("  Zoë   Park ")?.text == "Zoë Park"
expect Name.of(" \u{a0}") is none
