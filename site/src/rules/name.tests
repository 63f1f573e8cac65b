import json

test "every kind of space is the same space" {
  space = each("\u{a0}", " \u{a0}", "\u{2003}", "\u{202f}", "\u{3000} ", "\t")
  expect Name.from_typed("{space}Zoë{space}Park{space}")?.text == "Zoë Park"
}

test "an accent is the same however it was typed, but it counts" {
  expect Name.from_typed("ZOE\u{308}")?.identity == Name.from_typed("zoë")?.identity
  expect Name.from_typed("Zoe")?.identity != Name.from_typed("Zoë")?.identity
}

expect Name.from_typed("\u{200b}") is none and Name.from_typed("\u{ad} \u{2060}") is none

test "a name is the same student once it has been saved and read back" (typed: Text) {
  name = Name.from_typed(typed) else return
  expect json.try_decode<Name>(json.encode(name)) == name
}
