// Lists, as they go in a sentence.
import ./rules/name { Name }

// As in "Ana, Ben and Cy".
pub fn list_names(names: [Name]) -> Text { in_words(names.map(name => name.text)) else "nobody" }

// Gives "a, b and c", or none for an empty list.
pub fn in_words(items: [Text]) -> Text? {
  last = try items.last()
  if items.size == 1 { last } else { "{items[..items.size - 1].join(", ")} and {last}" }
}
