import ./key { Entry, Kind, Mark }
import ./span { Span }

pub fn entry(first: Int, last: Int, kind: Kind = :logic) -> Entry {
  Entry { title: "At {first}", span: Span { first, last }, kinds: [kind] }
}

pub fn mark(first: Int, last: Int, kind: Kind = :logic) -> Mark {
  Mark { span: Span { first, last }, kind, note: "It looks wrong." }
}
