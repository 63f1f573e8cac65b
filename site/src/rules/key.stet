// The instructor's answer key, the students' marks, and what it takes for one to match the other.
import json { Json }
import ./span { Span }

pub table Kind  | label: Str       | hint: Str {
  boundary      | "Off by one"     | "A limit, an index or a count is just out."
  logic         | "Wrong logic"    | "A condition, an order or a formula is wrong."
  missing_check | "Missing check"  | "Something empty, absent or invalid gets through."
  wrong_value   | "Wrong value"    | "The wrong variable, unit or type is used."
  shared_state  | "Shared state"   | "Data is changed while something else relies on it."
  leak          | "Resource leak"  | "Memory, a file or a lock is never given back."
  errors        | "Error handling" | "A failure is ignored, hidden or misreported."
  security      | "Security hole"  | "An attacker could make use of it."
}

pub Kind is Json

pub type Words = Text where not it.is_blank(), "can't be blank"
pub type Kinds = List<Kind> where it.size >= 1, "needs a fault type"

// A fault, or a decoy that only looks like one.
pub data Entry {
  title: Words,
  why: Text = "",
  span: Span,
  also_at: List<Span> = [],   // These are the other places where it could fairly be noticed.
  kinds: Kinds,               // These are the types that it could fairly be called.
  overrules: List<Int> = [],  // These are the rulings that gave way so that it credited everyone.
}

pub Entry is Json

// The instructor's word that a mark doesn't count. Its number is for a new fault to name it by.
pub data Ruling { number: Int, reply: Text }
pub Ruling is Json

// A mark that a new fault has credited can be ruled on again, so it may have several rulings.
pub data Mark {
  span: Span,
  kind: Kind,
  note: Words,
  dismissal: Text? = none,  // If the instructor has dismissed the mark, this is her reply.
  rulings: List<Ruling> = [],
}

pub Mark is Json { omits_defaults = true }

// `widest` is the most lines that a mark can cover and still count.
pub data Key { faults: List<Entry>, decoys: List<Entry>, widest: Int }

// A mark can cover five lines, but never more than a quarter of a very short program.
pub fn widest_mark(line_count: Int) -> Int {
  claim 1 <= result <= 5
  claim result == 1 or result * 4 <= line_count
  claim result == 5 or (result + 1) * 4 > line_count

  (line_count / 4).clamp(1, 5)
}

pub fn Entry.places(self) -> List<Span> { [@span] + @also_at }

pub fn Entry.if_every_ruling_stood(self) -> Entry {
  claim result.overrules.is_empty() and result == Entry { ..self, overrules: result.overrules }

  Entry { ..self, overrules: [] }
}

pub fn Entry.touches(self, span: Span) -> Bool {
  @span.overlaps(span) or @also_at.any(place => place.overlaps(span))
}

pub fn Mark.is_wider_than(self, widest: Int) -> Bool { @span.size() > widest }

// How much of its review's allowance the mark spends.
pub fn Mark.cost(self, widest: Int) -> Int {
  if @is_wider_than(widest) { 0 } else { @span.size() }
}

pub fn Mark.fits(self, entry: Entry, widest: Int) -> Bool {
  claim result
    == (@span.last - @span.first < widest
      and entry.kinds.has(@kind)
      and (entry.span.overlaps(@span) or any place in entry.also_at { place.overlaps(@span) }))

  not @is_wider_than(widest) and entry.kinds.has(@kind) and entry.touches(@span)
}

pub fn Mark.is_ruled_on(self) -> Bool { not @rulings.is_empty() }

pub fn Mark.can_earn(self, fault: Entry, widest: Int) -> Bool {
  claim result
    == (@fits(fault, widest) and every ruling in @rulings { fault.overrules.has(ruling.number) })

  @fits(fault, widest) and @rulings.all(ruling => fault.overrules.has(ruling.number))
}

// The student's own part of the mark is the same, whatever the instructor has said of it.
pub fn Mark.says_the_same_as(self, other: Mark) -> Bool {
  claim result == (@span == other.span and @kind == other.kind and @note == other.note)

  other == Mark { ..self, dismissal: other.dismissal, rulings: other.rulings }
}

// How far a span is from the nearest of the entry's places.
pub fn Entry.distance(self, span: Span) -> Int {
  var nearest = @span.distance(span)
  for place in @also_at { nearest = min(nearest, place.distance(span)) }
  nearest
}
