import json
import ./exercise { Exercise, Review }
import ./name { Name }
import ./program { Program }
import ./key { Entry, Kind, Mark }
import ./span { Span }

pub fn named(text: Str) -> Name { Name.from_typed(text) else panic("the name is blank") }

pub fn texts(names: [Name]) -> List<Text> { names.map(name => name.text) }

pub fn entry(first: Int, last: Int, kind: Kind = :logic) -> Entry {
  Entry { title: "At {first}", span: Span { first, last }, kinds: [kind] }
}

pub fn mark(first: Int, last: Int, kind: Kind = :logic) -> Mark {
  Mark { span: Span { first, last }, kind, note: "It looks wrong." }
}

// Its program has the lines "line 1" to "line 40".
pub fn exercise_with(faults: [Entry], decoys: [Entry] = []) -> Exercise {
  source = List.filled_by(40, at => "line {at + 1}").join("\n")
  var exercise = Exercise(Program { title: "Forty lines", source })
  for fault in faults { exercise.add_entry(:fault, fault) }
  for decoy in decoys { exercise.add_entry(:decoy, decoy) }
  exercise
}

pub fn hand_in(edit exercise: Exercise, student: Str, marks: [Mark]) {
  exercise.enroll(named(student))
  for each in marks { exercise.take_step(named(student), :add(each)) }
  exercise.take_step(named(student), :hand_in)
}

// These 56 marks cover the gradebook's 34 lines, five at a time, in every type.
pub fn blanket_marks() -> List<Mark> {
  var marks = List<Mark>()
  for first in 1..=34 by 5 {
    for kind in Kind.all { marks.push(mark(first, min(first + 4, 34), kind: kind)) }
  }

  marks
}

// Puts a review first in an exercise's JSON, as a version with fewer rules could have saved it.
pub fn old_file(exercise: Exercise, review: Review) -> Text {
  comma = if exercise.reviews.is_empty() { "" } else { "," }
  json.encode(exercise).replace(`"reviews":[`, `"reviews":[` + json.encode(review) + comma)
}
