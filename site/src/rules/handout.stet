// The file that takes an exercise to the students' own devices.
import json { Json }
import ./exercise { Exercise }
import ./program { Program }

// The program goes by another name, or the file could be read as an exercise with an empty key.
data Handout { program: Program, fault_count: Size }

Handout is Json {
  is_saved = true
  program as "handout"
}

pub fn write_handout(exercise: Exercise) -> Text {
  json.pretty(json.encode(Handout { program: exercise.program, fault_count: exercise.faults.size }))
}

pub fn read_handout(text: Str) -> Exercise? {
  handout = try json.try_decode<Handout>(text)
  Exercise.handout(handout.program, handout.fault_count)
}

// Not a byte of the file depends on the reviews, or on anything in the key but the count of faults.
pub proof fn gives_nothing_away(one: Exercise, other: Exercise) {
  require one.program == other.program and one.faults.size == other.faults.size
  claim write_handout(one) == write_handout(other)
}
