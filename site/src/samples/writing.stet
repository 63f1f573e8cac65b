// A shorthand for writing the sample exercises, which go through the same rules as anyone's own.
import ../rules/exercise { Exercise }
import ../rules/key { Entry, Kind, Mark }
import ../rules/name { Name }
import ../rules/program { Program }
import ../rules/span { Span }

pub data Turn { student: Text, marks: List<Mark> }

pub fn mark(first: Int, last: Int, kind: Kind, note: Str) -> Mark {
  Mark { span: Span { first, last }, kind, note }
}

pub fn sample(program: Program, faults: [Entry], decoys: [Entry], turns: [Turn]) -> Exercise {
  build(program, faults, decoys, turns) catch _ { panic("a sample exercise breaks the rules") }
}

fn build(program: Program, faults: [Entry], decoys: [Entry], turns: [Turn]) -> Exercise {
  var exercise = Exercise(program)
  for fault in faults { exercise.add_entry(:fault, fault) }
  for decoy in decoys { exercise.add_entry(:decoy, decoy) }
  for turn in turns {
    student = Name.of(turn.student) else panic("a sample student has no name")
    exercise.enroll(student)
    for each in turn.marks { exercise.take_step(student, :add(each)) }
    exercise.take_step(student, :hand_in)
  }

  exercise
}
