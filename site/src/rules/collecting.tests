import json
import ./helpers { entry, exercise_with, hand_in, mark, named, old_file }
import ./key { Kind, Mark }
import ./program { Program }
import ./tally { papers_of }

// The handout allows far more lines than any key here.
fn file_on(program: Program, student: Str, marks: [Mark]) -> SentReview {
  var handout = Exercise.handout(program, 99)
  handout.enroll(named(student))
  for each in marks { handout.take_step(named(student), :add(each)) }
  SentReview.read(json.encode(SentReview.of(handout, named(student)))) else panic("it's unreadable")
}

fn file(student: Str, marks: [Mark]) -> SentReview {
  file_on(exercise_with([]).program, student, marks)
}

// Ana has handed in, and Ben hasn't. The allowance is 20 lines.
fn class() -> Exercise {
  var exercise = exercise_with([entry(1, 1)])
  hand_in(edit exercise, "Ana", [mark(1, 1), mark(1, 1), mark(2, 2)])
  exercise.set_dismissal(named("Ana"), mark(2, 2), "It's fine.")
  exercise.enroll(named("Ben"))
  exercise
}

test "the code has to be exactly the same, and nothing else about the program does" {
  program = class().program
  renamed = Program { ..program, title: "Other", brief: "Other", file_name: "other.c" }
  expect outcome_of(class(), file_on(renamed, "Cy", [])) == :added
  spaced = Program { ..program, source: "{program.source} " }
  expect outcome_of(class(), file_on(spaced, "Ana", class().reviews[0].marks)) == :other_code
}

test "a file is already here only if that name has handed in just those marks" {
  (ana, ben) = (class().reviews[0], class().reviews[1])
  (one, two) = (mark(1, 1), mark(2, 2))
  expect outcome_of(class(), file("ANA\u{200b}", [one, two, one])) == :already_here
  for last in [two, mark(1, 2), mark(1, 1, kind: :leak), Mark { ..one, note: "Reworded." }] {
    expect outcome_of(class(), file("Ana", [one, two, last])) == :name_taken(ana)
  }

  expect outcome_of(class(), file("Ana", [one, two])) == :name_taken(ana)
  expect outcome_of(class(), file("Ben", [])) == :name_taken(ben)
  expect outcome_of(class(), file("Cy", [one, two, one])) == :added
}

test "being over comes after being here already, and before a taken name" {
  var exercise = exercise_with(List.filled(8, entry(1, 1)))
  marks = List.filled(6, mark(1, 4))
  hand_in(edit exercise, "Ana", marks)
  exercise.remove_entry(:fault, entry(1, 1))
  expect outcome_of(exercise, file("Ana", marks)) == :already_here
  expect outcome_of(exercise, file("Ana", marks[1..] + [mark(1, 2)])) == :over(1)
  expect outcome_of(exercise, file("Cy", marks[1..] + [mark(1, 1), mark(1, 40)])) == :added
}

test "of two spellings in an old save, a file is compared with the one that it would resume" {
  second = Review { student: named("Ana\u{200b}"), is_handed_in: true }
  exercise = json.decode<Exercise>(old_file(class(), second))
  expect outcome_of(exercise, file("Ana\u{200b}", [])) == :already_here
  expect outcome_of(exercise, file("Ana", [])) == :name_taken(class().reviews[0])
}

type Six = Size where it < 6
type Sketch = List<(Six, Six, Bool)> where it.size <= 12
type Sketches = List<(Six, Sketch)> where it.size <= 8

const names: List<Text> = ["Ana", "ben", "Cy", "CY\u{200b}", "O'Dea", "O’Dea"]

test "collecting files is the same as those students handing in here, and a second time does nothing" (
  sketches: Sketches,
) {
  var by_hand = class(), files = List<SentReview>(), were_added = List<Bool>()
  for (who, sketch) in sketches {
    marks = sketch.map(((at, extra, is_fair)) => {
      mark(at + 1, at + 1 + extra, kind: if is_fair { :logic } else { :leak })
    })

    files.push(file(names[who], marks))
    var tried = by_hand
    _ = hand_in(edit tried, names[who], marks) catch _ { tried = by_hand }
    is_new = tried.reviews.size > by_hand.reviews.size
    were_added.push(is_new)
    if is_new { by_hand = tried }
  }

  var collected = class()
  expect collect(edit collected, files).map(outcome => outcome == :added) == were_added
  expect collected == by_hand and papers_of(collected) == papers_of(by_hand)
  expect not collect(edit collected, files.reversed()).has(:added) and collected == by_hand
}
