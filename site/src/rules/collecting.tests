import json
import ./helpers { entry, exercise_with, hand_in, mark, named, old_file }
import ./key { Mark }
import ./program { Program }
import ./tally { papers_of }

// The handout allows far more lines than any key here.
fn file_on(program: Program, student: Str, marks: [Mark]) -> SentReview {
  var handout = Exercise.handout(program, 99)
  handout.enroll(named(student))
  for each in marks { handout.take_step(named(student), :add(each)) }
  SentReview.read(json.encode(SentReview.of(handout, named(student)))) else panic("it's unreadable")
}

fn file(student: Str, marks: [Mark]) -> SentReview {
  file_on(exercise_with([]).program, student, marks)
}

// Ana has handed in, and Ben hasn't. The allowance is 20 lines.
fn class() -> Exercise {
  var exercise = exercise_with([entry(1, 1)])
  hand_in(edit exercise, "Ana", [mark(1, 1), mark(1, 1), mark(2, 2)])
  exercise.set_dismissal(named("Ana"), mark(2, 2), "It's fine.")
  exercise.enroll(named("Ben"))
  exercise
}

test "the code has to be exactly the same, and nothing else about the program does" {
  program = class().program
  renamed = Program { ..program, title: "Other", brief: "Other", file_name: "other.c" }
  expect outcome_of(class(), file_on(renamed, "Cy", [])) == :added
  spaced = Program { ..program, source: "{program.source} " }
  expect outcome_of(class(), file_on(spaced, "Ana", class().reviews[0].marks)) == :other_code
}

test "a file is already here only if that name has handed in just those marks" {
  (ana, ben) = (class().reviews[0], class().reviews[1])
  (one, two) = (mark(1, 1), mark(2, 2))
  expect outcome_of(class(), file("ANA\u{200b}", [one, two, one])) == :already_here
  for last in [two, mark(1, 2), mark(1, 1, kind: :leak), Mark { ..one, note: "Reworded." }] {
    expect outcome_of(class(), file("Ana", [one, two, last])) == :name_taken(ana)
  }

  expect outcome_of(class(), file("Ana", [one, two])) == :name_taken(ana)
  expect outcome_of(class(), file("Ben", [])) == :name_taken(ben)
  expect outcome_of(class(), file("Cy", [one, two, one])) == :added
}

test "being over comes after being here already, and before a taken name" {
  var exercise = exercise_with(List.filled(8, entry(1, 1)))
  marks = List.filled(6, mark(1, 4))
  hand_in(edit exercise, "Ana", marks)
  exercise.remove_entry(:fault, entry(1, 1))
  expect outcome_of(exercise, file("Ana", marks)) == :already_here
  expect outcome_of(exercise, file("Ana", marks[1..] + [mark(1, 2)])) == :over(1)
  expect outcome_of(exercise, file("Cy", marks[1..] + [mark(1, 1), mark(1, 40)])) == :added
}

test "of two spellings in an old save, a file is compared with the one that it would resume" {
  second = Review { student: named("Ana\u{200b}"), is_handed_in: true }
  exercise = json.decode<Exercise>(old_file(class(), second))
  expect outcome_of(exercise, file("Ana\u{200b}", [])) == :already_here
  expect outcome_of(exercise, file("Ana", [])) == :name_taken(class().reviews[0])
}

type Six = Size where it < 6
type Sketch = List<(Six, Six, Bool)> where it.size <= 12
type Sketches = List<(Six, Sketch)> where it.size <= 8

const names: List<Text> = ["Ana", "ben", "Cy", "CY\u{200b}", "O'Dea", "O’Dea"]

test "collecting files is the same as those students handing in here, and a second time does nothing" (
  sketches: Sketches,
) {
  var by_hand = class(), files = List<SentReview>(), were_added = List<Bool>()
  for (who, sketch) in sketches {
    marks = sketch.map(((at, extra, is_fair)) => {
      mark(at + 1, at + 1 + extra, kind: if is_fair { :logic } else { :leak })
    })

    files.push(file(names[who], marks))
    var tried = by_hand
    _ = hand_in(edit tried, names[who], marks) catch _ { tried = by_hand }
    is_new = tried.reviews.size > by_hand.reviews.size
    were_added.push(is_new)
    if is_new { by_hand = tried }
  }

  var collected = class()
  expect collect(edit collected, files).map(outcome => outcome == :added) == were_added
  expect collected == by_hand and papers_of(collected) == papers_of(by_hand)
  expect not collect(edit collected, files.reversed()).has(:added) and collected == by_hand
}

fn anas_clash() -> Clash {
  Clash { sent: file("ana", List.filled(7, mark(1, 3))), here: class().reviews[0] }
}

// The allowance is 21 lines, which is just what Ana's file spends.
fn larger_class() -> Exercise {
  var exercise = class()
  for _ in 0..6 { exercise.add_entry(:fault, entry(1, 1)) }
  exercise
}

test "a replaced review keeps its place and its name, and loses its replies" {
  var exercise = larger_class()
  anas_clash().replace_in(edit exercise)
  Clash { sent: file("BEN", []), here: class().reviews[1] }.replace_in(edit exercise)
  var by_hand = larger_class().for_new_class()
  hand_in(edit by_hand, "Ana", List.filled(7, mark(1, 3)))
  hand_in(edit by_hand, "Ben", [])
  expect exercise.reviews == by_hand.reviews
  expect outcome_of(exercise, anas_clash().sent) == :already_here
}

test "a file is added under another name only if that's free" {
  var exercise = larger_class()
  for taken in ["Ana", "ben\u{200b}"] {
    expect anas_clash().add_in(edit exercise, named(taken)) fails Refusal.name_taken
  }

  anas_clash().add_in(edit exercise, named("Ana B"))
  expect exercise.reviews.map(review => review.marks.size) == [3, 0, 7]
}

test "a choice is refused once the review has changed or gone, or the file is over" {
  var exercise = larger_class()
  match each(1..=3) {
    1 => exercise.set_dismissal(named("Ana"), mark(1, 1), "")
    2 => exercise.remove_review(named("Ana"))
    else => exercise.remove_entry(:fault, entry(1, 1))
  }

  expect anas_clash().replace_in(edit exercise) fails Refusal.out_of_date
  expect anas_clash().add_in(edit exercise, named("Ana B")) fails Refusal.out_of_date
}
