// Not counting a mark, counting it again, and overruling that with a new fault.
import json
import ./entry_draft { EntryDraft }
import ./exercise { Exercise, MarkAt, Refusal }
import ./grading { Verdict }
import ./helpers { entry, exercise_with, hand_in, mark, named }
import ./key { Entry, Mark }
import ./tally { papers_of }

fn marked(faults: [Entry], marks: [Mark], decoys: [Entry] = []) -> Exercise {
  var exercise = exercise_with(faults, decoys: decoys)
  hand_in(edit exercise, "Ana", marks)
  exercise
}

fn anas(exercise: Exercise, position: Size) -> MarkAt {
  MarkAt { student: named("Ana"), position, mark: exercise.reviews[0].marks[position] }
}

fn stop(edit exercise: Exercise, position: Size, reply: Str = "Lucky.") {
  target = anas(exercise, position)
  exercise.stop_counting(target, reply)
}

fn count_again(edit exercise: Exercise, position: Size) {
  target = anas(exercise, position)
  exercise.count_again(target)
}

fn verdicts(exercise: Exercise) -> List<Verdict> { papers_of(exercise)[0].grade.verdicts }

test "a mark that isn't counted earns no fault, and isn't on a decoy or in the queue" {
  var exercise = marked([entry(4, 4), entry(5, 5)], [mark(4, 6)], decoys: [entry(6, 6)])
  stop(edit exercise, 0, reply: "")
  expect verdicts(exercise) == [:not_counted] and papers_of(exercise)[0].false_alarms() == 1
  for fault in [entry(4, 4), entry(5, 5)] { exercise.remove_entry(:fault, fault) }
  expect verdicts(exercise) == [:not_counted]
  exercise.remove_entry(:decoy, entry(6, 6))
  expect verdicts(exercise) == [:not_counted]
}

test "each of two marks that are alike is ruled on alone" {
  var exercise = marked([entry(4, 4)], [mark(4, 4), mark(4, 4)])
  stale = anas(exercise, 0)
  stop(edit exercise, 0)
  expect exercise.stop_counting(stale, "Again.") fails Refusal.not_earning
  expect verdicts(exercise) == [:not_counted, :found(0)]
  stop(edit exercise, 1)
  count_again(edit exercise, 1)
  expect verdicts(exercise) == [:not_counted, :found(0)]
}

test "a mark that was once dismissed keeps that reply through a ruling" {
  var exercise = marked([], [mark(4, 4)])
  exercise.set_dismissal(named("Ana"), mark(4, 4), "It's fine.")
  exercise.add_entry(:fault, entry(4, 4))
  before = copy exercise
  stop(edit exercise, 0)
  count_again(edit exercise, 0)
  expect exercise == before
}

test "only a mark that's earning something, in a review that's handed in, can be ruled on" {
  var exercise = marked([entry(4, 4)], [mark(4, 4), mark(4, 5), mark(9, 9), mark(1, 9)])
  first = anas(exercise, 0)
  for position in 1..4 {
    expect stop(edit exercise, position) fails Refusal.not_earning
  }

  expect exercise.count_again(first) fails Refusal.out_of_date
  for target in [MarkAt { ..first, position: 1 }, MarkAt { ..first, position: 4 }] {
    expect exercise.stop_counting(target, "") fails Refusal.mark_gone
  }

  exercise.remove_review(named("Ana"))
  expect exercise.stop_counting(first, "") fails Refusal.mark_gone
  exercise.enroll(named("Ana"))
  exercise.take_step(named("Ana"), :add(mark(4, 4)))
  expect exercise.stop_counting(first, "") fails Refusal.mark_gone
}

test "a fault that's moved onto a mark that isn't counted doesn't credit it" {
  var exercise = marked([entry(4, 4), entry(9, 9)], [mark(4, 4)])
  stop(edit exercise, 0)
  draft = EntryDraft.of(:fault, entry(4, 5), original: entry(9, 9))
  expect draft.effect_on(exercise) is some(effect) and (effect.gainers + effect.spent).is_empty()
  draft.save_in(edit exercise, entry(4, 5))
  expect verdicts(exercise) == [:not_counted]
}

fn add_fault(edit exercise: Exercise, fault: Entry) {
  EntryDraft.of(:fault, fault).save_in(edit exercise, fault)
}

fn rewrite_fault(edit exercise: Exercise, position: Size, fault: Entry) {
  EntryDraft.of(:fault, fault, original: copy exercise.faults[position])
    .save_in(edit exercise, fault)
}

test "a new fault credits a mark that isn't counted, and the ruling lasts for the other faults" {
  var exercise = marked([entry(4, 4), entry(9, 9)], [mark(4, 6)])
  stop(edit exercise, 0)
  add_fault(edit exercise, entry(6, 6))
  expect verdicts(exercise) == [:found(2)]
  rewrite_fault(edit exercise, 2, entry(5, 6))
  exercise.remove_entry(:fault, entry(9, 9))
  expect verdicts(exercise) == [:found(1)]
  rewrite_fault(edit exercise, 1, entry(20, 20))
  expect verdicts(exercise) == [:not_counted]
}

test "a mark that a new fault has credited can be ruled on again, however often" {
  var exercise = marked([entry(4, 4)], [mark(4, 6)])
  stop(edit exercise, 0)
  add_fault(edit exercise, entry(6, 6))
  stop(edit exercise, 0)
  expect verdicts(exercise) == [:not_counted]
  for fault in [1, 0] {
    count_again(edit exercise, 0)
    expect verdicts(exercise) == [:found(fault)]
  }

  stop(edit exercise, 0)
  expect verdicts(exercise) == [:not_counted]
}

test "a ruling gives way only where a new fault would otherwise pass the student over" {
  var exercise = marked([entry(4, 4)], [mark(4, 5), mark(5, 8)])
  hand_in(edit exercise, "Ben", [mark(4, 5), mark(4, 5)])
  for position in 0..2 {
    exercise.stop_counting(MarkAt { student: named("Ben"), position, mark: mark(4, 5) }, "")
  }

  stop(edit exercise, 0)
  add_fault(edit exercise, entry(5, 5))
  expect verdicts(exercise) == [:not_counted, :found(1)]
  expect papers_of(exercise)[1].grade.verdicts == [:found(1), :not_counted]

  // This fault didn't fit the mark when it was new, so fitting it later is just an edit.
  add_fault(edit exercise, entry(20, 20))
  rewrite_fault(edit exercise, 2, entry(4, 4))
  expect verdicts(exercise) == [:not_counted, :found(1)]
}

test "an overruling that has already happened stays, even if it wasn't needed" {
  var exercise = marked([entry(3, 3), entry(5, 5)], [mark(3, 4), mark(1, 3), mark(4, 5)])
  stop(edit exercise, 2)

  // An earlier version saved the new fault like this.
  exercise.add_entry(:fault, Entry { ..entry(4, 4), overrules: [1] })
  exercise = json.decode_strict<Exercise>(json.encode(exercise))
  rewrite_fault(edit exercise, 2, Entry { ..entry(4, 4), title: "Renamed" })
  add_fault(edit exercise, entry(20, 20))
  expect verdicts(exercise) == [:found(0), :repeat(0), :found(2)]
}

test "a file from before there were rulings has the same scores" {
  text = `{"program":{"title":"T","brief":"","file_name":"","source":"a"},`
    + `"faults":[{"title":"F","why":"","span":{"first":1,"last":1},"also_at":[],"kinds":["leak"]}],`
    + `"decoys":[],"reviews":[{"student":"Ana","marks":[`
    + `{"span":{"first":1,"last":1},"kind":"leak","note":"N","dismissal":"No."}`
    + `],"is_handed_in":true}],"is_handed_out":false}`
  exercise = json.decode_strict<Exercise>(text)
  expect verdicts(exercise) == [:found(0)]
}
