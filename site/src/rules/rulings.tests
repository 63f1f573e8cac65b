// Not counting a mark, and counting it again.
import json
import ./entry_draft { EntryDraft }
import ./exercise { Exercise, MarkAt, Refusal }
import ./grading { Verdict }
import ./helpers { entry, exercise_with, hand_in, mark, named }
import ./key { Entry, Mark }
import ./tally { papers_of }

fn marked(faults: [Entry], marks: [Mark], decoys: [Entry] = []) -> Exercise {
  var exercise = exercise_with(faults, decoys: decoys)
  hand_in(edit exercise, "Ana", marks)
  exercise
}

fn anas(exercise: Exercise, position: Size) -> MarkAt {
  MarkAt { student: named("Ana"), position, mark: exercise.reviews[0].marks[position] }
}

fn stop(edit exercise: Exercise, position: Size, reply: Str = "Lucky.") {
  target = anas(exercise, position)
  exercise.stop_counting(target, reply)
}

fn count_again(edit exercise: Exercise, position: Size) {
  target = anas(exercise, position)
  exercise.count_again(target)
}

fn verdicts(exercise: Exercise) -> List<Verdict> { papers_of(exercise)[0].grade.verdicts }

test "a mark that isn't counted earns no fault, and isn't on a decoy or in the queue" {
  var exercise = marked([entry(4, 4), entry(5, 5)], [mark(4, 6)], decoys: [entry(6, 6)])
  stop(edit exercise, 0, reply: "")
  expect verdicts(exercise) == [:not_counted] and papers_of(exercise)[0].false_alarms() == 1
  for fault in [entry(4, 4), entry(5, 5)] { exercise.remove_entry(:fault, fault) }
  expect verdicts(exercise) == [:not_counted]
  exercise.remove_entry(:decoy, entry(6, 6))
  expect verdicts(exercise) == [:not_counted]
}

test "each of two marks that are alike is ruled on alone" {
  var exercise = marked([entry(4, 4)], [mark(4, 4), mark(4, 4)])
  stale = anas(exercise, 0)
  stop(edit exercise, 0)
  expect exercise.stop_counting(stale, "Again.") fails Refusal.not_earning
  expect verdicts(exercise) == [:not_counted, :found(0)]
  stop(edit exercise, 1)
  count_again(edit exercise, 1)
  expect verdicts(exercise) == [:not_counted, :found(0)]
}

test "a mark that was once dismissed keeps that reply through a ruling" {
  var exercise = marked([], [mark(4, 4)])
  exercise.set_dismissal(named("Ana"), mark(4, 4), "It's fine.")
  exercise.add_entry(:fault, entry(4, 4))
  before = copy exercise
  stop(edit exercise, 0)
  count_again(edit exercise, 0)
  expect exercise == before
}

test "only a mark that's earning something, in a review that's handed in, can be ruled on" {
  var exercise = marked([entry(4, 4)], [mark(4, 4), mark(4, 5), mark(9, 9), mark(1, 9)])
  first = anas(exercise, 0)
  for position in 1..4 {
    expect stop(edit exercise, position) fails Refusal.not_earning
  }

  expect exercise.count_again(first) fails Refusal.out_of_date
  for target in [MarkAt { ..first, position: 1 }, MarkAt { ..first, position: 4 }] {
    expect exercise.stop_counting(target, "") fails Refusal.mark_gone
  }

  exercise.remove_review(named("Ana"))
  expect exercise.stop_counting(first, "") fails Refusal.mark_gone
  exercise.enroll(named("Ana"))
  exercise.take_step(named("Ana"), :add(mark(4, 4)))
  expect exercise.stop_counting(first, "") fails Refusal.mark_gone
}

test "a fault that's moved onto a mark that isn't counted doesn't credit it" {
  var exercise = marked([entry(4, 4), entry(9, 9)], [mark(4, 4)])
  stop(edit exercise, 0)
  draft = EntryDraft.of(:fault, entry(4, 5), original: entry(9, 9))
  expect draft.effect_on(exercise) is some(effect) and (effect.gainers + effect.spent).is_empty()
  draft.save_in(edit exercise, entry(4, 5))
  expect verdicts(exercise) == [:not_counted]
}

test "a file with no ruling in it is read and written as it always was" {
  text = `{"program":{"title":"T","brief":"","file_name":"","source":"a"},`
    + `"faults":[{"title":"F","why":"","span":{"first":1,"last":1},"also_at":[],"kinds":["leak"]}],`
    + `"decoys":[],"reviews":[{"student":"Ana","marks":[`
    + `{"span":{"first":1,"last":1},"kind":"leak","note":"N","dismissal":"No."}`
    + `],"is_handed_in":true}],"is_handed_out":false}`
  exercise = json.decode_strict<Exercise>(text)
  expect verdicts(exercise) == [:found(0)] and json.encode(exercise) == text
}
