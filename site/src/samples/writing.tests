import json
import ../rules/exercise { Exercise, Refusal, Review }
import ../rules/findings { queue_of }
import ../rules/helpers { blanket_marks, named, old_file }
import ../rules/tally { papers_of }
import ./checkout
import ./gradebook
import ./guests

test "each sample's key points at code, and not at a blank line" {
  for exercise in [gradebook.exercise(), checkout.exercise(), guests.exercise()] {
    for entry in exercise.faults + exercise.decoys {
      expect entry.places().all(place => not exercise.program.excerpt(place).is_blank())
    }
  }
}

test "the gradebook's class has the scores and the queue that were worked out by hand" {
  papers = papers_of(gradebook.exercise())
  expect papers.map(paper => paper.grade.score()) == [4, 2, 3, 1, 3, 2, 3]
  expect queue_of(papers).map(finding => finding.span) == [Span.at(15), Span.at(9), Span.at(19)]
}

test "marking every five lines in every type doesn't catch all of the gradebook's faults" {
  var exercise = gradebook.exercise()
  exercise.enroll(named("Zed"))
  for each in blanket_marks() {
    exercise.take_step(named("Zed"), :add(each)) catch _ {}
  }

  exercise.take_step(named("Zed"), :hand_in)
  expect papers_of(exercise)[7].grade.score() < 5
}

expect [gradebook.exercise(), checkout.exercise(), guests.exercise()].map(it => it.allowance())
  == [17, 19, 18]

fn old_gradebook(is_handed_in: Bool) -> Exercise {
  review = Review { student: named("Zed"), marks: blanket_marks(), is_handed_in }
  json.try_decode<Exercise>(old_file(gradebook.exercise(), review)) else panic("it didn't open")
}

test "an old review that's over the allowance keeps its score, if it was handed in" {
  expect papers_of(old_gradebook(true)).map(it => it.grade.score()) == [5, 4, 2, 3, 1, 3, 2, 3]
}

test "an old review that's over the allowance can't be handed in until it's trimmed" {
  var exercise = old_gradebook(false)
  expect exercise.lines_left(exercise.reviews[0]) == 17 - 34 * 8
  for each in blanket_marks()[3..] {
    expect exercise.take_step(named("Zed"), :hand_in) fails Refusal.over_allowance
    exercise.take_step(named("Zed"), :remove(each))
  }

  exercise.take_step(named("Zed"), :hand_in)
}
