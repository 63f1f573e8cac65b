import ../rules/findings { queue_of }
import ../rules/helpers { blanket_marks, named }
import ../rules/tally { papers_of }
import ./checkout
import ./gradebook
import ./guests

test "each sample's key points at code, and not at a blank line" {
  for exercise in [gradebook.exercise(), checkout.exercise(), guests.exercise()] {
    for entry in exercise.faults + exercise.decoys {
      expect entry.places().all(place => not exercise.program.excerpt(place).is_blank())
    }
  }
}

test "the gradebook's class has the scores and the queue that were worked out by hand" {
  papers = papers_of(gradebook.exercise())
  expect papers.map(paper => paper.grade.score()) == [4, 2, 3, 1, 3, 2, 3]
  expect queue_of(papers).map(finding => finding.span) == [Span.at(15), Span.at(9), Span.at(19)]
}

test "marking every five lines in every type doesn't catch all of the gradebook's faults" {
  var exercise = gradebook.exercise()
  exercise.enroll(named("Zed"))
  for each in blanket_marks() {
    exercise.take_step(named("Zed"), :add(each)) catch _ {}
  }

  exercise.take_step(named("Zed"), :hand_in)
  expect papers_of(exercise)[7].grade.score() < 5
}
