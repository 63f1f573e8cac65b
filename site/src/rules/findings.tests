import ./exercise { Exercise }
import ./helpers { entry, exercise_with, hand_in, mark }
import ./tally { papers_of }

fn small_class() -> Exercise {
  var exercise = exercise_with([entry(2, 2)], decoys: [entry(30, 30)])
  hand_in(edit exercise, "Ana", [mark(2, 2), mark(8, 8), mark(18, 21), mark(30, 30)])
  hand_in(edit exercise, "Ben", [mark(20, 22, kind: :leak), mark(1, 40)])
  hand_in(edit exercise, "Cy", [mark(19, 21), mark(2, 2, kind: :boundary)])
  exercise
}

fn summary(exercise: Exercise) -> List<Text> {
  queue_of(papers_of(exercise)).map(finding => "{finding.span.label()}: {finding.remarks.size}")
}

fn scores(exercise: Exercise) -> List<Size> {
  papers_of(exercise).map(paper => paper.grade.score())
}

test "marks that share a line are one finding, and the largest comes first" {
  expect summary(small_class()) == ["lines 20–21: 3", "line 2: 1", "line 8: 1"]
}

test "accepting a finding credits everyone in it, whatever they called it" {
  var exercise = small_class()
  exercise.add_entry(:fault, queue_of(papers_of(exercise))[0].as_entry("New"))
  expect scores(exercise) == [2, 1, 1]
  expect summary(exercise) == ["line 2: 1", "line 8: 1"]
}

test "a finding merged into a fault adds only what's missing, and pays nobody twice" {
  var exercise = small_class()
  for finding in queue_of(papers_of(exercise))[1..] {
    known = exercise.faults[0]
    exercise.rewrite_entry(:fault, known, finding.merged_into(known))
  }

  expect exercise.faults
    == [Entry { ..entry(2, 2), also_at: [Span.at(8)], kinds: [:logic, :boundary] }]
  expect scores(exercise) == [1, 0, 1]
}

type Start = Int where 1 <= it <= 12
type Extra = Int where 0 <= it <= 6

test "accepting findings empties the queue, and lowers no score" (
  drawn: List<(Start, Extra, Kind)>,
) {
  var exercise = exercise_with([entry(3, 3), entry(6, 7)])
  marks = drawn[..min(drawn.size, 12)].map(
    ((first, extra, kind)) => mark(first, first + extra, kind: kind)
  )
  for at, share in marks.chunks(4) { hand_in(edit exercise, "Student {at}", share) }

  for _ in 0..marks.size {
    finding = queue_of(papers_of(exercise)).first() else break
    before = papers_of(exercise)
    exercise.add_entry(:fault, finding.as_entry("New"))
    for at, paper in papers_of(exercise) {
      expect paper.grade.score() >= before[at].grade.score()
      if finding.remarks.any(remark => remark.student == paper.student) {
        expect paper.has_found(exercise.faults.size - 1)
      }
    }
  }

  expect summary(exercise).is_empty()
}
