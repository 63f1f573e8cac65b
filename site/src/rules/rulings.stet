// What not counting a mark does to the class's papers. As in saving.stet, nothing runs these
// functions, which are here so that a claim can be about the papers from before and after.
import ./exercise { Exercise, MarkAt }
import ./grading { Grade, barring_raises_no_score, grade }
import ./tally { Paper, grade_all }

// The mark isn't counted and pays for nothing, and its student's score hasn't risen.
spec fn is_marked_down(position: Size, before: Grade, after: Grade) -> Bool {
  after.verdicts.get(position) == :not_counted
    and not after.finders.has(some(position))
    and after.score() <= before.score()
}

spec fn is_outcome(target: MarkAt, before: Paper, after: Paper) -> Bool {
  after.student == before.student
    and if before.student.identity == target.student.identity {
      is_marked_down(target.position, before.grade, after.grade)
    } else {
      after == before
    }
}

pub fn ruling_costs_only_its_student(
  exercise: Exercise,
  target: MarkAt,
  reply: Text,
) -> ProofOnly<Bool> {
  claim if succeeds { result }

  var ruled = exercise
  ruled.stop_counting(target, reply)
  key = exercise.key()
  prove ruled.key() == key
  holder = exercise.reviews.find_where(it => it.is_by(target.student)) else return proof_only(false)
  (was, now) = (exercise.reviews[holder], ruled.reviews[holder])
  (earlier, later) = (grade(key, was.marks), grade(key, now.marks))
  proof barring_raises_no_score(key, was.marks, now.marks, target.position, earlier, later)
  prove is_marked_down(target.position, earlier, later)
  prove ruled.reviews == exercise.reviews.with_item_at(holder, now)
  (before, after) = (grade_all(key, exercise.reviews), grade_all(key, ruled.reviews))
  prove after.size == before.size
  prove every at, paper in before { is_outcome(target, paper, after[at]) }
  proof_only(
    after.size == before.size
      and every at, paper in before { is_outcome(target, paper, after[at]) },
  )
}

// The exercise is the very same again, and so is all that's worked out from it.
pub fn counting_again_undoes_it(
  exercise: Exercise,
  target: MarkAt,
  reply: Text,
) -> ProofOnly<Bool> {
  claim succeeds and result

  var ruled = exercise
  ruled.stop_counting(target, reply) catch _ { return proof_only(true) }
  review = ruled.review_by(target.student) else return proof_only(false)
  mark = review.marks.get(target.position) else return proof_only(false)
  ruled.count_again(MarkAt { ..target, mark })
  proof_only(ruled == exercise)
}
