// What a ruling does to the class's papers, and when a new fault overrules it. Nothing runs these
// functions, which are here so that a claim can be about the papers from before and after.
import ./entry_draft { EntryDraft }
import ./exercise { Exercise, MarkAt }
import ./grading { Grade, accepting_credits_everyone, barring_raises_no_score, grade, has_room_for }
import ./key { Entry }
import ./tally { Paper, grade_all, papers_of }

// The mark isn't counted and pays for nothing, and its student's score hasn't risen.
spec fn is_marked_down(position: Size, before: Grade, after: Grade) -> Bool {
  after.verdicts.get(position) == :not_counted
    and not after.finders.has(some(position))
    and after.score() <= before.score()
}

spec fn is_outcome(target: MarkAt, before: Paper, after: Paper) -> Bool {
  after.student == before.student
    and if before.student.identity == target.student.identity {
      is_marked_down(target.position, before.grade, after.grade)
    } else {
      after == before
    }
}

pub fn ruling_costs_only_its_student(
  exercise: Exercise,
  target: MarkAt,
  reply: Text,
) -> ProofOnly<Bool> {
  claim if succeeds { result }

  var ruled = exercise
  ruled.stop_counting(target, reply)
  key = exercise.key()
  prove ruled.key() == key
  holder = exercise.reviews.find_where(it => it.is_by(target.student)) else return proof_only(false)
  (was, now) = (exercise.reviews[holder], ruled.reviews[holder])
  (earlier, later) = (grade(key, was.marks), grade(key, now.marks))
  proof barring_raises_no_score(key, was.marks, now.marks, target.position, earlier, later)
  prove is_marked_down(target.position, earlier, later)
  prove ruled.reviews == exercise.reviews.with_item_at(holder, now)
  (before, after) = (grade_all(key, exercise.reviews), grade_all(key, ruled.reviews))
  prove after.size == before.size
  prove every at, paper in before { is_outcome(target, paper, after[at]) }
  proof_only(
    after.size == before.size
      and every at, paper in before { is_outcome(target, paper, after[at]) },
  )
}

// The exercise is the very same again, and so is all that's worked out from it.
pub fn counting_again_undoes_it(
  exercise: Exercise,
  target: MarkAt,
  reply: Text,
) -> ProofOnly<Bool> {
  claim succeeds and result

  var ruled = exercise
  ruled.stop_counting(target, reply) catch _ { return proof_only(true) }
  review = ruled.review_by_identity(target.student) else return proof_only(false)
  mark = review.marks.get(target.position) else return proof_only(false)
  ruled.count_again(MarkAt { ..target, mark })
  proof_only(ruled == exercise)
}

// The ruling is on one of the student's marks on the new fault, which is at `position`. They have
// that fault, and wouldn't if every ruling stood.
spec fn is_owed(
  number: Int,
  fault: Entry,
  position: Size,
  widest: Int,
  if_all_stood: Paper,
  after: Paper,
) -> Bool {
  after.has_found(position) and not if_all_stood.has_found(position) and any mark in after.marks {
    mark.fits(fault, widest) and any ruling in mark.rulings { ruling.number == number }
  }
}

pub fn new_fault_overrules_only_for_credit(
  exercise: Exercise,
  draft: EntryDraft,
  entry: Entry,
) -> ProofOnly<Bool> {
  proved require draft.role == :fault and draft.original is none
  claim if succeeds { result }

  var saved = exercise, unforced = exercise
  draft.save_in(edit saved, entry)
  unforced.add_entry(:fault, entry.if_every_ruling_stood())
  (if_all_stood, after) = (papers_of(unforced), papers_of(saved))
  (position, widest) = (exercise.faults.size, exercise.key().widest)
  (before, key) = (papers_of(exercise), exercise.key())
  (fault, plain) = (draft.as_saved(exercise, entry), entry.if_every_ruling_stood())
  (saved_key, unforced_key) = (saved.key(), unforced.key())
  prove every at, paper in before {
    after[at].has_found(position) == has_room_for(key, paper.marks, paper.grade.score(), fault)
      and if_all_stood[at].has_found(position)
        == has_room_for(key, paper.marks, paper.grade.score(), plain)
  } by {
    accepting_credits_everyone(key, saved_key, fault, paper.marks, paper.grade, after[at].grade)
    accepting_credits_everyone(
      key,
      unforced_key,
      plain,
      paper.marks,
      paper.grade,
      if_all_stood[at].grade,
    )
  }

  proof_only(
    every number in saved.faults[position].overrules {
      any at, paper in after {
        is_owed(number, entry, position, widest, if_all_stood[at], paper)
      }
    }
  )
}
