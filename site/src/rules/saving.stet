// What the instructor's Save does to the class's papers. Nothing runs these functions. Each makes
// the calls that the screens make, so that a claim can be about the papers from before and after.
import ./entry_draft { EntryDraft }
import ./exercise { Exercise }
import ./grading { accepting_credits_everyone, is_widened, widening_lowers_no_score }
import ./key { Entry }
import ./tally { Paper, papers_of }

spec fn is_same_review(before: Paper, after: Paper) -> Bool {
  after.student == before.student and after.marks == before.marks
}

// The student has just the faults that they had. They have the new one too, and a point more, if
// they marked it with a mark that was earning nothing.
spec fn is_credited(accepted: Entry, widest: Int, before: Paper, after: Paper) -> Bool {
  position = before.grade.finders.size
  is_same_review(before, after)
    and (every fault in 0..position { after.has_found(fault) == before.has_found(fault) })
    and after.grade.score() >= before.grade.score()
    and every at, mark in before.marks {
      if mark.fits(accepted, widest) and before.grade.verdicts.get(at) is not some(:found(_)) {
        after.has_found(position) and after.grade.score() == before.grade.score() + 1
      }
    }
}

pub fn new_fault_credits_everyone(
  exercise: Exercise,
  draft: EntryDraft,
  entry: Entry,
) -> ProofOnly<Bool> {
  proved require draft.role == :fault and draft.original is none
  claim if succeeds { result }

  var saved = exercise
  draft.save_in(edit saved, entry)
  (before, after) = (papers_of(exercise), papers_of(saved))
  (old_key, new_key) = (exercise.key(), saved.key())
  prove every at, paper in before { is_credited(entry, old_key.widest, paper, after[at]) } by {
    accepting_credits_everyone(old_key, new_key, entry, paper.marks, paper.grade, after[at].grade)
  }

  proof_only(
    after.size == before.size
      and every at, paper in before { is_credited(entry, old_key.widest, paper, after[at]) },
  )
}

pub fn wider_fault_lowers_no_score(
  exercise: Exercise,
  draft: EntryDraft,
  entry: Entry,
) -> ProofOnly<Bool> {
  proved require draft.role == :fault and draft.original is some(from) and is_widened(from, entry)
  claim if succeeds { result }

  var saved = exercise
  draft.save_in(edit saved, entry)
  (before, after) = (papers_of(exercise), papers_of(saved))
  (old_key, new_key) = (exercise.key(), saved.key())
  prove every at, paper in before { after[at].grade.score() >= paper.grade.score() } by {
    widening_lowers_no_score(old_key, new_key, paper.marks, paper.grade, after[at].grade)
  }

  proof_only(
    after.size == before.size and every at,
    paper in before {
      is_same_review(paper, after[at]) and after[at].grade.score() >= paper.grade.score()
    },
  )
}

pub fn decoy_changes_no_score(
  exercise: Exercise,
  draft: EntryDraft,
  entry: Entry,
) -> ProofOnly<Bool> {
  proved require draft.role == :decoy
  claim if succeeds { result }

  var saved = exercise
  draft.save_in(edit saved, entry)
  (before, after) = (papers_of(exercise), papers_of(saved))
  (old_key, new_key) = (exercise.key(), saved.key())
  prove every at, paper in before { after[at].grade.score() == paper.grade.score() } by {
    widening_lowers_no_score(old_key, new_key, paper.marks, paper.grade, after[at].grade)
    widening_lowers_no_score(new_key, old_key, paper.marks, after[at].grade, paper.grade)
  }

  proof_only(
    after.size == before.size and every at,
    paper in before {
      is_same_review(paper, after[at]) and after[at].grade.score() == paper.grade.score()
    },
  )
}
