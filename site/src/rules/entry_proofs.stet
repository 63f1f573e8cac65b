// What the instructor's Save does to the class's papers. Nothing runs these functions. Each makes
// the calls that the screens make, so that a claim can be about the papers from before and after.
import ./entry_draft { EntryDraft }
import ./exercise { Exercise, Role, is_inside }
import ./findings { Finding, is_waiting_in, queue_of }
import ./grading {
  accepting_credits_everyone, fits_any, is_widened, only_fit_is_paid, widening_lowers_no_score,
}
import ./key { Entry, Key, Words }
import ./overruling { is_not_passed_over }
import ./tally { Paper, are_papers_for, papers_of }

spec fn is_same_review(before: Paper, after: Paper) -> Bool {
  after.student == before.student and after.marks == before.marks
}

// The student has just the faults that they had. They have the new one too, and a point more, if
// they marked it with a mark that was earning nothing, even one that isn't counted.
spec fn is_credited(accepted: Entry, widest: Int, before: Paper, after: Paper) -> Bool {
  position = before.grade.finders.size
  is_same_review(before, after)
    and (every fault in 0..position { after.has_found(fault) == before.has_found(fault) })
    and after.grade.score() >= before.grade.score()
    and every at, mark in before.marks {
      if mark.fits(accepted, widest) and before.grade.verdicts.get(at) is not some(:found(_)) {
        after.has_found(position) and after.grade.score() == before.grade.score() + 1
      }
    }
}

pub fn new_fault_credits_everyone(
  exercise: Exercise,
  draft: EntryDraft,
  entry: Entry,
) -> ProofOnly<Bool> {
  proved require draft.role == :fault and draft.original is none
  claim if succeeds { result }

  var saved = exercise
  draft.save_in(edit saved, entry)
  (before, after) = (papers_of(exercise), papers_of(saved))
  (old_key, new_key) = (exercise.key(), saved.key())
  fault = draft.as_saved(exercise, entry)
  prove every paper in before { is_not_passed_over(paper, fault, old_key) }
  prove every at, paper in before { is_credited(entry, old_key.widest, paper, after[at]) } by {
    accepting_credits_everyone(old_key, new_key, fault, paper.marks, paper.grade, after[at].grade)
  }

  proof_only(
    after.size == before.size
      and every at, paper in before { is_credited(entry, old_key.widest, paper, after[at]) },
  )
}

pub fn wider_fault_lowers_no_score(
  exercise: Exercise,
  draft: EntryDraft,
  entry: Entry,
) -> ProofOnly<Bool> {
  proved require draft.role == :fault and draft.original is some(from) and is_widened(from, entry)
  claim if succeeds { result }

  var saved = exercise
  draft.save_in(edit saved, entry)
  (before, after) = (papers_of(exercise), papers_of(saved))
  (old_key, new_key) = (exercise.key(), saved.key())
  prove every at, paper in before { after[at].grade.score() >= paper.grade.score() } by {
    widening_lowers_no_score(old_key, new_key, paper.marks, paper.grade, after[at].grade)
  }

  proof_only(
    after.size == before.size and every at in 0..before.size {
      is_same_review(before[at], after[at]) and after[at].grade.score() >= before[at].grade.score()
    }
  )
}

pub fn decoy_changes_no_score(
  exercise: Exercise,
  draft: EntryDraft,
  entry: Entry,
) -> ProofOnly<Bool> {
  proved require draft.role == :decoy
  claim if succeeds { result }

  var saved = exercise
  draft.save_in(edit saved, entry)
  (before, after) = (papers_of(exercise), papers_of(saved))
  (old_key, new_key) = (exercise.key(), saved.key())
  prove every at, paper in before { after[at].grade.score() == paper.grade.score() } by {
    widening_lowers_no_score(old_key, new_key, paper.marks, paper.grade, after[at].grade)
    widening_lowers_no_score(new_key, old_key, paper.marks, after[at].grade, paper.grade)
  }

  proof_only(
    after.size == before.size and every at in 0..before.size {
      is_same_review(before[at], after[at]) and after[at].grade.score() == before[at].grade.score()
    }
  )
}

// Everyone who has a mark in the finding has the fault.
spec fn pays_its_finders(finding: Finding, fault: Size, papers: [Paper]) -> Bool {
  every remark in finding.remarks {
    any paper in papers { paper.student == remark.student and paper.has_found(fault) }
  }
}

// This goes from "Accept as a new fault" to Save, with any title and explanation.
pub fn accepted_finding_pays(
  exercise: Exercise,
  position: Size,
  title: Text,
  why: Text,
) -> ProofOnly<Bool> {
  proved require not title.trim().is_blank()
  claim succeeds and result

  before = papers_of(exercise)
  finding = queue_of(before).get(position) else return proof_only(true)
  draft = EntryDraft { ..finding.as_new_fault(), title, why }
  entry = draft.entry() else return proof_only(false)
  prove exercise.program.has(finding.remarks[0].mark.span)
  prove is_inside(exercise.program, entry) and not exercise.is_handout()
  proof waiting_is_unanswered(exercise, exercise.key(), before, finding, draft)
  var saved = exercise
  draft.save_in(edit saved, entry)
  after = papers_of(saved)
  (old_key, new_key) = (exercise.key(), saved.key())

  // This is why they're paid: each of their marks fits the new fault.
  prove every remark in finding.remarks { remark.mark.fits(entry, new_key.widest) }
  proof pays_those_who_waited(
    exercise, old_key, before, finding, new_key, after, exercise.faults.size,
  )
  proof_only(pays_its_finders(finding, exercise.faults.size, after))
}

// This goes from "Count as fault" or "Same as" to Save.
pub fn merged_finding_pays(exercise: Exercise, position: Size, known: Entry) -> ProofOnly<Bool> {
  proved require exercise.faults.has(known)
  claim succeeds and result

  before = papers_of(exercise)
  finding = queue_of(before).get(position) else return proof_only(true)
  prove exercise.program.has(finding.remarks[0].mark.span)
  draft = finding.as_known(:fault, known)
  proof trimming_leaves_words(known.title)
  entry = draft.entry() else return proof_only(false)

  // The form's list of places gives back those of the merged fault.
  merged = finding.merged_into(known)
  prove entry.span == merged.span
    and entry.also_at == merged.also_at
    and entry.kinds == merged.kinds
  prove is_inside(exercise.program, entry)
  proof waiting_is_unanswered(exercise, exercise.key(), before, finding, draft)
  var saved = exercise
  draft.save_in(edit saved, entry)
  after = papers_of(saved)
  (old_key, new_key) = (exercise.key(), saved.key())

  // Of two faults that are exactly alike, either may be the one that was widened.
  wider = draft.as_saved(exercise, entry)
  spec found = range_list(0, exercise.faults.size).first_where(
    at => exercise.faults[at] == known and saved.faults == exercise.faults.with_item_at(at, wider)
  )
  prove found is not none
  spec fault = found else 0
  proof pays_those_who_waited(exercise, old_key, before, finding, new_key, after, fault)

  proof_only(
    draft.role == :fault
      and draft.original == known
      and is_widened(known, entry)
      and exercise.faults[fault] == known
      and pays_its_finders(finding, fault, after)
  )
}

// The finding may be from any earlier queue, and the form may have been filled in with anything.
// It's saved only if the key has no answer yet to any of its marks, so it can't become two faults.
pub fn finding_is_judged_once(
  exercise: Exercise,
  finding: Finding,
  role: Role,
  known: Entry?,
  entry: Entry,
) -> ProofOnly<Bool> {
  claim if succeeds { result }

  draft = if known is some(from) { finding.as_known(role, from) } else { finding.as_new_fault() }
  var saved = exercise
  EntryDraft { ..draft, role }.save_in(edit saved, entry)
  key = exercise.key()
  proof_only(
    every remark in finding.remarks {
      not fits_any(remark.mark, key.faults, key.widest)
        and not fits_any(remark.mark, key.decoys, key.widest)
    }
  )
}

// On its own, this is much quicker to prove than in the middle of a longer proof.
proof fn trimming_leaves_words(title: Words) { claim not title.trim().is_blank() }

// So Save isn't refused while the finding is still in the queue.
proof fn waiting_is_unanswered(
  exercise: Exercise,
  key: Key,
  papers: [Paper],
  finding: Finding,
  draft: EntryDraft,
) {
  require are_papers_for(key, exercise.reviews, papers)
  require every remark in finding.remarks { is_waiting_in(papers, remark) }
  require draft.judged == finding.remarks.map(remark => remark.mark)
  claim not draft.is_answered_by(key)
}

// A mark in the queue fitted no fault, so the one that's new or wider is the only one that it fits.
proof fn pays_those_who_waited(
  exercise: Exercise,
  old_key: Key,
  before: [Paper],
  finding: Finding,
  new_key: Key,
  after: [Paper],
  fault: Size,
) {
  require are_papers_for(old_key, exercise.reviews, before)
    and are_papers_for(new_key, exercise.reviews, after)
  require fault < new_key.faults.size and new_key.widest == old_key.widest
  require every other, entry in new_key.faults {
    other == fault or old_key.faults.get(other) == entry
  }

  require every remark in finding.remarks {
    remark.mark.fits(new_key.faults[fault], new_key.widest) and is_waiting_in(before, remark)
  }

  claim pays_its_finders(finding, fault, after)

  prove every student, paper in before {
    every at, verdict in paper.grade.verdicts {
      if verdict == :unexpected and paper.marks[at].fits(new_key.faults[fault], new_key.widest) {
        after[student].has_found(fault)
      }
    }
  } by {
    only_fit_is_paid(new_key, paper.marks, after[student].grade.finders, at, fault)
  }
}
