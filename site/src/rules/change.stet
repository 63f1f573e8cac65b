// All that a screen can do to an exercise, apart from collecting files. A screen names a change and
// hands over no code of its own, so the claims here cover every screen, and any case that's added.
import ./collecting { Clash }
import ./entry_draft { EntryDraft }
import ./exercise { Exercise, MarkAt, Refusal, Review, Role, Step, has_same_marks }
import ./key { Entry }
import ./name { Name }
import ./program { Program }
import ./tally { Remark }

pub type Change =
  | enroll(Name)
  | take_step(Name, Step)
  | remove_review(Name)
  | set_dismissals(List<Remark>, reply: Text?)
  | stop_counting(MarkAt, reply: Text)
  | count_again(MarkAt)
  | save_entry(EntryDraft, Entry)
  | remove_entry(Role, Entry)
  | set_program(from: Program, to: Program, warned_of: List<Entry>, may_outdate: Bool)
  | hand_out
  | replace_review(Clash)
  | add_review_as(Clash, Name)

// A whole review comes in only if it's saved. Otherwise a student would see the answers, or the
// instructor would be told that a file was in, and a reload would then undo it.
pub fn Change.must_be_saved(self) -> Bool {
  self is :take_step(_, :hand_in) | :replace_review(_) | :add_review_as(_, _)
}

// The review is still there, with the same marks unless its own student has taken a step.
spec fn Change.leaves(self, was: Review, reviews: [Review]) -> Bool {
  any now in reviews {
    now.student == was.student
      and (has_same_marks(was, now) or (self is :take_step(student, _) and was.is_by(student)))
  }
}

// No review is lost, apart from one that the change names for removal or replacement.
pub spec fn Change.loses_nothing(self, before: Exercise, after: Exercise) -> Bool {
  every was in before.reviews {
    @leaves(was, after.reviews)
      or (self is :remove_review(student) and was.is_by(student))
      or (self is :replace_review(clash) and was == clash.here)
  }
}

pub fn Change.make_in(self, edit exercise: Exercise) fails Refusal {
  claim @loses_nothing(old exercise, exercise)

  match self {
    :enroll(student) => exercise.enroll(student)
    :take_step(student, step) => exercise.take_step(student, step)
    :remove_review(student) => exercise.remove_review(student)
    :set_dismissals(remarks, reply) => for remark in remarks {
      invariant @loses_nothing(old exercise, exercise)

      exercise.set_dismissal(remark.student, remark.mark, reply)
    }
    :stop_counting(target, reply) => exercise.stop_counting(target, reply)
    :count_again(target) => exercise.count_again(target)
    :save_entry(draft, entry) => draft.save_in(edit exercise, entry)
    :remove_entry(role, entry) => exercise.remove_entry(role, entry)
    :set_program(from, to, warned_of, may_outdate) => {
      exercise.set_program(from, to, warned_of: warned_of, may_outdate: may_outdate)
    }
    :hand_out => exercise.hand_out()
    :replace_review(clash) => clash.replace_in(edit exercise)
    :add_review_as(clash, student) => clash.add_in(edit exercise, student)
  }
}
