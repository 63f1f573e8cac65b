// An exercise is a program, its answer key, and each student's review of it. A handout that has
// been opened is an exercise too, with the number of faults in place of a key.
import json { Json }
import ./grading { can_earn_any, grade }
import ./key { Entry, Key, Mark, Ruling, widest_mark }
import ./line_moves { LineMoves, line_moves, move_span }
import ./name { Name }
import ./program { Program }

// This file has the type and the claims that bind every method. Each part has one subject's
// methods.
part exercise/allowance
part exercise/roster
part exercise/student_steps
part exercise/collected
part exercise/rulings
part exercise/entries
part exercise/program_edits

pub data Review { student: Name, marks: List<Mark> = [], is_handed_in: Bool = false }
pub Review is Json

pub fn Review.is_by(self, student: Name) -> Bool { @student.identity == student.identity }

pub type Role = fault | decoy

pub table Refusal | message: Str {
  handed_in       | "That review has already been handed in."
  has_reviews     | "The code can't change once a student has started on it."
  outside_program | "Those lines aren't in the program."
  too_few_lines   | "You don't have enough lines left for that. Narrow or remove a mark."
  over_allowance  | "Your marks are over the allowance of lines. Trim them before you hand in."
  handout         | "A handout can only be marked."
  name_taken      | "That name is taken too."
  mark_gone       | "That mark has just been removed or replaced in another tab."
  not_earning     | "That mark is no longer earning anything."
  out_of_date     | "That has just been changed or removed in another tab."
}

pub type Exercise {
  pub readonly program: Program,
  pub readonly faults: List<Entry> = [],
  pub readonly decoys: List<Entry> = [],
  pub readonly reviews: List<Review> = [],
  pub readonly is_handed_out: Bool = false,  // Whether a handout of it has ever been downloaded.
  pub readonly hidden_faults: Size? = none,  // If it's a handout, this is how many are to be found.
}
  // Nobody has two reviews, or a fault could pay them twice.
  // allow(slow-guard): a class has dozens of students, and not thousands.
  claim every later in 0..@reviews.size {
    every earlier in 0..later { not @reviews[earlier].is_by(@reviews[later].student) }
  }

  // No fault, decoy or mark is outside the program.
  claim every entry in @faults { has_places(@program, entry) }
  claim every entry in @decoys { has_places(@program, entry) }
  claim every review in @reviews {
    every mark in review.marks { @program.has(mark.span) }
  }

  // A handout has nothing to grade, or to grade by.
  claim @hidden_faults is none or (@faults.is_empty() and @decoys.is_empty())
  claim @hidden_faults is none or every review in @reviews { not review.is_handed_in }

  // Whatever methods are added, a handout stays one, and keeps its program.
  claim every method {
    @hidden_faults == old @hidden_faults and (@hidden_faults is none or @program == old @program)
  }

  // Whatever methods are added, nobody's marks end up on code that they never saw.
  claim every method {
    (old @reviews).is_empty() or @program.source == old @program.source
  }

  // Nor does a review change once it's handed in, apart from the instructor's replies and rulings,
  // unless she replaces it with a file.
  claim every method except [replace_review] {
    every was in old @reviews {
      every now in @reviews {
        if was.is_handed_in and now.is_by(was.student) { is_as_handed_in(was, now) }
      }
    }
  }

  // Nor is a review handed in that spends more than the allowance. One that's in already may.
  claim every method {
    every now in @reviews {
      not now.is_handed_in
        or is_within_allowance(self, spending(self, now.marks))
        or any was in old @reviews { was.is_handed_in and was.is_by(now.student) }
    }
  }

pub Exercise is Json

fn has_places(program: Program, entry: Entry) -> Bool {
  program.has(entry.span) and entry.also_at.all(place => program.has(place))
}

spec fn is_as_handed_in(was: Review, now: Review) -> Bool {
  now.is_handed_in and has_same_marks(was, now)
}

// The instructor's replies and rulings may differ.
pub spec fn has_same_marks(was: Review, now: Review) -> Bool {
  now.marks.size == was.marks.size
    and every at, mark in was.marks { now.marks[at].says_the_same_as(mark) }
}

// One copy of `from` has become `to`, and everything else is as it was and where it was.
pub spec fn is_rewritten<T: Equal>(before: [T], after: [T], from: T, to: T) -> Bool {
  any at in 0..before.size { before[at] == from and after == before.with_item_at(at, to) }
}

// One copy of `item` has gone, and everything else is as it was and in the same order.
spec fn is_removed<T: Equal>(before: [T], after: [T], item: T) -> Bool {
  any at in 0..before.size {
    before[at] == item and after == before[..at] + before[at + 1..]
  }
}

pub fn Exercise.new(program: Program) -> Exercise { Exercise { program } }

pub fn Exercise.handout(program: Program, fault_count: Size) -> Exercise {
  Exercise { program, hidden_faults: fault_count }
}

pub fn Exercise.is_handout(self) -> Bool { @hidden_faults is not none }

pub fn Exercise.fault_count(self) -> Size { @hidden_faults else @faults.size }

// The same program and key, with no reviews.
pub fn Exercise.for_new_class(self) -> Exercise {
  claim result.faults == @faults and result.decoys == @decoys and result.reviews.is_empty()
  claim result.program == Program { ..@program, title: result.program.title }
  claim not result.is_handed_out

  Exercise {
    ..self,
    program: Program { ..@program, title: "{@program.title} (new class)" },
    reviews: [],
    is_handed_out: false,
  }
}

pub fn Exercise.hand_out(edit self) {
  claim identical(self, Exercise { ..old self, is_handed_out: true })

  @is_handed_out = true
}

pub fn Exercise.key(self) -> Key {
  claim result.faults == @faults and result.decoys == @decoys
  claim 1 <= result.widest <= 5
  claim result.widest == 1 or result.widest * 4 <= @program.line_count()

  // The limit is no tighter than it has to be, so a fair mark is never called huge.
  claim result.widest == 5 or (result.widest + 1) * 4 > @program.line_count()

  Key { faults: @faults, decoys: @decoys, widest: widest_mark(@program.line_count()) }
}

fn position_in<T: Equal>(items: [T], item: T) -> Size {
  items.find(item) else fail Refusal.out_of_date
}
