// An exercise is a program, its answer key, and each student's review of it.
import json { Json }
import ./key { Entry, Key, Mark, widest_mark }
import ./line_moves { line_moves, move_span }
import ./name { Name }
import ./program { Program }

pub data Review { student: Name, marks: List<Mark> = [], is_handed_in: Bool = false }
pub Review is Json

pub fn Review.is_by(self, student: Name) -> Bool { @student.identity == student.identity }

pub type Role = fault | decoy

// What a student can do in their turn. A mark is named by its contents and not by its position,
// so a step from a stale tab can't change the wrong one.
pub type Step = add(Mark) | rewrite(from: Mark, to: Mark) | remove(Mark) | hand_in

pub table Refusal | message: Str {
  handed_in       | "That review has already been handed in."
  has_reviews     | "The code can't change once a student has started on it."
  outside_program | "Those lines aren't in the program."
  out_of_date     | "That has just been changed or removed in another tab."
}

pub type Exercise {
  pub readonly program: Program,
  pub readonly faults: List<Entry> = [],
  pub readonly decoys: List<Entry> = [],
  pub readonly reviews: List<Review> = [],
}
  // Nobody has two reviews, or a fault could pay them twice.
  // allow(slow-guard): a class has dozens of students, and not thousands.
  claim every later in 0..@reviews.size {
    every earlier in 0..later { not @reviews[earlier].is_by(@reviews[later].student) }
  },
    "has a student twice"
  claim every entry in @faults { has_places(@program, entry) }, "has a fault outside the program"
  claim every entry in @decoys { has_places(@program, entry) }, "has a decoy outside the program"
  claim every review in @reviews {
    every mark in review.marks { @program.has(mark.span) }
  },
    "has a mark outside the program"

pub Exercise is Json

fn has_places(program: Program, entry: Entry) -> Bool {
  program.has(entry.span) and entry.also_at.all(place => program.has(place))
}

pub fn Exercise.new(program: Program) -> Exercise { Exercise { program } }

// The same program and key, with no reviews.
pub fn Exercise.for_new_class(self) -> Exercise {
  Exercise {
    ..self,
    program: Program { ..@program, title: "{@program.title} (new class)" },
    reviews: [],
  }
}

pub fn Exercise.key(self) -> Key {
  claim result.faults == @faults and result.decoys == @decoys
  claim 1 <= result.widest <= 5
  claim result.widest == 1 or result.widest * 4 <= @program.line_count()

  // The limit is no tighter than it has to be, so a fair mark is never called huge.
  claim result.widest == 5 or (result.widest + 1) * 4 > @program.line_count()

  Key { faults: @faults, decoys: @decoys, widest: widest_mark(@program.line_count()) }
}

fn Exercise.position_of(self, student: Name) -> Size? {
  @reviews.find_where(review => review.is_by(student))
}

pub fn Exercise.review_by(self, student: Name) -> Review? { @reviews[try @position_of(student)] }

// Does nothing if the student has a review already.
pub fn Exercise.enroll(edit self, student: Name) {
  claim @reviews == old @reviews or @reviews == old @reviews + [Review { student }]

  if @position_of(student) is none { @reviews.push(Review { student }) }
}

pub fn Exercise.take_step(edit self, student: Name, step: Step) {
  claim identical(self, Exercise { ..old self, reviews: @reviews })
  claim @reviews.size == old @reviews.size

  // A student can't change anyone else's review, or their own once they've seen the answers.
  claim every at, review in old @reviews {
    if review.is_handed_in or not review.is_by(student) { @reviews[at] == review }
  }

  edit review = @reviews[@position_of(student) else fail Refusal.out_of_date]
  if review.is_handed_in { fail Refusal.handed_in }
  if step is :add(mark) | :rewrite(_, mark) and not @program.has(mark.span) {
    fail Refusal.outside_program
  }

  match step {
    :add(mark) => review.marks.push(mark)
    :rewrite(from, to) => review.marks[position_in(review.marks, from)] = to
    :remove(mark) => _ = review.marks.remove(position_in(review.marks, mark))
    :hand_in => review.is_handed_in = true
  }
}

fn position_in<T: Equal>(items: [T], item: T) -> Size {
  items.find(item) else fail Refusal.out_of_date
}

pub fn Exercise.remove_review(edit self, student: Name) {
  _ = @reviews.remove(@position_of(student) else fail Refusal.out_of_date)
}

// With no reply, the mark goes back in the queue.
pub fn Exercise.set_dismissal(edit self, student: Name, mark: Mark, reply: Text?) {
  edit review = @reviews[@position_of(student) else fail Refusal.out_of_date]
  review.marks[position_in(review.marks, mark)].dismissal = reply
}

pub fn Exercise.add_entry(edit self, role: Role, entry: Entry) {
  claim succeeds == has_places(@program, entry)
  claim @reviews == old @reviews and @program == old @program
  claim if succeeds and role == :fault { @faults == old @faults + [entry] }

  if not has_places(@program, entry) { fail Refusal.outside_program }
  match role {
    :fault => @faults.push(entry)
    :decoy => @decoys.push(entry)
  }
}

pub fn Exercise.rewrite_entry(edit self, role: Role, from: Entry, to: Entry) {
  if not has_places(@program, to) { fail Refusal.outside_program }
  match role {
    :fault => @faults[position_in(@faults, from)] = to
    :decoy => @decoys[position_in(@decoys, from)] = to
  }
}

pub fn Exercise.remove_entry(edit self, role: Role, entry: Entry) {
  match role {
    :fault => _ = @faults.remove(position_in(@faults, entry))
    :decoy => _ = @decoys.remove(position_in(@decoys, entry))
  }
}

pub fn Exercise.set_program(edit self, program: Program) {
  // Nobody's marks end up on code that they never saw.
  claim @reviews == old @reviews and (@reviews.is_empty() or @program.source == old @program.source)

  if program.source != @program.source {
    if not @reviews.is_empty() { fail Refusal.has_reviews }
    moves = line_moves(@program.lines(), program.lines())
    @faults = @faults.map(entry => move_entry(entry, moves, program))
    @decoys = @decoys.map(entry => move_entry(entry, moves, program))
  }

  @program = program
}

fn move_entry(entry: Entry, moves: [Int], program: Program) -> Entry {
  claim has_places(program, result)

  Entry {
    ..entry,
    span: move_span(entry.span, moves, program.line_count()),
    also_at: entry.also_at.map(place => move_span(place, moves, program.line_count())),
  }
}
