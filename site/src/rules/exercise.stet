// An exercise is a program, its answer key, and each student's review of it. A handout that has
// been opened is an exercise too, with the number of faults in place of a key.
import json { Json }
import ./grading { can_earn_any, grade }
import ./key { Entry, Key, Mark, Ruling, widest_mark }
import ./line_moves { LineMoves, line_moves, move_span }
import ./name { Name }
import ./program { Program }

pub data Review { student: Name, marks: List<Mark> = [], is_handed_in: Bool = false }
pub Review is Json

pub fn Review.is_by(self, student: Name) -> Bool { @student.identity == student.identity }

pub type Role = fault | decoy

// What a student can do in their turn. A mark is named by its contents and not by its position,
// so a step from a stale tab can't change the wrong one.
pub type Step = add(Mark) | rewrite(from: Mark, to: Mark) | remove(Mark) | hand_in

// One of a student's marks, as the instructor was shown it. Its position tells it from one that's
// just like it, and its contents stop a stale tab from changing the wrong one.
pub data MarkAt { student: Name, position: Size, mark: Mark }

pub table Refusal | message: Str {
  handed_in       | "That review has already been handed in."
  has_reviews     | "The code can't change once a student has started on it."
  outside_program | "Those lines aren't in the program."
  too_few_lines   | "You don't have enough lines left for that. Narrow or remove a mark."
  over_allowance  | "Your marks are over the allowance of lines. Trim them before you hand in."
  handout         | "A handout can only be marked."
  name_taken      | "That name is taken too."
  mark_gone       | "That mark has just been removed or replaced in another tab."
  not_earning     | "That mark is no longer earning anything."
  out_of_date     | "That has just been changed or removed in another tab."
}

pub type Exercise {
  pub readonly program: Program,
  pub readonly faults: List<Entry> = [],
  pub readonly decoys: List<Entry> = [],
  pub readonly reviews: List<Review> = [],
  pub readonly is_handed_out: Bool = false,  // Whether a handout of it has ever been downloaded.
  pub readonly hidden_faults: Size? = none,  // If it's a handout, this is how many are to be found.
}
  // Nobody has two reviews, or a fault could pay them twice.
  // allow(slow-guard): a class has dozens of students, and not thousands.
  claim every later in 0..@reviews.size {
    every earlier in 0..later { not @reviews[earlier].is_by(@reviews[later].student) }
  }

  // No fault, decoy or mark is outside the program.
  claim every entry in @faults { has_places(@program, entry) }
  claim every entry in @decoys { has_places(@program, entry) }
  claim every review in @reviews {
    every mark in review.marks { @program.has(mark.span) }
  }

  // A handout has nothing to grade, or to grade by.
  claim @hidden_faults is none or (@faults.is_empty() and @decoys.is_empty())
  claim @hidden_faults is none or every review in @reviews { not review.is_handed_in }

  // Whatever methods are added, a handout stays one, and keeps its program.
  claim every method {
    @hidden_faults == old @hidden_faults and (@hidden_faults is none or @program == old @program)
  }

  // Whatever methods are added, nobody's marks end up on code that they never saw.
  claim every method {
    (old @reviews).is_empty() or @program.source == old @program.source
  }

  // Nor does a review change once it's handed in, apart from the instructor's replies and rulings,
  // unless she replaces it with a file.
  claim every method except [replace_review] {
    every was in old @reviews {
      every now in @reviews {
        if was.is_handed_in and now.is_by(was.student) { is_as_handed_in(was, now) }
      }
    }
  }

  // Nor is a review handed in that spends more than the allowance. One that's in already may.
  claim every method {
    every now in @reviews {
      not now.is_handed_in
        or is_within_allowance(self, spending(self, now.marks))
        or any was in old @reviews { was.is_handed_in and was.is_by(now.student) }
    }
  }

pub Exercise is Json

fn has_places(program: Program, entry: Entry) -> Bool {
  program.has(entry.span) and entry.also_at.all(place => program.has(place))
}

// A mark spends each line that it covers, unless it's too wide to earn anything.
spec fn spending(exercise: Exercise, marks: [Mark]) -> Int {
  widest = widest_mark(exercise.program.line_count())
  marks.sum(mark => if mark.span.size() <= widest { mark.span.size() } else { 0 })
}

// That's half the program's lines, rounded up, or three for each fault, whichever is more.
spec fn is_within_allowance(exercise: Exercise, spent: Int) -> Bool {
  2 * spent <= exercise.program.line_count() + 1
    or spent <= 3 * (exercise.hidden_faults else exercise.faults.size)
}

spec fn is_as_handed_in(was: Review, now: Review) -> Bool {
  now.is_handed_in and has_same_marks(was, now)
}

// The instructor's replies and rulings may differ.
pub spec fn has_same_marks(was: Review, now: Review) -> Bool {
  now.marks.size == was.marks.size
    and every at, mark in was.marks { now.marks[at].says_the_same_as(mark) }
}

// One copy of `from` has become `to`, and everything else is as it was and where it was.
pub spec fn is_rewritten<T: Equal>(before: [T], after: [T], from: T, to: T) -> Bool {
  any at in 0..before.size { before[at] == from and after == before.with_item_at(at, to) }
}

// One copy of `item` has gone, and everything else is as it was and in the same order.
spec fn is_removed<T: Equal>(before: [T], after: [T], item: T) -> Bool {
  any at in 0..before.size {
    before[at] == item and after == before[..at] + before[at + 1..]
  }
}

pub fn Exercise.new(program: Program) -> Exercise { Exercise { program } }

pub fn Exercise.handout(program: Program, fault_count: Size) -> Exercise {
  Exercise { program, hidden_faults: fault_count }
}

pub fn Exercise.is_handout(self) -> Bool { @hidden_faults is not none }

pub fn Exercise.fault_count(self) -> Size { @hidden_faults else @faults.size }

// The same program and key, with no reviews.
pub fn Exercise.for_new_class(self) -> Exercise {
  claim result.faults == @faults and result.decoys == @decoys and result.reviews.is_empty()
  claim result.program == Program { ..@program, title: result.program.title }
  claim not result.is_handed_out

  Exercise {
    ..self,
    program: Program { ..@program, title: "{@program.title} (new class)" },
    reviews: [],
    is_handed_out: false,
  }
}

pub fn Exercise.hand_out(edit self) {
  claim identical(self, Exercise { ..old self, is_handed_out: true })

  @is_handed_out = true
}

pub fn Exercise.key(self) -> Key {
  claim result.faults == @faults and result.decoys == @decoys
  claim 1 <= result.widest <= 5
  claim result.widest == 1 or result.widest * 4 <= @program.line_count()

  // The limit is no tighter than it has to be, so a fair mark is never called huge.
  claim result.widest == 5 or (result.widest + 1) * 4 > @program.line_count()

  Key { faults: @faults, decoys: @decoys, widest: widest_mark(@program.line_count()) }
}

// The most lines that a review's marks may cover between them.
pub fn Exercise.allowance(self) -> Int {
  claim every spent: Int { (spent <= result) == is_within_allowance(self, spent) }

  max((@program.line_count() + 1) / 2, 3 * @fault_count())
}

// This is below zero for a review that's over.
pub fn Exercise.lines_left(self, review: Review) -> Int {
  claim result == @allowance() - spending(self, review.marks)

  widest = widest_mark(@program.line_count())
  @allowance() - review.marks.sum(mark => mark.cost(widest))
}

fn Step.extra_cost(self, widest: Int) -> Int {
  match self {
    :add(mark) => mark.cost(widest)
    :rewrite(from, to) => to.cost(widest) - from.cost(widest)
    :remove(mark) => -mark.cost(widest)
    :hand_in => 0
  }
}

fn Exercise.position_of(self, student: Name) -> Size? {
  @reviews.find_where(review => review.is_by(student))
}

pub fn Exercise.review_by(self, student: Name) -> Review? {
  claim every review in @reviews {
    (result == review) == (review.student.identity == student.identity)
  }

  claim if result is some(review) { @reviews.has(review) }

  @reviews[try @position_of(student)]
}

pub fn Exercise.review_to_resume(self, typed: Str) -> Review? { @review_like(try Name.of(typed)) }

// An old save may have several spellings of a name. The very same one comes first, and then one
// that differs only in its kinds of space.
pub fn Exercise.review_like(self, exact: Name) -> Review? {
  claim match result {
    some(review) => @reviews.has(review) and review.student.is_like(exact)
    none => every review in @reviews { not review.student.is_like(exact) }
  }

  if @review_by(exact) is some(review) { return review }
  alike = @reviews.filter(review => review.student.is_like(exact))
  spaced = Name.from_typed(exact.text)?.identity
  alike.first_where(review => Name.from_typed(review.student.text)?.identity == spaced)
    else alike.first()
}

// Does nothing if the student has a review already, under any spelling.
pub fn Exercise.enroll(edit self, student: Name) {
  claim identical(self, Exercise { ..old self, reviews: @reviews })
  claim if any review in old @reviews { review.student.is_like(student) } {
    @reviews == old @reviews
  } else {
    @reviews == old @reviews + [Review { student }]
  }

  if not @reviews.any(review => review.student.is_like(student)) {
    @reviews.push(Review { student })
  }
}

// A total may stay above the allowance, so long as it doesn't rise.
spec fn may_go(exercise: Exercise, from: Int, to: Int) -> Bool {
  to <= from or is_within_allowance(exercise, to)
}

spec fn is_allowed(exercise: Exercise, review: Review, step: Step) -> Bool {
  spent = spending(exercise, review.marks)
  not review.is_handed_in and match step {
    :add(mark) => exercise.program.has(mark.span)
      and may_go(exercise, spent, spent + spending(exercise, [mark]))
    :rewrite(from, to) => review.marks.has(from)
      and exercise.program.has(to.span)
      and may_go(exercise, spent, spent - spending(exercise, [from]) + spending(exercise, [to]))
    :remove(mark) => review.marks.has(mark)
    :hand_in => is_within_allowance(exercise, spent) and not exercise.is_handout()
  }
}

spec fn is_outcome(was: Review, step: Step, now: Review) -> Bool {
  now.student == was.student and now.is_handed_in == (step == :hand_in) and match step {
    :add(mark) => now.marks == was.marks + [mark]
    :rewrite(from, to) => is_rewritten(was.marks, now.marks, from, to)
    :remove(mark) => is_removed(was.marks, now.marks, mark)
    :hand_in => now.marks == was.marks
  }
}

pub fn Exercise.take_step(edit self, student: Name, step: Step) {
  claim identical(self, Exercise { ..old self, reviews: @reviews })
  claim @reviews.size == old @reviews.size

  // A student can't change anyone else's review, or their own once they've seen the answers.
  claim every at, review in old @reviews {
    if review.is_handed_in or not review.is_by(student) { @reviews[at] == review }
  }

  // A step that's allowed is accepted and does just what it says, and any other does nothing.
  claim succeeds
    == any review in old @reviews { review.is_by(student) and is_allowed(old self, review, step) }
  claim if fails { @reviews == old @reviews }
  claim every at, review in old @reviews {
    if succeeds and review.is_by(student) { is_outcome(review, step, @reviews[at]) }
  }

  if step == :hand_in and @is_handout() { fail Refusal.handout }
  position = @position_of(student) else fail Refusal.out_of_date
  (left, extra) = (@lines_left(@reviews[position]), step.extra_cost(@key().widest))
  edit review = @reviews[position]
  if review.is_handed_in { fail Refusal.handed_in }
  if step is :add(mark) | :rewrite(_, mark) and not @program.has(mark.span) {
    fail Refusal.outside_program
  }

  if extra > 0 and extra > left { fail Refusal.too_few_lines }
  if step == :hand_in and left < 0 { fail Refusal.over_allowance }
  match step {
    :add(mark) => review.marks.push(mark)
    :rewrite(from, to) => review.marks[position_in(review.marks, from)] = to
    :remove(mark) => _ = review.marks.remove(position_in(review.marks, mark))
    :hand_in => review.is_handed_in = true
  }
}

fn position_in<T: Equal>(items: [T], item: T) -> Size {
  items.find(item) else fail Refusal.out_of_date
}

// These marks could be handed in here.
spec fn are_fit_for(exercise: Exercise, marks: [Mark]) -> Bool {
  not exercise.is_handout()
    and is_within_allowance(exercise, spending(exercise, marks))
    and every mark in marks { exercise.program.has(mark.span) }
}

// Reviews have been added at the end, if at all, and everything else is just as it was.
pub spec fn only_adds_reviews(before: Exercise, after: Exercise) -> Bool {
  identical(after, Exercise { ..before, reviews: after.reviews })
    and after.reviews.size >= before.reviews.size
    and every at, review in before.reviews { after.reviews[at] == review }
}

pub fn Exercise.add_review(edit self, review: Review) {
  proved require are_fit_for(self, review.marks)
  proved require every other in @reviews { not other.student.is_like(review.student) }
  claim identical(self, Exercise { ..old self, reviews: @reviews })
  claim @reviews == old @reviews + [review]

  @reviews.push(review)
}

// The review keeps its place and its spelling of the name, so whoever resumed it still does.
pub fn Exercise.replace_review(edit self, review: Review, marks: List<Mark>) {
  proved require @reviews.has(review) and are_fit_for(self, marks)
  claim identical(self, Exercise { ..old self, reviews: @reviews })
  claim is_rewritten(old @reviews, @reviews, review, Review {
    student: review.student,
    marks,
    is_handed_in: true,
  })

  position = @reviews.find(review) else panic("the review isn't here")
  @reviews[position] = Review { student: review.student, marks, is_handed_in: true }
}

pub fn Exercise.remove_review(edit self, student: Name) {
  claim identical(self, Exercise { ..old self, reviews: @reviews })
  claim succeeds == any review in old @reviews { review.is_by(student) }
  claim @reviews == (old @reviews).filter(review => not review.is_by(student))

  _ = @reviews.remove(@position_of(student) else fail Refusal.out_of_date)
}

// With no reply, the mark goes back in the queue.
pub fn Exercise.set_dismissal(edit self, student: Name, mark: Mark, reply: Text?) {
  claim identical(self, Exercise { ..old self, reviews: @reviews })
  claim succeeds == any review in old @reviews { review.is_by(student) and review.marks.has(mark) }

  // Only the reply to that one mark changes.
  claim @reviews.size == old @reviews.size and every at, was in old @reviews {
    if succeeds and was.is_by(student) {
      @reviews[at] == Review { ..was, marks: @reviews[at].marks }
        and is_rewritten(was.marks, @reviews[at].marks, mark, Mark { ..mark, dismissal: reply })
    } else {
      @reviews[at] == was
    }
  }

  edit review = @reviews[@position_of(student) else fail Refusal.out_of_date]
  review.marks[position_in(review.marks, mark)].dismissal = reply
}

spec fn holds(review: Review, target: MarkAt) -> Bool {
  review.is_by(target.student)
    and review.is_handed_in
    and review.marks.get(target.position) is some(mark)
    and mark.says_the_same_as(target.mark)
}

// Gives the position of the review that has the mark.
fn Exercise.holder_of(self, target: MarkAt) -> Size? {
  claim every at, review in @reviews { (result == some(at)) == holds(review, target) }
  claim if result is some(at) { at < @reviews.size }

  at = try @position_of(target.student)
  mark = try @reviews[at].marks.get(target.position)
  if @reviews[at].is_handed_in and mark.says_the_same_as(target.mark) { at } else { none }
}

// Nothing has changed but the rulings on that one mark.
spec fn only_rules_on(target: MarkAt, before: Exercise, after: Exercise) -> Bool {
  identical(after, Exercise { ..before, reviews: after.reviews })
    and after.reviews.size == before.reviews.size
    and every at, was in before.reviews {
      now = after.reviews[at]
      now == Review { ..was, marks: now.marks }
        and now.marks.size == was.marks.size
        and every position, mark in was.marks {
          if holds(was, target) and position == target.position {
            now.marks[position] == Mark { ..mark, rulings: now.marks[position].rulings }
          } else {
            now.marks[position] == mark
          }
        }
    }
}

fn Exercise.new_ruling_number(self) -> Int {
  claim every fault in @faults { not fault.overrules.has(result) }

  marks = @reviews.flat_map(review => review.marks)
  taken = @faults.flat_map(fault => fault.overrules)
    + marks.flat_map(mark => mark.rulings.map(ruling => ruling.number))
  (taken.max() else 0) + 1
}

pub fn Exercise.stop_counting(edit self, target: MarkAt, reply: Text) {
  claim succeeds == any review in old @reviews {
    holds(review, target) and grade(@key(), review.marks).verdicts[target.position] is :found(_)
  }

  claim if fails { identical(self, old self) } else { only_rules_on(target, old self, self) }

  // The mark is left with her reply, and can earn no fault in the key.
  claim every review in @reviews {
    if succeeds and holds(review, target) {
      review.marks[target.position].rulings.last()?.reply == reply
        and not can_earn_any(@key(), review.marks[target.position])
    }
  }

  at = @holder_of(target) else fail Refusal.mark_gone
  verdict = grade(@key(), @reviews[at].marks).verdicts[target.position]
  if verdict is not :found(_) { fail Refusal.not_earning }
  number = @new_ruling_number()
  @reviews[at].marks[target.position].rulings.push(Ruling { number, reply })
}

pub fn Exercise.count_again(edit self, target: MarkAt) {
  claim succeeds == any review in old @reviews {
    holds(review, target)
      and review.marks[target.position] == target.mark
      and target.mark.is_ruled_on()
  }

  claim if fails { identical(self, old self) } else { only_rules_on(target, old self, self) }

  at = @holder_of(target) else fail Refusal.mark_gone
  edit mark = @reviews[at].marks[target.position]
  if mark != target.mark or not mark.is_ruled_on() { fail Refusal.out_of_date }
  _ = mark.rulings.pop()
}

pub spec fn Exercise.entries(self, role: Role) -> [Entry] {
  if role == :fault { @faults } else { @decoys }
}

// The program, the reviews and the other half of the key are as they were.
pub spec fn changes_only(role: Role, before: Exercise, after: Exercise) -> Bool {
  after.program == before.program
    and after.hidden_faults == before.hidden_faults
    and after.reviews == before.reviews
    and if role == :fault { after.decoys == before.decoys } else { after.faults == before.faults }
}

pub spec fn is_inside(program: Program, entry: Entry) -> Bool {
  entry.span.last <= program.line_count()
    and every place in entry.also_at { place.last <= program.line_count() }
}

pub fn Exercise.add_entry(edit self, role: Role, entry: Entry) {
  claim succeeds == (is_inside(@program, entry) and not @is_handout())
  claim changes_only(role, old self, self)
  claim if fails {
    identical(self, old self)
  } else {
    @entries(role) == (old self).entries(role) + [entry]
  }

  if @is_handout() { fail Refusal.handout }
  if not has_places(@program, entry) { fail Refusal.outside_program }
  match role {
    :fault => @faults.push(entry)
    :decoy => @decoys.push(entry)
  }
}

pub fn Exercise.rewrite_entry(edit self, role: Role, from: Entry, to: Entry) {
  claim succeeds == (is_inside(@program, to) and (old self).entries(role).has(from))
  claim changes_only(role, old self, self)
  claim if fails {
    identical(self, old self)
  } else {
    is_rewritten((old self).entries(role), @entries(role), from, to)
  }

  if not has_places(@program, to) { fail Refusal.outside_program }
  match role {
    :fault => @faults[position_in(@faults, from)] = to
    :decoy => @decoys[position_in(@decoys, from)] = to
  }
}

pub fn Exercise.remove_entry(edit self, role: Role, entry: Entry) {
  claim succeeds == (old self).entries(role).has(entry)
  claim changes_only(role, old self, self)
  claim if fails {
    identical(self, old self)
  } else {
    is_removed((old self).entries(role), @entries(role), entry)
  }

  match role {
    :fault => _ = @faults.remove(position_in(@faults, entry))
    :decoy => _ = @decoys.remove(position_in(@decoys, entry))
  }
}

// The faults and decoys with a place that this edit would leave nothing of to follow.
pub fn Exercise.stranded_by(self, program: Program) -> List<Entry> {
  if program.source == @program.source { return [] }
  moves = line_moves(@program.lines(), program.lines())
  (@faults + @decoys).filter(entry => not entry.places().all(place => moves.can_follow(place)))
}

// `warned_of` are the stranded entries that the instructor has agreed to, and `may_outdate` says
// that she has agreed to leave the handouts with old code.
pub fn Exercise.set_program(
  edit self,
  from: Program,
  program: Program,
  warned_of: [Entry] = [],
  may_outdate: Bool = false,
) {
  // Nothing is replaced that the instructor didn't have in front of her, or stranded unawares.
  claim succeeds
    == (old @program == from
      and not @is_handout()
      and (@reviews.is_empty() or program.source == from.source)
      and (may_outdate or not old @is_handed_out or program.source == from.source)
      and every entry in (old self).stranded_by(program) { warned_of.has(entry) })

  // Nobody's marks end up on code that they never saw.
  claim @reviews == old @reviews and (@reviews.is_empty() or @program.source == old @program.source)
  claim if fails { identical(self, old self) } else { @program == program }

  // The key loses nothing, and stays put unless the code has changed.
  claim only_places_differ(old @faults, @faults) and only_places_differ(old @decoys, @decoys)
  claim if @program.source == old @program.source {
    @faults == old @faults and @decoys == old @decoys
  }

  if @is_handout() { fail Refusal.handout }
  if @program != from { fail Refusal.out_of_date }
  if program.source != @program.source {
    if not @reviews.is_empty() { fail Refusal.has_reviews }
    if @is_handed_out and not may_outdate { fail Refusal.out_of_date }
    if not @stranded_by(program).all(entry => warned_of.has(entry)) { fail Refusal.out_of_date }
    moves = line_moves(@program.lines(), program.lines())
    @faults = @faults.map(entry => move_entry(entry, moves, program))
    @decoys = @decoys.map(entry => move_entry(entry, moves, program))
  }

  @program = program
}

spec fn only_places_differ(before: [Entry], after: [Entry]) -> Bool {
  after.size == before.size and every at, entry in after {
    entry == Entry { ..before[at], span: entry.span, also_at: entry.also_at }
      and entry.also_at.size == before[at].also_at.size
  }
}

fn move_entry(entry: Entry, moves: LineMoves, program: Program) -> Entry {
  claim has_places(program, result)

  Entry {
    ..entry,
    span: move_span(entry.span, moves, program.line_count()),
    also_at: entry.also_at.map(place => move_span(place, moves, program.line_count())),
  }
}
