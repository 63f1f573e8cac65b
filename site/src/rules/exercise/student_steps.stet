// A student's turn: making marks, and handing them in.
part of exercise

// What a student can do in their turn. A mark is named by its contents and not by its position,
// so a step from a stale tab can't change the wrong one.
pub type Step = add(Mark) | rewrite(from: Mark, to: Mark) | remove(Mark) | hand_in

fn Step.extra_cost(self, widest: Int) -> Int {
  match self {
    :add(mark) => mark.cost(widest)
    :rewrite(from, to) => to.cost(widest) - from.cost(widest)
    :remove(mark) => -mark.cost(widest)
    :hand_in => 0
  }
}

// A total may stay above the allowance, so long as it doesn't rise.
spec fn may_go(exercise: Exercise, from: Int, to: Int) -> Bool {
  to <= from or is_within_allowance(exercise, to)
}

spec fn is_allowed(exercise: Exercise, review: Review, step: Step) -> Bool {
  spent = spending(exercise, review.marks)
  not review.is_handed_in and match step {
    :add(mark) => exercise.program.has(mark.span)
      and may_go(exercise, spent, spent + spending(exercise, [mark]))
    :rewrite(from, to) => review.marks.has(from)
      and exercise.program.has(to.span)
      and may_go(exercise, spent, spent - spending(exercise, [from]) + spending(exercise, [to]))
    :remove(mark) => review.marks.has(mark)
    :hand_in => is_within_allowance(exercise, spent) and not exercise.is_handout()
  }
}

spec fn is_outcome(was: Review, step: Step, now: Review) -> Bool {
  now.student == was.student and now.is_handed_in == (step == :hand_in) and match step {
    :add(mark) => now.marks == was.marks + [mark]
    :rewrite(from, to) => is_rewritten(was.marks, now.marks, from, to)
    :remove(mark) => is_removed(was.marks, now.marks, mark)
    :hand_in => now.marks == was.marks
  }
}

pub fn Exercise.take_step(edit self, student: Name, step: Step) {
  claim identical(self, Exercise { ..old self, reviews: @reviews })
  claim @reviews.size == old @reviews.size

  // A student can't change anyone else's review, or their own once they've seen the answers.
  claim every at, review in old @reviews {
    if review.is_handed_in or not review.is_by(student) { @reviews[at] == review }
  }

  // A step that's allowed is accepted and does just what it says, and any other does nothing.
  claim succeeds
    == any review in old @reviews { review.is_by(student) and is_allowed(old self, review, step) }
  claim if fails { @reviews == old @reviews }
  claim every at, review in old @reviews {
    if succeeds and review.is_by(student) { is_outcome(review, step, @reviews[at]) }
  }

  if step == :hand_in and @is_handout() { fail Refusal.handout }
  position = @position_by_identity(student) else fail Refusal.out_of_date
  (left, extra) = (@lines_left(@reviews[position]), step.extra_cost(@key().widest))
  edit review = @reviews[position]
  if review.is_handed_in { fail Refusal.handed_in }
  if step is :add(mark) | :rewrite(_, mark) and not @program.has(mark.span) {
    fail Refusal.outside_program
  }

  if extra > 0 and extra > left { fail Refusal.too_few_lines }
  if step == :hand_in and left < 0 { fail Refusal.over_allowance }
  match step {
    :add(mark) => review.marks.push(mark)
    :rewrite(from, to) => review.marks[position_in(review.marks, from)] = to
    :remove(mark) => _ = review.marks.remove(position_in(review.marks, mark))
    :hand_in => review.is_handed_in = true
  }
}
