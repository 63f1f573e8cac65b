// How many lines a review's marks may cover between them.
part of exercise

// A mark spends each line that it covers, unless it's too wide to earn anything.
spec fn spending(exercise: Exercise, marks: [Mark]) -> Int {
  widest = widest_mark(exercise.program.line_count())
  marks.sum(mark => if mark.span.size() <= widest { mark.span.size() } else { 0 })
}

// That's half the program's lines, rounded up, or three for each fault, whichever is more.
spec fn is_within_allowance(exercise: Exercise, spent: Int) -> Bool {
  2 * spent <= exercise.program.line_count() + 1
    or spent <= 3 * (exercise.hidden_faults else exercise.faults.size)
}

// The most lines that a review's marks may cover between them.
pub fn Exercise.allowance(self) -> Int {
  claim every spent: Int { (spent <= result) == is_within_allowance(self, spent) }

  max((@program.line_count() + 1) / 2, 3 * @fault_count())
}

// This is below zero for a review that's over.
pub fn Exercise.lines_left(self, review: Review) -> Int {
  claim result == @allowance() - spending(self, review.marks)

  widest = widest_mark(@program.line_count())
  @allowance() - review.marks.sum(mark => mark.cost(widest))
}
