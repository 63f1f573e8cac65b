// What the instructor says of one mark: dismissing it, or not counting it.
part of exercise

// One of a student's marks, as the instructor was shown it. Its position tells it from one that's
// just like it, and its contents stop a stale tab from changing the wrong one.
pub data MarkAt { student: Name, position: Size, mark: Mark }

// With no reply, the mark goes back in the queue.
pub fn Exercise.set_dismissal(edit self, student: Name, mark: Mark, reply: Text?) {
  claim identical(self, Exercise { ..old self, reviews: @reviews })
  claim succeeds == any review in old @reviews { review.is_by(student) and review.marks.has(mark) }

  // Only the reply to that one mark changes.
  claim @reviews.size == old @reviews.size and every at, was in old @reviews {
    if succeeds and was.is_by(student) {
      @reviews[at] == Review { ..was, marks: @reviews[at].marks }
        and is_rewritten(was.marks, @reviews[at].marks, mark, Mark { ..mark, dismissal: reply })
    } else {
      @reviews[at] == was
    }
  }

  edit review = @reviews[@position_by_identity(student) else fail Refusal.out_of_date]
  review.marks[position_in(review.marks, mark)].dismissal = reply
}

spec fn holds(review: Review, target: MarkAt) -> Bool {
  review.is_by(target.student)
    and review.is_handed_in
    and review.marks.get(target.position) is some(mark)
    and mark.says_the_same_as(target.mark)
}

// Gives the position of the review that has the mark.
fn Exercise.holder_of(self, target: MarkAt) -> Size? {
  claim every at, review in @reviews { (result == some(at)) == holds(review, target) }
  claim if result is some(at) { at < @reviews.size }

  at = try @position_by_identity(target.student)
  mark = try @reviews[at].marks.get(target.position)
  if @reviews[at].is_handed_in and mark.says_the_same_as(target.mark) { at } else { none }
}

// Nothing has changed but the rulings on that one mark.
spec fn only_rules_on(target: MarkAt, before: Exercise, after: Exercise) -> Bool {
  identical(after, Exercise { ..before, reviews: after.reviews })
    and after.reviews.size == before.reviews.size
    and every at, was in before.reviews {
      now = after.reviews[at]
      now == Review { ..was, marks: now.marks }
        and now.marks.size == was.marks.size
        and every position, mark in was.marks {
          if holds(was, target) and position == target.position {
            now.marks[position] == Mark { ..mark, rulings: now.marks[position].rulings }
          } else {
            now.marks[position] == mark
          }
        }
    }
}

fn Exercise.new_ruling_number(self) -> Int {
  claim every fault in @faults { not fault.overrules.has(result) }

  marks = @reviews.flat_map(review => review.marks)
  taken = @faults.flat_map(fault => fault.overrules)
    + marks.flat_map(mark => mark.rulings.map(ruling => ruling.number))
  (taken.max() else 0) + 1
}

pub fn Exercise.stop_counting(edit self, target: MarkAt, reply: Text) {
  claim succeeds == any review in old @reviews {
    holds(review, target) and grade(@key(), review.marks).verdicts[target.position] is :found(_)
  }

  claim if fails { identical(self, old self) } else { only_rules_on(target, old self, self) }

  // The mark is left with her reply, and can earn no fault in the key.
  claim every review in @reviews {
    if succeeds and holds(review, target) {
      review.marks[target.position].rulings.last()?.reply == reply
        and not can_earn_any(@key(), review.marks[target.position])
    }
  }

  at = @holder_of(target) else fail Refusal.mark_gone
  verdict = grade(@key(), @reviews[at].marks).verdicts[target.position]
  if verdict is not :found(_) { fail Refusal.not_earning }
  number = @new_ruling_number()
  @reviews[at].marks[target.position].rulings.push(Ruling { number, reply })
}

pub fn Exercise.count_again(edit self, target: MarkAt) {
  claim succeeds == any review in old @reviews {
    holds(review, target)
      and review.marks[target.position] == target.mark
      and target.mark.is_ruled_on()
  }

  claim if fails { identical(self, old self) } else { only_rules_on(target, old self, self) }

  at = @holder_of(target) else fail Refusal.mark_gone
  edit mark = @reviews[at].marks[target.position]
  if mark != target.mark or not mark.is_ruled_on() { fail Refusal.out_of_date }
  _ = mark.rulings.pop()
}
