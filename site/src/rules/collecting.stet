// What comes of a review's file when the instructor collects it.
import ./exercise { Exercise, Refusal, Review, is_rewritten, only_adds_reviews }
import ./key { Mark }
import ./name { Name }
import ./sent_review { SentMark, SentReview }

pub type Outcome = other_code | already_here | over(lines: Int) | name_taken(by: Review) | added

fn is_handed_in_as(review: Review, sent: SentReview) -> Bool {
  claim result
    == (review.is_handed_in
      and is_permutation(review.marks.map(mark => SentMark.of(mark)), sent.marks))

  marks = review.marks.map(mark => SentMark.of(mark))
  review.is_handed_in
    and marks.size == sent.marks.size
    and (marks + sent.marks).all(
      mark => marks.count(it => it == mark) == sent.marks.count(it => it == mark)
    )
}

spec fn can_be_added(exercise: Exercise, sent: SentReview) -> Bool {
  sent.program.source == exercise.program.source
    and exercise.lines_left(sent.review()) >= 0
    and every review in exercise.reviews { not review.student.is_like(sent.student) }
}

// This only says what collecting the file would do.
pub fn outcome_of(exercise: Exercise, sent: SentReview) -> Outcome {
  claim (result == :added) == can_be_added(exercise, sent)
  claim (result == :other_code) == (sent.program.source != exercise.program.source)
  claim if result is :over(lines) { lines > 0 and lines == -exercise.lines_left(sent.review()) }

  // No work is passed over as a repeat unless it really is here.
  claim if result == :already_here {
    any review in exercise.reviews {
      review.student.is_like(sent.student) and is_handed_in_as(review, sent)
    }
  }

  // The instructor is never offered a file that's unfit to add, or someone else's review to
  // replace.
  claim if result is :name_taken(review) {
    sent.program.source == exercise.program.source
      and exercise.lines_left(sent.review()) >= 0
      and exercise.reviews.has(review)
      and review.student.is_like(sent.student)
  }

  if sent.program.source != exercise.program.source { return :other_code }
  namesake = exercise.review_by_any_spelling(sent.student)
  if namesake is some(review) and is_handed_in_as(review, sent) { return :already_here }
  left = exercise.lines_left(sent.review())
  if left < 0 { return :over(-left) }
  if namesake is some(review) { :name_taken(review) } else { :added }
}

pub fn collect(edit exercise: Exercise, files: [SentReview]) -> List<Outcome> {
  proved require not exercise.is_handout()
  claim result.size == files.size
  claim only_adds_reviews(old exercise, exercise)

  // The new reviews are just those that are reported as added.
  claim exercise.reviews.size == (old exercise).reviews.size + result.count(it => it == :added)
  claim every at, sent in files { result[at] != :added or exercise.reviews.has(sent.review()) }

  // None of the files could be added afterward, so collecting them again changes nothing.
  claim every sent in files { outcome_of(exercise, sent) != :added }
  claim if every sent in files { outcome_of(old exercise, sent) != :added } {
    identical(exercise, old exercise)
  }

  var outcomes = List<Outcome>()
  for at, sent in files {
    invariant only_adds_reviews(old exercise, exercise) and outcomes.size == at
    invariant every done in files[..at] { not can_be_added(exercise, done) }

    outcome = outcome_of(exercise, sent)
    if outcome == :added { exercise.add_review(sent.review()) }
    outcomes.push(outcome)
  }

  outcomes
}

// Nothing runs this. The exercise ends up just as if the student had made those marks here and
// handed them in, so they score the same under this key and any later one.
pub fn collecting_is_handing_in(exercise: Exercise, sent: SentReview) -> ProofOnly<Bool> {
  proved require not exercise.is_handout()
  claim if succeeds { result }

  var collected = exercise, by_hand = exercise
  if collect(edit collected, [sent])[0] != :added { return proof_only(true) }
  prove collected.reviews == exercise.reviews + [sent.review()]
  by_hand.enroll(sent.student)
  marks = sent.marks.map(mark => Mark { span: mark.span, kind: mark.kind, note: mark.note })
  for at, mark in marks {
    invariant only_adds_reviews(exercise, by_hand)
      and by_hand.reviews.size == exercise.reviews.size + 1
    invariant by_hand.reviews[exercise.reviews.size].student == sent.student
    invariant by_hand.reviews[exercise.reviews.size].marks == marks[..at]

    by_hand.take_step(sent.student, :add(mark))
  }

  by_hand.take_step(sent.student, :hand_in)
  proof_only(collected == by_hand)
}

// A file whose name is taken, and the review that has that name, as the instructor was shown it.
pub data Clash { sent: SentReview, here: Review }

// This is false once that review has changed, or the file has become unfit to add.
pub fn Clash.stands_in(self, exercise: Exercise) -> Bool {
  not exercise.is_handout() and outcome_of(exercise, @sent) == :name_taken(@here)
}

pub fn Clash.replace_in(self, edit exercise: Exercise) fails Refusal {
  claim succeeds == @stands_in(old exercise)
  claim if fails { identical(exercise, old exercise) }

  // Only the very review that she saw is replaced, and none of its replies is left.
  claim if succeeds {
    is_rewritten((old exercise).reviews, exercise.reviews, @here, Review {
      ..@sent.review(),
      student: @here.student,
    })
  }

  if not @stands_in(exercise) { fail Refusal.out_of_date }
  exercise.replace_review(@here, @sent.review().marks)
}

pub fn Clash.add_in(self, edit exercise: Exercise, student: Name) fails Refusal {
  claim succeeds
    == (@stands_in(old exercise)
      and every review in (old exercise).reviews { not review.student.is_like(student) })
  claim if fails { identical(exercise, old exercise) }
  claim if succeeds {
    exercise.reviews == (old exercise).reviews + [Review { ..@sent.review(), student }]
  }

  if not @stands_in(exercise) { fail Refusal.out_of_date }
  if exercise.review_by_any_spelling(student) is not none { fail Refusal.name_taken }
  exercise.add_review(Review { ..@sent.review(), student })
}
