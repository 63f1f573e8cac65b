// Putting in a review that came as a file. collecting.stet decides whether it may go in.
part of exercise

// These marks could be handed in here.
spec fn are_fit_for(exercise: Exercise, marks: [Mark]) -> Bool {
  not exercise.is_handout()
    and is_within_allowance(exercise, spending(exercise, marks))
    and every mark in marks { exercise.program.has(mark.span) }
}

// Reviews have been added at the end, if at all, and everything else is just as it was.
pub spec fn only_adds_reviews(before: Exercise, after: Exercise) -> Bool {
  identical(after, Exercise { ..before, reviews: after.reviews })
    and after.reviews.size >= before.reviews.size
    and every at, review in before.reviews { after.reviews[at] == review }
}

pub fn Exercise.add_review(edit self, review: Review) {
  proved require are_fit_for(self, review.marks)
  proved require every other in @reviews { not other.student.is_like(review.student) }
  claim identical(self, Exercise { ..old self, reviews: @reviews })
  claim @reviews == old @reviews + [review]

  @reviews.push(review)
}

// The review keeps its place and its spelling of the name, so whoever resumed it still does.
pub fn Exercise.replace_review(edit self, review: Review, marks: List<Mark>) {
  proved require @reviews.has(review) and are_fit_for(self, marks)
  claim identical(self, Exercise { ..old self, reviews: @reviews })
  claim is_rewritten(old @reviews, @reviews, review, Review {
    student: review.student,
    marks,
    is_handed_in: true,
  })

  position = @reviews.find(review) else panic("the review isn't here")
  @reviews[position] = Review { student: review.student, marks, is_handed_in: true }
}
