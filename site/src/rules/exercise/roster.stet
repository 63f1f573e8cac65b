// Who has a review: finding one by its student's name, starting one and removing one. An identity
// forgives just capitals and spacing, and name.stet says what else "any spelling" forgives.
part of exercise

fn Exercise.position_by_identity(self, student: Name) -> Size? {
  @reviews.find_where(review => review.is_by(student))
}

pub fn Exercise.review_by_identity(self, student: Name) -> Review? {
  claim every review in @reviews {
    (result == review) == (review.student.identity == student.identity)
  }

  claim if result is some(review) { @reviews.has(review) }

  @reviews[try @position_by_identity(student)]
}

pub fn Exercise.review_by_any_typed_spelling(self, typed: Str) -> Review? {
  @review_by_any_spelling(try Name.of(typed))
}

// An old save may have several spellings of a name. The very same one comes first, and then one
// that differs only in its kinds of space.
pub fn Exercise.review_by_any_spelling(self, exact: Name) -> Review? {
  claim match result {
    some(review) => @reviews.has(review) and review.student.is_like(exact)
    none => every review in @reviews { not review.student.is_like(exact) }
  }

  if @review_by_identity(exact) is some(review) { return review }
  alike = @reviews.filter(review => review.student.is_like(exact))
  spaced = Name.from_typed(exact.text)?.identity
  alike.first_where(review => Name.from_typed(review.student.text)?.identity == spaced)
    else alike.first()
}

// Does nothing if the student has a review already, under any spelling.
pub fn Exercise.enroll(edit self, student: Name) {
  claim identical(self, Exercise { ..old self, reviews: @reviews })
  claim if any review in old @reviews { review.student.is_like(student) } {
    @reviews == old @reviews
  } else {
    @reviews == old @reviews + [Review { student }]
  }

  if not @reviews.any(review => review.student.is_like(student)) {
    @reviews.push(Review { student })
  }
}

pub fn Exercise.remove_review(edit self, student: Name) {
  claim identical(self, Exercise { ..old self, reviews: @reviews })
  claim succeeds == any review in old @reviews { review.is_by(student) }
  claim @reviews == (old @reviews).filter(review => not review.is_by(student))

  _ = @reviews.remove(@position_by_identity(student) else fail Refusal.out_of_date)
}
