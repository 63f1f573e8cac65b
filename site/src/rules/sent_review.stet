// The file that brings one student's marks back from their own device.
import json { Json }
import ./exercise { Exercise, Review }
import ./key { Kind, Mark, Words }
import ./name { Name }
import ./program { Program }
import ./span { Span }

// It has no place for a reply, so a file can't bring one.
pub data SentMark { span: Span, kind: Kind, note: Words }
pub SentMark is Json

pub fn SentMark.of(mark: Mark) -> SentMark {
  SentMark { span: mark.span, kind: mark.kind, note: mark.note }
}

pub type SentReview {
  pub readonly student: Name,
  pub readonly marks: List<SentMark>,
  pub readonly program: Program,
}
  claim every mark in @marks { @program.has(mark.span) }

// The program goes by another name, or the file could be read as an exercise with an empty key.
pub SentReview is Json {
  is_saved = true
  program as "review_of"
}

// Returns none if the student has no review.
pub fn SentReview.of(exercise: Exercise, student: Name) -> SentReview? {
  claim match exercise.review_by_identity(student) {
    some(review) => result is some(sent)
      and sent.student == review.student
      and sent.marks == review.marks.map(mark => SentMark.of(mark))
      and sent.program == exercise.program
    none => result is none
  }

  review = try exercise.review_by_identity(student)
  marks = review.marks.map(mark => SentMark.of(mark))
  SentReview { student: review.student, marks, program: exercise.program }
}

// A name with nothing that shows is one that nobody could sign in with.
pub fn SentReview.read(text: Str) -> SentReview? {
  sent = try json.try_decode<SentReview>(text)
  if Name.from_typed(sent.student.text) is none { none } else { sent }
}

data Signed { student: Name }
Signed is Json

// This can be known even of a file whose marks are damaged.
pub fn student_in(text: Str) -> Text? { json.try_decode<Signed>(text)?.student.text }

// This is the review that the student would have, had they handed in these marks.
pub fn SentReview.review(self) -> Review {
  marks = @marks.map(mark => Mark { span: mark.span, kind: mark.kind, note: mark.note })
  Review { student: @student, marks, is_handed_in: true }
}
