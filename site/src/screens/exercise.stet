// Chooses what to show of an exercise, by the address and by who is at the keyboard.
import ../rules/exercise { Exercise }
import ../seat
import ./marking { Marking }
import ./sign_in { SignIn }

pub view ExerciseScreen(id: Int, exercise: Exercise) {
  live review = if seat.student is some(student) { exercise.review_by(student) } else { none }

  <title>"{exercise.program.title} · Find the Planted Bugs"</title>
  if @review is some(review) and not review.is_handed_in {
    <Marking key={review.student.identity} id={id} exercise={exercise} review={review}/>
  } else {
    <SignIn id={id} exercise={exercise}/>
  }
}
