// Chooses what to show of an exercise, by the address and by who is at the keyboard.
import ../rules/exercise { Exercise }
import ../rules/tally { papers_of }
import ../seat
import ./marking { Marking }
import ./results { Results }
import ./sign_in { SignIn }

pub view ExerciseScreen(id: Int, exercise: Exercise) {
  live review = if seat.student is some(student) { exercise.review_by(student) } else { none }
  live papers = papers_of(exercise)
  live own_paper = @papers.first_where(paper => paper.student == @review?.student)

  <title>"{exercise.program.title} · Find the Planted Bugs"</title>
  if @own_paper is some(paper) {
    <Results exercise={exercise} papers={@papers} paper={paper} is_own={true}>
      <button class="primary" on.click={seat.leave()}>"Next student"</button>
    </Results>
  } else if @review is some(review) {
    <Marking key={review.student.identity} id={id} exercise={exercise} review={review}/>
  } else {
    <SignIn id={id} exercise={exercise}/>
  }
}
