// Chooses what to show of an exercise, by the address and by who is at the keyboard.
import icons { Icon }
import ../address
import ../rules/exercise { Exercise }
import ../rules/name { Name }
import ../rules/tally { Paper, papers_of }
import ../seat
import ./answer_key { AnswerKey }
import ./class { ClassScreen }
import ./marking { Marking }
import ./queue { Queue }
import ./results { Results }
import ./ruling { PendingRuling, RulingButtons, RulingDialog }
import ./scores { DeleteReview, ScoresScreen }
import ./setup { EditProgram }
import ./sign_in { SignIn }

fn paper_by(papers: [Paper], student: Name?) -> Paper? {
  papers.first_where(paper => paper.student.identity == student?.identity)
}

pub view ExerciseScreen(id: Int, exercise: Exercise) {
  live papers = papers_of(exercise)
  live own_paper = paper_by(@papers, seat.student_at(id))
  live screen: address.Screen = if exercise.is_handout() { :review } else { address.screen }
  live may_look = match @screen {
    :review => true
    :class | :scores => seat.has_instructor or @own_paper is not none
    :queue | :answers => seat.has_instructor
  }

  <title>"{@screen.label} · {exercise.program.title}"</title>
  if not @may_look {
    <Curtain id={id}/>
  } else {
    match @screen {
      :review => <Turn id={id} exercise={exercise} papers={@papers}/>
      :class => <ClassScreen exercise={exercise} papers={@papers}/>
      :queue => <Queue id={id} exercise={exercise} papers={@papers}/>
      :answers if address.is_setup => <EditProgram id={id} exercise={exercise}/>
      :answers => <AnswerKey id={id} exercise={exercise}/>
      :scores => <ScoresOrPaper
        key={address.student?.identity}
        id={id}
        exercise={exercise}
        papers={@papers}
      />
    }
  }
}

view Turn(id: Int, exercise: Exercise, papers: [Paper]) {
  if paper_by(papers, seat.student_at(id)) is some(paper) {
    <Results exercise={exercise} papers={papers} paper={paper} is_own={true}>
      <button class="primary" on.click={seat.leave()}>"Next student"</button>
      <a class="button" href={address.of(id, :class)}>"See how the class did"</a>
    </Results>
  } else if seat.student_at(id) is some(student)
      and exercise.review_by_identity(student) is some(review) {
    <Marking key={student.identity} id={id} exercise={exercise} review={review}/>
  } else {
    <SignIn id={id} exercise={exercise}/>
  }
}

view ScoresOrPaper(id: Int, exercise: Exercise, papers: [Paper]) {
  // It's kept here so that the reply outlasts a review that another tab deletes.
  var pending: PendingRuling? = none

  if paper_by(papers, address.student) is some(paper) {
    <Results exercise={exercise} papers={papers} paper={paper} is_own={false}>
      view beside_mark(at) {
        if seat.has_instructor {
          <RulingButtons id={id} paper={paper} position={at} on.begin={@pending = value}/>
        }
      }
      <a class="button" href={address.of(id, :scores)}>
        <Icon name={icons.arrow_left}/>"All scores"
      </a>
      if seat.has_instructor { <DeleteReview id={id} student={paper.student}/> }
    </Results>
  } else {
    <ScoresScreen id={id} exercise={exercise} papers={papers}/>
  }
  if @pending is some(pending) {
    <RulingDialog id={id} pending={pending} on.close={@pending = none}/>
  }
}

// This stops a stray click from spoiling the exercise. It doesn't stop anyone who means to look.
view Curtain(id: Int) {
  <main class="curtain">
    <Icon name={icons.eye_off}/>
    <h1>"The answers are behind here"</h1>
    <p>
      if address.screen is :class | :scores {
        "Students can see the class's results once they've handed in their own review."
      } else {
        "This screen is for the instructor."
      }
    </p>
    <div class="row">
      <a class="button primary" href={address.of(id, :review)}>"Go to my review"</a>
      <button on.click={seat.give_to_instructor()}>"I'm the instructor"</button>
    </div>
  </main>
}
