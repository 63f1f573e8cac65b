// The screen between turns, where the next student gives their name.
import avatar { Avatar }
import widgets/dialog
import ../course
import ../parts/briefing { Briefing }
import ../parts/listing { Listing }
import ../parts/workspace { Workspace }
import ../rules/exercise { Exercise }
import ../rules/name { Name }
import ../seat

pub view SignIn(id: Int, exercise: Exercise) {
  var typed: Text = seat.student_name else ""
  var problem = ""

  // A student may sit down next, and mustn't be able to go Back to the answers.
  task hide_answers {
    if seat.has_instructor { seat.leave() }
  }

  fn start() {
    if exercise.review_by_any_typed_spelling(@typed) is some(review) {
      await return_as(id, review.student, review.is_handed_in)
    } else if Name.from_typed(@typed) is some(student) {
      if course.change_or_say_why(id, :enroll(student)) { seat.give_to(id, student) }
    } else {
      @problem = "Give your name first."
      Window.focus("student-name")
    }
  }

  fn ask_for_name() {
    @problem = "Give your name first, and then you can mark lines."
    Window.scroll_into_view("sign-in")
  }

  <Workspace>
    view code() {
      <Listing program={exercise.program} is_selectable={true} on.select={ask_for_name()}/>
    }
    view heading() {
      <Briefing exercise={exercise}/>
      <form class="sheet" id="sign-in" on.submit={await start()}>
        <h2>"Whose turn is it?"</h2>
        <div class="row">
          <input
            id="student-name"
            aria-label="Your name"
            placeholder="Your name"
            autocomplete="off"
            maxlength="60"
            autofocus
            value={edit @typed}
            on.input={@problem = ""}
          />
          <button class="primary">"Start my review"</button>
        </div>
        if not @problem.is_empty() { <p class="danger" role="alert">{@problem}</p> }
      </form>
    }
    <Roster exercise={exercise}/>
  </Workspace>
}

// Two students may share a name, and the second mustn't land in the first's review by accident.
fn return_as(id: Int, student: Name, is_handed_in: Bool) {
  state = if is_handed_in { "handed in" } else { "started" }
  is_same = await dialog.confirm(
    "{student.text} has already {state}",
    detail: "If that's someone else, go back and add to your name.",
    accept: "That's me",
    decline: "Go back",
  )

  if is_same { seat.give_to(id, student) }
}

view Roster(exercise: Exercise) {
  <section class="stack">
    <h2>"Turns so far"</h2>
    if exercise.reviews.is_empty() {
      <p class="muted">"Nobody has had a turn yet. Be the first."</p>
    }
    <ul class="roster">
      for review in exercise.reviews key review.student.identity {
        <li>
          <Avatar name={review.student.text}/>
          <div>
            <strong>{review.student.text}</strong>
            <small>
              if review.is_handed_in {
                "Handed in"
              } else if exercise.is_handout() {
                "Started"
              } else {
                "Not finished"
              }
            </small>
          </div>
        </li>
      }
    </ul>
  </section>
}
