// The list of exercises on the first screen.
import icons { Icon }
import uploads
import widgets/dialog
import widgets/menus
import ../address
import ../course
import ../files
import ../parts/beetle { Beetle }
import ../rules/exercise { Exercise }
import ./unread { UnreadNotice }

pub view Shelf() {
  var ids_on_arrival = course.exercises.keys()
  live new_id = course.exercises.keys().last_where(id => not @ids_on_arrival.has(id))

  // On a student's phone, a handout that has just been opened is far down, below the samples.
  task show_new_handout {
    restart on @new_id

    id = @new_id else return
    if course.exercises.get(id)?.is_handout() == true { Window.scroll_into_view("exercise-{id}") }
  }

  <section>
    <header class="row">
      <h2>"Exercises"</h2>
      <uploads.FileButton
        class="ghost"
        accept=".json"
        on.files={for file in value { files.open(file) }}
      >
        <Icon name={icons.folder_open}/>
        "Open a file"
      </uploads.FileButton>
      <a class="button" href={address.new_exercise}><Icon name={icons.sprout}/>"Plant your own"</a>
    </header>
    for at, unread in course.unread key at { <UnreadNotice unread={unread}/> }
    if course.exercises.is_empty() {
      <div class="empty">
        <p>"There are no exercises. Plant your own, or bring back the samples."</p>
        <button on.click={course.add_samples()}>"Add the samples"</button>
      </div>
    }
    <ul class="exercises" tabindex="-1">
      for id, exercise in course.exercises key id { <ExerciseCard id={id} exercise={exercise}/> }
    </ul>
  </section>
}

action delete_exercise(id: Int, exercise: Exercise) {
  skip if running

  answers = if exercise.is_handout() { "" } else { "answer key and " }
  is_sure = await dialog.confirm(
    "Delete “{exercise.program.title}”?",
    detail: "Its {answers}{exercise.reviews.size.with_noun("review", "reviews")} will be gone for good.",
    accept: "Delete",
    is_destructive: true,
  )

  if is_sure { course.remove(id) }
}

view ExerciseCard(id: Int, exercise: Exercise) {
  program = exercise.program
  handed_in = exercise.reviews.count(review => review.is_handed_in)
  progress = if exercise.is_handout() {
    "{exercise.reviews.size} started"
  } else {
    "{handed_in} handed in"
  }

  full_title = "{program.title}{if exercise.is_handout() { " (handout)" } else { "" }}"

  <li class="sheet" id="exercise-{id}">
    <div class="specimens">
      if exercise.is_handout() { <span class="badge primary">"Handout"</span> }
      for fault in 0..exercise.faults.size { <Beetle fault={fault}/> }
    </div>
    <h3><a href={address.of(id, :review)} aria-label={full_title}>{program.title}</a></h3>
    <p class="brief">{program.brief}</p>
    <p class="facts">
      <span>"{exercise.fault_count().with_noun("fault", "faults")} · {progress}"</span>
      if not program.file_name.is_empty() { <code>{program.file_name}</code> }
    </p>
    <div class="more">
      <menus.Menu class="ghost icon" aria-label="More for {full_title}">
        view label() { <Icon name={icons.ellipsis}/> }
        if not exercise.is_handout() {
          <menus.MenuItem on.click={course.add(exercise.for_new_class())}>
            "Copy for a new class"
          </menus.MenuItem>
          <menus.MenuItem on.click={files.download_handout(id, exercise)}>
            "Download a handout"
          </menus.MenuItem>
          <menus.MenuItem on.click={files.download_exercise(exercise)}>
            "Download, with its answers"
          </menus.MenuItem>
        }
        <menus.MenuItem on.click={delete_exercise(id, exercise)}>"Delete…"</menus.MenuItem>
      </menus.Menu>
    </div>
  </li>
}
