import site
import widgets/dialog
import widgets/toasts
import widgets/tooltips
import ./address
import ./course
import ./parts/top_bar { TopBar }
import ./rules/exercise as exercise_rules { Exercise }
import ./screens/exercise { ExerciseScreen }
import ./screens/home { Home }
import ./screens/setup { NewExercise }
import ./seat

const config = site.Config { base: "./" }

// No screen deletes an exercise, a review, an entry or unread text, or hands in, without a yes.
claim before course.remove(_) { dialog.confirm returned true }

claim before course.discard(_) { dialog.confirm returned true }

claim before course.change(_, change) {
  change is not :remove_review(_) | :remove_entry(_, _) | :take_step(_, :hand_in)
    or dialog.confirm returned true
}

// That holds even if another kind of change comes to call these.
claim before Exercise.remove_review(_, _) { dialog.confirm returned true }
claim before Exercise.remove_entry(_, _, _) { dialog.confirm returned true }

// Nor does it put a file in a review's place without one.
claim before Exercise.replace_review(_, _, _) { dialog.confirm returned true }

// Nor does it vouch for a warning about the key or the handouts that it never gave.
claim before course.change(_, change) {
  if change is :set_program(_, _, warned_of, may_outdate) {
    (warned_of.is_empty() and not may_outdate) or dialog.confirm returned true
  }
}

// Nor can it go round those by saving in some other way.
claim never uses Storage.set except [
  course.add,
  course.add_samples,
  course.change,
  course.collect,
  course.discard,
  course.open,
  course.recover_set_aside,
  course.remove,
  seat.give_to,
  seat.give_to_instructor,
  seat.leave,
]

view Page() {
  <div class="shell">
    <TopBar/>
    if address.exercise_id is some(id) {
      if course.exercises.get(id) is some(exercise) {
        <ExerciseScreen key={id} id={id} exercise={exercise}/>
      } else {
        <NoSuchExercise/>
      }
    } else if address.is_setup {
      <NewExercise/>
    } else {
      <Home/>
    }
    <dialog.ConfirmDialog/>
    <toasts.ToastList/>
    <tooltips.Tooltips/>
  </div>
}

view NoSuchExercise() {
  <main class="flow narrow">
    <h1>"That exercise isn't here"</h1>
    <p>"Exercises are kept in the browser where they were made. This one may have been deleted."</p>
    <p><a class="button primary" href={address.home}>"See all exercises"</a></p>
  </main>
}
