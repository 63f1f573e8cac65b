import site
import widgets/dialog
import widgets/toasts
import widgets/tooltips
import ./address
import ./course
import ./parts/top_bar { TopBar }
import ./rules/exercise as exercise_rules { Exercise }
import ./screens/exercise { ExerciseScreen }
import ./screens/home { Home }
import ./screens/marking
import ./screens/setup { NewExercise }

const config = site.Config { base: "./" }

// No screen calls these without a yes. That doesn't cover one that replaces a whole exercise.
claim before course.remove(_) { dialog.confirm returned true }
claim before Exercise.remove_review(_, _) { dialog.confirm returned true }
claim before Exercise.remove_entry(_, _, _) { dialog.confirm returned true }

// Nor does a student hand in without one.
claim before marking.take_step(_, _, step) { step != :hand_in or dialog.confirm returned true }

view Page() {
  <div class="shell">
    <TopBar/>
    if address.exercise_id is some(id) {
      if course.exercises.get(id) is some(exercise) {
        <ExerciseScreen key={id} id={id} exercise={exercise}/>
      } else {
        <NoSuchExercise/>
      }
    } else if address.is_setup {
      <NewExercise/>
    } else {
      <Home/>
    }
    <dialog.ConfirmDialog/>
    <toasts.ToastList/>
    <tooltips.Tooltips/>
  </div>
}

view NoSuchExercise() {
  <main class="flow narrow">
    <h1>"That exercise isn't here"</h1>
    <p>"Exercises are kept in the browser where they were made. This one may have been deleted."</p>
    <p><a class="button primary" href={address.home}>"See all exercises"</a></p>
  </main>
}
