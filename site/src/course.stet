// The exercises, which are saved in the browser. Other files can change them only by calling the
// functions here.
import json { Json }
import storage
import widgets/toasts
import ./rules/change { Change }
import ./rules/exercise { Exercise, Refusal }
import ./samples/checkout
import ./samples/gradebook
import ./samples/guests

data Course { exercises: Map<Int, Exercise> = Map(), next_id: Int = 1 }
Course is Json

fn Course.add(edit self, take exercise: Exercise) -> Int {
  // No class's work is ever replaced, even if the counter that was saved is wrong.
  claim every id, other in old @exercises { @exercises.get(id) == other }
  claim @exercises.get(result) == old exercise and @exercises.size == old @exercises.size + 1

  while @exercises.has(@next_id) { @next_id += 1 }
  @exercises[@next_id] = exercise
  @next_id += 1
  @next_id - 1
}

fn Course.add_samples(edit self) {
  for sample in [gradebook.exercise(), checkout.exercise(), guests.exercise()] { _ = @add(sample) }
}

live store = storage.slot("planted-bugs", sample_course())

pub live exercises = @store.value.exercises
pub live is_unreadable = @store.is_unreadable

fn sample_course() -> Course {
  var course = Course {}
  course.add_samples()
  course
}

pub fn add_samples() { @store.change(course => course.add_samples()) }

pub fn remove(id: Int) {
  @store.change(course => course.exercises.retain((other, _) => other != id))
}

// Returns the new exercise's id.
pub fn add(exercise: Exercise) -> ignorable Int { @store.change(course => course.add(exercise)) }

// Returns false if the rules refuse the change, and tells the person why.
pub fn change(id: Int, wanted: Change) -> ignorable Bool {
  @store.change(course => {
    edit exercise = course.exercises.get(id) else fail Refusal.out_of_date
    wanted.make_in(edit exercise)
  }) catch refusal {
    toasts.show(refusal.message, kind: :error)
    return false
  }

  true
}
