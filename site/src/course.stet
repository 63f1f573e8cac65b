// The exercises, which are saved in the browser. Other files can change them only by calling the
// functions here.
import storage
import widgets/toasts
import ./rules/change as change_rules { Change }
import ./rules/collecting { Outcome }
import ./rules/course { Course, Unread }
import ./rules/exercise { Exercise, Refusal }
import ./rules/sent_review { SentReview }
import ./samples/checkout
import ./samples/gradebook
import ./samples/guests

live store = storage.slot("planted-bugs", sample_course(), from_text: read_save_or_samples)

pub live exercises = @store.value.exercises
pub live unread = @store.value.unread

fn add_samples_to(edit course: Course) {
  for sample in [gradebook.exercise(), checkout.exercise(), guests.exercise()] {
    course.add(sample)
  }
}

fn sample_course() -> Course {
  var course = Course()
  add_samples_to(edit course)
  course
}

// What can't be read becomes part of the course, so that every later save has it too.
fn read_save_or_samples(text: Str) -> Course? {
  Course.from_save(text) else {
    var course = sample_course()
    course.recover_or_keep(:save(text))
    course
  }
}

// Earlier versions moved a whole save to this key if any of it was damaged.
const set_aside_key = "planted-bugs.unread"

var is_recovered = false

fn recover_set_aside() {
  text = Storage.get(:local, set_aside_key) else return
  if not @is_recovered { @store.change(course => course.add_other_save(text)) }
  @is_recovered = true
  if not @store.has_failed { _ = Storage.set(:local, set_aside_key, none) }
}

// If storage is full, the old text stays where it is until a later save has succeeded.
task recover {
  restart on @store.has_failed

  recover_set_aside()
}

pub fn add_samples() { @store.change(course => add_samples_to(edit course)) }

pub fn remove(id: Int) { @store.change(course => course.remove(id)) }

pub fn discard(damaged: Unread) {
  @store.change(course => course.discard(damaged))

  // The slot keeps a copy of the save that had the damage in it.
  if Storage.get(:local, "planted-bugs.replaced") is some(text) and text.contains(damaged.text()) {
    _ = Storage.set(:local, "planted-bugs.replaced", none)
  }
}

// Returns the new exercise's id.
pub fn add(exercise: Exercise) -> ignorable Int { @store.change(course => course.add(exercise)) }

// Returns their new ids, with none for a handout that's here already.
pub fn open(opened: [Exercise]) -> List<Int?> { @store.change(course => course.open_all(opened)) }

// Why a change wasn't made. Either way, the exercises are as they were.
pub type NotMade = refused(Refusal) | unsaved

// The slot keeps a change that it couldn't save, and sends it with the next. This takes the change
// back instead, if `must_be_saved` holds of its result.
fn save_or_take_back<R: Owned>(
  make: pure fn(edit Course) -> R fails Refusal,
  must_be_saved: fn(R) -> Bool,
) -> R fails NotMade {
  (before, made) = @store.change(course => (copy course, make(edit course))) catch refusal {
    fail NotMade.refused(refusal)
  }

  if @store.has_failed and must_be_saved(made) {
    // `set` won't do here, as it ignores other tabs' saves.
    @store.change(course => course = copy before)
    fail NotMade.unsaved
  }

  made
}

pub fn change(id: Int, wanted: Change) fails NotMade {
  if wanted.must_be_saved() {
    save_or_take_back(course => course.change(id, wanted), _ => true)
  } else {
    @store.change(course => course.change(id, wanted)) catch refusal {
      fail NotMade.refused(refusal)
    }
  }
}

// The files go in one save, so either all that can be added are, or none is.
pub fn collect(id: Int, files: [SentReview]) -> List<Outcome> fails NotMade {
  save_or_take_back(course => course.collect(id, files), outcomes => outcomes.has(:added))
}

// Returns whether the change was made. If it wasn't, the person has been told why. This isn't for
// collected reviews, which have their report.
pub fn change_or_say_why(id: Int, wanted: Change) -> ignorable Bool {
  change(id, wanted) catch why {
    match why {
      :refused(refusal) => toasts.show(refusal.message, kind: :error)
      :unsaved => toasts.show(
        "Your review couldn't be saved, so it isn't handed in. The browser's storage may be full. Ask your instructor to make room from this tab, and try again.",
        kind: :error,
        duration: 15s,
      )
    }

    return false
  }

  true
}
