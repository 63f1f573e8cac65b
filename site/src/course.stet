// The exercises, which are saved in the browser. Other files can change them only by calling the
// functions here.
import storage
import widgets/toasts
import ./rules/change as change_rules { Change }
import ./rules/collecting { Clash, Outcome }
import ./rules/course { Course, Unread }
import ./rules/exercise { Exercise }
import ./rules/sent_review { SentReview }
import ./samples/checkout
import ./samples/gradebook
import ./samples/guests
import ./rules/name { Name }

live store = storage.slot("planted-bugs", sample_course(), from_text: read_course)

pub live exercises = @store.value.exercises
pub live unread = @store.value.unread

fn add_samples_to(edit course: Course) {
  for sample in [gradebook.exercise(), checkout.exercise(), guests.exercise()] {
    course.add(sample)
  }
}

fn sample_course() -> Course {
  var course = Course()
  add_samples_to(edit course)
  course
}

// What can't be read becomes part of the course, so that every later save has it too.
fn read_course(text: Str) -> Course? {
  Course.read(text) else {
    var course = sample_course()
    course.keep(:save(text))
    course
  }
}

// Earlier versions moved a whole save to this key if any of it was damaged.
const set_aside_key = "planted-bugs.unread"

var is_recovered = false

fn recover_set_aside() {
  text = Storage.get(:local, set_aside_key) else return
  if not @is_recovered { @store.change(course => course.take_in(text)) }
  @is_recovered = true
  if not @store.has_failed { _ = Storage.set(:local, set_aside_key, none) }
}

// If storage is full, the old text stays where it is until a later save has succeeded.
task recover {
  restart on @store.has_failed

  recover_set_aside()
}

pub fn add_samples() { @store.change(course => add_samples_to(edit course)) }

pub fn remove(id: Int) { @store.change(course => course.remove(id)) }

pub fn discard(damaged: Unread) {
  @store.change(course => course.discard(damaged))

  // The slot keeps a copy of the save that had the damage in it.
  if Storage.get(:local, "planted-bugs.replaced") is some(text) and text.contains(damaged.text()) {
    _ = Storage.set(:local, "planted-bugs.replaced", none)
  }
}

// Returns the new exercise's id.
pub fn add(exercise: Exercise) -> ignorable Int { @store.change(course => course.add(exercise)) }

// Returns their new ids, with none for a handout that's here already.
pub fn open(opened: [Exercise]) -> List<Int?> { @store.change(course => course.open_all(opened)) }

// The slot keeps a change that it couldn't save, which suits a mark but not a whole review. `set`
// won't do here, as it ignores other tabs' saves.
fn go_back_to(before: Course) { @store.change(course => course = copy before) }

// Returns false if the change is refused, and tells the person why.
pub fn change(id: Int, wanted: Change) -> ignorable Bool {
  before_hand_in = @store.change(course => {
    before = if wanted is :take_step(_, :hand_in) { some(copy course) } else { none }
    course.change(id, wanted)
    before
  }) catch refusal {
    toasts.show(refusal.message, kind: :error)
    return false
  }

  // An unsaved hand-in would show the answers, and a reload would then undo it.
  if @store.has_failed and before_hand_in is some(before) {
    go_back_to(before)
    toasts.show(
      "Your review couldn't be saved, so it isn't handed in. The browser's storage may be full. Ask your instructor to make room from this tab, and try again.",
      kind: :error,
      duration: 15s,
    )

    return false
  }

  true
}

// A review that can't be saved isn't added, and has no outcome.
pub fn collect(id: Int, files: [SentReview]) -> List<Outcome?> {
  // One save is much quicker than one for each. But if they don't all fit, some of them still may.
  match collect_in_one_save(id, files) {
    some(outcomes) => outcomes.map(outcome => some(outcome))
    none => files.map(sent => collect_in_one_save(id, [sent]).map(outcomes => outcomes[0]))
  }
}

fn collect_in_one_save(id: Int, files: [SentReview]) -> List<Outcome>? {
  (before, outcomes) = @store.change(course => (copy course, course.collect(id, files)))
  if not @store.has_failed or not outcomes.has(:added) { return outcomes }
  go_back_to(before)
  none
}

// Each of these returns false, and changes nothing, if the review can't be saved.
pub fn replace_review(id: Int, clash: Clash) -> Bool { change_if_saved(id, :replace_review(clash)) }

pub fn add_review_as(id: Int, clash: Clash, student: Name) -> Bool {
  change_if_saved(id, :add_review_as(clash, student))
}

fn change_if_saved(id: Int, wanted: Change) -> Bool {
  before = @store.change(course => {
    was = copy course
    course.change(id, wanted)
    was
  })

  if not @store.has_failed { return true }
  go_back_to(before)
  false
}
