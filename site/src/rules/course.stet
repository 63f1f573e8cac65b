// All the exercises, as they're saved.
import json { Json, RawJson }
import ./change { Change }
import ./collecting { Outcome }
import ./exercise { Exercise, Refusal, only_adds_reviews }
import ./handout { read_handout }
import ./sent_review { SentReview }

part course/reading

// Saved text that couldn't be read: one exercise, or a save that couldn't even be taken apart.
pub type Unread = exercise(Text) | save(Text)
pub Unread is Json

pub type Course {
  pub readonly exercises: Map<Int, Exercise> = Map(),
  next_id: Int = 1,
  pub readonly unread: List<Unread> = [],
}
  // Whatever methods are added, no class's work is replaced, even if the saved counter is wrong.
  claim every method except [change, collect, remove] {
    every id, exercise in old @exercises { @exercises.get(id) == exercise }
  }

  // Nor is text dropped that couldn't be read.
  claim every method except [discard] {
    every text in old @unread { @unread.has(text) }
  }

pub Course is Json

pub fn Course.new() -> Course { Course {} }

pub fn Course.add(edit self, take exercise: Exercise) -> ignorable Int {
  claim @exercises.get(result) == old exercise and @exercises.size == old @exercises.size + 1

  while @exercises.has(@next_id) { @next_id += 1 }
  @exercises[@next_id] = exercise
  @next_id += 1
  @next_id - 1
}

// The mended text of a damaged handout may have marks that the one here lacks.
fn covers_handout(here: Exercise, opened: Exercise) -> Bool {
  opened.is_handout()
    and here.hidden_faults == opened.hidden_faults
    and here.program == opened.program
    and opened.reviews.all(review => here.reviews.has(review))
}

// Adds what was read from a file, and returns its id. That's none for a handout that's here.
pub fn Course.open(edit self, exercise: Exercise) -> Int? {
  claim (result is none) == any _, here in old @exercises { covers_handout(here, exercise) }
  claim if result is some(id) { @exercises.get(id) == exercise } else { identical(self, old self) }

  if @exercises.any((_, here) => covers_handout(here, exercise)) { return none }
  @add(exercise)
}

// It's here under that id, or else it's a handout that was here already.
spec fn has_opened(exercises: Map<Int, Exercise>, opened: Exercise, id: Int?) -> Bool {
  match id {
    some(number) => exercises.get(number) == opened
    none => any _, here in exercises { covers_handout(here, opened) }
  }
}

// Opens each in turn, just as if it had come alone.
pub fn Course.open_all(edit self, opened: [Exercise]) -> List<Int?> {
  claim result.size == opened.size
    and every at, id in result { has_opened(@exercises, opened[at], id) }
  claim @exercises.size == old @exercises.size + result.count(id => id is not none)

  var ids = List<Int?>()
  for exercise in opened {
    invariant @exercises.size == old @exercises.size + ids.count(id => id is not none)

    ids.push(@open(exercise))
  }

  ids
}

pub fn Course.remove(edit self, id: Int) {
  claim not @exercises.has(id)
  claim every other, exercise in old @exercises { other == id or @exercises.get(other) == exercise }

  @exercises.retain((other, _) => other != id)
}

pub fn Course.change(edit self, id: Int, change: Change) {
  claim every other, was in old @exercises {
    @exercises.get(other) is some(now)
      and if other == id { change.loses_nothing(was, now) } else { now == was }
  }

  edit exercise = @exercises.get(id) else fail Refusal.out_of_date
  change.make_in(edit exercise)
}

pub fn Course.collect(edit self, id: Int, files: [SentReview]) -> List<Outcome> {
  claim every other, was in old @exercises {
    @exercises.get(other) is some(now)
      and if other == id { only_adds_reviews(was, now) } else { now == was }
  }

  claim if succeeds {
    result.size == files.size and every at, sent in files {
      result[at] != :added or (@exercises.get(id) is some(now) and now.reviews.has(sent.review()))
    }
  }

  edit exercise = @exercises.get(id) else fail Refusal.out_of_date
  if exercise.is_handout() { fail Refusal.handout }
  collecting.collect(edit exercise, files)
}

pub fn Course.discard(edit self, unread: Unread) {
  claim @unread == (old @unread).filter(other => other != unread)

  @unread.retain(other => other != unread)
}
