// Reads a course from text that may be damaged. `from_save` reads the browser's save, and
// `from_file` reads whatever is given to "Open a file".
part of course

// Keeps the save's own ids. Returns none if the text can't even be taken apart.
pub fn Course.from_save(text: Str) -> Course? {
  // A lenient reader would take a save with a misspelled field for one with no exercises.
  whole = json.decode_strict<Course>(text) catch _ { return read_save_in_parts(text) }

  // An exercise that one version of the page couldn't read may be readable to this one, and only
  // reading in parts tries it again.
  if whole.unread.is_empty() { whole } else { read_save_in_parts(text) }
}

// A file may be an exercise, a handout or a whole save. Returns none if it has nothing to add.
pub fn Course.from_file(text: Str) -> Course? {
  var course = Course()
  match json.try_decode<Exercise>(text) else read_handout(text) {
    some(exercise) => course.add(exercise)
    none => course.add_other_save(text)
  }

  if course.exercises.is_empty() { none } else { course }
}

// Adds the exercises of another save as new ones, and keeps what can't be read of it. That save is
// from a file, or was set aside in storage by an earlier version.
pub fn Course.add_other_save(edit self, text: Str) {
  // A save that was damaged twice has the earlier one inside it, which may have been mended too.
  var parts: List<Unread> = [:save(text)], at = 0
  while at < parts.size {
    if parts[at] is :save(saved) and Course.from_save(saved) is some(other) {
      for _, exercise in other.exercises { @add(exercise) }
      parts += other.unread
    } else {
      @recover_or_keep(parts[at])
    }

    at += 1
  }
}

// An exercise that can be read after all, as one with a damaged id can, is added as a new one.
pub fn Course.recover_or_keep(edit self, unread: Unread) {
  claim @unread.has(unread) or @exercises.size == old @exercises.size + 1

  if unread is :exercise(text) and json.try_decode<Exercise>(text) is some(exercise) {
    @add(exercise)
  } else {
    @unread.push(unread)
  }
}

// A saved Course whose parts haven't been read yet, so that damage to one can't hide the others.
data Outline { exercises: List<RawJson>, next_id: RawJson? = none, unread: RawJson? = none }
Outline is Json

fn read_save_in_parts(text: Str) -> Course? {
  outline = try json.try_decode<Outline>(text)
  var exercises = Map<Int, Exercise>(), rest = List<Unread>()
  if outline.unread is some(saved) {
    rest = json.try_decode<List<Unread>>(saved.text()) else [:save(saved.text())]
  }

  for row in outline.exercises {
    (id, saved) = json.try_decode<(RawJson, RawJson)>(row.text()) else {
      rest.push(:exercise(row.text()))
      continue
    }

    if id.text().to_int() is some(number)
        and not exercises.has(number)
        and json.try_decode<Exercise>(saved.text()) is some(exercise) {
      exercises[number] = exercise
    } else {
      rest.push(:exercise(saved.text()))
    }
  }

  // A damaged counter loses nothing, since `add` skips the ids that are taken.
  var course = Course { exercises, next_id: outline.next_id?.text().to_int() else 1 }
  for unread in rest { course.recover_or_keep(unread) }
  course
}

pub fn Unread.text(self) -> Str {
  match self {
    :exercise(text) | :save(text) => text
  }
}

data Titled { title: Text }
data Headed { program: Titled }
Titled is Json
Headed is Json

pub fn Unread.title(self) -> Text? { json.try_decode<Headed>(@text())?.program.title }
