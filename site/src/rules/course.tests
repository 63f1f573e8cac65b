import ./helpers { entry, exercise_with, hand_in, mark }

fn class_of(student: Str) -> Exercise {
  var exercise = exercise_with([entry(4, 4)])
  hand_in(edit exercise, student, [mark(4, 5)])
  exercise
}

fn students(course: Course) -> List<Text> {
  course.exercises.map((id, exercise) => "{id} {exercise.reviews[0].student.text}")
}

// This is how every earlier version saved them.
fn old_save(rows: [Text], next_id: Str) -> Text {
  `{"exercises":[` + rows.join(",") + `],"next_id":` + next_id + "}"
}

fn row(id: Str, student: Str) -> Text { "[{id},{json.encode(class_of(student))}]" }

fn opened(text: Str) -> Course { Course.read(text) else panic("it can't be taken apart") }

test "an old save opens with its ids, its order and its counter" {
  var course = opened(old_save([row("7", "Ana"), row("2", "Ben")], "9"))
  expect students(course) == ["7 Ana", "2 Ben"] and course.unread.is_empty()
  expect course.add(class_of("Cy")) == 9
}

test "an exercise opens even if its id or the counter is damaged" {
  course = opened(old_save([row(each("1", `"x"`), "Ana"), row("1", "Ben"), "null"], `"y"`))
  expect course.exercises.size == 2 and course.unread == [:exercise("null")]
}

test "damage to the list of unread text hides no exercise, and is kept too" {
  course = opened(old_save([row("1", "Ana")], `2,"unread":["odd"]`))
  expect students(course) == ["1 Ana"] and course.unread == [:save(`["odd"]`)]
}

type Junk = List<u8> where it.size <= 3

test "whatever befalls one exercise's text, the others open, and a save keeps it as it is" (
  at: u16,
  length: u8,
  junk: Junk,
) {
  text = json.encode(class_of("Ben"))
  from = Int(at) % text.size
  to = min(from + Int(length) % 4, text.size)
  damaged =
    text.first_bytes(from) + junk.map(it => ["9", "0", "-", "x"][it % 4]).join("") + text[to..]

  // Text that isn't JSON can't be told from its neighbors, so the caller keeps the whole save.
  saved = old_save([row("1", "Ana"), "[2,{damaged}]", row("3", "Cy")], "4")
  course = Course.read(saved) else {
    expect RawJson.read_json(damaged) is none
    return
  }

  expect course.exercises.get(1) == class_of("Ana") and course.exercises.get(3) == class_of("Cy")
  expect course.exercises.get(2) == json.try_decode<Exercise>(damaged)
  expect course.unread == if course.exercises.has(2) { [] } else { [:exercise(damaged)] }
  expect Course.read(json.encode(course)) == course
}

test "another save is taken in beside what's there, whether or not it can be read" {
  var course = opened(old_save([row("1", "Ana")], "2"))
  for text in [old_save([row("1", "Ben"), "[2,7]"], "3"), "not JSON"] { course.take_in(text) }
  expect students(course) == ["1 Ana", "2 Ben"]
  expect course.unread == [:exercise("7"), :save("not JSON")]
}
