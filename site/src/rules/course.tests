import ./helpers { entry, exercise_with, hand_in, mark, named }

fn class_of(student: Str) -> Exercise {
  var exercise = exercise_with([entry(4, 4)])
  hand_in(edit exercise, student, [mark(4, 5)])
  exercise
}

fn students(course: Course) -> List<Text> {
  course.exercises.map((id, exercise) => "{id} {exercise.reviews[0].student.text}")
}

// This is how every earlier version saved them.
fn old_save(rows: [Text], next_id: Str) -> Text {
  `{"exercises":[` + rows.join(",") + `],"next_id":` + next_id + "}"
}

fn row(id: Str, student: Str) -> Text { "[{id},{json.encode(class_of(student))}]" }

fn opened(text: Str) -> Course { Course.from_save(text) else panic("it can't be taken apart") }

test "an old save opens with its ids, its order and its counter" {
  var course = opened(old_save([row("7", "Ana"), row("2", "Ben")], "9"))
  expect students(course) == ["7 Ana", "2 Ben"] and course.unread.is_empty()
  expect course.add(class_of("Cy")) == 9
}

test "an exercise opens even if its id or the counter is damaged" {
  course = opened(old_save([row(each("1", `"x"`), "Ana"), row("1", "Ben"), "null"], `"y"`))
  expect course.exercises.size == 2 and course.unread == [:exercise("null")]
}

test "damage to the list of unread text hides no exercise, and is kept too" {
  course = opened(old_save([row("1", "Ana")], `2,"unread":["odd"]`))
  expect students(course) == ["1 Ana"] and course.unread == [:save(`["odd"]`)]
}

test "an exercise that was kept as unread comes back once it can be read" {
  unread: List<Unread> = [:exercise(json.encode(class_of("Ben")))]
  course = opened(old_save([row("1", "Ana")], `2,"unread":` + json.encode(unread)))
  expect students(course) == ["1 Ana", "2 Ben"] and course.unread.is_empty()
}

type Junk = List<u8> where it.size <= 3

test "whatever befalls one exercise's text, the others open, and a save keeps it as it is" (
  at: u16,
  length: u8,
  junk: Junk,
) {
  text = json.encode(class_of("Ben"))
  from = Int(at) % text.size
  to = min(from + Int(length) % 4, text.size)
  damaged =
    text.first_bytes(from) + junk.map(it => ["9", "0", "-", "x"][it % 4]).join("") + text[to..]

  // Text that isn't JSON can't be told from its neighbors, so the caller keeps the whole save.
  saved = old_save([row("1", "Ana"), "[2,{damaged}]", row("3", "Cy")], "4")
  course = Course.from_save(saved) else {
    expect RawJson.read_json(damaged) is none
    return
  }

  expect course.exercises.get(1) == class_of("Ana") and course.exercises.get(3) == class_of("Cy")
  expect course.exercises.get(2) == json.try_decode<Exercise>(damaged)
  expect course.unread == if course.exercises.has(2) { [] } else { [:exercise(damaged)] }
  expect Course.from_save(json.encode(course)) == course
}

test "another save is taken in beside what's there, whether or not it can be read" {
  var course = opened(old_save([row("1", "Ana")], "2"))
  for text in [old_save([row("1", "Ben"), "[2,7]"], "3"), "not JSON"] {
    course.add_other_save(text)
  }

  expect students(course) == ["1 Ana", "2 Ben"]
  expect course.unread == [:exercise("7"), :save("not JSON")]
}

test "a file with nothing that can be read has nothing to add" {
  text = each("", "[]", `{}`, old_save([], "1"), old_save(["[1,7]"], "2"))
  expect Course.from_file(text) is none
}

test "a save inside a save is opened too, if it has been mended" {
  inner = old_save([row("1", "Ben")], "2")
  is_mended = each(true, false)
  var outer = opened(old_save([row("1", "Ana")], "2"))
  outer.recover_or_keep(:save(if is_mended { inner } else { inner.first_bytes(50) }))
  found = Course.from_file(json.encode(outer)) else panic("nothing was read")
  expect students(found) == if is_mended { ["1 Ana", "2 Ben"] } else { ["1 Ana"] }
  expect found.unread.is_empty() == is_mended
}

type Part = class | handout | marked_handout | damaged

fn text_of(part: Part) -> Text {
  var handout = Exercise.handout(class_of("Ana").program, 1)
  if part == :marked_handout { handout.enroll(named("Ben")) }
  match part {
    :class => json.encode(class_of("Ana"))
    :handout | :marked_handout => json.encode(handout)
    :damaged => json.encode(class_of("Ana")).replace(`"last":5`, `"last":99`)
  }
}

fn open_file(edit course: Course, text: Str) {
  if Course.from_file(text) is some(found) { _ = course.open_all(found.exercises.values()) }
}

type Parts = List<Part> where it.size <= 5

test "opening a save is the same as opening each of its parts alone" (here: Parts, parts: Parts) {
  var whole = Course()
  for part in here { open_file(edit whole, text_of(part)) }
  var one_by_one = copy whole
  for part in parts { open_file(edit one_by_one, text_of(part)) }
  save = old_save(List.filled_by(parts.size, at => "[{at + 1},{text_of(parts[at])}]"), "9")
  open_file(edit whole, save)
  expect whole == one_by_one
  if Course.from_file(save) is some(found) {
    expect found.unread.size == parts.count(part => part == :damaged)
  }
}
