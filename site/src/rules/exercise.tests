import ./helpers { entry, exercise_with, hand_in, mark, named, old_file }
import ./span { Span }

test "a name is the same student whatever its capitals and spacing" {
  var exercise = exercise_with([])
  for name in ["Zoë Park", "ZOË  park ", "Zoë\u{a0}Park", "Zoe Park"] {
    exercise.enroll(named(name))
  }

  expect exercise.reviews.map(review => review.student.text) == ["Zoë Park", "Zoe Park"]
}

test "marks can be changed until the review is handed in" {
  var exercise = exercise_with([])
  exercise.enroll(named("Ana"))
  for line in 1..=3 { exercise.take_step(named("Ana"), :add(mark(line, line))) }
  exercise.take_step(named("Ana"), :rewrite(mark(2, 2), mark(8, 9)))
  exercise.take_step(named("Ana"), :remove(mark(1, 1)))
  expect exercise.take_step(named("Ana"), :remove(mark(1, 1))) fails Refusal.out_of_date
  exercise.take_step(named("Ana"), :hand_in)
  expect exercise.take_step(named("Ana"), :add(mark(5, 5))) fails Refusal.handed_in
  expect exercise.reviews[0].marks == [mark(8, 9), mark(3, 3)]
}

test "nothing can be marked past the last line" {
  var exercise = exercise_with([entry(40, 40)])
  exercise.enroll(named("Ana"))
  expect exercise.take_step(named("Ana"), :add(mark(40, 41))) fails Refusal.outside_program
  expect exercise.add_entry(:decoy, entry(41, 41)) fails Refusal.outside_program
  expect exercise.rewrite_entry(:fault, entry(40, 40), entry(41, 41)) fails Refusal.outside_program
}

test "an exercise reads back from JSON, unless it has been made to break a rule" {
  var exercise = exercise_with([entry(4, 4)], decoys: [entry(6, 6)])
  hand_in(edit exercise, "Ana", [mark(39, 39)])
  hand_in(edit exercise, "Ben", [])
  text = json.encode(exercise)
  expect json.try_decode<Exercise>(text) == exercise
  expect json.try_decode<Exercise>(text.replace("Ben", "ANA")) is none
  expect json.try_decode<Exercise>(text.replace(`"last":39`, `"last":41`)) is none
}

test "an exercise still opens if it was saved with two names that differ by a no-break space" {
  var exercise = exercise_with([])
  for name in ["Zoë Park", "Ben"] { hand_in(edit exercise, name, []) }
  saved = json.encode(exercise).replace("Ben", "Zoë\u{a0}Park")
  expect json.try_decode<Exercise>(saved)?.reviews.size == 2
}

fn limit_for(line_count: Size) -> Int {
  source = List.filled_by(line_count, at => "line {at + 1}").join("\n")
  Exercise(Program { title: "Some lines", source }).key().widest
}

test limit_for {
  1   => 1
  7   => 1
  8   => 2
  19  => 4
  20  => 5
  600 => 5
}

type Line40 = Int where 1 <= it <= 40
type Edit = insert_above(Line40) | delete(Line40) | retype(Line40)
type Edits = List<Edit> where it.size <= 12

test "every place in the key stays on its code, however the other lines are edited" (
  edits: Edits,
  first: Line40,
  second: Line40,
) {
  placed = Entry { ..entry(first, first), also_at: [Span.at(second)] }
  var exercise = exercise_with([placed], decoys: [placed])
  var lines = List<Text>()
  for line in 1..=40 {
    is_kept = line == first or line == second
    if edits.has(:insert_above(line)) { lines.push("above {line}") }
    if edits.has(:delete(line)) and not is_kept { continue }
    lines.push(
      if edits.has(:retype(line)) and not is_kept { "retyped {line}" } else { "line {line}" }
    )
  }

  exercise.set_program(copy exercise.program, Program { title: "Edited", source: lines.join("\n") })
  for moved in exercise.faults + exercise.decoys {
    expect moved.places().map(place => exercise.program.excerpt(place))
      == ["line {first}", "line {second}"]
  }
}

test "a fault of several lines grows and shrinks with its code" {
  var exercise = exercise_with([entry(2, 3), entry(5, 7)])
  source = exercise.program.source.replace("line 2\n", "line 2\nnew\n").replace("line 6\n", "")
  exercise.set_program(copy exercise.program, Program { title: "Edited", source })
  expect exercise.faults.map(fault => fault.span) == [Span.between(2, 4), Span.between(6, 7)]
}

// Gives the code that a fault on these lines is on after an edit. A slash stands for a new line.
fn code_after(before: Str, first: Int, last: Int, after: Str) -> Text {
  var exercise = Exercise(Program { title: "Code", source: before.replace("/", "\n") })
  exercise.add_entry(:fault, entry(first, last))
  exercise.set_program(copy exercise.program, Program {
    title: "Code",
    source: after.replace("/", "\n"),
  })

  exercise.program.excerpt(exercise.faults[0].span).replace("\n", "/")
}

test "a fault whose last line is deleted doesn't take in the sound line after it" {
  expect code_after("a/bug/more/sound", 2, 3, "a/bug/sound") == "bug"
}

test "a fault follows a function that's moved" {
  expect code_after("def f/ bug//def g/ a/ b", 2, 2, "def g/ a/ b//def f/ bug") == " bug"
}

test "a fault follows code that's indented under a new line" {
  expect code_after("def f/ bug/ a", 2, 2, "class C/ def f/  bug/  a") == "  bug"
}

test "a fault follows a line that's rewritten under a new comment" {
  expect code_after("a/x = n + 1/b", 2, 2, "a/# note/x = n + 2/b") == "x = n + 2"
}

type Extra = Int where 0 <= it <= 4

// The unchanged lines among these, by their old numbers.
fn old_numbers(code: Str) -> List<Int> {
  code.lines().filter_map(line => line.trim().strip_prefix("line ")?.to_int())
}

test "a place keeps just its own lines, whatever is edited, indented or moved" (
  edits: Edits,
  first: Line40,
  extra: Extra,
  is_indented: Bool,
  new_top: Line40,
) {
  place = Span.between(first, min(first + extra, 40))
  placed = Entry { ..entry(place.first, place.last), also_at: [place] }
  var exercise = exercise_with([placed], decoys: [placed])

  // The code is cut in two and the halves are swapped, unless the place is edited or in the way.
  is_whole = not edits.any(change => match change {
    :insert_above(line) | :delete(line) | :retype(line) => place.has(line)
  })

  top = if is_whole and not place.has(new_top) { new_top } else { 1 }
  indent = if is_indented { "  " } else { "" }
  var lines = List<Text>(), kept = List<Int>()
  for at in 0..40 {
    line = (top - 1 + at) % 40 + 1
    if edits.has(:insert_above(line)) { lines.push("above {line}") }
    if edits.has(:delete(line)) { continue }
    is_retyped = edits.has(:retype(line))
    lines.push(if is_retyped { "retyped {line}" } else { "{indent}line {line}" })
    if place.has(line) and not is_retyped { kept.push(line) }
  }

  // A place with no line left as it was could fairly go to several, so it has its own tests.
  if kept.is_empty() { return }
  exercise.set_program(copy exercise.program, Program { title: "Edited", source: lines.join("\n") })
  for moved in (exercise.faults + exercise.decoys).flat_map(it => it.places()) {
    expect old_numbers(exercise.program.excerpt(moved)) == kept
  }
}

fn allowance_for(line_count: Size, fault_count: Size) -> Int {
  var exercise = Exercise(Program { title: "Lines", source: "a" + "\na".repeat(line_count - 1) })
  for _ in 0..fault_count { exercise.add_entry(:fault, entry(1, 1)) }
  exercise.add_entry(:decoy, entry(1, 1))
  exercise.allowance()
}

test allowance_for {
  1, 0  => 1
  8, 3  => 9
  8, 2  => 6
  34, 5 => 17
  35, 5 => 18
  35, 7 => 21
}

test "a review that's over may change in any way that doesn't raise its total" {
  var exercise = exercise_with(List.filled(9, entry(1, 1)))
  ana = named("Ana")
  exercise.enroll(ana)
  for _ in 0..5 { exercise.take_step(ana, :add(mark(1, 5))) }
  for _ in 0..3 { exercise.remove_entry(:fault, entry(1, 1)) }
  expect exercise.lines_left(exercise.reviews[0]) == -5
  expect exercise.take_step(ana, :add(mark(9, 9))) fails Refusal.too_few_lines
  exercise.take_step(ana, :add(mark(1, 6)))
  exercise.take_step(ana, :rewrite(mark(1, 5), mark(2, 6)))
  exercise.take_step(ana, :rewrite(mark(1, 5), mark(2, 2)))
  expect exercise.take_step(ana, :rewrite(mark(2, 2), mark(2, 3))) fails Refusal.too_few_lines
  expect exercise.take_step(ana, :hand_in) fails Refusal.over_allowance
  exercise.take_step(ana, :rewrite(mark(2, 2), mark(2, 9)))
  exercise.take_step(ana, :hand_in)
}

type Fate = kept | reworded | deleted | emptied | replaced
type Fates = List<Fate> where it.size == 6
type Line6 = Int where 1 <= it <= 6

// Each of six lines has a word of its own, which only it and its rewording have.
fn six_lines(fates: Fates) -> Program {
  var lines = List<Text>()
  for at, fate in fates {
    match fate {
      :kept => lines.push("call{at + 1}(x{at + 1});")
      :reworded => lines.push("call{at + 1}(other);")
      :deleted => {}
      :emptied => lines.push("")
      :replaced => lines.push("unrelated();")
    }
  }

  Program { title: "Six lines", source: "top\n{lines.join("\n")}\nend" }
}

test "with no yes, an edit is saved only if every place is still on some of its own code" (
  fates: Fates,
  first: Line6,
  last: Line6,
  role: Role,
  is_second_place: Bool,
) {
  (own, top) = (Span.between(first + 1, last + 1), Span.at(1))
  (span, other) = if is_second_place { (top, own) } else { (own, top) }
  var exercise = Exercise(six_lines(List.filled(6, Fate.kept)))
  exercise.add_entry(role, Entry { ..entry(1, 1), span, also_at: [other] })
  exercise.set_program(copy exercise.program, six_lines(fates)) catch _ {
    expect not fates[own.first - 2..own.last - 1].has(:kept)
    return
  }

  place = (exercise.faults + exercise.decoys)[0].places()[Int(is_second_place)]
  code = exercise.program.excerpt(place)
  expect List.filled_by(own.size(), at => "call{own.first - 1 + at}(").any(it => code.contains(it))
}

type Six = Size where it < 6
type Four = Size where it < 4
type Hidden = List<(Size, Six)> where it.size <= 3
data Spelling { apostrophe: Four, hidden: Hidden, is_upper: Bool, has_wide_space: Bool }

// Every spelling is of Zoë O'Brien, with invisible characters anywhere in it, even before the
// accent.
fn Spelling.text(self) -> Text {
  space = if @has_wide_space { "\u{a0}" } else { " " }
  var parts: List<Text> = [
    "Zo",
    "e",
    "\u{308}",
    space,
    "O",
    ["'", "‘", "’", "ʼ"][@apostrophe],
    "Brien",
  ]
  for (at, which) in @hidden {
    invisible = ["\u{200b}", "\u{200c}", "\u{200d}", "\u{2060}", "\u{feff}", "\u{ad}"][which]
    parts.insert(at % (parts.size + 1), invisible)
  }

  if @is_upper { parts.join("").upper_ascii() } else { parts.join("") }
}

test "every spelling of a name finds the one review, and can't start another" (
  first: Spelling,
  second: Spelling,
) {
  var exercise = exercise_with([])
  for name in ["Zoë OBrien", "ZoëO'Brien", first.text(), second.text()] {
    exercise.enroll(named(name))
  }

  expect exercise.reviews.size == 3
  expect exercise.review_by_any_typed_spelling(second.text()) == exercise.reviews[2]
}

test "an old file that has two spellings opens, and each resumes its own review" (
  first: Spelling,
  second: Spelling,
) {
  names = [first, second].filter_map(spelling => Name.of(spelling.text()))
  if names[0].identity == names[1].identity { return }
  var exercise = exercise_with([])
  for student in names {
    exercise = json.decode<Exercise>(old_file(exercise, Review { student }))
  }

  expect [first, second].map(it => exercise.review_by_any_typed_spelling(it.text())?.student)
    == names.map(name => some(name))
}
