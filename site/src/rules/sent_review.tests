import ./handout { read_handout, write_handout }
import ./helpers { exercise_with, hand_in, mark, named }

fn anas_file() -> Text {
  var exercise = exercise_with([])
  hand_in(edit exercise, "Ana", [mark(40, 40)])
  json.encode(SentReview.of(exercise, named("Ana")))
}

test "a review's file reads back, and passes for no other kind" {
  expect SentReview.read(anas_file())?.marks == [SentMark.of(mark(40, 40))]
  expect read_handout(anas_file()) is none and json.try_decode<Exercise>(anas_file()) is none
  expect SentReview.read(write_handout(exercise_with([]))) is none
  expect SentReview.read(json.encode(exercise_with([]))) is none
}

test "a damaged review can't be read" {
  (from, to) = each(
    (`"last":40`, `"last":41`),
    (`"first":40`, `"first":0`),
    (`"marks"`, `"masks"`),
    ("logic", "newer_type"),
    ("It looks wrong.", " "),
    ("Ana", " "),
    ("Ana", "\u{200b}"),
  )

  expect SentReview.read(anas_file().replace(from, to)) is none
}

test "a reply, a ruling or a score that's written into a file is left behind" {
  forged = anas_file()
    .replace(`"kind"`, `"dismissal":"Well done","rulings":[{"number":1,"reply":"No"}],"kind"`)
    .replace(`"marks"`, `"score":5,"marks"`)
  expect forged != anas_file() and SentReview.read(forged) == SentReview.read(anas_file())
}
