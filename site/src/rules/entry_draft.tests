import ./helpers { entry, exercise_with, hand_in, mark, texts }

// Gives those who gain, those who lose, those whose mark moves, and those whose mark is spent.
fn preview(draft: EntryDraft, exercise: Exercise) -> List<List<Text>> {
  effect = draft.effect_on(exercise) else panic("the draft can't be saved")
  [texts(effect.gainers), texts(effect.losers), texts(effect.moved), texts(effect.spent)]
}

test "the preview names a spent mark, whatever the known fault is called" {
  known = Entry { ..entry(4, 4), title: each("Known", "Untitled") }
  var exercise = exercise_with([known])
  hand_in(edit exercise, "Ana", [mark(4, 4)])
  hand_in(edit exercise, "Ben", [mark(4, 4), mark(3, 4)])
  expect preview(EntryDraft.of(:fault, entry(4, 4)), exercise) == [["Ben"], [], [], ["Ana"]]
}

test "a mark moves to an earlier fault that's widened to take it in, and the score stays" {
  var exercise = exercise_with([entry(2, 2), entry(8, 8)])
  hand_in(edit exercise, "Ana", [mark(7, 8)])
  wider = Entry { ..entry(2, 2), also_at: [Span.at(7)] }
  draft = EntryDraft.of(:fault, wider, original: entry(2, 2))
  expect preview(draft, exercise) == [[], [], ["Ana"], []]
  draft.save_in(edit exercise, wider)
  expect papers_of(exercise)[0].grade.finders == [some(0), none]
}
