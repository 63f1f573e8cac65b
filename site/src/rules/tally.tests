import ./helpers { entry, exercise_with, hand_in, mark, named, texts }

// Dev has marked the hardest fault, but hasn't handed in.
fn small_class() -> Exercise {
  var exercise = exercise_with([entry(2, 2), entry(10, 10), entry(20, 20)], decoys: [entry(30, 30)])
  hand_in(edit exercise, "Ana", [mark(2, 2), mark(20, 20), mark(30, 30), mark(29, 30)])
  hand_in(edit exercise, "Ben", [mark(1, 2), mark(2, 3), mark(20, 20), mark(35, 35)])
  hand_in(edit exercise, "Cy", [mark(2, 2), mark(5, 25)])
  exercise.enroll(named("Dev"))
  exercise.take_step(named("Dev"), :add(mark(10, 10)))
  exercise
}

test "faults are listed by how many walked past them" {
  tallies = most_missed(papers_of(small_class()), 3)
  expect tallies.map(tally => tally.position) == [1, 2, 0]
  expect tallies.map(tally => texts(tally.missed_by).join(" ")) == ["Ana Ben Cy", "Cy", ""]
  expect texts(tallies[1].found_by) == ["Ana", "Ben"]
}

test "a student counts once for a line or a decoy, and a huge stretch doesn't count" {
  papers = papers_of(small_class())
  expect attention(papers, 40, 5)[..10] == [1, 3, 1, 0, 0, 0, 0, 0, 0, 0]
  expect texts(fooled_by(papers, 0)) == ["Ana"]
}

test "false alarms break a tie, and equal papers share a rank" {
  var exercise = small_class()
  hand_in(edit exercise, "Eve", [mark(2, 2), mark(20, 20)])
  papers = papers_of(exercise)
  expect papers.map(paper => rank(paper, papers)) == [3, 1, 4, 1]
  expect papers.map(paper => (paper.false_alarms(), paper.waiting()))
    == [(2, 0), (0, 1), (1, 0), (0, 0)]
}

test "a new fault gains a point for those with a mark to spare" {
  exercise = small_class()
  wider = Key { ..exercise.key(), faults: exercise.faults + [entry(2, 2)] }
  expect texts(gainers(papers_of(exercise), exercise.key(), wider)) == ["Ben"]
}

expect average_score(papers_of(small_class())) == "1.7"
expect average_score([]) is none
