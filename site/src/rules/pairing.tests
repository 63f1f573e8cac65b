type Few = Size where it < 4

// Tries every way to pay for the faults, without using the marks that are taken.
fn most_paid(choices: [List<Size>], taken: List<Size>) -> Int {
  first = choices.first() else return 0
  var most = most_paid(choices[1..], taken)
  for mark in first {
    if not taken.has(mark) {
      most = max(most, 1 + most_paid(choices[1..], taken + [mark]))
    }
  }

  most
}

fn first_five(drawn: [List<Few>]) -> List<List<Size>> {
  drawn[..min(drawn.size, 5)].map(marks => marks[..min(marks.size, 4)].map(mark => Size(mark)))
}

expect pair_up([]).is_empty()

test "a mark that fits two faults pays for only the first" {
  expect pair_up([[0], [0]]) == [some(0), none]
}

test "a fault gives up its mark to one that has no other" {
  expect pair_up([[0, 1], [1, 2], [0]]) == [some(1), some(2), some(0)]
}

test "a fault keeps its best mark when the next one can do without it" {
  expect pair_up([[0, 1], [0, 1]]) == [some(0), some(1)]
}

test "as many faults are paid as by trying every way" (drawn: List<List<Few>>) {
  choices = first_five(drawn)
  expect count_paid(pair_up(choices)) == most_paid(choices, [])
}

test "a new fault never changes which of the earlier ones are paid" (drawn: List<List<Few>>) {
  choices = first_five(drawn)
  if choices.is_empty() { return }
  after = pair_up(choices)
  for fault, finder in pair_up(choices[..choices.size - 1]) {
    expect (finder is none) == (after[fault] is none)
  }
}
