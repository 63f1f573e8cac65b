import ./helpers { entry, mark }
import ./span { Span }

fn verdicts(faults: List<Entry>, marks: [Mark], decoys: List<Entry> = []) -> List<Verdict> {
  grade(Key { faults, decoys, widest: 5 }, marks).verdicts
}

test "a mark has to touch the fault, and name one of its types" {
  fault = Entry { ..entry(10, 11), kinds: [:logic, :boundary] }
  expect verdicts([fault], [mark(8, 10)]) == [:found(0)]
  expect verdicts([fault], [mark(11, 12, kind: :boundary)]) == [:found(0)]
  expect verdicts([fault], [mark(9, 9), mark(12, 12)]) == [:unexpected, :unexpected]
  expect verdicts([fault], [mark(10, 11, kind: :leak)]) == [:unexpected]
}

test "a fault can be noticed at another place, and still pays once" {
  fault = Entry { ..entry(3, 3), also_at: [Span.at(20)] }
  expect verdicts([fault], [mark(20, 20)]) == [:found(0)]
  expect verdicts([fault], [mark(3, 3), mark(20, 20)]) == [:found(0), :repeat(0)]
}

test "one mark over two faults earns one, and a second mark earns the other" {
  faults = [entry(4, 4), entry(5, 5)]
  expect grade(Key { faults, decoys: [], widest: 5 }, [mark(4, 5)]).score() == 1
  expect verdicts(faults, [mark(4, 5), mark(2, 4)]) == [:found(1), :found(0)]
}

test "of two marks on a fault, the closer one is credited" {
  expect verdicts([entry(4, 4)], [mark(2, 5), mark(4, 4)]) == [:repeat(0), :found(0)]
  fault = Entry { ..entry(4, 4), also_at: [Span.at(20)] }
  expect verdicts([fault], [mark(2, 5), mark(20, 20)]) == [:repeat(0), :found(0)]
  expect verdicts([fault], [mark(4, 8), mark(20, 20)]) == [:repeat(0), :found(0)]
  expect verdicts([fault], [mark(20, 23), mark(4, 4)]) == [:repeat(0), :found(0)]
}

test "five lines count, and six earn nothing" {
  expect verdicts([entry(4, 4)], [mark(1, 5)]) == [:found(0)]
  expect verdicts([entry(4, 4)], [mark(1, 6)]) == [:too_wide]
}

test "a decoy catches only a mark of its own type that fits no fault" {
  decoys = [entry(5, 5)]
  marks = [mark(5, 5), mark(5, 5, kind: :security), mark(4, 5)]
  expect verdicts([entry(4, 4)], marks, decoys: decoys) == [:decoy(0), :unexpected, :found(0)]
}

test "a dismissed mark is credited once its fault is in the key" {
  dismissed = Mark { ..mark(7, 7), dismissal: "No." }
  expect verdicts([], [dismissed]) == [:dismissed]
  expect verdicts([entry(7, 7)], [dismissed]) == [:found(0)]
}

test "a mark stays with the fault that it had, even if a new one is closer" {
  expect verdicts([entry(4, 4)], [mark(4, 6)]) == [:found(0)]
  expect verdicts([entry(4, 4), entry(4, 6)], [mark(4, 6)]) == [:found(0)]
}
