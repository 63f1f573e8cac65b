// Grades one student's marks against the key. A grade is never saved, but always worked out afresh,
// so a change to the key reaches everyone who has handed in.
import ./key { Entry, Key, Mark }
import ./pairing { count_paid, is_fair, is_never_behind, pair_up, uses_marks_once }

// What came of a mark. The numbers are positions among the key's faults or decoys.
pub type Verdict =
  | found(fault: Size)
  | repeat(fault: Size)
  | decoy(decoy: Size)
  | too_wide
  | not_counted
  | dismissed
  | unexpected

// `finders` has the position of the mark that pays for each fault, and `verdicts` follows the
// marks.
pub data Grade { finders: List<Size?>, verdicts: List<Verdict> }

pub fn Grade.score(self) -> Size { count_paid(@finders) }

// Every credit comes from a mark that fits its fault and is counted, and no mark earns two.
pub spec fn is_earned(key: Key, marks: [Mark], finders: [Size?]) -> Bool {
  finders.size == key.faults.size and uses_marks_once(finders) and every fault, finder in finders {
    if finder is some(at) {
      at < marks.size and marks[at].can_earn(key.faults[fault], key.widest)
    }
  }
}

// No other way of sharing out the marks would earn more, or would earn earlier faults.
pub spec fn is_best(key: Key, marks: [Mark], finders: [Size?]) -> Bool {
  is_earned(key, marks, finders) and every other: List<Size?> {
    if is_earned(key, marks, other) {
      count_paid(other) <= count_paid(finders) and is_never_behind(finders, other, finders.size)
    }
  }
}

// A mark is shown as finding a fault just when it pays for that fault, and every other mark has the
// one verdict that the key gives it.
pub spec fn is_grade_of(key: Key, marks: [Mark], given: Grade) -> Bool {
  is_best(key, marks, given.finders)
    and given.verdicts.size == marks.size
    and (every at, verdict in given.verdicts {
      every fault, finder in given.finders { (verdict == :found(fault)) == (finder == some(at)) }
    })
    and every at, verdict in given.verdicts {
      if given.finders.has(some(at)) {
        verdict is :found(_)
      } else {
        is_verdict_on(key, marks[at], verdict)
      }
    }
}

pub fn grade(key: Key, marks: [Mark]) -> Grade {
  claim is_grade_of(key, marks, result)
  claim terminates
  claim never panics except ["deep recursion"]

  // A huge stretch earns nothing.
  claim every at, mark in marks {
    if mark.span.size() > key.widest {
      result.verdicts[at] == :too_wide and not result.finders.has(some(at))
    }
  }

  // Nobody goes without a fault that they marked, unless that mark has paid for another or
  // isn't counted.
  claim every fault, finder in result.finders {
    every at, mark in marks {
      if finder is none and mark.can_earn(key.faults[fault], key.widest) {
        result.verdicts[at] is :found(_)
      }
    }
  }

  // A mark isn't spent on a later fault while an earlier one that it can earn goes unpaid.
  claim every later, finder in result.finders {
    every earlier in 0..later {
      if finder is some(at) and marks[at].can_earn(key.faults[earlier], key.widest) {
        result.finders[earlier] is not none
      }
    }
  }

  // The instructor is asked about just the marks that neither she nor her key has answered.
  claim every at, mark in marks {
    (result.verdicts[at] == :unexpected) == is_unanswered(key, mark)
  }

  // Nobody is told that they've repeated a fault that they weren't paid for.
  claim every verdict in result.verdicts {
    if verdict is :repeat(fault) { result.finders.get(fault) is some(some(_)) }
  }

  finders = share_out(key, marks)
  proof earlier_faults_come_first(key, marks, finders)
  Grade {
    finders,
    verdicts: List.filled_by(marks.size, at => judge(key, marks[at], finders.find(some(at)))),
  }
}

pub spec fn fits_any(mark: Mark, entries: [Entry], widest: Int) -> Bool {
  any entry in entries { mark.fits(entry, widest) }
}

pub spec fn can_earn_any(key: Key, mark: Mark) -> Bool {
  any fault in key.faults { mark.can_earn(fault, key.widest) }
}

spec fn can_earn_first(key: Key, mark: Mark, position: Size) -> Bool {
  position < key.faults.size
    and mark.can_earn(key.faults[position], key.widest)
    and every earlier in 0..position { not mark.can_earn(key.faults[earlier], key.widest) }
}

spec fn fits_first(mark: Mark, entries: [Entry], position: Size, widest: Int) -> Bool {
  position < entries.size
    and mark.fits(entries[position], widest)
    and every earlier in 0..position { not mark.fits(entries[earlier], widest) }
}

spec fn is_outside(key: Key, mark: Mark) -> Bool {
  mark.span.size() <= key.widest
    and not mark.is_ruled_on()
    and not fits_any(mark, key.faults, key.widest)
    and not fits_any(mark, key.decoys, key.widest)
}

pub spec fn is_unanswered(key: Key, mark: Mark) -> Bool {
  is_outside(key, mark) and mark.dismissal is none
}

// What's said of a mark that pays for nothing. Just one verdict passes for each mark.
spec fn is_verdict_on(key: Key, mark: Mark, verdict: Verdict) -> Bool {
  match verdict {
    :found(_) => false
    :too_wide => mark.span.size() > key.widest
    :repeat(fault) => can_earn_first(key, mark, fault)
    :not_counted =>
      mark.is_ruled_on() and mark.span.size() <= key.widest and not can_earn_any(key, mark)
    :decoy(decoy) => fits_first(mark, key.decoys, decoy, key.widest)
      and not mark.is_ruled_on()
      and not fits_any(mark, key.faults, key.widest)
    :dismissed => is_outside(key, mark) and mark.dismissal is not none
    :unexpected => is_unanswered(key, mark)
  }
}

fn share_out(key: Key, marks: [Mark]) -> List<Size?> {
  claim is_best(key, marks, result)
  claim every fault, finder in result {
    every at, mark in marks {
      if finder is none and mark.can_earn(key.faults[fault], key.widest) { result.has(some(at)) }
    }
  }

  choices = key.faults.map(fault => choices_for(fault, marks, key.widest))

  // This is what lets the claims about positions stand for claims about marks and faults.
  prove every finders: List<Size?> { is_earned(key, marks, finders) == is_fair(choices, finders) }
  pair_up(choices)
}

// The closest mark comes first, as it's the likeliest to be about this fault.
fn choices_for(fault: Entry, marks: [Mark], widest: Int) -> List<Size> {
  claim every at: Size {
    result.has(at) == (at < marks.size and marks[at].can_earn(fault, widest))
  }

  positions = List.filled_by(marks.size, at => Size(at))
  positions
    .filter(at => marks[at].can_earn(fault, widest))
    .sorted_by(at => fault.distance(marks[at].span))
}

// The key outranks a dismissal, so a mark is credited if the instructor later accepts its fault.
fn judge(key: Key, mark: Mark, paid_for: Size?) -> Verdict {
  if paid_for is some(fault) { return :found(fault) }
  if mark.is_wider_than(key.widest) { return :too_wide }
  if key.faults.find_where(it => mark.can_earn(it, key.widest)) is some(fault) {
    return :repeat(fault)
  }

  if mark.is_ruled_on() { return :not_counted }
  if key.decoys.find_where(it => mark.fits(it, key.widest)) is some(decoy) { return :decoy(decoy) }
  if mark.dismissal is none { :unexpected } else { :dismissed }
}

proof fn earlier_faults_come_first(key: Key, marks: [Mark], finders: [Size?]) {
  require is_best(key, marks, finders)
  claim every later in 0..finders.size {
    every earlier in 0..later {
      if finders[later] is some(at) and marks[at].can_earn(key.faults[earlier], key.widest) {
        finders[earlier] is not none
      }
    }
  } by {
    cannot_move_up(key, marks, finders, earlier, later)
  }
}

// If the earlier fault were unpaid, moving the mark up to it would put that pairing ahead.
proof fn cannot_move_up(key: Key, marks: [Mark], finders: [Size?], earlier: Int, later: Int) {
  require is_best(key, marks, finders) and 0 <= earlier < later < finders.size
  claim if finders[later] is some(at) and marks[at].can_earn(key.faults[earlier], key.widest) {
    finders[earlier] is not none
  }

  if finders[later] is some(at) and marks[at].can_earn(key.faults[earlier], key.widest) {
    spec moved = finders.with_item_at(later, none).with_item_at(earlier, some(at))
    prove is_earned(key, marks, moved)
  }
}

// The marks can be shared out so that they earn `score`, with one left over that can earn a new
// fault.
pub spec fn has_room_for(key: Key, marks: [Mark], score: Int, fault: Entry) -> Bool {
  any finders: List<Size?> {
    is_earned(key, marks, finders) and count_paid(finders) == score and any at, mark in marks {
      mark.can_earn(fault, key.widest) and not finders.has(some(at))
    }
  }
}

// Accepting a fault leaves everyone the faults that they had. Anyone who marked it with a mark that
// was earning nothing is credited with it, and their score goes up by one.
pub proof fn accepting_credits_everyone(
  before: Key,
  after: Key,
  accepted: Entry,
  marks: [Mark],
  earlier: Grade,
  later: Grade,
) {
  require after.faults == before.faults + [accepted] and after.widest == before.widest
  require is_best(before, marks, earlier.finders) and is_best(after, marks, later.finders)
  claim later.score() >= earlier.score()
  claim every fault, finder in earlier.finders {
    (later.finders[fault] is none) == (finder is none)
  }

  claim every at, mark in marks {
    if mark.can_earn(accepted, before.widest) and not earlier.finders.has(some(at)) {
      later.finders[before.faults.size] is not none and later.score() == earlier.score() + 1
    }
  }

  // It's earned just when there's room for it.
  claim (later.finders[before.faults.size] is not none)
    == has_room_for(before, marks, earlier.score(), accepted)
  claim later.finders[before.faults.size] is none or later.score() == earlier.score() + 1

  prove is_earned(after, marks, earlier.finders + [none])
  prove is_earned(before, marks, later.finders[..before.faults.size])
  prove every size in 0..=before.faults.size {
    count_paid(earlier.finders[..size]) == count_paid(later.finders[..size])
  }

  prove every finders: List<Size?> {
    every at, mark in marks {
      if is_earned(before, marks, finders)
          and mark.can_earn(accepted, before.widest)
          and not finders.has(some(at)) {
        is_earned(after, marks, finders + [some(at)])
      }
    }
  }
}

// Every mark that fitted `before` fits `after` too, whatever the limit on its width.
pub spec fn is_widened(before: Entry, after: Entry) -> Bool {
  (every kind in before.kinds { after.kinds.has(kind) })
    and after.span == before.span
    and every place in before.also_at { after.also_at.has(place) }
}

// Giving faults more places or types lowers nobody's score.
pub proof fn widening_lowers_no_score(
  before: Key,
  after: Key,
  marks: [Mark],
  earlier: Grade,
  later: Grade,
) {
  require after.faults.size == before.faults.size and after.widest == before.widest
  require every at, fault in before.faults { is_widened(fault, after.faults[at]) }
  require every at, fault in before.faults { after.faults[at].overrules == fault.overrules }
  require is_best(before, marks, earlier.finders) and is_best(after, marks, later.finders)
  claim later.score() >= earlier.score()

  prove is_earned(after, marks, earlier.finders)
}

// A mark that can earn just one fault can't be spent elsewhere, so its student has that fault.
pub proof fn only_fit_is_paid(key: Key, marks: [Mark], finders: [Size?], at: Size, fault: Size) {
  require is_best(key, marks, finders) and at < marks.size and fault < key.faults.size
  require every other, entry in key.faults {
    marks[at].can_earn(entry, key.widest) == (other == fault)
  }

  claim finders[fault] is not none

  if finders[fault] is none {
    prove is_earned(key, marks, finders.with_item_at(fault, some(at)))
  }
}

// Taking one mark out of the running raises no score.
pub proof fn barring_raises_no_score(
  key: Key,
  before: [Mark],
  after: [Mark],
  barred: Size,
  earlier: Grade,
  later: Grade,
) {
  require barred < before.size == after.size and not can_earn_any(key, after[barred])
  require every at, mark in before { at == barred or after[at] == mark }
  require is_best(key, before, earlier.finders) and is_best(key, after, later.finders)
  claim later.score() <= earlier.score() and not later.finders.has(some(barred))

  // The later pairing was open to the earlier marks too, and theirs was the best.
  prove is_earned(key, before, later.finders)
}
