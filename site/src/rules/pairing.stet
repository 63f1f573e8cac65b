// Pairs one student's marks with faults, so that as many faults as possible are paid for.
//
// Marks and faults are only positions here. `choices[fault]` lists the marks that could pay for a
// fault, best first, and `finders[fault]` is the one that does.

// Each fault is paid for by one of its own choices, and no mark pays for two.
pub spec fn is_fair(choices: [List<Size>], finders: [Size?]) -> Bool {
  finders.size == choices.size
    and (every fault, finder in finders {
      if finder is some(mark) { choices[fault].has(mark) }
    })
    and uses_marks_once(finders)
}

pub spec fn uses_marks_once(finders: [Size?]) -> Bool {
  every a in 0..finders.size {
    every b in 0..finders.size {
      if a != b and finders[a] is not none { finders[a] != finders[b] }
    }
  }
}

pub fn count_paid(finders: [Size?]) -> Size { finders.count(finder => finder is not none) }

// However far down the first `count` faults you read, `other` hasn't paid for more than `ours`.
pub spec fn is_never_behind(ours: [Size?], other: [Size?], count: Int) -> Bool {
  count <= ours.size
    and count <= other.size
    and every size in 0..=count { count_paid(other[..size]) <= count_paid(ours[..size]) }
}

// Handing each fault its first free mark isn't enough, since that mark may be the only one for a
// later fault. So this is Kuhn's algorithm, in which a fault can ask an earlier one to move over.
pub fn pair_up(choices: [List<Size>]) -> List<Size?> {
  claim is_fair(choices, result)
  claim every other: List<Size?> {
    if is_fair(choices, other) { count_paid(other) <= count_paid(result) }
  }

  // If not every fault can be paid for, the earlier ones are.
  claim every other: List<Size?> {
    if is_fair(choices, other) { is_never_behind(result, other, choices.size) }
  }

  claim every fault, finder in result {
    if finder is none {
      every mark in choices[fault] { result.has(some(mark)) }
    }
  }

  var finders = List<Size?>.filled(choices.size, none)

  // A mark that one search couldn't free can't be freed by a later one either.
  var stuck = Set<Size>()
  for fault in 0..choices.size {
    invariant every later in fault..choices.size { finders[later] is none }

    // The stuck marks are the evidence that the faults so far can't be paired any better.
    invariant are_taken(stuck, finders) and is_blocked(choices, finders, stuck, fault)
    invariant every other: List<Size?> {
      if is_fair(choices, other) { is_never_behind(finders, other, fault) }
    }

    spec before = finders
    var tried = stuck
    if not find_mark(choices, fault, edit finders, edit tried) { stuck = tried }

    prove every other: List<Size?> {
      if is_fair(choices, other) { is_never_behind(finders, other, fault + 1) }
    } by {
      stays_ahead(choices, before, finders, stuck, other, fault)
    }
  }

  finders
}

// Gives a fault a mark that hasn't been tried, and moves other faults to other marks if it must.
fn find_mark(
  choices: [List<Size>],
  fault: Size,
  edit finders: List<Size?>,
  edit tried: Set<Size>,
) -> Bool {
  proved require fault < choices.size and is_fair(choices, finders) and are_taken(tried, finders)
  proved require is_held_back(finders[fault], tried)
  decreases finders.count(finder => not is_held_back(finder, tried))
  claim is_fair(choices, finders)
  claim if result { has_moved(old finders, finders, old tried, fault) }
  claim if not result {
    finders == old finders
      and is_dead_end(choices, finders, old tried, tried)
      and are_within(choices[fault], tried)
  }

  if choices[fault].first_where(mark => not finders.has(some(mark))) is some(free) {
    finders[fault] = free
    return true
  }

  for mark in choices[fault] {
    invariant finders == old finders and is_dead_end(choices, finders, old tried, tried)

    if tried.has(mark) { continue }
    tried.add(mark)
    holder = finders.find(some(mark)) else panic("a free mark would have been taken above")
    if find_mark(choices, holder, edit finders, edit tried) {
      finders[fault] = mark
      return true
    }
  }

  false
}

spec fn are_taken(marks: Set<Size>, finders: [Size?]) -> Bool {
  every mark in marks { finders.has(some(mark)) }
}

spec fn are_within(marks: [Size], set: Set<Size>) -> Bool {
  every mark in marks { set.has(mark) }
}

// A fault has no mark, or has one of these.
spec fn is_held_back(finder: Size?, marks: Set<Size>) -> Bool {
  if finder is some(mark) { marks.has(mark) } else { true }
}

// The fault has an untried mark now. Any other that changed went from one untried mark to another.
spec fn has_moved(before: [Size?], after: [Size?], tried: Set<Size>, fault: Size) -> Bool {
  before.size == after.size
    and fault < after.size
    and not is_held_back(after[fault], tried)
    and every other in 0..after.size {
      other == fault
        or after[other] == before[other]
        or (not is_held_back(before[other], tried) and not is_held_back(after[other], tried))
    }
}

// Each mark that a search has added to `tried` pays for a fault that has no untried choice.
spec fn is_dead_end(
  choices: [List<Size>],
  finders: [Size?],
  before: Set<Size>,
  tried: Set<Size>,
) -> Bool {
  finders.size == choices.size
    and (every mark in before { tried.has(mark) })
    and are_taken(tried, finders)
    and every fault, finder in finders {
      if is_held_back(finder, tried) and not is_held_back(finder, before) {
        are_within(choices[fault], tried)
      }
    }
}

// Among the first `count` faults, one that's unpaid or has a stuck mark has only stuck choices.
spec fn is_blocked(choices: [List<Size>], finders: [Size?], stuck: Set<Size>, count: Int) -> Bool {
  count <= finders.size == choices.size and every fault in 0..count {
    if is_held_back(finders[fault], stuck) { are_within(choices[fault], stuck) }
  }
}

// A search leaves the same earlier faults paid, so only the count that takes in its own is new.
proof fn stays_ahead(
  choices: [List<Size>],
  before: [Size?],
  ours: [Size?],
  stuck: Set<Size>,
  other: [Size?],
  fault: Size,
) {
  require is_fair(choices, ours) and is_fair(choices, other) and before.size == ours.size
  require are_taken(stuck, ours) and is_blocked(choices, ours, stuck, fault + 1)
  require every later in fault + 1..ours.size { ours[later] is none }
  require is_never_behind(before, other, fault)
  require every earlier in 0..fault { (before[earlier] is none) == (ours[earlier] is none) }
  claim is_never_behind(ours, other, fault + 1)

  nothing_pays_more(choices[..fault + 1], ours[..fault + 1], stuck, other[..fault + 1])
}

// This is König's argument. Each pair of the other pairing stands for a different mark of ours: its
// own mark if that's stuck, and otherwise the one that we gave to its fault.
proof fn nothing_pays_more(choices: [List<Size>], ours: [Size?], stuck: Set<Size>, other: [Size?]) {
  require is_fair(choices, ours) and is_fair(choices, other)
  require are_taken(stuck, ours) and is_blocked(choices, ours, stuck, choices.size)
  claim count_paid(other) <= count_paid(ours)

  spec stand_ins = range_list(0, other.size).map(fault => {
    if is_held_back(other[fault], stuck) { other[fault] } else { ours[fault] }
  })

  prove count_paid(stand_ins) == count_paid(other)
  fewer_marks(stand_ins, ours)
}

proof fn fewer_marks(few: [Size?], many: [Size?]) {
  require uses_marks_once(few) and every finder in few { finder is none or many.has(finder) }
  claim count_paid(few) <= count_paid(many)

  pigeonhole(few.filter(it => it is not none), it => it, many.filter(it => it is not none))
}
