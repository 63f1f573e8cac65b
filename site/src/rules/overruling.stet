// A new fault credits everyone who marked it, so some of the instructor's rulings may have to give
// way to it. This finds which. ruling_proofs.stet shows that each of them had to.
import ./grading { accepting_credits_everyone, grade, has_room_for, is_grade_of }
import ./key { Entry, Key }
import ./tally { Paper }

spec fn has_spare(paper: Paper, at: Int, fault: Entry, widest: Int) -> Bool {
  paper.marks[at].fits(fault, widest) and paper.grade.verdicts.get(at) is not some(:found(_))
}

// If the student has spare marks on the fault, they can earn it, with one of those or another.
pub spec fn is_not_passed_over(paper: Paper, fault: Entry, key: Key) -> Bool {
  (every at in 0..paper.marks.size { not has_spare(paper, at, fault, key.widest) })
    or has_room_for(key, paper.marks, paper.grade.score(), fault)
}

// The student can earn the fault, but couldn't if every ruling stood. This one is on a mark that
// fits it.
pub spec fn is_held_up_by(paper: Paper, number: Int, fault: Entry, key: Key) -> Bool {
  has_room_for(key, paper.marks, paper.grade.score(), fault)
    and not has_room_for(key, paper.marks, paper.grade.score(), fault.if_every_ruling_stood())
    and any mark in paper.marks {
      mark.fits(fault, key.widest) and any ruling in mark.rulings { ruling.number == number }
    }
}

// Whether the student's counted marks, shared out afresh, would earn a new fault.
fn would_earn(paper: Paper, fault: Entry, key: Key) -> Bool {
  proved require is_grade_of(key, paper.marks, paper.grade)
  claim result == has_room_for(key, paper.marks, paper.grade.score(), fault.if_every_ruling_stood())

  longer = Key { ..key, faults: key.faults + [fault.if_every_ruling_stood()] }
  afresh = grade(longer, paper.marks)
  proof accepting_credits_everyone(
    key,
    longer,
    longer.faults[key.faults.size],
    paper.marks,
    paper.grade,
    afresh,
  )
  afresh.finders[key.faults.size] is not none
}

// The rulings that have to give way if a new fault is to credit this student. There are none if
// their counted marks would earn it, and otherwise they're those of their first spare mark on it.
fn rulings_in_the_way(paper: Paper, fault: Entry, key: Key) -> List<Int> {
  proved require is_grade_of(key, paper.marks, paper.grade)
  claim if has_room_for(key, paper.marks, paper.grade.score(), fault.if_every_ruling_stood())
      or every at in 0..paper.marks.size { not has_spare(paper, at, fault, key.widest) } {
    result.is_empty()
  } else {
    any at in 0..paper.marks.size {
      has_spare(paper, at, fault, key.widest)
        and result == paper.marks[at].rulings.map(ruling => ruling.number)
    }
  }

  spare =
    paper.remarks().filter(it => it.verdict is not :found(_) and it.mark.fits(fault, key.widest))
  first = spare.first() else return []
  if not first.mark.is_ruled_on() or would_earn(paper, fault, key) { return [] }
  first.mark.rulings.map(ruling => ruling.number)
}

// The new fault, with the rulings that give way to it.
pub fn overrule_as_needed(fault: Entry, papers: [Paper], key: Key) -> Entry {
  proved require every paper in papers { is_grade_of(key, paper.marks, paper.grade) }
  claim result == Entry { ..fault, overrules: result.overrules }
  claim every paper in papers { is_not_passed_over(paper, result, key) }
  claim every number in result.overrules {
    any paper in papers { is_held_up_by(paper, number, result, key) }
  }

  Entry { ..fault, overrules: papers.flat_map(paper => rulings_in_the_way(paper, fault, key)) }
}
