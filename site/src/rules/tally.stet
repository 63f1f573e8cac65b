// What the whole class did. Only reviews that have been handed in are counted.
import ./exercise { Exercise, Review }
import ./grading { Grade, Verdict, can_earn_any, grade, is_grade_of, is_unanswered }
import ./key { Key, Mark }
import ./name { Name }

// A paper is a review that has been graded.
pub data Paper { student: Name, marks: List<Mark>, grade: Grade }

// A remark is one mark, with who made it and what came of it.
pub data Remark { student: Name, mark: Mark, verdict: Verdict }

// `position` is the fault's place in the key.
pub data FaultTally { position: Size, found_by: List<Name>, missed_by: List<Name> }

// Each review that has been handed in has one paper, with its own student, marks and grade.
pub spec fn are_papers_for(key: Key, reviews: [Review], papers: [Paper]) -> Bool {
  handed_in = reviews.filter(review => review.is_handed_in)
  papers.size == handed_in.size and every at, paper in papers {
    paper.student == handed_in[at].student
      and paper.marks == handed_in[at].marks
      and is_grade_of(key, paper.marks, paper.grade)
  }
}

pub fn grade_all(key: Key, reviews: [Review]) -> List<Paper> {
  claim are_papers_for(key, reviews, result)
  claim every paper in result { paper.grade == grade(key, paper.marks) }

  reviews.filter(review => review.is_handed_in).map(review => {
    Paper { student: review.student, marks: review.marks, grade: grade(key, review.marks) }
  })
}

pub fn papers_of(exercise: Exercise) -> List<Paper> {
  claim are_papers_for(exercise.key(), exercise.reviews, result)
  claim every paper in result {
    every mark in paper.marks { exercise.program.has(mark.span) }
  }

  // Nobody is graded twice.
  claim every later in 0..result.size {
    every earlier in 0..later {
      result[earlier].student.identity != result[later].student.identity
    }
  }

  grade_all(exercise.key(), exercise.reviews)
}

pub fn Paper.has_found(self, fault: Size) -> Bool {
  claim result == (fault < @grade.finders.size and @grade.finders[fault] is not none)

  @grade.finders.get(fault) is some(some(_))
}

// The position of the mark that would pay for a fault if the instructor counted them all.
pub fn Paper.finder_without_rulings(self, key: Key, fault: Size) -> Size? {
  if not @marks.any(mark => mark.is_ruled_on()) { return @grade.finders[fault] }
  grade(key, @marks.map(mark => Mark { ..mark, rulings: [] })).finders[fault]
}

// A mark that's waiting for the instructor, or that repeats a real fault, isn't a false alarm.
pub fn Paper.false_alarms(self) -> Size {
  @grade.verdicts.count(verdict => verdict is :decoy(_) | :dismissed | :too_wide | :not_counted)
}

pub fn Paper.waiting(self) -> Size { @grade.verdicts.count(verdict => verdict == :unexpected) }

// A mark that's right about a fault never counts against its student, unless it isn't counted.
spec fn is_false_alarm(key: Key, mark: Mark) -> Bool {
  not can_earn_any(key, mark) and not is_unanswered(key, mark)
}

// The figures beside a student's name follow from their marks and the key.
pub proof fn figures_follow_the_marks(key: Key, paper: Paper) {
  require is_grade_of(key, paper.marks, paper.grade)
  claim paper.grade.score() == range_list(0, key.faults.size).count(fault => paper.has_found(fault))
  claim paper.false_alarms() == paper.marks.count(mark => is_false_alarm(key, mark))
  claim paper.waiting() == paper.marks.count(mark => is_unanswered(key, mark))
  claim every fault in 0..key.faults.size {
    paper.has_found(fault) == paper.grade.verdicts.has(:found(fault))
  }

  verdicts = paper.grade.verdicts
  counts_agree(
    verdicts,
    verdict => verdict is :decoy(_) | :dismissed | :too_wide | :not_counted,
    paper.marks,
    mark => is_false_alarm(key, mark),
  )
  counts_agree(
    verdicts,
    verdict => verdict == :unexpected,
    paper.marks,
    mark => is_unanswered(key, mark),
  )
}

proof fn counts_agree(
  verdicts: [Verdict],
  f: fn(Verdict) -> Bool,
  marks: [Mark],
  g: fn(Mark) -> Bool,
) {
  require verdicts.size == marks.size and every at, mark in marks { f(verdicts[at]) == g(mark) }
  claim verdicts.count(f) == marks.count(g)

  if not marks.is_empty() { counts_agree(verdicts[1..], f, marks[1..], g) }
}

pub fn Paper.remarks(self) -> List<Remark> {
  claim result.size == @marks.size
  claim every at, remark in result {
    remark.student == @student
      and remark.mark == @marks[at]
      and @grade.verdicts.get(at) == remark.verdict
  }

  List.filled_by(@marks.size, at => {
    Remark { student: @student, mark: @marks[at], verdict: @grade.verdicts[at] }
  })
}

pub spec fn is_remark_on(paper: Paper, at: Int, remark: Remark) -> Bool {
  remark.student == paper.student
    and paper.marks.get(at) == remark.mark
    and paper.grade.verdicts.get(at) == remark.verdict
}

pub fn all_remarks(papers: [Paper]) -> List<Remark> {
  claim result.size == papers.sum(paper => paper.marks.size)
  claim every paper in papers {
    every at in 0..paper.marks.size {
      any remark in result { is_remark_on(paper, at, remark) }
    }
  }

  claim every remark in result {
    any paper in papers {
      any at in 0..paper.marks.size { is_remark_on(paper, at, remark) }
    }
  }

  papers.flat_map(paper => paper.remarks())
}

// Each student is named once, on the side that their own grade puts them.
spec fn names_everyone(papers: [Paper], tally: FaultTally) -> Bool {
  tally.found_by
      == papers.filter(paper => paper.has_found(tally.position)).map(paper => paper.student)
    and tally.missed_by
      == papers.filter(paper => not paper.has_found(tally.position)).map(paper => paper.student)
}

pub fn tally_fault(papers: [Paper], position: Size) -> FaultTally {
  claim result.position == position and names_everyone(papers, result)
  claim result.found_by.size + result.missed_by.size == papers.size
  claim result.missed_by.size == papers.count(paper => not paper.has_found(position))

  FaultTally {
    position,
    found_by: papers.filter(paper => paper.has_found(position)).map(paper => paper.student),
    missed_by: papers.filter(paper => not paper.has_found(position)).map(paper => paper.student),
  }
}

// Lists every fault, beginning with the one that the most people walked past.
pub fn most_missed(papers: [Paper], fault_count: Size) -> List<FaultTally> {
  claim result.size == fault_count
  claim every fault in 0..fault_count {
    any tally in result { tally.position == fault }
  }

  claim every tally in result {
    tally.missed_by.size == papers.count(paper => not paper.has_found(tally.position))
  }

  claim every tally in result { names_everyone(papers, tally) }
  claim every at in 1..result.size { result[at - 1].missed_by.size >= result[at].missed_by.size }

  tallies = List.filled_by(fault_count, fault => tally_fault(papers, fault))
  tallies.sorted_by(tally => -tally.missed_by.size)
}

// The mean score, to one decimal place.
pub fn average_score(papers: [Paper]) -> Text? {
  if papers.is_empty() { return none }
  tenths = (papers.sum(paper => paper.grade.score()) * 20 + papers.size) / (papers.size * 2)
  "{tenths / 10}.{tenths % 10}"
}

pub fn fooled_by(papers: [Paper], decoy: Size) -> List<Name> {
  papers.filter(paper => paper.grade.verdicts.has(:decoy(decoy))).map(paper => paper.student)
}

// How many students marked each line. A huge stretch says nothing about any line, so it's left out.
pub fn attention(papers: [Paper], line_count: Size, widest: Int) -> List<Size> {
  List.filled_by(line_count, at => {
    papers.count(paper => {
      paper.marks.any(mark => mark.span.has(at + 1) and not mark.is_wider_than(widest))
    })
  })
}

// The most faults come first, and then the fewest false alarms. Those who tie share a rank.
pub fn rank(paper: Paper, papers: [Paper]) -> Int {
  claim result == 1 + papers.count(other => is_ahead(other, paper))

  1 + papers.count(other => standing(other) < standing(paper))
}

spec fn is_ahead(a: Paper, b: Paper) -> Bool {
  a.grade.score() > b.grade.score()
    or (a.grade.score() == b.grade.score() and a.false_alarms() < b.false_alarms())
}

// No number of false alarms puts a student level with, or behind, one who caught fewer faults.
pub proof fn catching_more_ranks_higher(papers: [Paper], a: Paper, b: Paper) {
  require papers.has(a) and a.grade.score() > b.grade.score()
  claim rank(a, papers) < rank(b, papers)
}

fn standing(paper: Paper) -> (Int, Int) { (-paper.grade.score(), paper.false_alarms()) }

// Whose scores would be higher under the second key than under the first.
pub fn gainers(papers: [Paper], from: Key, to: Key) -> List<Name> {
  papers
    .filter(paper => grade(to, paper.marks).score() > grade(from, paper.marks).score())
    .map(paper => paper.student)
}
