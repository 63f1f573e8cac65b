// Runs a whole class against a slow, plain model that's written from the README, and shares no rule
// with the code. It covers what's only tested: the preview, the spreadsheet, and the class's
// figures.
import csv
import json
import ./entry_draft { EntryDraft }
import ./exercise { Exercise, MarkAt }
import ./findings { queue_of }
import ./helpers { entry, exercise_with, hand_in, mark, named, texts }
import ./key { Entry, Kind, Mark }
import ./scores { score_of, spreadsheet }
import ./span { Span }
import ./tally { attention, average_score, fooled_by, most_missed, papers_of }

// With eight lines to start on and two types, marks and faults often overlap.
type Start = Int where 1 <= it <= 8
type Extra = Int where 0 <= it <= 5
type Few = Size where it < 4
data Place { start: Start, extra: Extra, is_leak: Bool }
type Places = List<Place> where it.size <= 4

type Judgment =
  | accept
  | accept_as_decoy
  | merge(Few)
  | add_fault(Place)
  | dismiss
  | stop_counting(student: Few, fault: Few)
  | count_again(student: Few)
  | move_fault(Few, Place)
  | delete_fault(Few)

type Judgments = List<Judgment> where it.size <= 8

const widest = 5

fn Place.kind(self) -> Kind {
  if @is_leak { :leak } else { :logic }
}

fn Place.as_mark(self) -> Mark { mark(@start, @start + @extra, kind: @kind()) }

fn Place.as_entry(self) -> Entry { entry(@start, @start + @extra / 2, kind: @kind()) }

fn lines_of(span: Span) -> List<Int> {
  List.filled_by(span.last - span.first + 1, at => span.first + at)
}

fn is_huge(given: Mark) -> Bool { lines_of(given.span).size > widest }

fn is_about(given: Mark, target: Entry) -> Bool {
  lines = lines_of(target.span) + target.also_at.flat_map(place => lines_of(place))
  not is_huge(given)
    and target.kinds.has(given.kind)
    and lines_of(given.span).any(line => lines.has(line))
}

fn may_pay(given: Mark, fault: Entry) -> Bool {
  is_about(given, fault) and not given.rulings.any(ruling => not fault.overrules.has(ruling.number))
}

// Tries every way to give each of these faults a mark of its own.
fn can_pay(faults: [Entry], marks: [Mark]) -> Bool {
  first = faults.first() else return true
  for at, given in marks {
    if may_pay(given, first) and can_pay(faults[1..], marks[..at] + marks[at + 1..]) { return true }
  }

  false
}

// Going down the key, a fault is caught if it can be paid for along with those caught before it.
fn catches(faults: [Entry], marks: [Mark]) -> List<Bool> {
  var caught = List<Entry>(), answers = List<Bool>()
  for fault in faults {
    is_caught = can_pay(caught + [fault], marks)
    if is_caught { caught.push(fault) }
    answers.push(is_caught)
  }

  answers
}

data Row { student: Text, marks: List<Mark>, catches: List<Bool>, false_alarms: Int, waiting: Int }

fn Row.caught(self) -> Int { @catches.count(is_caught => is_caught) }

fn rows_of(exercise: Exercise) -> List<Row> {
  exercise.reviews.filter(review => review.is_handed_in).map(review => {
    wrong = review.marks.filter(given => not exercise.faults.any(fault => may_pay(given, fault)))
    waiting = wrong.count(given => {
      not is_huge(given)
        and given.dismissal is none
        and given.rulings.is_empty()
        and not exercise.decoys.any(decoy => is_about(given, decoy))
    })

    Row {
      student: review.student.text,
      marks: review.marks,
      catches: catches(exercise.faults, review.marks),
      false_alarms: wrong.size - waiting,
      waiting,
    }
  })
}

fn students(rows: [Row]) -> List<Text> { rows.map(row => row.student) }

fn check_scores(exercise: Exercise) {
  (rows, papers) = (rows_of(exercise), papers_of(exercise))
  sheet = csv.rows(spreadsheet(exercise), ',')
  expect papers.size == rows.size and sheet.size == rows.size + 1
  standings = rows.map(row => (-row.caught(), row.false_alarms)).sorted()
  for at, row in rows {
    score = score_of(papers[at], papers)
    figures = [row.caught(), row.false_alarms, row.waiting]
    expect score.student == row.student
    expect [score.caught, score.false_alarms, score.waiting] == figures
    expect standings.find((-row.caught(), row.false_alarms)) == score.rank - 1
    expect sheet[at + 1].join(" ")
      == ([row.student] + figures.map(n => "{n}") + row.catches.map(it => "{Int(it)}")).join(" ")
  }

  mean = F64(rows.sum(row => row.caught())) / F64(rows.size)
  expect average_score(papers) == ((mean * 10.0).round() / 10.0).to_fixed(1)
  expect queue_of(papers).sum(finding => finding.remarks.size) == rows.sum(row => row.waiting)
}

fn check_class(exercise: Exercise) {
  (rows, papers) = (rows_of(exercise), papers_of(exercise))
  for tally in most_missed(papers, exercise.faults.size) {
    expect texts(tally.found_by) == students(rows.filter(row => row.catches[tally.position]))
  }

  for at, count in attention(papers, 14, widest) {
    expect count == rows.count(
      row => row.marks.any(given => not is_huge(given) and lines_of(given.span).has(at + 1))
    )
  }

  for at, decoy in exercise.decoys {
    outranking = exercise.faults + exercise.decoys[..at]
    fooled = rows.filter(
      row => row.marks.any(
        given => is_about(given, decoy)
          and given.rulings.is_empty()
          and not outranking.any(other => is_about(given, other))
      )
    )
    expect texts(fooled_by(papers, at)) == students(fooled)
  }
}

// Saves the draft, and checks that its preview told the truth.
fn save(edit exercise: Exercise, draft: EntryDraft) {
  effect = draft.effect_on(exercise) else panic("the draft has no preview")
  saved = draft.entry() else panic("the draft isn't complete")
  position = if draft.original is some(from) {
    exercise.faults.find(from)
  } else {
    some(exercise.faults.size)
  }

  (before, papers) = (rows_of(exercise), papers_of(exercise))
  draft.save_in(edit exercise, saved)
  for at, row in rows_of(exercise) {
    expect texts(effect.gainers).has(row.student) == (row.caught() > before[at].caught())
    expect texts(effect.losers).has(row.student) == (row.caught() < before[at].caught())

    // Everyone who would lose a fault is named, even if they gain another in its place.
    was = before[at].catches + [false]
    has_lost = List.filled_by(row.catches.size, it => was[it] and not row.catches[it]).has(true)
    expect has_lost == texts(effect.losers + effect.moved).has(row.student)
    expect not texts(effect.moved).has(row.student) or row.caught() == before[at].caught()
    is_spent = draft.role == :fault
      and position is some(fault)
      and not row.catches[fault]
      and papers_of(exercise)[at].remarks().any(it => {
        is_about(it.mark, saved) and (it.mark.rulings.is_empty() or it.verdict is :found(_))
      })

    expect texts(effect.spent).has(row.student) == is_spent

    // A ruling gives way only to a new fault, and only if the student's counted marks, shared out
    // afresh, wouldn't earn it.
    is_new_fault = draft.role == :fault and draft.original is none
    spare =
      papers[at].remarks().filter(it => it.verdict is not :found(_) and is_about(it.mark, saved))
    is_credited = is_new_fault and not spare.is_empty()
    expect not is_credited or row.catches == before[at].catches + [true]
    is_overruled = is_credited and not catches_last(exercise.faults, [], row.marks)
    expect texts(effect.overruled).has(row.student) == is_overruled
  }

  if draft.role == :fault and draft.original is none { check_each_overruling_is_needed(exercise) }
}

// Whether the marks would catch the last fault, if it overruled just these rulings.
fn catches_last(faults: [Entry], overrules: List<Int>, marks: [Mark]) -> Bool {
  last = faults.size - 1
  catches(faults[..last] + [Entry { ..faults[last], overrules }], marks)[last]
}

// Leaving any one of those rulings alone would cost someone the new fault.
fn check_each_overruling_is_needed(exercise: Exercise) {
  last = exercise.faults.size - 1
  overrules = exercise.faults[last].overrules
  for number in overrules {
    fewer = overrules.filter(other => other != number)
    expect rows_of(exercise)
      .any(row => row.catches[last] and not catches_last(exercise.faults, fewer, row.marks))
  }
}

// Stops counting a mark, and checks who loses what, and that it could be taken back.
fn stop_counting(edit exercise: Exercise, student: Size, fault: Size) {
  paper = papers_of(exercise)[student]
  earning = paper.grade.finders.filter_map(finder => finder)
  if earning.is_empty() { return }
  position = earning[fault % earning.size]
  target = MarkAt { student: paper.student, position, mark: paper.marks[position] }
  before = copy exercise
  exercise.stop_counting(target, "Lucky.")
  for at, row in rows_of(exercise) {
    was = rows_of(before)[at]
    if at != student {
      expect row == was
      continue
    }

    expect was.caught() - 1 <= row.caught() and row.false_alarms == was.false_alarms + 1
    expect row.waiting == was.waiting
    for other, is_caught in row.catches { expect was.catches[other] or not is_caught }
  }

  var undone = copy exercise
  undone.count_again(MarkAt { ..target, mark: exercise.reviews[student].marks[position] })
  expect undone == before
}

fn count_again(edit exercise: Exercise, student: Size) {
  review = copy exercise.reviews[student]
  position = review.marks.find_where(given => not given.rulings.is_empty()) else return
  exercise.count_again(MarkAt { student: review.student, position, mark: review.marks[position] })
}

fn judge(edit exercise: Exercise, judgment: Judgment) {
  finding = queue_of(papers_of(exercise)).first()
  faults = copy exercise.faults
  match (judgment, finding) {
    (:accept, some(first)) => save(edit exercise, first.as_new_fault())
    (:accept_as_decoy, some(first)) =>
      save(edit exercise, EntryDraft { ..first.as_new_fault(), role: :decoy })
    (:add_fault(place), _) => save(edit exercise, EntryDraft.of(:fault, place.as_entry()))
    (:merge(at), some(first)) if at < faults.size =>
      save(edit exercise, first.as_known(:fault, faults[at]))
    (:dismiss, some(first)) => for remark in first.remarks {
      exercise.set_dismissal(remark.student, remark.mark, "No.")
    }
    (:stop_counting(student, fault), _) => stop_counting(edit exercise, student, fault)
    (:count_again(student), _) => count_again(edit exercise, student)
    (:move_fault(at, place), _) if at < faults.size =>
      save(edit exercise, EntryDraft.of(:fault, place.as_entry(), original: copy faults[at]))
    (:delete_fault(at), _) if at < faults.size => exercise.remove_entry(:fault, faults[at])
    else => {}
  }
}

test "a class agrees with the model after each of the instructor's judgments" (
  faults: Places,
  decoys: Places,
  class: (Places, Places, Places, Places),
  judgments: Judgments,
) {
  set_time_limit(120s)
  var exercise =
    exercise_with(faults.map(it => it.as_entry()), decoys: decoys.map(it => it.as_entry()))
  for at, places in [class.0, class.1, class.2, class.3] {
    hand_in(edit exercise, "Student {at}", places.map(it => it.as_mark()))
  }

  // This student's marks count for nothing yet.
  exercise.enroll(named("Late"))
  for place in faults { exercise.take_step(named("Late"), :add(place.as_mark())) }

  for judgment in judgments {
    judge(edit exercise, judgment)
    check_scores(exercise)
    check_class(exercise)
  }

  expect json.try_decode<Exercise>(json.encode(exercise)) == exercise
}

// Generated classes seldom have a ruling on a mark that a new fault fits, beside others that it
// fits.
test "a new fault agrees with the model, for any three marks around it and any two rulings" {
  set_time_limit(120s)
  stretches = [mark(1, 3), mark(3, 3), mark(3, 4), mark(3, 5), mark(4, 4), mark(4, 5), mark(5, 7)]
  marks = [stretches[each(0..7)], stretches[each(0..7)], stretches[each(0..7)]]
  between = Judgment.add_fault(Place { start: 4, extra: 0, is_leak: false })
  for (first, second) in [(0, 0), (0, 1), (1, 0), (1, 1)] {
    for is_added_early in [false, true] {
      var exercise = exercise_with([entry(3, 3), entry(5, 5)])
      hand_in(edit exercise, "Ana", marks)
      stop_counting(edit exercise, 0, first)
      if is_added_early { judge(edit exercise, between) }
      stop_counting(edit exercise, 0, second)
      judge(edit exercise, between)
    }
  }
}
