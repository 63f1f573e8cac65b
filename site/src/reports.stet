// Each exercise's latest report. It outlasts its screen, so that the instructor can go and make
// room, or look at the queue, and then carry on.
import widgets/toasts
import ./course { NotMade }
import ./rules/collecting { Clash, outcome_of }
import ./rules/exercise { Refusal }
import ./rules/name { Name }
import ./rules/report { Row }
import ./rules/sent_review { SentReview, student_in }

// `reviews` has what was read from the files, by their rows' positions.
pub data Report { rows: List<Row> = [], reviews: Map<Size, SentReview> = Map() }

pub fn Report.review_at(self, position: Size) -> SentReview {
  @reviews.get(position) else panic("that file was unreadable")
}

pub var latest = Map<Int, Report>()

pub action collect(id: Int, files: List<File>) {
  queue if running

  // Otherwise a choice that was begun in the old report could end up in the new one.
  close(id)
  var report = Report {}
  for position, file in files {
    text = await Files.read_text(file) else ""
    report.rows.push(Row { position, file: Files.name(file), student: student_in(text) else "" })
    if SentReview.read(text) is some(sent) { report.reviews[position] = sent }
  }

  collect_rows(id, report, report.reviews.keys())
}

fn collect_rows(id: Int, take report: Report, positions: [Size]) {
  report.collect_into(id, positions) catch refusal {
    return toasts.show(refusal.message, kind: :error)
  }

  @latest[id] = report
}

// One save is much quicker than one for each. But if they don't all fit, some of them still may.
fn Report.collect_into(edit self, id: Int, positions: [Size]) fails Refusal {
  outcomes = course.collect(id, positions.map(position => @review_at(position))) catch why {
    match why {
      :refused(refusal) => fail refusal
      :unsaved if positions is [only] => @rows[only].record_unsaved()
      :unsaved => for position in positions { @collect_into(id, [position]) }
    }

    return
  }

  for at, position in positions { @rows[position].record(outcomes[at]) }
}

// The files go in the order that they were picked, as they did the first time.
pub fn try_again(id: Int, report: Report) {
  waiting = report.rows.filter(row => row.can_try_again())
  collect_rows(id, report, waiting.map(row => row.position))
}

pub fn close(id: Int) { _ = @latest.swap_remove(id) }

fn change_row(id: Int, position: Size, change: fn(edit Row)) {
  if edit @latest.get(id) is some(report) { change(edit report.rows[position]) }
}

// Says why a file's name is no longer taken by the review that the instructor was shown.
pub fn refuse(id: Int, position: Size, sent: SentReview) {
  now = outcome_of(course.exercises.get(id) else return, sent)
  edit report = @latest.get(id) else return
  report.rows[position].record_change(now)
  reason = copy report.rows[position].detail
  toasts.show("Nothing was changed. {reason}", kind: :error)
}

pub fn keep(id: Int, position: Size, clash: Clash) {
  if not clash.stands_in(course.exercises.get(id) else return) {
    return refuse(id, position, clash.sent)
  }

  change_row(id, position, row => row.set(:left_out, "You kept the review that was here."))
}

fn record_not_made(id: Int, position: Size, clash: Clash, why: NotMade) {
  match why {
    :refused(_) => refuse(id, position, clash.sent)
    :unsaved => change_row(id, position, row => row.record_unsaved())
  }
}

pub fn replace_review(id: Int, position: Size, clash: Clash) {
  course.change(id, :replace_review(clash)) catch why {
    return record_not_made(id, position, clash, why)
  }

  change_row(id, position, row => row.set(:replaced, ""))
}

// Fails if that name is taken too, so that she can give another. All else goes in the report.
pub fn add_as(id: Int, position: Size, clash: Clash, student: Name) fails Refusal {
  course.change(id, :add_review_as(clash, student)) catch why {
    if why == :refused(:name_taken) { fail Refusal.name_taken }
    return record_not_made(id, position, clash, why)
  }

  change_row(id, position, row => row.set(:added, "It's under the name {student.text}."))
}
