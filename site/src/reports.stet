// Each exercise's latest report. It outlasts its screen, so that the instructor can go and make
// room, or look at the queue, and then carry on.
import widgets/toasts
import ./course
import ./rules/report { Row }
import ./rules/sent_review { SentReview, student_in }

// `reviews` has what was read from the files, by their rows' positions.
pub data Report { rows: List<Row> = [], reviews: Map<Size, SentReview> = Map() }

pub fn Report.review_at(self, position: Size) -> SentReview {
  @reviews.get(position) else panic("that file was unreadable")
}

pub var latest = Map<Int, Report>()

pub action collect(id: Int, files: List<File>) {
  queue if running

  var report = Report {}
  for position, file in files {
    text = await Files.read_text(file) else ""
    report.rows.push(Row { position, file: Files.name(file), student: student_in(text) else "" })
    if SentReview.read(text) is some(sent) { report.reviews[position] = sent }
  }

  collect_rows(id, report, report.reviews.keys())
}

fn collect_rows(id: Int, take report: Report, positions: [Size]) {
  reviews = positions.map(position => report.review_at(position))
  outcomes = course.collect(id, reviews) catch refusal {
    return toasts.show(refusal.message, kind: :error)
  }

  for at, position in positions { report.rows[position].record(outcomes[at]) }
  @latest[id] = report
}

// The files go in the order that they were picked, as they did the first time.
pub fn try_again(id: Int, report: Report) {
  unsaved = report.rows.filter(row => row.status == :not_saved)
  collect_rows(id, report, unsaved.map(row => row.position))
}

pub fn close(id: Int) { _ = @latest.swap_remove(id) }
