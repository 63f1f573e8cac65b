// A row for each student who has handed in, which leads to their marks.
import icons { Icon }
import uploads
import extra/data_table
import widgets/dialog
import ../address
import ../course
import ../files
import ../parts/beetle { Beetle }
import ../parts/entries { fault_label }
import ../reports
import ../rules/exercise { Exercise }
import ../rules/name { Name }
import ../rules/scores { score_of }
import ../rules/tally { Paper }
import ../seat
import ./report { ReportSheet }

pub view ScoresScreen(id: Int, exercise: Exercise, papers: [Paper]) {
  live columns = [
    data_table.column("rank", "Rank", width: 80),
    data_table.column("student", "Student", cell_class: "card-top"),
    data_table.column("faults", "Faults", has_data: false),
    data_table.column("caught", "Caught"),
    data_table.column("false_alarms", "False alarms"),
    data_table.column("waiting", "Waiting"),
  ]
  live rows = papers.map(paper => score_of(paper, papers))
  live table = data_table.table(@rows, row => row.student, @columns, default_sort: "rank")

  <main class="scores">
    <header class="row">
      <hgroup><p class="eyebrow">{exercise.program.title}</p><h1>"Scores"</h1></hgroup>
      if seat.has_instructor {
        <uploads.DropZone on.files={reports.collect(id, value)}>
          <uploads.FileButton
            accept=".json"
            aria-busy={reports.collect.running}
            on.files={reports.collect(id, value)}
          >
            <Icon name={icons.folder_input}/>"Collect reviews"
          </uploads.FileButton>
        </uploads.DropZone>
      }
      if seat.has_instructor and not papers.is_empty() {
        <button on.click={files.download_scores(exercise)}>
          <Icon name={icons.download}/>"Download as CSV"
        </button>
      }
    </header>
    if seat.has_instructor and reports.latest.get(id) is some(latest) {
      <ReportSheet id={id} exercise={exercise} report={latest}/>
    }
    <div class="sheet">
      <data_table.Table table={@table} label="Scores" empty="Nobody has handed in yet.">
        view cell(row, field) {
          match field {
            "student" => <a class="row-link" href={address.of_paper(id, row.student)}>
              {row.student}
            </a>
            "faults" => if papers.first_where(paper => paper.student.text == row.student)
                is some(paper) {
              <Catch paper={paper}/>
            }
            else => "{@table.cell_text(row, field)}"
          }
        }
      </data_table.Table>
      if @table.page_count > 1 { <data_table.Footer table={@table}/> }
    </div>
    <p class="muted">
      "A false alarm is a mark that's on a decoy, is too wide, was dismissed or isn't counted. It costs nothing, but it breaks a tie."
    </p>
    if seat.has_instructor { <Unfinished id={id} exercise={exercise}/> }
  </main>
}

view Catch(paper: Paper) {
  faults = List.filled_by(paper.grade.finders.size, at => Size(at))
  caught = faults.filter(at => paper.has_found(at)).map(at => fault_label(at))

  <span
    class="catch"
    role="img"
    aria-label="Caught {if caught.is_empty() { "none" } else { caught.join(", ") }}"
  >
    for fault in faults {
      <Beetle fault={fault} is_caught={paper.has_found(fault)}/>
    }
  </span>
}

view Unfinished(id: Int, exercise: Exercise) {
  unfinished = exercise.reviews.filter(review => not review.is_handed_in)

  if not unfinished.is_empty() {
    <section class="stack">
      <h2>"Not handed in yet"</h2>
      for review in unfinished key review.student.identity {
        <div class="row unfinished">
          <span>
            "{review.student.text} has made {review.marks.size.with_noun("mark", "marks")}."
          </span>
          <DeleteReview id={id} student={review.student}/>
        </div>
      }
    </section>
  }
}

fn delete_review(id: Int, student: Name) {
  is_sure = await dialog.confirm(
    "Delete {student.text}'s review?",
    detail: "Their marks will be gone for good, and they can take the exercise again.",
    accept: "Delete",
    is_destructive: true,
  )

  if is_sure { course.change_or_say_why(id, :remove_review(student)) }
}

pub view DeleteReview(id: Int, student: Name) {
  <button class="ghost" on.click={await delete_review(id, student)}>
    <Icon name={icons.trash}/>
    "Delete {student.text}'s review"
  </button>
}
