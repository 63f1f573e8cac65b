// What came of each file that the instructor has collected.
import extra/data_table
import ../reports { Report }
import ../rules/collecting { Clash, outcome_of }
import ../rules/exercise { Exercise }
import ../rules/report as report_rules { counts }
import ./clash { ClashDialog }

pub view ReportSheet(id: Int, exercise: Exercise, report: Report) {
  // This has the review as it was when the dialog opened, whatever another tab does to it.
  var shown: (Size, Clash)? = none
  live columns = [
    data_table.column("file", "File", sortable: false, cell_class: "wrap"),
    data_table.column("student", "Student", sortable: false, cell_class: "wrap"),
    data_table.column("outcome", "Outcome", cell_class: "wrap", has_data: false),
  ]
  live rows = report.rows.sorted_by(row => row.status.order)
  live table = data_table.table(@rows, row => "{row.position}", @columns)

  fn compare(position: Size) {
    sent = report.review_at(position)
    :name_taken(here) = outcome_of(exercise, sent) else return reports.refuse(id, position, sent)
    @shown = (position, Clash { sent, here })
  }

  <section class="sheet report" aria-label="Report">
    <header class="row">
      <h2>"Report on {report.rows.size.with_noun("file", "files")}"</h2>
      if report.rows.any(row => row.can_try_again()) {
        <button class="small" on.click={reports.try_again(id, report)}>"Try again"</button>
      }
      <button class="ghost small end" on.click={reports.close(id)}>"Close the report"</button>
    </header>
    <p class="row counts" role="status">
      for (status, count) in counts(report.rows) key status.name {
        <span class="badge {status.tone}">"{status.label}: {count}"</span>
      }
    </p>
    <data_table.Table table={@table} label="Files">
      view cell(row, field) {
        if field == "outcome" {
          <div class="told">
            <strong class={row.status.tone}>{row.status.label}</strong>
            if not row.detail.is_empty() { <small class="muted">{row.detail}</small> }
            if row.status == :name_taken {
              <button
                class="small"
                aria-label="Compare and choose for {row.file}"
                on.click={compare(row.position)}
              >
                "Compare and choose"
              </button>
            }
          </div>
        } else {
          "{@table.cell_text(row, field)}"
        }
      }
    </data_table.Table>
    if @table.page_count > 1 { <data_table.Footer table={@table}/> }
  </section>
  if @shown is some((position, clash)) {
    <ClashDialog id={id} position={position} clash={clash} on.close={@shown = none}/>
  }
}
