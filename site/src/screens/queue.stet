// Where the instructor judges the marks that her key didn't expect.
import icons { Icon }
import ../parts/entries { key_lane }
import ../parts/listing { Lane, Pin, Tint }
import ../rules/entry_draft { EntryDraft }
import ../rules/exercise { Exercise }
import ../rules/findings { queue_of }
import ../rules/span { Span }
import ../rules/tally { Paper, Remark, all_remarks }
import ./dismissal { DismissDialog, Dismissed }
import ./finding_card { FindingCard }
import ./key_workspace { KeyWorkspace }

pub view Queue(id: Int, exercise: Exercise, papers: [Paper]) {
  var draft: EntryDraft? = none
  var to_dismiss: List<Remark> = []
  var lit: List<Span> = []
  live findings = queue_of(papers)
  live pins = @findings.map(finding => Pin {
    span: finding.span,
    label: "×{finding.remarks.size}",
    tone: :waiting,
  })

  <KeyWorkspace
    id={id}
    exercise={exercise}
    lanes={[key_lane(exercise.key(), _ => :quiet), Lane { title: "New", pins: @pins }]}
    tints={@findings.map(finding => Tint { span: finding.span, tone: :waiting })}
    lit={@lit}
    draft={edit @draft}
  >
    view title() {
      <p class="eyebrow">{exercise.program.title}</p>
      <h1>
        if @findings.is_empty() {
          "Nothing to judge"
        } else {
          "{@findings.size.with_noun("finding", "findings")} to judge"
        }
      </h1>
      <p class="muted">
        "These marks aren't in your key. Accept one, and everyone who marked it is credited."
      </p>
    }
    if @findings.is_empty() {
      <p class="prompt">
        <Icon name={icons.check_check}/>"Unexpected marks will appear here as students hand in."
      </p>
    }
    <section class="stack">
      for finding in @findings key finding.span.label() {
        <FindingCard
          program={exercise.program}
          finding={finding}
          answers={exercise.key()}
          is_locked={@draft is not none}
          lit={edit @lit}
          on.draft={
            @draft = value
            Window.focus("entry-title")
          }
          on.dismiss={@to_dismiss = value}
        />
      }
    </section>
    <Dismissed
      id={id}
      remarks={all_remarks(papers).filter(remark => remark.verdict == :dismissed)}
    />
    if not @to_dismiss.is_empty() {
      <DismissDialog id={id} remarks={@to_dismiss} on.close={@to_dismiss = []}/>
    }
  </KeyWorkspace>
}
