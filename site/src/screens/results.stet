// One student's marks, beside the instructor's and their classmates'.
import ../parts/beetle { Beetle }
import ../parts/entries { fault_tints, key_lane }
import ../parts/listing { Heat, Lane, Listing, Pin }
import ../parts/marks { letter, tone_of }
import ../parts/workspace { Workspace }
import ../rules/exercise { Exercise }
import ../rules/span { Span }
import ../rules/tally { Paper, attention, average_score }
import ./result_cards { FaultPair, OtherMark, fault_tone }

// The children are the buttons under the score, and `beside_mark` draws those for the mark at a
// position.
pub view Results(
  exercise: Exercise,
  papers: [Paper],
  paper: Paper,
  is_own: Bool,
  beside_mark: view(Size),
  children: view(),
) {
  var lit: List<Span> = []
  live answers = exercise.key()
  live classmates = papers.filter(other => other.student != paper.student)
  live who: Text = if is_own { "You" } else { paper.student.text }

  <Workspace>
    view code() {
      <Listing
        program={exercise.program}
        lanes={[
          Lane { title: if is_own { "You" } else { "Marks" }, pins: mark_pins(paper) },
          key_lane(@answers, at => fault_tone(paper, at)),
        ]}
        heat={Heat {
          counts: attention(@classmates, exercise.program.line_count(), @answers.widest),
          class_size: @classmates.size,
        }}
        tints={fault_tints(@answers, at => fault_tone(paper, at))}
        lit={@lit}
      />
    }
    view heading() {
      <p class="eyebrow">{exercise.program.title}</p>
      <h1>"{@who} caught {paper.grade.score()} of {exercise.faults.size}"</h1>
      <div class="tray">
        for fault in 0..exercise.faults.size {
          <span style.--order={fault}>
            <Beetle fault={fault} is_caught={paper.has_found(fault)}/>
          </span>
        }
      </div>
      <p class="muted summary">{summary(@classmates)}</p>
      if paper.waiting() > 0 {
        <p class="muted still-waiting">
          "{paper.waiting().with_noun("mark is", "marks are")} waiting for the instructor, so the score may still rise."
        </p>
      }
      <div class="row">children()</div>
    }
    <section class="stack">
      <h2>"The instructor's faults"</h2>
      <small class="muted">
        "In the margin, letters are marks, numbers are faults and d is a decoy. A dashed pin is another fair place to notice one."
      </small>
      for position in 0..exercise.faults.size {
        <FaultPair
          program={exercise.program}
          position={position}
          answers={@answers}
          paper={paper}
          classmates={@classmates}
          lit={edit @lit}
        >
          if paper.grade.finders[position] is some(at) { beside_mark(at) }
        </FaultPair>
      }
    </section>
    if paper.grade.score() < paper.marks.size {
      <section class="stack">
        <h2>"Other marks"</h2>
        for at, remark in paper.remarks() key at {
          if remark.verdict is :found(_) { continue }
          <OtherMark label={letter(at)} remark={remark} answers={@answers} lit={edit @lit}>
            beside_mark(at)
          </OtherMark>
        }
      </section>
    }
  </Workspace>
}

fn summary(classmates: [Paper]) -> Text {
  match average_score(classmates) {
    some(average) => "The rest of the class averages {average}."
    none => "Nobody else has handed in yet."
  }
}

fn mark_pins(paper: Paper) -> List<Pin> {
  List.filled_by(paper.marks.size, at => {
    Pin { span: paper.marks[at].span, label: letter(at), tone: tone_of(paper.grade.verdicts[at]) }
  })
}
