// One student's marks, beside the instructor's and their classmates'.
import ../parts/beetle { Beetle }
import ../parts/listing { Heat, Lane, Listing, Pin, Tone }
import ../parts/marks {
  EntryFacts, LineLink, Excerpt, LinkedCard, Outcome, Quote, Tag, describe, fault_label, letter,
  key_lane, fault_tints, tone_of, verdict_label,
}
import ../parts/workspace { Workspace }
import ../rules/exercise { Exercise }
import ../rules/key { Entry, Key }
import ../rules/program { Program }
import ../rules/span { Span }
import ../rules/tally { Paper, Remark, all_remarks, attention, average_score }

// The children are the buttons under the score.
pub view Results(
  exercise: Exercise,
  papers: [Paper],
  paper: Paper,
  is_own: Bool,
  children: view(),
) {
  var lit: List<Span> = []
  live answers = exercise.key()
  live classmates = papers.filter(other => other.student != paper.student)
  live who: Text = if is_own { "You" } else { paper.student.text }

  <Workspace>
    view code() {
      <Listing
        program={exercise.program}
        lanes={[
          Lane { title: if is_own { "You" } else { "Marks" }, pins: mark_pins(paper) },
          key_lane(@answers, at => fault_tone(paper, at)),
        ]}
        heat={Heat {
          counts: attention(@classmates, exercise.program.line_count(), @answers.widest),
          class_size: @classmates.size,
        }}
        tints={fault_tints(@answers, at => fault_tone(paper, at))}
        lit={@lit}
      />
    }
    view heading() {
      <p class="eyebrow">{exercise.program.title}</p>
      <h1>"{@who} caught {paper.grade.score()} of {exercise.faults.size}"</h1>
      <div class="tray">
        for fault in 0..exercise.faults.size {
          <span style.--order={fault}>
            <Beetle fault={fault} is_caught={paper.has_found(fault)}/>
          </span>
        }
      </div>
      <p class="muted summary">{summary(paper, @classmates)}</p>
      <div class="row">children()</div>
    }
    <section class="stack">
      <h2>"The instructor's faults"</h2>
      for position, fault in exercise.faults key position {
        <FaultPair
          program={exercise.program}
          position={position}
          fault={fault}
          paper={paper}
          classmates={@classmates}
          lit={edit @lit}
        />
      }
    </section>
    if paper.grade.score() < paper.marks.size {
      <section class="stack">
        <h2>"Other marks"</h2>
        for at, remark in paper.remarks() key at {
          if remark.verdict is :found(_) { continue }
          <OtherMark label={letter(at)} remark={remark} answers={@answers} lit={edit @lit}/>
        }
      </section>
    }
  </Workspace>
}

fn summary(paper: Paper, classmates: [Paper]) -> Text {
  var text = match average_score(classmates) {
    some(average) => "The rest of the class averages {average}."
    none => "Nobody else has handed in yet."
  }

  if paper.waiting() > 0 {
    text += " {paper.waiting().with_noun("mark is", "marks are")} waiting for the instructor, so the score may still rise."
  }

  text
}

fn fault_tone(paper: Paper, fault: Size) -> Tone {
  if paper.has_found(fault) { :found } else { :missed }
}

fn mark_pins(paper: Paper) -> List<Pin> {
  List.filled_by(paper.marks.size, at => {
    Pin { span: paper.marks[at].span, label: letter(at), tone: tone_of(paper.grade.verdicts[at]) }
  })
}

view FaultPair(
  program: Program,
  position: Size,
  fault: Entry,
  paper: Paper,
  classmates: [Paper],
  edit lit: List<Span>,
) {
  live finds = all_remarks(classmates).filter(remark => remark.verdict == :found(position))
  tone = fault_tone(paper, position)

  <LinkedCard class="pair" spans={fault.places()} lit={edit @lit}>
    <div class="headline">
      <Tag label={fault_label(position)} tone={tone}/>
      <h3>{fault.title}</h3>
      <Outcome text={if paper.has_found(position) { "Caught" } else { "Walked past" }} tone={tone}/>
    </div>
    <EntryFacts entry={fault}/>
    <Excerpt program={program} span={fault.span}/>
    if not fault.why.is_blank() { <p class="note">{fault.why}</p> }
    if paper.grade.finders[position] is some(at) {
      <div class="matched">
        <Tag label={letter(at)} tone={:found}/>
        <div>
          <small>{describe(paper.marks[at])}</small><p class="note">{paper.marks[at].note}</p>
        </div>
      </div>
    } else if near_miss(paper, fault) is some(hint) {
      <p class="near-miss">{hint}</p>
    }
    if not @finds.is_empty() {
      <details>
        <summary>
          "{@finds.size} of {classmates.size.with_noun("classmate", "classmates")} caught it"
        </summary>
        <ul class="quotes">
          for remark in @finds key remark.student.identity { <Quote remark={remark}/> }
        </ul>
      </details>
    } else if not classmates.is_empty() {
      <p class="alone">"No classmate caught it."</p>
    }
  </LinkedCard>
}

// Says why a mark that touches a fault wasn't credited with it.
fn near_miss(paper: Paper, fault: Entry) -> Text? {
  for at, mark in paper.marks {
    if not fault.touches(mark.span) { continue }
    is_fair_kind = fault.kinds.has(mark.kind)
    reason = match paper.grade.verdicts[at] {
      :too_wide if is_fair_kind => "it's too wide to count"
      :found(other) if is_fair_kind => "it has already earned fault {fault_label(other)}"
      :unexpected => "it says “{mark.kind.label}”, so the instructor will judge it"
      else => continue
    }

    return "Mark {letter(at)} is here, but {reason}."
  }

  none
}

view OtherMark(label: Str, remark: Remark, answers: Key, edit lit: List<Span>) {
  tone = tone_of(remark.verdict)

  <LinkedCard class="other-mark" spans={[remark.mark.span]} lit={edit @lit}>
    <div class="headline">
      <Tag label={label} tone={tone}/>
      <h3>"{remark.mark.kind.label}, " <LineLink span={remark.mark.span}/></h3>
      <Outcome text={verdict_label(remark.verdict)} tone={tone}/>
    </div>
    <p class="note">{remark.mark.note}</p>
    <p class="ruling note">{ruling(remark, answers)}</p>
  </LinkedCard>
}

fn ruling(remark: Remark, answers: Key) -> Text {
  reply = remark.mark.dismissal else ""
  match remark.verdict {
    :found(_) | :repeat(_) => "It's a real fault, but each fault pays only once."
    :decoy(at) => "It only looks wrong. {answers.decoys[at].why}"
    :too_wide => "A mark on more than {answers.widest.with_noun("line", "lines")} earns nothing."
    :dismissed if reply.is_blank() => "The instructor looked, and doesn't count this as a fault."
    :dismissed => "The instructor says: {reply}"
    :unexpected => "This isn't in the key, so the instructor will judge it."
  }
}
