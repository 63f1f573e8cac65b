// The cards on a student's results: one for each fault, and one for each mark that earned nothing.
import ../parts/cards { Excerpt, LineLink, LinkedCard, Tag, TonedText }
import ../parts/entries { EntryFacts, fault_label }
import ../parts/listing { Tone }
import ../parts/marks { Quote, describe, letter, tone_of, verdict_label }
import ../rules/key { Entry, Key }
import ../rules/program { Program }
import ../rules/span { Span }
import ../rules/tally { Paper, Remark, all_remarks }

pub fn fault_tone(paper: Paper, fault: Size) -> Tone {
  if paper.has_found(fault) { :found } else { :missed }
}

// The children go under the mark that caught it.
pub view FaultPair(
  program: Program,
  position: Size,
  answers: Key,
  paper: Paper,
  classmates: [Paper],
  edit lit: List<Span>,
  children: view(),
) {
  live finds = all_remarks(classmates).filter(remark => remark.verdict == :found(position))
  fault = answers.faults[position]
  tone = fault_tone(paper, position)

  <LinkedCard class="pair" spans={fault.places()} lit={edit @lit}>
    <div class="headline">
      <Tag label={fault_label(position)} tone={tone}/>
      <h3>{fault.title}</h3>
      <TonedText
        text={if paper.has_found(position) { "Caught" } else { "Walked past" }}
        tone={tone}
      />
    </div>
    <EntryFacts entry={fault}/>
    <Excerpt program={program} span={fault.span}/>
    if not fault.why.is_blank() { <p class="note">{fault.why}</p> }
    if paper.grade.finders[position] is some(at) {
      <div class="matched">
        <Tag label={letter(at)} tone={:found}/>
        <div>
          <small>{describe(paper.marks[at])}</small><p class="note">{paper.marks[at].note}</p>
          if paper.marks[at].rulings.last() is some(earlier) {
            <p class="overruled note muted">
              "The instructor had stopped counting this mark, but a new fault credits everyone who marked it."
              if not earlier.reply.is_blank() { " The reply was: {earlier.reply}" }
            </p>
          }
          <div class="row mark-buttons">children()</div>
        </div>
      </div>
    } else if (why_lost(paper, answers, position) else near_miss(paper, fault)) is some(hint) {
      <p class="near-miss">{hint}</p>
    }
    if not @finds.is_empty() {
      <details>
        <summary>
          "{@finds.size} of {classmates.size.with_noun("classmate", "classmates")} caught it"
        </summary>
        <ul class="quotes">
          for remark in @finds key remark.student.identity { <Quote remark={remark}/> }
        </ul>
      </details>
    } else if not classmates.is_empty() {
      <p class="alone">"No classmate caught it."</p>
    }
  </LinkedCard>
}

// Says how a ruling has cost the student this fault. The mark that isn't counted may be far from
// it, if this fault's own mark has moved up to an earlier one.
fn why_lost(paper: Paper, answers: Key, position: Size) -> Text? {
  fault = answers.faults[position]
  for at, mark in paper.marks {
    if mark.fits(fault, answers.widest) and not mark.can_earn(fault, answers.widest) {
      return "Mark {letter(at)} is here, but the instructor doesn't count it."
    }
  }

  at = try paper.finder_without_rulings(answers, position)
  :found(other) = paper.grade.verdicts[at] else panic("a spare mark would have earned the fault")
  "Mark {letter(at)} is here, but it's needed for fault {fault_label(other)} now that another mark isn't counted."
}

// Says why a mark that touches a fault wasn't credited with it.
fn near_miss(paper: Paper, fault: Entry) -> Text? {
  for at, mark in paper.marks {
    if not fault.touches(mark.span) { continue }
    is_fair_kind = fault.kinds.has(mark.kind)
    reason = match paper.grade.verdicts[at] {
      :too_wide if is_fair_kind => "it's too wide to count"
      :found(other) if is_fair_kind => "it has already earned fault {fault_label(other)}"
      :unexpected => "it says “{mark.kind.label}”, so the instructor will judge it"
      else => continue
    }

    return "Mark {letter(at)} is here, but {reason}."
  }

  none
}

pub view OtherMark(
  label: Str,
  remark: Remark,
  answers: Key,
  edit lit: List<Span>,
  children: view(),
) {
  tone = tone_of(remark.verdict)

  <LinkedCard class="other-mark" spans={[remark.mark.span]} lit={edit @lit}>
    <div class="headline">
      <Tag label={label} tone={tone}/>
      <h3>"{remark.mark.kind.label}, " <LineLink span={remark.mark.span}/></h3>
      <TonedText text={verdict_label(remark.verdict)} tone={tone}/>
    </div>
    <p class="note">{remark.mark.note}</p>
    <p class="verdict-reason note">{verdict_reason(remark, answers)}</p>
    <div class="row mark-buttons">children()</div>
  </LinkedCard>
}

fn verdict_reason(remark: Remark, answers: Key) -> Text {
  reply = remark.mark.rulings.last()?.reply else remark.mark.dismissal else ""
  match remark.verdict {
    :found(_) | :repeat(_) => "It's a real fault, but each fault pays only once."
    :decoy(at) => "It only looks wrong. {answers.decoys[at].why}"
    :too_wide => "A mark on more than {answers.widest.with_noun("line", "lines")} earns nothing."
    :dismissed if reply.is_blank() => "The instructor looked, and doesn't count this as a fault."
    :not_counted if reply.is_blank() => "The instructor looked, and doesn't count this mark."
    :dismissed | :not_counted => "The instructor says: {reply}"
    :unexpected => "This isn't in the key, so the instructor will judge it."
  }
}
