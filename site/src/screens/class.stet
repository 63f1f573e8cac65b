// What the class caught, and what it walked past.
import ../parts/cards { Excerpt, LinkedCard, Tag, TonedText }
import ../parts/entries { EntryFacts, decoy_label, fault_label, fault_tints, key_lane }
import ../parts/line_panel { LinePanel }
import ../parts/listing { Heat, Listing, Tone }
import ../parts/marks { Quote, tone_of, verdict_label }
import ../parts/workspace { Workspace }
import ../rules/exercise { Exercise }
import ../rules/key { Entry }
import ../rules/program { Program }
import ../rules/span { Span }
import ../rules/tally {
  FaultTally, Paper, all_remarks, attention, average_score, fooled_by, most_missed, tally_fault,
}
import ../wording { list_names }

// A fault is red if more people walked past it than caught it.
fn tally_tone(tally: FaultTally) -> Tone {
  if tally.missed_by.size > tally.found_by.size { :missed } else { :found }
}

pub view ClassScreen(exercise: Exercise, papers: [Paper]) {
  var lit: List<Span> = []
  var selection: Span? = none
  live answers = exercise.key()

  <Workspace>
    view code() {
      <Listing
        program={exercise.program}
        lanes={[key_lane(@answers, at => tally_tone(tally_fault(papers, at)))]}
        heat={Heat {
          counts: attention(papers, exercise.program.line_count(), @answers.widest),
          class_size: papers.size,
        }}
        tints={fault_tints(@answers, at => tally_tone(tally_fault(papers, at)))}
        lit={@lit}
        is_selectable={not papers.is_empty()}
        selection={@selection}
        on.select={@selection = value}
      />
    }
    view heading() {
      <p class="eyebrow">{exercise.program.title}</p>
      <h1>"What the class walked past"</h1>
      <p class="muted summary">
        if average_score(papers) is some(average) {
          "{papers.size} handed in, and caught {average} of {exercise.faults.size} on average. Click a line to read what they said about it."
        } else {
          "Nobody has handed in yet."
        }
      </p>
    }
    if @selection is some(span) {
      <Remarks span={span} papers={papers} on.close={@selection = none}/>
    }
    if not papers.is_empty() {
      <section class="stack">
        for tally in most_missed(papers, exercise.faults.size) key tally.position {
          <FaultCard
            program={exercise.program}
            fault={exercise.faults[tally.position]}
            tally={tally}
            lit={edit @lit}
          />
        }
        if not exercise.decoys.is_empty() { <h2>"Decoys"</h2> }
        for position, decoy in exercise.decoys key position {
          <DecoyCard position={position} decoy={decoy} papers={papers} lit={edit @lit}/>
        }
      </section>
    }
  </Workspace>
}

view FaultCard(program: Program, fault: Entry, tally: FaultTally, edit lit: List<Span>) {
  class_size = tally.found_by.size + tally.missed_by.size

  <LinkedCard class="fault-tally" spans={fault.places()} lit={edit @lit}>
    <div class="headline">
      <Tag label={fault_label(tally.position)} tone={tally_tone(tally)}/>
      <h3>{fault.title}</h3>
      <TonedText
        text="{tally.missed_by.size} of {class_size} walked past"
        tone={tally_tone(tally)}
      />
    </div>
    <div class="bar" aria-hidden="true">
      for student in tally.missed_by key student.identity { <span class="tone-missed"></span> }
      for student in tally.found_by key student.identity { <span></span> }
    </div>
    <Excerpt program={program} span={fault.span}/>
    if not fault.why.is_blank() { <p class="note">{fault.why}</p> }
    <EntryFacts entry={fault}/>
    <p class="entry-facts caught-by">"Caught by {list_names(tally.found_by)}."</p>
  </LinkedCard>
}

view DecoyCard(position: Size, decoy: Entry, papers: [Paper], edit lit: List<Span>) {
  fooled = fooled_by(papers, position).size

  <LinkedCard class="decoy-tally" spans={decoy.places()} lit={edit @lit}>
    <div class="headline">
      <Tag label={decoy_label(position)} tone={:decoy}/>
      <h3>{decoy.title}</h3>
      <TonedText text="Fooled {fooled} of {papers.size}" tone={:decoy}/>
    </div>
    if not decoy.why.is_blank() { <p class="note">{decoy.why}</p> }
    <EntryFacts entry={decoy}/>
  </LinkedCard>
}

view Remarks(span: Span, papers: [Paper], on.close) {
  live remarks = all_remarks(papers).filter(remark => remark.mark.span.overlaps(span))

  <LinePanel span={span}>
    <div class="headline">
      <h2>"What they said about {span.label()}"</h2>
      <button class="ghost small" on.click={on.close()}>"Close"</button>
    </div>
    if @remarks.is_empty() { <p class="muted">"Nobody marked this."</p> }
    <ul class="quotes">
      for at, remark in @remarks key at {
        <Quote remark={remark}>
          <TonedText text={verdict_label(remark.verdict)} tone={tone_of(remark.verdict)}/>
        </Quote>
      }
    </ul>
  </LinePanel>
}
