// One finding in the queue, with the three things that the instructor can make of it.
import icons { Icon }
import widgets/menus
import ../parts/cards { Excerpt, LineLink, LinkedCard, TonedText }
import ../parts/entries { decoy_label, fault_label }
import ../parts/marks { Quote }
import ../rules/entry_draft { EntryDraft }
import ../rules/findings { Finding }
import ../rules/key { Key }
import ../rules/program { Program }
import ../rules/span { Span }
import ../rules/tally { Remark }

pub view FindingCard(
  program: Program,
  finding: Finding,
  answers: Key,
  is_locked: Bool,
  edit lit: List<Span>,
  on.draft: EntryDraft,
  on.dismiss: List<Remark>,
) {
  <LinkedCard class="finding" data-line={finding.span.first} spans={[finding.span]} lit={edit @lit}>
    <div class="headline">
      <h3>"At " <LineLink span={finding.span}/></h3>
      <TonedText text={finding.remarks.size.with_noun("mark", "marks")} tone={:waiting}/>
    </div>
    <Excerpt program={program} span={finding.span}/>
    <ul class="quotes">
      for at, remark in finding.remarks key at {
        <Quote remark={remark}>
          if finding.remarks.size > 1 {
            <button
              class="ghost icon small"
              aria-label="Dismiss only {remark.student.text}'s mark"
              data-tip="Dismiss only this mark"
              disabled={is_locked}
              on.click={on.dismiss([remark])}
            >
              <Icon name={icons.x}/>
            </button>
          }
        </Quote>
      }
    </ul>
    for at, fault in answers.faults key at {
      if not fault.touches(finding.span) { continue }
      <p class="nearby">
        "Fault {fault_label(at)} is here too: {fault.title}. "
        <button
          class="link"
          disabled={is_locked}
          on.click={on.draft(finding.as_known(:fault, fault))}
        >
          "Count as fault {fault_label(at)}"
        </button>
      </p>
    }
    <div class="row verdicts">
      <button disabled={is_locked} on.click={on.draft(finding.as_new_fault())}>
        <Icon name={icons.check}/>
        "Accept as a new fault"
      </button>
      if not answers.faults.is_empty() or not answers.decoys.is_empty() {
        <SameAs
          finding={finding}
          answers={answers}
          is_locked={is_locked}
          on.draft={on.draft(value)}
        />
      }
      <button class="ghost" disabled={is_locked} on.click={on.dismiss(finding.remarks)}>
        "Dismiss"
      </button>
    </div>
  </LinkedCard>
}

view SameAs(finding: Finding, answers: Key, is_locked: Bool, on.draft: EntryDraft) {
  <menus.Menu class="ghost" disabled={is_locked}>
    view label() { "Same as" <Icon name={icons.chevron_down}/> }
    for at, fault in answers.faults key at {
      <menus.MenuItem on.click={on.draft(finding.as_known(:fault, fault))}>
        "Fault {fault_label(at)}: {fault.title}"
      </menus.MenuItem>
    }
    for at, decoy in answers.decoys key at {
      <menus.MenuItem on.click={on.draft(finding.as_known(:decoy, decoy))}>
        "Decoy {decoy_label(at)}: {decoy.title}"
      </menus.MenuItem>
    }
  </menus.Menu>
}
