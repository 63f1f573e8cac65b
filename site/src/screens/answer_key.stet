// Where the instructor marks her faults and decoys.
import icons { Icon }
import widgets/dialog
import ../address
import ../course
import ../parts/cards { LinkedCard, Tag }
import ../parts/entries { EntryFacts, decoy_label, fault_label, fault_tints, key_lane }
import ../rules/entry_draft { EntryDraft }
import ../rules/exercise { Exercise, Role }
import ../rules/key { Entry }
import ../rules/span { Span }
import ./key_workspace { KeyWorkspace }

fn delete_entry(id: Int, role: Role, entry: Entry) {
  is_sure = await dialog.confirm(
    "Delete “{entry.title}”?",
    detail: "Any marks on it will be graded again, and may go back to the queue.",
    accept: "Delete",
    is_destructive: true,
  )

  if is_sure { course.change_or_say_why(id, :remove_entry(role, entry)) }
}

pub view AnswerKey(id: Int, exercise: Exercise) {
  var draft: EntryDraft? = none
  var lit: List<Span> = []

  <KeyWorkspace
    id={id}
    exercise={exercise}
    lanes={[key_lane(exercise.key(), _ => :missed)]}
    tints={fault_tints(exercise.key(), _ => :missed)}
    lit={@lit}
    draft={edit @draft}
    selecting_begins_draft={true}
  >
    view title() {
      <p class="eyebrow">{exercise.program.title}</p>
      <div class="row">
        <h1>"Answer key"</h1>
        <a class="button ghost small end" href={address.of_setup(id)}>
          <Icon name={icons.file_code}/>"Edit the program"
        </a>
      </div>
      <p class="muted">
        "A mark is credited if it touches one of a fault's places, names one of its types, and covers at most {exercise.key().widest.with_noun("line", "lines")}."
      </p>
      <p class="muted">
        "Each review has an allowance of {exercise.allowance().with_noun("line", "lines")}: half the program, rounded up, or three for each fault if that's more. A mark spends every line that it covers, unless it's too wide."
      </p>
    }
    for role in Role.all {
      entries = if role == :fault { exercise.faults } else { exercise.decoys }
      <section class="stack" data-role={role.name}>
        <h2>
          if role == :fault { "Faults" } else { "Decoys" }
        </h2>
        if entries.is_empty() { <p class="muted">"There are none yet."</p> }
        for position, entry in entries key position {
          <EntryCard
            role={role}
            position={position}
            entry={entry}
            is_locked={@draft?.is_begun() == true}
            lit={edit @lit}
            on.edit={
              @draft = EntryDraft.of(role, entry, original: copy entry)
              Window.focus("entry-title")
            }
            on.delete={await delete_entry(id, role, entry)}
          />
        }
      </section>
    }
  </KeyWorkspace>
}

view EntryCard(
  role: Role,
  position: Size,
  entry: Entry,
  is_locked: Bool,
  edit lit: List<Span>,
  on.edit,
  on.delete,
) {
  label = if role == :fault { fault_label(position) } else { decoy_label(position) }

  <LinkedCard spans={entry.places()} lit={edit @lit}>
    <div class="headline">
      <Tag label={label} tone={if role == :fault { :missed } else { :decoy }}/>
      <h3>{entry.title}</h3>
      <button
        class="ghost icon small"
        aria-label="Edit {role.name} {label}"
        disabled={is_locked}
        on.click={on.edit()}
      >
        <Icon name={icons.pencil}/>
      </button>
      <button
        class="ghost icon small"
        aria-label="Delete {role.name} {label}"
        disabled={is_locked}
        on.click={on.delete()}
      >
        <Icon name={icons.trash}/>
      </button>
    </div>
    <EntryFacts entry={entry}/>
    if not entry.why.is_blank() { <p class="note">{entry.why}</p> }
  </LinkedCard>
}
