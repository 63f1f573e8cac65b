// The form in which the instructor writes a fault or a decoy.
import icons { Icon }
import widgets/toasts
import ../course
import ../parts/clicks { RowButton }
import ../parts/leave_guard { LeaveGuard }
import ../parts/line_panel { LinePanel }
import ../rules/entry_draft { Effect, EntryDraft }
import ../rules/exercise { Exercise, Role }
import ../rules/key { Kind }
import ../wording { list_names }

// Returns false if the draft isn't complete, or is refused.
fn save(id: Int, exercise: Exercise, draft: EntryDraft) -> Bool {
  entry = draft.entry() else return false
  credited = draft.effect_on(exercise)?.gainers else []
  if not course.change_or_say_why(id, :save_entry(draft, entry)) { return false }
  if not credited.is_empty() {
    toasts.show("Credited {list_names(credited)}.", kind: :success)
  }

  true
}

pub view EntryForm(id: Int, exercise: Exercise, edit draft: EntryDraft, on.close) {
  var was_tried = false

  fn submit() {
    @was_tried = true
    if save(id, exercise, @draft) { on.close() }
  }

  <LinePanel span={@draft.active_place()}>
    <form aria-label="Fault or decoy" on.submit={submit()}>
      <div class="headline">
        <h2>
          if @draft.original is none { "New {@draft.role.name}" } else { "Edit {@draft.role.name}" }
        </h2>
        if @draft.original is none { <RoleSwitch role={edit @draft.role}/> }
      </div>
      <input
        id="entry-title"
        aria-label="Title"
        placeholder="A short title"
        autocomplete="off"
        value={edit @draft.title}
      />
      <Places draft={edit @draft}/>
      <small class="muted">
        if @draft.role == :fault {
          "Every type that it could fairly be called"
        } else {
          "Every type that it looks like"
        }
      </small>
      <fieldset class="kinds" aria-label="Fault types">
        for kind in Kind.all {
          <label>
            <input
              type="checkbox"
              checked={@draft.kinds.has(kind)}
              on.change={@draft.set_kind(kind, checked)}
            />
            {kind.label}
          </label>
        }
      </fieldset>
      <textarea
        aria-label="Explanation"
        placeholder={
          if @draft.role == :fault { "What goes wrong?" } else { "Why is it really fine?" }
        }
        rows="2"
        value={edit @draft.why}
      ></textarea>
      if @draft.effect_on(exercise) is some(effect) { <Preview effect={effect}/> }
      if @was_tried and @draft.entry() is none {
        <p class="danger" role="alert">
          if @draft.title.is_blank() { "Give it a title." } else { "Choose at least one type." }
        </p>
      }
      <div class="row">
        <button class="primary">"Save {@draft.role.name}"</button>
        <button type="button" class="ghost" on.click={on.close()}>"Cancel"</button>
      </div>
    </form>
  </LinePanel>
  <LeaveGuard is_on={@draft.is_begun()}/>
}

view RoleSwitch(edit role: Role) {
  <div class="segmented">
    <button type="button" aria-pressed={@role == :fault} on.click={@role = :fault}>"Fault"</button>
    <button type="button" aria-pressed={@role == :decoy} on.click={@role = :decoy}>"Decoy"</button>
  </div>
}

view Places(edit draft: EntryDraft) {
  <small class="muted">"Every place where it could fairly be noticed"</small>
  <div class="places">
    for at, place in @draft.places key at {
      <span class="place" class.active={at == @draft.active}>
        <button
          type="button"
          class="plain"
          aria-pressed={at == @draft.active}
          on.click={@draft.active = at}
        >
          {place.label()}
        </button>
        if @draft.places.size > 1 {
          <RowButton
            class="plain"
            aria-label="Remove {place.label()}"
            on.press={@draft.remove_place(at)}
          >
            <Icon name={icons.x}/>
          </RowButton>
        }
      </span>
    }
    if @draft.active < @draft.places.size {
      <button type="button" class="ghost small" on.click={@draft.active = @draft.places.size}>
        <Icon name={icons.plus}/>
        "Add a place"
      </button>
    } else {
      <span class="place active" role="status">"Select it in the code…"</span>
    }
  </div>
}

view Preview(effect: Effect) {
  if not effect.gainers.is_empty() {
    <p class="effect success">"This credits {list_names(effect.gainers)}."</p>
  }
  if not effect.overruled.is_empty() {
    <p class="effect warning">
      "A new fault credits everyone who marked it, so {list_names(effect.overruled)} will earn it with a mark that you aren't counting. You can rule on that mark again afterward."
    </p>
  }
  if not effect.losers.is_empty() {
    <p class="effect danger">"This takes a point from {list_names(effect.losers)}."</p>
  }
  if not effect.moved.is_empty() {
    <p class="effect warning">
      "This changes which faults {list_names(effect.moved)} caught, but not how many."
    </p>
  }
  if not effect.spent.is_empty() {
    <p class="effect muted">
      "{list_names(effect.spent)} marked it too, but with a mark that already earns another fault."
    </p>
  }
}
