// The form in which a student names a fault and explains it.
import ../parts/line_panel { LinePanel }
import ../rules/key { Kind, Mark, Words }
import ../rules/span { Span }

// `original` is the mark that's being rewritten, if this isn't a new one.
pub data Draft { span: Span? = none, kind: Kind? = none, note: Text = "", original: Mark? = none }

pub fn Draft.of(mark: Mark) -> Draft {
  Draft { span: mark.span, kind: mark.kind, note: mark.note, original: mark }
}

pub fn Draft.is_begun(self) -> Bool { @kind is not none or not @note.is_blank() }

pub view MarkForm(
  edit draft: Draft,
  span: Span,
  widest: Int,
  on.save: Mark,
  on.cancel,
  children: view(),
) {
  var was_tried = false

  fn submit() {
    @was_tried = true
    kind = @draft.kind else return
    note = Words.of(@draft.note.trim()) else return
    on.save(Mark { span, kind, note })
  }

  <LinePanel span={span}>
    <form aria-label="Your mark" on.submit={submit()}>
      <h2>"What's wrong with {span.label()}?"</h2>
      children()
      if span.size() > widest {
        <p class="alert warning" role="status">
          "That's {span.size()} lines. A mark on more than {widest} earns nothing."
        </p>
      }
      <fieldset class="kinds" aria-label="Fault type">
        for kind in Kind.all {
          <label>
            <input
              type="radio"
              name="kind"
              checked={@draft.kind == kind}
              on.change={@draft.kind = kind}
            />
            {kind.label}
          </label>
        }
      </fieldset>
      <small class="muted">{@draft.kind?.hint else "Which type of fault is it?"}</small>
      <textarea
        aria-label="Explanation"
        placeholder="Explain what goes wrong, and when."
        rows="2"
        value={edit @draft.note}
      ></textarea>
      if @was_tried and what_is_missing(@draft) is some(problem) {
        <p class="danger" role="alert">{problem}</p>
      }
      <div class="row">
        <button class="primary">
          if @draft.original is none { "Add mark" } else { "Save mark" }
        </button>
        <button type="button" class="ghost" on.click={on.cancel()}>"Cancel"</button>
      </div>
    </form>
  </LinePanel>
}

fn what_is_missing(draft: Draft) -> Text? {
  if draft.kind is none { return "Choose a fault type." }
  if draft.note.is_blank() { return "Explain what goes wrong." }
  none
}
