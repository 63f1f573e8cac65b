// The frame of the two screens on which the instructor writes the key. While there's a draft, its
// form is open, and the lines that she selects become its places.
import icons { Icon }
import ../parts/listing { Lane, Listing, Tint }
import ../parts/workspace { Workspace }
import ../rules/entry_draft { EntryDraft }
import ../rules/exercise { Exercise }
import ../rules/span { Span }
import ./entry_form { EntryForm }

pub view KeyWorkspace(
  id: Int,
  exercise: Exercise,
  lanes: [Lane],
  tints: [Tint],
  lit: [Span],
  edit draft: EntryDraft?,
  selecting_begins_draft: Bool = false,
  title: view(),
  children: view(),
) {
  fn select(span: Span) {
    if edit @draft is some(begun) {
      begun.select(span)
    } else {
      @draft = EntryDraft { places: [span] }
    }
  }

  <Workspace>
    view code() {
      <Listing
        program={exercise.program}
        lanes={lanes}
        tints={tints}
        lit={@draft?.places else lit}
        is_selectable={selecting_begins_draft or @draft is not none}
        selection={@draft?.active_place()}
        on.select={select(value)}
      />
    }
    view heading() { title() }
    if selecting_begins_draft {
      <p class="prompt until-selected">
        <Icon name={icons.mouse_pointer_click}/>"Select lines to mark a fault or a decoy."
      </p>
    }
    if @draft is some(begun) {
      <EntryForm id={id} exercise={exercise} draft={edit begun} on.close={@draft = none}/>
    }
    children()
  </Workspace>
}
