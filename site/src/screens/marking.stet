// A student's turn. Nothing here depends on where the faults are.
import icons { Icon }
import widgets/dialog
import widgets/toasts
import ../course
import ../files
import ../parts/briefing { Briefing }
import ../parts/cards { Tag }
import ../parts/clicks { RowButton }
import ../parts/leave_guard { LeaveGuard }
import ../parts/listing { Lane, Listing, Pin, Tint }
import ../parts/marks { describe, letter }
import ../parts/workspace { Workspace }
import ../rules/exercise { Exercise, Review, Step }
import ../rules/key { Mark }
import ../rules/name { Name }
import ../seat
import ./mark_form { Draft, MarkForm }

fn take_step(id: Int, student: Name, step: Step) -> ignorable Bool {
  course.change_or_say_why(id, :take_step(student, step))
}

fn confirm_hand_in(id: Int, review: Review) {
  is_sure = await dialog.confirm(
    "Hand in {review.marks.size.with_noun("mark", "marks")}?",
    detail: "You'll see the answers, so you can't change your marks afterward.",
    accept: "Hand in",
    decline: "Keep looking",
  )

  if is_sure { take_step(id, review.student, :hand_in) }
}

fn finish(id: Int, exercise: Exercise, review: Review) {
  if exercise.is_handout() {
    files.download_review(exercise, review.student)
  } else {
    await confirm_hand_in(id, review)
  }
}

pub view Marking(id: Int, exercise: Exercise, review: Review) {
  var draft = Draft {}
  var removed: Mark? = none
  live widest = exercise.key().widest
  live lines_left = exercise.lines_left(review)
  live pins = List.filled_by(review.marks.size, at => {
    Pin { span: review.marks[at].span, label: letter(at), tone: :mine }
  })

  // The focus goes back to the code, where the next mark begins.
  fn close_form() {
    if @draft.span is some(span) { Window.focus("pick-{span.last}") }
    @draft = Draft {}
  }

  fn save(mark: Mark) {
    step: Step = if @draft.original is some(from) { :rewrite(from, mark) } else { :add(mark) }
    if take_step(id, review.student, step) { close_form() }
  }

  fn remove_mark(mark: Mark) {
    if take_step(id, review.student, :remove(mark)) { @removed = mark }
  }

  // A task ends with its view, so the next student isn't offered this one's mark.
  task offer_undo {
    restart on @removed

    mark = @removed else return
    if await toasts.show_with_button("Removed your mark on {mark.span.label()}.", "Undo") {
      take_step(id, review.student, :add(mark))
    }

    @removed = none
  }

  <Workspace>
    view code() {
      <Listing
        program={exercise.program}
        lanes={[Lane { title: "You", pins: @pins }]}
        tints={review.marks.map(mark => Tint { span: mark.span, tone: :mine })}
        is_selectable={true}
        selection={@draft.span}
        on.select={@draft.span = value}
      />
    }
    view heading() { <Briefing exercise={exercise}/> }
    <p class="prompt until-selected">
      <Icon name={icons.mouse_pointer_click}/>
      "Click a line that looks wrong. Drag, or tap both ends, to take in up to {@widest}."
    </p>
    if @draft.span is some(span) {
      <MarkForm
        draft={edit @draft}
        span={span}
        widest={@widest}
        on.save={save(value)}
        on.cancel={close_form()}
      >
        <LinesLeft count={@lines_left} allowance={exercise.allowance()}/>
      </MarkForm>
    } else {
      <LinesLeft count={@lines_left} allowance={exercise.allowance()}/>
    }
    <section class="stack">
      <h2>"Your marks"</h2>
      if review.marks.is_empty() { <p class="muted">"You haven't marked anything yet."</p> }
      for at, mark in review.marks key at {
        <MarkCard
          label={letter(at)}
          mark={mark}
          widest={@widest}
          is_locked={@draft.is_begun()}
          on.edit={@draft = Draft.of(mark)}
          on.remove={remove_mark(mark)}
        />
      }
    </section>
    <footer class="row">
      <button
        class="primary"
        disabled={@draft.is_begun() or @lines_left < 0}
        on.click={await finish(id, exercise, review)}
      >
        if exercise.is_handout() { "Download my review" } else { "Hand in my review" }
      </button>
      <button class="ghost" disabled={@draft.is_begun()} on.click={seat.leave()}>
        "Finish later"
      </button>
      if @draft.is_begun() {
        <small class="muted">"Finish or cancel this mark first."</small>
      } else if @lines_left < 0 {
        <small class="muted">"Narrow or remove a mark first."</small>
      }
    </footer>
    if exercise.is_handout() {
      <small class="muted">
        "Send the file to your instructor, who will score it. You can go on editing, and download it again."
      </small>
    }
    <LeaveGuard is_on={@draft.is_begun()}/>
  </Workspace>
}

view LinesLeft(count: Int, allowance: Int) {
  lines = count.abs().with_noun("line", "lines")

  <p class="allowance" class.muted={count >= 0} class.danger={count < 0} role="status">
    if count < 0 {
      "You're {lines} over your allowance of {allowance}."
    } else {
      "You have {lines} left, of {allowance}."
    }
  </p>
}

view MarkCard(label: Str, mark: Mark, widest: Int, is_locked: Bool, on.edit, on.remove) {
  <article class="sheet mark">
    <div class="headline">
      <Tag label={label} tone={:mine}/>
      <h3>{describe(mark)}</h3>
      <button
        class="ghost icon small"
        aria-label="Edit mark {label}"
        disabled={is_locked}
        on.click={on.edit()}
      >
        <Icon name={icons.pencil}/>
      </button>
      <RowButton
        class="ghost icon small"
        aria-label="Remove mark {label}"
        disabled={is_locked}
        on.press={on.remove()}
      >
        <Icon name={icons.x}/>
      </RowButton>
    </div>
    <p class="note">{mark.note}</p>
    if mark.is_wider_than(widest) { <p class="warning">"This is too wide to earn anything."</p> }
  </article>
}
