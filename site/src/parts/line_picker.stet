// A clear button over each line of a listing. Lines are selected by dragging, by a click with Shift
// held, by the arrow keys, or on a touch screen by a tap on each end.
import ../rules/program { Program }
import ../rules/span { Line, Span }
import ./clicks { is_second_press }

// A hand can slip by this many pixels during a click.
const slip = 4.0

pub view LinePicker(program: Program, selection: Span?, on.select: Span) {
  var started_at: Line = 1
  var cursor: Line = 1
  var held_at: (F64, F64)? = none  // Where in the window the button went down, while it's held.
  var is_dragging = false
  var is_touch = false

  // This is the end that stays put as the selection grows. The parent may have moved the selection
  // since it was started here.
  live anchor = selection.map(span => if span.last == @started_at { span.last } else { span.first })

  // The button may be let go anywhere, even in another window.
  task end_drag {
    run while @held_at is not none

    await Window.wait_for(["pointerup", "pointercancel", "blur"])
    @held_at = none
  }

  fn pick(line: Line, extends: Bool) {
    @started_at = if extends { @anchor else line } else { line }
    @cursor = line
    on.select(Span.between(@started_at, line))
  }

  // A finger has to be free to scroll, so it selects only once its tap has become a click.
  fn hold(event: PointerEvent) {
    @is_touch = event.touch
    @is_dragging = false
    if not event.touch and event.button == 0 { @held_at = (event.client_x, event.client_y) }
  }

  // This hears mousedown, since pointerdown doesn't count a double click's presses.
  fn press(line: Line, event: PointerEvent) {
    if @is_touch or event.button != 0 { return }
    if is_second_press(event) and selection?.has(line) != true {
      @held_at = none
    } else {
      pick(line, event.shift)
    }
  }

  // A line can also come under a mouse that hasn't moved, when the page shifts.
  fn pass_over(line: Line, event: PointerEvent) {
    (x, y) = @held_at else return
    if max((event.client_x - x).abs(), (event.client_y - y).abs()) > slip { @is_dragging = true }
    if @is_dragging and line != @cursor { pick(line, true) }
  }

  fn click(line: Line, event: PointerEvent) {
    is_from_key = event.click_count == 0
    if is_from_key {
      pick(line, event.shift)
    } else if @is_touch {
      pick(line, selection?.size() == 1)
    }
  }

  fn step(from: Line, event: KeyEvent) {
    line = match event.key {
      "ArrowUp" => max(from - 1, 1)
      "ArrowDown" => min(from + 1, program.line_count())
      "Home" => 1
      "End" => program.line_count()
      else => return
    }

    event.prevent_default()
    pick(line, event.shift)
    Window.focus("pick-{line}")
  }

  <div
    class="picker"
    class.held={@held_at is not none}
    class.dragging={@is_dragging}
    role="group"
    aria-label="Lines to select"
    on.pointerdown={hold(event)}
    on.wheel={@is_dragging = true}
  >
    for at, text in program.lines() key at {
      line = at + 1
      <button
        type="button"
        class="plain"
        id="pick-{line}"
        aria-label="Line {line}"
        aria-description={text}
        aria-pressed={selection?.has(line) else false}
        tabindex={if line == min(@cursor, program.line_count()) { 0 } else { -1 }}
        on.mousedown={press(line, event)}
        on.pointerenter={pass_over(line, event)}
        on.pointermove={pass_over(line, event)}
        on.click={click(line, event)}
        on.keydown={step(line, event)}
      ></button>
    }
  </div>
}
