// A clear button over each line of a listing. Lines are selected by dragging, by a click with Shift
// held, by the arrow keys, or on a touch screen by a tap on each end.
import ../rules/program { Program }
import ../rules/span { Line, Span }

pub view LinePicker(program: Program, selection: Span?, on.select: Span) {
  var started_at: Line = 1
  var cursor: Line = 1
  var is_dragging = false
  var is_touch = false

  // This is the end that stays put as the selection grows. The parent may have moved the selection
  // since it was started here.
  live anchor = selection.map(span => if span.last == @started_at { span.last } else { span.first })

  // The button may be let go anywhere, even in another window.
  task end_drag {
    run while @is_dragging

    await Window.wait_for(["pointerup", "pointercancel", "blur"])
    @is_dragging = false
  }

  fn pick(line: Line, extends: Bool) {
    @started_at = if extends { @anchor else line } else { line }
    @cursor = line
    on.select(Span.between(@started_at, line))
  }

  // A finger has to be free to scroll, so it selects only once its tap has become a click.
  fn press(line: Line, event: PointerEvent) {
    @is_touch = event.touch
    if event.touch or event.button != 0 { return }
    @is_dragging = true
    pick(line, event.shift)
  }

  fn click(line: Line, event: PointerEvent) {
    is_from_key = event.click_count == 0
    if is_from_key {
      pick(line, event.shift)
    } else if @is_touch {
      pick(line, selection?.size() == 1)
    }
  }

  fn step(from: Line, event: KeyEvent) {
    line = match event.key {
      "ArrowUp" => max(from - 1, 1)
      "ArrowDown" => min(from + 1, program.line_count())
      "Home" => 1
      "End" => program.line_count()
      else => return
    }

    event.prevent_default()
    pick(line, event.shift)
    Window.focus("pick-{line}")
  }

  <div class="picker" role="group" aria-label="Lines to select">
    for at, text in program.lines() key at {
      line = at + 1
      <button
        type="button"
        class="plain"
        id="pick-{line}"
        aria-label="Line {line}"
        aria-description={text}
        aria-pressed={selection?.has(line) else false}
        tabindex={if line == min(@cursor, program.line_count()) { 0 } else { -1 }}
        on.pointerdown={press(line, event)}
        on.pointerenter={if @is_dragging { pick(line, true) }}
        on.click={click(line, event)}
        on.keydown={step(line, event)}
      ></button>
    }
  </div>
}
