// The frame of an exercise's screens. On a wide window the code is beside a column of notes, and
// each scrolls by itself. On a narrow one the code comes between the heading and the notes.
import extra/panes/divider { Divider }

const least_width = 360
const most_width = 800

// The width is kept here so that it stays the same from one screen to the next.
var notes_width = 520

pub view Workspace(code: view(), heading: view(), children: view()) {
  var width_at_grab = 0

  // Handing in changes the screen but not the address, so a phone would stay scrolled to the end.
  task start_at_top { Window.scroll_into_view("heading") }

  <main class="workspace" style.--notes-width="{@notes_width}px">
    <div class="source">code()</div>
    <Divider
      class="divider"
      label="Width of the notes"
      size={@notes_width}
      least={least_width}
      most={most_width}
      on.grab={@width_at_grab = @notes_width}
      on.move={@notes_width = (@width_at_grab - value).clamp(least_width, most_width)}
    />
    <div class="notes" tabindex="-1">
      <header id="heading">heading()</header>
      children()
    </div>
  </main>
}
