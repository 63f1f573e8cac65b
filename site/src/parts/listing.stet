// A program with its margins. extra/code_view colors the code, and rows of the same height lie over
// it, to tint the lines and to select them.
import extra/code_view
import ../rules/program { Program }
import ../rules/span { Span }
import ./line_picker { LinePicker }

// The style sheet has a color for each tone.
pub type Tone = mine | found | missed | decoy | waiting | quiet

// A pin is a label in the margin, as tall as its lines. An echo is drawn as an outline.
pub data Pin { span: Span, label: Text, tone: Tone, is_echo: Bool = false }
pub data Lane { title: Text, pins: List<Pin> }
pub data Tint { span: Span, tone: Tone }

// How many students, out of `class_size`, marked each line.
pub data Heat { counts: List<Size>, class_size: Size }

pub view Listing(
  program: Program,
  lanes: [Lane] = [],
  heat: Heat? = none,
  tints: [Tint] = [],
  lit: [Span] = [],
  is_selectable: Bool = false,
  selection: Span? = none,
  on.select: Span,
) {
  <section class="listing" aria-label="The program" style.--lines={program.line_count()}>
    <div class="lanes" aria-hidden="true">
      for lane in lanes key lane.title { <Margin lane={lane}/> }
      if heat is some(counted) and counted.class_size > 0 { <HeatMargin heat={counted}/> }
    </div>
    <div class="program">
      <header>
        <strong>{program.file_name}</strong>
        <span>{program.line_count().with_noun("line", "lines")}</span>
      </header>
      <div class="code">
        <div class="tints">
          for line in 1..=program.line_count() {
            covering = tints.first_where(tint => tint.span.has(line))
            <div
              id="line-{line}"
              class={if covering is some(tint) { "tint tone-{tint.tone.name}" }}
              class.lit={lit.any(span => span.has(line)) or selection?.has(line) == true}
            ></div>
          }
        </div>
        <code_view.Lines text={program.source} title={program.file_name}/>
        if is_selectable {
          <LinePicker program={program} selection={selection} on.select={on.select(value)}/>
        }
      </div>
    </div>
  </section>
}

// Pins that overlap are put side by side by the grid.
view Margin(lane: Lane) {
  <div class="lane" data-lane={lane.title}>
    <header>{lane.title}</header>
    <div class="pins">
      for at, pin in lane.pins key at {
        <span
          class="pin tone-{pin.tone.name}"
          class.echo={pin.is_echo}
          style.grid-row="{pin.span.first} / span {pin.span.size()}"
        >
          {pin.label}
        </span>
      }
    </div>
  </div>
}

view HeatMargin(heat: Heat) {
  <div class="lane" data-lane="Class">
    <header>"Class"</header>
    <div class="heat">
      for at, count in heat.counts key at {
        <div style.--share="{count * 100 / heat.class_size}%">
          if count > 0 { "{count}" }
        </div>
      }
    </div>
  </div>
}
