// The cards beside a listing, and the small pieces that go on them.
import extra/code_view
import ../rules/program { Program }
import ../rules/span { Span }
import ./listing { Tone }

// It matches a pin in the listing's margin.
pub view Tag(label: Str, tone: Tone) {
  <span class="tag tone-{tone.name}">{label}</span>
}

pub view TonedText(text: Str, tone: Tone) {
  <span class="outcome tone-{tone.name}">{text}</span>
}

// A card that lights up its lines in the listing while it has the pointer or the focus.
pub view LinkedCard(spans: [Span], edit lit: List<Span>, children: view(), ...article) {
  <article
    class="sheet"
    on.pointerenter={@lit = spans}
    on.pointerleave={@lit = []}
    on.focusin={@lit = spans}
    on.focusout={@lit = []}
    ...
  >
    children()
  </article>
}

pub view LineLink(span: Span) {
  <button type="button" class="link" on.click={Window.scroll_into_view("line-{span.first}")}>
    {span.label()}
  </button>
}

// On a narrow window the listing is out of sight, so a card repeats the lines that it's about.
pub view Excerpt(program: Program, span: Span) {
  <div class="excerpt">
    <code_view.Lines
      text={program.excerpt(span)}
      title={program.file_name}
      first_number={u32(span.first)}
      wrap={true}
    />
  </div>
}
