// The small pieces from which marks and the key's entries are drawn.
import avatar { Avatar }
import extra/code_view
import ../rules/grading { Verdict }
import ../rules/key { Entry, Key, Mark }
import ../rules/name { Name }
import ../rules/program { Program }
import ../rules/span { Span }
import ../rules/tally { Remark }
import ./listing { Lane, Pin, Tint, Tone }

// Marks go by letters and faults by numbers, so that the two are never confused.
pub fn letter(position: Size) -> Text {
  letters = "ABCDEFGHIJKLMNOPQRSTUVWXYZ"
  round = position / letters.size
  first = Char(letters[position % letters.size])
  if round == 0 { "{first}" } else { "{first}{round + 1}" }
}

expect [0, 25, 26].map(at => letter(at)) == ["A", "Z", "A2"]

// It matches a pin in the listing's margin.
pub view Tag(label: Str, tone: Tone) {
  <span class="tag tone-{tone.name}">{label}</span>
}

pub fn describe(mark: Mark) -> Text { "{mark.kind.label}, {mark.span.label()}" }

pub fn fault_label(position: Size) -> Text { "{position + 1}" }

pub fn decoy_label(position: Size) -> Text { "d{position + 1}" }

// The key's margin, with each fault in the tone that's given for its position.
pub fn key_lane(answers: Key, tone_at: fn(Size) -> Tone) -> Lane {
  var pins = List<Pin>()
  for at, fault in answers.faults { pins += pins_for(fault, fault_label(at), tone_at(at)) }
  for at, decoy in answers.decoys { pins += pins_for(decoy, decoy_label(at), :decoy) }
  Lane { title: "Key", pins }
}

pub fn fault_tints(answers: Key, tone_at: fn(Size) -> Tone) -> List<Tint> {
  List.filled_by(answers.faults.size, at => Tint {
    span: answers.faults[at].span,
    tone: tone_at(at),
  })
}

fn pins_for(entry: Entry, label: Str, tone: Tone) -> List<Pin> {
  [Pin { span: entry.span, label, tone }]
    + entry.also_at.map(span => Pin { span, label, tone, is_echo: true })
}

pub fn tone_of(verdict: Verdict) -> Tone {
  match verdict {
    :found(_) => :found
    :decoy(_) => :decoy
    :unexpected => :waiting
    :repeat(_) | :too_wide | :not_counted | :dismissed => :quiet
  }
}

pub fn verdict_label(verdict: Verdict) -> Text {
  match verdict {
    :found(fault) => "Caught fault {fault_label(fault)}"
    :repeat(fault) => "Fault {fault_label(fault)} again"
    :decoy(_) => "A decoy"
    :too_wide => "Too wide"
    :not_counted => "Not counted"
    :dismissed => "Dismissed"
    :unexpected => "Waiting"
  }
}

pub view Outcome(text: Str, tone: Tone) {
  <span class="outcome tone-{tone.name}">{text}</span>
}

// A card that lights up its lines in the listing while it has the pointer or the focus.
pub view LinkedCard(spans: [Span], edit lit: List<Span>, children: view(), ...article) {
  <article
    class="sheet"
    on.pointerenter={@lit = spans}
    on.pointerleave={@lit = []}
    on.focusin={@lit = spans}
    on.focusout={@lit = []}
    ...
  >
    children()
  </article>
}

pub view LineLink(span: Span) {
  <button type="button" class="link" on.click={Window.scroll_into_view("line-{span.first}")}>
    {span.label()}
  </button>
}

// On a narrow window the listing is out of sight, so a card repeats the lines that it's about.
pub view Excerpt(program: Program, span: Span) {
  <div class="excerpt">
    <code_view.Lines
      text={program.excerpt(span)}
      title={program.file_name}
      first_number={u32(span.first)}
      wrap={true}
    />
  </div>
}

// Says where an entry can be marked, and as what.
pub view EntryFacts(entry: Entry) {
  <p class="entry-facts">
    "{entry.kinds.map(kind => kind.label).join(" / ")}, at "
    for at, place in entry.places() key at {
      if at > 0 { " or " }
      <LineLink span={place}/>
    }
  </p>
}

// What a student said about a mark. The children go at the end of its first line.
pub view Quote(remark: Remark, children: view()) {
  <li class="quote">
    <Avatar name={remark.student.text}/>
    <div>
      <p><strong>{remark.student.text}</strong> " " <small>{describe(remark.mark)}</small></p>
      <p class="note">{remark.mark.note}</p>
    </div>
    children()
  </li>
}

// As in "Ana, Ben and Cy".
pub fn list_names(names: [Name]) -> Text { in_words(names.map(name => name.text)) else "nobody" }

// Gives "a, b and c", or none for an empty list.
pub fn in_words(items: [Text]) -> Text? {
  last = try items.last()
  if items.size == 1 { last } else { "{items[..items.size - 1].join(", ")} and {last}" }
}
