// The small pieces from which marks and the key's entries are drawn.
import ../rules/key { Mark }
import ./listing { Tone }

// Marks go by letters and faults by numbers, so that the two are never confused.
pub fn letter(position: Size) -> Text {
  letters = "ABCDEFGHIJKLMNOPQRSTUVWXYZ"
  round = position / letters.size
  first = Char(letters[position % letters.size])
  if round == 0 { "{first}" } else { "{first}{round + 1}" }
}

expect [0, 25, 26].map(at => letter(at)) == ["A", "Z", "A2"]

// It matches a pin in the listing's margin.
pub view Tag(label: Str, tone: Tone) {
  <span class="tag tone-{tone.name}">{label}</span>
}

pub fn describe(mark: Mark) -> Text { "{mark.kind.label}, {mark.span.label()}" }
