// How the key's faults and decoys are labelled and drawn.
import ../rules/key { Entry, Key }
import ./cards { LineLink }
import ./listing { Lane, Pin, Tint, Tone }

pub fn fault_label(position: Size) -> Text { "{position + 1}" }

pub fn decoy_label(position: Size) -> Text { "d{position + 1}" }

// The key's margin, with each fault in the tone that's given for its position.
pub fn key_lane(answers: Key, tone_at: fn(Size) -> Tone) -> Lane {
  var pins = List<Pin>()
  for at, fault in answers.faults { pins += pins_for(fault, fault_label(at), tone_at(at)) }
  for at, decoy in answers.decoys { pins += pins_for(decoy, decoy_label(at), :decoy) }
  Lane { title: "Key", pins }
}

pub fn fault_tints(answers: Key, tone_at: fn(Size) -> Tone) -> List<Tint> {
  List.filled_by(answers.faults.size, at => Tint {
    span: answers.faults[at].span,
    tone: tone_at(at),
  })
}

fn pins_for(entry: Entry, label: Str, tone: Tone) -> List<Pin> {
  [Pin { span: entry.span, label, tone }]
    + entry.also_at.map(span => Pin { span, label, tone, is_echo: true })
}

// Says where an entry can be marked, and as what.
pub view EntryFacts(entry: Entry) {
  <p class="entry-facts">
    "{entry.kinds.map(kind => kind.label).join(" / ")}, at "
    for at, place in entry.places() key at {
      if at > 0 { " or " }
      <LineLink span={place}/>
    }
  </p>
}
