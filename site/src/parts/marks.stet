// How a student's mark, and what came of it, are worded and drawn.
import avatar { Avatar }
import ../rules/grading { Verdict }
import ../rules/key { Mark }
import ../rules/tally { Remark }
import ./entries { fault_label }
import ./listing { Tone }

// Marks go by letters and faults by numbers, so that the two are never confused.
pub fn letter(position: Size) -> Text {
  letters = "ABCDEFGHIJKLMNOPQRSTUVWXYZ"
  round = position / letters.size
  first = Char(letters[position % letters.size])
  if round == 0 { "{first}" } else { "{first}{round + 1}" }
}

expect [0, 25, 26].map(at => letter(at)) == ["A", "Z", "A2"]

pub fn describe(mark: Mark) -> Text { "{mark.kind.label}, {mark.span.label()}" }

pub fn tone_of(verdict: Verdict) -> Tone {
  match verdict {
    :found(_) => :found
    :decoy(_) => :decoy
    :unexpected => :waiting
    :repeat(_) | :too_wide | :not_counted | :dismissed => :quiet
  }
}

pub fn verdict_label(verdict: Verdict) -> Text {
  match verdict {
    :found(fault) => "Caught fault {fault_label(fault)}"
    :repeat(fault) => "Fault {fault_label(fault)} again"
    :decoy(_) => "A decoy"
    :too_wide => "Too wide"
    :not_counted => "Not counted"
    :dismissed => "Dismissed"
    :unexpected => "Waiting"
  }
}

// What a student said about a mark. The children go at the end of its first line.
pub view Quote(remark: Remark, children: view()) {
  <li class="quote">
    <Avatar name={remark.student.text}/>
    <div>
      <p><strong>{remark.student.text}</strong> " " <small>{describe(remark.mark)}</small></p>
      <p class="note">{remark.mark.note}</p>
    </div>
    children()
  </li>
}
