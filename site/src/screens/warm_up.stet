// A one-fault puzzle for the first screen, which shows what the page is about in a single click.
import ../parts/beetle { Beetle }
import ../parts/listing { Listing, Tint }
import ../rules/program { Program }
import ../rules/span { Span }

const source: Text = """
  def median(numbers):
      ordered = sorted(numbers)
      middle = len(ordered) // 2
      if len(ordered) % 2:
          return ordered[middle]
      pair = ordered[middle:middle + 2]
      return sum(pair) / 2
  """

const puzzle = Program { title: "Warm-up", file_name: "median.py", source }
const faulty_line = 6
const decoy_line = 4

type GuessResult = untried | caught | fooled | wrong

fn result_of(guess: Span?) -> GuessResult {
  span = guess else return :untried
  if span.has(faulty_line) { return :caught }
  if span.has(decoy_line) { :fooled } else { :wrong }
}

table reply(outcome: GuessResult) -> Str {
  :untried => "Warm up: one of these lines is wrong. Click it."
  :caught  => "Caught! The pair starts one too late, so the median of 1, 2, 3, 4 comes out as 3.5."
  :fooled  => "That's a decoy. A remainder of 1 counts as true, so the test is for an odd length."
  :wrong   => "That line is fine. Try working out the median of 1, 2, 3, 4."
}

// The listing isn't given a selection to extend, so each click or tap is a guess at one line.
pub view WarmUp() {
  var guess: Span? = none
  live outcome = result_of(@guess)

  <div class="warm-up" data-outcome={@outcome.name}>
    <Listing
      program={puzzle}
      tints={
        if @outcome == :caught { [Tint { span: Span.at(faulty_line), tone: :found }] } else { [] }
      }
      is_selectable={true}
      lit={if @guess is some(guess) and @outcome != :caught { [guess] } else { [] }}
      on.select={@guess = value}
    />
    <p role="status"><Beetle is_caught={@outcome == :caught}/><span>{reply(@outcome)}</span></p>
  </div>
}
