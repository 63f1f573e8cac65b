// Follows a program's lines through an edit, so that the key stays on the code that it's about.
import diff
import ./span { Line, Span }

// `before` and `after` are the lines without their indentation. The pairs are each line's old and
// new number, in order.
pub type LineMoves {
  before: List<Text>,
  after: List<Text>,
  kept: List<(Int, Int)>,
  rewritten: List<(Int, Int)>,
}

pub fn line_moves(old_lines: [Text], new_lines: [Text]) -> LineMoves {
  (before, after) = (unindented(old_lines), unindented(new_lines))

  // Indentation helps to tell similar lines apart, unless it's what has changed.
  (exact, loose) = (kept_lines(old_lines, new_lines), kept_lines(before, after))
  kept = if loose.size > exact.size { loose } else { exact }
  LineMoves { rewritten: rewritten_lines(before, after, kept), before, after, kept }
}

fn unindented(lines: [Text]) -> List<Text> { lines.map(line => "{line.trim()}") }

fn kept_lines(before: [Text], after: [Text]) -> List<(Int, Int)> {
  var kept = List<(Int, Int)>()
  for change in diff.items(before, after) {
    if change is :same(from, to) { kept.push((from + 1, to + 1)) }
  }

  kept
}

// Between two lines that were kept, the old lines are paired with the new ones most like them.
fn rewritten_lines(before: [Text], after: [Text], kept: [(Int, Int)]) -> List<(Int, Int)> {
  var pairs = List<(Int, Int)>(), above = (0, 0)
  for below in kept + [(before.size + 1, after.size + 1)] {
    (removed, added) = (before[above.0..below.0 - 1], after[above.1..below.1 - 1])
    for (from, to) in diff.pair_lines(removed, added, line => line.bytes) {
      pairs.push((above.0 + from + 1, above.1 + to + 1))
    }

    above = below
  }

  pairs
}

// Gives the first line of each copy of `code`.
fn copies_of(code: [Text], lines: [Text]) -> List<Int> {
  var starts = List<Int>()
  for at in 0..=lines.size - code.size {
    if lines[at..at + code.size] == code { starts.push(at + 1) }
  }

  starts
}

// Gives the line where the span's code now starts, if it had just one copy and still has.
fn LineMoves.only_copy_of(self, span: Span) -> Int? {
  code = @before[span.first - 1..span.last]
  if copies_of(code, @before).size == 1 and copies_of(code, @after) is [first] {
    first
  } else {
    none
  }
}

const punctuation = ascii_set_where(c => c is not 'a'..='z' | '0'..='9' | '_')

fn words_in(line: Str) -> List<Text> {
  spaced = line.lower_ascii().bytes.map(byte => if punctuation.has(byte) { ' ' } else { byte })
  spaced.words().list().map(word => word.utf8_lossy())
}

// The diff pairs a line with whatever was put in its place, and any blank line or brace with
// another. So unless the span's code is whole, a line counts only if it has kept one of its words.
pub fn LineMoves.can_follow(self, span: Span) -> Bool {
  @only_copy_of(span) is not none
    or @kept.count(((from, _)) => span.has(from)) == span.size()
    or (@kept + @rewritten).any(((from, to)) => {
      span.has(from) and words_in(@before[from - 1]).any(word => words_in(@after[to - 1]).has(word))
    })
}

// A diff takes code that was moved to be deleted, so code that has just one copy is looked for
// first. Any other span goes to what's left of its lines, or else to the line that took their
// place.
fn LineMoves.ends_of(self, span: Span) -> (Int, Int) {
  if @only_copy_of(span) is some(first) { return (first, first + span.size() - 1) }
  left = (@kept + @rewritten).filter(((from, _)) => span.has(from)).sorted()
  if not left.is_empty() { return (left[0].1, left[left.size - 1].1) }
  above = @kept.last_where(((from, _)) => from < span.first)?.1 else 0
  line = min(above + 1, @after.size)
  (line, line)
}

pub fn move_span(span: Span, moves: LineMoves, line_count: Line) -> Span {
  claim result.last <= line_count

  (first, last) = moves.ends_of(span)
  if last > line_count { panic("the moves are for another program") }
  Span { first, last }
}
