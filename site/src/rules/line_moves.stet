// Follows a program's lines through an edit, so that the key stays on the code that it's about.
import diff
import ./span { Line, Span }

// Gives the new number of each old line. A line that was rewritten goes to the one that took its
// place, and a line that was deleted goes to the one after it.
pub fn line_moves(old_lines: [Text], new_lines: [Text]) -> List<Int> {
  var kept = List<(Int, Int)>()
  for change in diff.items(old_lines, new_lines) {
    if change is :same(from, to) { kept.push((from + 1, to + 1)) }
  }

  List.filled_by(old_lines.size, at => {
    line = at + 1
    (above, moved_above) = kept.last_where(((from, _)) => from <= line) else (0, 0)
    moved_below = kept.first_where(((from, _)) => from > line)?.1 else new_lines.size + 1
    last_of_gap = max(moved_below - 1, moved_above + 1)
    min(moved_above + line - above, last_of_gap)
  })
}

// What was deleted from the end of the program goes to its last line.
pub fn move_span(span: Span, moves: [Int], line_count: Line) -> Span {
  claim result.last <= line_count

  Span.between(
    moves[span.first - 1].clamp(1, line_count),
    moves[span.last - 1].clamp(1, line_count),
  )
}

expect line_moves(["a", "b", "c"], ["new", "a", "b", "new", "c"]) == [2, 3, 5]
expect line_moves(["a", "b", "c", "d"], ["a", "B", "C", "d"]) == [1, 2, 3, 4]
expect line_moves(["a", "b", "c", "d"], ["a", "X", "d"]) == [1, 2, 2, 3]
expect line_moves(["a", "b", "c"], ["a", "c"]) == [1, 2, 2]
expect move_span(Span.between(2, 3), line_moves(["a", "b", "c"], ["a"]), 1) == Span.at(1)
