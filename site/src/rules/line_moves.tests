fn new_numbers(before: [Text], after: [Text]) -> List<Int> {
  moves = line_moves(before, after)
  List.filled_by(before.size, at => move_span(Span.at(at + 1), moves, after.size).first)
}

expect new_numbers(["a", "b", "c"], ["new", "a", "b", "new", "c"]) == [2, 3, 5]
expect new_numbers(["a", "b", "c", "d"], ["a", "B", "C", "d"]) == [1, 2, 3, 4]
expect new_numbers(["a", "b", "c", "d"], ["a", "X", "d"]) == [1, 2, 2, 3]
expect new_numbers(["a", "b", "c"], ["a", "c"]) == [1, 2, 2]
expect move_span(Span.between(2, 3), line_moves(["a", "b", "c"], ["a"]), 1) == Span.at(1)

// Of two lines that are alike, each stays itself.
expect new_numbers(["if a", "  return", "return", "b"], ["return", "b"])[2] == 1

expect new_numbers(["if a", "  return", "return"], ["f", "  if a", "    return", "  return"])
  == [2, 3, 4]

expect new_numbers(["x = 1", "a", "x = 1"], ["x = 2", "a", "x = 1"]) == [1, 2, 3]

type Code = List<Bit> where 1 <= it.size <= 8
type Bit = Int where 0 <= it <= 4

fn lines_of(code: Code) -> List<Text> { code.map(at => "{["a", " a", "", "}", "b"][at]}") }

test "any place has somewhere to go, even among repeated lines, and stays put if nothing changes" (
  before: Code,
  after: Code,
) {
  (old_lines, new_lines) = (lines_of(before), lines_of(after))
  for last in 1..=before.size {
    for first in 1..=last {
      span = Span { first, last }
      expect move_span(span, line_moves(old_lines, new_lines), after.size).last <= after.size
      expect move_span(span, line_moves(old_lines, old_lines), before.size) == span
    }
  }
}

// A slash stands for a new line.
fn is_followed(before: Str, first: Int, last: Int, after: Str) -> Bool {
  (old_lines, new_lines) = (before.split('/').list(), after.split('/').list())
  line_moves(old_lines.map(it => "{it}"), new_lines.map(it => "{it}"))
    .can_follow(Span { first, last })
}

test is_followed {
  "a/f(x);/b", 2, 2, "a/b"           => false
  "a/f(x);/b", 2, 2, "a//b"          => false
  "a/f(x);/b", 2, 2, "a/g(y);/b"     => false
  "a/f(x);/b", 2, 2, "a/g(X);/b"     => true
  "a/f(é);/b", 2, 2, "a/g(é);/b"     => true
  "f(x)/a/b/c", 1, 1, "a/b/c/f(x)"   => true
  "f(x)/a/b/c", 1, 1, "a/b/c/f(y)"   => false
  "f(x)/a/f(x)", 1, 1, "a/f(x)"      => false
  "a/f(x)//g(x)/}/b", 2, 5, "a//}/b" => false
  "a/}/b/}", 2, 2, "new/a/}/b/}"     => true
}
