// A stretch of a program's lines, which count from 1.
import json { Json }

pub type Line = Int where it >= 1

pub data Span { first: Line, last: Line } where first <= last
pub Span is Json

// The ends can come in either order, as they do when someone drags upward.
pub fn Span.between(a: Line, b: Line) -> Span { Span { first: min(a, b), last: max(a, b) } }

pub fn Span.at(line: Line) -> Span { Span { first: line, last: line } }

pub fn Span.size(self) -> Int {
  claim every line: Int { @has(line) == (0 <= line - @first < result) }

  @last - @first + 1
}

pub fn Span.has(self, line: Int) -> Bool { @first <= line <= @last }

pub fn Span.overlaps(self, other: Span) -> Bool {
  claim result == any line: Int { @has(line) and other.has(line) }

  @first <= other.last and other.first <= @last
}

// How far the ends of one span are from those of the other.
pub fn Span.distance(self, other: Span) -> Int {
  max((@first - other.first).abs(), (@last - other.last).abs())
}

pub fn Span.label(self) -> Text {
  if @first == @last { "line {@first}" } else { "lines {@first}–{@last}" }
}

expect Span.between(7, 4).label() == "lines 4–7" and Span.at(3).label() == "line 3"
expect Span.between(4, 7).size() == 4
