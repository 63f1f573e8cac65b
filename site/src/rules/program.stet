// The program that a class reviews, and what they're told about it.
import json { Json }
import ./key { Words }
import ./span { Span }

// The ending of `file_name` picks the language that the source is colored as.
pub data Program { title: Words, brief: Text = "", file_name: Text = "", source: Words }
pub Program is Json

pub fn Program.line_count(self) -> Int { @source.bytes.count(byte => byte == '\n') + 1 }

pub fn Program.has(self, span: Span) -> Bool { span.last <= @line_count() }

pub fn Program.lines(self) -> List<Text> {
  claim result.size == @line_count()

  @source.split('\n').list().map(line => "{line}")
}

pub fn Program.excerpt(self, span: Span) -> Text { @lines()[span.first - 1..span.last].join("\n") }

pub proof fn has_just_its_lines(program: Program, span: Span) {
  claim program.has(span) == (span.last <= program.lines().size)
}

// Pasted code may end its lines in any system's way, and often has blank ones at the end.
pub fn tidy_source(pasted: Str) -> Text {
  var lines = pasted.replace("\r\n", "\n").replace("\r", "\n").lines().map(line => "{line}")
  while lines.last() is some(line) and line.is_blank() { _ = lines.pop() }
  lines.join("\n")
}

expect tidy_source("  a\r\n\r\nb\rc\n \n\n") == "  a\n\nb\nc"
expect Program { title: "T", source: "a\nb\nc" }.excerpt(Span.between(2, 3)) == "b\nc"
