// Short ways to write programs and snippets in tests, and to ask where a lesson is refused.
import ./parsing
import ./names { unnamed }
import ./snippets { Line, Part, Program }

pub fn joined(lines: [Text]) -> Text { lines.map(line => "{line}\n").join("") }

pub fn program_of(text: Str) -> List<Line> { snippets.starter_lines(text) }

// The starter for a lesson with no names.
pub fn starter_of(text: Str) -> Program {
  var starter = Program {}
  starter.files[unnamed] = program_of(text)
  starter
}

pub fn snippet_lines(text: Str) -> List<Line> {
  lines = text.lines()
  List.filled_by(lines.size, at => Line { text: lines[at], origin: :lesson(at + 1) })
}

pub fn parts_of(text: Str) -> List<Part> { snippets.parse(snippet_lines(text)) }

pub fn refused_line(text: Str) -> Int? {
  _ = parsing.parse(text) catch e { return e.line_number }
  none
}
