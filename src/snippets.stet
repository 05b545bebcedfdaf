// The marked lines that a lesson shows, and the lines of the program that they build.

// Where a line was written, with its number in that file, counted from 1.
pub type Origin = starter(Int) | lesson(Int)

pub data Line { text: Text, origin: Origin }

pub type Mark = unchanged | added | removed

pub data MarkedLine { mark: Mark, line: Line }

// Lines that are next to each other in the program. A `...` ends one part and begins the next.
pub data Part { lines: List<MarkedLine> }

// A line of a snippet that begins with none of the marks.
pub data UnmarkedLine { line: Line }

pub fn is_left_out_mark(text: Str) -> Bool { text.trim_end() is "..." | "…" }

// Splits a snippet into parts, none of which is empty, and takes the marks off its lines.
pub fn parse(lines: [Line]) -> List<Part> {
  var parts = List<Part>()
  for run in lines.split_where(line => is_left_out_mark(line.text)) {
    if not run.is_empty() { parts.push(Part { lines: run.map(read_mark) }) }
  }

  parts
}

fn read_mark(line: Line) -> MarkedLine {
  // Editors trim the space that marks an unchanged blank line.
  if line.text.is_empty() { return MarkedLine { mark: :unchanged, line } }

  mark: Mark = match line.text[0] {
    ' ' => :unchanged
    '+' => :added
    '-' => :removed
    else => fail UnmarkedLine { line }
  }

  MarkedLine { mark, line: Line { text: line.text[1..], origin: line.origin } }
}
