// The marked lines that a lesson shows, and the lines of the program that they build.

// Where a line was written, with its number in that file, counted from 1.
pub type Origin = starter(Int) | lesson(Int)

pub data Line { text: Text, origin: Origin }

pub fn starter_lines(text: Str) -> List<Line> {
  lines = text.lines()
  List.filled_by(lines.size, at => Line { text: lines[at], origin: :starter(at + 1) })
}

pub type Mark = unchanged | added | removed

pub data MarkedLine { mark: Mark, line: Line }

// Lines that are next to each other in the program. A `...` ends one part and begins the next.
pub data Part { lines: List<MarkedLine> }

// A line of a snippet that begins with none of the marks.
pub data UnmarkedLine { line: Line }

pub fn is_left_out_mark(text: Str) -> Bool { text.trim_end() is "..." | "…" }

spec fn is_added_as(shown: Line, line: Line) -> Bool {
  shown.origin == line.origin and shown.text.bytes == ['+'] + line.text.bytes
}

// Whether one of a snippet's lines, as the lesson has it, is a plus sign and then this line.
pub spec fn shows_added(lines: [Line], line: Line) -> Bool {
  any shown in lines { is_added_as(shown, line) }
}

// Splits a snippet into parts, none of which is empty, and takes the marks off its lines.
pub fn parse(lines: [Line]) -> List<Part> {
  claim if succeeds {
    every part in result {
      every marked in part.lines {
        if marked.mark == :added { shows_added(lines, marked.line) }
      }
    }
  }

  var parts = List<Part>(), run = List<MarkedLine>()
  for line in lines {
    if not is_left_out_mark(line.text) {
      run.push(read_mark(line))
    } else if not run.is_empty() {
      parts.push(Part { lines: replace(edit run, []) })
    }
  }

  if not run.is_empty() { parts.push(Part { lines: run }) }
  parts
}

fn read_mark(line: Line) -> MarkedLine {
  claim if succeeds and result.mark == :added { is_added_as(line, result.line) }

  // Editors trim the space that marks an unchanged blank line.
  if line.text.is_empty() { return MarkedLine { mark: :unchanged, line } }

  mark: Mark = match line.text[0] {
    ' ' => :unchanged
    '+' => :added
    '-' => :removed
    else => fail UnmarkedLine { line }
  }

  MarkedLine { mark, line: Line { text: line.text[1..], origin: line.origin } }
}
