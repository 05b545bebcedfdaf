// The marked lines that a lesson shows, and the lines of the program that they build.

// Where a line was written, with its number in that file, counted from 1.
pub type Origin = starter(Int) | lesson(Int)

pub data Line { text: Text, origin: Origin }

// The lines of a program's files, by name. A file that isn't there is empty.
pub data Program { files: Map<Text, List<Line>> = Map() }

pub fn Program.lines(self, file: Str) -> [Line] {
  if @files.get(file) is some(lines) { lines } else { [] }
}

pub fn starter_lines(text: Str) -> List<Line> {
  claim result.size == text.lines().size
    and every at, line in result { line.text == text.lines()[at] }

  lines = text.lines()
  List.filled_by(lines.size, at => Line { text: lines[at], origin: :starter(at + 1) })
}

pub type Mark = unchanged | added | removed

pub data MarkedLine { mark: Mark, line: Line }

// Lines that are next to each other in the program. A `...` ends one part and begins the next.
pub data Part { lines: List<MarkedLine> }

// A line of a snippet that begins with none of the marks.
pub data UnmarkedLine { line: Line }

spec fn is_alone(text: [u8], dots: [u8]) -> Bool {
  dots.is_prefix_of(text) and every at in dots.size..text.size { text[at].is_space() }
}

spec fn leaves_code_out(text: [u8]) -> Bool { is_alone(text, "...") or is_alone(text, "…") }

pub fn is_dots(text: Str) -> Bool {
  claim result == leaves_code_out(text)

  text.trim_end() is "..." | "…"
}

// Whether the lesson's line is this mark and then exactly this code, with all of its white space.
spec fn is_line_read_as(shown: Line, marked: MarkedLine) -> Bool {
  (text, code) = (shown.text.bytes, marked.line.text.bytes)
  shown.origin == marked.line.origin and match marked.mark {
    :unchanged => text == [' '] + code or text.is_empty() and code.is_empty()
    :added => text == ['+'] + code
    :removed => text == ['-'] + code
  }
}

spec fn is_run_read_as(run: [Line], marked: [MarkedLine]) -> Bool {
  run.size == marked.size and every at in 0..run.size { is_line_read_as(run[at], marked[at]) }
}

spec fn are_runs_read_as(runs: [[Line]], parts: [Part]) -> Bool {
  runs.size == parts.size and every at in 0..runs.size { is_run_read_as(runs[at], parts[at].lines) }
}

spec fn between_dots(lines: [Line]) -> [[Line]] {
  lines.split_where(line => leaves_code_out(line.text))
}

spec fn not_empty(runs: [[Line]]) -> [[Line]] { runs.filter(run => not run.is_empty()) }

// Whether there's a part for each run of lines between the dots, with each of its lines in order.
pub spec fn is_read_as(lines: [Line], parts: [Part]) -> Bool {
  are_runs_read_as(not_empty(between_dots(lines)), parts)
}

// A snippet can be read in only one way, so a claim about any reading is about the one.
pub proof fn has_one_reading(lines: [Line], parts: [Part], other: [Part]) {
  require is_read_as(lines, parts), is_read_as(lines, other)
  claim parts == other
}

spec fn has_mark(line: Line) -> Bool { line.text.is_empty() or line.text[0] is ' ' | '+' | '-' }

pub spec fn is_unmarked(line: Line) -> Bool {
  not has_mark(line) and not leaves_code_out(line.text)
}

spec fn is_added_as(shown: Line, line: Line) -> Bool {
  shown.origin == line.origin and shown.text.bytes == ['+'] + line.text.bytes
}

// Whether one of a snippet's lines, as the lesson has it, is a plus sign and then this line.
pub spec fn shows_added(lines: [Line], line: Line) -> Bool {
  any shown in lines { is_added_as(shown, line) }
}

// Splits a snippet into parts, none of which is empty, and takes the marks off its lines.
pub fn parse(lines: [Line]) -> List<Part> {
  claim if succeeds { is_read_as(lines, result) }
  claim fails == any line in lines { is_unmarked(line) }
  claim if succeeds {
    every part in result {
      every marked in part.lines {
        if marked.mark == :added { shows_added(lines, marked.line) }
      }
    }
  }

  var parts = List<Part>(), run = List<MarkedLine>()
  for at, line in lines {
    spec runs = between_dots(lines[..at])

    invariant are_runs_read_as(not_empty(runs[..runs.size - 1]), parts)
    invariant is_run_read_as(runs[runs.size - 1], run)

    proof split_one_more(lines[..at], line)
    if not is_dots(line.text) {
      run.push(read_mark(line))
    } else if not run.is_empty() {
      parts.push(Part { lines: replace(edit run, []) })
    }
  }

  if not run.is_empty() { parts.push(Part { lines: run }) }
  parts
}

fn read_mark(line: Line) -> MarkedLine {
  claim succeeds == has_mark(line)
  claim if succeeds { is_line_read_as(line, result) }
  claim if succeeds and result.mark == :added { is_added_as(line, result.line) }

  // Editors trim the space that marks an unchanged blank line.
  if line.text.is_empty() { return MarkedLine { mark: :unchanged, line } }

  mark: Mark = match line.text[0] {
    ' ' => :unchanged
    '+' => :added
    '-' => :removed
    else => fail UnmarkedLine { line }
  }

  MarkedLine { mark, line: Line { text: line.text[1..], origin: line.origin } }
}

// One more line either begins a new run, or joins the last one.
proof fn split_one_more(lines: [Line], next: Line) {
  spec runs = between_dots(lines)
  claim between_dots(lines + [next])
    == if leaves_code_out(next.text) {
      runs + [[]]
    } else {
      runs[..runs.size - 1] + [runs[runs.size - 1] + [next]]
    }

  // The first run stays as it is, so the induction is on the lines after the first dots.
  if lines.find_where(line => leaves_code_out(line.text)) is some(end) {
    split_one_more(lines[end + 1..], next)
    prove between_dots(lines + [next]) == [lines[..end]] + between_dots(lines[end + 1..] + [next])
    prove runs == [lines[..end]] + between_dots(lines[end + 1..])
  }
}
