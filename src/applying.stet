// Applies a snippet to the program built so far.
import ./placing { Pattern, is_place, pattern_of }
import ./snippets { Line, MarkedLine, Part }

// Why a snippet doesn't apply. The numbers are indexes of the program's lines.
pub type Mismatch =
  | no_place(pattern: Pattern)
  | two_places(pattern: Pattern, first: Int, second: Int)
  | removes_other_line(shown: Line, at: Int)

// A snippet with nothing left out: it has every line of the program, and the added ones.
pub data Change { lines: List<MarkedLine> }

pub fn Change.program_after(self) -> List<Line> {
  claim result == lines_after(@lines)

  @lines.filter(marked => marked.mark != :removed).map(marked => marked.line)
}

spec fn lines_before(lines: [MarkedLine]) -> [Line] {
  lines.filter(marked => marked.mark != :added).map(marked => marked.line)
}

spec fn lines_after(lines: [MarkedLine]) -> [Line] {
  lines.filter(marked => marked.mark is :unchanged | :added).map(marked => marked.line)
}

spec fn added(lines: [MarkedLine]) -> [MarkedLine] { lines.filter(marked => marked.mark == :added) }

spec fn removed_texts(lines: [MarkedLine]) -> [Text] {
  lines.filter(marked => marked.mark == :removed).map(marked => marked.line.text)
}

pub spec fn adds(parts: [Part], line: Line) -> Bool {
  any part in parts {
    any marked in part.lines { marked.mark == :added and marked.line == line }
  }
}

spec fn part_removes(part: Part, text: Text) -> Bool {
  any marked in part.lines { marked.mark == :removed and marked.line.text == text }
}

spec fn removes(parts: [Part], text: Text) -> Bool {
  any part in parts { part_removes(part, text) }
}

spec fn has_one_place(program: [Line], patterns: [Pattern]) -> Bool {
  any starts: List<Int> {
    is_place(program, patterns, starts) and every other: List<Int> {
      if is_place(program, patterns, other) { other == starts }
    }
  }
}

pub fn apply(program: [Line], parts: [Part]) -> Change {
  claim if succeeds { has_one_place(program, parts.map(pattern_of)) }
  claim if fails Mismatch.no_place(_) | Mismatch.two_places(_, _, _) {
    not has_one_place(program, parts.map(pattern_of))
  }

  // The change starts from the whole program, and adds and removes just what the snippet does.
  claim if succeeds {
    lines_before(result.lines) == program
      and added(result.lines) == parts.flat_map(part => added(part.lines))
      and removed_texts(result.lines) == parts.flat_map(part => removed_texts(part.lines))
  }

  // No line goes missing unless the snippet shows it being removed.
  claim if succeeds {
    every line in program {
      lines_after(result.lines).has(line) or removes(parts, line.text)
    }
  }

  // No line comes from anywhere else.
  claim if succeeds {
    every marked in result.lines { program.has(marked.line) or adds(parts, marked.line) }
  }

  patterns = parts.map(pattern_of)
  match placing.search(program, patterns) {
    :one_place(starts) => fill_in(program, parts, starts)
    :no_place(part) => fail Mismatch.no_place(patterns[part])
    :two_places(part, first, second) => fail Mismatch.two_places(patterns[part], first, second)
  }
}

// Lays each part over the program at its start.
fn fill_in(program: [Line], parts: [Part], starts: [Int]) -> Change {
  claim fails Mismatch.removes_other_line(_, _) or succeeds
  claim if succeeds {
    lines_before(result.lines) == program
      and added(result.lines) == parts.flat_map(part => added(part.lines))
      and removed_texts(result.lines) == parts.flat_map(part => removed_texts(part.lines))
  }

  claim if succeeds {
    every marked in result.lines { program.has(marked.line) or adds(parts, marked.line) }
  }

  claim if succeeds {
    every marked in result.lines {
      if marked.mark == :removed { removes(parts, marked.line.text) }
    }
  }

  var lines = List<MarkedLine>(), at = 0
  for index, part in parts {
    invariant every marked in lines {
      if marked.mark == :removed { removes(parts, marked.line.text) }
    }

    invariant every marked in lines { program.has(marked.line) or adds(parts, marked.line) }
    invariant 0 <= at <= program.size and lines_before(lines) == program[..at]
    invariant added(lines) == parts[..index].flat_map(done => added(done.lines))
    invariant removed_texts(lines) == parts[..index].flat_map(done => removed_texts(done.lines))

    lines.append(unchanged(program[at..starts[index]]))
    (laid, end) = lay_over(program, part, starts[index])
    lines.append(laid)
    at = end
  }

  lines.append(unchanged(program[at..]))
  Change { lines }
}

// Returns the part with the program's own lines in it, which keep their origins, and where it ends.
fn lay_over(program: [Line], part: Part, start: Int) -> (List<MarkedLine>, Int) {
  require 0 <= start <= program.size
  claim fails Mismatch.removes_other_line(_, _) or succeeds
  claim if succeeds {
    every marked in result.0 {
      program.has(marked.line) or marked.mark == :added and part.lines.has(marked)
    }
  }

  claim if succeeds {
    start <= result.1 <= program.size
      and lines_before(result.0) == program[start..result.1]
      and added(result.0) == added(part.lines)
      and removed_texts(result.0) == removed_texts(part.lines)
  }

  claim if succeeds {
    every marked in result.0 {
      if marked.mark == :removed { part_removes(part, marked.line.text) }
    }
  }

  var lines = List<MarkedLine>(), at = start
  for index, marked in part.lines {
    invariant start <= at <= program.size and lines_before(lines) == program[start..at]
    invariant added(lines) == added(part.lines[..index])
    invariant removed_texts(lines) == removed_texts(part.lines[..index])

    if marked.mark == :added {
      lines.push(marked)
      continue
    }

    if marked.mark == :removed and program[at].text != marked.line.text {
      fail Mismatch.removes_other_line(marked.line, at)
    }

    lines.push(MarkedLine { mark: marked.mark, line: program[at] })
    at += 1
  }

  (lines, at)
}

fn unchanged(lines: [Line]) -> List<MarkedLine> {
  claim lines_before(result) == lines
    and added(result).is_empty()
    and removed_texts(result).is_empty()
  claim every marked in result { marked.mark == :unchanged and lines.has(marked.line) }

  lines.map(line => MarkedLine { mark: :unchanged, line })
}
