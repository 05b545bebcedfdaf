// Applies a snippet to the program built so far.
import ./placing { Pattern, is_place, is_whole_at, matches_at, pattern_of, unchanged_patterns }
import ./snippets { Line, MarkedLine, Part }

// Why a snippet doesn't apply. `part` is an index of the patterns, and the other numbers are
// indexes of the program's lines.
pub type Mismatch =
  | no_place(patterns: List<Pattern>, part: Size)
  | two_places(pattern: Pattern, first: Int, second: Int)
  | removes_other_line(shown: Line, at: Int)

// A snippet with nothing left out: it has every line of the program, and the added ones.
pub data Change { lines: List<MarkedLine> }

pub fn Change.program_after(self) -> List<Line> {
  claim result == lines_after(@lines)

  @lines.filter(marked => marked.mark != :removed).map(marked => marked.line)
}

pub spec fn lines_before(lines: [MarkedLine]) -> [Line] {
  lines.filter(marked => marked.mark != :added).map(marked => marked.line)
}

pub spec fn lines_after(lines: [MarkedLine]) -> [Line] {
  lines.filter(marked => marked.mark is :unchanged | :added).map(marked => marked.line)
}

spec fn added(lines: [MarkedLine]) -> [MarkedLine] { lines.filter(marked => marked.mark == :added) }

spec fn removed_texts(lines: [MarkedLine]) -> [Text] {
  lines.filter(marked => marked.mark == :removed).map(marked => marked.line.text)
}

pub spec fn adds(parts: [Part], line: Line) -> Bool {
  any part in parts {
    any marked in part.lines { marked.mark == :added and marked.line == line }
  }
}

spec fn part_removes(part: Part, text: Text) -> Bool {
  any marked in part.lines { marked.mark == :removed and marked.line.text == text }
}

spec fn removes(parts: [Part], text: Text) -> Bool {
  any part in parts { part_removes(part, text) }
}

spec fn is_only_place(program: [Line], patterns: [Pattern], starts: [Int]) -> Bool {
  is_place(program, patterns, starts) and every other: List<Int> {
    if is_place(program, patterns, other) { other == starts }
  }
}

spec fn has_one_place(program: [Line], patterns: [Pattern]) -> Bool {
  any starts: List<Int> { is_only_place(program, patterns, starts) }
}

spec fn has_two_places(program: [Line], patterns: [Pattern]) -> Bool {
  any starts: List<Int> {
    is_place(program, patterns, starts) and not is_only_place(program, patterns, starts)
  }
}

spec fn expected(lines: [MarkedLine]) -> [MarkedLine] {
  lines.filter(marked => marked.mark != :added)
}

spec fn are_there(program: [Line], parts: [Part], starts: [Int]) -> Bool {
  starts.size == parts.size
    and every i in 0..parts.size { is_whole_at(program, expected(parts[i].lines), starts[i]) }
}

spec fn fits_at(program: [Line], parts: [Part], starts: [Int]) -> Bool {
  is_only_place(program, parts.map(pattern_of), starts) and are_there(program, parts, starts)
}

// Whether a snippet has exactly one place, the lines that it removes are there, and its unchanged
// lines match nowhere else.
pub spec fn fits(program: [Line], parts: [Part]) -> Bool {
  not has_two_places(program, unchanged_patterns(parts))
    and any starts: List<Int> { fits_at(program, parts, starts) }
}

pub spec fn texts(lines: [Line]) -> [Text] { lines.map(line => line.text) }

spec fn texts_between(program: [Line], start: Int, end: Int) -> [Text] {
  if 0 <= start <= end <= program.size { texts(program[start..end]) } else { [] }
}

// Where the first `count` parts end in the program.
spec fn end_of(parts: [Part], starts: [Int], count: Int) -> Int {
  if not 0 < count <= min(parts.size, starts.size) { return 0 }
  starts[count - 1] + expected(parts[count - 1].lines).size
}

// The new program, as far as the end of the first `count` parts. Each reads as the snippet shows
// it, without its removed lines, and the code above it stays as it was.
spec fn rewritten(program: [Line], parts: [Part], starts: [Int], count: Int) -> [Text] {
  if not 0 < count <= min(parts.size, starts.size) { return [] }
  rewritten(program, parts, starts, count - 1)
    + texts_between(program, end_of(parts, starts, count - 1), starts[count - 1])
    + texts(lines_after(parts[count - 1].lines))
}

spec fn changed_at(program: [Line], parts: [Part], starts: [Int]) -> [Text] {
  rewritten(program, parts, starts, parts.size)
    + texts_between(program, end_of(parts, starts, parts.size), program.size)
}

// Whether a snippet fits, and making its changes at its one place gives exactly `after`.
pub spec fn turns_into(program: [Line], parts: [Part], after: [Line]) -> Bool {
  fits(program, parts) and any starts: List<Int> {
    fits_at(program, parts, starts) and texts(after) == changed_at(program, parts, starts)
  }
}

pub fn apply(program: [Line], parts: [Part]) -> Change {
  claim succeeds == fits(program, parts)
  claim if succeeds { turns_into(program, parts, lines_after(result.lines)) }

  claim if fails Mismatch.no_place(_, _) | Mismatch.two_places(_, _, _) {
    not has_one_place(program, parts.map(pattern_of))
      or has_two_places(program, unchanged_patterns(parts))
  }

  // The change starts from the whole program, and adds and removes just what the snippet does.
  claim if succeeds {
    lines_before(result.lines) == program
      and added(result.lines) == parts.flat_map(part => added(part.lines))
      and removed_texts(result.lines) == parts.flat_map(part => removed_texts(part.lines))
  }

  // No line goes missing unless the snippet shows it being removed.
  claim if succeeds {
    every line in program {
      lines_after(result.lines).has(line) or removes(parts, line.text)
    }
  }

  // No line comes from anywhere else.
  claim if succeeds {
    every marked in result.lines { program.has(marked.line) or adds(parts, marked.line) }
  }

  anchors = unchanged_patterns(parts)
  if placing.search(program, anchors) is :two_places(part, first, second) {
    fail Mismatch.two_places(anchors[part], first, second)
  }

  patterns = parts.map(pattern_of)
  match placing.search(program, patterns) {
    :one_place(starts) => fill_in(program, parts, starts)
    :no_place(part) => fail Mismatch.no_place(patterns, part)
    :two_places(part, first, second) => fail Mismatch.two_places(patterns[part], first, second)
  }
}

// Lays each part over the program at its start.
fn fill_in(program: [Line], parts: [Part], starts: [Int]) -> Change {
  proved require is_place(program, parts.map(pattern_of), starts)
  claim succeeds == are_there(program, parts, starts)
  claim if succeeds {
    texts(lines_after(result.lines)) == changed_at(program, parts, starts)
  }

  claim fails Mismatch.removes_other_line(_, _) or succeeds
  claim if succeeds {
    lines_before(result.lines) == program
      and added(result.lines) == parts.flat_map(part => added(part.lines))
      and removed_texts(result.lines) == parts.flat_map(part => removed_texts(part.lines))
  }

  claim if succeeds {
    every marked in result.lines { program.has(marked.line) or adds(parts, marked.line) }
  }

  claim if succeeds {
    every marked in result.lines {
      if marked.mark == :removed { removes(parts, marked.line.text) }
    }
  }

  var lines = List<MarkedLine>(), at = 0
  for index, part in parts {
    invariant every marked in lines {
      if marked.mark == :removed { removes(parts, marked.line.text) }
    }

    invariant every marked in lines { program.has(marked.line) or adds(parts, marked.line) }
    invariant 0 <= at <= program.size and lines_before(lines) == program[..at]
    invariant added(lines) == parts[..index].flat_map(done => added(done.lines))
    invariant removed_texts(lines) == parts[..index].flat_map(done => removed_texts(done.lines))
    invariant every i in 0..index { is_whole_at(program, expected(parts[i].lines), starts[i]) }
    invariant at == end_of(parts, starts, index)
    invariant texts(lines_after(lines)) == rewritten(program, parts, starts, index)

    prove parts[..index + 1] == parts[..index] + [part]
    above = unchanged(program[at..starts[index]])
    proof joined(lines, above)
    lines.append(above)
    (laid, end) = lay_over(program, part, starts[index])
    proof joined(lines, laid)
    lines.append(laid)
    at = end
  }

  lines.append(unchanged(program[at..]))
  Change { lines }
}

// Returns the part with the program's own lines in it, which keep their origins, and where it ends.
fn lay_over(program: [Line], part: Part, start: Int) -> (List<MarkedLine>, Int) {
  proved require matches_at(program, pattern_of(part), start)
  claim succeeds == is_whole_at(program, expected(part.lines), start)
  claim if succeeds {
    result.1 == start + expected(part.lines).size
      and texts(lines_after(result.0)) == texts(lines_after(part.lines))
  }

  claim fails Mismatch.removes_other_line(_, _) or succeeds
  claim if succeeds {
    every marked in result.0 {
      program.has(marked.line) or marked.mark == :added and part.lines.has(marked)
    }
  }

  claim if succeeds {
    start <= result.1 <= program.size
      and lines_before(result.0) == program[start..result.1]
      and added(result.0) == added(part.lines)
      and removed_texts(result.0) == removed_texts(part.lines)
  }

  claim if succeeds {
    every marked in result.0 {
      if marked.mark == :removed { part_removes(part, marked.line.text) }
    }
  }

  var lines = List<MarkedLine>(), at = start
  for index, marked in part.lines {
    invariant start <= at <= program.size and lines_before(lines) == program[start..at]
    invariant added(lines) == added(part.lines[..index])
    invariant removed_texts(lines) == removed_texts(part.lines[..index])
    invariant at == start + expected(part.lines[..index]).size
    invariant at - start <= expected(part.lines).size
      and every i in 0..at - start { program[start + i].text == expected(part.lines)[i].line.text }
    invariant texts(lines_after(lines)) == texts(lines_after(part.lines[..index]))

    prove part.lines[..index + 1] == part.lines[..index] + [marked]
    proof one_more(part.lines[..index], marked)
    if marked.mark == :added {
      proof one_more(lines, marked)
      lines.push(marked)
      continue
    }

    proof next_expected(part.lines, index)
    if marked.mark == :removed and program[at].text != marked.line.text {
      fail Mismatch.removes_other_line(marked.line, at)
    }

    own = MarkedLine { mark: marked.mark, line: program[at] }
    prove own.line.text == marked.line.text
    proof one_more(lines, own)
    lines.push(own)
    at += 1
  }

  (lines, at)
}

fn unchanged(lines: [Line]) -> List<MarkedLine> {
  claim lines_before(result) == lines
    and lines_after(result) == lines
    and added(result).is_empty()
    and removed_texts(result).is_empty()
  claim every marked in result { marked.mark == :unchanged and lines.has(marked.line) }

  lines.map(line => MarkedLine { mark: :unchanged, line })
}

proof fn next_expected(lines: [MarkedLine], index: Int) {
  require 0 <= index < lines.size, lines[index].mark != :added
  claim expected(lines).get(expected(lines[..index]).size) == lines[index]
}

proof fn joined(a: [MarkedLine], b: [MarkedLine]) {
  claim lines_before(a + b) == lines_before(a) + lines_before(b)
  claim texts(lines_after(a + b)) == texts(lines_after(a)) + texts(lines_after(b))
  claim added(a + b) == added(a) + added(b)
  claim removed_texts(a + b) == removed_texts(a) + removed_texts(b)
}

proof fn one_more(lines: [MarkedLine], next: MarkedLine) {
  claim texts(lines_after(lines + [next]))
    == texts(lines_after(lines)) + if next.mark == :removed { [] } else { [next.line.text] }
  claim removed_texts(lines + [next])
    == removed_texts(lines) + if next.mark == :removed { [next.line.text] } else { [] }
}
