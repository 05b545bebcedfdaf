// Finds the one place in a program where a snippet fits.
import ./snippets { Line, Mark, MarkedLine, Part }

// The lines that a part expects to be in the program already. Those with the mark `placed_by`
// decide where it goes, and the others only take up room.
pub data Pattern { lines: List<MarkedLine>, placed_by: Mark }

pub fn pattern_of(part: Part) -> Pattern {
  claim result.lines == part.lines.filter(marked => marked.mark != :added)
  claim result.placed_by
    == if part.lines.any(marked => marked.mark == :unchanged) { :unchanged } else { :removed }

  has_unchanged = part.lines.any(marked => marked.mark == :unchanged)
  Pattern {
    lines: part.lines.filter(marked => marked.mark != :added),
    placed_by: if has_unchanged { :unchanged } else { :removed },
  }
}

// The stretch of each part from its first unchanged line to its last. The spec's one place is for
// these, so the removed lines around them can't rule out a second.
pub fn unchanged_patterns(parts: [Part]) -> List<Pattern> { parts.filter_map(unchanged_pattern) }

fn unchanged_pattern(part: Part) -> Pattern? {
  claim (result is none) == every marked in part.lines { marked.mark != :unchanged }
  claim if result is some(pattern) {
    pattern.placed_by == :unchanged
      and pattern.lines.first()?.mark == :unchanged
      and pattern.lines.last()?.mark == :unchanged
      and any start in 0..=pattern_of(part).lines.size {
        is_only_stretch(pattern_of(part).lines, start, pattern.lines)
      }
  }

  lines = pattern_of(part).lines
  first = try lines.find_where(marked => marked.mark == :unchanged)
  last = try lines.find_last_where(marked => marked.mark == :unchanged)
  Pattern { lines: lines[first..last + 1], placed_by: :unchanged }
}

// Whether `stretch` is the lines from `start` on, and no unchanged line is outside it.
spec fn is_only_stretch(lines: [MarkedLine], start: Int, stretch: [MarkedLine]) -> Bool {
  end = start + stretch.size
  0 <= start and end <= lines.size and stretch == lines[start..end] and every i, marked in lines {
    if marked.mark == :unchanged { start <= i < end }
  }
}

pub spec fn matches_at(program: [Line], pattern: Pattern, start: Int) -> Bool {
  0 <= start <= program.size - pattern.lines.size and every i in 0..pattern.lines.size {
    if pattern.lines[i].mark == pattern.placed_by {
      program[start + i].text == pattern.lines[i].line.text
    }
  }
}

// Whether the program has all of these lines from `start` on, even those that don't decide a place.
pub spec fn is_whole_at(program: [Line], lines: [MarkedLine], start: Int) -> Bool {
  0 <= start <= program.size - lines.size
    and every i in 0..lines.size { program[start + i].text == lines[i].line.text }
}

// A place for a snippet has a start for each pattern. They're in order and don't overlap, and a
// `...` between two of them may stand for any number of lines, even none.
pub spec fn is_place(program: [Line], patterns: [Pattern], starts: [Int]) -> Bool {
  starts.size == patterns.size
    and (every i in 0..starts.size { matches_at(program, patterns[i], starts[i]) })
    and (every i in 1..starts.size { starts[i - 1] + patterns[i - 1].lines.size <= starts[i] })
}

pub type Search =
  | one_place(starts: List<Int>)
  | no_place(part: Size)  // This part doesn't match after the ones before it.
  | two_places(part: Size, first: Int, second: Int)

pub fn search(program: [Line], patterns: [Pattern]) -> Search {
  claim if result is :one_place(starts) {
    is_place(program, patterns, starts) and every other: List<Int> {
      if is_place(program, patterns, other) { other == starts }
    }
  }

  // A snippet isn't refused without a reason.
  claim if result is :no_place(_) {
    every other: List<Int> { not is_place(program, patterns, other) }
  }

  claim if result is :two_places(part, first, second) {
    first < second and any starts: List<Int> {
      is_place(program, patterns, starts)
        and part < starts.size
        and starts[part] == first
        and is_place(program, patterns, starts[..part] + [second] + starts[part + 1..])
    }
  }

  starts = earliest_starts(program, patterns)
  if starts.size < patterns.size { return :no_place(starts.size) }

  // In any other place, the last part that differs starts later, and still ends before the next.
  for part, pattern in reverse patterns {
    invariant every other: List<Int> {
      if is_place(program, patterns, other) {
        every i in part..patterns.size { other[i] == starts[i] }
      }
    }

    end = if part + 1 < starts.size { starts[part + 1] } else { program.size }
    if first_match(program, pattern, starts[part] + 1, end) is some(second) {
      return :two_places(part, starts[part], second)
    }
  }

  :one_place(starts)
}

// Starts each pattern as early as it can, and stops at the first one that doesn't match.
fn earliest_starts(program: [Line], patterns: [Pattern]) -> List<Int> {
  claim result.size <= patterns.size
  claim if result.size == patterns.size { is_place(program, patterns, result) }
  claim every other: List<Int> {
    if is_place(program, patterns, other) {
      result.size == patterns.size and every i in 0..result.size { result[i] <= other[i] }
    }
  }

  var starts = List<Int>(), from = 0
  for part, pattern in patterns {
    invariant from == if part == 0 { 0 } else { starts[part - 1] + patterns[part - 1].lines.size }

    start = first_match(program, pattern, from, program.size) else return starts
    starts.push(start)
    from = start + pattern.lines.size
  }

  starts
}

// Returns the start of the first match that lies within the lines `from..end`.
pub fn first_match(program: [Line], pattern: Pattern, from: Int, end: Int) -> Int? {
  require 0 <= from, 0 <= end <= program.size
  claim if result is some(start) {
    from <= start <= end - pattern.lines.size and matches_at(program, pattern, start)
  }

  claim every start in from..(result else end - pattern.lines.size + 1) {
    not matches_at(program, pattern, start)
  }

  for start in from..end - pattern.lines.size + 1 {
    if matches(program, pattern, start) { return start }
  }

  none
}

fn matches(program: [Line], pattern: Pattern, start: Int) -> Bool {
  require 0 <= start <= program.size - pattern.lines.size
  claim result == matches_at(program, pattern, start)

  for i, marked in pattern.lines {
    if marked.mark == pattern.placed_by and program[start + i].text != marked.line.text {
      return false
    }
  }

  true
}
