// Tells a snippet whose parts are out of order from one with a part that isn't in the program.
import ./placing { Pattern, is_whole_at }
import ./snippets { Line }

pub type Fault =
  | order(start: Int)  // The part that found no place is at this index, which is too early.
  | missing_part(Pattern)
  | missing_line(Line)  // The first part that isn't there removes this line, which is nowhere.

spec fn is_anywhere(program: [Line], pattern: Pattern) -> Bool {
  any start: Int { is_whole_at(program, pattern.lines, start) }
}

// `part` is the one that found no place below those before it.
pub fn blame(program: [Line], patterns: [Pattern], part: Int) -> Fault {
  require 0 <= part < patterns.size
  claim (result is :order(_)) == every pattern in patterns { is_anywhere(program, pattern) }
  claim if result is :order(start) { is_whole_at(program, patterns[part].lines, start) }
  claim if result is :missing_part(pattern) { not is_anywhere(program, pattern) }
  claim if result is :missing_line(gone) {
    every line in program { line.text != gone.text }
  }

  positions = positions_in(program)
  var starts = List<Int>()
  for pattern in patterns {
    start = find_whole(program, positions, pattern) else {
      gone = pattern.lines.first_where(
        marked => marked.mark == :removed and not positions.has(marked.line.text)
      )
      return if gone is some(marked) { :missing_line(marked.line) } else { :missing_part(pattern) }
    }

    starts.push(start)
  }

  :order(starts[part])
}

// The indexes of the lines that have each text, in order. They save reading the whole program for
// each of a snippet's parts.
type Positions = Map<Text, List<Size>>

spec fn covers(positions: Positions, program: [Line]) -> Bool {
  every at, line in program {
    positions.get(line.text) is some(found) and any index in found { index == at }
  }
}

fn positions_in(program: [Line]) -> Positions {
  claim covers(result, program)

  var positions = Positions()
  for at, line in program { positions.get_or_insert(line.text, []).push(at) }
  positions
}

fn find_whole(program: [Line], positions: Positions, pattern: Pattern) -> Int? {
  proved require covers(positions, program)
  claim if result is some(start) {
    is_whole_at(program, pattern.lines, start)
  } else {
    not is_anywhere(program, pattern)
  }

  // The pattern's rarest line leaves the fewest places to try.
  rarest =
    pattern.lines.find_min_by(marked => positions.get(marked.line.text)?.size else 0) else return 0
  found = try positions.get(pattern.lines[rarest].line.text)
  for index, at in found {
    invariant every i in 0..index { not is_whole_at(program, pattern.lines, found[i] - rarest) }

    if matches_whole(program, pattern, at - rarest) { return at - rarest }
  }

  none
}

fn matches_whole(program: [Line], pattern: Pattern, start: Int) -> Bool {
  claim result == is_whole_at(program, pattern.lines, start)

  if not 0 <= start <= program.size - pattern.lines.size { return false }
  for i, marked in pattern.lines {
    if program[start + i].text != marked.line.text { return false }
  }

  true
}
