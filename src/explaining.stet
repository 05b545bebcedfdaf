// Tells a lesson's author why a snippet doesn't apply.
import ./blaming
import ./following { Stop }
import ./placing { Pattern }
import ./snippets { Line, Origin }
import ./wording { describe_indent, indent_of, quote }

pub fn explain(stop: Stop) -> Text { wording.in_file(stop.file) + explain_reason(stop) }

fn explain_reason(stop: Stop) -> Text {
  match stop.reason {
    :unmarked(line) => {
      "There's no mark on {shown(line)}. Begin it with `+`, `-` or a space, or write `...` alone."
    }
    :mismatch(:no_place(patterns, part)) => explain_no_place(stop.lines, patterns, part)
    :mismatch(:two_places(pattern, first, second)) => explain_two_places(pattern, first, second)
    :mismatch(:removes_other_line(line, at)) => {
      "The line to remove isn't there. {difference(stop.lines, line, at)}"
    }
  }
}

fn explain_two_places(pattern: Pattern, first: Int, second: Int) -> Text {
  top = pattern.lines.first()
    else return "Nothing shows where the added lines go. Put an unchanged line right above or below them."

  places = "lines {first + 1} and {second + 1} of the program"
  "The code that starts at {shown(top.line)} matches at both {places}. Show more unchanged lines."
}

fn explain_no_place(program: [Line], patterns: [Pattern], part: Int) -> Text {
  if program.is_empty() {
    return "This snippet shows existing code, but the program is empty. Is the starter file missing?"
  }

  pattern = patterns[part]
  if placing.first_match(program, pattern, 0, program.size) is none {
    return explain_missing(program, pattern)
  }

  match blaming.blame(program, patterns, part) {
    :order(start) => {
      "{code_of(pattern)} is at line {start + 1} of the program, which isn't below the code before the `...`."
    }
    :missing_part(missing) => explain_missing(program, missing)
    :missing_line(line) => "The line to remove, {shown(line)}, isn't in the program."
  }
}

// A pattern with no lines matches anywhere, so one that's at fault has some.
fn code_of(pattern: Pattern) -> Text { "The code that starts at {shown(pattern.lines[0].line)}" }

fn explain_missing(program: [Line], pattern: Pattern) -> Text {
  if pattern.lines.first_where(marked => is_indented_dots(program, marked.line)) is some(dots) {
    return "To leave code out, move {shown(dots.line)} to the left edge, with no mark."
  }

  start = closest_start(program, pattern) else return "{code_of(pattern)} isn't in the program."
  for offset, marked in pattern.lines {
    if program.get(start + offset)?.text != marked.line.text {
      return "This snippet matches no place. {difference(program, marked.line, start + offset)}"
    }
  }

  panic("a pattern that doesn't match differs at some line")
}

// Python has `...` as code, so it's only taken for a mistake if the program has no such line.
fn is_indented_dots(program: [Line], line: Line) -> Bool {
  snippets.is_dots(line.text.trim()) and not program.any(other => other.text == line.text)
}

// Guesses where the author meant a pattern to go, which may be partly outside the program. The
// guess is only for a message, and is none unless a third of the pattern's text is there.
fn closest_start(program: [Line], pattern: Pattern) -> Int? {
  wanted = pattern.lines.map(marked => marked.line.text.trim())
  present = program.map(line => line.text.trim())
  var best: Int? = none, best_score = wanted.sum(text => text.size) / 3
  for start in 1 - wanted.size..present.size {
    var score = 0
    for offset in max(0, -start)..min(wanted.size, present.size - start) {
      score += likeness(wanted[offset], present[start + offset])
    }

    if score > best_score {
      best = start
      best_score = score
    }
  }

  best
}

// Counts the bytes that two lines share at their starts and ends, and one more if that's all of
// both.
fn likeness(a: [u8], b: [u8]) -> Int {
  if a == b and not a.is_empty() { return a.size + 1 }

  size = min(a.size, b.size)
  var front = 0, back = 0
  while front < size and a[front] == b[front] { front += 1 }
  while front + back < size and a[a.size - 1 - back] == b[b.size - 1 - back] { back += 1 }
  front + back
}

// Compares a snippet's line with the program's, and says where that was written, since that's
// usually what the author changed.
fn difference(program: [Line], expected: Line, at: Int) -> Text {
  found = program.get(at) else {
    side = if at < 0 { "above the top" } else { "past the end" }
    return "At the closest, {shown(expected)} would be {side} of the program."
  }

  (wanted_indent, found_indent) = (indent_of(expected.text), indent_of(found.text))
  detail = if expected.text.trim() != found.text.trim() {
    "is {quote(found.text)}"
  } else if wanted_indent != found_indent {
    "starts with {describe_indent(found_indent)} instead of {describe_indent(wanted_indent)}"
  } else {
    "has different white space at its end"
  }

  source = "That line comes from {describe(found.origin)}."
  "It expects {shown(expected)}, but line {at + 1} of the program {detail}. {source}"
}

fn shown(line: Line) -> Text { "{quote(line.text)} ({describe(line.origin)})" }

fn describe(origin: Origin) -> Text {
  match origin {
    :starter(number) => "starter line {number}"
    :lesson(number) => "lesson line {number}"
  }
}
