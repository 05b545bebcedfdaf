// Tells a pupil where a snippet goes.
import ./applying { Change, lines_after, lines_before, texts }
import ./snippets { MarkedLine }
import ./wording

// A hint has an edit for each run of changed lines, from the top of the program to the bottom.
pub data Hint { edits: List<Edit> }

// `line_number` is what the pupil's editor shows, once the edits above this one have been made.
pub data Edit {
  line_number: Int,
  above: Text?,
  removed: List<Text>,
  added: List<Text>,
  is_at_end: Bool,
}

// Whether all that an edit says is true of the program that the pupil is looking at.
spec fn describes(next: Edit, program: [Text]) -> Bool {
  start = next.line_number - 1
  end = start + next.removed.size
  0 <= start <= end <= program.size
    and next.removed == program[start..end]
    and next.above == program.get(start - 1)
    and next.is_at_end == (end == program.size)
}

// The program after a pupil makes this edit, or none if it tells them something untrue.
spec fn edited(program: [Text], next: Edit) -> [Text]? {
  if not describes(next, program) { return none }
  start = next.line_number - 1
  program[..start] + next.added + program[start + next.removed.size..]
}

pub spec fn obeyed(program: [Text], edits: [Edit]) -> [Text]? {
  last = edits.last() else return program
  edited(try obeyed(program, edits[..edits.size - 1]), last)
}

// The pupil's program once they've made the changes above `at`.
spec fn part_way(lines: [MarkedLine], at: Int) -> [Text] {
  if not 0 <= at <= lines.size { return [] }
  texts(lines_after(lines[..at])) + texts(lines_before(lines[at..]))
}

spec fn added_texts(lines: [MarkedLine]) -> [Text] {
  lines.filter(marked => marked.mark == :added).map(marked => marked.line.text)
}

pub fn hint_for(change: Change) -> Hint {
  claim obeyed(texts(lines_before(change.lines)), result.edits) == texts(lines_after(change.lines))

  // The pupil is asked to type just the added lines, in order.
  claim result.edits.flat_map(next => next.added) == added_texts(change.lines)

  lines = change.lines[..]
  var edits = List<Edit>(), line_number = 1, at = 0
  while at < lines.size {
    // A run of changes is taken whole, so the line above an edit is one that the pupil still has.
    invariant if 0 < at < lines.size {
      lines[at - 1].mark == :unchanged or lines[at].mark == :unchanged
    }

    invariant obeyed(texts(lines_before(lines)), edits) == part_way(lines, at)
    invariant edits.flat_map(done => done.added) == added_texts(lines[..at])

    if lines[at].mark == :unchanged {
      proof unchanged_line(lines, at)
      line_number += 1
      at += 1
      continue
    }

    end = at + (lines[at..].find_where(marked => marked.mark == :unchanged) else (lines.size - at))
    next = edit_for(lines, at, end, line_number)
    line_number += next.added.size
    edits.push(next)
    at = end
  }

  Hint { edits }
}

// Makes an edit of the changed lines `start..end`.
fn edit_for(lines: [MarkedLine], start: Int, end: Int, line_number: Int) -> Edit {
  proved require 0 <= start < end <= lines.size
  proved require start == 0 or lines[start - 1].mark == :unchanged
  proved require every marked in lines[start..end] { marked.mark != :unchanged }
  proved require end == lines.size or lines[end].mark == :unchanged
  proved require line_number == lines_after(lines[..start]).size + 1
  claim edited(part_way(lines, start), result) == part_way(lines, end)
  claim lines_after(lines[..end]).size == lines_after(lines[..start]).size + result.added.size
  claim added_texts(lines[..end]) == added_texts(lines[..start]) + result.added

  proof run_of_lines(lines, start, end)
  proof run_of_changes(lines[start..end])
  proof if start > 0 { unchanged_line(lines, start - 1) }
  proof if end < lines.size { unchanged_line(lines, end) }
  run = lines[start..end]
  next = Edit {
    line_number,
    above: lines.get(start - 1)?.line.text,
    removed: run.filter(marked => marked.mark != :added).map(marked => marked.line.text),
    added: run.filter(marked => marked.mark != :removed).map(marked => marked.line.text),
    is_at_end: end == lines.size,
  }

  prove next.removed == texts(lines_before(run))
  prove next.added == texts(lines_after(run))
  prove describes(next, part_way(lines, start))
  next
}

pub fn Hint.markdown(self, file: Str) -> Text {
  claim "> **Where:**".bytes.is_prefix_of(result.bytes)

  "> **Where:** {wording.in_file(file)}{@instructions()}"
}

fn Hint.instructions(self) -> Text {
  match @edits {
    [] => "There's nothing to change here."
    [only] => only.instruction()
    else => {
      var text = "Make these changes in order.\n>"
      for index, next in @edits { text.add("\n> {index + 1}. {next.instruction()}") }
      text
    }
  }
}

fn Edit.instruction(self) -> Text {
  if @added.is_empty() { return "Delete {@removed_lines()}." }

  new_lines = if @added.size == 1 { "1 new line" } else { "{@added.size} new lines" }
  action = if @removed.is_empty() {
    "Add {new_lines} {@position()}."
  } else {
    "Replace {@removed_lines()} with {new_lines}."
  }

  indent = wording.indent_of(@added[0])
  if indent.is_empty() or @added[0].is_blank() { return action }

  subject = if @added.size == 1 { "It" } else { "The first one" }
  "{action} {subject} starts with {wording.describe_indent(indent)}."
}

fn Edit.removed_lines(self) -> Text {
  first = wording.quote(@removed[0])
  if @removed.size == 1 { return "line {@line_number} ({first})" }

  "lines {@line_number} to {@line_number + @removed.size - 1} (starting at {first})"
}

fn Edit.position(self) -> Text {
  above = @above else return if @is_at_end { "to your empty file" } else { "at the very top" }
  below = "below line {@line_number - 1} ({wording.quote(above)})"
  if @is_at_end { "at the very end, {below}" } else { below }
}

proof fn run_of_lines(lines: [MarkedLine], start: Int, end: Int) {
  require 0 <= start <= end <= lines.size

  spec run = lines[start..end]
  claim texts(lines_after(lines[..end]))
    == texts(lines_after(lines[..start])) + texts(lines_after(run))
  claim texts(lines_before(lines[start..]))
    == texts(lines_before(run)) + texts(lines_before(lines[end..]))
  claim added_texts(lines[..end]) == added_texts(lines[..start]) + added_texts(run)

  prove lines[..end] == lines[..start] + run
}

proof fn unchanged_line(lines: [MarkedLine], at: Int) {
  require 0 <= at < lines.size, lines[at].mark == :unchanged

  spec text = lines[at].line.text
  claim texts(lines_after(lines[..at + 1])) == texts(lines_after(lines[..at])) + [text]
  claim texts(lines_before(lines[at..])) == [text] + texts(lines_before(lines[at + 1..]))
}

proof fn run_of_changes(run: [MarkedLine]) {
  require every marked in run { marked.mark != :unchanged }
  claim texts(lines_after(run)) == added_texts(run)
}
