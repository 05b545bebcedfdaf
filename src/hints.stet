// Tells a pupil where a snippet goes.
import ./applying { Change }
import ./wording

// A hint has an edit for each run of changed lines, from the top of the program to the bottom.
pub data Hint { edits: List<Edit> }

// `line_number` is what the pupil's editor shows, once the edits above this one have been made.
pub data Edit {
  line_number: Int,
  above: Text?,
  removed: List<Text>,
  added: List<Text>,
  is_at_end: Bool,
}

pub fn hint_for(change: Change) -> Hint {
  var edits = List<Edit>(), line_number = 1, at = 0
  for run in change.lines.chunks_by(marked => marked.mark == :unchanged) {
    if run[0].mark != :unchanged {
      edits.push(Edit {
        line_number,
        above: change.lines.get(at - 1)?.line.text,
        removed: run.filter(marked => marked.mark == :removed).map(marked => marked.line.text),
        added: run.filter(marked => marked.mark == :added).map(marked => marked.line.text),
        is_at_end: at + run.size == change.lines.size,
      })
    }

    line_number += run.count(marked => marked.mark != :removed)
    at += run.size
  }

  Hint { edits }
}

pub fn Hint.markdown(self) -> Text {
  match @edits {
    [] => "> **Where:** There's nothing to change here."
    [only] => "> **Where:** {only.instruction()}"
    else => {
      var text = "> **Where:** Make these changes in order.\n>"
      for index, next in @edits { text.add("\n> {index + 1}. {next.instruction()}") }
      text
    }
  }
}

fn Edit.instruction(self) -> Text {
  if @added.is_empty() { return "Delete {@removed_lines()}." }

  new_lines = if @added.size == 1 { "1 new line" } else { "{@added.size} new lines" }
  action = if @removed.is_empty() {
    "Add {new_lines} {@position()}."
  } else {
    "Replace {@removed_lines()} with {new_lines}."
  }

  indent = wording.indent_of(@added[0])
  if indent.is_empty() or @added[0].is_blank() { return action }

  subject = if @added.size == 1 { "It" } else { "The first one" }
  "{action} {subject} starts with {wording.describe_indent(indent)}."
}

fn Edit.removed_lines(self) -> Text {
  first = wording.quote(@removed[0])
  if @removed.size == 1 { return "line {@line_number} ({first})" }

  "lines {@line_number} to {@line_number + @removed.size - 1} (starting at {first})"
}

fn Edit.position(self) -> Text {
  above = @above else return if @is_at_end { "to your empty file" } else { "at the very top" }
  below = "below line {@line_number - 1} ({wording.quote(above)})"
  if @is_at_end { "at the very end, {below}" } else { below }
}
