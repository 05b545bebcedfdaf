// The reasons to refuse a lesson's Markdown.

pub table Flaw   | message: Str {
  open_block     | "this code block is never closed"
  open_comment   | "this comment is never closed"
  open_element   | "this HTML element is never closed"
  outside_margin | "this line isn't indented like the start of its code block"
  unclear_label  | "this block's label is unclear: open a snippet with `diff`, or an illustration with `text`"
  tildes_in_html | "this row of `~` would open a code block inside HTML: use `<hr>` for a divider, or put a blank line above code"
  old_checkpoint | "this lesson already has printed checkpoints, so run the original"
  missing_name   | "the first snippet needs `file=NAME`, since a later one names its file"
  two_names      | "this snippet has more than one `file=NAME`"
  bad_name       | "each part of a file's name has to be ASCII letters, digits, `_`, `-` and `.`, and can't be empty or begin with `.`"
  clashing_name  | "this file's name clashes with another in the lesson or the starter: they differ only in case, or one is the other's folder"
}

// A flaw in the Markdown that could hide a snippet, change what's in one, or pass for checked code.
pub data Unreadable { flaw: Flaw, line_number: Int }
