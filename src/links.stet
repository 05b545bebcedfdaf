// Finds the labels that tie a link to its definition, such as `[cat]: cat.png "A cat"`. Definitions
// are read as in CommonMark, but only if they're written on one line.
import unicode

const max_label_chars = 999  // This limit is CommonMark's.

// Labels that differ only in case or spacing have the same key.
fn key_of(label: Str) -> Text { unicode.fold_full(label.words().list().join(" ")) }

// Returns the key of each `[label]` in a text. One may run over several lines of a paragraph.
pub fn labels_in(text: Str) -> Set<Text> {
  var labels = Set<Text>()
  for paragraph in text.split_text("\n\n") {
    var start: Int? = none, at = 0
    while at < paragraph.size {
      next = next_index(paragraph, at)
      if paragraph[at] == ']' and start.take() is some(from) {
        labels.add(key_of(paragraph[from..at]))
      }

      // Inside a label, an escaped bracket is part of it.
      if paragraph[at] == '[' or start is none and paragraph[next - 1] == '[' { start = next }
      at = next
    }
  }

  labels
}

// Returns the key that a line defines. The line has no tabs, and no white space around it.
pub fn defined_label(line: Str) -> Text? {
  (label, after_label) = try enclosed(line, '[', ']')
  target = try after_label.strip_prefix(":")
  rest = try after_target(target.trim_start())
  if label.is_blank() or label.char_count() > max_label_chars { return none }
  ends_well = rest.is_empty() or rest.starts_with(" ") and is_title(rest.trim_start())
  if ends_well { key_of(label) } else { none }
}

// Returns what follows the target that a text begins with.
fn after_target(text: Str) -> Str? {
  if text.starts_with("<") { return (try enclosed(text, '<', '>')).1 }

  var at = 0, depth = 0
  while at < text.size and text[at] > ' ' and text[at] != 0x7f and depth >= 0 {
    if text[at] == '(' { depth += 1 }
    if text[at] == ')' { depth -= 1 }
    at = next_index(text, at)
  }

  if at > 0 and depth == 0 { text[at..] } else { none }
}

fn is_title(text: Str) -> Bool {
  found = enclosed(text, '"', '"') else enclosed(text, '\'', '\'') else enclosed(text, '(', ')')
  found is some((_, rest)) and rest.is_empty()
}

// Returns what's between a pair of marks at the start of a text, and what follows them. Between
// them, either mark has to be escaped.
fn enclosed(text: Str, opening: u8, closing: u8) -> (Str, Str)? {
  if text.get(0) != opening { return none }

  var at = 1
  while at < text.size and text[at] != opening and text[at] != closing { at = next_index(text, at) }
  if text.get(at) == closing { (text[1..at], text[at + 1..]) } else { none }
}

// Steps past one byte, or past a backslash and the mark that it escapes.
fn next_index(text: Str, at: Int) -> Int {
  if text[at] == '\\' and text.get(at + 1) is some('!'..='~') { at + 2 } else { at + 1 }
}
