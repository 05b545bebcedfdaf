// Finds the steps and the snippets in a lesson's Markdown.
import ./checkpoints
import ./fences
import ./flaws { Flaw, Unreadable }
import ./lessons { Definition, Heading, Lesson, Snippet, Step }
import ./markdown { Reader, opening_fence }
import ./names { Naming }
import ./raw_html { OpenSpan }
import ./snippets { Line }

spec fn is_behind_margin(written: Text, margin: Str, line: Line) -> Bool {
  written.bytes == margin.bytes + line.text.bytes
    or line.text.is_empty() and written.trim_end() == margin.trim_end()
}

// Whether a snippet has each of the lesson's lines between its fences, less the margin, and no
// other.
spec fn is_written_in(lines: [Text], snippet: Snippet) -> Bool {
  first = snippet.start + 1
  0 < first
    and first + snippet.lines.size + 1 == snippet.end
    and snippet.end <= lines.size
    and every i, line in snippet.lines {
      line.origin is :lesson(number)
        and number == first + i + 1
        and is_behind_margin(lines[first + i], snippet.margin, line)
    }
}

spec fn are_written_in(lines: [Text], shown: [Snippet]) -> Bool {
  every snippet in shown { is_written_in(lines, snippet) }
}

// No snippet's name may clash with those of the starter's files.
pub fn parse(text: Str, starter_names: [Text] = []) -> Lesson {
  claim if succeeds {
    every found in result.steps { are_written_in(result.lines, found.snippets) }
  }

  lines: List<Text> = text.lines().map(line => copy line)
  var steps = List<Step>(), step = Step { heading: none, end: lines.size }, at = 0
  var reader = Reader.new(), naming = Naming.new(starter_names), headings = List<Heading>()
  var prose = List<Int>(), definitions = List<Definition>()
  while at < lines.size {
    invariant at >= 0 and are_written_in(lines, step.snippets)
    invariant every found in steps { are_written_in(lines, found.snippets) }

    if checkpoints.is_introduction(lines[at]) {
      fail Unreadable { flaw: :old_checkpoint, line_number: at + 1 }
    }

    first = at
    follows_bullet = reader.is_in_empty_item()
    kind = reader.read(lines[at], at + 1)
    if kind is :fence(fence) {
      if reader.is_in_html() and fence.bar.starts_with("~") and fence.info.is_empty() {
        fail Unreadable { flaw: :tildes_in_html, line_number: at + 1 }
      }

      purpose = fences.purpose_of(fence.info)
      if purpose is :unclear {
        fail Unreadable { flaw: :unclear_label, line_number: at + 1 }
      }

      if purpose is :snippet(language) {
        file = naming.next_file(fences.file_names(fence.info), at + 1)
        end = end_of_block(lines, at, fence.bar, reader, is_snippet: true)
        margin = margin_below(lines[at].cut_text(fence.bar).0)
        inside = lines_inside(lines, at + 1, end - 1, margin)
        step.snippets.push(Snippet { lines: inside, file, language, margin, start: at, end })
        at = end
      } else {
        at = end_of_block(lines, at, fence.bar, reader, is_snippet: false)
      }
    } else if kind is :span(open) {
      // The pupil sees no snippet or heading in a comment, a <pre> or the like.
      at = end_of_spans(lines, at + 1, open, reader)
    } else {
      if kind is :definition(label) { definitions.push(Definition { label, at }) }
      at += 1
      if kind is :heading(title, level, size) {
        start = at - size
        margin = reader.item_margin(lines[start])
        begins_item = follows_bullet and not margin.is_empty()
        heading = Heading { title, level, start, end: at, margin, begins_item }
        headings.push(heading)
        steps.push(Step { ..step, end: start, next: heading })
        step = Step { heading, end: lines.size }
      }
    }

    if kind is not :fence(_) and not reader.is_in_indented_code() {
      for index in first..at { prose.push(index) }
    }
  }

  steps.push(step)
  steps.retain(section => not section.snippets.is_empty())
  Lesson { lines, prose, headings, definitions, steps }
}

// Returns the index after the first line, from `start` on, that leaves no span open. In indented
// code a span is only text, so it ends with that code at the latest.
fn end_of_spans(lines: [Text], start: Int, first: OpenSpan, reader: Reader) -> Int {
  var open = first
  for at in start..lines.size {
    if reader.is_indented() and reader.inside(lines[at]) is none { return at }
    open = raw_html.open_after(lines[at], at + 1, open) else return at + 1
  }

  if reader.is_indented() { return lines.size }
  flaw: Flaw = if open.span is :comment { :open_comment } else { :open_element }
  fail Unreadable { flaw, line_number: open.line_number }
}

// A list's bullet or number is only on its first line. A tab after it takes up its room too.
fn margin_below(first_margin: Str) -> Text {
  var margin = "", bullet_size = 0
  for c in first_margin.chars {
    if c is ' ' | '\t' | '>' {
      if c == ' ' { margin.add(" ".repeat(bullet_size)) }
      margin.push_char(c)
      bullet_size = 0
    } else {
      bullet_size += 1
    }
  }

  margin
}

// Returns the index after a code block. A snippet has to be closed by a fence, but an illustration
// may end with the list, the quote or the indented code that it's in.
fn end_of_block(lines: [Text], start: Int, bar: Str, reader: Reader, is_snippet: Bool) -> Int {
  require 0 <= start < lines.size
  claim if succeeds { start < result <= lines.size }
  claim if succeeds and is_snippet { start + 2 <= result }

  never_closed = Unreadable { flaw: :open_block, line_number: start + 1 }
  for at in start + 1..lines.size {
    line = reader.inside(lines[at]) else {
      if is_snippet {
        fail Unreadable { flaw: :outside_margin, line_number: at + 1 }
      }

      return at
    }

    if info_after(line, bar) == "" { return at + 1 }

    // If a snippet begins here, this block's closing fence was forgotten, and it would hide that
    // one. In a snippet, what looks like a margin is a mark and its code.
    content = if is_snippet { line } else { markdown.without_margin(line) }
    info = info_after(content, bar) else continue
    purpose = fences.purpose_of(info)
    if purpose is :snippet(_) { fail never_closed }

    // An illustration would also hide a label that has to be refused.
    if not is_snippet and purpose is :unclear { fail never_closed }
  }

  if is_snippet or not reader.is_nested() { fail never_closed }
  lines.size
}

// Returns none unless the line is a fence like `bar`, and at least as long.
fn info_after(line: Str, bar: Str) -> Text? {
  fence = try opening_fence(line)
  if fence.bar.starts_with(bar) { fence.info } else { none }
}

fn lines_inside(lines: [Text], start: Int, end: Int, margin: Str) -> List<Line> {
  claim if succeeds {
    result.size == max(end - start, 0) and every i, line in result {
      line.origin is :lesson(number)
        and number == start + i + 1
        and lines.get(start + i) is some(written)
        and is_behind_margin(written, margin, line)
    }
  }

  var inside = List<Line>()
  for at in start..end {
    // Editors trim the end of the margin from a blank line.
    text = if lines[at].starts_with(margin) {
      lines[at][margin.size..]
    } else if lines[at].trim_end() == margin.trim_end() {
      ""
    } else {
      fail Unreadable { flaw: :outside_margin, line_number: at + 1 }
    }

    inside.push(Line { text, origin: :lesson(at + 1) })
  }

  inside
}
