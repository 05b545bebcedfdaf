// Reads a lesson's lines as blocks, one after another, and refuses the first that has a flaw.
import ./checkpoints
import ./fences
import ./flaws { Flaw, Unreadable }
import ./lessons { Definition, Heading, Snippet }
import ./markdown { Fence, Reader, opening_fence }
import ./names { Naming }
import ./raw_html { OpenSpan }
import ./snippets { Line }

pub type Found = snippet(Snippet) | heading(Heading) | definition(Definition) | nothing

// A fenced code block, a span of HTML such as a comment, or else one line. It's prose unless it's
// code, fenced or indented. `end` is the index of the line below it.
pub data Block { found: Found, is_prose: Bool, end: Int }

pub type Scanner { reader: Reader, naming: Naming }

pub fn Scanner.new(starter_names: [Text]) -> Scanner {
  Scanner { reader: Reader.new(), naming: Naming.new(starter_names) }
}

spec fn is_behind_margin(written: Text, margin: Str, line: Line) -> Bool {
  written.bytes == margin.bytes + line.text.bytes
    or line.text.is_empty() and written.trim_end() == margin.trim_end()
}

// Whether a snippet has each of the lesson's lines between its fences, less the margin, and no
// other.
pub spec fn is_written_in(lines: [Text], snippet: Snippet) -> Bool {
  first = snippet.start + 1
  0 < first
    and first + snippet.lines.size + 1 == snippet.end
    and snippet.end <= lines.size
    and every i, line in snippet.lines {
      line.origin is :lesson(number)
        and number == first + i + 1
        and is_behind_margin(lines[first + i], snippet.margin, line)
    }
}

// Reads the block that starts at `at`, which is where the one before it ended.
pub fn Scanner.read(edit self, lines: [Text], at: Int) -> Block {
  require 0 <= at < lines.size
  claim if succeeds and result.found is :snippet(snippet) { is_written_in(lines, snippet) }

  if checkpoints.is_introduction(lines[at]) { fail flaw_at(:old_checkpoint, at) }

  follows_bullet = @reader.is_in_empty_item()
  below = at + 1
  match @reader.read(lines[at], line_number: at + 1) {
    :fence(fence) => @code_block(lines, at, fence)
    // The pupil sees no snippet or heading in a comment, a <pre> or the like.
    :span(open) => @unfenced(:nothing, end_of_spans(lines, below, open, @reader))
    :heading(title, level, size) => {
      start = below - size
      margin = @reader.item_margin(lines[start])
      begins_item = follows_bullet and not margin.is_empty()
      @unfenced(:heading(Heading { title, level, start, end: below, margin, begins_item }), below)
    }
    :definition(label) => @unfenced(:definition(Definition { label, at }), below)
    :other => @unfenced(:nothing, below)
  }
}

fn Scanner.unfenced(self, take found: Found, end: Int) -> Block {
  Block { found, is_prose: not @reader.is_in_indented_code(), end }
}

fn Scanner.code_block(edit self, lines: [Text], start: Int, fence: Fence) -> Block {
  require 0 <= start < lines.size
  claim if succeeds and result.found is :snippet(snippet) { is_written_in(lines, snippet) }

  is_row_of_tildes = fence.bar.starts_with("~") and fence.info.is_empty()
  if is_row_of_tildes and @reader.is_in_html() { fail flaw_at(:tildes_in_html, start) }

  match fences.purpose_of(fence.info) {
    :unclear => fail flaw_at(:unclear_label, start)
    :illustration => {
      end = end_of_code(lines, start, fence.bar, @reader, is_snippet: false)
      Block { found: :nothing, is_prose: false, end }
    }
    :snippet(language) => {
      file = @naming.next_file(fences.file_names(fence.info), line_number: start + 1)
      end = end_of_code(lines, start, fence.bar, @reader, is_snippet: true)
      margin = margin_below(lines[start].cut_text(fence.bar).0)
      inside = lines_inside(lines, start + 1, end - 1, margin)
      snippet = Snippet { lines: inside, file, language, margin, start, end }
      Block { found: :snippet(snippet), is_prose: false, end }
    }
  }
}

fn flaw_at(flaw: Flaw, index: Int) -> Unreadable { Unreadable { flaw, line_number: index + 1 } }

// Returns the index after the first line, from `start` on, that leaves no span open. In indented
// code a span is only text, so it ends with that code at the latest.
fn end_of_spans(lines: [Text], start: Int, first: OpenSpan, reader: Reader) -> Int {
  var open = first
  for at in start..lines.size {
    if reader.is_indented() and reader.inside(lines[at]) is none { return at }
    open = raw_html.open_after(lines[at], at + 1, open) else return at + 1
  }

  if reader.is_indented() { return lines.size }
  flaw: Flaw = if open.span is :comment { :open_comment } else { :open_element }
  fail Unreadable { flaw, line_number: open.line_number }
}

// Returns the index after a code block. A snippet has to be closed by a fence, but an illustration
// may end with the list, the quote or the indented code that it's in.
fn end_of_code(lines: [Text], start: Int, bar: Str, reader: Reader, is_snippet: Bool) -> Int {
  require 0 <= start < lines.size
  claim if succeeds { start < result <= lines.size }
  claim if succeeds and is_snippet { start + 2 <= result }

  never_closed = flaw_at(:open_block, start)
  for at in start + 1..lines.size {
    line = reader.inside(lines[at]) else {
      if is_snippet { fail flaw_at(:outside_margin, at) }
      return at
    }

    if info_after(line, bar) == "" { return at + 1 }

    // If a snippet begins here, this block's closing fence was forgotten, and it would hide that
    // one. In a snippet, what looks like a margin is a mark and its code.
    content = if is_snippet { line } else { markdown.without_margin(line) }
    info = info_after(content, bar) else continue
    purpose = fences.purpose_of(info)
    if purpose is :snippet(_) { fail never_closed }

    // An illustration would also hide a label that has to be refused.
    if not is_snippet and purpose is :unclear { fail never_closed }
  }

  if is_snippet or not reader.is_nested() { fail never_closed }
  lines.size
}

// Returns none unless the line is a fence like `bar`, and at least as long.
fn info_after(line: Str, bar: Str) -> Text? {
  fence = try opening_fence(line)
  if fence.bar.starts_with(bar) { fence.info } else { none }
}

// A list's bullet or number is only on its first line. A tab after it takes up its room too.
fn margin_below(first_margin: Str) -> Text {
  var margin = "", bullet_size = 0
  for c in first_margin.chars {
    if c is ' ' | '\t' | '>' {
      if c == ' ' { margin.add(" ".repeat(bullet_size)) }
      margin.push_char(c)
      bullet_size = 0
    } else {
      bullet_size += 1
    }
  }

  margin
}

fn lines_inside(lines: [Text], start: Int, end: Int, margin: Str) -> List<Line> {
  claim if succeeds {
    result.size == max(end - start, 0) and every i, line in result {
      line.origin is :lesson(number)
        and number == start + i + 1
        and lines.get(start + i) is some(written)
        and is_behind_margin(written, margin, line)
    }
  }

  var inside = List<Line>()
  for at in start..end {
    // Editors trim the end of the margin from a blank line.
    text = if lines[at].starts_with(margin) {
      lines[at][margin.size..]
    } else if lines[at].trim_end() == margin.trim_end() {
      ""
    } else {
      fail flaw_at(:outside_margin, at)
    }

    inside.push(Line { text, origin: :lesson(at + 1) })
  }

  inside
}
