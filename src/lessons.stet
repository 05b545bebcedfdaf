// Finds the steps and the snippets in a lesson's Markdown.
import ./checkpoints
import ./fences
import ./flaws { Flaw, Unreadable }
import ./markdown { Reader, opening_fence }
import ./names { Naming, unnamed }
import ./raw_html { OpenSpan }
import ./snippets { Line }

// `start` and `end` are the range of the lesson's lines that hold it, with both fences. The margin
// is what a list or a quote puts in front of each of them.
pub data Snippet {
  lines: List<Line>,
  file: Text,
  language: Text,
  margin: Text,
  start: Int,
  end: Int,
}

pub fn Snippet.has_changes(self) -> Bool { @lines.any(line => line.text.get(0) is some('+' | '-')) }

// `start` and `end` are the range of its lines. The highest level is 1. The margin is its
// indentation, if it's in a list's item, and it begins that item if only a bullet or a number is
// above it.
pub data Heading { title: Text, level: Int, start: Int, end: Int, margin: Text, begins_item: Bool }

// The lines from a heading up to `end`, where the next one starts or the lesson is over. Only those
// above the first heading have none of their own.
pub data Step { heading: Heading?, snippets: List<Snippet> = [], next: Heading? = none, end: Int }

pub fn Step.start(self) -> Int { @heading?.start else 0 }

// A link's definition, and the index of its line.
pub data Definition { label: Text, at: Int }

// Every step has a snippet, so some sections have only a heading. `prose` has the indexes of the
// lines that are outside code blocks.
pub data Lesson {
  lines: List<Text>,
  prose: List<Int>,
  headings: List<Heading>,
  definitions: List<Definition>,
  steps: List<Step>,
}

pub fn Lesson.has_names(self) -> Bool { @steps.any(step => step.snippets[0].file != unnamed) }

// A file that snippets change. `first_step` is the number, from 1, of the first step that does.
pub data File { name: Text, language: Text, first_step: Int }

// Whether this step isn't left out, and has a snippet for the file.
spec fn names_file(steps: [Step], left_out: Set<Int>, index: Int, name: Text) -> Bool {
  step = steps.get(index) else return false
  not left_out.has(step.start()) and any snippet in step.snippets { snippet.file == name }
}

spec fn is_named_by(files: [File], number: Int, name: Text) -> Bool {
  any file in files { file.name == name and file.first_step <= number }
}

// Lists the files in the order first named, by the steps whose first lines aren't in `left_out`.
pub fn Lesson.files(self, left_out: Set<Int>) -> List<File> {
  // A file counts from the first of those steps that has a snippet for it, and no sooner.
  claim every file in result { names_file(@steps, left_out, file.first_step - 1, file.name) }
  claim every index: Int, name: Text {
    if names_file(@steps, left_out, index, name) { is_named_by(result, index + 1, name) }
  }

  languages = @languages()
  var files = List<File>(), named = Set<Text>()
  for index, step in @steps {
    if left_out.has(step.start()) { continue }
    for at, snippet in step.snippets {
      invariant every name in named { is_named_by(files, index + 1, name) }
      invariant every i in 0..at { named.has(step.snippets[i].file) }
      invariant every done in 0..index {
        every name: Text {
          if names_file(@steps, left_out, done, name) { is_named_by(files, done + 1, name) }
        }
      }

      name = snippet.file
      if named.has(name) { continue }
      named.add(name)
      files.push(File { name, language: languages.get(name) else "", first_step: index + 1 })
    }
  }

  files
}

// A file's language is the first that any of its snippets gives, if one does.
fn Lesson.languages(self) -> Map<Text, Text> {
  var languages = Map<Text, Text>()
  for step in @steps {
    for snippet in step.snippets {
      if not snippet.language.is_empty() {
        _ = languages.get_or_insert(snippet.file, snippet.language)
      }
    }
  }

  languages
}

spec fn is_behind_margin(written: Text, margin: Str, line: Line) -> Bool {
  written.bytes == margin.bytes + line.text.bytes
    or line.text.is_empty() and written.trim_end() == margin.trim_end()
}

// Whether a snippet has each of the lesson's lines between its fences, less the margin, and no
// other.
spec fn is_written_in(lines: [Text], snippet: Snippet) -> Bool {
  first = snippet.start + 1
  0 < first
    and first + snippet.lines.size + 1 == snippet.end
    and snippet.end <= lines.size
    and every i, line in snippet.lines {
      line.origin is :lesson(number)
        and number == first + i + 1
        and is_behind_margin(lines[first + i], snippet.margin, line)
    }
}

spec fn are_written_in(lines: [Text], shown: [Snippet]) -> Bool {
  every snippet in shown { is_written_in(lines, snippet) }
}

// No snippet's name may clash with those of the starter's files.
pub fn parse(text: Str, starter_names: [Text] = []) -> Lesson {
  claim if succeeds {
    every found in result.steps { are_written_in(result.lines, found.snippets) }
  }

  lines: List<Text> = text.lines().map(line => copy line)
  var steps = List<Step>(), step = Step { heading: none, end: lines.size }, at = 0
  var reader = Reader.new(), naming = Naming.new(starter_names), headings = List<Heading>()
  var prose = List<Int>(), definitions = List<Definition>()
  while at < lines.size {
    invariant at >= 0 and are_written_in(lines, step.snippets)
    invariant every found in steps { are_written_in(lines, found.snippets) }

    if checkpoints.is_introduction(lines[at]) {
      fail Unreadable { flaw: :old_checkpoint, line_number: at + 1 }
    }

    first = at
    follows_bullet = reader.is_in_empty_item()
    kind = reader.read(lines[at], at + 1)
    if kind is :fence(fence) {
      if reader.is_in_html() and fence.bar.starts_with("~") and fence.info.is_empty() {
        fail Unreadable { flaw: :tildes_in_html, line_number: at + 1 }
      }

      purpose = fences.purpose_of(fence.info)
      if purpose is :unclear {
        fail Unreadable { flaw: :unclear_label, line_number: at + 1 }
      }

      if purpose is :snippet(language) {
        file = naming.next_file(fences.file_names(fence.info), at + 1)
        end = end_of_block(lines, at, fence.bar, reader, is_snippet: true)
        margin = margin_below(lines[at].cut_text(fence.bar).0)
        inside = lines_inside(lines, at + 1, end - 1, margin)
        step.snippets.push(Snippet { lines: inside, file, language, margin, start: at, end })
        at = end
      } else {
        at = end_of_block(lines, at, fence.bar, reader, is_snippet: false)
      }
    } else if kind is :span(open) {
      // The pupil sees no snippet or heading in a comment, a <pre> or the like.
      at = end_of_spans(lines, at + 1, open, reader)
    } else {
      if kind is :definition(label) { definitions.push(Definition { label, at }) }
      at += 1
      if kind is :heading(title, level, size) {
        start = at - size
        margin = reader.item_margin(lines[start])
        begins_item = follows_bullet and not margin.is_empty()
        heading = Heading { title, level, start, end: at, margin, begins_item }
        headings.push(heading)
        steps.push(Step { ..step, end: start, next: heading })
        step = Step { heading, end: lines.size }
      }
    }

    if kind is not :fence(_) and not reader.is_in_indented_code() {
      for index in first..at { prose.push(index) }
    }
  }

  steps.push(step)
  steps.retain(section => not section.snippets.is_empty())
  Lesson { lines, prose, headings, definitions, steps }
}

// Returns the index after the first line, from `start` on, that leaves no span open. In indented
// code a span is only text, so it ends with that code at the latest.
fn end_of_spans(lines: [Text], start: Int, first: OpenSpan, reader: Reader) -> Int {
  var open = first
  for at in start..lines.size {
    if reader.is_indented() and reader.inside(lines[at]) is none { return at }
    open = raw_html.open_after(lines[at], at + 1, open) else return at + 1
  }

  if reader.is_indented() { return lines.size }
  flaw: Flaw = if open.span is :comment { :open_comment } else { :open_element }
  fail Unreadable { flaw, line_number: open.line_number }
}

// A list's bullet or number is only on its first line. A tab after it takes up its room too.
fn margin_below(first_margin: Str) -> Text {
  var margin = "", bullet_size = 0
  for c in first_margin.chars {
    if c is ' ' | '\t' | '>' {
      if c == ' ' { margin.add(" ".repeat(bullet_size)) }
      margin.push_char(c)
      bullet_size = 0
    } else {
      bullet_size += 1
    }
  }

  margin
}

// Returns the index after a code block. A snippet has to be closed by a fence, but an illustration
// may end with the list, the quote or the indented code that it's in.
fn end_of_block(lines: [Text], start: Int, bar: Str, reader: Reader, is_snippet: Bool) -> Int {
  require 0 <= start < lines.size
  claim if succeeds { start < result <= lines.size }
  claim if succeeds and is_snippet { start + 2 <= result }

  never_closed = Unreadable { flaw: :open_block, line_number: start + 1 }
  for at in start + 1..lines.size {
    line = reader.inside(lines[at]) else {
      if is_snippet {
        fail Unreadable { flaw: :outside_margin, line_number: at + 1 }
      }

      return at
    }

    if info_after(line, bar) == "" { return at + 1 }

    // If a snippet begins here, this block's closing fence was forgotten, and it would hide that
    // one. In a snippet, what looks like a margin is a mark and its code.
    content = if is_snippet { line } else { markdown.without_margin(line) }
    info = info_after(content, bar) else continue
    purpose = fences.purpose_of(info)
    if purpose is :snippet(_) { fail never_closed }

    // An illustration would also hide a label that has to be refused.
    if not is_snippet and purpose is :unclear { fail never_closed }
  }

  if is_snippet or not reader.is_nested() { fail never_closed }
  lines.size
}

// Returns none unless the line is a fence like `bar`, and at least as long.
fn info_after(line: Str, bar: Str) -> Text? {
  fence = try opening_fence(line)
  if fence.bar.starts_with(bar) { fence.info } else { none }
}

fn lines_inside(lines: [Text], start: Int, end: Int, margin: Str) -> List<Line> {
  claim if succeeds {
    result.size == max(end - start, 0) and every i, line in result {
      line.origin is :lesson(number)
        and number == start + i + 1
        and lines.get(start + i) is some(written)
        and is_behind_margin(written, margin, line)
    }
  }

  var inside = List<Line>()
  for at in start..end {
    // Editors trim the end of the margin from a blank line.
    text = if lines[at].starts_with(margin) {
      lines[at][margin.size..]
    } else if lines[at].trim_end() == margin.trim_end() {
      ""
    } else {
      fail Unreadable { flaw: :outside_margin, line_number: at + 1 }
    }

    inside.push(Line { text, origin: :lesson(at + 1) })
  }

  inside
}
