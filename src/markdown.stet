// Follows Markdown's lists and quotes line by line, since they decide where a block ends.
//
// It keeps to CommonMark, except that a fence counts however far it's indented, as it does for
// publishers that indent their tips and tabs. So indented code is a container too.
import ./links
import ./raw_html { OpenSpan }
import ./wording { indent_of }

type Container = quote | item(width: Int) | indent

// The Markdown block that the next line may go on with. A paragraph's lines are those after any
// definitions of links that it begins with. Indented text is what CommonMark takes for more of a
// paragraph, though it's read here as an `:indent`.
type Open = nothing | empty_item | paragraph(lines: List<Text>) | indented_text

// The block of HTML that's open. `depth` counts the containers around it.
type Html =
  | closed
  | block(depth: Int)
  // A fence in the block opened a container, which has now ended. CommonMark is still in the block,
  // but its lines are read here as Markdown.
  | interrupted(depth: Int)
  // The lines are read here as HTML, but it began in an `:indent`, so CommonMark has no block.
  | indented

pub type Reader { containers: List<Container>, open: Open, html: Html }

pub data Fence { bar: Text, info: Text }

// `size` counts a heading's lines, of which the one just read is the last.
pub type LineKind =
  | heading(title: Text, level: Int, size: Int)
  | fence(Fence)
  | span(OpenSpan)
  | definition(label: Text)
  | other

// A line, with its tabs as spaces, taken apart at its margins. In `>   - a` below `> - b`, two
// containers are kept, `rest` is `- a`, one item is opened, and `content` is `a`.
data Split { kept: Int, keeps_all: Bool, rest: Str, opened: List<Container>, content: Str }

fn Split.is_blank(self) -> Bool { @rest.is_empty() }

fn Split.opens_item_or_quote(self) -> Bool { @opened.any(container => container is not :indent) }

// What a line's content would begin, if it didn't go on with the block above it.
type Leaf = fence(Fence) | html_block | html_span | text | other

const blanks = ascii_set(" \t")

pub fn Reader.new() -> Reader { Reader { containers: [], open: :nothing, html: :closed } }

// Takes the next line that's outside any code block, comment or other span of HTML. As in
// CommonMark, the open block gets the line first, and only a line that it declines begins another.
pub fn Reader.read(edit self, written: Str, line_number: Int) -> LineKind {
  spaced = with_spaces(written)
  line = split(@containers, spaced)

  // Many publishers show a code block that's right below a tag, so HTML declines a fence.
  @html = @html.continued_by(line)
  if @html.takes_lines() and opening_fence(line.content) is none {
    return html_kind(written, line_number)
  }

  if @open is :empty_item and line.keeps_all and line.is_blank() { return @end_empty_item() }

  // An underline comes before the rest, where `---` would be a rule, `-` a bullet and `===` text.
  if line.keeps_all and is_underline(line.rest) and @underlined_kind(line.rest) is some(kind) {
    @open = :nothing
    return kind
  }

  leaf = @leaf_of(line)
  if @continues_paragraph(line, leaf) and edit @open is :paragraph(lines) {
    return add_text(edit lines, line.rest.trim_start())
  }

  @begin_block(line, leaf)
  @read_first_line(line, leaf, written, line_number)
}

fn split(containers: [Container], spaced: Str) -> Split {
  (kept, start) = continued(containers, spaced)
  rest = spaced[start..]
  (opened, content) = open_containers(rest)
  Split { kept, keeps_all: kept == containers.size, rest, opened, content }
}

// A block of HTML ends at a blank line, or with a container that's around it.
fn Html.continued_by(self, line: Split) -> Html {
  if line.is_blank() { return :closed }
  if line.keeps_all { return self }

  match self {
    :block(depth) | :interrupted(depth) if depth <= line.kept => :interrupted(depth)
    else => :closed
  }
}

fn Html.takes_lines(self) -> Bool { self is :block(_) | :indented }

// Other items go on past a blank line, but not one that has nothing in it yet.
fn Reader.end_empty_item(edit self) -> LineKind {
  _ = @containers.pop()
  @open = :nothing
  :other
}

// Returns none unless there's a paragraph with some text to underline.
fn Reader.underlined_kind(self, underline: Str) -> LineKind? {
  :paragraph(lines) = @open else return none
  if lines.is_empty() { return none }

  looks_like_list = lines.any(text => bullet_width(text) is not none)
  if @is_nested() or looks_like_list { return :other }

  level = if underline.ends_with("=") { 1 } else { 2 }
  :heading(lines.join(" "), level, lines.size + 1)
}

fn Reader.leaf_of(self, line: Split) -> Leaf {
  if opening_fence(line.content) is some(fence) { return :fence(fence) }

  is_in_paragraph = @open is :paragraph(_) and not line.opens_item_or_quote()
  if raw_html.begins_block(line.content, is_in_paragraph) { return :html_block }
  if raw_html.begins_span(line.content) { return :html_span }
  if is_text(line.content) { :text } else { :other }
}

fn Reader.continues_paragraph(self, line: Split, leaf: Leaf) -> Bool {
  if @open is not :paragraph(_) { return false }

  // These count whatever marks are in front of them, since they may be a snippet or hide one.
  if leaf is :fence(_) | :html_block | :html_span { return false }

  // A paragraph's later lines needn't have its margin, and may be indented by any amount.
  if leaf is :text and not line.opens_item_or_quote() { return true }

  // In a list or a quote, a bullet or a `#` that's four spaces too far right is only text. Outside
  // them it opens an `:indent`, since it may be part of an indented tip.
  if @is_nested() and line.opened.first() == :indent { return true }

  line.keeps_all and is_bullet_that_cannot_interrupt(line.rest)
}

// Ends the open block and the containers that the line doesn't keep, and opens the line's own.
fn Reader.begin_block(edit self, line: Split, leaf: Leaf) {
  follows_text = @open is :paragraph(_) | :indented_text
  @containers.truncate(line.kept)
  @containers.extend(line.opened)
  if leaf is :html_block { @html = @html_after_tag() }

  @open = if @html.takes_lines() {
    :nothing
  } else if leaf is :text and not @is_indented() {
    :paragraph([])
  } else if follows_text and @containers.first() == :indent and not line.is_blank() {
    :indented_text
  } else if line.content.is_empty() and line.opened.last() is some(:item(_)) {
    :empty_item
  } else {
    :nothing
  }
}

// A tag inside CommonMark's block goes on with that one.
fn Reader.html_after_tag(self) -> Html {
  match @html {
    :block(depth) | :interrupted(depth) => :block(depth)
    :closed | :indented => if @is_indented() { :indented } else { :block(@containers.size) }
  }
}

// Reads the line with which a block has just begun.
fn Reader.read_first_line(
  edit self,
  line: Split,
  take leaf: Leaf,
  written: Str,
  line_number: Int,
) -> LineKind {
  if edit @open is :paragraph(lines) { return add_text(edit lines, line.content) }

  match take leaf {
    :fence(fence) => :fence(fence)
    :html_block | :html_span => html_kind(written, line_number)
    :text => :other
    // In a list's item, a heading may be indented by any amount that doesn't make it code.
    :other => if @is_indented() { :other } else { plain_kind(written[written.skip(0, blanks)..]) }
  }
}

fn add_text(edit paragraph: List<Text>, text: Str) -> LineKind {
  if paragraph.is_empty() and links.defined_label(text) is some(label) { return :definition(label) }
  paragraph.push(text)
  :other
}

fn html_kind(written: Str, line_number: Int) -> LineKind {
  open = raw_html.open_after(written, line_number, none) else return plain_kind(written)
  :span(open)
}

fn plain_kind(written: Str) -> LineKind {
  if hash_heading(written) is some((title, level)) { :heading(title, level, 1) } else { :other }
}

pub fn Reader.is_nested(self) -> Bool { not @containers.is_empty() }

// Whether the last line was four or more spaces past its margin, however CommonMark would show it.
pub fn Reader.is_indented(self) -> Bool { @containers.has(:indent) }

// Whether CommonMark shows the last line as code. One that's indented may instead be part of a
// block of HTML, or more of a paragraph.
pub fn Reader.is_in_indented_code(self) -> Bool {
  @is_indented() and not @is_in_html() and @open is not :indented_text
}

// Whether CommonMark has the last line in a block of HTML.
pub fn Reader.is_in_html(self) -> Bool { @html is :block(_) | :interrupted(_) }

pub fn Reader.is_in_empty_item(self) -> Bool { @open is :empty_item }

// Returns the indentation of the line that was just read, if it's in a list's item, and else "".
pub fn Reader.item_margin(self, written: Str) -> Text {
  if @containers.any(container => container is :item(_)) { indent_of(written) } else { "" }
}

// Returns a line without the margins of the open containers, or none if it ends one of them.
pub fn Reader.inside(self, written: Str) -> Text? {
  line = with_spaces(written)
  (kept, start) = continued(@containers, line)
  if kept < @containers.size { return none }
  line[start..]
}

// Returns a line without its indentation, quote marks, bullets and list numbers.
pub fn without_margin(line: Str) -> Text { open_containers(line).1 }

// Replaces each tab with spaces up to the next stop, and trims the end.
fn with_spaces(written: Str) -> Text {
  if not written.has('\t') { return written.trim_end() }

  var line = ""
  for piece in written.split('\t') {
    line.add(piece)
    line.add(" ".repeat(4 - line.size % 4))
  }

  line.trim_end()
}

// Counts the containers that go on in this line, and the bytes of their margins.
fn continued(containers: [Container], line: Str) -> (Int, Int) {
  var at = 0
  for index, container in containers {
    rest = line[at..]
    size = match container {
      :quote => quote_mark_size(rest)
      :item(width) => indent_size(rest, width)
      :indent => indent_size(rest, 4)
    }

    at += size else return (index, at)
  }

  (containers.size, at)
}

// Returns the containers that begin on a line, and what follows their marks.
fn open_containers(line: Str) -> (List<Container>, Str) {
  var opened = List<Container>(), at = 0
  loop {
    rest = line[at..]
    if rest.starts_with("    ") {
      opened.push(:indent)
      at += 4
    } else if quote_mark_size(rest) is some(size) {
      opened.push(:quote)
      at += size
    } else if bullet_width(rest) is some(width) {
      opened.push(:item(width))
      at += min(width, rest.size)
    } else {
      return (opened, rest.trim_start())
    }
  }
}

// A blank line needs no indentation.
fn indent_size(line: Str, width: Int) -> Int? {
  if line.is_empty() { return 0 }
  if line.first_bytes(width).skip(0, " ") == width { width } else { none }
}

fn quote_mark_size(line: Str) -> Int? {
  at = line.skip(0, " ")
  if at > 3 or line.get(at) != '>' { return none }
  if line.get(at + 1) == ' ' { at + 2 } else { at + 1 }
}

const digits = ascii_set("0123456789")
const max_number_size = 9  // This is CommonMark's limit on the digits of an item's number.

// Returns the column where the text of a list's item begins.
fn bullet_width(line: Str) -> Int? {
  start = line.skip(0, " ")
  at = line.skip(start, digits)
  mark = try line.get(at)
  is_bullet = if at == start { mark is '-' | '+' | '*' } else { mark is '.' | ')' }
  if not is_bullet or at - start > max_number_size or is_rule(line) { return none }

  // After more than four spaces, the item begins with indented code.
  end = line.skip(at + 1, " ")
  spaces = end - (at + 1)
  if spaces == 0 and end < line.size { return none }
  if spaces is 1..=4 { end } else { at + 2 }
}

// An item can't interrupt a paragraph if it's empty, or has a number other than 1.
fn is_bullet_that_cannot_interrupt(line: Str) -> Bool {
  width = bullet_width(line) else return false
  start = line.skip(0, " ")
  width > line.size
    or line[start..line.skip(start, digits)].to_int() is some(number) and number != 1
}

// Takes content that's neither a fence nor HTML.
fn is_text(content: Str) -> Bool {
  not content.is_empty() and hash_heading(content) is none and not is_rule(content)
}

fn is_rule(line: Str) -> Bool {
  mark = line.trim_start().get(0) else return false
  mark is '-' | '*' | '_'
    and line.bytes.all(c => c == mark or c == ' ')
    and line.bytes.count(c => c == mark) >= 3
}

fn is_underline(line: Str) -> Bool {
  start = line.skip(0, " ")
  start <= 3
    and start < line.size
    and max(line.skip(start, "="), line.skip(start, "-")) == line.size
}

// Returns the title and the level of a heading that begins with `#`.
fn hash_heading(line: Str) -> (Text, Int)? {
  indent = line.skip(0, " ")
  end = line.skip(indent, "#")
  if indent > 3 or end - indent is not 1..=6 { return none }
  if line.get(end) is some(next) and not next.is_space() { return none }
  (line[end..].trim(), end - indent)
}

pub fn opening_fence(line: Str) -> Fence? {
  start = line.skip(0, " ")
  end = max(line.skip(start, "`"), line.skip(start, "~"))
  info = line[end..].trim()
  if start > 3 or end - start < 3 or line[start] == '`' and info.has('`') { return none }
  Fence { bar: line[start..end], info }
}
