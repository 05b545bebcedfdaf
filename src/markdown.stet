// Follows Markdown's lists and quotes line by line, since they decide where a block ends.
//
// It keeps to CommonMark, except that a fence counts however far it's indented, as it does for
// publishers that indent their tips and tabs. So indented code is a container too.
import ./links
import ./raw_html { OpenSpan }
import ./wording { indent_of }

type Container = quote | item(width: Int) | indent

// The block that the next line may go on with. A paragraph's lines are those after any definitions
// of links that it begins with. Indented text is what CommonMark takes for more of a paragraph,
// though it's read here as indented code.
type Open = nothing | empty_item | paragraph(lines: List<Text>) | indented_text | html

// `html_depth` counts the containers around an open block of HTML, if CommonMark has one here. HTML
// in indented code isn't such a block, and an indented fence doesn't end one.
pub type Reader { containers: List<Container>, open: Open, html_depth: Int? = none }

pub data Fence { bar: Text, info: Text }

// `size` counts a heading's lines, of which the one just read is the last.
pub type LineKind =
  | heading(title: Text, level: Int, size: Int)
  | fence(Fence)
  | span(OpenSpan)
  | definition(label: Text)
  | other

const blanks = ascii_set(" \t")

pub fn Reader.new() -> Reader { Reader { containers: [], open: :nothing } }

// Takes the next line that's outside any code block, comment or other span of HTML.
pub fn Reader.read(edit self, written: Str, line_number: Int) -> LineKind {
  line = with_spaces(written)
  (kept, start) = continued(@containers, line)
  rest = line[start..]
  (opened, content) = open_containers(rest)
  fence = opening_fence(content)
  is_inside = kept == @containers.size

  if @html_depth is some(depth) and (kept < depth or rest.is_empty()) { @html_depth = none }

  // Many publishers show a code block or a heading that's right below a tag.
  follows_html = @open is :html and is_inside and not rest.is_empty()
  if follows_html and fence is none { return html_kind(written, line_number) }

  // A blank line ends an item that has nothing in it yet.
  if is_inside and rest.is_empty() and @open is :empty_item {
    @containers.truncate(kept - 1)
    @open = :nothing
    return :other
  }

  if is_inside and is_underline(rest) and @open is :paragraph(lines) and not lines.is_empty() {
    level = if line.ends_with("=") { 1 } else { 2 }
    heading = LineKind.heading(lines.join(" "), level, lines.size + 1)
    looks_like_list = lines.any(text => bullet_width(text) is not none)
    @open = :nothing
    return if @is_nested() or looks_like_list { :other } else { heading }
  }

  follows_text = @open is :paragraph(_) and opened.all(container => container is :indent)
  begins_html = raw_html.begins_block(content, follows_text)
  begins_span = raw_html.begins_span(content)
  is_text = is_plain_text(content) and not begins_html and not begins_span

  // Marks that can't interrupt a paragraph neither begin a list's item nor end one.
  is_too_deep = @is_nested() and opened.first() == :indent
  begins_block = fence is not none or begins_html or begins_span
  has_idle_marks = (is_too_deep or is_inside and is_idle_bullet(rest)) and not begins_block

  // A paragraph's later lines needn't have its margin.
  if (is_text and follows_text or has_idle_marks) and edit @open is :paragraph(lines) {
    return add_text(edit lines, rest.trim_start())
  }

  @containers.truncate(kept)
  @containers.append(opened)
  if begins_html and not @is_indented() { @html_depth = @html_depth else @containers.size }
  @open = if begins_html or follows_html {
    :html
  } else if is_text and not @is_indented() {
    :paragraph([])
  } else if @containers.first() == :indent
      and not rest.is_empty()
      and @open is :paragraph(_) | :indented_text {
    :indented_text
  } else if content.is_empty() and opened.last() is some(:item(_)) {
    :empty_item
  } else {
    :nothing
  }

  if edit @open is :paragraph(lines) { return add_text(edit lines, content) }
  if fence is some(found) { return :fence(found) }
  if begins_html or begins_span { return html_kind(written, line_number) }

  // In a list's item, a heading may be indented by any amount that doesn't make it code.
  if @is_indented() { :other } else { plain_kind(written[written.skip(0, blanks)..]) }
}

fn add_text(edit paragraph: List<Text>, text: Str) -> LineKind {
  if paragraph.is_empty() and links.defined_label(text) is some(label) { return :definition(label) }
  paragraph.push(text)
  :other
}

fn html_kind(written: Str, line_number: Int) -> LineKind {
  open = raw_html.open_after(written, line_number, none) else return plain_kind(written)
  :span(open)
}

fn plain_kind(written: Str) -> LineKind {
  if hash_heading(written) is some((title, level)) { :heading(title, level, 1) } else { :other }
}

pub fn Reader.is_indented(self) -> Bool { @containers.has(:indent) }

pub fn Reader.is_nested(self) -> Bool { not @containers.is_empty() }

pub fn Reader.is_in_html(self) -> Bool { @html_depth is not none }

pub fn Reader.is_in_indented_code(self) -> Bool {
  @is_indented() and not @is_in_html() and @open is not :indented_text
}

pub fn Reader.is_in_empty_item(self) -> Bool { @open is :empty_item }

// Returns the indentation of the line that was just read, if it's in a list's item, and else "".
pub fn Reader.item_margin(self, written: Str) -> Text {
  if @containers.any(container => container is :item(_)) { indent_of(written) } else { "" }
}

// Returns a line without the margins of the open containers, or none if it ends one of them.
pub fn Reader.inside(self, written: Str) -> Text? {
  line = with_spaces(written)
  (kept, start) = continued(@containers, line)
  if kept < @containers.size { return none }
  line[start..]
}

// Returns a line without its indentation, quote marks, bullets and list numbers.
pub fn without_margin(line: Str) -> Text { open_containers(line).1 }

// Replaces each tab with spaces up to the next stop, and trims the end.
fn with_spaces(written: Str) -> Text {
  var line = ""
  for piece in written.split('\t') {
    line.add(piece)
    line.add(" ".repeat(4 - line.size % 4))
  }

  line.trim_end()
}

// Counts the containers that go on in this line, and the bytes of their margins.
fn continued(containers: [Container], line: Str) -> (Int, Int) {
  var at = 0
  for index, container in containers {
    rest = line[at..]
    size = match container {
      :quote => quote_mark_size(rest)
      :item(width) => indent_size(rest, width)
      :indent => indent_size(rest, 4)
    }

    at += size else return (index, at)
  }

  (containers.size, at)
}

// Returns the containers that begin on a line, and what follows their marks.
fn open_containers(line: Str) -> (List<Container>, Text) {
  var opened = List<Container>(), at = 0
  loop {
    rest = line[at..]
    if rest.starts_with("    ") {
      opened.push(:indent)
      at += 4
    } else if quote_mark_size(rest) is some(size) {
      opened.push(:quote)
      at += size
    } else if bullet_width(rest) is some(width) {
      opened.push(:item(width))
      at += min(width, rest.size)
    } else {
      return (opened, rest.trim_start())
    }
  }
}

// A blank line needs no indentation.
fn indent_size(line: Str, width: Int) -> Int? {
  if line.is_empty() { return 0 }
  if line.first_bytes(width).skip(0, " ") == width { width } else { none }
}

fn quote_mark_size(line: Str) -> Int? {
  at = line.skip(0, " ")
  if at > 3 or line.get(at) != '>' { return none }
  if line.get(at + 1) == ' ' { at + 2 } else { at + 1 }
}

const digits = ascii_set("0123456789")
const max_number_size = 9  // This is CommonMark's limit on the digits of an item's number.

// Returns the column where the text of a list's item begins.
fn bullet_width(line: Str) -> Int? {
  start = line.skip(0, " ")
  at = line.skip(start, digits)
  mark = try line.get(at)
  is_bullet = if at == start { mark is '-' | '+' | '*' } else { mark is '.' | ')' }
  if not is_bullet or at - start > max_number_size or is_rule(line) { return none }

  // After more than four spaces, the item begins with indented code.
  end = line.skip(at + 1, " ")
  spaces = end - (at + 1)
  if spaces == 0 and end < line.size { return none }
  if spaces is 1..=4 { end } else { at + 2 }
}

// An item can't interrupt a paragraph if it's empty, or has a number other than 1.
fn is_idle_bullet(line: Str) -> Bool {
  width = bullet_width(line) else return false
  start = line.skip(0, " ")
  width > line.size
    or line[start..line.skip(start, digits)].to_int() is some(number) and number != 1
}

fn is_plain_text(content: Str) -> Bool {
  not content.is_empty()
    and opening_fence(content) is none
    and hash_heading(content) is none
    and not is_rule(content)
}

fn is_rule(line: Str) -> Bool {
  mark = line.trim_start().get(0) else return false
  mark is '-' | '*' | '_'
    and line.bytes.all(c => c == mark or c == ' ')
    and line.bytes.count(c => c == mark) >= 3
}

fn is_underline(line: Str) -> Bool {
  start = line.skip(0, " ")
  start <= 3
    and start < line.size
    and max(line.skip(start, "="), line.skip(start, "-")) == line.size
}

// Returns the title and the level of a heading that begins with `#`.
fn hash_heading(line: Str) -> (Text, Int)? {
  indent = line.skip(0, " ")
  end = line.skip(indent, "#")
  if indent > 3 or end - indent is not 1..=6 { return none }
  if line.get(end) is some(next) and not next.is_space() { return none }
  (line[end..].trim(), end - indent)
}

pub fn opening_fence(line: Str) -> Fence? {
  start = line.skip(0, " ")
  end = max(line.skip(start, "`"), line.skip(start, "~"))
  info = line[end..].trim()
  if start > 3 or end - start < 3 or line[start] == '`' and info.has('`') { return none }
  Fence { bar: line[start..end], info }
}
