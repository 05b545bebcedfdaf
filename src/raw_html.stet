// Recognizes the HTML in a lesson, as far as it decides what the pupil sees.

// The tags that CommonMark takes for the start of a block. Others, such as <kbd>, begin a sentence,
// unless they're alone on its first line.
const block_tags = """
  address article aside base basefont blockquote body caption center col colgroup dd details dialog
  dir div dl dt fieldset figcaption figure footer form frame frameset h1 h2 h3 h4 h5 h6 head header
  hr html iframe legend li link main menu menuitem nav noframes ol optgroup option p param
  search section summary table tbody td tfoot th thead title tr track ul
  """

const tag_name = ascii_set_where(c => c.is_letter() or c.is_digit() or c == '-')

// HTML whose content isn't Markdown, even after a blank line.
pub table Span | opening: Str | closing: Str {
  comment      | "<!--"       | "-->"
  pre          | "<pre"       | "</pre>"
  script       | "<script"    | "</script>"
  style        | "<style"     | "</style>"
  textarea     | "<textarea"  | "</textarea>"
}

pub data OpenSpan { span: Span, line_number: Int }

// Whether a line begins a block of HTML that runs to the next blank line.
pub fn begins_block(content: Str, is_in_paragraph: Bool) -> Bool {
  tag = content.strip_prefix("</") else content.strip_prefix("<") else return false
  name = tag[..tag.skip(0, tag_name)].lower_ascii()
  if name.is_empty() or not ends_name(tag, name.size) or begins_span(content) { return false }

  is_alone = tag.find('>') == tag.size - 1
  block_tags.words().any(word => word == name) or is_alone and not is_in_paragraph
}

pub fn begins_span(content: Str) -> Bool { span_at_start(content.lower_ascii()) is not none }

// Returns the span that's open at the end of a line, given the one that's open before it.
pub fn open_after(line: Str, line_number: Int, before: OpenSpan?) -> OpenSpan? {
  lower = line.lower_ascii()
  var open = before, rest = lower[..]
  loop {
    if open is some(current) {
      rest = rest.cut_text(current.span.closing).1 else return open
    }

    at = try rest.find('<')
    open = span_at_start(rest[at..]).map(span => OpenSpan { span, line_number })

    // The dashes that open a comment may also close it, as in <!-->.
    rest = rest[at + 1..]
  }
}

fn span_at_start(lower: Str) -> Span? {
  for span in Span.all {
    is_whole = span is :comment or ends_name(lower, span.opening.size)
    if lower.starts_with(span.opening) and is_whole { return span }
  }

  none
}

fn ends_name(text: Str, at: Int) -> Bool { text.get(at) is none | some(' ' | '\t' | '/' | '>') }
