// Recognizes the HTML in a lesson, as far as it decides what the pupil sees.

// The tags that CommonMark takes for the start of a block. Others, such as <kbd>, begin a sentence,
// unless they're alone on its first line.
const block_tags = """
  address article aside base basefont blockquote body caption center col colgroup dd details dialog
  dir div dl dt fieldset figcaption figure footer form frame frameset h1 h2 h3 h4 h5 h6 head header
  hr html iframe legend li link main menu menuitem nav noframes ol optgroup option p param pre
  search section summary table tbody td tfoot th thead title tr track ul
  """

const tag_name = ascii_set_where(c => c.is_letter() or c.is_digit() or c == '-')

// Whether a line begins a block of HTML, which runs to the next blank line.
pub fn begins_block(content: Str, is_in_paragraph: Bool) -> Bool {
  tag = content.strip_prefix("</") else content.strip_prefix("<") else return false
  name = tag[..tag.skip(0, tag_name)].lower_ascii()
  if name.is_empty() or tag.get(name.size) is not (none | some(' ' | '/' | '>')) { return false }

  is_alone = tag.find('>') == tag.size - 1
  block_tags.words().any(word => word == name) or is_alone and not is_in_paragraph
}

// Whether a comment is open at the end of this line.
pub fn leaves_comment_open(line: Str, was_open: Bool) -> Bool {
  (_, after_end) = line.cut_text("-->")
  if was_open and after_end is none { return true }
  line.split_text("-->").last() is some(rest) and rest.contains("<!--")
}
