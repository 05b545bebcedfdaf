// Reads a code block's info, which is what follows its opening fence, as in `diff css file=a.css`.
import unicode

// A block is unclear if it's labelled as a change, but doesn't open as a snippet does.
pub type Purpose = snippet(language: Text) | illustration | unclear

pub fn purpose_of(info: Str) -> Purpose {
  if snippet_language(info) is some(language) { return :snippet(language) }
  if names_change(info) { :unclear } else { :illustration }
}

const name_key = "file="

pub fn file_names(info: Str) -> List<Str> {
  info.words().filter_map(word => word.strip_prefix(name_key))
}

fn without_name(info: Str) -> Text {
  if not info.words().any(word => word.starts_with(name_key)) { return info }
  info.words().filter(word => not word.starts_with(name_key)).join(" ")
}

// Returns none if the block isn't a snippet, and "" if it's one that names no language.
fn snippet_language(info: Str) -> Text? {
  if not info.lower_ascii().starts_with("diff") { return none }

  rest = without_name(info)["diff".size..].lower_ascii()
  separator = rest.get(0) else return ""
  if separator != '-' and not separator.is_space() { return none }

  word = rest[1..].trim().cut(' ').0
  is_name = word.bytes.all(c => c.is_letter() or c.is_digit() or c is '+' | '#' | '-')
  if is_name { word } else { "" }
}

const label_end = ascii_set("=\"")

// Whether a block's label has the word "diff" or "patch". A title after the label may have any
// words.
fn names_change(info: Str) -> Bool {
  label = info.split_in(label_end)[0].lower_ascii()
  unicode.split_where(label, c => not unicode.is_letter(c)).any(word => word is "diff" | "patch")
}
