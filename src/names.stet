// The rules for the names of a lesson's files.
import ./flaws { Unreadable }

// Stands for the one file of a lesson that has no names. No snippet can give this name.
pub const unnamed = ""

const name_chars = ascii_set_where(c => c is 'a'..='z' | 'A'..='Z' | '0'..='9' | '_' | '-' | '.')

fn is_valid(name: Str) -> Bool { name.split('/').all(is_valid_part) }

fn is_valid_part(part: Str) -> Bool {
  not part.is_empty() and part[0] != '.' and part.skip(0, name_chars) == part.size
}

// `files` has each spelling of the whole name, if it's been used for a file.
data Entry { id: Int, files: Set<Text> = Set(), is_folder: Bool = false }

// Files and folders, as a disk that ignores case would hold them. An entry's key is its folder's id
// and its own name in lower case.
type Tree { entries: Map<(Int, Text), Entry> }

fn Tree.new() -> Tree { Tree { entries: Map() } }

const top_folder = -1

// Adds a file, and returns false if its name clashes with any that was added before.
fn Tree.add(edit self, name: Str) -> Bool {
  lower = name.lower_ascii()
  parts = lower.split('/').list()
  var folder = top_folder, fits = true
  for index, part in parts {
    edit entry = @entries.get_or_insert((folder, part), Entry { id: @entries.size })
    if index + 1 < parts.size { entry.is_folder = true } else { entry.files.add(name) }
    if entry.files.size > 1 or entry.is_folder and not entry.files.is_empty() { fits = false }
    folder = entry.id
  }

  fits
}

// What the snippets so far have said about files. `file` is the last one's, and `unnamed_line` is
// where the first one opens, if it has no name.
pub type Naming { taken: Tree, file: Text = unnamed, unnamed_line: Int? = none }

pub fn Naming.new(starter_names: [Text]) -> Naming {
  var taken = Tree.new()

  // No snippet is at fault if the starter's files clash with each other.
  for name in starter_names { _ = taken.add(name) }
  Naming { taken }
}

// Returns the file of the next snippet, given the names on its opening line.
pub fn Naming.next_file(edit self, given: [Str], line_number: Int) -> Text {
  name = given.first() else {
    if @file == unnamed and @unnamed_line is none { @unnamed_line = line_number }
    return @file
  }

  if @unnamed_line is some(first) { fail Unreadable { flaw: :missing_name, line_number: first } }
  if given.size > 1 { fail Unreadable { flaw: :two_names, line_number } }
  if not is_valid(name) { fail Unreadable { flaw: :bad_name, line_number } }
  if not @taken.add(name) { fail Unreadable { flaw: :clashing_name, line_number } }
  @file = name
  name
}
