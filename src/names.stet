// The rules for the names of a lesson's files.

// Stands for the one file of a lesson that has no names. No snippet can give this name.
pub const unnamed = ""

const name_chars = ascii_set_where(c => c is 'a'..='z' | 'A'..='Z' | '0'..='9' | '_' | '-' | '.')

pub fn is_valid(name: Str) -> Bool { name.split('/').all(is_valid_part) }

fn is_valid_part(part: Str) -> Bool {
  not part.is_empty() and part[0] != '.' and part.skip(0, name_chars) == part.size
}

// `files` has each spelling of the whole name, if it's been used for a file.
data Entry { id: Int, files: Set<Text> = Set(), is_folder: Bool = false }

// Files and folders, as a disk that ignores case would hold them. An entry's key is its folder's id
// and its own name in lower case.
pub type Tree { entries: Map<(Int, Text), Entry> }

pub fn Tree.new() -> Tree { Tree { entries: Map() } }

const top_folder = -1

// Adds a file, and returns false if its name clashes with any that was added before.
pub fn Tree.add(edit self, name: Str) -> Bool {
  lower = name.lower_ascii()
  parts = lower.split('/').list()
  var folder = top_folder, fits = true
  for index, part in parts {
    edit entry = @entries.get_or_insert((folder, part), Entry { id: @entries.size })
    if index + 1 < parts.size { entry.is_folder = true } else { entry.files.add(name) }
    if entry.files.size > 1 or entry.is_folder and not entry.files.is_empty() { fits = false }
    folder = entry.id
  }

  fits
}
