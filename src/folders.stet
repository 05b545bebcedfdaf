// Lists a starter folder.
import io

// Something that's neither a plain file nor a folder, such as a link or a pipe.
pub data NotPlain { path: Text }

// Returns the names of the files in and below a folder, apart from hidden ones.
pub fn list_files(folder: io.Folder) -> List<Text> {
  var names = List<Text>()
  for entry in folder.walk(enter: below => not is_hidden(below)) {
    if is_hidden(entry.name) or entry.stat.kind == :folder { continue }
    if entry.stat.kind != :file { fail NotPlain { path: folder.name_of(entry.name) } }
    names.push(entry.name)
  }

  names
}

fn is_hidden(path: Str) -> Bool { last_part(path).starts_with(".") }

fn last_part(path: Str) -> Str { path.cut_last('/').1 else path }
