// Reads a starter folder, and saves new folders.
import file_details
import file_trees
import io
import system

// The bytes of each file in a folder, by name. Every checkpoint shares the starter's pictures.
pub type Contents = Map<Text, Frozen<List<u8>>>

// Something that's neither a plain file nor a folder, such as a link or a pipe.
pub data NotPlain { path: Text }

// Returns the names of the files in and below a folder, apart from hidden ones.
pub fn list_files(folder: io.Folder) -> List<Text> {
  var names = List<Text>()
  for entry in folder.walk(enter: below => not is_hidden(below)) {
    if is_hidden(entry.name) or entry.stat.kind == :folder { continue }
    if entry.stat.kind != :file { fail NotPlain { path: folder.name_of(entry.name) } }
    names.push(entry.name)
  }

  names
}

fn is_hidden(path: Str) -> Bool { last_part(path).starts_with(".") }

pub fn last_part(path: Str) -> Str { path.cut_last('/').1 else path }

pub fn read_files(folder: io.Folder, names: Set<Text>) -> Contents {
  var contents = Contents()
  for name in names { contents[name] = Frozen.of(folder.read(name)) }
  contents
}

// Fails with :exists if the name is taken, so two runs can't both get the folder.
pub fn create(path: Path) -> io.Folder {
  file_details.make_folder(path, 0o777)
  io.Folder.open_to_edit(path)
}

// Saves a new folder in `parent`. It appears whole or not at all, and replaces nothing.
pub fn save(parent: io.Folder, name: Str, contents: Contents) {
  // The usual limits are for archives from strangers, and these files are the author's own.
  options = system.TreeOptions {
    max_total_bytes: Size.largest(),
    max_entries: Size.largest(),
    max_name_bytes: Size.largest(),
    max_depth: Size.largest(),
    allow_control_chars: true,
    mode: 0o666,
  }

  file_trees.save_tree_in_with(parent, name, options, tree => {
    for file, bytes in contents { tree.add_file(file, add => add(bytes)) }
  })
}
