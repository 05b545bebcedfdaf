// Lists a checkpoint's files, writes it, and recognizes one that an earlier run wrote.
import ./editions { Edition, keeps_step }
import ./folders { Contents }
import ./lessons { Step }
import ./names { unnamed }
import ./snippets { Line, Program }
import ./wording

const before_number = "**Checkpoint "
const empty_ending = ".** Your program should now be empty."
const whole_ending = ".** Your whole program should now look like this:"

// A file that snippets change. `first_step` is the number, from 1, of the first step that does.
pub data File { name: Text, language: Text, first_step: Int }

// Whether this step isn't left out, and has a snippet for the file.
spec fn names_file(steps: [Step], edition: Edition, index: Int, name: Text) -> Bool {
  step = steps.get(index) else return false
  keeps_step(edition, step) and any snippet in step.snippets { snippet.file == name }
}

spec fn is_named_by(files: [File], number: Int, name: Text) -> Bool {
  any file in files { file.name == name and file.first_step <= number }
}

// Lists the files that an edition's steps name, in the order that they first do.
pub fn list_files(steps: [Step], edition: Edition) -> List<File> {
  // A file counts from the first of those steps that has a snippet for it, and no sooner.
  claim every file in result { names_file(steps, edition, file.first_step - 1, file.name) }
  claim every index: Int, name: Text {
    if names_file(steps, edition, index, name) { is_named_by(result, index + 1, name) }
  }

  languages = languages_of(steps)
  var files = List<File>(), named = Set<Text>()
  for index, step in steps {
    if not edition.has_step(step) { continue }
    for at, snippet in step.snippets {
      invariant every name in named { is_named_by(files, index + 1, name) }
      invariant every i in 0..at { named.has(step.snippets[i].file) }
      invariant every done in 0..index {
        every name: Text {
          if names_file(steps, edition, done, name) { is_named_by(files, done + 1, name) }
        }
      }

      name = snippet.file
      if named.has(name) { continue }
      named.add(name)
      files.push(File { name, language: languages.get(name) else "", first_step: index + 1 })
    }
  }

  files
}

// A file's language is the first that any of its snippets gives, if one does.
fn languages_of(steps: [Step]) -> Map<Text, Text> {
  var languages = Map<Text, Text>()
  for step in steps {
    for snippet in step.snippets {
      if not snippet.language.is_empty() {
        _ = languages.get_or_insert(snippet.file, snippet.language)
      }
    }
  }

  languages
}

// The files that a step's checkpoint shows.
pub fn named_by(number: Int, files: [File]) -> List<File> {
  files.filter(file => file.first_step <= number)
}

pub fn markdown(number: Int, program: Program, files: [File], starter_names: Set<Text>) -> Text {
  if files is [only] and only.name == unnamed and program.lines(unnamed).is_empty() {
    return "{before_number}{number}{empty_ending}"
  }

  named = named_by(number, files)
  var text = "{before_number}{number}{whole_ending}"
  for file in named {
    lines = program.lines(file.name)
    text.add("\n\n")
    if lines.is_empty() {
      text.add("`{file.name}` is empty.")
    } else {
      if file.name != unnamed { text.add("`{file.name}`:\n\n") }
      text.add(wording.code_block(lines, file.language))
    }
  }

  if named.count(file => starter_names.has(file.name)) < starter_names.size {
    text.add("\n\nLeave the other starter files as they are.")
  }

  text
}

fn saved_name(file: File, lone_name: Str) -> Text {
  if file.name == unnamed { lone_name } else { file.name }
}

spec fn holds(contents: Contents, name: Text, lines: [Line]) -> Bool {
  contents.get(name) is some(bytes) and bytes[..] == wording.file_bytes(lines)
}

// What a checkpoint's folder holds. `lone_name` is for the file of a lesson that has no names.
pub fn folder(
  number: Int,
  program: Program,
  files: [File],
  starter: Contents,
  lone_name: Str,
) -> Contents {
  // Each file that's been named by this step has the checkpoint's text.
  claim if files.size == 1 or files.all(file => file.name != unnamed) {
    every file in files {
      if file.first_step <= number {
        holds(result, saved_name(file, lone_name), program.lines(file.name))
      }
    }
  }

  // Nothing else is added, and no other file of the starter's is lost or changed.
  claim every name: Text {
    result.get(name) == starter.get(name) or any file in files {
      file.first_step <= number and saved_name(file, lone_name) == name
    }
  }

  var contents = copy starter
  for file in files {
    if file.first_step > number { continue }
    text = wording.file_text(program.lines(file.name))
    contents[saved_name(file, lone_name)] = Frozen.of(text.into_bytes())
  }

  contents
}

const digits = ascii_set("0123456789")

// Whether a line is one with which `markdown` begins, apart from white space around it.
pub fn is_introduction(line: Str) -> Bool {
  rest = line.trim().strip_prefix(before_number) else return false
  number_size = rest.skip(0, digits)
  ending = rest[number_size..]
  number_size > 0 and (ending == empty_ending or ending == whole_ending)
}
