// Reads the lesson and the starter, and refuses them if they can't be used.
import cli
import io
import ./checkpoints
import ./editions { Edition }
import ./failures { refusal, refusal_at, unusable }
import ./folders
import ./lessons { Lesson }
import ./names { unnamed }
import ./parsing
import ./snippets { Program }

// What the pupil begins with. `names` lists all of a folder's files, and is empty unless it's a
// folder. `program` has just the files that snippets are for, since the others needn't be text.
pub data Starter { source: cli.File?, names: Set<Text>, program: Program }

// `lesson_path` is for messages.
pub data Inputs { lesson_path: Text, lesson: Lesson, starter: Starter }

pub fn read_inputs(lesson_source: cli.File, starter_source: cli.File?) -> Inputs {
  // The lesson's names are checked against the starter's, and then say which of its files to read.
  listed = list_starter(starter_source)
  lesson = read_lesson(lesson_source, listed.keys())
  program = read_program(starter_source, listed, lesson)
  starter = Starter { source: starter_source, names: listed, program }
  Inputs { lesson_path: lesson_source.text(), lesson, starter }
}

fn list_starter(source: cli.File?) -> Set<Text> {
  given = source else return Set()
  stat = io.stat(given.path()) catch e { fail unusable(e) }
  if stat?.kind != :folder { return Set() }

  Set.of(folders.list_files(io.Folder.open_to_read(given.path()))) catch e {
    fail match e {
      io.Error(error) => unusable(error)
      folders.NotPlain(odd) => refusal(odd.path, "a starter can only have plain files and folders")
    }
  }
}

fn read_lesson(source: cli.File, starter_names: [Text]) -> Lesson {
  text = read_text(source)
  lesson = parsing.parse(text, starter_names) catch e {
    fail refusal_at(source.text(), e.line_number, e.flaw.message)
  }

  // Passing would tell the author that the lesson was checked.
  if lesson.steps.is_empty() {
    reason = "there are no snippets, which are code blocks that begin with ```diff"
    fail refusal(source.text(), reason)
  }

  lesson
}

fn read_program(source: cli.File?, listed: Set<Text>, lesson: Lesson) -> Program {
  var program = Program {}
  given = source else return program
  if not lesson.has_names() {
    program.files[unnamed] = snippets.starter_lines(read_text(given))
    return program
  }

  folder = io.Folder.open_to_read(given.path()) catch e { fail unusable(e) }
  for file in checkpoints.list_files(lesson.steps, Edition.whole) {
    if not listed.has(file.name) { continue }
    text = folder.read_text(file.name) catch e { fail unusable(e) }
    program.files[file.name] = snippets.starter_lines(without_mark(text))
  }

  program
}

fn read_text(source: cli.File) -> Text {
  without_mark(io.read_text(source.path())) catch e { fail unusable(e) }
}

// Some editors begin a file with a byte-order mark, which isn't part of its first line.
fn without_mark(text: Str) -> Text { text.trim_prefix("\u{feff}") }
