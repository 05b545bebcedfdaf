// addup LESSON [--starter PATH] [--checkpoint N [--file NAME] | [--pupil] [--save DIR]]
//
// Reads the files and prints and saves the result. Only this module and `folders` use ports.
import cli
import io
import ./checkpoints
import ./explaining
import ./folders
import ./following { Outcome, has_all_hints }
import ./lessons { Lesson }
import ./names { unnamed }
import ./printing
import ./snippets { Program }
import ./teachers
import ./wording

// Follows the code changes in a Markdown lesson, and prints it with hints and checkpoints.
data Options {
  lesson: cli.File,
  starter: cli.File?,  // the file that the pupil begins with, or the folder if snippets name files
  checkpoint: Int?,    // print only this checkpoint, as a file that can be run
  file: Text?,         // which of that checkpoint's files to print, if snippets name files
  save: cli.File?,     // also save each checkpoint as a folder in DIR, which has to be new
  pupil: Bool,         // leave out each section whose heading begins with "Teacher:"
}
  where file is none or checkpoint is not none, "--file needs --checkpoint",
    save is none or checkpoint is none, "--save can't be used with --checkpoint",
    not pupil or checkpoint is none, "--pupil can't be used with --checkpoint"

Options is cli.Cli {
  lesson as "LESSON",
  starter as "-s --starter PATH",
  checkpoint as "-c --checkpoint N",
  file as "--file NAME",
  save as "--save DIR",
  pupil as "--pupil"
}

table Trouble | exit_code: u8 {
  mismatch    | 1
  bad_input   | 2
  lost_output | 3
}

// Only `folders` writes, and it saves no checkpoint until this run has made a folder for them.
claim never uses files except [files.read, folders.create, folders.save]
claim before folders.save(_, _, _) { folders.create returned _ }

data Failure { trouble: Trouble, message: Text }

fn unusable(error: io.Error) -> Failure {
  Failure { trouble: :bad_input, message: error.unquoted() }
}

// Some editors begin a file with a byte-order mark, which isn't part of its first line.
fn without_mark(text: Str) -> Text { text.trim_prefix("\u{feff}") }

fn read_text(file: cli.File) -> Text {
  without_mark(io.read_text(file.path())) catch e { fail unusable(e) }
}

fn read_lesson(file: cli.File, starter_names: [Text]) -> Lesson {
  text = read_text(file)
  lesson = lessons.parse(text, starter_names) catch e {
    fail Failure { trouble: :bad_input, message: "{file.text()}:{e.line_number}: {e.flaw.message}" }
  }

  // Passing would tell the author that the lesson was checked.
  if lesson.steps.is_empty() {
    message = "{file.text()}: there are no snippets, which are code blocks that begin with ```diff"
    fail Failure { trouble: :bad_input, message }
  }

  lesson
}

// Returns no names unless the starter is a folder.
fn list_starter(starter: cli.File?) -> Set<Text> {
  given = starter else return Set()
  stat = io.stat(given.path()) catch e { fail unusable(e) }
  if stat?.kind != :folder { return Set() }

  Set.of(folders.list_files(io.Folder.open_to_read(given.path()))) catch e {
    match e {
      io.Error(error) => fail unusable(error)
      folders.NotPlain(odd) => {
        message = "{odd.path}: a starter can only have plain files and folders"
        fail Failure { trouble: :bad_input, message }
      }
    }
  }
}

// Reads just the files that the lesson changes, since the others needn't be text.
fn read_starter(starter: cli.File?, starter_names: Set<Text>, lesson: Lesson) -> Program {
  var program = Program {}
  given = starter else return program
  if not lesson.has_names() {
    program.files[unnamed] = snippets.starter_lines(read_text(given))
    return program
  }

  folder = io.Folder.open_to_read(given.path()) catch e { fail unusable(e) }
  for file in lesson.files(left_out: Set()) {
    if not starter_names.has(file.name) { continue }
    text = folder.read_text(file.name) catch e { fail unusable(e) }
    program.files[file.name] = snippets.starter_lines(without_mark(text))
  }

  program
}

fn print(text: Str) {
  io.with_stdout(add => add(text)) catch e {
    fail Failure { trouble: :lost_output, message: "the output is incomplete: {e.unquoted()}" }
  }
}

fn fail_at_mismatch(file: cli.File, lesson: Lesson, outcomes: [Outcome]) {
  for index, outcome in outcomes {
    :stopped(stop) = outcome else continue
    step = lesson.steps[index]
    var message = "{file.text()}:{step.snippets[stop.snippet].start + 1}: mismatch"
    if step.title is some(title) { message.add(" in \"{title}\"") }
    message.add("\n{explaining.explain(stop)}")

    later = lesson.steps.size - index - 1
    if later > 0 {
      message.add("\n{later.with_noun("later step is", "later steps are")} unverified.")
    }

    fail Failure { trouble: :mismatch, message }
  }
}

// Returns the name of the file that `--checkpoint` should print.
fn chosen_file(options: Options, lesson: Lesson, number: Int) -> Text {
  reason = match (options.file, lesson.has_names()) {
    (none, false) => return unnamed
    (none, true) => "this lesson names its files, so --checkpoint needs --file NAME"
    (some(_), false) => "this lesson names no files, so --file can't be used"
    (some(name), true) => {
      files = lesson.files(left_out: Set())
      if checkpoints.named_by(number, files).any(file => file.name == name) { return name }
      "no snippet has named `{name}` by step {number}"
    }
  }

  fail Failure { trouble: :bad_input, message: "{options.lesson.text()}: {reason}" }
}

fn print_checkpoint(options: Options, lesson: Lesson, outcomes: [Outcome], number: Int) {
  file = options.lesson
  if not 1 <= number <= outcomes.size {
    message = "{file.text()}: there's no checkpoint {number}, and the last is {outcomes.size}"
    fail Failure { trouble: :bad_input, message }
  }

  name = chosen_file(options, lesson, number)
  if outcomes[number - 1] is :verified(program, _) {
    print(wording.file_text(program.lines(name)))
  } else {
    fail_at_mismatch(file, lesson, outcomes)
  }
}

// Returns the starter folder's files, which saving in `target` mustn't add to.
fn files_to_copy(
  starter: cli.File,
  starter_names: Set<Text>,
  target: cli.File,
) -> folders.Contents {
  contents = folders.read_files(io.Folder.open_to_read(starter.path()), starter_names) catch e {
    fail unusable(e)
  }

  is_inside = io.is_within(target.path(), starter.path()) catch e { fail unsaved(e.unquoted()) }
  if is_inside {
    fail Failure { trouble: :bad_input, message: "{target.text()}: it's inside the starter folder" }
  }

  contents
}

fn unsaved(reason: Str) -> Failure {
  Failure { trouble: :lost_output, message: "saving failed: {reason}" }
}

fn not_created(target: cli.File, error: io.Error) -> Failure {
  if error.reason != :exists { return unsaved(error.unquoted()) }
  message = "{target.text()}: it already exists, and old checkpoints would pass for new"
  Failure { trouble: :bad_input, message }
}

// Does all that may refuse `--save`, and writes nothing. Returns the starter's files to copy, and
// the name for the file of a lesson that has no names.
fn prepare_saving(
  target: cli.File,
  starter: cli.File?,
  starter_names: Set<Text>,
  lesson: Lesson,
) -> (folders.Contents, Text) {
  var copied = folders.Contents(), lone_name = "program.txt"
  if starter is some(given) {
    if lesson.has_names() {
      copied = files_to_copy(given, starter_names, target)
    } else {
      lone_name = folders.last_part(given.text())
    }
  }

  folders.check_free(target.path()) catch e { fail not_created(target, e) }
  (copied, lone_name)
}

fn save_checkpoints(
  target: cli.File,
  starter: cli.File?,
  starter_names: Set<Text>,
  lesson: Lesson,
  outcomes: [Outcome],
  left_out: Set<Int>,
) {
  // A folder is saved only for a verified step that's printed, under that step's number.
  claim before folders.save(_, name, _) {
    any i in 0..outcomes.size {
      name == "{i + 1}"
        and outcomes[i] is :verified(_, _)
        and lesson.steps.get(i) is some(step)
        and not left_out.has(step.start)
    }
  }

  (copied, lone_name) = prepare_saving(target, starter, starter_names, lesson)
  parent = folders.create(target.path()) catch e { fail not_created(target, e) }
  files = lesson.files(left_out)
  for index, outcome in outcomes {
    :verified(program, _) = outcome else break
    if left_out.has(lesson.steps[index].start) { continue }
    name = "{index + 1}"
    contents = checkpoints.folder(index + 1, program, files, copied, lone_name)
    folders.save(parent, name, contents) catch e { fail unsaved("{parent.name_of(name)}: {e}") }
  }
}

// Returns the indexes of the lines that the pupil's copy leaves out.
fn cut_for_pupil(
  file: cli.File,
  starter: Program,
  lesson: Lesson,
  outcomes: [Outcome],
) -> Set<Int> {
  proved require every i in 1..outcomes.size {
    if outcomes[i] is :verified(_, _) { outcomes[i - 1] is :verified(_, _) }
  }

  left_out = teachers.section_lines(lesson)
  index = teachers.unseen_change(starter, lesson.steps, outcomes, left_out) else return left_out
  snippet = lesson.steps[index].snippets.first_where(shown => shown.has_changes())
    else panic("only a snippet changes the program")
  message = "{file.text()}:{snippet.start + 1}: --pupil would leave out this snippet, but a later "
    + "step builds on its changes: move it out of the teacher's section, or label it `text`"
  fail Failure { trouble: :bad_input, message }
}

// Refuses a pupil's copy that would have a broken link. Every other refusal comes first.
fn fail_at_lost_definition(
  options: Options,
  starter_names: Set<Text>,
  lesson: Lesson,
  left_out: Set<Int>,
) {
  at = teachers.lost_definition(lesson, left_out) else return
  if options.save is some(target) {
    _ = prepare_saving(target, options.starter, starter_names, lesson) catch failure {
      // Nothing will be saved, so it doesn't matter if saving would fail.
      if failure.trouble != :lost_output { fail failure }
    }
  }

  message = "{options.lesson.text()}:{at + 1}: --pupil would leave out this definition, but the "
    + "pupil's text uses its label: move it out of the teacher's section"
  fail Failure { trouble: :bad_input, message }
}

fn print_lesson(
  file: cli.File,
  lesson: Lesson,
  outcomes: [Outcome],
  starter_names: Set<Text>,
  left_out: Set<Int>,
) {
  proved require outcomes.size == lesson.steps.size
  proved require every i, step in lesson.steps { has_all_hints(step, outcomes[i]) }

  print(printing.annotate(lesson, outcomes, starter_names, left_out))
  fail_at_mismatch(file, lesson, outcomes)
}

fn Failure.report(self) { io.print_error("addup: {@message}") }

fn run(options: Options) {
  starter_names = list_starter(options.starter)
  lesson = read_lesson(options.lesson, starter_names.keys())
  starter = read_starter(options.starter, starter_names, lesson)
  outcomes = following.follow(starter, lesson.steps)
  if options.checkpoint is some(number) {
    return print_checkpoint(options, lesson, outcomes, number)
  }

  left_out = if options.pupil {
    cut_for_pupil(options.lesson, starter, lesson, outcomes)
  } else {
    Set<Int>()
  }

  fail_at_lost_definition(options, starter_names, lesson, left_out)

  // Saving comes first, since it may be refused, and a closed pipe would end the run.
  if options.save is some(target) {
    save_checkpoints(
      target, options.starter, starter_names, lesson, outcomes, left_out,
    ) catch failure {
      if failure.trouble == :lost_output {
        print_lesson(options.lesson, lesson, outcomes, starter_names, left_out) catch other {
          other.report()
        }
      }

      fail failure
    }
  }

  print_lesson(options.lesson, lesson, outcomes, starter_names, left_out)
}

fn main() -> u8 {
  options = cli.read<Options>("addup") catch e { return cli.report(e) }
  run(options) catch failure {
    failure.report()
    return failure.trouble.exit_code
  }

  0
}
