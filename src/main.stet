// addup LESSON [--starter PATH] [--checkpoint N [--file NAME] | [--pupil] [--save DIR]]
//
// Prints and saves the result. Only this module, `reading` and `folders` use ports.
import cli
import io
import ./checkpoints
import ./explaining
import ./failures { Failure, refusal, refusal_at, unusable }
import ./folders
import ./following { Outcome, has_all_hints }
import ./names { unnamed }
import ./printing
import ./reading { Inputs }
import ./teachers
import ./wording

// Follows the code changes in a Markdown lesson, and prints it with hints and checkpoints.
data Options {
  lesson: cli.File,
  starter: cli.File?,  // the file that the pupil begins with, or the folder if snippets name files
  checkpoint: Int?,    // print only this checkpoint, as a file that can be run
  file: Text?,         // which of that checkpoint's files to print, if snippets name files
  save: cli.File?,     // also save each checkpoint as a folder in DIR, which has to be new
  pupil: Bool,         // leave out each section whose heading begins with "Teacher:"
}
  where file is none or checkpoint is not none, "--file needs --checkpoint",
    save is none or checkpoint is none, "--save can't be used with --checkpoint",
    not pupil or checkpoint is none, "--pupil can't be used with --checkpoint"

Options is cli.Cli {
  lesson as "LESSON",
  starter as "-s --starter PATH",
  checkpoint as "-c --checkpoint N",
  file as "--file NAME",
  save as "--save DIR",
  pupil as "--pupil"
}

// Only `folders` writes, and it saves no checkpoint until this run has made a folder for them.
claim never uses files except [files.read, folders.create, folders.save]
claim before folders.save(_, _, _) { folders.create returned _ }

fn print(text: Str) {
  io.with_stdout(add => add(text)) catch e {
    fail Failure { trouble: :lost_output, message: "the output is incomplete: {e.unquoted()}" }
  }
}

fn fail_at_mismatch(inputs: Inputs, outcomes: [Outcome]) {
  for index, outcome in outcomes {
    :stopped(stop) = outcome else continue
    step = inputs.lesson.steps[index]
    var message = "{inputs.lesson_path}:{step.snippets[stop.snippet].start + 1}: mismatch"
    if step.title is some(title) { message.add(" in \"{title}\"") }
    message.add("\n{explaining.explain(stop)}")

    later = inputs.lesson.steps.size - index - 1
    if later > 0 {
      message.add("\n{later.with_noun("later step is", "later steps are")} unverified.")
    }

    fail Failure { trouble: :mismatch, message }
  }
}

// Returns the name of the file that `--checkpoint` should print.
fn chosen_file(inputs: Inputs, number: Int, asked: Text?) -> Text {
  reason = match (asked, inputs.lesson.has_names()) {
    (none, false) => return unnamed
    (none, true) => "this lesson names its files, so --checkpoint needs --file NAME"
    (some(_), false) => "this lesson names no files, so --file can't be used"
    (some(name), true) => {
      files = inputs.lesson.files(left_out: Set())
      if checkpoints.named_by(number, files).any(file => file.name == name) { return name }
      "no snippet has named `{name}` by step {number}"
    }
  }

  fail refusal(inputs.lesson_path, reason)
}

fn print_checkpoint(inputs: Inputs, outcomes: [Outcome], number: Int, file: Text?) {
  if not 1 <= number <= outcomes.size {
    reason = "there's no checkpoint {number}, and the last is {outcomes.size}"
    fail refusal(inputs.lesson_path, reason)
  }

  name = chosen_file(inputs, number, file)
  if outcomes[number - 1] is :verified(program, _) {
    print(wording.file_text(program.lines(name)))
  } else {
    fail_at_mismatch(inputs, outcomes)
  }
}

// Returns the starter folder's files, which saving in `target` mustn't add to.
fn files_to_copy(source: cli.File, listed: Set<Text>, target: cli.File) -> folders.Contents {
  contents = folders.read_files(io.Folder.open_to_read(source.path()), listed) catch e {
    fail unusable(e)
  }

  is_inside = io.is_within(target.path(), source.path()) catch e { fail unsaved(e.unquoted()) }
  if is_inside {
    fail refusal(target.text(), "it's inside the starter folder")
  }

  contents
}

fn unsaved(reason: Str) -> Failure {
  Failure { trouble: :lost_output, message: "saving failed: {reason}" }
}

fn not_created(target: cli.File, error: io.Error) -> Failure {
  if error.reason != :exists { return unsaved(error.unquoted()) }
  refusal(target.text(), "it already exists, and old checkpoints would pass for new")
}

// Does all that may refuse `--save`, and writes nothing. Returns the starter's files to copy, and
// the name for the file of a lesson that has no names.
fn prepare_saving(target: cli.File, inputs: Inputs) -> (folders.Contents, Text) {
  var copied = folders.Contents(), lone_name = "program.txt"
  if inputs.starter.source is some(given) {
    if inputs.lesson.has_names() {
      copied = files_to_copy(given, inputs.starter.names, target)
    } else {
      lone_name = folders.last_part(given.text())
    }
  }

  folders.check_free(target.path()) catch e { fail not_created(target, e) }
  (copied, lone_name)
}

fn save_checkpoints(target: cli.File, inputs: Inputs, outcomes: [Outcome], left_out: Set<Int>) {
  // A folder is saved only for a verified step that's printed, under that step's number.
  claim before folders.save(_, name, _) {
    any i in 0..outcomes.size {
      name == "{i + 1}"
        and outcomes[i] is :verified(_, _)
        and inputs.lesson.steps.get(i) is some(step)
        and not left_out.has(step.start)
    }
  }

  (copied, lone_name) = prepare_saving(target, inputs)
  parent = folders.create(target.path()) catch e { fail not_created(target, e) }
  files = inputs.lesson.files(left_out)
  for index, outcome in outcomes {
    :verified(program, _) = outcome else break
    if left_out.has(inputs.lesson.steps[index].start) { continue }
    name = "{index + 1}"
    contents = checkpoints.folder(index + 1, program, files, copied, lone_name)
    folders.save(parent, name, contents) catch e { fail unsaved("{parent.name_of(name)}: {e}") }
  }
}

// Returns the indexes of the lines that the pupil's copy leaves out.
fn cut_for_pupil(inputs: Inputs, outcomes: [Outcome]) -> Set<Int> {
  proved require every i in 1..outcomes.size {
    if outcomes[i] is :verified(_, _) { outcomes[i - 1] is :verified(_, _) }
  }

  Inputs { lesson_path, lesson, starter } = inputs
  left_out = teachers.section_lines(lesson)
  index =
    teachers.unseen_change(starter.program, lesson.steps, outcomes, left_out) else return left_out
  snippet = lesson.steps[index].snippets.first_where(shown => shown.has_changes())
    else panic("only a snippet changes the program")
  reason = "--pupil would leave out this snippet, but a later step builds on its changes: "
    + "move it out of the teacher's section, or label it `text`"
  fail refusal_at(lesson_path, snippet.start + 1, reason)
}

// Refuses a pupil's copy that would have a broken link. Every other refusal comes first.
fn fail_at_lost_definition(options: Options, inputs: Inputs, left_out: Set<Int>) {
  at = teachers.lost_definition(inputs.lesson, left_out) else return
  if options.save is some(target) {
    _ = prepare_saving(target, inputs) catch failure {
      // Nothing will be saved, so it doesn't matter if saving would fail.
      if failure.trouble != :lost_output { fail failure }
    }
  }

  reason = "--pupil would leave out this definition, but the pupil's text uses its label: "
    + "move it out of the teacher's section"
  fail refusal_at(inputs.lesson_path, at + 1, reason)
}

fn print_lesson(inputs: Inputs, outcomes: [Outcome], left_out: Set<Int>) {
  proved require outcomes.size == inputs.lesson.steps.size
  proved require every i, step in inputs.lesson.steps { has_all_hints(step, outcomes[i]) }

  print(printing.annotate(inputs.lesson, outcomes, inputs.starter.names, left_out))
  fail_at_mismatch(inputs, outcomes)
}

fn report(failure: Failure) { io.print_error("addup: {failure.message}") }

fn run(options: Options) {
  inputs = reading.read_inputs(options.lesson, options.starter)
  outcomes = following.follow(inputs.starter.program, inputs.lesson.steps)
  if options.checkpoint is some(number) {
    return print_checkpoint(inputs, outcomes, number, options.file)
  }

  left_out = if options.pupil { cut_for_pupil(inputs, outcomes) } else { Set<Int>() }
  fail_at_lost_definition(options, inputs, left_out)

  // Saving comes first, since it may be refused, and a closed pipe would end the run.
  if options.save is some(target) {
    save_checkpoints(target, inputs, outcomes, left_out) catch failure {
      if failure.trouble == :lost_output {
        print_lesson(inputs, outcomes, left_out) catch other { report(other) }
      }

      fail failure
    }
  }

  print_lesson(inputs, outcomes, left_out)
}

fn main() -> u8 {
  options = cli.read<Options>("addup") catch e { return cli.report(e) }
  run(options) catch failure {
    report(failure)
    return failure.trouble.exit_code
  }

  0
}
