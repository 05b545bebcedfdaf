// addup LESSON [--starter PATH] [--checkpoint N [--file NAME] | [--pupil] [--save DIR]]
//
// `run` has the order of a run. Only this module, `reading`, `saving` and `folders` use ports.
import cli
import io
import ./checkpoints
import ./editions { Edition }
import ./explaining
import ./failures { Failure, Refusal, refusal, refusal_at }
import ./folders
import ./following { Outcome }
import ./names { unnamed }
import ./printing
import ./reading { Inputs }
import ./saving
import ./teachers
import ./wording

// Follows the code changes in a Markdown lesson, and prints it with hints and checkpoints.
data Options {
  lesson: cli.File,
  starter: cli.File?,  // the file that the pupil begins with, or the folder if snippets name files
  checkpoint: Int?,    // print only this checkpoint, as a file that can be run
  file: Text?,         // which of that checkpoint's files to print, if snippets name files
  save: cli.File?,     // also save each checkpoint as a folder in DIR, which has to be new
  pupil: Bool,         // leave out each section whose heading begins with "Teacher:"
}
  where file is none or checkpoint is not none, "--file needs --checkpoint",
    save is none or checkpoint is none, "--save can't be used with --checkpoint",
    not pupil or checkpoint is none, "--pupil can't be used with --checkpoint"

Options is cli.Cli {
  lesson as "LESSON",
  starter as "-s --starter PATH",
  checkpoint as "-c --checkpoint N",
  file as "--file NAME",
  save as "--save DIR",
  pupil as "--pupil"
}

// Only `folders` writes, and it saves no checkpoint until this run has made a folder for them.
claim never uses files except [files.read, folders.create, folders.save]
claim before folders.save(_, _, _) { folders.create returned _ }

pub fn main() -> u8 {
  options = cli.read<Options>("addup") catch e { return cli.report(e) }
  found = run(options) catch e { [Failure { trouble: :bad_input, message: e.message }] }
  for failure in found { io.print_error("addup: {failure.message}") }
  found.last()?.trouble.exit_code else 0
}

// Returns what went wrong, with the failure that decides the exit code last. Only a refusal ends a
// run early, so the first one wins.
fn run(options: Options) -> List<Failure> fails Refusal {
  inputs = reading.read_inputs(options.lesson, options.starter)
  Inputs { lesson, starter, .. } = inputs
  outcomes = following.follow(starter.program, lesson.steps)
  if options.checkpoint is some(number) {
    return present([print_checkpoint(inputs, outcomes, number, options.file)])
  }

  edition: Edition = if options.pupil { :pupils(teachers.section_lines(lesson)) } else { :whole }
  if options.pupil { refuse_unseen_change(inputs, outcomes, edition) }
  plan = saving.plan_or_refuse(options.save, inputs)
  if options.pupil { refuse_lost_definition(inputs, edition) }

  // Writing begins here. Saving comes first, since a closed pipe would end the run, and since a run
  // that loses a race for the folder is refused.
  unsaved = saving.save(plan, lesson, outcomes, edition)
  unprinted = print(printing.annotate(lesson, outcomes, starter.names, edition))
  present([unprinted else mismatch(inputs, outcomes), unsaved])
}

fn present(possible: [Failure?]) -> List<Failure> { possible.filter_map(failure => failure) }

fn refuse_unseen_change(inputs: Inputs, outcomes: [Outcome], edition: Edition) {
  proved require every i in 1..outcomes.size {
    if outcomes[i] is :verified(_, _) { outcomes[i - 1] is :verified(_, _) }
  }

  steps = inputs.lesson.steps
  index = teachers.unseen_change(inputs.starter.program, steps, outcomes, edition) else return
  snippet = steps[index].snippets.first_where(shown => shown.has_changes())
    else panic("only a snippet changes the program")
  reason = "--pupil would leave out this snippet, but a later step builds on its changes: "
    + "move it out of the teacher's section, or label it `text`"
  fail refusal_at(inputs.lesson_path, snippet.start + 1, reason)
}

fn refuse_lost_definition(inputs: Inputs, edition: Edition) {
  at = teachers.lost_definition(inputs.lesson, edition) else return
  reason = "--pupil would leave out this definition, but the pupil's text uses its label: "
    + "move it out of the teacher's section"
  fail refusal_at(inputs.lesson_path, at + 1, reason)
}

fn print_checkpoint(inputs: Inputs, outcomes: [Outcome], number: Int, file: Text?) -> Failure? {
  if not 1 <= number <= outcomes.size {
    reason = "there's no checkpoint {number}, and the last is {outcomes.size}"
    fail refusal(inputs.lesson_path, reason)
  }

  name = chosen_file(inputs, number, file)
  :verified(program, _) = outcomes[number - 1] else return mismatch(inputs, outcomes)
  print(wording.file_text(program.lines(name)))
}

// Returns the name of the file that `--checkpoint` should print.
fn chosen_file(inputs: Inputs, number: Int, asked: Text?) -> Text {
  reason = match (asked, inputs.lesson.has_names()) {
    (none, false) => return unnamed
    (none, true) => "this lesson names its files, so --checkpoint needs --file NAME"
    (some(_), false) => "this lesson names no files, so --file can't be used"
    (some(name), true) => {
      files = checkpoints.list_files(inputs.lesson.steps, Edition.whole)
      if checkpoints.named_by(number, files).any(file => file.name == name) { return name }
      "no snippet has named `{name}` by step {number}"
    }
  }

  fail refusal(inputs.lesson_path, reason)
}

// Returns none if all of the text was printed.
fn print(text: Str) -> Failure? {
  io.with_stdout(add => add(text)) catch e {
    return Failure { trouble: :lost_output, message: "the output is incomplete: {e.unquoted()}" }
  }

  none
}

// Returns none if every step is verified.
fn mismatch(inputs: Inputs, outcomes: [Outcome]) -> Failure? {
  for index, outcome in outcomes {
    :stopped(stop) = outcome else continue
    step = inputs.lesson.steps[index]
    var message = "{inputs.lesson_path}:{step.snippets[stop.snippet].start + 1}: mismatch"
    if step.heading is some(heading) { message.add(" in \"{heading.title}\"") }
    message.add("\n{explaining.explain(stop)}")

    later = outcomes.size - index - 1
    if later > 0 {
      message.add("\n{later.with_noun("later step is", "later steps are")} unverified.")
    }

    return Failure { trouble: :mismatch, message }
  }

  none
}
