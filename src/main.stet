// addup LESSON [--starter FILE] [--checkpoint N]
//
// Reads the files and prints the result. No other module uses a port.
import cli
import io
import ./explaining
import ./following { Outcome }
import ./lessons { Lesson }
import ./names { unnamed }
import ./printing
import ./snippets { Program }
import ./wording

// Follows the code changes in a Markdown lesson, and prints it with hints and checkpoints.
data Options {
  lesson: cli.File,
  starter: cli.File?,  // the program that the pupil begins with, if there is one
  checkpoint: Int?,    // print only this checkpoint, as a file that can be run
}

Options is cli.Cli {
  lesson as "LESSON", starter as "-s --starter FILE", checkpoint as "-c --checkpoint N"
}

table Trouble | exit_code: u8 {
  mismatch    | 1
  bad_input   | 2
  lost_output | 3
}

data Failure { trouble: Trouble, message: Text }

fn read_text(file: cli.File) -> Text {
  text = io.read_text(file.path()) catch e {
    fail Failure { trouble: :bad_input, message: e.unquoted() }
  }

  // Some editors begin a file with a byte-order mark, which isn't part of its first line.
  text.trim_prefix("\u{feff}")
}

fn read_lesson(file: cli.File) -> Lesson {
  text = read_text(file)
  lesson = lessons.parse(text) catch e {
    fail Failure { trouble: :bad_input, message: "{file.text()}:{e.line_number}: {e.flaw.message}" }
  }

  // Passing would tell the author that the lesson was checked.
  if lesson.steps.is_empty() {
    message = "{file.text()}: there are no snippets, which are code blocks that begin with ```diff"
    fail Failure { trouble: :bad_input, message }
  }

  lesson
}

fn read_starter(file: cli.File?) -> Program {
  var program = Program {}
  if file is some(given) {
    program.files[unnamed] = snippets.starter_lines(read_text(given))
  }

  program
}

fn print(text: Str) {
  io.with_stdout(add => add(text)) catch e {
    fail Failure { trouble: :lost_output, message: "the output is incomplete: {e.unquoted()}" }
  }
}

fn fail_at_mismatch(file: cli.File, lesson: Lesson, outcomes: [Outcome]) {
  for index, outcome in outcomes {
    :stopped(stop) = outcome else continue
    step = lesson.steps[index]
    var message = "{file.text()}:{step.snippets[stop.snippet].start + 1}: mismatch"
    if step.title is some(title) { message.add(" in \"{title}\"") }
    message.add("\n{explaining.explain(stop)}")

    later = lesson.steps.size - index - 1
    if later > 0 {
      message.add("\n{later.with_noun("later step is", "later steps are")} unverified.")
    }

    fail Failure { trouble: :mismatch, message }
  }
}

fn print_checkpoint(file: cli.File, lesson: Lesson, outcomes: [Outcome], number: Int) {
  if not 1 <= number <= outcomes.size {
    message = "{file.text()}: there's no checkpoint {number}, and the last is {outcomes.size}"
    fail Failure { trouble: :bad_input, message }
  }

  if outcomes[number - 1] is :verified(program, _) {
    print(wording.file_text(program.lines(unnamed)))
  } else {
    fail_at_mismatch(file, lesson, outcomes)
  }
}

fn run(options: Options) {
  lesson = read_lesson(options.lesson)
  outcomes = following.follow(read_starter(options.starter), lesson.steps)
  if options.checkpoint is some(number) {
    return print_checkpoint(options.lesson, lesson, outcomes, number)
  }

  print(printing.annotate(lesson, outcomes, Set()))
  fail_at_mismatch(options.lesson, lesson, outcomes)
}

fn main() -> u8 {
  options = cli.read<Options>("addup") catch e { return cli.report(e) }
  run(options) catch failure {
    io.print_error("addup: {failure.message}")
    return failure.trouble.exit_code
  }

  0
}
