// Follows a lesson as a pupil would, one snippet after another.
import ./applying { Change, Mismatch, fits, lines_after, lines_before, texts, turns_into }
import ./hints { Hint, hint_for, obeyed }
import ./lessons { Snippet, Step }
import ./snippets { Line, Part, Program, UnmarkedLine, is_read_as, is_unmarked, shows_added }

pub type Reason = unmarked(Line) | mismatch(Mismatch)

// A step's snippet that doesn't apply, with the file that it was tried on, and a hint for each of
// the step's snippets before it.
pub data Stop { snippet: Size, reason: Reason, file: Text, lines: List<Line>, hints: List<Hint> }

pub type Outcome = verified(checkpoint: Program, hints: List<Hint>) | stopped(Stop) | unverified

pub spec fn step_shows(step: Step, file: Text, line: Line) -> Bool {
  any snippet in step.snippets { snippet.file == file and shows_added(snippet.lines, line) }
}

spec fn gives(before: [Line], snippet: Snippet, after: [Line]) -> Bool {
  any parts: List<Part> {
    is_read_as(snippet.lines, parts) and turns_into(before, parts, after)
  }
}

// Whether applying each of these snippets in turn, at its one place, ends with exactly `after`, and
// each has a hint that takes the pupil to the same lines as the snippet does. A snippet for another
// file leaves this one as it was.
spec fn leads_to(
  file: Text,
  before: [Line],
  shown: [Snippet],
  hints: [Hint],
  after: [Line],
) -> Bool {
  snippet = shown.last() else return hints.is_empty() and after == before
  hint = hints.last() else return false
  any middle: List<Line> {
    leads_to(file, before, shown[..shown.size - 1], hints[..hints.size - 1], middle)
      and if snippet.file == file {
        gives(middle, snippet, after) and obeyed(texts(middle), hint.edits) == texts(after)
      } else {
        after == middle
      }
  }
}

spec fn is_mismatch(program: [Line], snippet: Snippet) -> Bool {
  (any line in snippet.lines { is_unmarked(line) }) or any parts: List<Part> {
    is_read_as(snippet.lines, parts) and not fits(program, parts)
  }
}

// A checkpoint is the whole program after all of its step's snippets. A step stops only at a
// snippet that doesn't fit the file that those before it built.
spec fn is_outcome_of(before: Program, step: Step, outcome: Outcome) -> Bool {
  match outcome {
    :verified(checkpoint, hints) => every file: Text {
      leads_to(file, before.lines(file), step.snippets, hints, checkpoint.lines(file))
    }
    :stopped(stop) => {
      snippet = step.snippets.get(stop.snippet) else return false
      earlier = step.snippets[..stop.snippet]
      stop.file == snippet.file
        and leads_to(stop.file, before.lines(stop.file), earlier, stop.hints, stop.lines)
        and is_mismatch(stop.lines, snippet)
    }
    :unverified => false
  }
}

// Whether each snippet that was applied has a hint.
pub spec fn has_all_hints(step: Step, outcome: Outcome) -> Bool {
  match outcome {
    :verified(_, hints) => hints.size == step.snippets.size
    :stopped(stop) => stop.hints.size == stop.snippet and stop.snippet < step.snippets.size
    :unverified => true
  }
}

// Returns an outcome for each step.
pub fn follow(starter: Program, steps: [Step]) -> List<Outcome> {
  claim result.size == steps.size
  claim every i, step in steps { has_all_hints(step, result[i]) }

  // The first step starts from the starter, and each other from the checkpoint before it.
  claim if not steps.is_empty() { is_outcome_of(starter, steps[0], result[0]) }
  claim every i in 1..steps.size {
    if result[i - 1] is :verified(before, _) { is_outcome_of(before, steps[i], result[i]) }
  }

  // A step is unverified just when an earlier one has a mismatch.
  claim every i in 0..steps.size {
    (result[i] is :unverified) == any earlier in 0..i { result[earlier] is :stopped(_) }
  }

  // Every line in a checkpoint came in the starter's file of that name, or had been shown for that
  // file by then.
  claim every i in 0..steps.size {
    if result[i] is :verified(checkpoint, _) {
      every file: Text {
        every line in checkpoint.lines(file) {
          starter.lines(file).has(line)
            or any shown in 0..=i { step_shows(steps[shown], file, line) }
        }
      }
    }
  }

  // A line that's new in a checkpoint was shown in its own step.
  claim every i in 1..steps.size {
    if result[i - 1] is :verified(before, _) and result[i] is :verified(checkpoint, _) {
      every file: Text {
        every line in checkpoint.lines(file) {
          before.lines(file).has(line) or step_shows(steps[i], file, line)
        }
      }
    }
  }

  var outcomes = List<Outcome>()
  for step in steps {
    outcome: Outcome = match outcomes.last() {
      none => follow_step(starter, step)
      some(:verified(checkpoint, _)) => follow_step(checkpoint, step)
      some(:stopped(_) | :unverified) => :unverified
    }

    outcomes.push(outcome)
  }

  outcomes
}

fn follow_step(before: Program, step: Step) -> Outcome {
  claim result is not :unverified
  claim is_outcome_of(before, step, result)
  claim has_all_hints(step, result)
  claim if result is :verified(checkpoint, _) {
    every file: Text {
      every line in checkpoint.lines(file) {
        before.lines(file).has(line) or step_shows(step, file, line)
      }
    }
  }

  // A file that none of the step's snippets is for stays as it was.
  claim if result is :verified(checkpoint, _) {
    every file: Text {
      checkpoint.lines(file) == before.lines(file)
        or any snippet in step.snippets { snippet.file == file }
    }
  }

  var program = copy before, hints = List<Hint>()
  for index, snippet in step.snippets {
    invariant every file: Text {
      leads_to(file, before.lines(file), step.snippets[..index], hints, program.lines(file))
    }

    lines = program.lines(snippet.file)
    change = change_for(lines, snippet) catch reason {
      return :stopped(Stop { snippet: index, reason, file: snippet.file, lines, hints })
    }

    hints.push(hint_for(change))
    program.files[snippet.file] = change.program_after()
  }

  :verified(program, hints)
}

fn change_for(program: [Line], snippet: Snippet) -> Change {
  claim if succeeds {
    lines_before(result.lines) == program and gives(program, snippet, lines_after(result.lines))
  } else {
    is_mismatch(program, snippet)
  }

  claim if succeeds {
    every marked in result.lines {
      program.has(marked.line) or shows_added(snippet.lines, marked.line)
    }
  }

  parts = snippets.parse(snippet.lines) catch e { fail Reason.unmarked(e.line) }
  applying.apply(program, parts) catch e { fail Reason.mismatch(e) }
}
