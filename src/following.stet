// Follows a lesson as a pupil would, one snippet after another.
import ./applying { Change, Mismatch }
import ./hints { Hint, hint_for }
import ./lessons { Snippet, Step }
import ./snippets { Line, UnmarkedLine, shows_added }

pub type Reason = unmarked(Line) | mismatch(Mismatch)

// A step's snippet that doesn't apply, with the program that it was tried on, and a hint for each
// of the step's snippets before it.
pub data Stop { snippet: Size, reason: Reason, program: List<Line>, hints: List<Hint> }

pub type Outcome = verified(checkpoint: List<Line>, hints: List<Hint>) | stopped(Stop) | unverified

spec fn step_shows(step: Step, line: Line) -> Bool {
  any snippet in step.snippets { shows_added(snippet.lines, line) }
}

// Returns an outcome for each step.
pub fn follow(starter: [Line], steps: [Step]) -> List<Outcome> {
  claim result.size == steps.size

  // A step is unverified just when an earlier one has a mismatch.
  claim every i in 0..steps.size {
    (result[i] is :unverified) == any earlier in 0..i { result[earlier] is :stopped(_) }
  }

  // Every line in a checkpoint came in the starter file, or had been shown by then.
  claim every i in 0..steps.size {
    if result[i] is :verified(checkpoint, _) {
      every line in checkpoint {
        starter.has(line) or any shown in 0..=i { step_shows(steps[shown], line) }
      }
    }
  }

  var outcomes = List<Outcome>()
  for step in steps {
    outcome: Outcome = match outcomes.last() {
      none => follow_step(starter, step)
      some(:verified(checkpoint, _)) => follow_step(checkpoint, step)
      some(:stopped(_) | :unverified) => :unverified
    }

    outcomes.push(outcome)
  }

  outcomes
}

fn follow_step(before: [Line], step: Step) -> Outcome {
  claim result is not :unverified
  claim if result is :verified(checkpoint, _) {
    every line in checkpoint { before.has(line) or step_shows(step, line) }
  }

  var program = copy before, hints = List<Hint>()
  for index, snippet in step.snippets {
    change = change_for(program, snippet) catch reason {
      return :stopped(Stop { snippet: index, reason, program, hints })
    }

    hints.push(hint_for(change))
    program = change.program_after()
  }

  :verified(program, hints)
}

fn change_for(program: [Line], snippet: Snippet) -> Change {
  claim if succeeds {
    every marked in result.lines {
      program.has(marked.line) or shows_added(snippet.lines, marked.line)
    }
  }

  parts = snippets.parse(snippet.lines) catch e { fail Reason.unmarked(e.line) }
  applying.apply(program, parts) catch e { fail Reason.mismatch(e) }
}
