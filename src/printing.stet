// Writes the lesson out again, with notes between its lines.
import ./checkpoints
import ./explaining
import ./following { Outcome, has_all_hints }
import ./hints { Hint }
import ./lessons { File, Lesson, Snippet, Step }

// Markdown that goes after the lesson's first `at` lines.
data Note { at: Int, text: Text, margin: Text = "" }

const unverified_step =
  "> **Unverified:** an earlier step has a mismatch, so this one wasn't checked."

const unverified_snippet =
  "> **Unverified:** an earlier snippet has a mismatch, so this one wasn't checked."

spec fn has_note(notes: [Note], at: Int, label: [u8]) -> Bool {
  any note in notes { note.at == at and label.is_prefix_of(note.text.bytes) }
}

// Whether each snippet has a hint, a mismatch or an unverified mark, its own or its step's.
spec fn is_fully_noted(step: Step, notes: [Note]) -> Bool {
  every snippet in step.snippets {
    has_note(notes, snippet.end, "> **Where:**")
      or has_note(notes, snippet.end, "> **Mismatch:**")
      or has_note(notes, snippet.end, "> **Unverified:**")
      or has_note(notes, step.body, "> **Unverified:**")
  }
}

// `left_out` has the indexes of lines not to print. A step's notes are left out with its heading.
pub fn annotate(
  lesson: Lesson,
  outcomes: [Outcome],
  starter_names: Set<Text>,
  left_out: Set<Int> = Set(),
) -> Text {
  require outcomes.size == lesson.steps.size
  proved require every i, step in lesson.steps { has_all_hints(step, outcomes[i]) }

  files = lesson.files()
  var notes = List<Note>()
  for index, step in lesson.steps {
    if left_out.has(step.start) { continue }
    notes.append(notes_for(step, index + 1, outcomes[index], files, starter_names))
  }

  weave(lesson, notes, left_out)
}

fn notes_for(
  step: Step,
  number: Int,
  outcome: Outcome,
  files: [File],
  starter_names: Set<Text>,
) -> List<Note> {
  claim if has_all_hints(step, outcome) { is_fully_noted(step, result) }

  // What wasn't checked is marked as unverified.
  claim if outcome is :unverified { has_note(result, step.body, "> **Unverified:**") }
  claim if outcome is :stopped(stop) {
    every i in stop.snippet + 1..step.snippets.size {
      has_note(result, step.snippets[i].end, "> **Unverified:**")
    }
  }

  match outcome {
    :verified(program, hints) => {
      text = checkpoints.markdown(number, program, files, starter_names)
      hint_notes(step, hints) + [Note { at: step.end, text }]
    }
    :stopped(stop) => {
      text = "> **Mismatch:** {explaining.explain(stop)}"
      later = step.snippets[stop.snippet + 1..].map(snippet => below(snippet, unverified_snippet))
      hint_notes(step, stop.hints) + [below(step.snippets[stop.snippet], text)] + later
    }
    :unverified => [Note { at: step.body, text: unverified_step }]
  }
}

fn hint_notes(step: Step, hints: [Hint]) -> List<Note> {
  claim every i, snippet in step.snippets {
    if i < hints.size { has_note(result, snippet.end, "> **Where:**") }
  }

  List.filled_by(hints.size, index => {
    snippet = step.snippets[index]
    below(snippet, hints[index].markdown(snippet.file))
  })
}

fn below(snippet: Snippet, text: Str) -> Note {
  Note { at: snippet.end, text, margin: snippet.margin }
}

// Puts each note in its place, with a blank line on each side so that it joins no paragraph.
fn weave(lesson: Lesson, notes: [Note], left_out: Set<Int>) -> Text {
  // A snippet with no note would look as if it had passed.
  proved require every step in lesson.steps {
    left_out.has(step.start) or is_fully_noted(step, notes)
  }

  lines = lesson.lines
  var out = "", done = 0
  for index, note in notes {
    add_lines(edit out, lines[..note.at], done, left_out)
    is_after_blank = done < note.at and lines[note.at - 1].is_blank()
    done = note.at

    blank = note.margin.trim_end()
    if not is_after_blank { out.add("{blank}\n") }
    for line in note.text.split('\n') { out.add("{note.margin}{line}\n") }

    is_before_note = notes.get(index + 1)?.at == done
    if not is_before_note
        and lines.get(done) is some(next)
        and not next.is_blank()
        and next != blank {
      out.add("{blank}\n")
    }
  }

  add_lines(edit out, lines, done, left_out)
  out
}

fn add_lines(edit out: Text, lines: [Text], start: Int, left_out: Set<Int>) {
  require 0 <= start <= lines.size

  for at in start..lines.size {
    if not left_out.has(at) { out.add("{lines[at]}\n") }
  }
}
