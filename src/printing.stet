// Writes the lesson out again, with notes between its lines.
import ./checkpoints
import ./explaining
import ./following { Outcome }
import ./hints { Hint }
import ./lessons { Lesson, Snippet, Step }

// Markdown that goes after the lesson's first `at` lines.
data Note { at: Int, text: Text, margin: Text = "" }

const unverified_mark =
  "> **Unverified:** an earlier step has a mismatch, so this one wasn't checked."

pub fn annotate(lesson: Lesson, outcomes: [Outcome]) -> Text {
  require outcomes.size == lesson.steps.size

  language = language_of(lesson)
  var notes = List<Note>()
  for index, step in lesson.steps {
    notes.append(notes_for(step, index + 1, outcomes[index], language))
  }

  weave(lesson.lines, notes)
}

// A lesson builds one file, so the first snippet that names a language speaks for them all.
fn language_of(lesson: Lesson) -> Text {
  for step in lesson.steps {
    for snippet in step.snippets {
      if not snippet.language.is_empty() { return snippet.language }
    }
  }

  ""
}

fn notes_for(step: Step, number: Int, outcome: Outcome, language: Str) -> List<Note> {
  match outcome {
    :verified(program, hints) => {
      text = checkpoints.markdown(number, program, language)
      hint_notes(step, hints) + [Note { at: step.end, text }]
    }
    :stopped(stop) => {
      text = "> **Mismatch:** {explaining.explain(stop)}"
      hint_notes(step, stop.hints) + [below(step.snippets[stop.snippet], text)]
    }
    :unverified => [Note { at: step.body, text: unverified_mark }]
  }
}

fn hint_notes(step: Step, hints: [Hint]) -> List<Note> {
  List.filled_by(hints.size, index => below(step.snippets[index], hints[index].markdown()))
}

fn below(snippet: Snippet, text: Str) -> Note {
  Note { at: snippet.end, text, margin: snippet.margin }
}

// Puts each note in its place, with a blank line on each side so that it joins no paragraph.
fn weave(lines: [Text], notes: [Note]) -> Text {
  var out = "", done = 0
  for index, note in notes {
    for line in lines[done..note.at] { out.add("{line}\n") }
    is_after_blank = done < note.at and lines[note.at - 1].is_blank()
    done = note.at

    blank = note.margin.trim_end()
    if not is_after_blank { out.add("{blank}\n") }
    for line in note.text.split('\n') { out.add("{note.margin}{line}\n") }

    is_before_note = notes.get(index + 1)?.at == done
    if not is_before_note
        and lines.get(done) is some(next)
        and not next.is_blank()
        and next != blank {
      out.add("{blank}\n")
    }
  }

  for line in lines[done..] { out.add("{line}\n") }
  out
}
