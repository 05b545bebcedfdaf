// Writes the lesson out again, with notes between its lines.
import ./checkpoints { File }
import ./editions { Edition, keeps_line, keeps_step }
import ./explaining
import ./following { Outcome, has_all_hints }
import ./hints { Hint }
import ./lessons { Lesson, Snippet, Step }

// Markdown that goes after the lesson's first `at` lines. If it begins a list's item, a blank line
// above it would end that item.
data Note { at: Int, text: Text, margin: Text = "", begins_item: Bool = false }

const unverified_step =
  "> **Unverified:** an earlier step has a mismatch, so this one wasn't checked."

const unverified_snippet =
  "> **Unverified:** an earlier snippet has a mismatch, so this one wasn't checked."

spec fn has_note(notes: [Note], at: Int, label: [u8]) -> Bool {
  any note in notes { note.at == at and label.is_prefix_of(note.text.bytes) }
}

// Whether each snippet has a hint, a mismatch or an unverified mark, its own or its step's.
spec fn is_fully_noted(step: Step, notes: [Note]) -> Bool {
  every snippet in step.snippets {
    has_note(notes, snippet.end, "> **Where:**")
      or has_note(notes, snippet.end, "> **Mismatch:**")
      or has_note(notes, snippet.end, "> **Unverified:**")
      or has_note(notes, step.heading?.end else 0, "> **Unverified:**")
  }
}

pub fn annotate(
  lesson: Lesson,
  outcomes: [Outcome],
  starter_names: Set<Text>,
  edition: Edition,
) -> Text {
  require outcomes.size == lesson.steps.size
  proved require every i, step in lesson.steps { has_all_hints(step, outcomes[i]) }

  files = checkpoints.list_files(lesson.steps, edition)
  var notes = List<Note>()
  for index, step in lesson.steps {
    if not edition.has_step(step) { continue }
    notes.append(notes_for(step, index + 1, outcomes[index], files, starter_names))
  }

  weave(lesson, notes, edition)
}

fn notes_for(
  step: Step,
  number: Int,
  outcome: Outcome,
  files: [File],
  starter_names: Set<Text>,
) -> List<Note> {
  claim if has_all_hints(step, outcome) { is_fully_noted(step, result) }

  // What wasn't checked is marked as unverified.
  claim if outcome is :unverified {
    has_note(result, step.heading?.end else 0, "> **Unverified:**")
  }

  claim if outcome is :stopped(stop) {
    every i in stop.snippet + 1..step.snippets.size {
      has_note(result, step.snippets[i].end, "> **Unverified:**")
    }
  }

  match outcome {
    :verified(program, hints) => {
      text = checkpoints.markdown(number, program, files, starter_names)
      hint_notes(step, hints) + [at_end(step, text)]
    }
    :stopped(stop) => {
      text = "> **Mismatch:** {explaining.explain(stop)}"
      later = step.snippets[stop.snippet + 1..].map(snippet => below(snippet, unverified_snippet))
      hint_notes(step, stop.hints) + [below(step.snippets[stop.snippet], text)] + later
    }
    :unverified => [at_top(step, unverified_step)]
  }
}

fn hint_notes(step: Step, hints: [Hint]) -> List<Note> {
  claim every i, snippet in step.snippets {
    if i < hints.size { has_note(result, snippet.end, "> **Where:**") }
  }

  List.filled_by(hints.size, index => {
    snippet = step.snippets[index]
    below(snippet, hints[index].markdown(snippet.file))
  })
}

fn below(snippet: Snippet, text: Str) -> Note {
  Note { at: snippet.end, text, margin: snippet.margin }
}

fn at_top(step: Step, text: Str) -> Note {
  heading = step.heading else return Note { at: 0, text }
  Note { at: heading.end, text, margin: heading.margin }
}

fn at_end(step: Step, text: Str) -> Note {
  next = step.next else return Note { at: step.end, text }
  Note { at: step.end, text, margin: next.margin, begins_item: next.begins_item }
}

// This range of lines as they were written, apart from those that the edition cuts.
spec fn kept_bytes(lines: [Text], start: Int, end: Int, edition: Edition) -> [u8] {
  if end <= start { return [] }
  last = lines.get(end - 1) else return []
  above = kept_bytes(lines, start, end - 1, edition)
  if keeps_line(edition, end - 1) { above + last.bytes + ['\n'] } else { above }
}

// Whether `out` is the kept lines before `end`, in order, with other text only where notes go.
spec fn is_woven(out: Text, lines: [Text], end: Int, notes: [Note], edition: Edition) -> Bool {
  note = notes.last() else return out.bytes == kept_bytes(lines, 0, end, edition)
  0 <= note.at <= end <= lines.size and any above: Text, noted: Text {
    is_woven(above, lines, note.at, notes[..notes.size - 1], edition)
      and above.bytes.is_prefix_of(noted.bytes)
      and out.bytes == noted.bytes + kept_bytes(lines, note.at, end, edition)
  }
}

// Puts each note in its place, with a blank line on each side so that it joins no paragraph.
fn weave(lesson: Lesson, notes: [Note], edition: Edition) -> Text {
  // A snippet with no note would look as if it had passed.
  proved require every step in lesson.steps {
    if keeps_step(edition, step) { is_fully_noted(step, notes) }
  }

  claim is_woven(result, lesson.lines, lesson.lines.size, notes, edition)

  lines = lesson.lines
  var out = "", done = 0
  spec var above = out
  for index, note in notes {
    invariant above.bytes.is_prefix_of(out.bytes)
    invariant if index == 0 {
      out.is_empty() and done == 0
    } else {
      done == notes[index - 1].at
        and 0 <= done <= lines.size
        and is_woven(above, lines, done, notes[..index - 1], edition)
    }

    add_lines(edit out, lines, done, note.at, edition)
    spec above = out
    is_after_blank = done < note.at and lines[note.at - 1].is_blank()
    done = note.at

    blank = note.margin.trim_end()
    if not is_after_blank and not note.begins_item { out.add("{blank}\n") }
    for line in note.text.split('\n') {
      margin = if line.is_empty() { blank } else { note.margin[..] }
      out.add("{margin}{line}\n")
    }

    is_before_note = notes.get(index + 1)?.at == done
    if not is_before_note
        and lines.get(done) is some(next)
        and not next.is_blank()
        and next != blank {
      out.add("{blank}\n")
    }
  }

  add_lines(edit out, lines, done, lines.size, edition)
  out
}

fn add_lines(edit out: Text, lines: [Text], start: Int, end: Int, edition: Edition) {
  require 0 <= start <= end <= lines.size
  claim out.bytes == (old out).bytes + kept_bytes(lines, start, end, edition)

  for at in start..end {
    if edition.has_line(at) { out.add("{lines[at]}\n") }
  }
}
