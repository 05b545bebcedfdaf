// Finds the teacher's sections, which the pupil's copy leaves out, and checks that the rest adds up
// without them.
import ./following { Outcome }
import ./lessons { Heading, Lesson, Step }
import ./snippets { Line, Program }

fn is_for_teacher(heading: Heading) -> Bool { heading.title.lower_ascii().starts_with("teacher:") }

// Returns the indexes of the lesson's lines that are in a teacher's section.
pub fn section_lines(lesson: Lesson) -> Set<Int> {
  var found = Set<Int>(), open_level: Int? = none
  for index, heading in lesson.headings {
    if open_level is some(level) and heading.level <= level { open_level = none }
    if open_level is none and is_for_teacher(heading) { open_level = heading.level }
    if open_level is none { continue }

    end = lesson.headings.get(index + 1)?.start else lesson.lines.size
    for at in heading.start..end { found.add(at) }
  }

  found
}

// Returns the index of a teacher's step whose changes a pupil's step would be tried on. The pupil
// never sees those changes, so that step's hints and checkpoint wouldn't fit their program.
pub fn unseen_change(
  starter: Program,
  steps: [Step],
  outcomes: [Outcome],
  left_out: Set<Int>,
) -> Int? {
  require outcomes.size == steps.size

  var pupils = copy starter, unseen: Int? = none
  for index, outcome in outcomes {
    is_printed = not left_out.has(steps[index].start)
    if is_printed and unseen is not none { return unseen }

    // No step is tried after a mismatch.
    :verified(program, _) = outcome else break
    if is_printed {
      pupils = program
    } else {
      unseen = if has_same_code(pupils, program) { none } else { unseen else index }
    }
  }

  none
}

// A line that was removed and typed again is the same, though it has another origin.
fn has_same_code(a: Program, b: Program) -> Bool {
  a.files.all((name, lines) => has_same_text(lines, b.lines(name)))
    and b.files.all((name, lines) => lines.is_empty() or a.files.has(name))
}

fn has_same_text(a: [Line], b: [Line]) -> Bool {
  a.map(line => line.text) == b.map(line => line.text)
}
