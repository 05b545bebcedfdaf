// Finds the teacher's sections, which the pupil's copy leaves out, and checks that the rest adds up
// without them.
import ./applying { texts }
import ./editions { Edition, keeps_step }
import ./following { Outcome, follow, step_shows }
import ./lessons { Heading, Lesson, Step }
import ./links
import ./markdown
import ./snippets { Line, Program }

fn is_for_teacher(heading: Heading) -> Bool {
  plain = heading.title.replace("*", "").replace("_", "")
  plain.trim_start().lower_ascii().starts_with("teacher:")
}

// Whether the heading at `first` begins a teacher's section that no heading before `end` ends.
spec fn is_open(headings: [Heading], first: Int, end: Int) -> Bool {
  0 <= first < end <= headings.size
    and is_for_teacher(headings[first])
    and every later in first + 1..end { headings[later].level > headings[first].level }
}

// Whether a line is between this heading's start and the next one's, in a teacher's section.
spec fn is_teachers_line(lesson: Lesson, index: Int, at: Int) -> Bool {
  heading = lesson.headings.get(index) else return false
  heading.start <= at < (lesson.headings.get(index + 1)?.start else lesson.lines.size)
    and any first in 0..=index { is_open(lesson.headings, first, index + 1) }
}

// Returns the indexes of the lesson's lines that are in a teacher's section.
pub fn section_lines(lesson: Lesson) -> Set<Int> {
  claim every at: Int {
    result.has(at) == any index in 0..lesson.headings.size { is_teachers_line(lesson, index, at) }
  }

  var found = Set<Int>(), open_level: Int? = none
  for index, heading in lesson.headings {
    invariant every first in 0..index {
      if is_open(lesson.headings, first, index) {
        open_level is some(level) and level <= lesson.headings[first].level
      }
    }

    invariant if open_level is some(level) {
      any first in 0..index {
        is_open(lesson.headings, first, index) and lesson.headings[first].level == level
      }
    }

    if open_level is some(level) and heading.level <= level { open_level = none }
    if open_level is none and is_for_teacher(heading) { open_level = heading.level }
    if open_level is none { continue }

    end = lesson.headings.get(index + 1)?.start else lesson.lines.size
    for at in heading.start..end { found.add(at) }
  }

  found
}

// Returns the index of the first line that's cut, though the pupil's text needs its
// definition.
pub fn lost_definition(lesson: Lesson, edition: Edition) -> Int? {
  cut = lesson.definitions.filter(definition => not edition.has_line(definition.at))
  if cut.is_empty() { return none }

  var needed = links.labels_in(pupils_prose(lesson, edition))
  for definition in lesson.definitions {
    if edition.has_line(definition.at) { _ = needed.swap_remove(definition.label) }
  }

  cut.first_where(definition => needed.has(definition.label))?.at
}

// Code and the teacher's sections become empty lines.
fn pupils_prose(lesson: Lesson, edition: Edition) -> Text {
  var lines: List<Text> = List.filled(lesson.lines.size, "")
  for at in lesson.prose {
    if edition.has_line(at) { lines[at] = markdown.without_margin(lesson.lines[at]) }
  }

  lines.join("\n")
}

// A file after the first `count` steps, by the last of their checkpoints that the edition has.
spec fn last_shown(
  starter: Program,
  steps: [Step],
  outcomes: [Outcome],
  edition: Edition,
  count: Int,
  file: Text,
) -> [Text] {
  step = steps.get(count - 1) else return texts(starter.lines(file))
  if keeps_step(edition, step) and outcomes.get(count - 1) is some(:verified(program, _)) {
    return texts(program.lines(file))
  }

  last_shown(starter, steps, outcomes, edition, count - 1, file)
}

// Whether this is a pupil's step, and is tried on a checkpoint other than the pupil's last.
spec fn starts_from_unseen(
  starter: Program,
  steps: [Step],
  outcomes: [Outcome],
  edition: Edition,
  index: Int,
) -> Bool {
  step = steps.get(index) else return false
  keeps_step(edition, step)
    and outcomes.get(index - 1) is some(:verified(before, _))
    and any file: Text {
      texts(before.lines(file)) != last_shown(starter, steps, outcomes, edition, index, file)
    }
}

// Returns the index of a teacher's step whose changes a pupil's step would be tried on. The pupil
// never sees those changes, so that step's hints and checkpoint wouldn't fit their program.
pub fn unseen_change(
  starter: Program,
  steps: [Step],
  outcomes: [Outcome],
  edition: Edition,
) -> Int? {
  require outcomes.size == steps.size
  proved require every i in 1..outcomes.size {
    if outcomes[i] is :verified(_, _) { outcomes[i - 1] is :verified(_, _) }
  }

  claim (result is not none)
    == any index in 0..steps.size { starts_from_unseen(starter, steps, outcomes, edition, index) }

  var pupils = copy starter, unseen: Int? = none
  for index, outcome in outcomes {
    invariant every file: Text {
      texts(pupils.lines(file)) == last_shown(starter, steps, outcomes, edition, index, file)
    }

    invariant (unseen is not none)
      == (outcomes.get(index - 1) is some(:verified(before, _))
        and any file: Text { texts(before.lines(file)) != texts(pupils.lines(file)) })

    is_printed = edition.has_step(steps[index])
    if is_printed and unseen is not none { return unseen }

    // No step is tried after a mismatch.
    :verified(program, _) = outcome else break
    if is_printed {
      pupils = program
    } else {
      unseen = if has_same_code(pupils, program) { none } else { unseen else index }
    }
  }

  none
}

// A line that was removed and typed again is the same, though it has another origin.
fn has_same_code(a: Program, b: Program) -> Bool {
  claim result == every file: Text { texts(a.lines(file)) == texts(b.lines(file)) }

  a.files.all((name, lines) => has_same_text(lines, b.lines(name)))
    and b.files.all((name, lines) => lines.is_empty() or a.files.has(name))
}

fn has_same_text(a: [Line], b: [Line]) -> Bool {
  a.map(line => line.text) == b.map(line => line.text)
}

spec fn was_shown(
  starter: Program,
  steps: [Step],
  edition: Edition,
  count: Int,
  file: Text,
  text: Text,
) -> Bool {
  texts(starter.lines(file)).has(text) or any index in 0..min(count, steps.size) {
    keeps_step(edition, steps[index])
      and any line: Line { line.text == text and step_shows(steps[index], file, line) }
  }
}

// Unless the lesson is refused, a checkpoint in the pupil's copy gives away none of the teacher's
// code.
pub proof fn gives_nothing_away(
  starter: Program,
  steps: [Step],
  edition: Edition,
  count: Int,
  file: Text,
) {
  require 0 <= count <= steps.size
  require unseen_change(starter, steps, follow(starter, steps), edition) is none
  claim every text in last_shown(starter, steps, follow(starter, steps), edition, count, file) {
    was_shown(starter, steps, edition, count, file, text)
  }

  if count > 0 { gives_nothing_away(starter, steps, edition, count - 1, file) }
}
