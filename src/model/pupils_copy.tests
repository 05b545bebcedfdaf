// Compares the pupil's copy with the model.
import /src/editions { Edition }
import /src/following
import /src/helpers { joined, starter_of }
import /src/parsing
import /src/printing
import /src/teachers
import ./drafts { Aside, Code, Draft, Place, decoy }
import ./examples { Example, model_checkpoint, without_details }

table Rank | level: Int | text: Str {
  first    | 1          | "# TITLE"
  equals   | 1          | "TITLE\n==="
  second   | 2          | "## TITLE"
  dashes   | 2          | "TITLE\nand more\n---"
  third    | 3          | "  ### TITLE"
  sixth    | 6          | "###### TITLE"
}

table Title | text: Str         | is_teachers: Bool {
  step      | "Step"            | false
  plural    | "Teachers: hello" | false
  later     | "Ask a teacher:"  | false
  aims      | "Teacher: aims"   | true
  upper     | "TEACHER:"        | true
}

data Section { rank: Rank, title: Title, aside: Aside, draft: Draft? }

// The third rank is indented as far as the text after a bullet, so it goes on with such an item.
fn place_of(sections: [Section], index: Int) -> Place {
  above = sections.get(index - 1)?.draft else return :page
  is_in_item = sections.get(index)?.rank == :third and above.container is :dash | :plus
  if is_in_item { :dash } else { :page }
}

fn is_cut(sections: [Section], index: Int) -> Bool {
  for first, top in sections[..index + 1] {
    is_over = sections[first + 1..index + 1].any(next => next.rank.level <= top.rank.level)
    if top.title.is_teachers and not is_over { return true }
  }

  false
}

// Also returns whether one of the pupil's steps would be tried on code that the pupil doesn't have.
fn write_pupils_lesson(starter: [Text], sections: [Section], is_careful: Bool) -> (Example, Bool) {
  var example = Example { is_careful }, program = copy starter, step = 0, is_refused = false
  for index, section in sections {
    example.is_printing = not is_cut(sections, index)
    example.write("{section.rank.text.replace("TITLE", section.title.text)}\n")
    if section.draft is not none { example.begin_step(place_of(sections, index)) }
    example.write("{section.aside.text.replace("DECOY", "# Teacher: decoy\n{decoy}")}\n\n")

    draft = section.draft else continue
    step += 1
    is_pupils_code = program == (example.applied.last()?.after else starter)
    if example.is_printing and example.is_verified() and not is_pupils_code { is_refused = true }

    example.write_snippet(edit program, draft)
    if example.is_verified() {
      example.expect_text(place_of(sections, index + 1).wrap(model_checkpoint(step, program)))
      if index + 1 < sections.size { example.expect_text("\n") }
    }
  }

  (example, is_refused)
}

test "the pupil's copy agrees with the model, and its hints alone lead to its checkpoints" (
  codes: List<Code>,
  sections: List<Section>,
  is_careful: Bool,
) {
  starter: List<Text> = codes.first_items(8).map(code => copy code.text)
  (example, is_refused) = write_pupils_lesson(starter, sections, is_careful)
  lesson = parsing.parse(example.lesson)
  start = starter_of(joined(starter))
  outcomes = following.follow(start, lesson.steps)
  edition = Edition.pupils(teachers.section_lines(lesson))
  unseen = teachers.unseen_change(start, lesson.steps, outcomes, edition)
  expect (unseen is not none) == is_refused
  if is_refused { return }

  (outline, hints) = without_details(printing.annotate(lesson, outcomes, Set(), edition))
  expect outline == example.expected
  example.check_hints(starter, hints)
}
