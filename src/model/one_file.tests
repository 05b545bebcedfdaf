// Compares printed lessons of one file with the model.
import /src/flaws
import /src/following
import /src/helpers { joined, refused_line, starter_of }
import /src/parsing
import /src/printing
import ./drafts { Aside, Code, Container, Draft, Fence, decoy }
import ./examples { Example, model_checkpoint, without_details }

fn write_lesson(starter: [Text], drafts: [Draft], is_careful: Bool) -> Example {
  var example = Example { is_careful }, program = copy starter, step = 0
  for index, draft in drafts {
    if index == 0 or draft.begins_step {
      example.write(draft.place.above)
      if example.is_verified() and step > 0 {
        example.expect_text("{draft.place.wrap(model_checkpoint(step, program))}\n")
      }

      step += 1
      example.write("{draft.place.indent}# Step {step}\n")
      example.begin_step(draft.place)
    }

    for (aside, container) in draft.asides.first_items(3) {
      example.write("{container.wrap(aside.text.replace("DECOY", decoy))}\n")
    }

    example.write_snippet(edit program, draft)
  }

  if example.is_verified() and step > 0 { example.expect_text(model_checkpoint(step, program)) }
  example
}

fn printed(lesson_text: Str, starter: [Text]) -> Text {
  lesson = parsing.parse(lesson_text)
  program = starter_of(joined(starter))
  printing.annotate(lesson, following.follow(program, lesson.steps), Set(), :whole)
}

fn compare_with_model(starter: [Text], drafts: [Draft], is_careful: Bool) {
  example = write_lesson(starter, drafts, is_careful)
  output = printed(example.lesson, starter)
  (outline, hints) = without_details(output)
  expect outline == example.expected

  // No checkpoint survives a second run. The other notes are ordinary text.
  if output.lines().find_where(line => line.contains("Checkpoint")) is some(at) {
    expect refused_line(output) == at + 1
  } else {
    expect refused_line(output) is none
  }

  example.check_hints(starter, hints)
}

test "the printed lesson agrees with the model, and its hints lead to the same program" (
  codes: List<Code>,
  drafts: List<Draft>,
) {
  starter: List<Text> = codes.first_items(8).map(code => copy code.text)
  for is_careful in [false, true] { compare_with_model(starter, drafts, is_careful) }
}

test "no aside adds a snippet or hides one, in any list or quote" {
  for aside in Aside.all {
    for around_aside in Container.all {
      for container in Container.all {
        draft = Draft {
          start: 0,
          moves: [:keep, :add(:indented)],
          begins_step: false,
          place: :page,
          asides: [(aside, around_aside)],
          container,
          fence: :backticks,
        }

        compare_with_model(
          ["go()"],
          Fence.all.map(fence => Draft { ..draft, fence }),
          is_careful: false,
        )
      }
    }
  }
}

table Piece     | text: Str {
  snippet       | "```diff"
  fence         | "```"
  tildes        | "~~~"
  heading       | "# "
  newline       | "\n"
  whole_snippet | "\n```diff\n a\n+é\n```\n"
  quote         | "> "
  bullet        | "1. "
  space         | " "
  plus          | "+"
  minus         | "-"
  dots          | "..."
  code          | "a"
  accent        | "é"
  comment       | "<!--"
  comment_end   | "-->"
  tag           | "<div"
  tab           | "\t"
}

test "any Markdown is either refused or printed whole" (pieces: List<Piece>) {
  text = pieces.map(piece => piece.text).join("")
  output = printed(text, ["a"]) catch flaws.Unreadable(_) { return }

  wanted = text.lines()
  var found = 0
  for line in output.lines() {
    if wanted.get(found) == line { found += 1 }
  }

  expect found == wanted.size
}
