// Compares the printed lesson with a slow model of the rules, which uses none of the program's code
// and tries every place. Lessons are built from a few lines, so that they often repeat.
import ./following
import ./lessons
import ./printing
import ./pupil { obey }
import ./snippets

table Code | text: Str {
  call     | "go()"
  indented | "  go()"
  tabbed   | "\t\t go() "
  blank    | ""
  spaces   | "  "
  comment  | "# ```"
  dots     | "..."
}

// Most random lines would match nothing, so `keep` and `remove` copy the program's next line.
type Move = keep | remove | add(Code) | leave_out(u8) | keep_other(Code) | remove_other(Code)

data Draft { start: u8, moves: List<Move>, begins_step: Bool }

fn write_snippet(program: [Text], draft: Draft) -> List<Text> {
  var shown = List<Text>(), at = Int(draft.start) % (program.size + 1)
  for move in draft.moves.first_items(6) {
    match move {
      :keep | :remove => if program.get(at) is some(line) {
        shown.push(if move == :keep { " {line}" } else { "-{line}" })
        at += 1
      }
      :add(code) => shown.push("+{code.text}")
      :leave_out(count) => {
        shown.push("...")
        at += count % 3
      }
      :keep_other(code) => shown.push(" {code.text}")
      :remove_other(code) => shown.push("-{code.text}")
    }
  }

  shown
}

// Lays the parts over the program in every way that their unchanged lines allow. Each way gives the
// new program, or none if it would remove a line that isn't the one shown.
fn every_way(program: [Text], parts: [List<Text>]) -> List<List<Text>?> {
  part = parts.first() else return [copy program]
  old_lines = part.filter(line => line[0] != '+')
  has_unchanged = part.any(line => line[0] == ' ')
  var ways = List<List<Text>?>()
  for start in 0..program.size - old_lines.size + 1 {
    var wrong_marks = List<u8>()
    for i, line in old_lines {
      if program[start + i] != line[1..] { wrong_marks.push(line[0]) }
    }

    if wrong_marks.has(if has_unchanged { ' ' } else { '-' }) { continue }

    var head = copy program[..start]
    for line in part {
      if line[0] != '-' { head.push(line[1..]) }
    }

    for way in every_way(program[start + old_lines.size..], parts[1..]) {
      ways.push(if way is some(tail) and wrong_marks.is_empty() { head + tail } else { none })
    }
  }

  ways
}

fn model_apply(program: [Text], shown: [Text]) -> List<Text>? {
  var parts: List<List<Text>> = [[]]
  for line in shown {
    if line == "..." { parts.push([]) } else { parts[parts.size - 1].push(line) }
  }

  [only] = every_way(program, parts.filter(part => not part.is_empty())) else return none
  only
}

// A lesson, and what should be printed for it, with the hints and explanations left out.
data Example { lesson: Text = "", expected: Text = "", applied: List<List<Text>> = [] }

fn Example.write(edit self, text: Str) {
  @lesson.add(text)
  @expected.add(text)
}

fn model_checkpoint(number: Int, program: [Text]) -> Text {
  if program.is_empty() {
    return "**Checkpoint {number}.** Your program should now be empty.\n"
  }

  fence = if program.has(Code.comment.text) { "````" } else { "```" }
  "**Checkpoint {number}.** Your whole program should now look like this:\n\n"
    + "{fence}\n{program.join("\n")}\n{fence}\n"
}

fn write_lesson(starter: [Text], drafts: [Draft]) -> Example {
  var example = Example {}, program = copy starter, is_verified = true, step = 0
  for index, draft in drafts {
    if index == 0 or draft.begins_step {
      step += 1
      example.write("# Step {step}\n")
      if not is_verified { example.expected.add("\n> **Unverified:**\n\n") }
    }

    shown = write_snippet(program, draft)
    example.write("```diff\n{shown.map(line => "{line}\n").join("")}```\n")
    if is_verified and model_apply(program, shown) is some(next) {
      program = next
      example.applied.push(shown)
      example.expected.add("\n> **Where:**\n\n")
    } else if is_verified {
      is_verified = false
      example.expected.add("\n> **Mismatch:**\n\n")
    }

    example.write("Try it.\n\n")
    is_last = index + 1 == drafts.size
    if is_verified and (is_last or drafts[index + 1].begins_step) {
      example.expected.add(model_checkpoint(step, program))
      if not is_last { example.expected.add("\n") }
    }
  }

  example
}

fn printed(lesson_text: Str, starter: [Text]) -> Text {
  lesson = lessons.parse(lesson_text)
  program = snippets.starter_lines(starter.map(line => "{line}\n").join(""))
  printing.annotate(lesson, following.follow(program, lesson.steps))
}

fn without_details(output: Str) -> Text {
  var kept = ""
  for line in output.lines() {
    if line.starts_with("> **") {
      kept.add("{line.cut(':').0}:**\n")
    } else if not line.starts_with(">") {
      kept.add("{line}\n")
    }
  }

  kept
}

test "the printed lesson agrees with the model, and its hints lead to the same program" (
  codes: List<Code>,
  drafts: List<Draft>,
) {
  starter: List<Text> = codes.first_items(8).map(code => copy code.text)
  example = write_lesson(starter, drafts)
  output = printed(example.lesson, starter)
  expect without_details(output) == example.expected

  hints = output.split_text("\n\n").filter(paragraph => paragraph.starts_with("> **Where:**"))
  var program = starter
  for index, shown in example.applied {
    expected = model_apply(program, shown)
    obey(edit program, hints[index], shown)
    expect program == expected
  }
}

table Piece     | text: Str {
  snippet       | "```diff"
  fence         | "```"
  tildes        | "~~~"
  heading       | "# "
  newline       | "\n"
  whole_snippet | "\n```diff\n a\n+é\n```\n"
  quote         | "> "
  bullet        | "1. "
  space         | " "
  plus          | "+"
  minus         | "-"
  dots          | "..."
  code          | "a"
  accent        | "é"
  comment       | "<!--"
  comment_end   | "-->"
}

test "any Markdown is either refused or printed whole" (pieces: List<Piece>) {
  text = pieces.map(piece => piece.text).join("")
  output = printed(text, ["a"]) catch lessons.Unreadable(_) { return }

  wanted = text.lines()
  var found = 0
  for line in output.lines() {
    if wanted.get(found) == line { found += 1 }
  }

  expect found == wanted.size
}
