import ./helpers { starter_of }
import ./parsing

// The snippet's first line is line 2 of the lesson.
fn why(starter: Str, snippet: Str) -> Text {
  steps = parsing.parse("```diff\n{snippet}\n```").steps
  :stopped(stop) = following.follow(starter_of(starter), steps)[0] else return "it applies"
  explain(stop)
}

test "a changed line is traced to where it was written" {
  expect why("import turtle\nspeed = 3\ngo()", " speed = 5\n+x")
    == "This snippet matches no place. It expects `speed = 5` (lesson line 2), but line 2 of the "
      + "program is `speed = 3`. That line comes from starter line 2."

  expect why("", "+points = 0\n```\n```diff\n-score = 0")
    .ends_with("is `points = 0`. That line comes from lesson line 2.")
}

test "a whole line is closer than the start of a longer one" {
  expect why("go(1)\n  go", " go\n+x").contains("line 2 of the program")
}

test "differences that are hard to see are spelled out" {
  expect why("\tgo()", "     go()").contains("starts with 1 tab instead of 4 spaces")
  expect why("go()", "  go()").contains("starts with no spaces instead of 1 space")
  expect why("go() ", " go()").contains("has different white space at its end")
  expect why("go()", " go()\n").ends_with("(lesson line 3) would be past the end of the program.")
  expect why("go()", "\n go()").ends_with("(lesson line 2) would be above the top of the program.")
}

test "code that's like nothing in the program gets no guess" {
  expect why("go()", " print(1)")
    == "The code that starts at `print(1)` (lesson line 2) isn't in the program."
  expect why("", " go()").ends_with("Is the starter file missing?")
}

test "two places are both named" {
  expect why("a\nb\na", " a\n+x").contains("matches at both lines 1 and 3 of the program")
  expect why("a", "+x").starts_with("Nothing shows where the added lines go.")
}

test "a wrong removed line is compared with the one that's there" {
  expect why("a\nb", " a\n-c")
    == "The line to remove isn't there. It expects `c` (lesson line 3), but line 2 of the program "
      + "is `b`. That line comes from starter line 2."
}

test "slips with the marks are pointed out" {
  expect why("a", " a\nb").starts_with("There's no mark on `b` (lesson line 3).")
  expect why("a\nb\nc", " a\n   ...\n c")
    .starts_with("To leave code out, move `...` (lesson line 3)")
  expect why("a\nb", " b\n...\n a").contains("is at line 1 of the program, which isn't below")
}

test "the line that's said to be at two places is at both" {
  expect why("old()\ngo()\nx\ngo()", "-old()\n go()")
    .starts_with("The code that starts at `go()` (lesson line 3) matches at both lines 2 and 4")
}

test "the first part that isn't there is explained, by its first removed line that's nowhere" {
  expect why("a\nb\nc\nd", " a\n-c\n-x\n-y\n...\n b\n...\n-z")
    == "The line to remove, `x` (lesson line 4), isn't in the program."
  expect why("a\nb", " b\n...\n a\n...\n z")
    == "The code that starts at `z` (lesson line 6) isn't in the program."
  expect why("start\nb\nc", " start\n-c\n...\n b")
    .contains("It expects `c` (lesson line 3), but line 2 of the program is `b`.")
}

test "a part that's out of order is said to be where its removed lines are too" {
  expect why("x\na\ny\na\nb", " b\n...\n-y\n a").contains("`y` (lesson line 4) is at line 3 of")
}

type Letter = a | b | c

// A part's line, and whether it's removed.
type Row = (Letter, Bool)

fn is_at(program: [Letter], part: [Row], start: Int) -> Bool {
  start + part.size <= program.size
    and program[start..start + part.size] == part.map(((letter, _)) => letter)
}

fn is_anywhere(program: [Letter], part: [Row]) -> Bool {
  List.filled_by(program.size, start => is_at(program, part, start)).has(true)
}

const digits = ascii_set("0123456789")

fn number_after(text: Str, phrase: Str) -> Int? {
  rest = try text.cut_text(phrase).1
  rest[..rest.skip(0, digits)].to_int()
}

// Reads an explanation as its author would, and looks up all that it says about the program.
fn check_explanation(program: [Letter], parts: [List<Row>]) {
  var snippet = List<Text>(), part_at = Map<Int, List<Row>>()
  for part in parts {
    part_at[snippet.size + 2] = part
    for (letter, is_removed) in part {
      snippet.push("{if is_removed { "-" } else { " " }}{letter.name}")
    }

    snippet.push("...")
  }

  text = why(program.map(letter => letter.name).join("\n"), snippet.join("\n"))
  quoted = text.split('`').filter_map(word => Letter.from_name(word))
  if number_after(text, "is at line ") is some(number) {
    lesson_line = number_after(text, "lesson line ") else panic("a part is named")
    expect is_at(program, part_at[lesson_line], number - 1)
    expect parts.all(part => is_anywhere(program, part))
  }

  if number_after(text, "but line ") is some(number) {
    expect program[number - 1] == quoted[1] and quoted[1] != quoted[0]
  }

  for phrase in ["both lines ", " and "] {
    if number_after(text, phrase) is some(number) { expect program[number - 1] == quoted[0] }
  }

  if text.starts_with("The line to remove, ") { expect not program.has(quoted[0]) }
}

test "code is where an explanation says, and the order is blamed only if every part is there" (
  program: List<Letter>,
  drafts: List<(Row, List<Row>)>,
) {
  parts = drafts.map(((last, others)) => others.first_items(2) + [last])
  for first in 0..parts.size {
    for size in 1..=min(program.size, 5) {
      check_explanation(program[..size], parts[first..].first_items(3))
    }
  }
}
