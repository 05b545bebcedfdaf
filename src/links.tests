import ./parsing

// Pieces of a line like `[label]: target "title"`, and whether CommonMark allows each in a link's
// definition.
table Label | is_valid: Bool | text: Str {
  word      | true           | "[a]:"
  words     | true           | "[ Ünë  *b* ]:"
  escaped   | true           | `[a\]\[]:`
  backslash | true           | `[a\\]:`
  blank     | false          | "[ ]:"
  nested    | false          | "[a[b]:"
  unclosed  | false          | `[a\]:`
  link      | false          | "[a]"
  spaced    | false          | "[a] :"
  picture   | false          | "![a]:"
}

table Target   | is_valid: Bool | text: Str {
  plain        | true           | " a.png"
  tight        | true           | "é"
  tabbed       | true           | "\t\t#a"
  balanced     | true           | ` a(b(c))\(`
  angled       | true           | ` <a (\>b>`
  empty_angles | true           | " <>"
  sentence     | false          | " see this"
  open         | false          | " a(b"
  closed_first | false          | " a)(b"
  open_angle   | false          | " <a"
  inner_angle  | false          | " <a<b>"
  past_angle   | false          | " <a>'b'"
}

table Title | is_valid: Bool | text: Str {
  absent    | true           | ""
  double    | true           | ` "a \" 'b'"`
  single    | true           | "\t''"
  round     | true           | ` (a\()  `
  open      | false          | ` "a\"`
  nested    | false          | " (a(b)"
  followed  | false          | " 'a' b"
}

fn headings_of(text: Str) -> List<Text> {
  parsing.parse(text).headings.map(heading => "{heading.start}: {heading.title.first_bytes(1)}")
}

test "just the definitions that begin a paragraph are left out of an underlined heading" {
  for label in Label.all {
    for target in Target.all {
      for title in Title.all {
        line = "{label.text}{target.text}{title.text}"
        text = "{line}\n---\n\n {line}\n    {line}\n    A\n===\n\nB\n{line}\n---"
        first = line.first_bytes(1)
        expected: List<Text> = if label.is_valid and target.is_valid and title.is_valid {
          ["5: A", "8: B"]
        } else {
          ["0: {first}", "3: {first}", "8: B"]
        }

        expect (line, headings_of(text)) == (line, expected)
      }
    }
  }
}

test "a definition needs a target, and a label of at most 999 characters" {
  expect headings_of("[a]:\n---") == ["0: ["]
  expect headings_of("[{"é".repeat(999)}]: a\n---").is_empty()
  expect headings_of("[{"a".repeat(1000)}]: a\n---") == ["0: ["]
}

test "below a definition, an underline that's no rule is text" {
  expect headings_of("[a]: b\n===").is_empty()
  expect headings_of("[a]: b\n===\nA\n---") == ["1: ="]
}
