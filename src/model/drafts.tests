// The choices that the model's lessons are generated from. There are only a few lines of code, so
// that they often repeat.

pub table Code | text: Str {
  call         | "go()"
  indented     | "  go()"
  tabbed       | "\t\t go() "
  blank        | ""
  spaces       | "  "
  comment      | "# ```"
  dots         | "..."
}

// Most random lines would match nothing, so `keep` and `remove` copy the program's next line.
pub type Move = keep | remove | add(Code) | leave_out(u8) | keep_other(Code) | remove_other(Code)

// What a list or a quote puts in front of a block's first line, and in front of its others.
pub table Container | opening: Str | margin: Str {
  page              | ""           | ""
  indent            | "  "         | "  "
  dash              | "- "         | "  "
  plus              | "+ "         | "  "
  number            | "10. "       | "    "
  tab               | "1)\t"       | "\t"
  quote             | "> "         | "> "
  list_in_quote     | "> * "       | ">   "
  quote_in_list     | "1. > "      | "   > "
}

pub fn Container.wrap(self, block: Str) -> Text {
  var text = ""
  for index, line in block.lines() {
    text.add("{if index == 0 { @opening } else { @margin }}{line}\n")
  }

  text
}

pub table Fence | opening: Str | closing: Str {
  backticks     | "```diff"    | "```"
  tildes        | "~~~diff"    | "~~~"
  untidy        | "```` Diff " | "````` "
}

// Markdown that's before a snippet, and has no effect on the program. Where it has DECOY, there's a
// heading and a snippet that the pupil doesn't see, or isn't meant to follow.
pub table Aside     | text: Str {
  comment           | "<!-- old\nDECOY\n-->"
  second_comment    | "<!-- x --> <!-- old\nDECOY\n-->"
  reopened_comment  | "<!--\nDECOY\n--> <!--\n\nDECOY\n-->"
  comment_in_html   | "<details><!--\nDECOY\n--></details>"
  closed_comments   | "<!-- x --> <!-- y -->"
  fence_in_comment  | "<!--\n```diff\n-->"
  comment_start     | "A comment begins with `<!--`."
  comment_end       | "It ends with `-->`."
  plain_code        | "```\n+go()\n```"
  python            | "```python\n# No heading\ngo()\n```"
  comment_in_code   | "```html\n<!--\n```"
  snippet_in_code   | "````markdown\nDECOY\n````"
  snippet_in_tildes | "~~~\nDECOY\n~~~"
}

pub const decoy = "# Decoy\n```diff\n+decoy()\n```"

// Where a step's heading is, and the margin that keeps a note there too.
pub table Place | above: Str            | indent: Str | margin: Str {
  page          | ""                    | ""          | ""
  shifted       | "***\n\n"             | "  "        | ""
  dash          | "- Next\n\n"          | "  "        | "  "
  further       | "- Next\n\n"          | "   "       | "   "
  outer         | "1. Next\n   - a\n\n" | "   "       | "   "
  tenth         | "10. Next\n\n"        | "    "      | "    "
  tabbed        | "1. Next\n\n"         | "\t"        | "\t"
  inner         | "1. Next\n   - a\n\n" | " \t  "     | " \t  "
  bare          | "10.\n"               | "    "      | "    "
  past_list     | "1. Next\n\n"         | "  "        | ""
}

pub fn Place.wrap(self, note: Str) -> Text {
  note.lines().map(line => if line.is_empty() { "\n" } else { "{@margin}{line}\n" }).join("")
}

pub data Draft {
  start: u8,
  moves: List<Move>,
  begins_step: Bool,
  place: Place,
  asides: List<(Aside, Container)>,
  container: Container,
  fence: Fence,
}

pub fn drafted_lines(program: [Text], draft: Draft) -> List<Text> {
  var shown = List<Text>(), at = Int(draft.start) % (program.size + 1)
  for move in draft.moves.first_items(6) {
    match move {
      :keep | :remove => if program.get(at) is some(line) {
        shown.push(if move == :keep { " {line}" } else { "-{line}" })
        at += 1
      }
      :add(code) => shown.push("+{code.text}")
      :leave_out(count) => {
        shown.push("...")
        at += count % 3
      }
      :keep_other(code) => shown.push(" {code.text}")
      :remove_other(code) => shown.push("-{code.text}")
    }
  }

  shown
}
