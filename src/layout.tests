// Builds lessons from blocks in nested lists and quotes, so it's known which steps and snippets the
// pupil sees, and checks that just those are found.
import ./lessons

// What a list or a quote puts in front of its first line, and in front of its others.
table Nest | opening: Str | margin: Str {
  quote    | "> "         | "> "
  dash     | "- "         | "  "
  number   | "1. "        | "   "
  wide     | "10)  "      | "     "
}

// Ways to write a margin that mean the same in Markdown.
type Spelling = plain | tabs | tight | shifted

fn Spelling.write(self, margin: Str, line: Str) -> Text {
  if line.is_empty() { return margin.trim_end() }

  match self {
    :tabs if margin.starts_with("    ") => "\t{margin[4..]}{line}"
    :tight if margin.ends_with("> ") and not line.starts_with(" ") => "{margin.trim_end()}{line}"
    :shifted => "{margin}  {line}"
    else => "{margin}{line}"
  }
}

// Markdown that has no effect on the program. Where it has DECOY, there's a heading and a snippet
// that the pupil doesn't see, or isn't meant to follow.
table Aside       | text: Str {
  sentence        | "Run it."
  rule            | "* * *"
  lazy_line       | "- A long\nline"
  rule_below_gap  | "Run it.\n\n---"
  rule_below_list | "-   A long\nline\n---"
  rule_below_code | "```\n```\n---"
  rule_in_html    | "<div>\nRun it.\n---"
  spaced_rule     | "Run it.\n- - -"
  table_row       | "a | b\n--- | ---"
  backticks       | "```\nout\n```"
  tildes          | "~~~text\nout\n\n~~~"
  fence_in_code   | "```\n    ```\n> ```\n```"
  snippet_in_code | "````markdown\nDECOY\n````"
  open_in_quote   | "> ```\n> out"
  open_in_list    | "- ~~~\n  out"
  indented_tildes | "    ~~~~~~"
  indented_fence  | "    ```"
  comment         | "<!-- old\nDECOY\n-->"
  comment_in_html | "<details>\n    <!-- old\nDECOY\n--></details>"
  comment_at_tag  | "<img src=a.png>\n<br><!--\nDECOY\n-->"
  pre             | "<pre>\nDECOY\n\nDECOY\n</pre>"
  pre_in_html     | "<details><PRE class=out>\nDECOY\n</PRE></details>"
  script          | "<script>\nDECOY\n</script>"
  style           | "<style\nmedia=print>\nDECOY\n</style>"
  textarea        | "<textarea>\nDECOY\n</textarea>"
  comment_in_pre  | "<pre>\n<!-- x -->\nDECOY\n</pre> <!--\nDECOY\n-->"
  pre_in_comment  | "<!-- <pre> -->"
  closed_script   | "<script src=a.js></script>\nType `<!--`."
  longer_tag      | "<preview>"
  pre_in_text     | "Type `<pre>`."
  indented_pre    | "    <pre>"
  indented_decoy  | "    <!--\n    ```diff\n    +decoy\n    ```\n    -->"
  indented_start  | "    <!--"
  indented_html   | "    <div>\n    <!--"
  indented_end    | "    -->"
  start_in_text   | "Type `<!--`."
  start_below_tag | "Look at\n<img src=a.png>\nand type `<!--`."
  start_after_url | "<https://example.com>\nexplains `<!--`."
  start_in_item   | "- <p>Hi</p>\n- Type `<!--`\nfirst."
  start_past_html | "> <div>\nType `<!--`."
}

const decoy = "# Decoy\n```diff\n+decoy\n```"

// Ways to write a heading whose title is "Step N".
table Heading  | text: Str {
  hashes       | "## Step N"
  indented     | "***\n   # Step N"
  equals       | "Step N\n======"
  dashes       | "Step N\n--"
  two_lines    | "Step\n      N\n ---  "
  below_rule   | "Text\n***\nStep N\n---"
  below_code   | "```\n```\nStep N\n---"
  below_indent | "***\n    out\nStep N\n==="
}

type Block = heading(Heading) | snippet(Layout) | aside(Aside, Layout)

// The last line is spelled by itself, since it's often a closing fence.
data Layout { nests: List<Nest>, spelling: Spelling, last_spelling: Spelling }

fn Layout.wrap(self, block: Str) -> Text {
  nests = @nests.first_items(3)
  margin = nests.map(nest => nest.margin).join("")
  var text = "{nests.map(nest => nest.opening).join("")}Look:\n{margin.trim_end()}\n"
  lines = block.lines()
  for index, line in lines {
    spelling = if index + 1 == lines.size { @last_spelling } else { @spelling }
    text.add("{spelling.write(margin, line)}\n")
  }

  text
}

// Each heading and snippet is named by its index, and each snippet is listed with its heading.
fn check_found(blocks: [Block]) {
  var text = "", title = "none", expected = List<Text>()
  for index, block in blocks {
    match block {
      :heading(heading) => {
        title = "Step {index}"
        text.add("{heading.text.replace("N", "{index}")}\n")
      }
      :snippet(layout) => {
        text.add(layout.wrap("```diff\n+{index}\n```"))
        expected.push("{title}: +{index}")
      }
      :aside(aside, layout) => text.add(layout.wrap(aside.text.replace("DECOY", decoy)))
    }

    text.add("\n")
  }

  var found = List<Text>()
  for step in lessons.parse(text).steps {
    for snippet in step.snippets {
      found.push("{step.title else "none"}: {snippet.lines.map(line => line.text).join(",")}")
    }
  }

  expect found == expected
}

test "just the steps and snippets that the pupil sees are found" (blocks: List<Block>) {
  check_found(blocks)
}

test "no two asides hide the snippet between them, however they're laid out" {
  plain = Layout { nests: [], spelling: :plain, last_spelling: :plain }
  nestings: List<List<Nest>> = [[], [:quote], [:dash], [:wide], [:number, :quote], [:quote, :wide]]
  for nests in nestings {
    for spelling in Spelling.all {
      for last_spelling in Spelling.all {
        layout = Layout { nests, spelling, last_spelling }
        for first in Aside.all {
          for second in Aside.all {
            check_found([
              :aside(first, layout),
              :heading(:dashes),
              :snippet(layout),
              :snippet(plain),
              :aside(second, layout),
            ])
          }
        }
      }
    }
  }
}
