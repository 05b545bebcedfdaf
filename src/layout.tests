// Builds lessons from blocks in nested lists and quotes, so it's known which steps and snippets the
// pupil sees, and checks that just those are found, or else that the right line is refused.
import ./helpers { refused_line }
import ./parsing

// What a list or a quote puts in front of its first line, and in front of its others.
table Nest | opening: Str | margin: Str {
  quote    | "> "         | "> "
  dash     | "- "         | "  "
  number   | "1. "        | "   "
  wide     | "10)  "      | "     "
}

// Ways to write a margin that mean the same in Markdown.
type Spelling = plain | tabs | tight | shifted

fn Spelling.write(self, margin: Str, line: Str) -> Text {
  if line.is_empty() { return margin.trim_end() }

  match self {
    :tabs if margin.starts_with("    ") => "\t{margin[4..]}{line}"
    :tight if margin.ends_with("> ") and not line.starts_with(" ") => "{margin.trim_end()}{line}"
    :shifted => "{margin}  {line}"
    else => "{margin}{line}"
  }
}

// Markdown that has no effect on the program. Where it has DECOY, there's Markdown that would have
// one, but that the pupil doesn't see, or isn't meant to follow.
table Aside       | text: Str {
  sentence        | "Run it."
  rule            | "* * *"
  lazy_line       | "- A long\nline"
  rule_below_gap  | "Run it.\n\n---"
  rule_below_list | "-   A long\nline\n---"
  rule_below_code | "```\n```\n---"
  rule_in_html    | "<div>\nRun it.\n---"
  spaced_rule     | "Run it.\n- - -"
  table_row       | "a | b\n--- | ---"
  backticks       | "```\nout\n```"
  tildes          | "~~~text\nout\n\n~~~"
  fence_in_code   | "```\n    ```\n> ```\n```"
  label_in_code   | "````text\n```patch\n````"
  snippet_in_code | "````markdown\nDECOY\n````"
  open_in_quote   | "> ```\n> out"
  open_in_list    | "- ~~~\n  out"
  indented_tildes | "    ~~~~~~"
  indented_fence  | "    ```"
  comment         | "<!-- old\nDECOY\n-->"
  comment_in_html | "<details>\n    <!-- old\nDECOY\n--></details>"
  comment_at_tag  | "<img src=a.png>\n<br><!--\nDECOY\n-->"
  pre             | "<pre>\nDECOY\n\nDECOY\n</pre>"
  pre_in_html     | "<details><PRE class=out>\nDECOY\n</PRE></details>"
  script          | "<script>\nDECOY\n</script>"
  style           | "<style\nmedia=print>\nDECOY\n</style>"
  textarea        | "<textarea>\nDECOY\n</textarea>"
  comment_in_pre  | "<pre>\n<!-- x -->\nDECOY\n</pre> <!--\nDECOY\n-->"
  pre_in_comment  | "<!-- <pre> -->"
  closed_script   | "<script src=a.js></script>\nType `<!--`."
  longer_tag      | "<preview>"
  pre_in_text     | "Type `<pre>`."
  indented_pre    | "    <pre>"
  indented_decoy  | "    <!--\n    ```diff\n    +decoy\n    ```\n    -->"
  indented_start  | "    <!--"
  indented_html   | "    <div>\n    <!--"
  indented_end    | "    -->"
  start_in_text   | "Type `<!--`."
  start_below_tag | "Look at\n<img src=a.png>\nand type `<!--`."
  start_after_url | "<https://example.com>\nexplains `<!--`."
  start_in_item   | "- <p>Hi</p>\n- Type `<!--`\nfirst."
  start_past_html | "> <div>\nType `<!--`."
}

const decoy = "# Decoy\n```diff\n+decoy\n```\n```patch\n+decoy\n```\n"
  + "**Checkpoint 1.** Your program should now be empty."

// Ways to write a heading whose title is "Step N".
table Heading  | text: Str {
  hashes       | "## Step N"
  indented     | "***\n   # Step N"
  equals       | "Step N\n======"
  dashes       | "Step N\n--"
  two_lines    | "Step\n      N\n ---  "
  below_rule   | "Text\n***\nStep N\n---"
  below_code   | "```\n```\nStep N\n---"
  below_indent | "***\n    out\nStep N\n==="
}

table Word      | text: Str    | names_change: Bool {
  diff          | "diff"       | true
  mixed_diff    | "DiFF"       | true
  patch         | "patch"      | true
  upper_patch   | "PATCH"      | true
  python        | "python"     | false
  plain         | "text"       | false
  different     | "different"  | false
  dispatch      | "dispatch"   | false
  joined        | "diffPatch"  | false
  accent_after  | "différence" | false
  accent_before | "dépatch"    | false
}

// What's around the words after a fence.
table Gap    | text: Str | ends_label: Bool {
  space      | " "       | false
  tab        | "\t"      | false
  dash       | "-"       | false
  colon      | ":"       | false
  brace      | "\{."     | false
  underscore | "_"       | false
  digit      | "2"       | false
  apostrophe | "'"       | false
  long_dash  | "—"       | false
  equals     | "="       | true
  quote      | "\""      | true
}

// The text after an opening fence.
data Info { start: Gap?, first: Word, rest: List<(Gap, Word)>, end: Gap? }

fn Info.text(self) -> Text {
  rest = @rest.map(((gap, word)) => "{gap.text}{word.text}").join("")
  "{@start?.text else ""}{@first.text}{rest}{@end?.text else ""}"
}

type Effect = applied | refused | ignored

fn Info.effect(self) -> Effect {
  after_first: Gap? = if @rest.first() is some((gap, _)) { gap } else { @end }
  if @start is none | some(:space | :tab)
      and @first is :diff | :mixed_diff
      and after_first is none | some(:space | :tab | :dash) {
    return :applied
  }

  if @start?.ends_label == true { return :ignored }
  if @first.names_change { return :refused }
  for (gap, word) in @rest {
    if gap.ends_label { break }
    if word.names_change { return :refused }
  }

  :ignored
}

// Lines that introduce checkpoint N, in the command's words or in the author's.
table Sentence | is_printed: Bool | text: Str {
  whole        | true             | "**Checkpoint N.** Your whole program should now look like this:"
  empty        | true             | "**Checkpoint N.** Your program should now be empty."
  spaced       | true             | "**Checkpoint N.** Your program should now be empty. \t"
  huge         | true             | "**Checkpoint 99999999999999999999N.** Your program should now be empty."
  indented     | true             | "    **Checkpoint N.** Your program should now be empty."
  tabbed       | true             | " \t**Checkpoint N.** Your program should now be empty."
  own          | false            | "**Checkpoint N.** Show your teacher."
  longer       | false            | "**Checkpoint N.** Your program should now be empty. Is it?"
  mentioned    | false            | "It says **Checkpoint N.** Your program should now be empty."
  quoted       | false            | "> **Checkpoint N.** Your program should now be empty."
  unnumbered   | false            | "**Checkpoint .** Your program should now be empty."
  lettered     | false            | "**Checkpoint Nb.** Your program should now be empty."
  untitled     | false            | "Your whole program should now look like this:"
}

// Two lines that don't hide a line of text right below them, if it's at the left edge. An indented
// line is inside the last two's code block or comment.
table Above      | text: Str {
  blank          | "Run it.\n"
  quote          | "> Run\n> it."
  html           | "<div>\nRun it."
  comment        | "<!--\n-->"
  code           | "```\n```"
  open_in_list   | "- ```\n  out"
  indented_start | "***\n    <!--"
}

// What's right above a row of `~`, and whether that leaves the row in a block of HTML.
table Lead        | is_html: Bool | text: Str {
  tag             | true          | "<p align=center>"
  lone_tag        | true          | "<img src=a.png>"
  closing_tag     | true          | "Run it.\n</details>"
  text_in_html    | true          | "<div>\nRun it."
  comment_in_html | true          | "<div><!--\n-->"
  code_in_html    | true          | "<div>\n~~~text\n~~~"
  indent_in_html  | true          | "<div>\n    ```\n    ```\nRun it."
  sentence        | false         | "Run it."
  tag_in_text     | false         | "Look at\n<img src=a.png>"
  past_html       | false         | "<div>\n"
  past_quote      | false         | "> <div>"
  past_comment    | false         | "<!-- x -->"
  coded_tag       | false         | "    <div>"
}

// Two rows of `~`, which would open and close a code block.
data Rows { lead: Lead, extra_size: u8, is_indented: Bool }

fn Rows.text(self) -> Text {
  row = "{if @is_indented { "    " } else { "" }}{"~".repeat(3 + Int(@extra_size))}"
  "{@lead.text}\n{row}\n{row}"
}

type Block =
  | heading(Heading)
  | snippet(Layout)
  | labelled(Info, Layout)
  | sentence(Sentence, Above)
  | rows(Rows, Layout)
  | aside(Aside, Layout)

fn Block.effect(self) -> Effect {
  match self {
    :snippet(_) => :applied
    :labelled(info, _) => info.effect()
    :sentence(:indented | :tabbed, :open_in_list | :indented_start) => :ignored
    :sentence(sentence, _) => if sentence.is_printed { :refused } else { :ignored }
    :rows(rows, _) => if rows.lead.is_html { :refused } else { :ignored }
    :heading(_) | :aside(_, _) => :ignored
  }
}

// Counts a block's lines above the one that may be refused.
fn Block.lines_above(self) -> Int {
  if self is :rows(rows, _) { 3 + rows.lead.text.count("\n") } else { 2 }
}

// The last line is spelled by itself, since it's often a closing fence.
data Layout { nests: List<Nest>, spelling: Spelling, last_spelling: Spelling }

fn Layout.wrap(self, block: Str) -> Text {
  nests = @nests.first_items(3)
  margin = nests.map(nest => nest.margin).join("")
  var text = "{nests.map(nest => nest.opening).join("")}Look:\n{margin.trim_end()}\n"
  lines = block.lines()
  for index, line in lines {
    spelling = if index + 1 == lines.size { @last_spelling } else { @spelling }
    text.add("{spelling.write(margin, line)}\n")
  }

  text
}

// Each heading and snippet is named by its index.
fn Block.text(self, index: Int) -> Text {
  match self {
    :heading(heading) => "{heading.text.replace("N", "{index}")}\n"
    :snippet(layout) => layout.wrap("```diff\n+{index}\n```")
    :labelled(info, layout) => layout.wrap("```{info.text()}\n+{index}\n```")
    :sentence(sentence, above) => "{above.text}\n{sentence.text.replace("N", "{index}")}\n"
    :rows(rows, layout) => layout.wrap(rows.text())
    :aside(aside, layout) => layout.wrap(aside.text.replace("DECOY", decoy))
  }
}

// Each snippet is listed with its heading.
fn check_found(blocks: [Block]) {
  var text = "", title = "none", expected = List<Text>(), refused_lines = List<Int>()
  for index, block in blocks {
    if block is :heading(_) { title = "Step {index}" }
    match block.effect() {
      :applied => expected.push("{title}: +{index}")
      :refused => refused_lines.push(text.count("\n") + block.lines_above() + 1)
      :ignored => {}
    }

    text.add("{block.text(index)}\n")
  }

  if refused_lines.first() is some(first) {
    expect refused_line(text) == first
    return
  }

  var found = List<Text>()
  for step in parsing.parse(text).steps {
    for snippet in step.snippets {
      found.push(
        "{step.heading?.title else "none"}: {snippet.lines.map(line => line.text).join(",")}"
      )
    }
  }

  expect found == expected
}

test "just the steps and snippets that the pupil sees are found" (blocks: List<Block>) {
  check_found(blocks.filter(block => block.effect() != :refused))
}

test "the first block that would look checked, and isn't, is refused" (blocks: List<Block>) {
  check_found(blocks)
}

const plain = Layout { nests: [], spelling: :plain, last_spelling: :plain }

test "every short label that names a change is applied or refused, and no other is" {
  var edges: List<Gap?> = [none], rests: List<List<(Gap, Word)>> = [[]]
  for gap in Gap.all {
    edges.push(gap)
    for word in Word.all { rests.push([(gap, word)]) }
  }

  for start in edges {
    for first in Word.all {
      for rest in rests {
        for end in edges {
          check_found([:labelled(Info { start, first, rest, end }, plain)])
        }
      }
    }
  }
}

test "just the command's own sentences are refused, whatever is above them" {
  check_found([:snippet(plain), :sentence(each(Sentence.all), each(Above.all)), :snippet(plain)])
}

test "a row of `~` is refused just in a block of HTML" (layout: Layout, extra_size: u8) {
  for lead in Lead.all {
    for is_indented in [false, true] {
      check_found([:rows(Rows { lead, extra_size, is_indented }, layout), :snippet(layout)])
    }
  }
}

test "no two asides hide the snippet between them, however they're laid out" {
  nestings: List<List<Nest>> = [[], [:quote], [:dash], [:wide], [:number, :quote], [:quote, :wide]]
  for nests in nestings {
    for spelling in Spelling.all {
      for last_spelling in Spelling.all {
        layout = Layout { nests, spelling, last_spelling }
        for first in Aside.all {
          for second in Aside.all {
            check_found([
              :aside(first, layout),
              :heading(:dashes),
              :snippet(layout),
              :snippet(plain),
              :aside(second, layout),
            ])
          }
        }
      }
    }
  }
}

// Ways to place a `#` line, and whether CommonMark shows it as a heading on a line of its own.
table Hash        | is_shown: Bool | text: Str {
  alone           | true           | "# Step"
  below_text      | true           | "Run it.\n#\tStep"
  below_code      | true           | "```\n```\n# Step"
  below_list      | true           | "-   a\n# Step"
  below_quote     | true           | "> a\n# Step"
  in_item         | true           | "10. a\n    # Step"
  far_in_item     | true           | "- a\n\n     # Step"
  below_bullet    | true           | "10.\n    # Step"
  in_first_item   | true           | "Text\n1. a\n    # Step"
  in_later_item   | true           | "9. a\n10. b\n    # Step"
  below_lazy_line | true           | "10. a\nb\n    # Step"
  below_odd_text  | true           | "10. a\n        - b\n        # c\nd\n    # Step"
  after_bullet    | false          | "10. a\n11. # Step"
  in_code         | false          | "    # Step"
  in_items_code   | false          | "- a\n\n      # Step"
  in_coded_item   | false          | "    - a\n\n      # Step"
  in_text         | false          | "Text\n    # Step"
  in_html         | false          | "10. <div>\n    a\n    # Step"
  short_of_item   | false          | "100. a\n\n    # Step"
  past_empty_item | false          | "10.\n\n    # Step"
  number_in_text  | false          | "Text\n10. a\n\n    # Step"
  bullet_in_text  | false          | "Text\n*\n    # Step"
  long_number     | false          | "1234567890. a\n\n            # Step"
}

test "a `#` heading counts wherever CommonMark shows it, unless it's in a quote" (
  nests: List<Nest>,
  spelling: Spelling,
) {
  layout = Layout { nests, spelling, last_spelling: spelling }
  is_quoted = nests.first_items(3).has(:quote)
  for hash in Hash.all {
    titles = parsing.parse(layout.wrap(hash.text)).headings.map(heading => heading.title)
    expect (hash, titles.join(","))
      == (hash, if hash.is_shown and not is_quoted { "Step" } else { "" })
  }
}
