// Compares the printed lesson with a slow model of the rules, which uses none of the program's code
// and tries every place. Lessons are built from a few lines, so that they often repeat.
import ./checkpoints
import ./editions { Edition }
import ./flaws
import ./following
import ./helpers { program_of, refused_line, starter_of }
import ./names { unnamed }
import ./parsing
import ./printing
import ./simulated_pupil { obey }
import ./snippets { Program }
import ./teachers

table Code | text: Str {
  call     | "go()"
  indented | "  go()"
  tabbed   | "\t\t go() "
  blank    | ""
  spaces   | "  "
  comment  | "# ```"
  dots     | "..."
}

// Most random lines would match nothing, so `keep` and `remove` copy the program's next line.
type Move = keep | remove | add(Code) | leave_out(u8) | keep_other(Code) | remove_other(Code)

// What a list or a quote puts in front of a block's first line, and in front of its others.
table Container | opening: Str | margin: Str {
  page          | ""           | ""
  indent        | "  "         | "  "
  dash          | "- "         | "  "
  plus          | "+ "         | "  "
  number        | "10. "       | "    "
  tab           | "1)\t"       | "\t"
  quote         | "> "         | "> "
  list_in_quote | "> * "       | ">   "
  quote_in_list | "1. > "      | "   > "
}

fn Container.wrap(self, block: Str) -> Text {
  var text = ""
  for index, line in block.lines() {
    text.add("{if index == 0 { @opening } else { @margin }}{line}\n")
  }

  text
}

table Fence | opening: Str | closing: Str {
  backticks | "```diff"    | "```"
  tildes    | "~~~diff"    | "~~~"
  untidy    | "```` Diff " | "````` "
}

// Markdown that's before a snippet, and has no effect on the program. Where it has DECOY, there's a
// heading and a snippet that the pupil doesn't see, or isn't meant to follow.
table Aside         | text: Str {
  comment           | "<!-- old\nDECOY\n-->"
  second_comment    | "<!-- x --> <!-- old\nDECOY\n-->"
  reopened_comment  | "<!--\nDECOY\n--> <!--\n\nDECOY\n-->"
  comment_in_html   | "<details><!--\nDECOY\n--></details>"
  closed_comments   | "<!-- x --> <!-- y -->"
  fence_in_comment  | "<!--\n```diff\n-->"
  comment_start     | "A comment begins with `<!--`."
  comment_end       | "It ends with `-->`."
  plain_code        | "```\n+go()\n```"
  python            | "```python\n# No heading\ngo()\n```"
  comment_in_code   | "```html\n<!--\n```"
  snippet_in_code   | "````markdown\nDECOY\n````"
  snippet_in_tildes | "~~~\nDECOY\n~~~"
}

const decoy = "# Decoy\n```diff\n+decoy()\n```"

// Where a step's heading is, and the margin that keeps a note there too.
table Place | above: Str            | indent: Str | margin: Str {
  page      | ""                    | ""          | ""
  shifted   | "***\n\n"             | "  "        | ""
  dash      | "- Next\n\n"          | "  "        | "  "
  further   | "- Next\n\n"          | "   "       | "   "
  outer     | "1. Next\n   - a\n\n" | "   "       | "   "
  tenth     | "10. Next\n\n"        | "    "      | "    "
  tabbed    | "1. Next\n\n"         | "\t"        | "\t"
  inner     | "1. Next\n   - a\n\n" | " \t  "     | " \t  "
  bare      | "10.\n"               | "    "      | "    "
  past_list | "1. Next\n\n"         | "  "        | ""
}

fn Place.wrap(self, note: Str) -> Text {
  note.lines().map(line => if line.is_empty() { "\n" } else { "{@margin}{line}\n" }).join("")
}

data Draft {
  start: u8,
  moves: List<Move>,
  begins_step: Bool,
  place: Place,
  asides: List<(Aside, Container)>,
  container: Container,
  fence: Fence,
}

fn drafted_lines(program: [Text], draft: Draft) -> List<Text> {
  var shown = List<Text>(), at = Int(draft.start) % (program.size + 1)
  for move in draft.moves.first_items(6) {
    match move {
      :keep | :remove => if program.get(at) is some(line) {
        shown.push(if move == :keep { " {line}" } else { "-{line}" })
        at += 1
      }
      :add(code) => shown.push("+{code.text}")
      :leave_out(count) => {
        shown.push("...")
        at += count % 3
      }
      :keep_other(code) => shown.push(" {code.text}")
      :remove_other(code) => shown.push("-{code.text}")
    }
  }

  shown
}

// Lays the parts over the program in every way that their unchanged lines allow. Each way gives the
// new program, or none if it would remove a line that isn't the one shown.
fn every_way(program: [Text], parts: [List<Text>]) -> List<List<Text>?> {
  part = parts.first() else return [copy program]
  old_lines = part.filter(line => line[0] != '+')
  has_unchanged = part.any(line => line[0] == ' ')
  var ways = List<List<Text>?>()
  for start in 0..program.size - old_lines.size + 1 {
    var wrong_marks = List<u8>()
    for i, line in old_lines {
      if program[start + i] != line[1..] { wrong_marks.push(line[0]) }
    }

    if wrong_marks.has(if has_unchanged { ' ' } else { '-' }) { continue }

    var head = copy program[..start]
    for line in part {
      if line[0] != '-' { head.push(line[1..]) }
    }

    for way in every_way(program[start + old_lines.size..], parts[1..]) {
      ways.push(if way is some(tail) and wrong_marks.is_empty() { head + tail } else { none })
    }
  }

  ways
}

fn unchanged_stretch(part: [Text]) -> List<Text>? {
  first = try part.find_where(line => line[0] == ' ')
  last = try part.find_last_where(line => line[0] == ' ')
  copy part[first..last + 1]
}

fn model_apply(program: [Text], shown: [Text]) -> List<Text>? {
  var parts: List<List<Text>> = [[]]
  for line in shown {
    if line == "..." { parts.push([]) } else { parts[parts.size - 1].push(line) }
  }

  // The spec's rule is about the unchanged lines alone, wherever the other lines would fall.
  if every_way(program, parts.filter_map(unchanged_stretch)).size != 1 { return none }

  [only] = every_way(program, parts.filter(part => not part.is_empty())) else return none
  only
}

fn joined(lines: [Text]) -> Text { lines.map(line => "{line}\n").join("") }

// A snippet that applies, with its file before and after.
data Applied { before: List<Text>, shown: List<Text>, after: List<Text> }

// Whether there's no mismatch so far, or one in this step, or one in an earlier step.
type Progress = verified | stopped | unverified

// A lesson as it's being written, and what should be printed for it, with each note cut down to its
// label. Most long lessons would soon have a mismatch, so a careful author empties each snippet
// that has one.
data Example {
  is_careful: Bool,
  is_printing: Bool = true,  // This is false in a section that the pupil's copy cuts.
  progress: Progress = :verified,
  lesson: Text = "",
  expected: Text = "",
  applied: List<Applied> = [],  // There's one for each printed hint.
}

fn Example.is_verified(self) -> Bool { @progress is :verified }

fn Example.write(edit self, text: Str) {
  @lesson.add(text)
  @expect_text(text)
}

fn Example.expect_text(edit self, text: Str) {
  if @is_printing { @expected.add(text) }
}

fn Example.expect_note(edit self, label: Str, margin: Str) {
  blank = margin.trim_end()
  @expect_text("{blank}\n{margin}> **{label}:**\n{blank}\n")
}

// Begins a step below the heading that was just written.
fn Example.begin_step(edit self, place: Place) {
  if @is_verified() { return }
  @progress = :unverified
  @expect_note("Unverified", place.margin)
}

// Writes a snippet for a file, applies it if it can, and expects its note. `words` end its opening
// line.
fn Example.write_snippet(edit self, edit file: List<Text>, draft: Draft, words: Str = "") {
  var shown = drafted_lines(file, draft)
  if @is_careful and model_apply(file, shown) is none { shown = [] }

  Draft { container, fence, .. } = draft
  @write(container.wrap("{fence.opening}{words}\n{joined(shown)}{fence.closing}"))
  match @progress {
    :verified => if model_apply(file, shown) is some(after) {
      if @is_printing { @applied.push(Applied { before: file, shown, after }) }
      file = after
      @expect_note("Where", container.margin)
    } else {
      @progress = :stopped
      @expect_note("Mismatch", container.margin)
    }
    :stopped => @expect_note("Unverified", container.margin)
    :unverified => {}
  }

  @write("{container.margin}Try it.\n\n")
}

// Has the simulated pupil follow the hints of a lesson that has one file, from its starter on.
fn Example.check_hints(self, starter: [Text], hints: [Text]) {
  var program = copy starter
  for index, snippet in @applied {
    obey(edit program, hints[index], snippet.shown)
    expect program == snippet.after
  }
}

fn model_checkpoint(number: Int, program: [Text]) -> Text {
  if program.is_empty() {
    return "**Checkpoint {number}.** Your program should now be empty.\n"
  }

  fence = if program.has(Code.comment.text) { "````" } else { "```" }
  "**Checkpoint {number}.** Your whole program should now look like this:\n\n"
    + "{fence}\n{joined(program)}{fence}\n"
}

fn write_lesson(starter: [Text], drafts: [Draft], is_careful: Bool) -> Example {
  var example = Example { is_careful }, program = copy starter, step = 0
  for index, draft in drafts {
    if index == 0 or draft.begins_step {
      example.write(draft.place.above)
      if example.is_verified() and step > 0 {
        example.expect_text("{draft.place.wrap(model_checkpoint(step, program))}\n")
      }

      step += 1
      example.write("{draft.place.indent}# Step {step}\n")
      example.begin_step(draft.place)
    }

    for (aside, container) in draft.asides.first_items(3) {
      example.write("{container.wrap(aside.text.replace("DECOY", decoy))}\n")
    }

    example.write_snippet(edit program, draft)
  }

  if example.is_verified() and step > 0 { example.expect_text(model_checkpoint(step, program)) }
  example
}

fn printed(lesson_text: Str, starter: [Text]) -> Text {
  lesson = parsing.parse(lesson_text)
  program = starter_of(joined(starter))
  printing.annotate(lesson, following.follow(program, lesson.steps), Set(), :whole)
}

// Cuts each note down to its label, and also returns the whole hints, without their margins.
fn without_details(output: Str) -> (Text, List<Text>) {
  var kept = "", hints = List<Text>(), hint_margin: Str? = none
  for line in output.lines() {
    if hint_margin is some(margin) and line.starts_with("{margin}>") {
      hints[hints.size - 1].add("\n{line[margin.size..]}")
      continue
    }

    hint_margin = none
    if line.find_bytes("> **Where:**") is some(at) {
      hint_margin = line[..at]
      hints.push(line[at..])
    }

    (label, details) = line.cut_text(":** ")
    kept.add(if details is none { "{line}\n" } else { "{label}:**\n" })
  }

  (kept, hints)
}

fn compare_with_model(starter: [Text], drafts: [Draft], is_careful: Bool) {
  example = write_lesson(starter, drafts, is_careful)
  output = printed(example.lesson, starter)
  (outline, hints) = without_details(output)
  expect outline == example.expected

  // No checkpoint survives a second run. The other notes are ordinary text.
  if output.lines().find_where(line => line.contains("Checkpoint")) is some(at) {
    expect refused_line(output) == at + 1
  } else {
    expect refused_line(output) is none
  }

  example.check_hints(starter, hints)
}

test "the printed lesson agrees with the model, and its hints lead to the same program" (
  codes: List<Code>,
  drafts: List<Draft>,
) {
  starter: List<Text> = codes.first_items(8).map(code => copy code.text)
  for is_careful in [false, true] { compare_with_model(starter, drafts, is_careful) }
}

table Name | text: Str {
  page     | "index.html"
  style    | "css/a.css"
  script   | "A.js"
}

type Language = css | js

data NamedDraft { name: Name?, language: Language?, draft: Draft }

// What a lesson with names has built so far. `files` is in the order first named.
data Project {
  starter: Map<Name, List<Text>>,
  files: Map<Name, List<Text>> = Map(),
  languages: Map<Name, Language> = Map(),
}

fn Project.checkpoint(self, number: Int) -> Text {
  var text = "**Checkpoint {number}.** Your whole program should now look like this:\n\n"
  for name, lines in @files {
    fence = if lines.has(Code.comment.text) { "````" } else { "```" }
    language = @languages.get(name)?.name else ""
    block = ":\n\n{fence}{language}\n{joined(lines)}{fence}"
    text.add("`{name.text}`{if lines.is_empty() { " is empty." } else { block }}\n\n")
  }

  if @starter.any((name, _) => not @files.has(name)) {
    text.add("Leave the other starter files as they are.\n\n")
  }

  text
}

// The starter was saved on Windows, so it shows whether a file was copied or printed.
fn Project.folder(self) -> Map<Text, Frozen<List<u8>>> {
  var texts = Map<Text, Text>()
  for name, lines in @starter { texts[name.text] = joined(lines).replace("\n", "\r\n") }
  for name, lines in @files { texts[name.text] = joined(lines) }
  Map.of_pairs(texts.map((name, text) => (name, Frozen.of(copy text.bytes))))
}

// Also returns the project after each verified step, and each snippet's file.
fn write_named_lesson(
  take project: Project,
  first: Name,
  steps: [List<NamedDraft>],
  is_careful: Bool,
) -> (Example, List<Project>, List<Name>) {
  var name = first
  for named in steps.flat_map(step => step) {
    name = named.name else name
    if named.language is some(language) { _ = project.languages.get_or_insert(name, language) }
  }

  var example = Example { is_careful }, verified = List<Project>(), file_names = List<Name>()
  name = first
  for step, drafts in steps {
    example.write("# Step\n")
    example.begin_step(:page)
    for index, named in drafts {
      name = named.name else name
      file_names.push(name)
      word = if named.name is none and step + index > 0 { "" } else { "file={name.text}" }
      edit file = project.files.get_or_insert(name, project.starter.get(name) else [])
      example.write_snippet(edit file, named.draft, " {named.language?.name else ""} {word}")
    }

    if example.is_verified() {
      verified.push(project)
      example.expect_text(project.checkpoint(step + 1))
    }
  }

  example.write("# The end\n")
  (example, verified, file_names)
}

test "a lesson of several files is printed and saved as in the model" (
  starter_files: List<(Name, List<Code>)>,
  first: Name,
  drafts: List<(NamedDraft, List<NamedDraft>)>,
  is_careful: Bool,
) {
  var start = Project { starter: Map() }, starter = Program {}
  for (name, codes) in starter_files.first_items(2) {
    start.starter[name] = codes.first_items(8).map(code => copy code.text)
    starter.files[name.text] = program_of(joined(start.starter[name]))
  }

  steps = drafts.map(((last, others)) => others.first_items(3) + [last])
  (example, verified, file_names) = write_named_lesson(start, first, steps, is_careful)
  lesson = parsing.parse(example.lesson, starter.files.keys())
  outcomes = following.follow(starter, lesson.steps)
  (outline, hints) =
    without_details(printing.annotate(lesson, outcomes, Set.of(starter.files.keys()), :whole))
  expect outline == example.expected

  files = checkpoints.list_files(lesson.steps, :whole)
  for index, project in verified {
    :verified(program, _) = outcomes[index] else panic("a checkpoint was printed")
    expect checkpoints.folder(index + 1, program, files, start.folder(), "") == project.folder()
  }

  for index, snippet in example.applied {
    opening = "> **Where:** In `{file_names[index].text}`: "
    expect hints[index].starts_with(opening)
    var lines = copy snippet.before
    obey(edit lines, "> **Where:** {hints[index][opening.size..]}", snippet.shown)
    expect lines == snippet.after
  }
}

table Rank | level: Int | text: Str {
  first    | 1          | "# TITLE"
  equals   | 1          | "TITLE\n==="
  second   | 2          | "## TITLE"
  dashes   | 2          | "TITLE\nand more\n---"
  third    | 3          | "  ### TITLE"
  sixth    | 6          | "###### TITLE"
}

table Title | text: Str         | is_teachers: Bool {
  step      | "Step"            | false
  plural    | "Teachers: hello" | false
  later     | "Ask a teacher:"  | false
  aims      | "Teacher: aims"   | true
  upper     | "TEACHER:"        | true
}

data Section { rank: Rank, title: Title, aside: Aside, draft: Draft? }

// The third rank is indented as far as the text after a bullet, so it goes on with such an item.
fn place_of(sections: [Section], index: Int) -> Place {
  above = sections.get(index - 1)?.draft else return :page
  is_in_item = sections.get(index)?.rank == :third and above.container is :dash | :plus
  if is_in_item { :dash } else { :page }
}

fn is_cut(sections: [Section], index: Int) -> Bool {
  for first, top in sections[..index + 1] {
    is_over = sections[first + 1..index + 1].any(next => next.rank.level <= top.rank.level)
    if top.title.is_teachers and not is_over { return true }
  }

  false
}

// Also returns whether one of the pupil's steps would be tried on code that the pupil doesn't have.
fn write_pupils_lesson(starter: [Text], sections: [Section], is_careful: Bool) -> (Example, Bool) {
  var example = Example { is_careful }, program = copy starter, step = 0, is_refused = false
  for index, section in sections {
    example.is_printing = not is_cut(sections, index)
    example.write("{section.rank.text.replace("TITLE", section.title.text)}\n")
    if section.draft is not none { example.begin_step(place_of(sections, index)) }
    example.write("{section.aside.text.replace("DECOY", "# Teacher: decoy\n{decoy}")}\n\n")

    draft = section.draft else continue
    step += 1
    is_pupils_code = program == (example.applied.last()?.after else starter)
    if example.is_printing and example.is_verified() and not is_pupils_code { is_refused = true }

    example.write_snippet(edit program, draft)
    if example.is_verified() {
      example.expect_text(place_of(sections, index + 1).wrap(model_checkpoint(step, program)))
      if index + 1 < sections.size { example.expect_text("\n") }
    }
  }

  (example, is_refused)
}

test "the pupil's copy agrees with the model, and its hints alone lead to its checkpoints" (
  codes: List<Code>,
  sections: List<Section>,
  is_careful: Bool,
) {
  starter: List<Text> = codes.first_items(8).map(code => copy code.text)
  (example, is_refused) = write_pupils_lesson(starter, sections, is_careful)
  lesson = parsing.parse(example.lesson)
  start = starter_of(joined(starter))
  outcomes = following.follow(start, lesson.steps)
  edition = Edition.pupils(teachers.section_lines(lesson))
  unseen = teachers.unseen_change(start, lesson.steps, outcomes, edition)
  expect (unseen is not none) == is_refused
  if is_refused { return }

  (outline, hints) = without_details(printing.annotate(lesson, outcomes, Set(), edition))
  expect outline == example.expected
  example.check_hints(starter, hints)
}

test "every short snippet applies to every short program just as in the model" {
  snippet_lines: List<Text> = [" a", " b", "-a", "-b", "+c", "..."]
  for starter in sequences(["a", "b"], 4) {
    program = starter_of(starter.join("\n"))
    for shown in sequences(snippet_lines, 4) {
      outcomes = following.follow(program, parsing.parse(fenced(shown)).steps)
      found: List<Text>? = if outcomes[0] is :verified(checkpoint, _) {
        checkpoint.lines(unnamed).map(line => line.text)
      } else {
        none
      }

      expect (starter, shown, found) == (starter, shown, model_apply(starter, shown))
    }
  }
}

fn fenced(shown: [Text]) -> Text { "```diff\n{joined(shown)}```" }

fn sequences(items: [Text], max_size: Int) -> List<List<Text>> {
  var all: List<List<Text>> = [[]]
  if max_size == 0 { return all }
  for rest in sequences(items, max_size - 1) {
    for item in items { all.push(rest + [item]) }
  }

  all
}

test "no aside adds a snippet or hides one, in any list or quote" {
  for aside in Aside.all {
    for around_aside in Container.all {
      for container in Container.all {
        draft = Draft {
          start: 0,
          moves: [:keep, :add(:indented)],
          begins_step: false,
          place: :page,
          asides: [(aside, around_aside)],
          container,
          fence: :backticks,
        }

        compare_with_model(
          ["go()"],
          Fence.all.map(fence => Draft { ..draft, fence }),
          is_careful: false,
        )
      }
    }
  }
}

table Piece     | text: Str {
  snippet       | "```diff"
  fence         | "```"
  tildes        | "~~~"
  heading       | "# "
  newline       | "\n"
  whole_snippet | "\n```diff\n a\n+é\n```\n"
  quote         | "> "
  bullet        | "1. "
  space         | " "
  plus          | "+"
  minus         | "-"
  dots          | "..."
  code          | "a"
  accent        | "é"
  comment       | "<!--"
  comment_end   | "-->"
  tag           | "<div"
  tab           | "\t"
}

test "any Markdown is either refused or printed whole" (pieces: List<Piece>) {
  text = pieces.map(piece => piece.text).join("")
  output = printed(text, ["a"]) catch flaws.Unreadable(_) { return }

  wanted = text.lines()
  var found = 0
  for line in output.lines() {
    if wanted.get(found) == line { found += 1 }
  }

  expect found == wanted.size
}
