// Compares lessons that name their files with the model.
import /src/checkpoints
import /src/following
import /src/helpers { joined, program_of }
import /src/parsing
import /src/printing
import /src/simulated_pupil { obey }
import /src/snippets { Program }
import ./drafts { Code, Draft }
import ./examples { Example, without_details }

table Name | text: Str {
  page     | "index.html"
  style    | "css/a.css"
  script   | "A.js"
}

type Language = css | js

data NamedDraft { name: Name?, language: Language?, draft: Draft }

// What a lesson with names has built so far. `files` is in the order first named.
data Project {
  starter: Map<Name, List<Text>>,
  files: Map<Name, List<Text>> = Map(),
  languages: Map<Name, Language> = Map(),
}

fn Project.checkpoint(self, number: Int) -> Text {
  var text = "**Checkpoint {number}.** Your whole program should now look like this:\n\n"
  for name, lines in @files {
    fence = if lines.has(Code.comment.text) { "````" } else { "```" }
    language = @languages.get(name)?.name else ""
    block = ":\n\n{fence}{language}\n{joined(lines)}{fence}"
    text.add("`{name.text}`{if lines.is_empty() { " is empty." } else { block }}\n\n")
  }

  if @starter.any((name, _) => not @files.has(name)) {
    text.add("Leave the other starter files as they are.\n\n")
  }

  text
}

// The starter was saved on Windows, so it shows whether a file was copied or printed.
fn Project.folder(self) -> Map<Text, Frozen<List<u8>>> {
  var texts = Map<Text, Text>()
  for name, lines in @starter { texts[name.text] = joined(lines).replace("\n", "\r\n") }
  for name, lines in @files { texts[name.text] = joined(lines) }
  Map.of_pairs(texts.map((name, text) => (name, Frozen.of(copy text.bytes))))
}

// Also returns the project after each verified step, and each snippet's file.
fn write_named_lesson(
  take project: Project,
  first: Name,
  steps: [List<NamedDraft>],
  is_careful: Bool,
) -> (Example, List<Project>, List<Name>) {
  var name = first
  for named in steps.flat_map(step => step) {
    name = named.name else name
    if named.language is some(language) { _ = project.languages.get_or_insert(name, language) }
  }

  var example = Example { is_careful }, verified = List<Project>(), file_names = List<Name>()
  name = first
  for step, drafts in steps {
    example.write("# Step\n")
    example.begin_step(:page)
    for index, named in drafts {
      name = named.name else name
      file_names.push(name)
      word = if named.name is none and step + index > 0 { "" } else { "file={name.text}" }
      edit file = project.files.get_or_insert(name, project.starter.get(name) else [])
      example.write_snippet(edit file, named.draft, " {named.language?.name else ""} {word}")
    }

    if example.is_verified() {
      verified.push(project)
      example.expect_text(project.checkpoint(step + 1))
    }
  }

  example.write("# The end\n")
  (example, verified, file_names)
}

test "a lesson of several files is printed and saved as in the model" (
  starter_files: List<(Name, List<Code>)>,
  first: Name,
  drafts: List<(NamedDraft, List<NamedDraft>)>,
  is_careful: Bool,
) {
  var start = Project { starter: Map() }, starter = Program {}
  for (name, codes) in starter_files.first_items(2) {
    start.starter[name] = codes.first_items(8).map(code => copy code.text)
    starter.files[name.text] = program_of(joined(start.starter[name]))
  }

  steps = drafts.map(((last, others)) => others.first_items(3) + [last])
  (example, verified, file_names) = write_named_lesson(start, first, steps, is_careful)
  lesson = parsing.parse(example.lesson, starter.files.keys())
  outcomes = following.follow(starter, lesson.steps)
  (outline, hints) =
    without_details(printing.annotate(lesson, outcomes, Set.of(starter.files.keys()), :whole))
  expect outline == example.expected

  files = checkpoints.list_files(lesson.steps, :whole)
  for index, project in verified {
    :verified(program, _) = outcomes[index] else panic("a checkpoint was printed")
    expect checkpoints.folder(index + 1, program, files, start.folder(), "") == project.folder()
  }

  for index, snippet in example.applied {
    opening = "> **Where:** In `{file_names[index].text}`: "
    expect hints[index].starts_with(opening)
    var lines = copy snippet.before
    obey(edit lines, "> **Where:** {hints[index][opening.size..]}", snippet.shown)
    expect lines == snippet.after
  }
}
