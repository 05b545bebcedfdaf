// `--pupil`, when a teacher's section defines a link that the pupil's text may need.
import server/scenarios { run_command, write_file }
import ./harness { Files, is_folder, refused, run_saving, with_files }
import ./samples { cat_lesson, lost_link }

// Ways to write three labels.
table Label | link: Int | text: Str {
  cat       | 1         | "cat"
  upper     | 1         | "CAT"
  longer    | 2         | "cats"
  words     | 3         | `große \[ü\]`
  spaced    | 3         | ` GROSSE  \[Ü\]`
}

type Role = uses | defines | inert

table Mention    | role: Role | text: Str {
  shortcut       | :uses      | "See [LABEL]."
  picture        | :uses      | "[![A \\] b][LABEL]](a)"
  wrapped        | :uses      | "> See [\n> LABEL][]"
  heading        | :uses      | "### [LABEL]"
  in_item        | :uses      | "10. a\n\n    [LABEL]"
  in_tip         | :uses      | "!!! tip\n    - a\n    - [LABEL]"
  in_backticks   | :uses      | "`a[LABEL]`"
  in_html        | :uses      | "<div>\n    [LABEL]: a"
  in_comment     | :uses      | "<!--\n\n[LABEL]: a\n-->"
  below_text     | :uses      | "Text\n[LABEL]: a"
  definition     | :defines   | "[LABEL]: a"
  second         | :defines   | "[unused]: a\n[LABEL]: <a b> 'c'"
  nested         | :defines   | "> 1. [LABEL]: a"
  word           | :inert     | "LABEL] [a LABEL]"
  two_paragraphs | :inert     | "[\n\nLABEL]"
  illustration   | :inert     | "```\n[LABEL]: a\n```"
  snippet        | :inert     | "- ```diff\n   a[cat]\n  ```"
  indented       | :inert     | "    [LABEL]: a"
  indented_html  | :inert     | "    <div>\n    [LABEL] <!--\n    [LABEL]"
}

data Section { is_teachers: Bool, mention: Mention, label: Label }

fn check_links(sections: [Section]) {
  var text = "```diff\n+a[cat]\n```\n", expected: Int? = none
  for section in sections {
    Section { is_teachers, mention, label } = section
    text.add(if is_teachers { "# Teacher:\n" } else { "# Step\n" })
    text.add(mention.text.replace("LABEL", label.text))
    roles = sections
      .filter(other => not other.is_teachers and other.label.link == label.link)
      .map(other => other.mention.role)
    if is_teachers and mention.role == :defines and roles.has(:uses) and not roles.has(:defines) {
      expected = expected else (text.count("\n") + 1)
    }

    text.add("\n\n")
  }

  write_file("lesson.md", text)
  stderr = if expected is some(number) {
    refused("lesson.md:{number}: {lost_link}").stderr
  } else {
    ""
  }

  expect (text, run_command("lesson.md --pupil").stderr) == (text, stderr)
}

test "--pupil is refused if it would cut the definition of a pupil's picture" with scenarios {
  with_files(cat_lesson, "", () => {
    expect run_command("lesson.md").exit_code == 0
    expect run_saving("lesson.md --pupil{each("", " --save out", " --save gone/out")}")
      == (refused("lesson.md:14: {lost_link}"), Files())
    expect not is_folder("out")
  })
}

test "the first definition that's cut, used by the pupil and not defined there is refused" (
  sections: List<Section>,
) with scenarios {
  // A lesson's definitions are often at its foot.
  foot = Label.all.map(label => Section { is_teachers: true, mention: :definition, label })
  with_files("", "", () => check_links(sections + foot))
}

test "each way to mention a label counts as it should, for the pupil and the teacher"
    with scenarios {
  pupils = Section { is_teachers: false, mention: each(Mention.all), label: :spaced }
  with_files("", "", () => {
    for mention in Mention.all {
      check_links([pupils, Section { is_teachers: true, mention, label: :words }])
    }
  })
}
