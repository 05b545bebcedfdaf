import ./parsing

// Joins the lines that are outside the teacher's sections.
fn kept(text: Str) -> Text {
  lesson = parsing.parse(text)
  teachers_lines = section_lines(lesson)
  var lines = List<Text>()
  for at, line in lesson.lines {
    if not teachers_lines.has(at) { lines.push(line) }
  }

  lines.join("\n")
}

test "a section runs to the next heading of the same or a higher level, or else to the end" {
  section = "a\n\n### Teacher: aims\n\nb\n#### Words\nc\n\n"
  next = each("### Next", "   ## Next", "#", "Next\n-", "Next\nstep\n ===  ")
  expect kept("{section}{next}\nd") == "a\n\n{next}\nd"
  expect kept(section) == "a\n"
}

test "a heading underlined with = has level 1, and one underlined with - has level 2" {
  expect kept("Teacher: a\n===\n## b\nc\n---\n# d") == "# d"
  expect kept("Teacher: a\nb\n---\n### c\n## d") == "## d"
  expect kept("# Teacher:\nb\n---\nc\n===") == "c\n==="
}

test "a teacher's heading in a teacher's section neither shortens it nor makes it longer" {
  expect kept("## Teacher: a\n### Teacher: b\n### c\n## d") == "## d"
  expect kept("### Teacher: a\n## Teacher: b\n### c\n## d") == "## d"
  expect kept("## Teacher: a\n### Teacher: b\n## c\n### d") == "## c\n### d"
}

test "a teacher's heading may be in any case" {
  expect kept("#{each(" TEACHER:", " teacher:aims", "\t  TeAcHeR: aims #")}\na") == ""
}

test "no `*` or `_`, wherever it is, changes whose section a heading begins" (
  marks: List<(u8, Bool)>,
) {
  titles = [("Teacher: a", true), ("TEACHER:", true), ("Teachers: a", false), ("A teacher:", false)]
  for (plain, is_teachers) in titles {
    var title = copy plain
    for (at, is_star) in marks {
      title.insert(Int(at) % (title.size + 1), if is_star { "*" } else { "_" })
    }

    for text in ["## {title}\nb", "{title}\n===\nb"] {
      expect kept(text) == if is_teachers { "" } else { text }
    }
  }
}

test "other words begin no section" {
  heading = each("# Teachers: a", "# Teacher", "# Teacher : a", "# A teacher: b", "# `Teacher:`")
  expect kept("{heading}\na") == "{heading}\na"
  expect kept("Ask your\nteacher: why?\n---") == "Ask your\nteacher: why?\n---"
}

test "a heading that can't begin a step neither begins nor ends a section" {
  text = each(
    "```\n# TITLE\n```",
    "```diff\n # TITLE\n```",
    "<!--\n# TITLE\n-->",
    "<pre>\n# TITLE\n</pre>",
    "    # TITLE",
    "> # TITLE",
    "- # TITLE",
    "- TITLE\n  ===",
    "#TITLE",
    "####### TITLE",
  )
  expect kept(text.replace("TITLE", "Teacher: a")) == text.replace("TITLE", "Teacher: a")
  expect kept("## Teacher: a\n\n{text}\n\nb") == ""
}

// README.md gives this as a limit. CommonMark shows the heading.
test "an indented heading is missed after a comment that's too far right below a paragraph" {
  text = "- a\n      <!-- x -->\nlazy\n    # Teacher: x"
  expect kept(text) == text
}
