// These tests run the real main on a simulated machine.
import server/scenarios { CommandResult, run_command, start_command, write_file }
import ./command/harness {
  Files, files_of, is_folder, make_link, refused, run_saving, with_files, with_folder,
}
import ./command/samples {
  adds_a, already_exists, answers_b, cat_lesson, game, game_mismatch, lost_link, printed_a,
  printed_game, two_steps, unclear_label, unseen_change,
}

test "a reader that goes away ends the tool with 141" with scenarios {
  with_files(two_steps, "a", () => {
    process = start_command("lesson.md -s start.py")
    process.close_output()
    expect process.wait_for_exit(1m) == 141
  })
}

test "the lesson and its mismatch are printed even if saving fails" with scenarios {
  stderr = "{game_mismatch}addup: saving failed: gone/out: no such file or folder\n"
  with_folder(game, () => {
    expect run_saving("lesson.md -s start --save gone/out")
      == (CommandResult { exit_code: 3, stdout: printed_game, stderr }, Files())
  })
}

test "a teacher's step has no hint, checkpoint or folder in the pupil's copy" with scenarios {
  ending = each("", "# Well done\n")
  with_files(adds_a + answers_b + ending, "", () => {
    expect run_saving("lesson.md --pupil --save out")
      == (CommandResult { stdout: printed_a + ending }, files_of([("out/1/program.txt", "a\n")]))
  })
}

test "--pupil is refused if a pupil's step builds on a teacher's change" with scenarios {
  // The pupil's snippet may need the change, not mention it, or have a mismatch.
  change = each(" a\n+b", "-a", "-a\n+ a")
  next = each(" b\n+c", "+c\n a", "+c", "")
  with_files("{adds_a}# Teacher:\n```diff\n{change}\n```\n# Two\n```diff\n{next}\n```", "", () => {
    expect run_saving("lesson.md --pupil --save out")
      == (refused("lesson.md:8: {unseen_change}"), Files())
    expect not is_folder("out")
  })
}

test "a teacher's change to another file is refused too" with scenarios {
  answer = each("file=answer.js\n+jump();", "file=art/cat.txt\n-=^.^=")
  lesson = "# Teacher:\n## Answer\n```diff {answer}\n```\n# One\n```diff file=a.js\n+a\n```"
  with_folder(lesson, () => {
    expect run_command("lesson.md -s start --pupil") == refused("lesson.md:3: {unseen_change}")
  })
}

const undoes_b = "## Teacher: undo\n\n```diff\n-a\n-b\n+a\n```\n\n"

test "the change that's reported is the first since the code was the pupil's" with scenarios {
  shows_first = "## Teacher: again\n```diff\n a\n```\n```diff\n a\n+b\n```\n"
  more = "## Teacher: more\n```diff\n b\n+c\n```\n"
  with_files(adds_a + answers_b + undoes_b + shows_first + more + adds_a, "", () => {
    expect run_command("lesson.md --pupil") == refused("lesson.md:26: {unseen_change}")
  })
}

test "a teacher's snippets may leave the code as it was, and the steps keep their numbers"
    with scenarios {
  two = "# Two\n\n```diff\n-a\n```\n\n"
  stdout = "{printed_a}{two}> **Where:** Delete line 1 (`a`).\n\n"
    + "**Checkpoint 4.** Your program should now be empty.\n"
  with_files(adds_a + answers_b + undoes_b + two, "", () => {
    saved = files_of([("out/1/program.txt", "a\n"), ("out/4/program.txt", "")])
    expect run_saving("lesson.md --pupil --save out") == (CommandResult { stdout }, saved)
  })
}

test "a mismatch in a teacher's section is reported, and later steps are unverified"
    with scenarios {
  stdout = "{printed_a}# Two\n\n"
    + "> **Unverified:** an earlier step has a mismatch, so this one wasn't checked.\n\n"
    + "```diff\n-a\n```\n"
  with_files("{adds_a}{answers_b}### Oops\n```diff\n z\n```\n# Two\n\n```diff\n-a\n```", "", () => {
    stderr = run_command("lesson.md").stderr
    expect stderr.starts_with("addup: lesson.md:15: mismatch in \"Oops\"\n")
    expect run_command("lesson.md --pupil") == CommandResult { exit_code: 1, stdout, stderr }
  })
}

test "a file that only a teacher's snippets are for isn't in the pupil's checkpoints"
    with scenarios {
  lesson = """
    ## One

    ```diff file=game.py
    +a
    ```

    ## Teacher: show them

    ```diff file=solution.py
     start()
    ```

    ```diff file=demo.py
    +demo()
    ```

    ```diff
    -demo()
    ```

    ## Two

    ```diff file=game.py
     a
    +b
    ```

    """

  stdout = """
    ## One

    ```diff file=game.py
    +a
    ```

    > **Where:** In `game.py`: Add 1 new line to your empty file.

    **Checkpoint 1.** Your whole program should now look like this:

    `game.py`:

    ```
    a
    ```

    Leave the other starter files as they are.

    ## Two

    ```diff file=game.py
     a
    +b
    ```

    > **Where:** In `game.py`: Add 1 new line at the very end, below line 1 (`a`).

    **Checkpoint 3.** Your whole program should now look like this:

    `game.py`:

    ```
    a
    b
    ```

    Leave the other starter files as they are.

    """

  solution = "start()\nanswer = 42\n"
  saved = files_of([
    ("out/1/game.py", "a\n"),
    ("out/1/solution.py", solution),
    ("out/3/game.py", "a\nb\n"),
    ("out/3/solution.py", solution),
  ])

  with_files(lesson, "", () => {
    write_file("start/solution.py", solution)
    expect run_saving("lesson.md --pupil --starter start --save out")
      == (CommandResult { stdout }, saved)
  })
}

table Name | is_starters: Bool {
  game     | true
  solution | true
  notes    | false
  demo     | false
}

// A step whose snippets change nothing. One with no name continues the previous one's file.
data Visit { is_teachers: Bool, names: [Name?; 2] }

type Visits = List<Visit> where it.size <= 4

test "a pupil's checkpoints and folders name just the files of the pupil's snippets so far" (
  visits: Visits,
) with scenarios {
  var lesson = "# Teacher:\n```diff file=solution\n```\n", current = Name.solution
  var named = List<Name>(), shown = List<Text>(), saved = Files()
  for index, visit in visits {
    lesson.add(if visit.is_teachers { "# Teacher:\n" } else { "# Step\n" })
    for name in visit.names {
      current = name else current
      lesson.add("```diff {if name is none { "" } else { "file={current.name}" }}\n```\n")
      if not visit.is_teachers { named.push_unique(current) }
    }

    if visit.is_teachers { continue }

    // A file's line end shows whether it was copied or printed.
    folder = "out/{index + 2}"
    for file in ["game", "solution"] { saved["{folder}/{file}"] = "a\r\n".bytes }
    for file in named {
      shown.push(if file.is_starters { "`{file.name}`:" } else { "`{file.name}` is empty." })
      saved["{folder}/{file.name}"] = if file.is_starters { "a\n".bytes } else { [] }
    }
  }

  with_files(lesson, "", () => {
    for file in ["game", "solution"] { write_file("start/{file}", "a\r\n") }
    (outcome, added) = run_saving("lesson.md --pupil --starter start --save out")
    labels =
      outcome.stdout.lines().filter(line => line.starts_with("`") and not line.starts_with("```"))
    expect (outcome.exit_code, labels.join("\n"), added) == (0, shown.join("\n"), saved)
  })
}

test "--pupil is refused if it would cut the definition of a pupil's picture" with scenarios {
  with_files(cat_lesson, "", () => {
    expect run_command("lesson.md").exit_code == 0
    expect run_saving("lesson.md --pupil{each("", " --save out", " --save gone/out")}")
      == (refused("lesson.md:14: {lost_link}"), Files())
    expect not is_folder("out")
  })
}

test "other refusals come before that of a lost definition, and a mismatch doesn't" with scenarios {
  lesson = cat_lesson.replace("```diff", "```diff file=a")
  with_folder(lesson, () => {
    command = "lesson.md --pupil -s start"
    expect run_command("{command} --save lesson.md") == refused("lesson.md: {already_exists}")
    expect run_command("{command} --save start/out")
      == refused("start/out: it's inside the starter folder")
    expect run_command("{command} --save gone/out") == refused("lesson.md:14: {lost_link}")

    write_file("lesson.md", lesson + answers_b + adds_a)
    expect run_command(command) == refused("lesson.md:17: {unseen_change}")
    write_file("lesson.md", "{lesson}```patch\n```")
    expect run_command(command) == refused("lesson.md:15: {unclear_label}")
    write_file("lesson.md", lesson + adds_a)
    expect run_command(command) == refused("lesson.md:14: {lost_link}")
  })
}

// Ways to write three labels.
table Label | link: Int | text: Str {
  cat       | 1         | "cat"
  upper     | 1         | "CAT"
  longer    | 2         | "cats"
  words     | 3         | `große \[ü\]`
  spaced    | 3         | ` GROSSE  \[Ü\]`
}

type Role = uses | defines | inert

table Mention    | role: Role | text: Str {
  shortcut       | :uses      | "See [LABEL]."
  picture        | :uses      | "[![A \\] b][LABEL]](a)"
  wrapped        | :uses      | "> See [\n> LABEL][]"
  heading        | :uses      | "### [LABEL]"
  in_item        | :uses      | "10. a\n\n    [LABEL]"
  in_tip         | :uses      | "!!! tip\n    - a\n    - [LABEL]"
  in_backticks   | :uses      | "`a[LABEL]`"
  in_html        | :uses      | "<div>\n    [LABEL]: a"
  in_comment     | :uses      | "<!--\n\n[LABEL]: a\n-->"
  below_text     | :uses      | "Text\n[LABEL]: a"
  definition     | :defines   | "[LABEL]: a"
  second         | :defines   | "[unused]: a\n[LABEL]: <a b> 'c'"
  nested         | :defines   | "> 1. [LABEL]: a"
  word           | :inert     | "LABEL] [a LABEL]"
  two_paragraphs | :inert     | "[\n\nLABEL]"
  illustration   | :inert     | "```\n[LABEL]: a\n```"
  snippet        | :inert     | "- ```diff\n   a[cat]\n  ```"
  indented       | :inert     | "    [LABEL]: a"
  indented_html  | :inert     | "    <div>\n    [LABEL] <!--\n    [LABEL]"
}

data Section { is_teachers: Bool, mention: Mention, label: Label }

fn check_links(sections: [Section]) {
  var text = "```diff\n+a[cat]\n```\n", expected: Int? = none
  for section in sections {
    Section { is_teachers, mention, label } = section
    text.add(if is_teachers { "# Teacher:\n" } else { "# Step\n" })
    text.add(mention.text.replace("LABEL", label.text))
    roles = sections
      .filter(other => not other.is_teachers and other.label.link == label.link)
      .map(other => other.mention.role)
    if is_teachers and mention.role == :defines and roles.has(:uses) and not roles.has(:defines) {
      expected = expected else (text.count("\n") + 1)
    }

    text.add("\n\n")
  }

  write_file("lesson.md", text)
  stderr = if expected is some(number) {
    refused("lesson.md:{number}: {lost_link}").stderr
  } else {
    ""
  }

  expect (text, run_command("lesson.md --pupil").stderr) == (text, stderr)
}

test "the first definition that's cut, used by the pupil and not defined there is refused" (
  sections: List<Section>,
) with scenarios {
  // A lesson's definitions are often at its foot.
  foot = Label.all.map(label => Section { is_teachers: true, mention: :definition, label })
  with_files("", "", () => check_links(sections + foot))
}

test "each way to mention a label counts as it should, for the pupil and the teacher"
    with scenarios {
  pupils = Section { is_teachers: false, mention: each(Mention.all), label: :spaced }
  with_files("", "", () => {
    for mention in Mention.all {
      check_links([pupils, Section { is_teachers: true, mention, label: :words }])
    }
  })
}

test "--pupil is refused for a teacher's change even if nothing is to be saved" with scenarios {
  with_files("{adds_a}{answers_b}## Two\n\n```diff\n b\n+c\n```\n", "", () => {
    expect run_command("lesson.md --pupil") == refused("lesson.md:9: {unseen_change}")
  })
}

test "the pupil's copy is printed even if saving fails" with scenarios {
  stdout = printed_a.trim_suffix("\n")
  stderr = "addup: saving failed: gone/out: no such file or folder\n"
  with_files("## Teacher: aims\n\nTyping.\n\n{adds_a.trim_suffix("\n")}", "", () => {
    expect run_saving("lesson.md --pupil --save gone/out")
      == (CommandResult { exit_code: 3, stdout, stderr }, Files())
    expect not is_folder("gone")
  })
}

test "a lost definition comes after a folder that exists, and before one that can't be made"
    with scenarios {
  lesson = "# Cats\n\n![A cat][cat]\n\n```diff\n+a\n```\n\n## Teacher: timing\n\n[cat]: cat.png\n"
  with_files(lesson, "", () => {
    write_file("out/old.txt", "old\n")
    expect run_saving("lesson.md --pupil --save out") == (refused("out: {already_exists}"), Files())
    expect run_saving("lesson.md --pupil --save gone/out")
      == (refused("lesson.md:11: {lost_link}"), Files())
    expect not is_folder("gone")
  })
}

test "a folder that can't even be looked up is a failure to save, and no refusal" with scenarios {
  command = "lesson.md{each("", " -s start")}"
  with_folder(cat_lesson.replace("```diff", "```diff file=a"), () => {
    make_link("circle", "circle")
    (outcome, saved) = run_saving("{command} --save circle/out")
    expect (outcome.exit_code, outcome.stdout, saved) == (3, run_command(command).stdout, Files())
    expect outcome.stderr.starts_with("addup: saving failed: ")
    expect run_command("{command} --pupil --save circle/out")
      == refused("lesson.md:14: {lost_link}")
  })
}
