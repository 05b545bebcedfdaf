// `--pupil`, when a teacher's section has snippets.
import server/scenarios { CommandResult, run_command, write_file }
import ./harness { Files, files_of, is_folder, refused, run_saving, with_files, with_folder }
import ./samples { adds_a, answers_b, printed_a, unseen_change }

const undoes_b = "## Teacher: undo\n\n```diff\n-a\n-b\n+a\n```\n\n"

table Name | is_starters: Bool {
  game     | true
  solution | true
  notes    | false
  demo     | false
}

// A step whose snippets change nothing. One with no name continues the previous one's file.
data Visit { is_teachers: Bool, names: [Name?; 2] }

type Visits = List<Visit> where it.size <= 4

test "a teacher's step has no hint, checkpoint or folder in the pupil's copy" with scenarios {
  ending = each("", "# Well done\n")
  with_files(adds_a + answers_b + ending, "", () => {
    expect run_saving("lesson.md --pupil --save out")
      == (CommandResult { stdout: printed_a + ending }, files_of([("out/1/program.txt", "a\n")]))
  })
}

test "a teacher's snippets may leave the code as it was, and the steps keep their numbers"
    with scenarios {
  two = "# Two\n\n```diff\n-a\n```\n\n"
  stdout = "{printed_a}{two}> **Where:** Delete line 1 (`a`).\n\n"
    + "**Checkpoint 4.** Your program should now be empty.\n"
  with_files(adds_a + answers_b + undoes_b + two, "", () => {
    saved = files_of([("out/1/program.txt", "a\n"), ("out/4/program.txt", "")])
    expect run_saving("lesson.md --pupil --save out") == (CommandResult { stdout }, saved)
  })
}

test "a mismatch in a teacher's section is reported, and later steps are unverified"
    with scenarios {
  stdout = "{printed_a}# Two\n\n"
    + "> **Unverified:** an earlier step has a mismatch, so this one wasn't checked.\n\n"
    + "```diff\n-a\n```\n"
  with_files("{adds_a}{answers_b}### Oops\n```diff\n z\n```\n# Two\n\n```diff\n-a\n```", "", () => {
    stderr = run_command("lesson.md").stderr
    expect stderr.starts_with("addup: lesson.md:15: mismatch in \"Oops\"\n")
    expect run_command("lesson.md --pupil") == CommandResult { exit_code: 1, stdout, stderr }
  })
}

test "--pupil is refused for a teacher's change even if nothing is to be saved" with scenarios {
  with_files("{adds_a}{answers_b}## Two\n\n```diff\n b\n+c\n```\n", "", () => {
    expect run_command("lesson.md --pupil") == refused("lesson.md:9: {unseen_change}")
  })
}

test "--pupil is refused if a pupil's step builds on a teacher's change" with scenarios {
  // The pupil's snippet may need the change, not mention it, or have a mismatch.
  change = each(" a\n+b", "-a", "-a\n+ a")
  next = each(" b\n+c", "+c\n a", "+c", "")
  with_files("{adds_a}# Teacher:\n```diff\n{change}\n```\n# Two\n```diff\n{next}\n```", "", () => {
    expect run_saving("lesson.md --pupil --save out")
      == (refused("lesson.md:8: {unseen_change}"), Files())
    expect not is_folder("out")
  })
}

test "a teacher's change to another file is refused too" with scenarios {
  answer = each("file=answer.js\n+jump();", "file=art/cat.txt\n-=^.^=")
  lesson = "# Teacher:\n## Answer\n```diff {answer}\n```\n# One\n```diff file=a.js\n+a\n```"
  with_folder(lesson, () => {
    expect run_command("lesson.md -s start --pupil") == refused("lesson.md:3: {unseen_change}")
  })
}

test "the change that's reported is the first since the code was the pupil's" with scenarios {
  shows_first = "## Teacher: again\n```diff\n a\n```\n```diff\n a\n+b\n```\n"
  more = "## Teacher: more\n```diff\n b\n+c\n```\n"
  with_files(adds_a + answers_b + undoes_b + shows_first + more + adds_a, "", () => {
    expect run_command("lesson.md --pupil") == refused("lesson.md:26: {unseen_change}")
  })
}

test "a file that only a teacher's snippets are for isn't in the pupil's checkpoints"
    with scenarios {
  lesson = """
    ## One

    ```diff file=game.py
    +a
    ```

    ## Teacher: show them

    ```diff file=solution.py
     start()
    ```

    ```diff file=demo.py
    +demo()
    ```

    ```diff
    -demo()
    ```

    ## Two

    ```diff file=game.py
     a
    +b
    ```

    """

  stdout = """
    ## One

    ```diff file=game.py
    +a
    ```

    > **Where:** In `game.py`: Add 1 new line to your empty file.

    **Checkpoint 1.** Your whole program should now look like this:

    `game.py`:

    ```
    a
    ```

    Leave the other starter files as they are.

    ## Two

    ```diff file=game.py
     a
    +b
    ```

    > **Where:** In `game.py`: Add 1 new line at the very end, below line 1 (`a`).

    **Checkpoint 3.** Your whole program should now look like this:

    `game.py`:

    ```
    a
    b
    ```

    Leave the other starter files as they are.

    """

  solution = "start()\nanswer = 42\n"
  saved = files_of([
    ("out/1/game.py", "a\n"),
    ("out/1/solution.py", solution),
    ("out/3/game.py", "a\nb\n"),
    ("out/3/solution.py", solution),
  ])

  with_files(lesson, "", () => {
    write_file("start/solution.py", solution)
    expect run_saving("lesson.md --pupil --starter start --save out")
      == (CommandResult { stdout }, saved)
  })
}

test "a pupil's checkpoints and folders name just the files of the pupil's snippets so far" (
  visits: Visits,
) with scenarios {
  var lesson = "# Teacher:\n```diff file=solution\n```\n", current = Name.solution
  var named = List<Name>(), shown = List<Text>(), saved = Files()
  for index, visit in visits {
    lesson.add(if visit.is_teachers { "# Teacher:\n" } else { "# Step\n" })
    for name in visit.names {
      current = name else current
      lesson.add("```diff {if name is none { "" } else { "file={current.name}" }}\n```\n")
      if not visit.is_teachers { named.push_unique(current) }
    }

    if visit.is_teachers { continue }

    // A file's line end shows whether it was copied or printed.
    folder = "out/{index + 2}"
    for file in ["game", "solution"] { saved["{folder}/{file}"] = "a\r\n".bytes }
    for file in named {
      shown.push(if file.is_starters { "`{file.name}`:" } else { "`{file.name}` is empty." })
      saved["{folder}/{file.name}"] = if file.is_starters { "a\n".bytes } else { [] }
    }
  }

  with_files(lesson, "", () => {
    for file in ["game", "solution"] { write_file("start/{file}", "a\r\n") }
    (outcome, added) = run_saving("lesson.md --pupil --starter start --save out")
    labels =
      outcome.stdout.lines().filter(line => line.starts_with("`") and not line.starts_with("```"))
    expect (outcome.exit_code, labels.join("\n"), added) == (0, shown.join("\n"), saved)
  })
}
