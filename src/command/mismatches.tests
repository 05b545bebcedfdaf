// How a mismatch is reported, and what it leaves unverified.
import server/scenarios { CommandResult, run_command }
import ./harness { with_files, with_folder }
import ./samples { adds_a, game, game_mismatch, printed_game, two_steps }

const unverified_snippet =
  "> **Unverified:** an earlier snippet has a mismatch, so this one wasn't checked."

// Expects this explanation for a lesson of one snippet, whose first line is the lesson's fourth.
fn expect_mismatch(starter: Str, snippet: Str, reason: Str) {
  lesson = "## Turn\n\n```diff python\n{snippet}\n```\n"
  stdout = "{lesson}\n> **Mismatch:** {reason}\n"
  stderr = "addup: lesson.md:3: mismatch in \"Turn\"\n{reason}\n"
  with_files(lesson, starter, () => {
    expect run_command("lesson.md --starter start.py")
      == CommandResult { exit_code: 1, stdout, stderr }
  })
}

test "a mismatch is marked, and so is each step after it" with scenarios {
  reason =
    "This snippet shows existing code, but the program is empty. Is the starter file missing?"
  expected = """
    # One
    ```diff python
     a
    +b
    ```

    > **Mismatch:** {reason}

    Run it.
    # Two

    > **Unverified:** an earlier step has a mismatch, so this one wasn't checked.

    1. Tidy up:
       ```diff
       -a
       ```
    2. Run it again.

    """

  stderr = "addup: lesson.md:2: mismatch in \"One\"\n{reason}\n1 later step is unverified.\n"
  with_files(two_steps, "", () => {
    expect run_command("lesson.md") == CommandResult { exit_code: 1, stdout: expected, stderr }
  })
}

test "a step under an underlined heading is marked as unverified" with scenarios {
  with_files("One\n===\n```diff\n z\n```\n\nStep\ntwo\n---\n```diff\n a\n```\n", "a", () => {
    outcome = run_command("lesson.md -s start.py")
    expect outcome.stdout.contains("\n\nStep\ntwo\n---\n\n> **Unverified:**")
    expect outcome.stderr.starts_with("addup: lesson.md:3: mismatch in \"One\"\n")
    expect outcome.stderr.ends_with("1 later step is unverified.\n")
  })
}

test "in a list of steps, each snippet after a mismatch is marked" with scenarios {
  hashes = each("## ", "")
  one = "1. {hashes}One\n\n   ```diff\n    z\n   +a\n   ```\n"
  two = "2. {hashes}Two\n\n   ```diff\n    a\n   +b\n   ```\n"
  reason =
    "This snippet shows existing code, but the program is empty. Is the starter file missing?"
  stdout = "{one}\n   > **Mismatch:** {reason}\n\n{two}\n   {unverified_snippet}\n"
  stderr = "addup: lesson.md:3: mismatch\n{reason}\n"
  with_files("{one}\n{two}", "", () => {
    expect run_command("lesson.md") == CommandResult { exit_code: 1, stdout, stderr }
  })
}

test "a mismatch's step has a mark for each later snippet, and later steps have one"
    with scenarios {
  broken = "```diff\n z\n+b\n```\n\n"
  tip = "> Tip:\n>\n> ```diff\n>  a\n> +c\n> ```\n"
  unmarked = "\nThen:\n\n```diff\nno mark\n```\n\n"
  later = "```diff\n a\n+d\n```\n\n```diff\n d\n+e\n```\n"
  reason = "The code that starts at `z` (lesson line 8) isn't in the program."
  stdout = "{adds_a}> **Where:** Add 1 new line to your empty file.\n\n"
    + "{broken}> **Mismatch:** {reason}\n\n"
    + "{tip}>\n> {unverified_snippet}\n"
    + "{unmarked}{unverified_snippet}\n\n"
    + "# Two\n\n> **Unverified:** an earlier step has a mismatch, so this one wasn't checked.\n\n"
    + later
  stderr = "addup: lesson.md:7: mismatch in \"One\"\n{reason}\n1 later step is unverified.\n"
  with_files("{adds_a}{broken}{tip}{unmarked}# Two\n\n{later}", "", () => {
    expect run_command("lesson.md") == CommandResult { exit_code: 1, stdout, stderr }
  })
}

test "a mismatch in one file leaves every file unverified" with scenarios {
  with_folder(game, () => {
    expect run_command("lesson.md --starter start")
      == CommandResult { exit_code: 1, stdout: printed_game, stderr: game_mismatch }
  })
}

test "a snippet with `...` that removes a line that's gone is told so" with scenarios {
  one = "## One\n\n```diff\n+start()\n+draw()\n```\n\n"
  two = "## Two\n\n```diff\n start()\n...\n-wait()\n draw()\n```\n"
  reason = "The line to remove, `wait()` (lesson line 13), isn't in the program."
  stdout = "{one}> **Where:** Add 2 new lines to your empty file.\n\n"
    + "**Checkpoint 1.** Your whole program should now look like this:\n\n"
    + "```\nstart()\ndraw()\n```\n\n{two}\n> **Mismatch:** {reason}\n"
  stderr = "addup: lesson.md:10: mismatch in \"Two\"\n{reason}\n"
  with_files(one + two, "", () => {
    expect run_command("lesson.md") == CommandResult { exit_code: 1, stdout, stderr }
  })
}

test "two places are both named, even if the removed line is at only one" with scenarios {
  (starter, snippet, second) = each(
    ("go()\nleft()\ngo()\nstop()\n", " go()\n-left()\n+right()", 3),
    ("go()\nleft()\nend()\ngo()\nstop()\nend()\n", " go()\n-left()\n end()", 4),
  )
  reason = "The code that starts at `go()` (lesson line 4) matches at both lines 1 and {second} of "
    + "the program. Show more unchanged lines."
  expect_mismatch(starter, snippet, reason)
}

test "a starter's tab doesn't match a snippet's spaces" with scenarios {
  reason = "This snippet matches no place. It expects `left()` (lesson line 5), but line 2 of the "
    + "program starts with 1 tab instead of 4 spaces. That line comes from starter line 2."
  expect_mismatch("def spin():\n\tleft()\n", " def spin():\n     left()\n+    go()", reason)
}
