// Refusing an unclear label, a printed checkpoint or a row of `~` in HTML.
import server/scenarios { CommandResult, run_command, write_file }
import ./harness { refused, with_files }
import ./samples { adds_a, already_printed, unclear_label }

const empty_checkpoint = "**Checkpoint 12.** Your program should now be empty.\n"

fn expect_refused(lesson: Str, line_number: Int, message: Str) {
  with_files(lesson, "", () => {
    for command in ["lesson.md", "lesson.md --checkpoint 1"] {
      expect run_command(command) == refused("lesson.md:{line_number}: {message}")
    }
  })
}

// Expects that Markdown below a snippet is printed, and has no other effect.
fn expect_ordinary(text: Str) {
  hint = "> **Where:** Add 1 new line to your empty file."
  checkpoint = "**Checkpoint 1.** Your whole program should now look like this:\n\n```\na\n```"
  with_files("{adds_a}{text}\n", "", () => {
    expect run_command("lesson.md")
      == CommandResult { stdout: "{adds_a}{hint}\n\n{text}\n\n{checkpoint}\n" }
  })
}

test "a block that's labelled as a change, but isn't a snippet, is refused" with scenarios {
  label = each("patch", "diff:main.py", "python diff", "\{.diff}")
  expect_refused("{adds_a}```{label}\n a\n+b\n```\n", 7, unclear_label)
}

test "the first unclear label is reported, even if it's after the checkpoint" with scenarios {
  item = "- Add b:\n\n  ```python DIFF\n   a\n  +b\n  ```"
  expect_refused("{adds_a}# Two\n\n{item}\n\n```diff:main.py\n b\n+c\n```\n", 11, unclear_label)
}

test "an unclear label is reported in a lesson that has no snippets" with scenarios {
  expect_refused("~~~patch\n+a\n~~~\n", 1, unclear_label)
}

test "an illustration that runs into a block labelled as a change is refused" with scenarios {
  lesson = "{adds_a}```text\nhello\n\n```patch\n a\n+b\n```\n"
  expect_refused(lesson, 7, "this code block is never closed")
}

test "a title, a longer word or a label that isn't shown as one is ordinary" with scenarios {
  expect_ordinary("""
    ```python title="pumpkin patch"
    +x
    ```

    ```dispatch
    +y
    ```

    ````markdown
    ```patch
    +z
    ```
    ````

    <!--
    ```diff:main.py
    +w
    ```
    -->
    """)
}

test "a printed lesson is refused, since its checkpoints may be out of date" with scenarios {
  with_files(adds_a, "", () => {
    write_file("printed.md", run_command("lesson.md").stdout.replace("+a", "+b"))
    expect run_command("printed.md") == refused("printed.md:9: {already_printed}")
  })
}

test "a printed checkpoint is refused, even if it's after the one asked for" with scenarios {
  lesson = "{adds_a}# Two\n\n```diff\n-a\n```\n\n{empty_checkpoint}"
  expect_refused(lesson.replace("\n", each("\n", "\r\n")), 13, already_printed)
}

test "the author's own checkpoint, or one in code or a comment, is ordinary" with scenarios {
  expect_ordinary("""
    **Checkpoint 1.** Show your teacher.

    ```text
    **Checkpoint 1.** Your program should now be empty.
    ```

    <!--
    **Checkpoint 2.** Your whole program should now look like this:
    -->
    """)
}

test "the first of a printed checkpoint and an unclear label is reported" with scenarios {
  patch = "```patch\n+b\n```\n"
  (rest, message) =
    each((empty_checkpoint + patch, already_printed), (patch + empty_checkpoint, unclear_label))
  expect_refused(adds_a + rest, 7, message)
}

test "a row of `~` in a block of HTML is refused" with scenarios {
  divider = "<p align=\"center\">\n~~~~~~~~\n</p>\n"
  message = "this row of `~` would open a code block inside HTML: use `<hr>` for a divider, or put "
    + "a blank line above code"
  expect_refused("```diff\n+a\n```\n\n{divider}\n```diff\n a\n+b\n```\n\n{divider}", 6, message)
}
