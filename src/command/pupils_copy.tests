// `--pupil`: which lines it cuts, and how it works with the other options.
import server/scenarios { CommandResult, run_command, write_file }
import ./harness { files_of, refused, run_saving, with_files }
import ./samples { printed_a }

const timed = """
  ## Say hello

  ```diff python
  +print("hello")
  ```

  ## Teacher: timing

  Allow five minutes.

  ## Say goodbye

  ```diff python
   print("hello")
  +print("bye")
  ```

  """

fn expect_pupils_copy(lesson: Str, stdout: Str) {
  with_files(lesson, "", () => {
    expect run_command("lesson.md --pupil") == CommandResult { stdout }
  })
}

test "a teacher's section is left out just with --pupil" with scenarios {
  stdout = """
    ## Say hello

    ```diff python
    +print("hello")
    ```

    > **Where:** Add 1 new line to your empty file.

    **Checkpoint 1.** Your whole program should now look like this:

    ```python
    print("hello")
    ```

    ## Teacher: timing

    Allow five minutes.

    ## Say goodbye

    ```diff python
     print("hello")
    +print("bye")
    ```

    > **Where:** Add 1 new line at the very end, below line 1 (`print("hello")`).

    **Checkpoint 2.** Your whole program should now look like this:

    ```python
    print("hello")
    print("bye")
    ```

    """

  with_files(timed, "", () => {
    expect run_command("lesson.md") == CommandResult { stdout }
    expect run_command("lesson.md --pupil") == CommandResult {
      stdout: stdout.replace("## Teacher: timing\n\nAllow five minutes.\n\n", ""),
    }
  })
}

test "a teacher's subheadings go with it, and the blank lines above it stay" with scenarios {
  lesson = """
    # TEACHER: before class

    Charge the laptops.

    ## Room

    Seat them in pairs.

    # Robots

    ### teacher: aims

    Sequences.

    #### Words

    Command.

    ## Walk

    ```diff
    +walk()
    ```

    ## Teachers and robots

    Who gives the orders?

    ### Teacher: answer

    We do.

    """

  stdout = """
    # Robots

    ## Walk

    ```diff
    +walk()
    ```

    > **Where:** Add 1 new line to your empty file.

    **Checkpoint 1.** Your whole program should now look like this:

    ```
    walk()
    ```

    ## Teachers and robots

    Who gives the orders?


    """

  expect_pupils_copy(lesson, stdout)
}

test "a teacher's heading may be bold or in italics" with scenarios {
  lesson = """
    # Cats

    ```diff
    +a
    ```

    ## **Teacher:** answer

    It prints 42.

    ## **Teachers** and cats

    Who is in charge?

    ## _Teacher_: timing

    Five minutes.

    """

  stdout = printed_a.replace("One", "Cats") + "## **Teachers** and cats\n\nWho is in charge?\n\n"
  expect_pupils_copy(lesson, stdout)
}

test "a line in a code block neither begins nor ends a teacher's section" with scenarios {
  lesson = """
    ## Names

    ```diff python
    +# Teacher: your teacher's name
    +name = "Sam"
    ```

    ```text
    # Teacher: type your teacher's name here
    ```

    ### Teacher: common mistakes

    ```python
    # No quotes
    name = Sam
    ```

    Ask what Sam means here.

    ### Try it

    Run your program.

    """

  stdout = """
    ## Names

    ```diff python
    +# Teacher: your teacher's name
    +name = "Sam"
    ```

    > **Where:** Add 2 new lines to your empty file.

    ```text
    # Teacher: type your teacher's name here
    ```

    **Checkpoint 1.** Your whole program should now look like this:

    ```python
    # Teacher: your teacher's name
    name = "Sam"
    ```

    ### Try it

    Run your program.

    """

  expect_pupils_copy(lesson, stdout)
}

test "a heading counts in a list's tenth item, and not in indented code" with scenarios {
  lesson = """
    9. First

       ## Nine

       ```diff
       +a
       ```

    10. Next

        ## Ten

        ```diff
         a
        +b
        ```

        ## Teacher: answer

        It prints 42.

    ## Comments

        # Teacher: this is only code

    """

  stdout = """
    9. First

       ## Nine

       ```diff
       +a
       ```

       > **Where:** Add 1 new line to your empty file.

    10. Next

        **Checkpoint 1.** Your whole program should now look like this:

        ```
        a
        ```

        ## Ten

        ```diff
         a
        +b
        ```

        > **Where:** Add 1 new line at the very end, below line 1 (`a`).

        **Checkpoint 2.** Your whole program should now look like this:

        ```
        a
        b
        ```

    ## Comments

        # Teacher: this is only code

    """

  expect_pupils_copy(lesson, stdout)
}

test "a link's definition is no part of a heading" with scenarios {
  lesson = """
    # Cats

    ```diff
    +a
    ```

    ## Teacher: answers

    [docs]: docs.html
    ---
    It prints 42.

    ## Play

    See [help].

    [help]: help.html
    Teacher: timing
    ---
    Five minutes.

    """

  stdout = printed_a.replace("One", "Cats") + "## Play\n\nSee [help].\n\n[help]: help.html\n"
  expect_pupils_copy(lesson, stdout)
}

test "messages about a pupil's copy count every line of the original" with scenarios {
  lesson = """
    ## Teacher: aims

    Variables.

    ## Size

    ```diff
    +size = 60
    ```

    ## Draw

    ```diff
     size = 80
    +draw()
    ```

    ## Teacher: break

    Ten minutes.

    ## Spin

    ```diff
     draw()
    +spin()
    ```

    """

  stdout = """
    ## Size

    ```diff
    +size = 60
    ```

    > **Where:** Add 1 new line to your empty file.

    **Checkpoint 1.** Your whole program should now look like this:

    ```
    size = 60
    ```

    ## Draw

    ```diff
     size = 80
    +draw()
    ```

    > **Mismatch:** This snippet matches no place. It expects `size = 80` (lesson line 14), but line 1 of the program is `size = 60`. That line comes from lesson line 8.

    ## Spin

    > **Unverified:** an earlier step has a mismatch, so this one wasn't checked.

    ```diff
     draw()
    +spin()
    ```

    """

  with_files(lesson, "", () => {
    stderr = run_command("lesson.md").stderr
    expect stderr.starts_with("addup: lesson.md:13: ")
    expect run_command("lesson.md --pupil") == CommandResult { exit_code: 1, stdout, stderr }
  })
}

test "--pupil works with a starter, and saves the checkpoints" with scenarios {
  lesson = """
    Jump
    ====

    ```diff js file=game.js
     start();
    +jump();
    ```

    Teacher: check
    --------------

    Walk round the room.

    ### If it won't jump

    Look for a capital J.

    Well done
    ---------

    Show a friend.

    """

  stdout = """
    Jump
    ====

    ```diff js file=game.js
     start();
    +jump();
    ```

    > **Where:** In `game.js`: Add 1 new line at the very end, below line 1 (`start();`).

    **Checkpoint 1.** Your whole program should now look like this:

    `game.js`:

    ```js
    start();
    jump();
    ```

    Well done
    ---------

    Show a friend.

    """

  with_files(lesson, "", () => {
    write_file("start/game.js", "start();\n")
    expect run_saving("lesson.md --pupil --starter start --save out")
      == (CommandResult { stdout }, files_of([("out/1/game.js", "start();\njump();\n")]))

    outcome = run_command("lesson.md --pupil --starter start --save gone/out")
    expect outcome.exit_code == 3 and outcome.stdout == stdout
  })
}

test "--pupil is refused with --checkpoint, or for a flaw in a teacher's section" with scenarios {
  with_files(timed, "", () => {
    expect run_command("lesson.md --pupil --checkpoint 1")
      == refused("--pupil can't be used with --checkpoint (see --help)")

    write_file(
      "open.md",
      "## One\n\n```diff\n+a\n```\n\n## Teacher: output\n\n```text\nhello\n\n## Two\n\nAll done.\n",
    )
    expect run_command("open.md --pupil") == refused("open.md:9: this code block is never closed")
  })
}
