// Where the hints and checkpoints go in a printed lesson.
import server/scenarios { CommandResult, run_command, write_file }
import ./harness { refused, with_files }
import ./samples { adds_a, already_printed, two_steps }

test "each snippet has a hint, and each step ends with a checkpoint" with scenarios {
  expected = """
    # One
    ```diff python
     a
    +b
    ```

    > **Where:** Add 1 new line at the very end, below line 1 (`a`).

    Run it.

    **Checkpoint 1.** Your whole program should now look like this:

    ```python
    a
    b
    ```

    # Two
    1. Tidy up:
       ```diff
       -a
       ```

       > **Where:** Delete line 1 (`a`).

    2. Run it again.

    **Checkpoint 2.** Your whole program should now look like this:

    ```python
    b
    ```

    """

  // It's the same for files that were saved on Windows.
  (start, ending) = each(("", "\n"), ("\u{feff}", "\r\n"))
  with_files(start + two_steps.replace("\n", ending), "{start}a{ending}", () => {
    expect run_command("lesson.md --starter start.py") == CommandResult { stdout: expected }
  })
}

test "each hint names its file, and a checkpoint has every file named so far" with scenarios {
  lesson = """
    ## Page

    ```diff html file=index.html
    +<h1>Cats</h1>
    ```

    ## Style

    ```diff file=css/style.css
    +h1 \{
    +}
    ```

    ## Color

    ```diff css
     h1 \{
    +  color: red;
     }
    ```

    ```diff file=index.html
     <h1>Cats</h1>
    +<p>Meow</p>
    ```

    """

  stdout = """
    ## Page

    ```diff html file=index.html
    +<h1>Cats</h1>
    ```

    > **Where:** In `index.html`: Add 1 new line to your empty file.

    **Checkpoint 1.** Your whole program should now look like this:

    `index.html`:

    ```html
    <h1>Cats</h1>
    ```

    ## Style

    ```diff file=css/style.css
    +h1 \{
    +}
    ```

    > **Where:** In `css/style.css`: Add 2 new lines to your empty file.

    **Checkpoint 2.** Your whole program should now look like this:

    `index.html`:

    ```html
    <h1>Cats</h1>
    ```

    `css/style.css`:

    ```css
    h1 \{
    }
    ```

    ## Color

    ```diff css
     h1 \{
    +  color: red;
     }
    ```

    > **Where:** In `css/style.css`: Add 1 new line below line 1 (`h1 \{`). It starts with 2 spaces.

    ```diff file=index.html
     <h1>Cats</h1>
    +<p>Meow</p>
    ```

    > **Where:** In `index.html`: Add 1 new line at the very end, below line 1 (`<h1>Cats</h1>`).

    **Checkpoint 3.** Your whole program should now look like this:

    `index.html`:

    ```html
    <h1>Cats</h1>
    <p>Meow</p>
    ```

    `css/style.css`:

    ```css
    h1 \{
      color: red;
    }
    ```

    """

  with_files(lesson, "", () => { expect run_command("lesson.md") == CommandResult { stdout } })
}

test "a checkpoint and an unverified mark are indented like a heading in a list" with scenarios {
  lesson = """
    ## One

    ```diff
    +a
    ```

    1. Next

       ## Two

        Change this.

        ```diff
        -a
        +b
        oops
        ```

    2. Last

       ## Three

        Add this.

        ```diff
         a
        +b
        ```

    """

  stdout = """
    ## One

    ```diff
    +a
    ```

    > **Where:** Add 1 new line to your empty file.

    1. Next

       **Checkpoint 1.** Your whole program should now look like this:

       ```
       a
       ```

       ## Two

        Change this.

        ```diff
        -a
        +b
        oops
        ```

        > **Mismatch:** There's no mark on `oops` (lesson line 16). Begin it with `+`, `-` or a space, or write `...` alone.

    2. Last

       ## Three

       > **Unverified:** an earlier step has a mismatch, so this one wasn't checked.

        Add this.

        ```diff
         a
        +b
        ```

    """

  with_files(lesson, "", () => {
    outcome = run_command("lesson.md")
    expect (outcome.exit_code, outcome.stdout) == (1, stdout)
    expect outcome.stderr.starts_with("addup: lesson.md:13: ")

    write_file("printed.md", stdout)
    expect run_command("printed.md") == refused("printed.md:11: {already_printed}")
  })
}

test "a checkpoint doesn't end an item whose number is alone on its line" with scenarios {
  with_files("{adds_a}10.\n    ## Ten\n", "", () => {
    expect run_command("lesson.md").stdout.contains("\n10.\n    **Checkpoint 1.**")
  })
}
