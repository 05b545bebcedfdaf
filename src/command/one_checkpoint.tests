// `--checkpoint` and `--file`.
import server/scenarios { CommandResult, run_command, write_file }
import ./harness { refused, with_files, with_folder }
import ./samples { adds_a, game, two_steps }

const pets = """
  ## Pets

  ```diff python file=cat.py
  +import turtle
  +meow()
  ```

  ```diff python file=Dog.py
  +import turtle
  +woof()
  ```

  ## Wag

  ```diff
   import turtle
  +wag()
  ```

  ## Broken

  ```diff file=cat.py
   woof()
  +run()
  ```

  """

test "one checkpoint can be printed by itself, if it's verified" with scenarios {
  with_files(two_steps + "# Three\n```diff\n-z\n```\n# Four\n```diff\n b\n```", "a", () => {
    expect run_command("lesson.md -s start.py --checkpoint 1") == CommandResult { stdout: "a\nb\n" }
    expect run_command("lesson.md -s start.py -c 2") == CommandResult { stdout: "b\n" }
    for number in [3, 4] {
      outcome = run_command("lesson.md -s start.py -c {number}")
      expect outcome.exit_code == 1 and outcome.stdout == ""
      expect outcome.stderr.starts_with("addup: lesson.md:14: mismatch in \"Three\"\n")
    }

    for number in [0, 5, Int.min_value()] {
      expect run_command("lesson.md -s start.py --checkpoint={number}")
        == refused("lesson.md: there's no checkpoint {number}, and the last is 4")
    }
  })
}

test "a checkpoint of files that were saved on Windows has plain line feeds" with scenarios {
  lesson = "\u{feff}## One\n\n```diff\n a\n+x\n…\n-c\n```\n\n## Two\n\n```diff\n z\n```\n"
  with_files(lesson.replace("\n", "\r\n"), "\u{feff}a\r\nb\r\nc\r\n", () => {
    expect run_command("lesson.md --starter start.py --checkpoint 1")
      == CommandResult { stdout: "a\nx\nb\n" }
  })
}

test "one file of a checkpoint can be printed, if it's verified" with scenarios {
  with_files(pets, "", () => {
    expect run_command("lesson.md --checkpoint 2 --file Dog.py")
      == CommandResult { stdout: "import turtle\nwag()\nwoof()\n" }
    expect run_command("lesson.md -c 2 --file cat.py")
      == CommandResult { stdout: "import turtle\nmeow()\n" }

    outcome = run_command("lesson.md -c 3 --file Dog.py")
    expect outcome.exit_code == 1 and outcome.stdout == ""
    expect outcome.stderr.starts_with("addup: lesson.md:22: mismatch in \"Broken\"\nIn `cat.py`: ")
  })
}

test "--file takes just a file that has been named by that step" with scenarios {
  with_folder(game, () => {
    for (number, name) in [(1, "menu.js"), (1, "Game.js"), (1, "art/cat.txt"), (1, ""), (2, "z")] {
      expect run_command("lesson.md -s start -c {number} --file={name}")
        == refused("lesson.md: no snippet has named `{name}` by step {number}")
    }

    expect run_command("lesson.md -s start -c 1")
      == refused("lesson.md: this lesson names its files, so --checkpoint needs --file NAME")
    expect run_command("lesson.md -s start --file game.js")
      == refused("--file needs --checkpoint (see --help)")

    write_file("plain.md", adds_a)
    expect run_command("plain.md -c 1 --file={each("program.txt", "")}")
      == refused("plain.md: this lesson names no files, so --file can't be used")
  })
}
