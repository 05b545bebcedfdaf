// `--save`: what its folders hold, when it's refused, and what a failure leaves behind.
import file_details
import server/scenarios { CommandResult, check_concurrent, main_host, run_command, write_file }
import /src/flaws { Flaw }
import ./harness {
  Files, added_since, all_files, files_of, is_folder, make_link, refused, run_saving, with_files,
  with_folder,
}
import ./samples { adds_a, already_exists, game, game_mismatch, picture, printed_game, two_steps }

const save_command = "lesson.md -s start --save out"

const empties_game = "# A\n```diff file=js/a.js\n+a\n```\n# B\n```diff file=game.js\n-start();\n```"

const windows_game = "\u{feff}start();\r\n"

fn with_pictures(scene: fn()) {
  with_files(empties_game, "", () => {
    write_file("start/game.js", windows_game)
    write_file("start/art/my café.png", picture)
    scene()
  })
}

fn saved_with_pictures() -> Files {
  files_of([
    ("out/1/js/a.js", "a\n"),
    ("out/1/game.js", windows_game),
    ("out/1/art/my café.png", picture),
    ("out/2/js/a.js", "a\n"),
    ("out/2/game.js", ""),
    ("out/2/art/my café.png", picture),
  ])
}

test "each verified step is saved, and can be the next lesson's starter" with scenarios {
  next = """
    ## Next week

    ```diff js file=game.js
    +setup();
     start();
    -jump();
    ```

    ```diff file=art/cat.txt
    -=^.^=
    ```

    """

  stdout = """
    ## Next week

    ```diff js file=game.js
    +setup();
     start();
    -jump();
    ```

    > **Where:** In `game.js`: Make these changes in order.
    >
    > 1. Add 1 new line at the very top.
    > 2. Delete line 3 (`jump();`).

    ```diff file=art/cat.txt
    -=^.^=
    ```

    > **Where:** In `art/cat.txt`: Delete line 1 (`=^.^=`).

    **Checkpoint 1.** Your whole program should now look like this:

    `game.js`:

    ```js
    setup();
    start();
    ```

    `art/cat.txt` is empty.

    """

  with_folder(game, () => {
    (outcome, saved) = run_saving("lesson.md --starter start --save out")
    expect outcome == CommandResult { exit_code: 1, stdout: printed_game, stderr: game_mismatch }
    expect saved
      == files_of([("out/1/game.js", "start();\njump();\n"), ("out/1/art/cat.txt", "=^.^=\n")])

    write_file("next.md", next)
    expect run_command("next.md --starter out/1") == CommandResult { stdout }
    expect run_saving("lesson.md --starter start --save out")
      == (refused("out: {already_exists}"), Files())
  })
}

test "a starter's file is saved byte for byte until it's named, and then even if it's empty"
    with scenarios {
  with_pictures(() => {
    expect run_saving(save_command) == (run_command("lesson.md -s start"), saved_with_pictures())
  })
}

test "with no names, the saved file is named after the starter" with scenarios {
  with_files(two_steps, "", () => {
    write_file("week/my game.py", "a\r\n")
    expect run_saving("lesson.md -s 'week/my game.py' --save week/out").1
      == files_of([("week/out/1/my game.py", "a\nb\n"), ("week/out/2/my game.py", "b\n")])

    write_file("plain.md", adds_a)
    expect run_saving("plain.md --save out/").1 == files_of([("out/1/program.txt", "a\n")])

    expect run_saving("lesson.md --save nothing") == (run_command("lesson.md"), Files())
    expect is_folder("nothing") and not is_folder("nothing/1")
  })
}

test "a refusal saves nothing" with scenarios {
  inside = "it's inside the starter folder"
  cases: List<(Text, Text)> = [
    ("lesson.md --save start.py", "start.py: {already_exists}"),
    ("lesson.md --save .", ".: {already_exists}"),
    ("lesson.md --save dangling", "dangling: {already_exists}"),
    ("lesson.md -s start --save start/out", "start/out: {inside}"),
    ("lesson.md -s start --save start/out/a", "start/out/a: {inside}"),
    ("lesson.md -s start --save linked/out", "linked/out: {inside}"),
    ("lesson.md -s linked --save start/art/../out", "start/art/../out: {inside}"),
    (
      "lesson.md --save out -c 1 --file game.js",
      "--save can't be used with --checkpoint (see --help)",
    ),
    ("bad.md --save out", "bad.md:7: {Flaw.bad_name.message}"),
  ]

  with_folder(game, () => {
    make_link("start", "linked")
    make_link("out", "dangling")
    write_file(
      "bad.md",
      "## One\n\n```diff file=a.py\n+a\n```\n\n```diff file=art/../../b.py\n+b\n```\n",
    )
    for (command, message) in cases {
      expect run_saving(command) == (refused(message), Files())
      expect not is_folder("out") and not is_folder("start/out")
    }

    main_host()
      .run_function(() => file_details.chmod("start/art/cat.txt", 0) catch e { panic("{e}") })
    expect run_saving(save_command) == (refused("start/art/cat.txt: access is denied"), Files())
    expect not is_folder("out")
  })
}

test "of two runs that save to one folder at once, one is refused" with scenarios {
  with_pictures(() => {
    write_file("plain.md", adds_a)
    check_concurrent(save_command, "plain.md --save out")
  })
}

test "whatever fails, each numbered folder is whole" with scenarios {
  with_pictures(() => {
    before = all_files()
    outcome = simulate(() => run_command(save_command))
    if outcome.exit_code == 2 { expect outcome.stdout == "" and not is_folder("out") }

    var saved = added_since(before), expected = saved_with_pictures()
    if outcome.exit_code != 0 {
      expected.retain((name, _) => is_folder(name[.."out/1".size]))
    }

    // A kill, a power cut or a failed removal can leave the hidden folder that one is built in.
    saved.retain((name, _) => not name.starts_with("out/.partial-tree-of-"))
    expect saved == expected
  })
}

test "a file that can't be written leaves just the earlier steps' folders" with scenarios {
  with_files("{adds_a}# Two\n```diff\n a\n+{"b".repeat(100)}\n```\n", "", () => {
    main_host().edit_disk(disk => { disk.max_file_size = 50 })
    (outcome, saved) = run_saving("lesson.md --save out")
    expect outcome.exit_code == 3
    expect outcome.stderr == "addup: saving failed: out/2: it's too large\n"
    expect saved == files_of([("out/1/program.txt", "a\n")]) and not is_folder("out/2")
  })
}
