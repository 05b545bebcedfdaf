// The order of a run: which refusal wins, and what's still done after a failure. The command's
// other tests are in command/, with a file for each subject.
import server/scenarios { CommandResult, run_command, start_command, write_file }
import ./command/harness {
  Files, is_folder, make_link, refused, run_saving, with_files, with_folder,
}
import ./command/samples {
  adds_a, already_exists, answers_b, cat_lesson, game, game_mismatch, lost_link, printed_a,
  printed_game, two_steps, unclear_label, unseen_change,
}

test "other refusals come before that of a lost definition, and a mismatch doesn't" with scenarios {
  lesson = cat_lesson.replace("```diff", "```diff file=a")
  with_folder(lesson, () => {
    command = "lesson.md --pupil -s start"
    expect run_command("{command} --save lesson.md") == refused("lesson.md: {already_exists}")
    expect run_command("{command} --save start/out")
      == refused("start/out: it's inside the starter folder")
    expect run_command("{command} --save gone/out") == refused("lesson.md:14: {lost_link}")

    write_file("lesson.md", lesson + answers_b + adds_a)
    expect run_command(command) == refused("lesson.md:17: {unseen_change}")
    write_file("lesson.md", "{lesson}```patch\n```")
    expect run_command(command) == refused("lesson.md:15: {unclear_label}")
    write_file("lesson.md", lesson + adds_a)
    expect run_command(command) == refused("lesson.md:14: {lost_link}")
  })
}

test "a lost definition comes after a folder that exists, and before one that can't be made"
    with scenarios {
  lesson = "# Cats\n\n![A cat][cat]\n\n```diff\n+a\n```\n\n## Teacher: timing\n\n[cat]: cat.png\n"
  with_files(lesson, "", () => {
    write_file("out/old.txt", "old\n")
    expect run_saving("lesson.md --pupil --save out") == (refused("out: {already_exists}"), Files())
    expect run_saving("lesson.md --pupil --save gone/out")
      == (refused("lesson.md:11: {lost_link}"), Files())
    expect not is_folder("gone")
  })
}

test "a folder that can't even be looked up is a failure to save, and no refusal" with scenarios {
  command = "lesson.md{each("", " -s start")}"
  with_folder(cat_lesson.replace("```diff", "```diff file=a"), () => {
    make_link("circle", "circle")
    (outcome, saved) = run_saving("{command} --save circle/out")
    expect (outcome.exit_code, outcome.stdout, saved) == (3, run_command(command).stdout, Files())
    expect outcome.stderr.starts_with("addup: saving failed: ")
    expect run_command("{command} --pupil --save circle/out")
      == refused("lesson.md:14: {lost_link}")
  })
}

test "the lesson and its mismatch are printed even if saving fails" with scenarios {
  stderr = "{game_mismatch}addup: saving failed: gone/out: no such file or folder\n"
  with_folder(game, () => {
    expect run_saving("lesson.md -s start --save gone/out")
      == (CommandResult { exit_code: 3, stdout: printed_game, stderr }, Files())
  })
}

test "the pupil's copy is printed even if saving fails" with scenarios {
  stdout = printed_a.trim_suffix("\n")
  stderr = "addup: saving failed: gone/out: no such file or folder\n"
  with_files("## Teacher: aims\n\nTyping.\n\n{adds_a.trim_suffix("\n")}", "", () => {
    expect run_saving("lesson.md --pupil --save gone/out")
      == (CommandResult { exit_code: 3, stdout, stderr }, Files())
    expect not is_folder("gone")
  })
}

test "a reader that goes away ends the tool with 141" with scenarios {
  with_files(two_steps, "a", () => {
    process = start_command("lesson.md -s start.py")
    process.close_output()
    expect process.wait_for_exit(1m) == 141
  })
}
