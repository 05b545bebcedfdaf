// Runs the real main on a simulated machine, for main.tests and the tests in this folder.
import file_details
import server/scenarios { CommandResult, main_host, run_command, write_file }
import /src/main

pub fn with_files(lesson: Str, starter: Str, scene: fn()) {
  scenarios.run(
    main.main,
    autostart: false,
    files: [("lesson.md", lesson), ("start.py", starter)],
    scene,
  )
}

pub fn with_folder(lesson: Str, scene: fn()) {
  with_files(lesson, "", () => {
    write_file("start/game.js", "start();\n")
    write_file("start/art/cat.txt", "=^.^=\n")
    write_file("start/.notes", "private\n")
    scene()
  })
}

pub fn make_link(target: Path, at: Path) {
  main_host().run_function(() => file_details.make_symlink(target, at) catch e { panic("{e}") })
}

pub fn refused(message: Str) -> CommandResult {
  CommandResult { exit_code: 2, stderr: "addup: {message}\n" }
}

pub type Files = Map<Text, List<u8>>

pub fn files_of(files: [(Str, [u8])]) -> Files {
  var all = Files()
  for (name, bytes) in files { all[name] = bytes }
  all
}

// Runs a command, which mustn't change any file that's there, and returns the files that it added.
pub fn run_saving(command: Str) -> (CommandResult, Files) {
  before = all_files()
  outcome = run_command(command)
  (outcome, added_since(before))
}

pub fn all_files() -> Files { main_host().edit_disk(disk => disk.files) }

pub fn added_since(before: Files) -> Files {
  var added = all_files()
  for name, bytes in before { expect added.swap_remove(name) == bytes }
  added
}

pub fn is_folder(path: Str) -> Bool { main_host().edit_disk(disk => disk.is_folder(path)) }
