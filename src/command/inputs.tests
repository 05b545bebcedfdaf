// Which files and folders can be used as the lesson and the starter.
import server/scenarios { run_command, write_file }
import /src/flaws { Flaw }
import ./harness { make_link, refused, with_files, with_folder }
import ./samples { adds_a, game, picture, printed_game, two_steps }

test "input that can't be used prints no lesson" with scenarios {
  with_files(two_steps, "a", () => {
    expect run_command("gone.md") == refused("gone.md: no such file or folder")
    expect run_command("lesson.md -s gone.py") == refused("gone.py: no such file or folder")
    expect run_command("start.py")
      == refused("start.py: there are no snippets, which are code blocks that begin with ```diff")

    write_file("open.md", "# One\n```diff\n+a\n")
    expect run_command("open.md") == refused("open.md:2: this code block is never closed")
    write_file("latin1.py", [u8(0xe9)])
    expect run_command("lesson.md -s latin1.py") == refused("latin1.py: it isn't UTF-8 text")
    expect run_command("").exit_code == 2
  })
}

test "a starter is a folder just when the lesson has names" with scenarios {
  with_folder(game, () => {
    write_file("plain.md", adds_a)
    expect run_command("plain.md -s start") == refused("start: it's a folder")
    expect run_command("lesson.md -s start.py") == refused("start.py: it isn't a folder")
    expect run_command("lesson.md -s gone") == refused("gone: no such file or folder")
  })
}

test "a name that clashes with a starter's file is refused" with scenarios {
  name = each("Style.css", "art", "Game.js/a")
  with_folder("## One\n\n```diff css file={name}\n+p \{}\n```\n", () => {
    write_file("start/style.css", "h1 \{}\n")
    expect run_command("lesson.md --starter start")
      == refused("lesson.md:3: {Flaw.clashing_name.message}")
  })
}

test "only the starter's files that snippets name have to be text" with scenarios {
  with_folder(game, () => {
    write_file("start/art/cat.png", picture)
    write_file("start/game.js", "\u{feff}start();\r\n")
    expect run_command("lesson.md -s start").stdout == printed_game
    write_file("start/menu.js", picture)
    expect run_command("lesson.md -s start") == refused("start/menu.js: it isn't UTF-8 text")
  })
}

test "a link in the starter is refused, unless it's hidden" with scenarios {
  with_folder(game, () => {
    write_file("start/art/.old/cat.txt", "")
    make_link("cat.txt", "start/art/.old/link")
    make_link("cat.txt", "start/art/.link")
    make_link("start", "linked")
    expect run_command("lesson.md -s linked").stdout == printed_game

    targets: List<Path> = ["cat.txt", ".old", "gone"]
    make_link(targets[each(0..3)], "start/art/link")
    expect run_command("lesson.md -s start")
      == refused("start/art/link: a starter can only have plain files and folders")
  })
}
