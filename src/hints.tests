import ./helpers { joined, parts_of, program_of }
import ./names { unnamed }
import ./simulated_pupil

fn hint(program: Str, snippet: Str) -> Text {
  change = applying.apply(program_of(program), parts_of(snippet))
  hint_for(change).markdown(unnamed).trim_prefix("> **Where:** ")
}

test "added lines are placed by the line above them" {
  expect hint("", "+a\n+b") == "Add 2 new lines to your empty file."
  expect hint("a", "+x\n a") == "Add 1 new line at the very top."
  expect hint("  a\nb", "+x\n b") == "Add 1 new line below line 1 (`a`)."
  expect hint("a\n\nb", "+x\n b") == "Add 1 new line below line 2 (a blank line)."
  expect hint("a\nb", " b\n+x") == "Add 1 new line at the very end, below line 2 (`b`)."
}

test "removed lines are named" {
  expect hint("a\nb\nc", "-b") == "Delete line 2 (`b`)."
  expect hint("a\nb\nc", "-b\n+x\n-c") == "Replace lines 2 to 3 (starting at `b`) with 1 new line."
}

test "indentation is spelled out" {
  expect hint("a", "-a\n+    x") == "Replace line 1 (`a`) with 1 new line. It starts with 4 spaces."
  expect hint("", "+\tx\n+y")
    == "Add 2 new lines to your empty file. The first one starts with 1 tab."
}

test "line numbers count the changes above them" {
  expect hint("a\nb\nc\nd", " a\n+x\n+y\n...\n-c") == """
    Make these changes in order.
    >
    > 1. Add 2 new lines below line 1 (`a`).
    > 2. Delete line 5 (`c`).
    """
}

test "a reminder changes nothing" { expect hint("a", " a") == "There's nothing to change here." }

test "every word of a hint is true, however a program's lines are marked" {
  codes = ["top()", "    indented()", "", "\t\t mixed() ", "  ", "`quoted`"]
  var snippets: List<List<Text>> = [[]]
  for code in codes {
    snippets = snippets.flat_map(shown => [" ", "+", "-"].map(mark => shown + ["{mark}{code}"]))
    for shown in snippets {
      var program = lines_without(shown, '+')
      words = hint(joined(program), shown.join("\n"))
      simulated_pupil.obey(edit program, "> **Where:** {words}", shown)
      expect program == lines_without(shown, '-')
    }
  }
}

fn lines_without(shown: [Text], mark: u8) -> List<Text> {
  shown.filter(line => line[0] != mark).map(line => copy line[1..])
}
