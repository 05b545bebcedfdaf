import ./helpers { parts_of }

fn summary(text: Str) -> Text {
  parts_of(text)
    .map(part => part.lines.map(marked => "{marked.mark.name}({marked.line.text})").join(" "))
    .join(" | ")
}

test "the first character is the mark, and the rest keeps its indentation" {
  expect summary(" if x:\n-  a\n+\tb") == "unchanged(if x:) removed(  a) added(\tb)"
  expect summary("--x\n++x") == "removed(-x) added(+x)"
}

test "an empty line is an unchanged blank line" {
  expect summary("\n \n+") == "unchanged() unchanged() added()"
}

test "dots at the left edge leave code out" {
  expect summary("...\n a\n... \n…\n+b\n...") == "unchanged(a) | added(b)"
  expect summary("...") == ""
}

test "dots after a mark are code" { expect summary(" ...\n+...") == "unchanged(...) added(...)" }

test "a line with no mark is refused" {
  expect parts_of("+a\nb") fails UnmarkedLine { line: Line { origin: :lesson(2), .. } }
  expect parts_of(each("...args", "\tx", "é")) fails UnmarkedLine { .. }
}
