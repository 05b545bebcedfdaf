import ./helpers { parts_of, program_of }

fn applied(program: Str, snippet: Str) -> Text {
  apply(program_of(program), parts_of(snippet)).program_after().map(line => line.text).join("\n")
}

test "a snippet adds, removes and replaces lines, and leaves the rest" {
  expect applied("", "+a\n+b") == "a\nb"
  expect applied("a\nb\nc", " b\n+x") == "a\nb\nx\nc"
  expect applied("a\nb\nc", "+x\n a") == "x\na\nb\nc"
  expect applied("a\nb\nc", " a\n-b") == "a\nc"
  expect applied("a\nb\nc", "-b\n+x") == "a\nx\nc"
  expect applied("a", "-a") == ""
}

test "code that's left out stays as it was" {
  expect applied("a\nb\nc\nd\ne", "...\n a\n+x\n...\n-d\n+y\n...") == "a\nx\nb\nc\ny\ne"
  expect applied("a\nb", "...") == "a\nb"
}

test "a snippet that doesn't fit says why" {
  expect applied("a", " b\n+x") fails :no_place(_, 0)
  expect applied("a\na", " a\n+x") fails :two_places(_, 0, 1)
  expect applied("a\n b", " a\n-b") fails :removes_other_line(Line { text: "b", .. }, 1)
}

test "a line remembers where it was first written" {
  after = apply(program_of("a\nb"), parts_of(" b\n+x")).program_after()
  expect after.map(line => line.origin) == [:starter(1), :starter(2), :lesson(2)]
}

test "unchanged lines at two places are refused, even if the removed lines fit at only one" {
  // At the other place, the removed line would be past the end, above the top, or out of order.
  snippet = each(" go()\n-old()", "-old()\n go()", " go()\n+new()\n...\n-old()")
  expect applied("go()\nold()\ngo()", snippet) fails :two_places(_, 0, 2)
}
