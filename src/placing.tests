import ./helpers { parts_of, program_of }

fn find(program: Str, snippet: Str) -> Search {
  search(program_of(program), parts_of(snippet).map(pattern_of))
}

test "unchanged lines have to match one place" {
  expect find("a\nb\na", " a\n+x\n b") == :one_place([0])
  expect find("a\nb\na", " a\n+x") == :two_places(0, 0, 2)
  expect find("a\nb\na", " c\n+x") == :no_place(0)
  expect find("a\na\na", " a\n a\n+x") == :two_places(0, 0, 1)
}

test "a line matches only as a whole, with its white space" {
  expect find(each("a", "\ta", "   a", "  a ", "  ab", "  A"), "   a\n+x") == :no_place(0)
  expect find("a\n  a", "   a\n+x") == :one_place([1])
}

test "removed lines don't choose between places that the unchanged lines match" {
  expect find("a\nb\na\nc", " a\n-c") == :two_places(0, 0, 2)
}

test "a part with no unchanged lines is placed by the lines that it removes" {
  expect find("a\nb", "-b\n+x") == :one_place([1])
  expect find("b\nb", "-b\n+x") == :two_places(0, 0, 1)
}

test "added lines by themselves need to have only one place to go" {
  expect find("", "+x") == :one_place([0])
  expect find("a", each("+x", "...\n+x")) == :two_places(0, 0, 1)
  expect find("a\nb", " a\n...\n+x") == :two_places(1, 1, 2)
}

test "parts are in order, with any number of lines between them" {
  expect find("b\na\nc\nb", " a\n...\n b\n+x") == :one_place([1, 3])
  expect find("a\nb", " a\n...\n b\n+x") == :one_place([0, 1])
  expect find("b\na", " a\n...\n b\n+x") == :no_place(1)
  expect find("a", " a\n...\n a") == :no_place(1)
  expect find("a\na\nb", " a\n...\n b\n+x") == :two_places(0, 0, 1)
  expect find("a\nb\nb", " a\n...\n b\n+x") == :two_places(1, 1, 2)
}
