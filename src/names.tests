import ./flaws { Flaw }
import ./parsing { parse }

test "a name's parts are plain, and none is empty or hidden" {
  for name in ["a", "css/style.css", "A_1/-b/c..d", "a."] { expect is_valid(name) }
  for name in [unnamed, "/a", "a/", "a//b", ".a", "a/.b", "..", "a/../b", "./a", "é"] {
    expect not is_valid(name)
  }
}

test "just letters, digits and three marks may be in a part" {
  allowed = "abcdefghijklmnopqrstuvwxyzABCDEFGHIJKLMNOPQRSTUVWXYZ0123456789_-."
  for code in 0..256 {
    byte = u8(code)
    expect is_valid("a{Char(byte)}") == allowed.bytes.has(byte)
  }
}

// The rule as README.md gives it: they differ only in case, or one is the other's folder.
fn clash(a: Str, b: Str) -> Bool {
  (x, y) = (a.lower_ascii(), b.lower_ascii())
  a != b and x == y or x.starts_with("{y}/") or y.starts_with("{x}/")
}

test "a name is turned down just when it clashes with an earlier one" {
  pool = ["a", "A", "b", "ab", "a.b", "a/a", "a/b", "A/b", "a/B", "b/a", "ab/a", "a/b/a", "A/B/b"]
  for choice in 0..pool.size.pow(4) {
    chosen = List.filled_by(4, place => pool[choice / pool.size.pow(place) % pool.size])
    var tree = Tree.new()
    for index, name in chosen {
      fits = not chosen[..index].any(earlier => clash(earlier, name))
      expect (chosen, index, tree.add(name)) == (chosen, index, fits)
    }
  }
}

// Each snippet is a step of three lines, so they open at lines 2, 5, 8 and so on.
fn opened_with(infos: [Str]) -> Text { infos.map(info => "# Step\n```diff {info}\n```\n").join("") }

fn files_for(infos: [Str]) -> List<Text> {
  parse(opened_with(infos)).steps.map(step => step.snippets[0].file)
}

test "a snippet with no name continues the previous one's file, even across steps" {
  expect files_for(["file=a", "", "css\tfile=b/c x", "js", "file=a"])
    == ["a", "a", "b/c", "b/c", "a"]
  expect files_for(["", "profile=a", "File=a", "file", "file =a"]).all(file => file == unnamed)
}

fn why_refused(text: Str) -> Unreadable? {
  _ = parse(text) catch e { return e }
  none
}

test "the first snippet whose name is missing, bad, clashing or doubled is refused" {
  cases: List<(List<Str>, Flaw, Int)> = [
    (["", "", "file=a"], :missing_name, 2),
    (["", "file=.a"], :missing_name, 2),
    (["file=a", "file=", "file=A"], :bad_name, 5),
    (["file=a.py", "file=art/../../b.py"], :bad_name, 5),
    (["file=\"a\""], :bad_name, 2),
    (["file=a", "file=a file=a"], :two_names, 5),
    (["file=a", "file=b", "file=A", "file=."], :clashing_name, 8),
    (["file=A/b", "file=a"], :clashing_name, 5),
  ]

  for (infos, flaw, line_number) in cases {
    expect why_refused(opened_with(infos) + "```patch\n```") == Unreadable { flaw, line_number }
  }
}

test "a name may be a starter file's, but may not clash with one" {
  starter: List<Text> = ["a.js", "art/cat.png", "b.js", "B.js"]
  expect parse(opened_with(["file=a.js", "file=Art/dog.txt"]), starter).steps.size == 2
  expect parse(
    opened_with(["file={each("A.js", "ART", "a.js/b", "b.js")}", "file=."]),
    starter,
  ) fails Unreadable { flaw: :clashing_name, line_number: 2 }
}
