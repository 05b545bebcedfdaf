test "a name's parts are plain, and none is empty or hidden" {
  for name in ["a", "css/style.css", "A_1/-b/c..d", "a."] { expect is_valid(name) }
  for name in [unnamed, "/a", "a/", "a//b", ".a", "a/.b", "..", "a/../b", "./a", "é"] {
    expect not is_valid(name)
  }
}

test "just letters, digits and three marks may be in a part" {
  allowed = "abcdefghijklmnopqrstuvwxyzABCDEFGHIJKLMNOPQRSTUVWXYZ0123456789_-."
  for code in 0..256 {
    byte = u8(code)
    expect is_valid("a{Char(byte)}") == allowed.bytes.has(byte)
  }
}

// The rule in the ticket's words.
fn clash(a: Str, b: Str) -> Bool {
  (x, y) = (a.lower_ascii(), b.lower_ascii())
  a != b and x == y or x.starts_with("{y}/") or y.starts_with("{x}/")
}

test "a name is turned down just when it clashes with an earlier one" {
  pool = ["a", "A", "b", "ab", "a.b", "a/a", "a/b", "A/b", "a/B", "b/a", "ab/a", "a/b/a", "A/B/b"]
  for choice in 0..pool.size.pow(4) {
    chosen = List.filled_by(4, place => pool[choice / pool.size.pow(place) % pool.size])
    var tree = Tree.new()
    for index, name in chosen {
      fits = not chosen[..index].any(earlier => clash(earlier, name))
      expect (chosen, index, tree.add(name)) == (chosen, index, fits)
    }
  }
}
