import ./helpers { starter_of }
import ./lessons

// The snippet's first line is line 2 of the lesson.
fn why(starter: Str, snippet: Str) -> Text {
  steps = lessons.parse("```diff\n{snippet}\n```").steps
  :stopped(stop) = following.follow(starter_of(starter), steps)[0] else return "it applies"
  explain(stop)
}

test "a changed line is traced to where it was written" {
  expect why("import turtle\nspeed = 3\ngo()", " speed = 5\n+x")
    == "This snippet matches no place. It expects `speed = 5` (lesson line 2), but line 2 of the "
      + "program is `speed = 3`. That line comes from starter line 2."

  expect why("", "+points = 0\n```\n```diff\n-score = 0")
    .ends_with("is `points = 0`. That line comes from lesson line 2.")
}

test "a whole line is closer than the start of a longer one" {
  expect why("go(1)\n  go", " go\n+x").contains("line 2 of the program")
}

test "differences that are hard to see are spelled out" {
  expect why("\tgo()", "     go()").contains("starts with 1 tab instead of 4 spaces")
  expect why("go()", "  go()").contains("starts with no spaces instead of 1 space")
  expect why("go() ", " go()").contains("has different white space at its end")
  expect why("go()", " go()\n").ends_with("(lesson line 3) would be past the end of the program.")
  expect why("go()", "\n go()").ends_with("(lesson line 2) would be above the top of the program.")
}

test "code that's like nothing in the program gets no guess" {
  expect why("go()", " print(1)")
    == "The code that starts at `print(1)` (lesson line 2) isn't in the program."
  expect why("", " go()").ends_with("Is the starter file missing?")
}

test "two places are both named" {
  expect why("a\nb\na", " a\n+x").contains("matches at both lines 1 and 3 of the program")
  expect why("a", "+x").starts_with("Nothing shows where the added lines go.")
}

test "a wrong removed line is compared with the one that's there" {
  expect why("a\nb", " a\n-c")
    == "The line to remove isn't there. It expects `c` (lesson line 3), but line 2 of the program "
      + "is `b`. That line comes from starter line 2."
}

test "slips with the marks are pointed out" {
  expect why("a", " a\nb").starts_with("There's no mark on `b` (lesson line 3).")
  expect why("a\nb\nc", " a\n   ...\n c")
    .starts_with("To leave code out, move `...` (lesson line 3)")
  expect why("a\nb", " b\n...\n a").contains("is at line 1 of the program, which isn't below")
}

test "the line that's said to be at two places is at both" {
  expect why("old()\ngo()\nx\ngo()", "-old()\n go()")
    .starts_with("The code that starts at `go()` (lesson line 3) matches at both lines 2 and 4")
}
