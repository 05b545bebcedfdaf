import ./flaws { Unreadable }

// Lists each step's title, and the lines of each of its snippets.
fn outline(text: Str) -> Text {
  var steps = List<Text>()
  for step in parse(text).steps {
    shown = step.snippets.map(snippet => snippet.lines.map(line => line.text).join(","))
    steps.push("{step.heading?.title else "untitled"}: {shown.join(" | ")}")
  }

  steps.join("; ")
}

// Steps and headings

test "a step is a section that has snippets" {
  text = "```diff\n+a\n```\n# Intro\n## One\n```diff\n+b\n c\n```\nand\n~~~diff\n-d\n~~~\n# End"
  expect outline(text) == "untitled: +a; One: +b, c | -d"
  expect outline(text.replace("\n", "\r\n")) == outline(text)
  expect parse(text).steps.map(step => (step.start(), step.end)) == [(0, 3), (4, 13)]
  expect parse(text).steps[1].snippets.map(snippet => (snippet.start, snippet.end))
    == [(5, 9), (10, 13)]
}

test "what only looks like a heading or a fence is prose" {
  prose = each("#tag", "####### seven", "    # code", "```diff``` is a fence", "``diff", "1.", "é")
  expect outline("# One\n{prose}\n```diff\n+a\n```") == "One: +a"
}

test "a heading right below a tag begins a step, unless it opens a comment" {
  expect outline("</details>\n# Two\n```diff\n+a\n```") == "Two: +a"
  expect outline("</details>\n# Old <!--\n```diff\n+a\n```\n-->") == ""
}

test "a heading after a bullet or a quote's mark begins no step" {
  heading = each("2. ## Two", "- ## Two", "> ## Two", "- Two\n  ---")
  expect outline("# One\n```diff\n+a\n```\n{heading}\n\n```diff\n+b\n```") == "One: +a | +b"
}

test "a list that CommonMark takes for a paragraph keeps its snippets, and is no heading" {
  expect outline("# One\nText\n2. ```diff\n   +a\n   ```") == "One: +a"
  expect outline("# One\nText\n{each("2. a", "    - a")}\n---\n```diff\n+a\n```") == "One: +a"
}

// Which blocks are snippets

test "other code blocks are skipped, with any headings and snippets in them" {
  expect outline("# One\n```python\n# a comment\n```\n```diff\n+a\n```") == "One: +a"
  expect outline("````markdown\n```diff\n+a\n```\n````") == ""
  expect outline("```different\n+a\n```") == ""
}

test "a snippet counts in an indented tip, or right below a tag" {
  expect outline("!!! tip\n    Add:\n    ```diff\n    +a\n    ```") == "untitled: +a"
  expect outline("<details>\n1. Add:\n    ```diff\n    +a\n    ```\n</details>") == "untitled: +a"
}

test "a snippet counts if it's indented as an example, or hidden by an attribute or a style" {
  expect outline("Write:\n\n    ```diff\n    +a\n    ```") == "untitled: +a"

  opening = each("<div hidden>", "<style>div \{ display: none }</style>\n<div>", "<template>")
  expect outline("{opening}\n\n```diff\n+a\n```") == "untitled: +a"
}

test "an unclear label is refused wherever a snippet would count" {
  text = each("Write:\n\n    ```patch\n    +a\n    ```", "<div hidden>\n<br>\n```patch\n+a\n```")
  expect parse(text) fails Unreadable { flaw: :unclear_label, line_number: 3 }
}

test "marks aren't followed in a block that's labelled with just a language" {
  expect outline("```python\n a\n+b\n```") == ""
}

test "a name on a block that isn't a snippet is ignored" {
  block = each("```js file=../a\n```", "```file=a diff\n```", "<!--\n```diff file=a\n```\n-->")
  expect outline("```diff\n+a\n```\n{block}") == "untitled: +a"
}

// Margins

test "a snippet in a list or a quote loses just its margin" {
  expect outline("1. Add:\n   ```diff\n    a\n\n   +  b\n   ```") == "untitled:  a,,+  b"
  expect outline("- ```diff\n  -a\n  ```") == "untitled: -a"
  expect outline("> ```diff\n>  a\n>\n> +b\n> ```") == "untitled:  a,,+b"
}

test "a tab may follow a list's bullet" {
  expect outline("-\t```diff\n\t+a\n\t```\n1.\t```diff\n\t+b\n\t```") == "untitled: +a | +b"
}

test "a quoted snippet keeps the margin of its opening fence" {
  expect outline(">```diff\n> +a\n> ```") == "untitled:  +a"
  expect parse("> ```diff\n>+a\n> ```") fails Unreadable { flaw: :outside_margin, line_number: 2 }
}

// Where a code block ends

test "only a whole fence of the same kind closes a block" {
  expect outline("````diff\n ```\n+````\n ~~~~\n ````~\n`````  ")
    == "untitled:  ```,+````, ~~~~, ````~"
}

test "Markdown that could hide a snippet is refused" {
  expect parse("a\n```diff\n+a") fails Unreadable { flaw: :open_block, line_number: 2 }
  expect parse("```text\na\n```diff\n+a\n```") fails Unreadable {
    flaw: :open_block,
    line_number: 1,
  }

  expect parse("<!--\n```diff\n+a\n```") fails Unreadable { flaw: :open_comment, line_number: 1 }

  expect parse("<pre>\n```diff\n+a\n```") fails Unreadable { flaw: :open_element, line_number: 1 }

  expect parse("  ```diff\n+a\n  ```") fails Unreadable { flaw: :outside_margin, line_number: 2 }
}

test "an illustration ends where Markdown ends it, and hides no later snippet" {
  illustration = each(
    "> ```\n> out",
    "> ```\n> out\n>```",
    "1.  See:\n\n      ```\n      out\n    ```",
    "1. See:\n\t```\n\tout\n    ```",
    "The waves:\n\n    ~~~~~~",
  )
  text =
    "{illustration}\n\n1.  Add:\n    ```diff\n    +a\n    ```\n\n```\nout\n```\n\n{illustration}"
  expect outline(text) == "untitled: +a"
}

test "a forgotten closing fence doesn't hide a snippet in a list or a quote" {
  snippet = each("> ```diff\n> +a\n> ```", "1.  Add:\n    ```diff\n    +a\n    ```")
  expect parse("```text\nout\n\n{snippet}\n\n```text\nout\n```") fails Unreadable {
    flaw: :open_block,
    line_number: 1,
  }
}

test "a forgotten closing fence doesn't hide a block that's labelled as a change" {
  fence = "{each("", "> ", "- ", "    ")}{each("```", "````")}"
  expect parse(
    "```text\nout\n\n{fence}{each("patch", "diff:a.py", "js DIFF")}\n+a\n```"
  ) fails Unreadable { flaw: :open_block, line_number: 1 }
  expect outline("```text\nout\n\n{fence}{each("dispatch", "js title=patch")}\n+a\n```") == ""
}

test "a snippet's unchanged line may be a fence that's labelled as a patch" {
  expect outline("```diff\n ```patch\n+a\n```") == "untitled:  ```patch,+a"
}

// Comments and other HTML

test "a snippet in a comment isn't shown to the pupil" {
  expect outline("<!-- old\n# Old\n```diff\n+a\n```\n-->\n```diff\n+b\n```") == "untitled: +b"
  expect outline("<!-- short -->\n```diff\n+<!--\n```") == "untitled: +<!--"
}

test "a comment may begin on the line where another ends" {
  opening = each("<!-- x --> <!-- old", "<!--\nx --><!--", "<!--> <!--", "<!--\n--> <!--\n--> <!--")
  expect outline("{opening}\n# Old\n```diff\n+a\n```\n-->\n```diff\n+b\n```") == "untitled: +b"
  expect parse("{opening}\n```diff\n+a\n```") fails Unreadable { flaw: :open_comment, .. }
}

test "a snippet after comments that are all closed is shown" {
  comments = each("<!-- x --> <!-- y -->", "<!-- x <!-- y -->", "<!-->", "<!-- x --> -->")
  expect outline("{comments}\n```diff\n+a\n```\n-->") == "untitled: +a"
}

test "a comment may begin anywhere in a block of HTML" {
  opening = each("<details> <!-- old", "</DIV><!--", "<p class=\"tip\">\nHi <!--", "<hr/><!--")
  expect outline("{opening}\n```diff\n+a\n```\n-->\n\n```diff\n+b\n```") == "untitled: +b"
}

test "a comment's mark in a sentence hides nothing" {
  prose = each("Type `<!--` first.", "<kbd>Tab</kbd> types `<!--`.", "<div>\n\nType <!-- first.")
  expect outline("{prose}\n```diff\n+a\n```\nEnd it with `-->`.") == "untitled: +a"
}

test "the comment that's never closed is the one reported" {
  expect parse("<!--\nx\n--> <!--\n<!--") fails Unreadable { flaw: :open_comment, line_number: 3 }
}

test "a comment's mark in indented code hides nothing below that code" {
  code = each("Type:\n\n    <!--", "Type:\n\n\t<!--", "1. Type:\n\n       <div> <!--")
  expect outline("{code}\n\n```diff\n+a\n```\nEnd it with:\n\n    -->") == "untitled: +a"
}

test "a block of HTML ends with its list item" {
  expect outline("- <p>Hi</p>\n- Type `<!--`.\n```diff\n+a\n```\nType `-->`.") == "untitled: +a"
}

test "any tag on a line of its own begins a block of HTML" {
  expect outline("<img src=\"a.png\">\n<br><!-- old\n```diff\n+a\n```\n-->") == ""
}

test "a line of code in a <pre> isn't a heading" {
  text = "# One\n```diff\n+a\n```\n<pre>\n# says hello\nhi()\n</pre>\n\n```diff\n+b\n```"
  expect outline(text) == "One: +a | +b"
}

test "a snippet in a script isn't shown to the pupil" {
  expect outline("<script type=\"text/template\">\n\n```diff\n+a\n```\n</script>") == ""
}
