# addup

Checks that a coding lesson adds up. It follows the marked code changes through a Markdown lesson,
without running anything, and prints the lesson with a hint below each snippet and the pupil's whole
program after each step. If a snippet doesn't fit, it says why, and marks the rest of that step's
snippets, and the later steps, as unverified.

Build it with `stet build -o tmp/addup`, and then:

    tmp/addup examples/flower.md --starter examples/starter.py
    tmp/addup examples/flower.md --starter examples/starter.py --checkpoint 2

The second prints only the program after step 2, ready to be saved and run. With no starter file,
the program begins empty. To see a mismatch, change an early step and forget a later one:

    sed 's/^+size = 80/+size = 60/' examples/flower.md > tmp/changed.md
    tmp/addup tmp/changed.md --starter examples/starter.py

> **Mismatch:** This snippet matches no place. It expects `size = 80` (lesson line 28), but line 4
> of the program is `size = 60`. That line comes from lesson line 11.

It exits with 0 if all is well, 1 for a mismatch, 2 for input or options that it can't use, and 3
if its output couldn't be written.

## Writing a lesson

A snippet is a `diff` code block. A step runs from one heading, of any level, to the next, and has
one or more snippets. Write `diff python` to give the checkpoints a language.

```diff python
 size = 80
+pen.color("purple")
...
-square()
+flower()
```

| A line that | is |
|-|-|
| begins with a space, or is empty | unchanged |
| begins with `+` | added |
| begins with `-` | removed |
| is just `...`, at the left edge | any number of familiar lines, left out |

The unchanged lines have to match exactly one place, including indentation, and the removed lines
have to be there too. The parts between the `...` lines have to be in order. A part with no
unchanged lines is placed by the lines that it removes.

Other code blocks are illustrations. But if one's label has the word `diff` or `patch`, as in
`diff:main.py` or `python diff`, the lesson is refused: open a snippet with `diff`, or an
illustration with `text`. The label is the text after the opening fence, up to any `=` or `"`.

## Limits

- A snippet is applied even if it's indented as an example, or hidden by an attribute or a style
  sheet. To show one without applying it, label it `text`. To hide one, put it in an HTML comment.
- Marks in a block labelled just `python` aren't followed, and there's no warning. Write
  `diff python`.
- A list of steps shares one checkpoint, even if its items begin like `1. ## One`. For a checkpoint
  after each, give each a heading on a line of its own.
- The printed lesson isn't input, so edit and run the original. A lesson that already has printed
  checkpoints is refused, since they may be out of date.

## What's proved, and what's tested

Proved, for every program and lesson, of each call that returns:

- A snippet that's found has just the lesson's lines between its fences, less a list's or a quote's
  margin.
- Each of its lines is read as its mark and then exactly its code, white space included. None is
  dropped, and each `...` ends a part. Reading fails exactly when a line has no mark.
- A snippet applies exactly when it has one place, its unchanged lines match nowhere else, and the
  lines that it removes are there. It's refused for having no place or several only when that's so.
- Applying it makes the marked changes at that place, and leaves every other line as it was.
- A checkpoint is the whole program: the starter after every snippet so far, in order. A mismatch is
  at the first snippet that has a line with no mark, or doesn't fit the program built by then.
- Every line in a checkpoint came in the starter file, or is a `+` line of that step or an earlier
  one.
- A step is unverified exactly when an earlier one has a mismatch, and then has no checkpoint.
- A note is made for every snippet that's found: a hint, a mismatch or an unverified mark, its own
  or its step's. Each snippet after a mismatch gets such a mark. Putting the notes between the
  lesson's lines, and indenting them, is only tested.
- Each snippet that applies has a list of edits, from which its hint is worded. Making them in order
  gives the next program, and takes typing just the added lines. Each edit's line number, the line
  above it, the lines that it deletes and whether it's at the end are true of the pupil's program.

The proofs stop short of the text that's read and printed. These are only tested:

- **Finding the steps and snippets in the Markdown,** with their fences and margins, and so whether
  the pupil sees a snippet. Lessons are generated from known headings, snippets, illustrations and
  HTML, in nested lists and quotes. Some are compared with a slow model that tries every place. No
  test compares them with a Markdown renderer.
- **Refusing an unclear label or a printed checkpoint.** Labels are generated from known words, and
  each lesson that's printed for the model is read a second time.
- **The words of a hint.** A simulated pupil follows them on the model's lessons, and checks each
  number, quoted line, indentation and "at the very end".
- **Printing** the whole lesson, with its checkpoints and its marks, which the same model checks.
- **Explanations of a mismatch,** reading the files, `--checkpoint` and exit codes, by examples.

Indexes and arithmetic are checked at run time where they aren't proved.
