# addup

Checks that a coding lesson adds up. It follows the marked code changes through a Markdown lesson,
without running anything, and prints the lesson with a hint below each snippet and the pupil's whole
program after each step. If a snippet doesn't fit, it says why, and marks the later steps as
unverified.

Build it with `stet build -o tmp/addup`, and then:

    tmp/addup examples/flower.md --starter examples/starter.py
    tmp/addup examples/flower.md --starter examples/starter.py --checkpoint 2

The second prints only the program after step 2, ready to be saved and run. With no starter file,
the program begins empty. To see a mismatch, change an early step and forget a later one:

    sed 's/^+size = 80/+size = 60/' examples/flower.md > tmp/changed.md
    tmp/addup tmp/changed.md --starter examples/starter.py

> **Mismatch:** This snippet matches no place. It expects `size = 80` (lesson line 28), but line 4
> of the program is `size = 60`. That line comes from lesson line 11.

It exits with 0 if all is well, 1 for a mismatch, 2 for input or options that it can't use, and 3
if its output couldn't be written.

## Writing a lesson

A snippet is a `diff` code block. A step runs from one `#` heading, of any level, to the next, and
has one or more snippets. Write `diff python` to give the checkpoints a language.

```diff python
 size = 80
+pen.color("purple")
...
-square()
+flower()
```

| A line that | is |
|-|-|
| begins with a space, or is empty | unchanged |
| begins with `+` | added |
| begins with `-` | removed |
| is just `...`, at the left edge | any number of familiar lines, left out |

The unchanged lines have to match exactly one place, including indentation, and the removed lines
have to be there too. The parts between the `...` lines have to be in order. A part with no
unchanged lines is placed by the lines that it removes.

## What's proved, and what's tested

Proved, for every program and snippet:

- A snippet applies only if it has exactly one place, and it's refused for having none or several
  only when that's so.
- Applying it adds and removes just the lines that it marks, and keeps all the others in order.
- Every line in a checkpoint came in the starter file, or is a `+` line of that step or an earlier
  one.
- A step is unverified, and has no checkpoint, exactly when an earlier one has a mismatch.

Only tested: reading the files, finding the steps and snippets in the Markdown, reading each line's
mark, making the changes at the very place that was found, carrying the program through every
snippet, the hints and explanations, and printing. Generated lessons are compared with a slow model
that tries every place, and a simulated pupil follows their hints. Indexes and arithmetic are
checked at run time where they aren't proved.
