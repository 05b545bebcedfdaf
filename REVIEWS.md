# Reviews

Each review describes the commit that it names, and some of its findings have been fixed since.
README.md gives today's limits.

## 2027-01-08, of commit 888c557

I found two bugs, both in finding headings. Each can put the teacher's notes in the pupil's copy,
with exit code 0 and no warning. In the inputs below, `\n` is a line break, and `SNIPPET` stands for
the three lines `` ```diff ``, `+a` and `` ``` ``.

### What I tried

- The pupil's copy of 4,000 random lessons, against the headings that a Markdown renderer (rustdoc)
  finds. That showed both bugs.
- 4,000 random snippets, three quarters of them built from a known answer, in lists and quotes, with
  code that looks like Markdown or like marks. None gave a wrong program or a panic.
- Saving through links, inside the starter, to an existing folder and twice at once, and starter
  files with odd names. Also a full disk for the output, CRLF, and the printed lesson as input. All
  did as README.md and NOTES.md say.
- A 100,000-line starter with 100 steps, and saving 2,000 files for each of 30 steps. Each took
  under 3 seconds.

### Bugs

**1. A `#` heading in a list's item is missed if it's indented by four spaces or a tab.**

    # Cats\nSNIPPET\n1. Run it.\n\n    ## Teacher: answer\n\n    It prints 42.\n

With `--pupil`, the last three lines should be left out, as they are when indented by three spaces.
The heading is on a line of its own, CommonMark shows it as one, and it's none of the exceptions in
NOTES.md. The program printed the heading and the answer.

Steps are merged in the same way, without `--pupil`. From item 10 on, a list needs four spaces:

    9. First\n\n   ## Nine\n   ```diff\n   +a\n   ```\n10. Next\n\n    ## Ten\n    ```diff\n     a\n    +b\n    ```\n

README.md promises a checkpoint for each item that has "a heading on a line of its own", so
`--checkpoint 1` should print `a`. It printed `a` and `b`, and `--checkpoint 2` was refused.

**2. A link's definition is taken for the text of an underlined heading.**

    # Cats\nSNIPPET\n## Teacher: answers\n\n[docs]: https://example.org\n---\nIt prints 42.\n

With `--pupil`, everything from `## Teacher:` on should be left out. NOTES.md says that lessons are
read as CommonMark, where this `---` is a rule and ends no section. The program printed the last
three lines. The same two lines between a step's snippets split it into two checkpoints. And a real
heading right below a definition is missed, so this teacher's section was printed whole:

    # Cats\nSNIPPET\n[docs]: https://example.org\nTeacher: answers\n---\nIt prints 42.\n

The ticket counts only "the headings that can begin a step today", and keeps today's answers. Mending
either bug would renumber some lessons' checkpoints, so the owner may prefer a warning or a refusal.

### For the owner to decide

These follow the rules as written, but could hurt. I saw each one, and each exits with 0.

The teacher's notes reach the pupil:

- `## **Teacher:** aims`, `> ### Teacher: aims`, `<h2>Teacher: aims</h2>` and an underlined heading
  in a list begin no teacher's section, so the notes are printed.
- `---` right below a table ends a teacher's section of level 2 or deeper, and the table is printed
  too. That's so in CommonMark, but a publisher that has tables shows a rule there, and no heading.
- If the lesson is kept in the starter folder, `--pupil --save` copies the original, with its notes,
  into every saved folder.
- A file that only a teacher's snippet names is in the pupil's later checkpoints. If the snippet
  shows one unchanged line of the starter's `solution.py`, they print all of that file. If snippets
  fill a new file and empty it again, it's listed and saved, though no hint told the pupil to make it.

The pupil's copy loses or spoils other text:

- Front matter whose first line is `teacher: Ms Lee` is read as an underlined teacher's heading. The
  copy loses everything up to the next heading of level 1 or 2, apart from the first `---`.
- Definitions such as `[cat]: cat.png` at the end of a lesson go with a last teacher's section, so
  the pupil's pictures and links break.
- A teacher's section that begins in a list's item takes the later items with it. Nor does
  `<h2>Challenge</h2>` end one.
- If the teacher's heading is inside a `<details>`, its `</details>` is cut. The checkpoint and the
  rest of the lesson are then inside the folded box.
- With no blank line above a teacher's heading, the text above it joins an underlined heading below.

A checkpoint isn't what the author meant:

- A block opened as `js file=a.js diff` or `file=a.js diff` is skipped in silence, since its label
  ends at the `=`. So are marks in a block labelled just `js`.
- `diff File=b.js` names no file, so its changes go to the previous snippet's file if they fit there.
- `` <summary>Add a `<script>` tag</summary> `` hides everything up to the next `</script>`. If that's
  in the next snippet, and an illustration follows, the snippet is skipped in silence.
- A snippet in `<div hidden>`, or indented as an example, is applied.
- An old hint that was pasted into the lesson is printed, unchecked, right below the new one.

A saved folder may not run:

- A starter's script loses its permission to run, a file's CRLF line ends become LF once a snippet
  names it, and files such as `.env` are left out.

## 2027-01-08, a second look, of commit 567356e

The code is the same as above, so those findings stand. I found four more bugs. The first two give a
wrong answer with exit code 0, but need unusual HTML. The third is the likeliest to be met. `\n` and
`SNIPPET` are as above.

### What I tried

- 5,000 random lessons with HTML, lists and quotes, against rustdoc's Markdown renderer: is each
  snippet that it shows applied, and does it still show the snippets, hints and checkpoints in the
  printed lesson? One skipped a snippet, which led to bug 1. I tried 2 and 4 by hand.
- About 4,000 working lessons in which an early line was then deleted, changed, indented or added,
  to see whether the mismatch's explanation is true. That showed bug 3. Every "It expects" message
  had the right line numbers, and nothing panicked.
- Odd spellings of the options and of `--save`'s folder, pipes as input, a closed output, starters
  in other encodings or with odd line ends, Windows' reserved names, and saving with a low limit on
  file size or open files. Nothing was wrong.
- A 50 MB lesson with an inline picture, a snippet of 50,000 parts, and a near miss in a
  10,000-row tile map. Each took under a second.

### Bugs

**1. A row of `~` in a block of HTML hides everything up to the next such row.** `DIVIDER` stands
for `<p align="center">\n~~~~~~~~\n</p>`.

    SNIPPET\n\nDIVIDER\n\n```diff\n a\n+b\n```\n\nDIVIDER\n

`--checkpoint 1` should print `a` and `b`. In CommonMark the rows are text, and the pupil sees both
snippets. NOTES.md makes an exception below a tag only for a snippet or a `#` heading. The program
printed just `a`. In the printed lesson the second snippet has no hint or mark, against rules 3, 7
and 8. With `## Teacher: answer\n\nIt prints 42.` in that snippet's place, `--pupil` printed the
answer. With only one divider, the lesson is refused for a code block that's "never closed".

**2. A `#` line in the middle of a block of HTML ends a teacher's section.**

    SNIPPET\n## Teacher: answer\n\n<div><code>\nlives = 3\n# lose a life\nlives -= 1\n</code></div>\n\nIt prints 2.\n

With `--pupil`, everything from `## Teacher:` on should be left out. The comment is no heading in
CommonMark, and it isn't "right below an HTML tag", which is the exception in NOTES.md. The program
printed everything from `# lose a life` on. As with the first review's bugs, mending this would
renumber some lessons' checkpoints.

**3. A mismatch is explained falsely when a snippet with `...` removes a line that's already gone.**
That happens when an author deletes the line from an early step, and forgets the later one. With the
starter `start()\ndraw()\n`, both of these should say that `wait()` isn't there to remove:

    ```diff\n start()\n...\n-wait()\n draw()\n```\n
    ```diff\n start()\n-wait()\n...\n draw()\n```\n

Each is rightly a mismatch, but the program said, in turn:

> The code that starts at `wait()` (lesson line 4) is at line 1 of the program, which isn't below
> the code before the `...`.

> The code that starts at `draw()` (lesson line 5) is at line 2 of the program, which isn't below
> the code before the `...`.

Line 1 is `start()`, and `wait()` is nowhere in the program. And `draw()` is below `start()`. So the
author is sent to reorder parts that are in the right order.

**4. A checkpoint in a list can turn the next step's text into code.**

    SNIPPET\n\n1. Next\n\n   ## Two\n\n    Add this.\n\n    ```diff\n     a\n    +b\n    ```\n

The item has a heading on a line of its own, as README.md advises. Rendered, the original shows a
sentence and a snippet, and so should the printed lesson. But checkpoint 1 is printed at the left
edge, between `1. Next` and `## Two`, and ends the list. The sentence, the snippet with its fences,
and the hint with its `> **Where:**` are then shown as one block of code.

### For the owner to decide

These break no rule, but could hurt. I saw each one.

- `# Teacher: overview` above steps headed `##` takes the whole lesson with it. `--pupil --save`
  then printed nothing, made an empty folder and exited with 0.
- If a step is folded, as in `<details>\n<summary>Challenge</summary>\n\n## Next`, the previous
  step's checkpoint is printed inside the folded box. A pupil who skips the challenge won't see it.
- A no-break space looks like a space, but isn't one. Before `Teacher:`, it keeps the section in the
  pupil's copy. In code, it gives "It expects `x = 1` …, but line 1 of the program is `x = 1`".
- If an early step's Python placeholder `...` becomes `pass`, a later snippet of `-    ...` and its
  new lines is told to "move `...` to the left edge". Doing so gives another mismatch.
- The closest place in an explanation is a guess, and may blame a line that's right. With bug 3's
  starter, ` start()\n-wait()\n draw()` is told that `start()` "would be above the top".
- `diff file = b.js` names no file, like `File=b.js` above, and can give the checkpoint the language
  `file`.
- A starter from a pipe is saved under the pipe's name, such as `63` or `stdin`.
