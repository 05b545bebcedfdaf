# addup

addup checks that a children's coding lesson adds up. A lesson shows a few lines of code at a time,
so it's easy for its author to change an early step and forget the later ones. addup follows the
marked changes through a Markdown lesson, without running any code, and prints the lesson again for
the pupil. Below each change it puts a *hint*, which says where the change goes. After each step it
puts a *checkpoint*, which is the whole program that the pupil should have by then.

## Checking a lesson

Run these commands in this folder. The first builds addup, and the second checks a lesson.

    stet build -o tmp/addup
    tmp/addup examples/flower.md --starter examples/starter.py

The *starter* is the file that the pupil begins with. Without one, the program begins empty. Here is
the lesson's first step as it's printed. addup wrote the line that begins with **Where**, and
everything from **Checkpoint 1** on.

````markdown
## Draw a square

Teach your turtle what a square is.

```diff python
 pen = turtle.Turtle()
+size = 80
+
+def square():
+    for side in range(4):
+        pen.forward(size)
+        pen.left(90)
+
+square()
```

> **Where:** Add 8 new lines below line 3 (`pen = turtle.Turtle()`).

Run it. Where does the turtle end up?

**Checkpoint 1.** Your whole program should now look like this:

```python
import turtle

pen = turtle.Turtle()
size = 80

def square():
    for side in range(4):
        pen.forward(size)
        pen.left(90)

square()

turtle.done()
```
````

You can also print just the program after one step, ready to be saved and run:

    tmp/addup examples/flower.md --starter examples/starter.py --checkpoint 2

A change that doesn't fit the program so far is a *mismatch*. addup says why it doesn't fit, and
marks the rest of that step's changes, and the later steps, as *unverified*. To see one, change an
early step and forget a later one:

    sed 's/^+size = 80/+size = 60/' examples/flower.md > tmp/changed.md
    tmp/addup tmp/changed.md --starter examples/starter.py

> **Mismatch:** This snippet matches no place. It expects `size = 80` (lesson line 28), but line 4
> of the program is `size = 60`. That line comes from lesson line 11.

addup exits with 0 if all is well, 1 for a mismatch, 2 if it refuses its input or options, and 3 if
its output couldn't be written or saved.

## Writing a lesson

Write each change as a `diff` code block, which is called a *snippet*. A step runs from one heading,
of any level, to the next, and has one or more snippets. Write `diff python` to give the checkpoints
a language.

```diff python
 size = 80
+pen.color("purple")
...
-square()
+flower()
```

| A line that | is |
|-|-|
| begins with a space, or is empty | unchanged |
| begins with `+` | added |
| begins with `-` | removed |
| is just `...`, at the left edge | any number of familiar lines, left out |

The unchanged lines have to match exactly one place, including indentation, and the removed lines
have to be there too. The parts between the `...` lines have to be in order. A part with no
unchanged lines is placed by the lines that it removes.

Other code blocks are illustrations. But if one's label has the word `diff` or `patch`, as in
`diff:main.py` or `python diff`, the lesson is refused: open a snippet with `diff`, or an
illustration with `text`. The label is the text after the opening fence, up to any `=` or `"`.

## Several files

Add `file=NAME` to a snippet's opening line, as in `diff css file=css/style.css`. A snippet with no
name continues the previous snippet's file, and if any has a name, the first must. Each hint then
names its file, and each checkpoint shows every file named so far.

A name's parts, joined by `/`, are ASCII letters, digits, `_`, `-` and `.`, and none is empty or
begins with `.`. A name is refused if it clashes with another in the lesson or the starter: that is,
they differ only in case, or one is the other's folder, ignoring case.

    tmp/addup examples/cats.md --starter examples/cats-starter
    tmp/addup examples/cats.md --starter examples/cats-starter --checkpoint 2 --file css/style.css

With names, the starter is a folder, and `--checkpoint` needs `--file`. The folder may hold pictures
and other files that no snippet names. Whatever begins with `.` is skipped, and anything else that
isn't a plain file or a folder, such as a link, is refused.

## Saving the checkpoints

    tmp/addup examples/flower.md --starter examples/starter.py --save tmp/flower

This prints the lesson as usual, and makes `tmp/flower/1`, `tmp/flower/2` and so on, one for each
verified step. Each has the files named so far, and the starter's other files byte for byte. With no
names, the one file is named after the starter, or else `program.txt`.

The folder has to be new, and outside the starter folder. The one above it has to exist. If writing
fails, the folders that were finished stay, and no numbered folder is left incomplete. `--save`
can't be used with `--checkpoint`.

## A pupil's copy

    tmp/addup examples/countdown.md --pupil

This prints the lesson without the teacher's sections. One begins at a heading whose text begins
with `Teacher:`, in any case and ignoring every `*` and `_`. It runs up to the next heading of the
same or a higher level, or else to the end. A heading underlined with `=` has level 1, and one
underlined with `-` has level 2. Only the headings that can begin a step count. Line numbers in
messages are still the original's.

`--pupil` works with `--starter` and `--save`, but not with `--checkpoint`. A file then counts as
named only from the first pupil's snippet that's for it. The starter's files are still all saved.

A snippet in a teacher's section is still checked, but its step has no checkpoint or folder in the
pupil's copy. If one of the pupil's steps comes after it, and would start from code that it changed,
`--pupil` is refused: the pupil couldn't reach that step's checkpoint. Move the snippet out of the
section, or label it `text` to make it an illustration.

`--pupil` is also refused if it would cut a link's definition, such as `[cat]: cat.png`, whose
`[label]`, in any case, is in the pupil's text outside code blocks, and isn't defined there. Move
the definition out of the teacher's section.

## Limits

These can leak a teacher's notes, with no warning:

- No teacher's section begins at a heading after a bullet or a `>`, an underlined heading in a list,
  an HTML heading such as `<h2>`, or one with a no-break space before `Teacher:`. Put a blank line
  between an HTML tag and an indented heading.
- After a comment or a `#` line that's indented four or more spaces too far, right below a
  paragraph, a later indented heading can be misread. For example, this begins no teacher's section:

  ```markdown
  - a
        <!-- x -->
  lazy
      # Teacher: x
  ```

- A section can end early at a `#` line in a block of HTML, such as a comment in `<div><code>`. So
  it can at `---` right below a table, or below a link's definition that takes several lines.
- `--save` copies all of the starter folder, so keep the lesson and its solutions elsewhere.

These can lose or spoil the pupil's text:

- A teacher's section takes everything up to the heading that ends it, including a list's later
  items, and `<h2>` doesn't end one. So `# Teacher:` above steps headed `##` cuts them all.
- Front matter that begins with `teacher:` is read as a teacher's heading.
- Nothing is printed in place of a teacher's section. So keep a blank line above its heading if the
  next one is underlined, and don't close a `<details>` in it that was opened above it.
- A link's definition is cut with no warning if its target is on the next line.
- A checkpoint goes right above the next heading, even if that's inside a folded `<details>`.

These can skip or misplace a change:

- Marks in a block labelled just `python` aren't followed, and nor are those in `js file=a.js diff`.
  Begin with `diff`.
- `File=b.js` and `file = b.js` name no file, so the snippet continues the previous one's.
- In a block of HTML, `<script>` and the like hide everything up to their closing tag, even in
  backticks. And a divider such as `~~~ * ~~~`, which isn't just `~`, opens a code block.
- A snippet is applied even if it's indented as an example, or hidden by an attribute or a style
  sheet. To show one without applying it, label it `text`. To hide one, put it in an HTML comment.
- A list of steps shares one checkpoint, even if its items begin like `1. ## One`. For a checkpoint
  after each, give each a heading on a line of its own.
- The printed lesson isn't input, so edit and run the original. A lesson that already has printed
  checkpoints is refused, since they may be out of date. An old hint is printed unchecked.

These can make a refusal or a mismatch surprising:

- `--pupil` is refused if a teacher's snippets leave any file changed before a pupil's step, even a
  file that the pupil never opens.
- When a mismatch says that some code "matches at both lines", it means the unchanged lines. A
  removed line between them may be at only one of the two places.

## What's proved, and what's only tested

A rule that's *proved* has been shown by the compiler to hold for every lesson and starter. One
that's *tested* has only been tried on examples, some written by hand and many generated.

The proofs begin once addup has found a lesson's headings and snippets, and end before anything is
printed or saved. It isn't proved that addup never crashes.

### Proved

These rules are about following the snippets:

- A snippet has just the lines between its fences, less the margin of any list or quote that it's
  in.
- Each of those lines is read as its mark and then exactly its code, white space included. None is
  dropped, and each `...` ends a part. Reading fails exactly when a line has no mark.
- A snippet applies exactly when it has one place, its unchanged lines match nowhere else, and the
  lines that it removes are there.
- Applying it makes the marked changes at that place, and leaves every other line and file as it
  was.
- Each file of a checkpoint is whole: it's the starter's file, changed by each of its own snippets
  so far, in order.
- Every line of such a file came in that starter file, or is a `+` line for that file in that step
  or an earlier one.
- A mismatch is at the first snippet that doesn't apply, or that has a line with no mark.
- A step is unverified exactly when an earlier one has a mismatch, and then it has no checkpoint.

These are about what addup adds to a lesson:

- Each snippet in a printed step is given a hint, a mismatch or an unverified mark, its own or its
  step's. After a mismatch, it's given an unverified mark.
- The facts behind a hint are right: the line numbers, the line above each change, the lines to
  delete, and whether a change is at the very end. A pupil who makes those changes in order types
  just the added lines, and gets the next program.
- Putting in the hints, marks and checkpoints doesn't lose, change or reorder your own lines.
- When a part of a snippet matches, but not below the parts before it, addup blames their order
  exactly if every part is in the file, with its removed lines. The part is then at the line that
  addup found. Otherwise, the part or line that it finds to be missing is nowhere in the file.

These are about the pupil's copy:

- The lines that addup chooses to cut are exactly those of the teacher's sections that were found.
- addup notices exactly when a pupil's step would start from code other than the pupil's last
  checkpoint, or the starter if there's none.
- If there's no such step, every line of code in a pupil's checkpoint came in that starter file, or
  is a `+` line for that file in one of the pupil's steps so far.
- A file counts as named from the first of the pupil's steps that has a snippet for it, and no
  sooner.

These are about saving:

- A folder is saved only under the number of a verified step, and with `--pupil` only of a pupil's.
- When addup gathers a checkpoint's files for saving, each one named so far has exactly the
  checkpoint's lines. The starter's others are unchanged, and there are no more.

### Only tested

- **Finding the headings and snippets** is only tested, and so is whether a pupil would see them.
  The tests generate lessons with illustrations and HTML in nested lists and quotes, but none
  compares addup with a Markdown renderer.
- **Telling which headings are the teacher's,** and each heading's level, is only tested. A misread
  heading can leave the teacher's notes in, so read the pupil's copy before you give it out.
- **Refusals** are only tested. That covers unclear labels, rows of `~` in HTML, printed
  checkpoints, bad or clashing names, links' definitions that the pupil would lose, and stopping
  `--pupil` once addup has noticed that a step builds on a teacher's change.
- **The printed lesson** is compared with what a second, slow version of the rules expects, for
  generated lessons of one file, of several files and with teacher's sections. That checks which
  file a snippet is for, that each hint, mark and checkpoint is in its place, that a checkpoint
  shows its step's files, that nothing is cut without `--pupil`, and that the teacher's hints and
  checkpoints are cut with it.
- **The wording of hints** is tried by a simulated pupil, who follows them and checks each number,
  quoted line and indentation.
- **The wording of mismatches** is tried on examples. For generated ones, the tests look up each
  line of the program that the explanation gives.
- **Saving** is tested to give every verified, printed step a folder with its own checkpoint and all
  the files named so far. It's also tried with two runs at once, and with simulated kills, power
  cuts and disk failures. As addup runs, its limits in package.stet deny any write outside
  `--save`'s folder.
- **Reading the files, the options, the exit codes and `--checkpoint`** are tried on examples.

## Working on addup

Start at `run` in src/main.stet, which shows the order of a run. Each module's own tests are beside
it. The tests in src/command/ run the whole command, with a file for each subject, and those in
src/model/ compare it with the slow version of the rules. To check everything, run
`stet prove --thorough` and then `stet test --thorough --scripts`.
