# addup

Checks that a coding lesson adds up. It follows the marked code changes through a Markdown lesson,
without running anything, and prints the lesson with a hint below each snippet and the pupil's whole
program after each step. If a snippet doesn't fit, it says why, and marks the rest of that step's
snippets, and the later steps, as unverified.

Build it with `stet build -o tmp/addup`, and then:

    tmp/addup examples/flower.md --starter examples/starter.py
    tmp/addup examples/flower.md --starter examples/starter.py --checkpoint 2

The second prints only the program after step 2, ready to be saved and run. With no starter file,
the program begins empty. To see a mismatch, change an early step and forget a later one:

    sed 's/^+size = 80/+size = 60/' examples/flower.md > tmp/changed.md
    tmp/addup tmp/changed.md --starter examples/starter.py

> **Mismatch:** This snippet matches no place. It expects `size = 80` (lesson line 28), but line 4
> of the program is `size = 60`. That line comes from lesson line 11.

It exits with 0 if all is well, 1 for a mismatch, 2 for input or options that it can't use, and 3
if its output couldn't be written or saved.

## Writing a lesson

A snippet is a `diff` code block. A step runs from one heading, of any level, to the next, and has
one or more snippets. Write `diff python` to give the checkpoints a language.

```diff python
 size = 80
+pen.color("purple")
...
-square()
+flower()
```

| A line that | is |
|-|-|
| begins with a space, or is empty | unchanged |
| begins with `+` | added |
| begins with `-` | removed |
| is just `...`, at the left edge | any number of familiar lines, left out |

The unchanged lines have to match exactly one place, including indentation, and the removed lines
have to be there too. The parts between the `...` lines have to be in order. A part with no
unchanged lines is placed by the lines that it removes.

Other code blocks are illustrations. But if one's label has the word `diff` or `patch`, as in
`diff:main.py` or `python diff`, the lesson is refused: open a snippet with `diff`, or an
illustration with `text`. The label is the text after the opening fence, up to any `=` or `"`.

## Several files

Add `file=NAME` to a snippet's opening line, as in `diff css file=css/style.css`. A snippet with no
name continues the previous snippet's file, and if any has a name, the first must. Each hint then
names its file, and each checkpoint shows every file named so far.

A name's parts, joined by `/`, are ASCII letters, digits, `_`, `-` and `.`, and none is empty or
begins with `.`. A name is refused if it clashes with another in the lesson or the starter: that is,
they differ only in case, or one is the other's folder, ignoring case.

    tmp/addup lesson.md --starter start
    tmp/addup lesson.md --starter start --checkpoint 2 --file css/style.css

With names, the starter is a folder, and `--checkpoint` needs `--file`. The folder may hold pictures
and other files that no snippet names. Whatever begins with `.` is skipped, and anything else that
isn't a plain file or a folder, such as a link, is refused.

## Saving the checkpoints

    tmp/addup examples/flower.md --starter examples/starter.py --save tmp/flower

This prints the lesson as usual, and makes `tmp/flower/1`, `tmp/flower/2` and so on, one for each
verified step. Each has the files named so far, and the starter's other files byte for byte. With no
names, the one file is named after the starter, or else `program.txt`.

The folder has to be new, and outside the starter folder. The one above it has to exist. If writing
fails, the folders that were finished stay, and no numbered folder is left incomplete. `--save` can't
be used with `--checkpoint`.

## A pupil's copy

    tmp/addup lesson.md --pupil

This prints the lesson without the teacher's sections. One begins at a heading whose text begins with
`Teacher:`, in any case and ignoring every `*` and `_`. It runs up to the next heading of the same or
a higher level, or else to the end. A heading underlined with `=` has level 1, and one underlined
with `-` has level 2. Only the headings that can begin a step count. Line numbers in messages are
still the original's.

`--pupil` works with `--starter` and `--save`, but not with `--checkpoint`. A file then counts as
named only from the first pupil's snippet that's for it. The starter's files are still all saved.

A snippet in a teacher's section is still checked, but its step has no checkpoint or folder in the
pupil's copy. If one of the pupil's steps comes after it, and would start from code that it changed,
`--pupil` is refused: the pupil couldn't reach that step's checkpoint. Move the snippet out of the
section, or label it `text` to make it an illustration.

`--pupil` is also refused if it would cut a link's definition, such as `[cat]: cat.png`, whose
`[label]`, in any case, is in the pupil's text outside code blocks, and isn't defined there. Move the
definition out of the teacher's section.

## Limits

These can leak a teacher's notes, with no warning:

- No teacher's section begins at a heading after a bullet or a `>`, an underlined heading in a list,
  an HTML heading such as `<h2>`, or one with a no-break space before `Teacher:`. Put a blank line
  between an HTML tag and an indented heading.
- A section can end early at a `#` line in a block of HTML, such as a comment in `<div><code>`. So
  it can at `---` right below a table, or below a link's definition that takes several lines.
- `--save` copies all of the starter folder, so keep the lesson and its solutions elsewhere.

These can lose or spoil the pupil's text:

- A teacher's section takes everything up to the heading that ends it, including a list's later
  items, and `<h2>` doesn't end one. So `# Teacher:` above steps headed `##` cuts them all.
- Front matter that begins with `teacher:` is read as a teacher's heading.
- Nothing is printed in place of a teacher's section. So keep a blank line above its heading if the
  next one is underlined, and don't close a `<details>` in it that was opened above it.
- A link's definition is cut with no warning if its target is on the next line.
- A checkpoint goes right above the next heading, even if that's inside a folded `<details>`.

These can skip or misplace a change:

- Marks in a block labelled just `python` aren't followed, and nor are those in `js file=a.js diff`.
  Begin with `diff`.
- `File=b.js` and `file = b.js` name no file, so the snippet continues the previous one's.
- In a block of HTML, `<script>` and the like hide everything up to their closing tag, even in
  backticks. And a divider such as `~~~ * ~~~`, which isn't just `~`, opens a code block.
- A snippet is applied even if it's indented as an example, or hidden by an attribute or a style
  sheet. To show one without applying it, label it `text`. To hide one, put it in an HTML comment.
- A list of steps shares one checkpoint, even if its items begin like `1. ## One`. For a checkpoint
  after each, give each a heading on a line of its own.
- The printed lesson isn't input, so edit and run the original. A lesson that already has printed
  checkpoints is refused, since they may be out of date. An old hint is printed unchecked.

## What's proved, and what's tested

These rules are proved for every lesson and starter. They take the lesson's headings and snippets as
the command found them, and finding those is only tested. It isn't proved that the command never
crashes.

Following the snippets:

- A snippet has just the lesson's lines between its fences, less a list's or a quote's margin.
- Each of those lines is read as its mark and then exactly its code, white space included. None is
  dropped, and each `...` ends a part. Reading fails exactly when a line has no mark.
- A snippet applies exactly when it has one place, its unchanged lines match nowhere else, and the
  lines that it removes are there.
- Applying it makes the marked changes at that place, and leaves every other line and file as it was.
- Each file of a checkpoint is whole: it's the starter's, after each of its own snippets so far, in
  order.
- Every line of a checkpoint's file came in that starter file, or is a `+` line for that file in
  that step or an earlier one.
- A mismatch is at the first snippet that doesn't apply, or has a line with no mark.
- A step is unverified exactly when an earlier one has a mismatch, and then has no checkpoint.

Hints and marks:

- Each snippet in a printed step is given a hint, a mismatch or an unverified mark, its own or its
  step's. After a mismatch, it's given an unverified mark.
- A hint is worded from a list of edits. Making them in order gives the next program, and the pupil
  types just the added lines. Each edit is right about its line number, the line above it, the lines
  that it deletes and whether it's at the end.
- Adding the hints, marks and checkpoints loses none of the lines picked for printing, and keeps
  them in order and as written.

The pupil's copy:

- The lines picked to be left out are exactly those of the teacher's sections.
- The check for `--pupil` fails exactly when a pupil's step would start from code other than the
  pupil's last checkpoint, or the starter if there's none.
- If that check passes, every line of code in a pupil's checkpoint came in that starter file, or is a
  `+` line for that file in one of the pupil's steps so far.
- The list of files for the pupil's checkpoints and folders counts each one from the first of the
  pupil's steps that has a snippet for it, and has no others.

Explaining a mismatch, where a part has a place, but not below the parts before it:

- The order is found to be at fault exactly when every part is in the file, with its removed lines,
  and that part is then at the line found for it. A part or a line that's found to be missing is
  nowhere in the file.

Saving:

- A folder is saved only under the number of a verified step that isn't left out.
- Given a checkpoint and the list of files named so far, the files gathered for saving are those,
  each with exactly the checkpoint's lines, and the starter's others, unchanged.

The proofs stop short of what's read, printed and written. These are only tested:

- **Finding the steps and snippets in the Markdown,** with their fences and margins, and so whether
  the pupil sees a snippet. Lessons are generated from known headings, snippets, illustrations and
  HTML, in nested lists and quotes. Some are compared with a slow model that tries every place. No
  test compares them with a Markdown renderer.
- **Refusing an unclear label, a row of `~` in HTML or a printed checkpoint.** Labels and rows are
  generated, and each lesson that's printed for the model, with its headings in lists or not, is read
  a second time.
- **Links' definitions:** recognizing them, and refusing `--pupil` if the pupil needs one that's cut.
  Lessons are generated from known definitions, near misses and uses of labels.
- **Names.** Which file a snippet is for, and which names are refused, by examples. Clashes are
  compared with the rule as written, on every short list of some awkward names.
- **The words of a hint.** A simulated pupil follows them on the model's lessons, and checks each
  number, quoted line, indentation and "at the very end".
- **Printing:** that every line is picked without `--pupil`, that each hint, mark and checkpoint is in
  its place, and that a printed checkpoint shows its step's files. The same model checks whole
  lessons, of one file and of several.
- **The pupil's copy:** each heading's level, whether it's the teacher's, leaving out a teacher's
  hints and checkpoints, and refusing the lesson when the check fails. The model checks the whole
  copy of generated lessons, and the simulated pupil follows just that copy's hints. Other generated
  lessons check which files its checkpoints show and save. A misread heading can leave the teacher's
  notes in, so read the copy before you give it out.
- **Saving:** that every verified step that's printed gets a folder, that it holds that step's
  checkpoint and all the files named so far, and writing it to the disk. These are tried by examples,
  with two runs at once, and with simulated kills, power cuts and disk failures. The model checks
  which files are gathered. As the program runs, its limits in package.stet deny any write outside
  `--save`'s folder.
- **The words of a mismatch's explanation,** by examples. For generated mismatches, each line of the
  program that they give is looked up.
- **What `--checkpoint` prints,** reading the files, the options and exit codes, by examples.

Indexes and arithmetic are checked at run time where they aren't proved.
