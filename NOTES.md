# Notes

## Open questions about the spec

None.

## Rules that must always hold

1. A snippet applies only if its unchanged lines match exactly one place, including indentation.
2. Every line in a checkpoint was shown to the pupil by then, or came in the starter file.
3. A checkpoint is the whole program: no line goes missing unless a snippet removed it.
4. Every step after a mismatch is marked as unverified, and has no checkpoint.
5. A pupil who follows the hints ends up with the checkpoint.
6. All of my lesson is printed, in order and as I wrote it. The pupil's copy has all of it but the
   teacher's sections.
7. A block that the pupil sees, labelled `diff` or `patch`, is never skipped in silence.
8. Every snippet in a printed lesson has a hint, a mismatch or an unverified mark, its own or its
   step's.
9. A snippet changes no file but its own, and the rules above hold for every file.
10. A saved folder is a whole, verified checkpoint, and agrees with the printed one.
11. Saving never overwrites anything, or writes a file outside DIR.
12. A refusal prints nothing but its reason, and writes nothing.
13. Without `--pupil`, a teacher's section is like any other.
14. Printed checkpoints are refused as input, wherever the command put them.
15. A pupil's checkpoint shows only files that the pupil's snippets so far are for.
16. When a mismatch's explanation says that some code is at a line of the program, it's there.

## Other rules

These are the ones that neither SPEC.md nor README.md gives.

### Reading a lesson

- **Text.** Files are UTF-8. A byte-order mark is dropped, and lines are printed with plain line
  feeds. Lessons are read as CommonMark, except as said here or in README.md.
- **Headings.** One after a bullet or a `>` begins no step, and nor does an underlined one in a
  list. A `#` heading on its own line counts in a list's item whenever CommonMark shows it, and in a
  block of HTML if it's indented by at most three spaces. An underlined heading's text begins below
  any one-line definitions of links, and it doesn't count if a line looks like a list's item. White
  space after a leading `*` or `_` is ignored, so `## * Teacher:` is a teacher's.
- **Labels.** A snippet opens with `diff`, in any case, alone or before white space or a `-`. An
  unclear label is refused wherever a snippet would count. Its words are whole runs of letters, of
  any alphabet and in any case, so `PATCH2` is refused, and `dispatch` and `différence` aren't.
- **Code blocks.** A snippet counts in a block of HTML too. Each of its lines needs the margin of
  its opening fence, with any space after `>`. A closing fence has to be in the same list item or
  quote. An illustration that has none ends with its item, quote or indented code, but counts as
  never closed if it first runs into a fence like its own that opens a snippet or has an unclear
  label.
- **Hidden text.** Snippets, labels, headings and printed checkpoints don't count inside a fenced
  code block, a comment, `<pre>`, `<script>`, `<style>` or `<textarea>`. Those last five have to
  begin a line, be on the line where another ends, or be in a block of HTML. One that begins in
  indented code hides nothing below that code.
- **Names.** White space separates an opening line's words, even in quotes, and the language may
  come before or after `file=NAME`. Only whole names clash, so `CSS/a.css` and `css/b.css` don't.
- **A starter folder** may itself be a link, and its empty folders are ignored. Its files may have
  any names, even ones that clash with each other. Each that a snippet names has to be text, even
  after a mismatch.

### Following the snippets

- **Matching.** White space at the end of a line has to match too, and a tab never matches spaces.
  `…` leaves code out as `...` does, but after a mark either is ordinary code.
- **One place.** Removed lines break no tie. One between two unchanged lines only says how far apart
  they are. Added lines with nothing beside them are a mismatch, even after a `...`, unless they
  have only one place, as in an empty program.
- **Explanations.** If a part is out of order but some part isn't in the file, the first missing one
  is explained, by its first removed line that's nowhere in the file, if it has one. Indentation
  counts here too.

### Printing

- **Numbers.** Checkpoints are numbered from 1, counting only the sections that have snippets.
  Snippets before the first heading make a step too. A hint's line numbers are those that the pupil
  sees after making the changes above it.
- **A mismatch's step** has no checkpoint. Its earlier snippets keep their hints, and each later one
  has an unverified mark where its hint would be. A later step has just one mark, below its heading.
  Standard error gives the line where the snippet begins, and counts only the later steps.
- **In a list's item,** the checkpoint above a heading and any mark below it have the heading's
  indentation, even if `--pupil` cuts the heading. Empty lines stay empty. No blank line is put
  between a checkpoint and a bullet that's alone on its line, since that would end the item.
- **`--checkpoint N`** succeeds if that step is verified, even if a later one has a mismatch.
  Otherwise it prints no program, and exits with 1. `--file` has to match a name's case, and one
  that hasn't been named by step N is refused, even if that step isn't verified.
- **The pupil's copy** is the usual printed lesson with the teacher's sections cut out. So steps
  keep their numbers, the blank line below a checkpoint stays, a file's language may come from a
  teacher's snippet, and a mismatch in one is still on standard error. But files are listed in the
  order that the pupil's snippets name them.

### Saving

- **What's saved.** A starter's file is saved byte for byte until the step that first names it.
  Files get a new file's permissions, and not the starter's. If no step is verified, DIR is empty.
- **If saving fails,** the lesson is still printed, and exit code 3 outranks a mismatch's 1. It
  fails if there's no folder to make DIR in, or if two starter files clash on a disk that ignores
  case. A kill or a failing disk may leave a hidden, unfinished folder in DIR.

### Refusals

Each exits with 2. If several apply, the first of these wins.

1. **The lesson** has no snippets, or has a flaw. Besides those in README.md, the flaws are a code
   block or hidden text that never ends, a snippet's line outside its margin, two names on one
   snippet, and a row of just `~` that would open a code block in a block of HTML that isn't
   indented code. A printed checkpoint is either of the command's own sentences, with any number, as
   a whole line apart from white space. The first flaw is reported, even with `--checkpoint`, and a
   name below it isn't read. A bad name counts as a name, so a first snippet that has none is
   reported before it.
2. **`--pupil` would hide a teacher's change,** even if the pupil's step has a mismatch. The line
   given is that of the first snippet with a `+` or `-` line since a step last ended with the
   pupil's code.
3. **`--save`** can't read a starter's file, or DIR is inside the starter folder, or already exists.
4. **`--pupil` would lose a definition,** and the first such line is given. A `[label]` counts in
   backticks, comments and other HTML, but not in indented code. As in CommonMark, labels match
   whatever their spacing, and a definition may be in a list or a quote.
