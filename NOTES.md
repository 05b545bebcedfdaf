# Notes

## Open questions about the spec

None.

## Rules that must always hold

1. A snippet applies only if its unchanged lines match exactly one place, including indentation.
2. Every line in a checkpoint was shown to the pupil by then, or came in the starter file.
3. A checkpoint is the whole program: no line goes missing unless a snippet removed it.
4. Every step after a mismatch is marked as unverified, and has no checkpoint.
5. A pupil who follows the hints ends up with the checkpoint.
6. All of my lesson is printed, in order and as I wrote it. The pupil's copy has all of it but the
   teacher's sections.
7. A block that the pupil sees, labelled `diff` or `patch`, is never skipped in silence.
8. Every snippet in a printed lesson has a hint, a mismatch or an unverified mark, its own or its
   step's.
9. A snippet changes no file but its own, and the rules above hold for every file.
10. A saved folder is a whole, verified checkpoint, and agrees with the printed one.
11. Saving never overwrites anything, or writes a file outside DIR.
12. A refusal prints nothing but its reason, and writes nothing.
13. Without `--pupil`, a teacher's section is like any other.
14. Printed checkpoints are refused as input, wherever the command put them.
15. A pupil's checkpoint shows only files that the pupil's snippets so far are for.
16. When a mismatch's explanation says that some code is at a line of the program, it's there.

## Other rules

- Removed lines break no tie: where the unchanged lines match two places, the snippet is refused. A
  removed line between two unchanged ones only says how far apart they are. A part with no unchanged
  lines is placed by its removed lines, which have to match exactly one place.
- Added lines with nothing beside them are refused, even after a `...`, unless they have only one
  place, as in an empty program.
- Lessons are Markdown, read as CommonMark, except that a snippet counts however far it's indented,
  and in a block of HTML. So does a `#` heading in such a block, if it's indented by at most three
  spaces.
- A heading after a bullet or a `>` begins no step, and nor does an underlined heading in a list, or
  one with a line that looks like a list's item.
- A `#` heading on its own line in a list's item counts whenever CommonMark shows it, with tabs too.
- A name is a word of a snippet's opening line that begins with `file=`, in lower case. White space
  separates words, even in quotes. The language is read as if that word weren't there, so it may
  come before or after it.
- A bad name counts as a name, so a first snippet that has none is reported before it.
- Only whole names clash, so `CSS/a.css` and `css/b.css` don't.
- Two starter files that clash only with each other are accepted and saved. On a disk that ignores
  case, saving then exits with 3.
- The starter folder may itself be a link. Its empty folders clash with nothing, and aren't saved.
  Its files may have any names. Each one that a snippet names has to be text, even after a mismatch.
- A starter's file is saved byte for byte until the step that first names it. Saved files get the
  usual permissions of a new file, and not the starter's.
- `--save` makes nothing outside DIR, so it exits with 3 if there's no folder to make DIR in. If
  no step is verified, DIR is empty. A starter's file that can't be read is refused.
- If saving fails, the lesson is still printed, and the folders that were finished stay. Exit code 3
  outranks a mismatch's 1. A kill or a failing disk may leave a hidden, unfinished folder in DIR.
- `--file` has to match a name's case. One that hasn't been named by step N is refused, even if that
  step isn't verified.
- Checkpoints are numbered from 1, counting only the sections that have snippets, whatever numbers
  their headings have. Snippets before the first heading make a step too.
- A step with a mismatch has no checkpoint. Its snippets before the mismatch keep their hints. Those
  after it aren't tried, and each has an unverified mark, placed and indented as its hint would have
  been. A later step has just one mark, below its heading. Standard error counts only those steps.
- A snippet's line that has no mark is a mismatch.
- `…` leaves code out as `...` does. After a mark, either one is ordinary code.
- White space at the end of a line has to match too, and a tab never matches spaces.
- A snippet opens with `diff`, in any case, alone or before white space or a `-`. Snippets in lists
  and quotes count.
- A word in a label is a whole run of letters, of any alphabet and in any case. So `PATCH2` is
  refused, and `dispatch` and `différence` are illustrations. A label is refused wherever a snippet
  would count, even if its block is indented.
- A code block's closing fence has to be in the same list item or quote. An illustration that has
  none ends with its item, its quote or its indented code. It's refused as never closed if it first
  runs into a fence like its own that opens a snippet, or is labelled `diff` or `patch`.
- Each line of a quoted snippet needs the margin of its opening fence, with any space after `>`.
- Snippets and headings in an HTML comment are skipped, since the pupil never sees them. The comment
  has to begin a line, be on the line where another ends, or be in a block of HTML such as
  `<details>` or a tag on a line of its own. The same goes for `<pre>`, `<script>`, `<style>` and
  `<textarea>`. Any of these that begins in indented code hides nothing below that code, and a
  `<!--` in a sentence hides no code block. Only comments and those four elements hide a snippet.
- A lesson is refused with exit code 2, and isn't printed, if it has no snippets, a code block, a
  comment or one of those elements that never ends, or a snippet's line that's outside its block's
  indentation.
- So is a lesson that has, as a whole line, either sentence with which the command introduces a
  checkpoint, with any number. White space around it makes no difference, but a line that's quoted,
  or has other words, is ordinary text.
- So is one in which a row of just `~` would open a code block inside a block of HTML. A row that
  closes a code block doesn't count, and nor does HTML in indented code.
- Otherwise a label or a checkpoint's sentence doesn't count inside a fenced code block, or in the
  HTML where snippets are skipped.
- Where a heading is in a list's item, the checkpoint above it and any unverified mark below it have
  its indentation, even if `--pupil` cuts the heading. Empty lines stay empty. No blank line is put
  between a checkpoint and a bullet that's alone on its line, since that would end the item.
- Of several lines to refuse, the first is reported, even with `--checkpoint`. Reading stops there,
  so a name below it doesn't make the first snippet's name missing.
- A hint's line numbers are those that the pupil sees after making the changes above it.
- `--checkpoint N` succeeds if that step is verified, even if a later one has a mismatch. If it
  isn't, no program is printed, and the exit code is 1.
- A mismatch is also reported on standard error, with the line where its snippet begins.
- If a part has a place, but not below the parts before it, the order is blamed only if every part,
  with its removed lines, is in the file. Otherwise the first part that isn't there is explained, by
  its first removed line that's nowhere in the file, if it has one. Indentation counts here too.
- Hints and marks that are already in a lesson are kept as its text, and aren't checked.
- White space after a heading's first `*` or `_` is ignored too, so `## * Teacher:` is a teacher's.
- An underlined heading's text begins on the first line of its paragraph that isn't a link's
  definition. Only definitions written on one line count.
- The pupil's copy is the usual printed lesson with the teacher's sections cut out. So the blank line
  below a checkpoint stays, even if only a teacher's section follows it.
- A teacher's snippets are checked and applied with `--pupil` too, and a mismatch in one is reported
  on standard error. A teacher's step has no hints, marks, checkpoint or saved folder, and the other
  steps keep their numbers.
- With `--pupil`, files are listed in the order that the pupil's snippets name them. A file's language
  may still come from a teacher's snippet.
- `--pupil` is refused if a pupil's step would be tried on code that teacher's snippets have left
  changed, in any file, even if that step has a mismatch. A flaw in the lesson's Markdown or names
  is reported first. The line given is that of the first snippet with a `+` or `-` line since a step
  last ended with the pupil's code.
- For a lost definition, the first such line is given. Every other refusal comes first, even those of
  `--save`. A `[label]` counts in backticks, comments and other HTML, but not in indented code. As in
  CommonMark, labels match whatever their spacing, and a definition may be in a list or a quote.
- Files are UTF-8. A byte-order mark is dropped, and every line is printed with a plain line feed.
