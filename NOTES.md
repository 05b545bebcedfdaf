# Notes

## Open questions about the spec

- **Do removed lines help to place a snippet?** The spec says that the *unchanged* lines have to
  match one place, so where those match two, the snippet is refused even if its removed lines are at
  only one of them. The spec doesn't cover code that shows no unchanged lines, such as `-speed = 1`
  and then `+speed = 2`. That is placed by its removed lines, which have to match exactly one place.
- **Where do added lines go if nothing is shown beside them?** They're refused, even after a `...`,
  unless there's only one place for them, as in an empty program. They could mean the end of a
  function as easily as the end of the program.
- **What do lessons look like?** The spec gives no format. They're taken to be Markdown, with
  snippets in `diff` code blocks, and a step under each heading.
- **Can a program have several files?** The spec speaks of one starter file, so a lesson builds one.
- **Are checkpoint files saved?** The spec says that the command prints them, so it writes no files.

## Rules that must always hold

1. A snippet applies only if its unchanged lines match exactly one place, including indentation.
2. Every line in a checkpoint was shown to the pupil by then, or came in the starter file.
3. A checkpoint is the whole program: no line goes missing unless a snippet removed it.
4. Every step after a mismatch is marked as unverified, and has no checkpoint.
5. A pupil who follows the hints ends up with the checkpoint.
6. All of my lesson is printed, in order and as I wrote it.
