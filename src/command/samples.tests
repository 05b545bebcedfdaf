// The lessons, printed lessons and messages that several files of tests share.

pub const adds_a = "# One\n\n```diff\n+a\n```\n\n"

pub const printed_a = "{adds_a}> **Where:** Add 1 new line to your empty file.\n\n"
  + "**Checkpoint 1.** Your whole program should now look like this:\n\n```\na\n```\n\n"

pub const answers_b = "## Teacher: answer\n\n```diff\n a\n+b\n```\n\n"

pub const two_steps = """
  # One
  ```diff python
   a
  +b
  ```
  Run it.
  # Two
  1. Tidy up:
     ```diff
     -a
     ```
  2. Run it again.

  """

pub const cat_lesson = """
  # Cats

  ![A cat][Cat]

  ```diff
  +a
  ```

  ## Teacher: timing

  See the [plan].

  [plan]: plan.html
  [cat]: cat.png

  """

pub const game = """
  ## Jump

  ```diff js file=game.js
   start();
  +jump();
  ```

  ## Sound

  ```diff js file=menu.js
  +menu();
  ```

  ```diff js file=sound.js
   jump();
  +beep();
  ```

  ```diff js file=game.js
   jump();
  +land();
  ```

  ## Score

  ```diff js
   start();
  +score();
  ```

  """

pub const printed_game = """
  ## Jump

  ```diff js file=game.js
   start();
  +jump();
  ```

  > **Where:** In `game.js`: Add 1 new line at the very end, below line 1 (`start();`).

  **Checkpoint 1.** Your whole program should now look like this:

  `game.js`:

  ```js
  start();
  jump();
  ```

  Leave the other starter files as they are.

  ## Sound

  ```diff js file=menu.js
  +menu();
  ```

  > **Where:** In `menu.js`: Add 1 new line to your empty file.

  ```diff js file=sound.js
   jump();
  +beep();
  ```

  > **Mismatch:** In `sound.js`: This snippet shows existing code, but the program is empty. Is the starter file missing?

  ```diff js file=game.js
   jump();
  +land();
  ```

  > **Unverified:** an earlier snippet has a mismatch, so this one wasn't checked.

  ## Score

  > **Unverified:** an earlier step has a mismatch, so this one wasn't checked.

  ```diff js
   start();
  +score();
  ```

  """

pub const game_mismatch = "addup: lesson.md:14: mismatch in \"Sound\"\n"
  + "In `sound.js`: This snippet shows existing code, but the program is empty. "
  + "Is the starter file missing?\n1 later step is unverified.\n"

pub const picture: [u8] = [0x89, 'P', 'N', 'G', '\r', '\n', 0, 0xff]

pub const unclear_label =
  "this block's label is unclear: open a snippet with `diff`, or an illustration with `text`"

pub const already_printed = "this lesson already has printed checkpoints, so run the original"

pub const already_exists = "it already exists, and old checkpoints would pass for new"

pub const unseen_change = "--pupil would leave out this snippet, but a later step builds on its "
  + "changes: move it out of the teacher's section, or label it `text`"

pub const lost_link =
  "--pupil would leave out this definition, but the pupil's text uses its label: "
    + "move it out of the teacher's section"
