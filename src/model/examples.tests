// Writes a lesson together with what the model says should be printed for it. It uses none of the
// program's code.
import /src/helpers { joined }
import /src/simulated_pupil { obey }
import ./drafts { Code, Draft, Place, drafted_lines }
import ./rules { model_apply }

// A snippet that applies, with its file before and after.
pub data Applied { before: List<Text>, shown: List<Text>, after: List<Text> }

// Whether there's no mismatch so far, or one in this step, or one in an earlier step.
pub type Progress = verified | stopped | unverified

// A lesson as it's being written, and what should be printed for it, with each note cut down to its
// label. Most long lessons would soon have a mismatch, so a careful author empties each snippet
// that has one.
pub data Example {
  is_careful: Bool,
  is_printing: Bool = true,  // This is false in a section that the pupil's copy cuts.
  progress: Progress = :verified,
  lesson: Text = "",
  expected: Text = "",
  applied: List<Applied> = [],  // There's one for each printed hint.
}

pub fn Example.is_verified(self) -> Bool { @progress is :verified }

pub fn Example.write(edit self, text: Str) {
  @lesson.add(text)
  @expect_text(text)
}

pub fn Example.expect_text(edit self, text: Str) {
  if @is_printing { @expected.add(text) }
}

fn Example.expect_note(edit self, label: Str, margin: Str) {
  blank = margin.trim_end()
  @expect_text("{blank}\n{margin}> **{label}:**\n{blank}\n")
}

// Begins a step below the heading that was just written.
pub fn Example.begin_step(edit self, place: Place) {
  if @is_verified() { return }
  @progress = :unverified
  @expect_note("Unverified", place.margin)
}

// Writes a snippet for a file, applies it if it can, and expects its note. `words` end its opening
// line.
pub fn Example.write_snippet(edit self, edit file: List<Text>, draft: Draft, words: Str = "") {
  var shown = drafted_lines(file, draft)
  if @is_careful and model_apply(file, shown) is none { shown = [] }

  Draft { container, fence, .. } = draft
  @write(container.wrap("{fence.opening}{words}\n{joined(shown)}{fence.closing}"))
  match @progress {
    :verified => if model_apply(file, shown) is some(after) {
      if @is_printing { @applied.push(Applied { before: file, shown, after }) }
      file = after
      @expect_note("Where", container.margin)
    } else {
      @progress = :stopped
      @expect_note("Mismatch", container.margin)
    }
    :stopped => @expect_note("Unverified", container.margin)
    :unverified => {}
  }

  @write("{container.margin}Try it.\n\n")
}

// Has the simulated pupil follow the hints of a lesson that has one file, from its starter on.
pub fn Example.check_hints(self, starter: [Text], hints: [Text]) {
  var program = copy starter
  for index, snippet in @applied {
    obey(edit program, hints[index], snippet.shown)
    expect program == snippet.after
  }
}

pub fn model_checkpoint(number: Int, program: [Text]) -> Text {
  if program.is_empty() {
    return "**Checkpoint {number}.** Your program should now be empty.\n"
  }

  fence = if program.has(Code.comment.text) { "````" } else { "```" }
  "**Checkpoint {number}.** Your whole program should now look like this:\n\n"
    + "{fence}\n{joined(program)}{fence}\n"
}

// Cuts each note down to its label, and also returns the whole hints, without their margins.
pub fn without_details(output: Str) -> (Text, List<Text>) {
  var kept = "", hints = List<Text>(), hint_margin: Str? = none
  for line in output.lines() {
    if hint_margin is some(margin) and line.starts_with("{margin}>") {
      hints[hints.size - 1].add("\n{line[margin.size..]}")
      continue
    }

    hint_margin = none
    if line.find_bytes("> **Where:**") is some(at) {
      hint_margin = line[..at]
      hints.push(line[at..])
    }

    (label, details) = line.cut_text(":** ")
    kept.add(if details is none { "{line}\n" } else { "{label}:**\n" })
  }

  (kept, hints)
}
