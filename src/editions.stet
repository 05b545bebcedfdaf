// How much of a lesson is printed and saved: the whole of it, or the pupil's copy.
import ./lessons { Step }

// `cut_lines` has the indexes of the lines in the teacher's sections.
pub type Edition = whole | pupils(cut_lines: Set<Int>)

pub spec fn keeps_line(edition: Edition, at: Int) -> Bool {
  not (edition is :pupils(cut_lines) and cut_lines.has(at))
}

pub spec fn keeps_step(edition: Edition, step: Step) -> Bool {
  keeps_line(edition, step.heading?.start else 0)
}

pub fn Edition.has_line(self, at: Int) -> Bool {
  claim result == keeps_line(self, at)

  match self {
    :whole => true
    :pupils(cut_lines) => not cut_lines.has(at)
  }
}

// A step goes with its heading, and takes its hints, marks, checkpoint and folder with it.
pub fn Edition.has_step(self, step: Step) -> Bool {
  claim result == keeps_step(self, step)

  @has_line(step.start())
}
