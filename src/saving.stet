// Carries out `--save` in two stages. Planning only reads, so a run can still be refused after it.
import cli
import io
import ./checkpoints
import ./editions { Edition, keeps_step }
import ./failures { Failure, Refusal, refusal, unusable }
import ./folders { Contents }
import ./following { Outcome }
import ./lessons { Lesson }
import ./reading { Inputs }

// `copied` has the starter folder's files. `lone_name` is for the file of a lesson with no names.
pub data Target { folder: cli.File, copied: Contents, lone_name: Text }

// A folder that can't be looked up is no reason to refuse the run, so that failure waits until it's
// time to save.
pub type Plan = nothing | ready(Target) | blocked(Failure)

pub fn plan_or_refuse(asked: cli.File?, inputs: Inputs) -> Plan fails Refusal {
  folder = asked else return :nothing
  Plan.ready(checked_target(folder, inputs)) catch io.Error(error) {
    :blocked(unsaved(error.unquoted()))
  }
}

fn checked_target(folder: cli.File, inputs: Inputs) -> Target {
  var target = Target { folder, copied: Contents(), lone_name: "program.txt" }
  if inputs.starter.source is some(source) {
    if inputs.lesson.has_names() {
      target.copied = files_to_copy(source, inputs.starter.names)
      if io.is_within(folder.path(), source.path()) {
        fail refusal(folder.text(), "it's inside the starter folder")
      }
    } else {
      target.lone_name = folders.last_part(source.text())
    }
  }

  // For `.` or `..`, making the folder would fail for another reason.
  if io.exists(folder.path()) { fail taken(folder) }
  target
}

fn files_to_copy(source: cli.File, names: Set<Text>) -> Contents {
  folders.read_files(io.Folder.open_to_read(source.path()), names) catch e { fail unusable(e) }
}

// Returns none if all went well. It's refused only if another run has made the folder since the
// plan, and has then written nothing.
pub fn save(plan: Plan, lesson: Lesson, outcomes: [Outcome], edition: Edition) -> Failure?
    fails Refusal {
  // A folder is saved only for a verified step that's printed, under that step's number.
  claim before folders.save(_, name, _) {
    any i in 0..outcomes.size {
      name == "{i + 1}"
        and outcomes[i] is :verified(_, _)
        and lesson.steps.get(i) is some(step)
        and keeps_step(edition, step)
    }
  }

  target = match plan {
    :nothing => return none
    :ready(ready) => ready
    :blocked(failure) => return failure
  }

  parent = folders.create(target.folder.path()) catch e {
    if e.reason == :exists { fail taken(target.folder) }
    return unsaved(e.unquoted())
  }

  files = checkpoints.list_files(lesson.steps, edition)
  for index, outcome in outcomes {
    :verified(program, _) = outcome else break
    if not edition.has_step(lesson.steps[index]) { continue }
    name = "{index + 1}"
    contents = checkpoints.folder(index + 1, program, files, target.copied, target.lone_name)
    folders.save(parent, name, contents) catch e { return unsaved("{parent.name_of(name)}: {e}") }
  }

  none
}

fn taken(folder: cli.File) -> Refusal {
  refusal(folder.text(), "it already exists, and old checkpoints would pass for new")
}

fn unsaved(reason: Str) -> Failure {
  Failure { trouble: :lost_output, message: "saving failed: {reason}" }
}
