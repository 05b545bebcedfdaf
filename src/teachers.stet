// Finds the teacher's sections, which the pupil's copy leaves out.
import ./lessons { Heading, Lesson }

fn is_for_teacher(heading: Heading) -> Bool { heading.title.lower_ascii().starts_with("teacher:") }

// Returns the indexes of the lesson's lines that are in a teacher's section.
pub fn section_lines(lesson: Lesson) -> Set<Int> {
  var found = Set<Int>(), open_level: Int? = none
  for index, heading in lesson.headings {
    if open_level is some(level) and heading.level <= level { open_level = none }
    if open_level is none and is_for_teacher(heading) { open_level = heading.level }
    if open_level is none { continue }

    end = lesson.headings.get(index + 1)?.start else lesson.lines.size
    for at in heading.start..end { found.add(at) }
  }

  found
}
