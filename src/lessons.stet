// A lesson, with the headings, steps and snippets that `parsing` finds in it.
import ./names { unnamed }
import ./snippets { Line }

// `start` and `end` are the range of the lesson's lines that hold it, with both fences. The margin
// is what a list or a quote puts in front of each of them.
pub data Snippet {
  lines: List<Line>,
  file: Text,
  language: Text,
  margin: Text,
  start: Int,
  end: Int,
}

pub fn Snippet.has_changes(self) -> Bool { @lines.any(line => line.text.get(0) is some('+' | '-')) }

// `start` and `end` are the range of its lines. The highest level is 1. The margin is its
// indentation, if it's in a list's item, and it begins that item if only a bullet or a number is
// above it.
pub data Heading { title: Text, level: Int, start: Int, end: Int, margin: Text, begins_item: Bool }

// The lines from a heading up to `end`, where the next one starts or the lesson is over. Only those
// above the first heading have none of their own.
pub data Step { heading: Heading?, snippets: List<Snippet> = [], next: Heading? = none, end: Int }

pub fn Step.start(self) -> Int { @heading?.start else 0 }

// A link's definition, and the index of its line.
pub data Definition { label: Text, at: Int }

// Every step has a snippet, so some sections have only a heading. `prose` has the indexes of the
// lines that are outside code blocks.
pub data Lesson {
  lines: List<Text>,
  prose: List<Int>,
  headings: List<Heading>,
  definitions: List<Definition>,
  steps: List<Step>,
}

pub fn Lesson.has_names(self) -> Bool { @steps.any(step => step.snippets[0].file != unnamed) }
