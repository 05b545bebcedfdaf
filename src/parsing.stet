// Gathers the blocks of a lesson's Markdown into its steps.
import ./blocks { Block, Scanner, is_written_in }
import ./lessons { Definition, Heading, Lesson, Snippet, Step }

spec fn are_written_in(lines: [Text], shown: [Snippet]) -> Bool {
  every snippet in shown { is_written_in(lines, snippet) }
}

// No snippet's name may clash with those of the starter's files.
pub fn parse(text: Str, starter_names: [Text] = []) -> Lesson {
  claim if succeeds {
    every found in result.steps { are_written_in(result.lines, found.snippets) }
  }

  lines: List<Text> = text.lines().map(line => copy line)
  var steps = List<Step>(), step = Step { heading: none, end: lines.size }
  var headings = List<Heading>(), definitions = List<Definition>(), prose = List<Int>()
  var scanner = Scanner.new(starter_names), at = 0
  while at < lines.size {
    invariant are_written_in(lines, step.snippets)
    invariant every done in steps { are_written_in(lines, done.snippets) }

    Block { found, is_prose, end } = scanner.read(lines, at)
    match take found {
      :snippet(snippet) => step.snippets.push(snippet)
      :heading(heading) => {
        headings.push(heading)
        steps.push(Step { ..step, next: heading, end: heading.start })
        step = Step { heading, end: lines.size }
      }
      :definition(definition) => definitions.push(definition)
      :nothing => {}
    }

    if is_prose {
      for index in at..end { prose.push(index) }
    }

    at = end
  }

  steps.push(step)
  steps.retain(section => not section.snippets.is_empty())
  Lesson { lines, prose, headings, definitions, steps }
}
