// A slow model of applying a snippet, which uses none of the program's code and tries every place.
// The other files in this folder build whole lessons on it.
import /src/following
import /src/helpers { joined, starter_of }
import /src/names { unnamed }
import /src/parsing

// Lays the parts over the program in every way that their unchanged lines allow. Each way gives the
// new program, or none if it would remove a line that isn't the one shown.
fn every_way(program: [Text], parts: [List<Text>]) -> List<List<Text>?> {
  part = parts.first() else return [copy program]
  old_lines = part.filter(line => line[0] != '+')
  has_unchanged = part.any(line => line[0] == ' ')
  var ways = List<List<Text>?>()
  for start in 0..program.size - old_lines.size + 1 {
    var wrong_marks = List<u8>()
    for i, line in old_lines {
      if program[start + i] != line[1..] { wrong_marks.push(line[0]) }
    }

    if wrong_marks.has(if has_unchanged { ' ' } else { '-' }) { continue }

    var head = copy program[..start]
    for line in part {
      if line[0] != '-' { head.push(line[1..]) }
    }

    for way in every_way(program[start + old_lines.size..], parts[1..]) {
      ways.push(if way is some(tail) and wrong_marks.is_empty() { head + tail } else { none })
    }
  }

  ways
}

fn unchanged_stretch(part: [Text]) -> List<Text>? {
  first = try part.find_where(line => line[0] == ' ')
  last = try part.find_last_where(line => line[0] == ' ')
  copy part[first..last + 1]
}

pub fn model_apply(program: [Text], shown: [Text]) -> List<Text>? {
  var parts: List<List<Text>> = [[]]
  for line in shown {
    if line == "..." { parts.push([]) } else { parts[parts.size - 1].push(line) }
  }

  // The spec's rule is about the unchanged lines alone, wherever the other lines would fall.
  if every_way(program, parts.filter_map(unchanged_stretch)).size != 1 { return none }

  [only] = every_way(program, parts.filter(part => not part.is_empty())) else return none
  only
}

fn fenced(shown: [Text]) -> Text { "```diff\n{joined(shown)}```" }

fn sequences(items: [Text], max_size: Int) -> List<List<Text>> {
  var all: List<List<Text>> = [[]]
  if max_size == 0 { return all }
  for rest in sequences(items, max_size - 1) {
    for item in items { all.push(rest + [item]) }
  }

  all
}

test "every short snippet applies to every short program just as in the model" {
  snippet_lines: List<Text> = [" a", " b", "-a", "-b", "+c", "..."]
  for starter in sequences(["a", "b"], 4) {
    program = starter_of(starter.join("\n"))
    for shown in sequences(snippet_lines, 4) {
      outcomes = following.follow(program, parsing.parse(fenced(shown)).steps)
      found: List<Text>? = if outcomes[0] is :verified(checkpoint, _) {
        checkpoint.lines(unnamed).map(line => line.text)
      } else {
        none
      }

      expect (starter, shown, found) == (starter, shown, model_apply(starter, shown))
    }
  }
}
