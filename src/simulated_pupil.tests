// A pupil who reads every word of a hint, checks it against the program, and does what it says.
// It uses none of the program's code.

// Follows a hint, typing the snippet's added lines in order.
pub fn obey(edit program: List<Text>, hint: Str, shown: [Text]) {
  var to_type: List<Text> = shown.filter(line => line[0] == '+').map(line => copy line[1..])
  for instruction in instructions(hint) {
    var words = Words { rest: instruction }
    obey_one(edit program, edit words, edit to_type)
    expect words.rest == ""
  }

  expect to_type.is_empty()
}

fn instructions(hint: Str) -> List<Text> {
  var words = Words { rest: hint }
  words.need("> **Where:** ")
  if words.rest == "There's nothing to change here." { return [] }
  if not words.skip("Make these changes in order.\n>\n") { return [words.rest] }

  var items = List<Text>()
  for index, line in words.rest.lines() {
    var item = Words { rest: line }
    item.need("> {index + 1}. ")
    items.push(item.rest)
  }

  items
}

fn obey_one(edit program: List<Text>, edit words: Words, edit to_type: List<Text>) {
  if words.skip("Delete ") {
    _ = delete(edit program, edit words)
    return words.need(".")
  }

  var at = 0, count = 0
  if words.skip("Replace ") {
    at = delete(edit program, edit words)
    words.need(" with ")
    count = words.new_lines()
  } else {
    words.need("Add ")
    count = words.new_lines()
    at = find_position(program, edit words)
  }

  words.need(".")
  for i in 0..count { program.insert(at + i, to_type.remove(0)) }

  // A hint that gives no indentation means the left edge.
  subject = if count == 1 { "It" } else { "The first one" }
  indent = if words.skip(" {subject} starts with ") { words.indent() } else { "" }
  expect program[at].trim_end() == indent + program[at].trim()
}

// Returns where the lines were.
fn delete(edit program: List<Text>, edit words: Words) -> Int {
  is_several = words.skip("lines ")
  if not is_several { words.need("line ") }
  first = words.number()
  last = if words.skip(" to ") { words.number() } else { first }
  expect is_several == (last > first)

  words.need(if is_several { " (starting at " } else { " (" })
  expect words.quoted_line() == program[first - 1].trim()
  words.need(")")
  program.remove_range(first - 1, last)
  first - 1
}

fn find_position(program: [Text], edit words: Words) -> Int {
  if words.skip(if program.is_empty() { " to your empty file" } else { " at the very top" }) {
    return 0
  }

  is_at_end = words.skip(" at the very end,")
  words.need(" below line ")
  above = words.number()
  expect is_at_end == (above == program.size)

  words.need(" (")
  expect words.quoted_line() == program[above - 1].trim()
  words.need(")")
  above
}

// What's still to be read.
data Words { rest: Text }

fn Words.skip(edit self, phrase: Str) -> Bool {
  @rest = @rest.strip_prefix(phrase) else return false
  true
}

fn Words.need(edit self, phrase: Str) {
  expect @rest.first_bytes(phrase.size) == phrase
  @rest = @rest[phrase.size..]
}

const digits = ascii_set("0123456789")

fn Words.number(edit self) -> Int {
  text = copy @rest[..@rest.skip(0, digits)]
  @need(text)
  text.to_int() else panic("a number is missing")
}

fn Words.new_lines(edit self) -> Int {
  count = @number()
  @need(if count == 1 { " new line" } else { " new lines" })
  count
}

// Reads a code span as Markdown shows it.
fn Words.quoted_line(edit self) -> Text {
  if @skip("a blank line") { return "" }

  ticks = copy @rest[..@rest.skip(0, "`")]
  expect not ticks.is_empty()
  code = copy @rest[ticks.size..].cut_text(ticks).0
  @need("{ticks}{code}{ticks}")
  if code.starts_with(" ") and code.ends_with(" ") { code[1..code.size - 1] } else { code }
}

// Types what "1 tab and 2 spaces." says.
fn Words.indent(edit self) -> Text {
  var typed = ""
  loop {
    count = @number()
    (name, key) = if @rest.starts_with(" tab") { (" tab", "\t") } else { (" space", " ") }
    @need(if count == 1 { name } else { "{name}s" })
    typed.add(key.repeat(count))
    if @skip(".") { return typed }
    @need(" and ")
  }
}
