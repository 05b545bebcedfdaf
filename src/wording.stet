// Writes code as Markdown, so that nothing in it can be taken for formatting.
import ./names { unnamed }
import ./snippets { Line }

pub fn code_block(program: [Line], language: Str) -> Text {
  text = file_text(program)
  fence = "`".repeat(max(3, longest_backtick_run(text) + 1))
  "{fence}{language}\n{text}{fence}"
}

pub spec fn file_bytes(program: [Line]) -> [u8] {
  program.flat_map(line => line.text.bytes + ['\n'])
}

pub fn file_text(program: [Line]) -> Text {
  claim result.bytes == file_bytes(program)

  program.map(line => "{line.text}\n").join("")
}

// Begins a hint or an explanation.
pub fn in_file(name: Str) -> Text {
  if name == unnamed { "" } else { "In `{name}`: " }
}

// Names a line in a sentence. Markdown wouldn't show its indentation, so that's left off.
pub fn quote(line: Str) -> Text {
  code = line.trim()
  if code.is_empty() { return "a blank line" }

  ticks = "`".repeat(longest_backtick_run(code) + 1)
  padding = if code.starts_with("`") or code.ends_with("`") { " " } else { "" }
  "{ticks}{padding}{code}{padding}{ticks}"
}

pub fn indent_of(line: Str) -> Str { line[..line.size - line.trim_start().size] }

// Spells out white space, as in "1 tab and 2 spaces".
pub fn describe_indent(indent: Str) -> Text {
  if indent.is_empty() { return "no spaces" }

  var runs = List<Text>()
  for run in indent.bytes.chunks_by(byte => byte) {
    runs.push(match run[0] {
      ' ' => run.size.with_noun("space", "spaces")
      '\t' => run.size.with_noun("tab", "tabs")
      else => run.size.with_noun("control character", "control characters")
    })
  }

  runs.join(" and ")
}

fn longest_backtick_run(text: Str) -> Int {
  var longest = 0, run = 0
  for byte in text.bytes {
    run = if byte == '`' { run + 1 } else { 0 }
    longest = max(longest, run)
  }

  longest
}

test "a block's fence is longer than any in the code" {
  expect code_block([Line { text: "````", origin: :starter(1) }], "md") == "`````md\n````\n`````"
}

test "quoted code may hold backticks" {
  expect quote("say(`hi`)") == "``say(`hi`)``"
  expect quote("x = `hi`") == "`` x = `hi` ``"
}

expect describe_indent("\t  ") == "1 tab and 2 spaces"
