// Writes code as Markdown, so that nothing in it can be taken for formatting.
import ./snippets { Line }

pub fn code_block(program: [Line], language: Str) -> Text {
  text = file_text(program)
  fence = "`".repeat(max(3, longest_backtick_run(text) + 1))
  "{fence}{language}\n{text}{fence}"
}

pub fn file_text(program: [Line]) -> Text { program.map(line => "{line.text}\n").join("") }

fn longest_backtick_run(text: Str) -> Int {
  var longest = 0, run = 0
  for byte in text.bytes {
    run = if byte == '`' { run + 1 } else { 0 }
    longest = max(longest, run)
  }

  longest
}

test "a block's fence is longer than any in the code" {
  expect code_block([Line { text: "````", origin: :starter(1) }], "md") == "`````md\n````\n`````"
}
