// Writes a checkpoint, and recognizes one that an earlier run wrote.
import ./snippets { Line }
import ./wording

const before_number = "**Checkpoint "
const empty_ending = ".** Your program should now be empty."
const whole_ending = ".** Your whole program should now look like this:"

pub fn markdown(number: Int, program: [Line], language: Str) -> Text {
  if program.is_empty() { return "{before_number}{number}{empty_ending}" }

  "{before_number}{number}{whole_ending}\n\n{wording.code_block(program, language)}"
}

const digits = ascii_set("0123456789")

// Whether a line is one with which `markdown` begins, apart from white space at its end.
pub fn is_introduction(line: Str) -> Bool {
  rest = line.trim_end().strip_prefix(before_number) else return false
  number_size = rest.skip(0, digits)
  ending = rest[number_size..]
  number_size > 0 and (ending == empty_ending or ending == whole_ending)
}
