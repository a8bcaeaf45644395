// Reads what `boot` or `check` printed, which may have been edited since.
import ./schema { Value }

pub type Mistake = malformed(line_number: Int) | no_lines(group: Text)

Mistake is Shown {
  fn text(self) -> LogLine {
    match self {
      :malformed(line_number) => "line {line_number} isn't GROUP.NAME = NUMBER, with at most 9 decimal places and under 9.2e9"
      :no_lines(group) => "the listing has no line for {group}"
    }
  }
}

// `word` is the parameter and its number as `set` takes them, such as "kp=0.9".
type Line = blank | setting(group: Text, word: Text) | malformed

const spaces = ascii_set(" \t")

// The line is bytes, since a comment needn't be UTF-8.
fn parse_line(line: [u8]) -> Line {
  text = line.cut('#').0.trim_chars(spaces).utf8() else return :malformed
  if text.is_empty() { return :blank }
  (left, some(right)) = text.cut('=') else return :malformed
  (group, some(name)) = left.trim_chars(spaces).cut('.') else return :malformed
  number = right.trim_chars(spaces)
  if not schema.is_name(group) or not schema.is_name(name) { return :malformed }
  if Value.read(number) is none { return :malformed }
  :setting(group, "{name}={number}")
}

// Returns one group's lines as words for `set`. The other lines only have their form checked.
pub fn words_for(group: Str, contents: [u8]) -> List<Text> {
  var words = List<Text>()
  for i, line in contents.lines() {
    match parse_line(line) {
      :blank => {}
      :setting(owner, word) => if owner == group { words.push(word) }
      :malformed => fail Mistake.malformed(i + 1)
    }
  }

  if words.is_empty() { fail Mistake.no_lines(group) }
  words
}
