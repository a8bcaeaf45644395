// Reads what `boot` or `check` printed, which may have been edited since.
import ./schema { Value }
import ./wording { number_limits, quote_if_odd }

pub type Refusal =
  | malformed(line_number: Int)
  | cut_short(line_number: Int)
  | marked(line_number: Int)
  | no_lines(group: Text)

Refusal is Shown {
  fn text(self) -> Text {
    match self {
      :malformed(line_number) => "line {line_number} isn't GROUP.NAME = NUMBER, {number_limits}"
      :cut_short(line_number) =>
        "line {line_number} has no line ending, so FILE may have been cut short"
      :marked(line_number) =>
        "line {line_number} is marked as a default, and removing the mark stores its value"
      :no_lines(group) => "the listing has no line for {quote_if_odd(group)}"
    }
  }
}

// `word` is the parameter and its number as `set` takes them, such as "kp=0.9".
type Line = blank | setting(group: Text, word: Text, has_mark: Bool) | malformed

const spaces = ascii_set(" \t")

spec fn without_spaces(text: [u8]) -> [u8] { text.filter(byte => byte != ' ' and byte != '\t') }

proof fn trimming_drops_only_spaces(text: [u8]) {
  claim without_spaces(text.trim_chars(spaces)) == without_spaces(text)
}

proof fn cutting_drops_only_the_mark(text: [u8], mark: u8) {
  require mark != ' ' and mark != '\t'
  claim if text.cut(mark) is (before, some(after)) {
    without_spaces(text) == without_spaces(before) + [mark] + without_spaces(after)
  }
}

// `boot` and `check` print this comment after a value that was never stored.
spec fn is_marked(line: [u8]) -> Bool {
  line.cut('#').1 is some(comment) and comment.trim_chars(spaces) == "default"
}

// The line is bytes, since a comment needn't be UTF-8.
fn parse_line(line: [u8]) -> Line {
  // Nothing but spaces, tabs and a comment is ever left out, and nothing is added.
  claim if result is :blank { without_spaces(line.cut('#').0).size == 0 }
  claim if result is :setting(group, word, _) {
    without_spaces(line.cut('#').0) == without_spaces(group) + "." + without_spaces(word)
  }

  claim if result is :setting(group, _, _) { schema.is_name(group) }
  claim if result is :setting(_, _, has_mark) { has_mark == is_marked(line) }

  (content, comment) = line.cut('#')
  text = content.trim_chars(spaces).utf8() else return :malformed
  if text.is_empty() { return :blank }
  (left, some(right)) = text.cut('=') else return :malformed
  (group, some(name)) = left.trim_chars(spaces).cut('.') else return :malformed
  number = right.trim_chars(spaces)
  if not schema.is_name(group) or not schema.is_name(name) { return :malformed }
  if Value.read(number) is none { return :malformed }

  // There's a step for each trim and cut above, after the comment is cut off.
  proof trimming_drops_only_spaces(content)
  proof cutting_drops_only_the_mark(text, '=')
  proof trimming_drops_only_spaces(left)
  proof trimming_drops_only_spaces(right)
  proof cutting_drops_only_the_mark(left.trim_chars(spaces), '.')
  :setting(group, "{name}={number}", (comment else []).trim_chars(spaces) == "default")
}

spec fn word_in(line: Line, group: Str) -> Text? {
  if line is :setting(owner, word, _) and owner == group { word } else { none }
}

spec fn is_default_of(group: Str, line: Line) -> Bool {
  line is :setting(owner, _, true) and owner == group
}

// Returns one group's lines as words for `set`. The other lines only have their form checked.
pub fn words_for(group: Str, contents: [u8]) -> List<Text> {
  // Each of the group's lines gives one word, and no other line gives any.
  claim if succeeds {
    result == contents.lines().filter_map(line => word_in(parse_line(line), group))
  }

  // No word comes from a line that's marked as a default.
  claim if succeeds {
    every line in contents.lines() {
      word_in(parse_line(line), group) is none or not is_marked(line)
    }
  }

  // It's accepted just if every line has its ending and its form, and the group has lines, none of
  // them marked.
  claim succeeds
    == (contents.ends_with("\n")
      and (every line in contents.lines() { parse_line(line) is not :malformed })
      and (every line in contents.lines() { not is_default_of(group, parse_line(line)) })
      and any line in contents.lines() { word_in(parse_line(line), group) is not none })

  // The first malformed line is the one that's named. A last line with no ending always is one.
  claim every i, line in contents.lines() {
    if every earlier in contents.lines()[..i] { parse_line(earlier) is not :malformed } {
      if i + 1 == contents.lines().size and not contents.ends_with("\n") {
        fails Refusal.cut_short(i + 1)
      } else {
        parse_line(line) is not :malformed or fails Refusal.malformed(i + 1)
      }
    }
  }

  // If there's none, it's the first of the group's marked lines.
  claim every i, line in contents.lines() {
    if is_default_of(group, parse_line(line))
        and contents.ends_with("\n")
        and (every earlier in contents.lines()[..i] {
          not is_default_of(group, parse_line(earlier))
        })
        and every other in contents.lines() { parse_line(other) is not :malformed } {
      fails Refusal.marked(i + 1)
    }
  }

  lines = contents.lines()
  var words = List<Text>(), first_marked: Int? = none
  for i, line in lines {
    invariant not (0 < i and i == lines.size) or contents.ends_with("\n")
    invariant if first_marked is some(line_number) {
      1 <= line_number <= i and is_default_of(group, parse_line(lines[line_number - 1]))
    }

    invariant every j in 0..i {
      if is_default_of(group, parse_line(lines[j])) {
        first_marked is some(line_number) and line_number <= j + 1
      }
    }

    if i + 1 == lines.size and not contents.ends_with("\n") { fail Refusal.cut_short(i + 1) }
    match parse_line(line) {
      :blank => {}
      :setting(owner, word, has_mark) => if owner == group {
        words.push(word)
        if has_mark and first_marked is none { first_marked = i + 1 }
      }
      :malformed => fail Refusal.malformed(i + 1)
    }
  }

  if first_marked is some(line_number) { fail Refusal.marked(line_number) }
  if words.is_empty() { fail Refusal.no_lines(group) }
  words
}
