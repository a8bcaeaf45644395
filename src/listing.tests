test "a group's lines become words, in the listing's order" {
  contents =
    "radar.scale = 1.01\ngains.ki = -0.04\ngains2.kp = 4\nGains.kp = 5\ngains.kp = 1  # tuned\n"
  expect words_for("gains", contents) == ["ki=-0.04", "kp=1"]
  expect words_for("radar", contents) == ["scale=1.01"]
}

test "a number is passed on as it was written" {
  number = each("+1", ".5", "1.", "-1e-9", "1.5E3", "0.1000000000", "9223372036.854775807")
  expect words_for("gains", "gains.kp = {number}\n") == ["kp={number}"]
}

test "a repeated line is left for set to refuse" {
  expect words_for("gains", "gains.kp = 1\ngains.kp = 1\n") == ["kp=1", "kp=1"]
}

test "a listing needs a line for the group" {
  contents = each("", "\n", " \t\r\n", "# gains.kp = 1\n", "gain.kp = 1\n", "radar.gains = 1\n")
  expect words_for("gains", contents) fails Refusal.no_lines("gains")
}

test "the first malformed line is named, whichever group is loaded" {
  line = each(
    "gains",
    "gains.kp",
    "gains.kp 1",
    "gains.kp =",
    "gains.kp = # 1",
    "gains.kp # = 1",
    "= 1",
    "kp = 1",
    ".kp = 1",
    "gains. = 1",
    "gains .kp = 1",
    "gains. kp = 1",
    "gains.k p = 1",
    "gains.k.p = 1",
    "gains-2.kp = 1",
    "gains.ké = 1",
    "gains.kp == 1",
    "gains.kp = 1 = 2",
    "gains.kp = 1 2",
    "gains.kp = - 1",
    "gains.kp = 1,02",
    "gains.kp = nan",
    "gains.kp = 1e10",
    "gains.kp = 0.0000000001",
    "gains.kp = 1\rgains.ki = 2",
    "gains.kp = 1\r# CR isn't a space",
    "\u{c}",
    "\u{a0}gains.kp = 1",
    "dropped gains.kp = 1",
    "gains: stored generation 1",
  )
  contents = "radar.bias = 1\r\n\n# a comment\n{line}\nalso malformed\n"
  expect words_for(each("gains", "radar", "thrust"), contents) fails Refusal.malformed(4)
}

test "odd bytes are only allowed in a comment" {
  odd: List<u8> = each([0xe9], [0], ['\r'], [0xef, 0xbb, 0xbf])
  expect words_for("gains", concat(["gains.kp = 1 # ", odd, "\n"])) == ["kp=1"]
  expect words_for("gains", concat(["gains.kp = 1", odd, "\r\n"])) fails Refusal.malformed(1)
  expect words_for("gains", concat([odd, "gains.kp = 1\n"])) fails Refusal.malformed(1)
}

test "a last line with no ending is malformed, whatever it holds" {
  last = each("gains.ki = 2", "gains.ki = 2\r", "radar.bias = 1", "gains.k", "# note", " ", "\r")
  expect words_for(each("gains", "thrust"), "gains.kp = 1\n{last}") fails Refusal.cut_short(2)
  expect words_for("gains", "gains\n{last}") fails Refusal.malformed(1)
}

test "the group's first marked line is named, unless any line is malformed" {
  mark = each("  # default", "#default", "\t#\t default \t")
  ending = each("\n", "\r\n")
  contents = "radar.bias = 1{mark}\ngains.ki = 1\ngains.kp = 99{mark}{ending}gains.kd = 1{mark}\n"
  expect words_for("gains", contents) fails Refusal.marked(3)
  expect words_for("gains", "{contents}radar\n") fails Refusal.malformed(5)
}

test "only a comment that's exactly default, on one of the group's lines, is a mark" {
  comment = each("", "Default", "defaults", "de fault", "# default", "default # ", "not default")
  expect words_for("gains", "# default\nradar.bias = 1 # default\ngains.kp = 1 #{comment}\n")
    == ["kp=1"]
}

table Gap | text: Str {
  empty   | ""
  space   | " "
  tab     | "\t"
  mixed   | " \t  "
}

type GroupName = gains | gains2 | g

// A line as someone might have typed it.
data Typed { setting: (GroupName, u8, Value)?, gaps: [Gap; 4], comment: List<u8>?, has_cr: Bool }

fn Typed.bytes(self) -> List<u8> {
  var line = Text(@gaps[0].text)
  if @setting is some((group, n, value)) {
    line.add("{group}.p_{n}{@gaps[1].text}={@gaps[2].text}{schema.value_text(value)}")
  }

  line.add(@gaps[3].text)
  comment = @comment else return line.into_bytes()
  concat([line, "#", comment.filter(byte => byte != '\n')])
}

// The word that this line has for `gains`.
fn Typed.word(self) -> Text? {
  if @setting is some((:gains, n, value)) { "p_{n}={schema.value_text(value)}" } else { none }
}

fn Typed.is_marked(self) -> Bool {
  line = @bytes()
  ended = if @has_cr { line[..] } else { line.strip_suffix("\r") else line }  // CR LF is an ending
  ended.cut('#').1 is some(comment)
    and comment.split_where(byte => byte == ' ' or byte == '\t').filter(word => not word.is_empty())
      == ["default".bytes]
}

test "however a listing is laid out, it gives just the group's values" (
  lines: List<Typed>,
  has_last_ending: Bool,
) {
  var contents = List<u8>(), expected = List<Text>(), marked = List<Int>()
  for i, line in lines {
    contents.extend(line.bytes())
    if i < lines.size - 1 or has_last_ending {
      contents.extend(if line.has_cr { "\r\n" } else { "\n" })
    }

    if line.word() is some(word) {
      expected.push(word)
      if line.is_marked() { marked.push(i + 1) }
    }
  }

  if not has_last_ending and lines.last() is some(last) and not last.bytes().is_empty() {
    expect words_for("gains", contents) fails Refusal.cut_short(lines.size)
  } else if marked.first() is some(line_number) {
    expect words_for("gains", contents) fails Refusal.marked(line_number)
  } else if expected.is_empty() {
    expect words_for("gains", contents) fails Refusal.no_lines("gains")
  } else {
    expect words_for("gains", contents) == expected
  }
}

test "wherever a listing is cut, it's refused or gives the first of the whole one's words" (
  lines: List<Typed>,
) {
  whole = lines.flat_map(line => concat([line.bytes(), if line.has_cr { "\r\n" } else { "\n" }]))
  all_words = lines.filter_map(line => line.word())
  for size in 0..whole.size {
    words = words_for("gains", whole[..size]) catch _ { continue }
    expect whole[size - 1] == '\n' and words == all_words.first_items(words.size)
  }
}
