// The phrases that refusals share. A module that can refuse a command has a `Refusal`, which is one
// reason, and is worded through `Shown`.
import ./schema { Value }

pub const number_limits: Str = "with at most 9 decimal places and under 9.2e9"

pub fn range_of(name: Str, min: Value, max: Value) -> Text {
  "the range of {name} is from {schema.value_text(min)} to {schema.value_text(max)}"
}

// Quotes and escapes what the user gave, unless it's a short, plain word.
pub fn quote_if_odd(given: Str) -> Text {
  // A LogLine does just that, except at its start, where it quotes any text.
  line: LogLine = " {given}"
  Text("{line}"[1..])
}
