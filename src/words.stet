// The words of an upgrade, which say what was renamed, what's given up and which values are given.
import ./schema { Group, Value, full_name }
import ./wording { number_limits, range_of }

// A parameter is named as in "radar.scale", with its group's new name.
pub type Words {
  pub readonly renames: Map<Text, Text> = Map(),  // from a new name to what followed its @
  pub readonly values: Map<Text, Value> = Map(),
  pub readonly drops: Set<Text> = Set(),
}

pub type Refusal =
  | malformed(Text)
  | repeated(Text)
  | not_in_old(Text)
  | not_in_new(Text)
  | not_new(Text)
  | not_gone(Text)
  | out_of_range(name: Text, min: Value, max: Value)

Refusal is Shown {
  fn text(self) -> Text {
    match self {
      :malformed(word) =>
        "\"{word}\" isn't NAME=@NAME, GROUP=drop or GROUP.NAME=NUMBER, {number_limits}"
      :repeated(name) => "there's more than one word for {name}"
      :not_in_old(name) => "there's no {name} to rename or drop"
      :not_in_new(name) => "there's no {name} in the schema that was given"
      :not_new(name) => "{name} isn't new, so nothing can be renamed to it"
      :not_gone(name) => "{name} isn't gone, so it can't be renamed or dropped"
      :out_of_range(name, min, max) => range_of(name, min, max)
    }
  }
}

// Returns the name that a group of the new schema has in the old one, if it's there at all.
pub fn Words.old_group_name(self, group: Str) -> Text { @renames.get(group) else group }

pub fn Words.old_parameter_name(self, group: Str, parameter: Str) -> Text {
  @renames.get(full_name(group, parameter)) else parameter
}

// Each rename and each value comes from a word with that name.
pub spec fn were_given(words: Words, texts: [Text]) -> Bool {
  (every name, old_name in words.renames {
    any text in texts {
      text.cut('=') is (left, some(right)) and left == name and right.strip_prefix("@") == old_name
    }
  })
    and every name, value in words.values {
      any text in texts {
        text.cut('=') is (left, some(right)) and left == name and Value.read(right) == value
      }
    }
}

pub spec fn are_in_range(words: Words, group: Group) -> Bool {
  every parameter in group.parameters {
    if words.values.get(full_name(group.name, parameter.name)) is some(value) {
      parameter.min <= value <= parameter.max
    }
  }
}

// Reads the words, and checks all that doesn't depend on the stored values.
pub fn parse(texts: [Text], old_groups: [Group], new_groups: [Group]) -> Words {
  claim if succeeds { were_given(result, texts) }
  claim if succeeds {
    every group in new_groups { are_in_range(result, group) }
  }

  words = split(texts)
  words.check_names(names_in(old_groups), names_in(new_groups))
  words.check_ranges(new_groups)
  words
}

fn split(texts: [Text]) -> Words {
  claim if succeeds { were_given(result, texts) }

  var words = Words {}, seen = Set<Text>()
  for text in texts {
    (name, some(rest)) = text.cut('=') else fail Refusal.malformed(text)
    if not seen.add(name) { fail Refusal.repeated(name) }
    if rest.strip_prefix("@") is some(old_name) {
      // A dot would let a group be renamed from a parameter.
      if old_name.has('.') { fail Refusal.malformed(text) }
      words.renames[name] = old_name
    } else if name.has('.') {
      words.values[name] = Value.read(rest) else fail Refusal.malformed(text)
    } else {
      if rest != "drop" { fail Refusal.malformed(text) }
      words.drops.add(name)
    }
  }

  words
}

// The name of every group, and the full name of every parameter.
fn names_in(groups: [Group]) -> Set<Text> {
  var names = Set<Text>()
  for group in groups {
    names.add(group.name)
    for parameter in group.parameters { names.add(full_name(group.name, parameter.name)) }
  }

  names
}

// Spells a name with its group's old name.
fn Words.in_old_group(self, name: Str) -> Text {
  (group, some(parameter)) = name.cut('.') else return name
  full_name(@old_group_name(group), parameter)
}

fn Words.check_names(self, old_names: Set<Text>, new_names: Set<Text>) {
  var gone = @drops.keys()
  for name, old_name in @renames {
    if not new_names.has(name) { fail Refusal.not_in_new(name) }
    if old_names.has(@in_old_group(name)) { fail Refusal.not_new(name) }
    (group, parameter) = name.cut('.')
    gone.push(if parameter is none { old_name } else { full_name(group, old_name) })
  }

  var seen = Set<Text>()
  for name in gone {
    if not old_names.has(@in_old_group(name)) { fail Refusal.not_in_old(name) }
    if new_names.has(name) { fail Refusal.not_gone(name) }
    if not seen.add(name) { fail Refusal.repeated(name) }
  }

  for name, _ in @values {
    if not new_names.has(name) { fail Refusal.not_in_new(name) }
  }
}

fn Words.check_ranges(self, new_groups: [Group]) {
  claim succeeds == every group in new_groups { are_in_range(self, group) }

  for group in new_groups {
    for parameter in group.parameters {
      name = full_name(group.name, parameter.name)
      if @values.get(name) is some(value) and not parameter.allows(value) {
        fail Refusal.out_of_range(name, parameter.min, parameter.max)
      }
    }
  }
}
