// The groups of related parameters, with each parameter's default and allowed range.
import json { Json }

pub type Value = Decimal(9)

// A group's place in each of the three files. It's given explicitly, so that adding, removing or
// reordering groups never moves the others.
pub const slot_count = 1024
pub type Slot = Int where 0 <= it < slot_count

// A group has to fit in one block of a file.
pub const max_parameters = 500

pub type Name = Text where is_name(it), "must be one or more letters, digits and underscores"

pub data Parameter is Json { name: Name, default: Value, min: Value, max: Value }
  where min <= default <= max, "the default must be from min to max"

pub data Group is Json { name: Name, slot: Slot, parameters: List<Parameter> }
  where 1 <= parameters.size <= max_parameters, "a group must have from 1 to 500 parameters"

data Schema is Json { groups: List<Group> }

pub type Duplicate = group(Text) | slot(Int) | parameter(Text)

Duplicate is Shown {
  fn text(self) -> LogLine {
    match self {
      :group(name) => "two groups are named {name}"
      :slot(slot) => "two groups have slot {slot}"
      :parameter(name) => "two parameters are named {name}"
    }
  }
}

pub fn is_name(text: Str) -> Bool {
  not text.is_empty() and text.bytes.all(byte => byte.is_letter() or byte.is_digit() or byte == '_')
}

// No two groups share a slot, where writing one would destroy the other.
pub spec fn have_own_slots(groups: [Group]) -> Bool {
  every j in 0..groups.size {
    every i in 0..j { groups[i].slot != groups[j].slot }
  }
}

pub fn parse(contents: [u8]) -> List<Group> {
  claim if succeeds { have_own_slots(result) }

  schema = json.decode_strict<Schema>(contents)
  var names = Set<Text>(), slots = Set<Int>()
  for group in schema.groups {
    if not names.add(group.name) { fail Duplicate.group(group.name) }
    if not slots.add(group.slot) { fail Duplicate.slot(group.slot) }
    for parameter in group.parameters {
      name = full_name(group.name, parameter.name)
      if not names.add(name) { fail Duplicate.parameter(name) }
    }
  }

  schema.groups
}

pub fn Parameter.allows(self, value: Value) -> Bool { @min <= value <= @max }

// Returns whether there's one value for each parameter, and each is in its range.
pub fn Group.allows(self, values: [Value]) -> Bool {
  values.size == @parameters.size and every i in 0..values.size { @parameters[i].allows(values[i]) }
}

pub fn Group.parameter_names(self) -> List<Text> {
  @parameters.map(parameter => Text(parameter.name))
}

pub fn Group.defaults(self) -> List<Value> {
  claim @allows(result)

  @parameters.map(parameter => parameter.default)
}

pub fn value_text(value: Value) -> Text { value.text().without_trailing_zeros() }

pub fn full_name(group: Str, parameter: Str) -> Text { "{group}.{parameter}" }
