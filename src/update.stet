// Gives one group new values, by writing a new generation to each copy in turn.
import ./blocks { Record }
import ./medium { Medium, Write }
import ./schema { Group, Slot, Value }
import ./voting { Decision }
import ./wording { number_limits, quote_if_odd, range_of }

pub type Refusal =
  | unknown_group(Text)
  | unknown_parameter(Text)
  | malformed(Text)
  | repeated(Text)
  | out_of_range(name: Text, min: Value, max: Value)
  | needs_every_value
  | held
  | not_repaired
  | no_generations_left

Refusal is Shown {
  fn text(self) -> Text {
    match self {
      :unknown_group(name) => "there's no group named {quote_if_odd(name)}"
      :unknown_parameter(name) => "the group has no parameter named {quote_if_odd(name)}"
      :malformed(word) => "{quoted_line(word)} isn't NAME=NUMBER, {number_limits}"
      :repeated(name) => "the parameter {quote_if_odd(name)} is given twice"
      :out_of_range(name, min, max) => range_of(quote_if_odd(name), min, max)
      :needs_every_value => "the group has no stored values, so give every one of its parameters"
      :held =>
        "the group has newer values that are out of range, so give every one of its parameters"
      :not_repaired => "a copy of the group couldn't be read or repaired"
      :no_generations_left => "the group's generation can't go any higher"
    }
  }
}

// Returns the named group's position.
pub fn find_group(groups: [Group], name: Str) -> Int {
  groups.find_where(group => group.name == name) else fail Refusal.unknown_group(name)
}

spec fn are_in_range(group: Group, changes: [Value?]) -> Bool {
  changes.size == group.parameters.size and every i, change in changes {
    if change is some(value) { group.parameters[i].min <= value <= group.parameters[i].max }
  }
}

// The word gives this value to the parameter that has this name.
fn assigns(word: Str, name: Str, value: Value) -> Bool {
  word.cut('=') is (before, some(number)) and before == name and Value.read(number) == value
}

// Reads words such as "kp=0.9". Returns each parameter's new value, or none if it's to stay.
pub fn parse_changes(group: Group, words: [Text]) -> List<Value?> {
  claim if succeeds { are_in_range(group, result) }

  // Each new value was given under that parameter's name, and no word is ignored.
  claim if succeeds {
    every i, change in result {
      if change is some(value) {
        any word in words { assigns(word, group.parameters[i].name, value) }
      }
    }
  }

  claim if succeeds { result.count(change => change is not none) == words.size }
  claim if succeeds {
    every word in words {
      any i, change in result {
        change is some(value) and assigns(word, group.parameters[i].name, value)
      }
    }
  }

  var changes: List<Value?> = List.filled(group.parameters.size, none)
  for word in words {
    (name, some(number)) = word.cut('=') else fail Refusal.malformed(word)
    i = group.parameters.find_where(parameter => parameter.name == name)
      else fail Refusal.unknown_parameter(name)
    value = Value.read(number) else fail Refusal.malformed(word)
    parameter = group.parameters[i]
    if not parameter.allows(value) {
      fail Refusal.out_of_range(name, parameter.min, parameter.max)
    }

    if changes[i] is not none { fail Refusal.repeated(name) }
    changes[i] = value
  }

  changes
}

// Refuses an update of a held group, if it's going to be refused, before any copy is given up.
pub fn check_held(held_by: u64, changes: [Value?]) {
  claim fails == (changes.has(none) or held_by == u64.max_value())

  if changes.has(none) { fail Refusal.held }
  if held_by == u64.max_value() { fail Refusal.no_generations_left }
}

// Returns the record that all three copies now have, or none if a write failed. `decision` has to
// be of the copies as they are after repair. `held_by` is the generation that held the group before
// that, if any did.
pub fn apply(decision: Decision, changes: [Value?], held_by: u64?) -> Record? {
  require changes.size == decision.group.parameters.size

  // The record that follows from this decision is written to this decision's slot.
  claim before write(slot, record) {
    slot == decision.group.slot and any next_record(from, given, held) returned next {
      from == decision and given == changes and held == held_by and next == record
    }
  }

  // A copy that only a range rules out is only overwritten if the whole group is given.
  claim before write(_, _) {
    if decision.copies.any(each => each is :out_of_range(_)) { not changes.has(none) }
  }

  claim if succeeds and result is some(record) { write(record: record) returned true }
  claim if succeeds and result is none { write returned false }
  claim if fails { write never called }
  claim write.calls.size <= 1
  claim never uses Medium except [write]

  record = next_record(decision, changes, held_by)
  if write(decision.group.slot, record) { record } else { none }
}

fn next_record(decision: Decision, changes: [Value?], held_by: u64?) -> Record {
  require changes.size == decision.group.parameters.size

  // Each value is the one that was asked for, or else the stored one. So a default never slips
  // into a stored group, where it would no longer be reported.
  claim if succeeds {
    result.values.size == changes.size and every i, change in changes {
      if change is some(value) {
        result.values[i] == value
      } else {
        decision.choice is :stored(current, _) and current.values.get(i) == result.values[i]
      }
    }
  }

  // The record will count as good, as long as the values that were asked for are in range.
  claim if succeeds and are_in_range(decision.group, changes) {
    result.layout == blocks.layout_of(decision.group) and decision.group.allows(result.values)
  }

  // The update starts from three copies that agree, or from none that's of use, and outranks them.
  claim if succeeds { decision.choice is :stored(_, :unanimous) | :defaults }
  claim if succeeds {
    every condition in decision.copies {
      condition is not :unreadable
        and if condition is :good(had) | :out_of_range(had) { had.generation < result.generation }
    }
  }

  // It also outranks the copies that held the group, in case one comes back from a backup.
  claim if succeeds and held_by is some(newer) { newer < result.generation }

  if decision.copies.has(:unreadable) { fail Refusal.not_repaired }
  current: List<Value> = match decision.choice {
    :stored(record, :unanimous) => record.values
    :stored(_, _) => fail Refusal.not_repaired
    :defaults => []
  }

  var values = List<Value>()
  for i, change in changes {
    values.push(change else current.get(i) else fail Refusal.needs_every_value)
  }

  // A wider range could make an out-of-range copy good again, so its generation counts too.
  var latest = held_by else 0
  for condition in decision.copies {
    if condition is :good(had) | :out_of_range(had) { latest = max(latest, had.generation) }
  }

  generation = latest.checked_add(1) else fail Refusal.no_generations_left
  Record { layout: blocks.layout_of(decision.group), generation, values }
}

// Returns whether all three copies have the record. It stops at a failure, which may have spoiled
// one copy, so as not to spoil another.
fn write(slot: Slot, record: Record) -> Bool {
  // The copies are written in order, each only once those before it are on the disk.
  claim before Medium.overwrite(target, block) {
    target.id == Medium.overwrite.calls.size
      and target.slot == slot
      and blocks.holds(block, record)
      and every Medium.overwrite(_, _) returned outcome { outcome is :stored }
  }

  claim result
    == (Medium.overwrite.calls.size == 3
      and every Medium.overwrite(_, _) returned outcome { outcome is :stored })

  block = blocks.encode(record)
  checksum = blocks.checksum_of(record)
  for id in 0..3 {
    target = Write { purpose: :update(record.generation), id, slot, checksum }
    if Medium.overwrite(target, block) is not :stored { return false }
  }

  true
}
