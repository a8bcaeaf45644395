// Works out what a new schema's groups will hold, from the stored values and the upgrade's words.
import ./blocks { Block, Record }
import ./disk { Slots }
import ./schema { Group, Name, Value, full_name }
import ./voting { Decision }
import ./words { Words }

pub type Refusal =
  | file_failed
  | not_repaired(group: Text)
  | held(group: Text)
  | lost(group: Text)
  | bad_word(words.Refusal)
  | needs_drop(group: Text)
  | needs_value(parameter: Text)
  | no_longer_fits(parameter: Text, stored: Value)
  | value_not_needed(parameter: Text)
  | no_generations_left(group: Text)

Refusal is Shown {
  fn text(self) -> Text {
    match self {
      :file_failed => "a file couldn't be read or written, so this run's old schema is in force"
      :not_repaired(group) => "a copy of {group} couldn't be read or repaired"
      :held(group) => "{group} is held, so widen its range or set all of its parameters first"
      :lost(group) =>
        "{group} uses its defaults though a copy isn't blank, so restore or set it first"
      :bad_word(reason) => "{reason}"
      :needs_drop(group) =>
        "{group} has stored values and is gone, so rename it or give {group}=drop"
      :needs_value(parameter) => "{parameter} is new, so give it a value or rename another to it"
      :no_longer_fits(parameter, stored) => "{parameter} can't keep {schema.value_text(stored)}, which is out of range, so give it a value"
      :value_not_needed(parameter) =>
        "{parameter} can't be given a value, since it keeps its stored one or its group has none"
      :no_generations_left(group) => "the generation of {group} can't go any higher"
    }
  }
}

// Has every reason that was found, so that they can all be dealt with at once.
pub data Refusals { reasons: List<Refusal> } where not reasons.is_empty()

pub type Contents = defaults | unchanged(Record) | changed(Record)

// One group of the new schema.
pub data Entry {
  group: Group,
  contents: Contents,
  source: Int? = none,   // where its stored group is in the old schema
  kept: List<Int> = [],  // where the values that it carries over are in that group
}

// A stored value that was removed or replaced, under its old names.
pub data Dropped { group: Name, parameter: Name, value: Value }

// The entries are in the new schema's order, and the dropped values in the old one's.
pub data Plan { entries: List<Entry>, dropped: List<Dropped> }

// The new schema's parameter at `at` has the old one's name or was renamed from it, and so has or
// was its group.
spec fn is_heir(given: Words, group: Group, at: Int, old_group: Group, old_at: Int) -> Bool {
  group.parameters.get(at) is some(parameter)
    and old_group.parameters.get(old_at) is some(old_parameter)
    and (given.renames.get(group.name) else group.name) == old_group.name
    and (given.renames.get(full_name(group.name, parameter.name)) else parameter.name)
      == old_parameter.name
}

spec fn carries(given: Words, entry: Entry, old_group: Group, old_at: Int, value: Value) -> Bool {
  entry.contents is :unchanged(record) | :changed(record) and any at, had in record.values {
    had == value and is_heir(given, entry.group, at, old_group, old_at)
  }
}

spec fn lists(dropped: [Dropped], old_group: Group, old_at: Int, value: Value) -> Bool {
  old_group.parameters.get(old_at) is some(parameter) and any line in dropped {
    line.group == old_group.name and line.parameter == parameter.name and line.value == value
  }
}

// Every stored value is carried over exactly, or is listed as dropped.
spec fn loses_nothing(given: Words, decisions: [Decision], planned: Plan) -> Bool {
  every decision in decisions {
    if decision.choice is :stored(record, _) {
      every i, value in record.values {
        lists(planned.dropped, decision.group, i, value)
          or any entry in planned.entries { carries(given, entry, decision.group, i, value) }
      }
    }
  }
}

// The value was either stored for this parameter or given for it. So it's never a default, a
// clamped value or another parameter's.
spec fn is_own_value(
  given: Words,
  group: Group,
  at: Int,
  value: Value,
  old_group: Group,
  stored: Record,
) -> Bool {
  group.parameters.get(at) is some(parameter)
    and (given.values.get(full_name(group.name, parameter.name)) == value
      or any old_at, had in stored.values {
        had == value and is_heir(given, group, at, old_group, old_at)
      })
}

// The record will count as good under the new schema, and has only its own values.
spec fn is_faithful(
  given: Words,
  group: Group,
  record: Record,
  old_group: Group,
  stored: Record,
) -> Bool {
  record.layout == blocks.layout_of(group)
    and group.allows(record.values)
    and every at, value in record.values {
      is_own_value(given, group, at, value, old_group, stored)
    }
}

spec fn follows_from(given: Words, entry: Entry, old_group: Group, stored: Record) -> Bool {
  (every old_at in entry.kept {
    stored.values.get(old_at) is some(value) and carries(given, entry, old_group, old_at, value)
  })
    and match entry.contents {
      :defaults => false
      :unchanged(record) => is_faithful(given, entry.group, record, old_group, stored)
        and record.generation == stored.generation
        and record.values == stored.values
        and entry.group.name == old_group.name
        and entry.group.slot == old_group.slot
      :changed(record) => is_faithful(given, entry.group, record, old_group, stored)
        and record.generation == stored.generation + 1
    }
}

spec fn is_sound(given: Words, decisions: [Decision], entry: Entry) -> Bool {
  if entry.source is some(at) {
    decisions.get(at) is some(decision)
      and decision.choice is :stored(stored, _)
      and follows_from(given, entry, decision.group, stored)
  } else {
    entry.contents is :defaults
  }
}

// `decisions` has to be of the old schema's copies as they are after repair.
pub fn plan(decisions: [Decision], new_groups: [Group], texts: [Text]) -> Plan {
  // No copy is given up unless it's blank, or has the same values as the other two.
  claim if succeeds {
    every decision in decisions {
      decision.choice is :stored(_, :unanimous) or every each in decision.copies { each is :blank }
    }
  }

  claim if succeeds { result.entries.map(entry => entry.group) == new_groups }
  claim if succeeds {
    any words.parse(_, _, _) returned given {
      words.were_given(given, texts)
        and loses_nothing(given, decisions, result)
        and every entry in result.entries { is_sound(given, decisions, entry) }
    }
  }

  reasons = decisions.filter_map(decision => unsettled(decision))
  if not reasons.is_empty() { fail Refusals { reasons } }

  given = words.parse(texts, decisions.map(decision => decision.group), new_groups) catch e {
    fail Refusals { reasons: [:bad_word(e)] }
  }

  entries = entries_for(new_groups, decisions, given)
  Plan { entries, dropped: dropped_from(decisions, entries) }
}

fn entries_for(new_groups: [Group], decisions: [Decision], given: Words) -> List<Entry> {
  proved require every group in new_groups { words.are_in_range(given, group) }

  claim if succeeds { result.map(entry => entry.group) == new_groups }
  claim if succeeds {
    every entry in result { is_sound(given, decisions, entry) }
  }

  var entries = List<Entry>(), reasons = List<Refusal>()
  for group in new_groups {
    entry = entry_for(group, decisions, given) catch e {
      reasons.append(e.reasons)
      continue
    }

    entries.push(entry)
  }

  old_names = new_groups.map(group => given.old_group_name(group.name))
  for decision in decisions {
    name = decision.group.name
    if decision.choice is :stored(_, _) and not old_names.has(name) and not given.drops.has(name) {
      reasons.push(:needs_drop(name))
    }
  }

  if not reasons.is_empty() { fail Refusals { reasons } }
  entries
}

// An upgrade rewrites a group's three blocks, so they mustn't hold anything but the values in use.
fn unsettled(decision: Decision) -> Refusal? {
  name = decision.group.name
  if decision.copies.has(:unreadable) { return :not_repaired(name) }
  match decision.choice {
    :stored(_, :unanimous) => none
    :stored(_, _) => if decision.held_by() is none { :not_repaired(name) } else { :held(name) }
    :defaults => if decision.copies.all(each => each is :blank) { none } else { :lost(name) }
  }
}

fn entry_for(group: Group, decisions: [Decision], given: Words) -> Entry {
  proved require words.are_in_range(given, group)

  claim if succeeds { result.group == group and is_sound(given, decisions, result) }

  old_name = given.old_group_name(group.name)
  source = decisions.find_where(decision => decision.group.name == old_name)
  if source is some(at) and decisions[at].choice is :stored(record, _) {
    return Entry { ..carry(decisions[at].group, record, group, given), source }
  }

  var reasons = List<Refusal>()
  for parameter in group.parameters {
    name = full_name(group.name, parameter.name)
    if given.values.has(name) { reasons.push(:value_not_needed(name)) }
  }

  if not reasons.is_empty() { fail Refusals { reasons } }
  Entry { group, contents: :defaults }
}

fn carry(old_group: Group, stored: Record, group: Group, given: Words) -> Entry {
  require stored.values.size == old_group.parameters.size
  proved require given.old_group_name(group.name) == old_group.name
  proved require words.are_in_range(given, group)

  claim if succeeds {
    result.group == group and follows_from(given, result, old_group, stored)
  }

  var values = List<Value>(), kept = List<Int>(), reasons = List<Refusal>()
  for done, parameter in group.parameters {
    invariant not reasons.is_empty() or values.size == done
    invariant not reasons.is_empty() or every at, value in values {
      group.parameters[at].allows(value)
        and is_own_value(given, group, at, value, old_group, stored)
    }

    invariant not reasons.is_empty() or every old_at in kept {
      stored.values.get(old_at) is some(value) and any at, had in values {
        had == value and is_heir(given, group, at, old_group, old_at)
      }
    }

    name = full_name(group.name, parameter.name)
    old_name = given.old_parameter_name(group.name, parameter.name)
    source = old_group.parameters.find_where(each => each.name == old_name)
    if source is some(at) and parameter.allows(stored.values[at]) {
      if given.values.has(name) { reasons.push(:value_not_needed(name)) }
      values.push(stored.values[at])
      kept.push(at)
    } else if given.values.get(name) is some(value) {
      values.push(value)
    } else if source is some(at) {
      reasons.push(:no_longer_fits(name, stored.values[at]))
    } else {
      reasons.push(:needs_value(name))
    }
  }

  if not reasons.is_empty() { fail Refusals { reasons } }
  record = Record { layout: blocks.layout_of(group), generation: stored.generation, values }
  if has_same_place(old_group, group) and record.values == stored.values {
    return Entry { group, contents: :unchanged(record), kept }
  }

  generation = stored.generation.checked_add(1)
    else fail Refusals { reasons: [:no_generations_left(group.name)] }
  Entry { group, contents: :changed(Record { ..record, generation }), kept }
}

fn has_same_place(a: Group, b: Group) -> Bool {
  a.name == b.name and a.slot == b.slot and a.parameter_names() == b.parameter_names()
}

fn dropped_from(decisions: [Decision], entries: [Entry]) -> List<Dropped> {
  claim every at, decision in decisions {
    if decision.choice is :stored(record, _) {
      every i, value in record.values {
        lists(result, decision.group, i, value)
          or any entry in entries { entry.source == at and entry.kept.has(i) }
      }
    }
  }

  var dropped = List<Dropped>()
  for at, decision in decisions {
    :stored(record, _) = decision.choice else continue
    group = decision.group
    heir = entries.first_where(entry => entry.source == at)
    for i, value in record.values {
      if heir is some(entry) and entry.kept.has(i) { continue }
      dropped.push(Dropped { group: group.name, parameter: group.parameters[i].name, value })
    }
  }

  dropped
}

// Returns what each slot is to hold. One that neither schema uses is left as it is.
pub fn Plan.slots(self, old_groups: [Group]) -> Slots {
  proved require schema.have_own_slots(@entries.map(entry => entry.group))

  claim every entry in @entries {
    result[entry.group.slot] is some(block) and match entry.contents {
      :defaults => block == blocks.blank()
      :unchanged(record) | :changed(record) => blocks.holds(block, record)
    }
  }

  claim every slot in 0..1024 {
    if every entry in @entries { entry.group.slot != slot } {
      if any group in old_groups { group.slot == slot } {
        result[slot] == blocks.blank()
      } else {
        result[slot] is none
      }
    }
  }

  List.filled_by(schema.slot_count, slot => @block_for(slot, old_groups))
}

fn Plan.block_for(self, slot: Int, old_groups: [Group]) -> Block? {
  entry = @entries.first_where(each => each.group.slot == slot)
    else return if old_groups.any(group => group.slot == slot) { blocks.blank() } else { none }
  match entry.contents {
    :defaults => blocks.blank()
    :unchanged(record) | :changed(record) => blocks.encode(record)
  }
}
