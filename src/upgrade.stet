// Works out what a new schema's groups will hold, from the stored values and the upgrade's words.
import ./blocks { Block, Record }
import ./disk { Slots }
import ./schema { Group, Name, Value }
import ./voting { Decision }
import ./words { Mistake, Words, full_name }

pub type Obstacle =
  | file_failed
  | not_repaired(group: Text)
  | held(group: Text)
  | lost(group: Text)
  | bad_word(Mistake)
  | needs_drop(group: Text)
  | needs_value(parameter: Text)
  | no_longer_fits(parameter: Text, stored: Value)
  | value_not_needed(parameter: Text)
  | no_generations_left(group: Text)

pub fn Obstacle.explain(self) -> Text {
  match self {
    :file_failed => "a file couldn't be read or written, so the old schema is in force"
    :not_repaired(group) => "a copy of {group} couldn't be read or repaired"
    :held(group) => "{group} is held, so widen its range or set all of its parameters first"
    :lost(group) =>
      "{group} uses its defaults though a copy isn't blank, so restore or set it first"
    :bad_word(mistake) => mistake.explain()
    :needs_drop(group) => "{group} has stored values and is gone, so rename it or give {group}=drop"
    :needs_value(parameter) => "{parameter} is new, so give it a value or rename another to it"
    :no_longer_fits(parameter, stored) => "{parameter} can't keep {schema.value_text(stored)}, which is out of range, so give it a value"
    :value_not_needed(parameter) =>
      "{parameter} can't be given a value, since it keeps its stored one or its group has none"
    :no_generations_left(group) => "the generation of {group} can't go any higher"
  }
}

// Has every obstacle that was found, so that they can all be dealt with at once.
pub data Refusal { obstacles: List<Obstacle> }

pub type Contents = defaults | unchanged(Record) | changed(Record)

// One group of the new schema. `kept` has the old positions of the values that it carries over.
pub data Entry { group: Group, contents: Contents, kept: List<Int> = [] }

// A stored value that was removed or replaced, under its old names.
pub data Dropped { group: Name, parameter: Name, value: Value }

// The entries are in the new schema's order, and the dropped values in the old one's.
pub data Plan { entries: List<Entry>, dropped: List<Dropped> }

// `decisions` has to be of the old schema's copies as they are after repair.
pub fn plan(decisions: [Decision], new_groups: [Group], texts: [Text]) -> Plan {
  var obstacles = decisions.filter_map(decision => unsettled(decision))
  if not obstacles.is_empty() { fail Refusal { obstacles } }

  given = words.parse(texts, decisions.map(decision => decision.group), new_groups) catch e {
    fail Refusal { obstacles: [:bad_word(e)] }
  }

  var entries = List<Entry>()
  for group in new_groups {
    entry = entry_for(group, decisions, given) catch refusal {
      obstacles.append(refusal.obstacles)
      continue
    }

    entries.push(entry)
  }

  old_names = new_groups.map(group => given.old_group_name(group.name))
  for decision in decisions {
    name = decision.group.name
    if decision.choice is :stored(_, _) and not old_names.has(name) and not given.drops.has(name) {
      obstacles.push(:needs_drop(name))
    }
  }

  if not obstacles.is_empty() { fail Refusal { obstacles } }
  dropped = decisions.flat_map(decision => dropped_from(decision, entries, given))
  Plan { entries, dropped }
}

// An upgrade rewrites a group's three blocks, so they mustn't hold anything but the values in use.
fn unsettled(decision: Decision) -> Obstacle? {
  name = decision.group.name
  if decision.copies.has(:unreadable) { return :not_repaired(name) }
  match decision.choice {
    :stored(_, :unanimous) => none
    :stored(_, _) => if decision.held_by() is none { :not_repaired(name) } else { :held(name) }
    :defaults => if decision.copies.all(each => each is :blank) { none } else { :lost(name) }
  }
}

fn entry_for(group: Group, decisions: [Decision], given: Words) -> Entry {
  old_name = given.old_group_name(group.name)
  source = decisions.first_where(decision => decision.group.name == old_name)
  if source is some(decision) and decision.choice is :stored(record, _) {
    return carry(decision.group, record, group, given)
  }

  var obstacles = List<Obstacle>()
  for parameter in group.parameters {
    name = full_name(group.name, parameter.name)
    if given.values.has(name) { obstacles.push(:value_not_needed(name)) }
  }

  if not obstacles.is_empty() { fail Refusal { obstacles } }
  Entry { group, contents: :defaults }
}

fn carry(old_group: Group, stored: Record, group: Group, given: Words) -> Entry {
  require stored.values.size == old_group.parameters.size

  var values = List<Value>(), kept = List<Int>(), obstacles = List<Obstacle>()
  for parameter in group.parameters {
    name = full_name(group.name, parameter.name)
    old_name = given.old_parameter_name(group.name, parameter.name)
    source = old_group.parameters.find_where(each => each.name == old_name)
    if source is some(at) and parameter.allows(stored.values[at]) {
      if given.values.has(name) { obstacles.push(:value_not_needed(name)) }
      values.push(stored.values[at])
      kept.push(at)
    } else if given.values.get(name) is some(value) {
      values.push(value)
    } else if source is some(at) {
      obstacles.push(:no_longer_fits(name, stored.values[at]))
    } else {
      obstacles.push(:needs_value(name))
    }
  }

  if not obstacles.is_empty() { fail Refusal { obstacles } }
  if has_same_place(old_group, group) and values == stored.values {
    return Entry { group, contents: :unchanged(stored), kept }
  }

  generation = stored.generation.checked_add(1)
    else fail Refusal { obstacles: [:no_generations_left(group.name)] }
  record = Record { layout: blocks.layout_of(group), generation, values }
  Entry { group, contents: :changed(record), kept }
}

fn has_same_place(a: Group, b: Group) -> Bool {
  a.name == b.name and a.slot == b.slot and a.parameter_names() == b.parameter_names()
}

fn dropped_from(decision: Decision, entries: [Entry], given: Words) -> List<Dropped> {
  :stored(record, _) = decision.choice else return []
  group = decision.group
  heir = entries.first_where(entry => given.old_group_name(entry.group.name) == group.name)
  var dropped = List<Dropped>()
  for i, value in record.values {
    if heir is some(entry) and entry.kept.has(i) { continue }
    dropped.push(Dropped { group: group.name, parameter: group.parameters[i].name, value })
  }

  dropped
}

// Returns what each slot is to hold. One that neither schema uses is left as it is.
pub fn Plan.slots(self, old_groups: [Group]) -> Slots {
  List.filled_by(schema.slot_count, slot => @block_for(slot, old_groups))
}

fn Plan.block_for(self, slot: Int, old_groups: [Group]) -> Block? {
  entry = @entries.first_where(each => each.group.slot == slot)
    else return if old_groups.any(group => group.slot == slot) { blocks.blank() } else { none }
  match entry.contents {
    :defaults => blocks.blank()
    :unchanged(record) | :changed(record) => blocks.encode(record)
  }
}
