// What a command tells its user: the values, a line for each group that wasn't in perfect health,
// how an update or an upgrade ended, and the exit code. The reason for a refusal is worded beside
// its type, and a problem with the files is worded where it's met.
import ./blocks { Record }
import ./diagnosis { Diagnosis, Fate }
import ./disk { InForce }
import ./schema { Group }
import ./upgrade { Dropped, Entry, Plan }
import ./voting { Choice, Condition, CopyId, Decision }

pub table Status | exit_code: u8 {
  healthy        | 0
  needs_repair   | 1
  refused        | 1
  unusable       | 2  // There's no folder, schema, FILE or NEW that the command can go by.
  used_defaults  | 3
  disk_failed    | 4
  output_lost    | 5
}

pub fn status(decisions: [Decision], has_disk_failed: Bool, is_repaired: Bool) -> Status {
  // No other news hides a use of defaults.
  claim (result.exit_code == 3) == any decision in decisions { decision.choice is :defaults }
  claim (result.exit_code == 4) == (has_disk_failed and result.exit_code != 3)
  claim (result.exit_code == 0)
    == (not has_disk_failed and every decision in decisions {
      decision.choice is :stored(_, basis)
        and (basis is :unanimous or (is_repaired and decision.held_by() is none))
    })

  if decisions.any(decision => decision.choice is :defaults) { return :used_defaults }
  if has_disk_failed { return :disk_failed }
  if decisions.any(decision => decision.held_by() is not none) { return :needs_repair }
  is_sound = decisions.all(decision => decision.choice is :stored(_, :unanimous))
  if is_sound or is_repaired { :healthy } else { :needs_repair }
}

// The group's line for its parameter at this position.
spec fn line_for(decision: Decision, i: Int) -> [u8] {
  parameter = decision.group.parameters.get(i) else return []
  start = "{decision.group.name}.{parameter.name} = "
  match decision.choice {
    :stored(record, _) => start + schema.value_text(record.values[i]) + "\n"
    :defaults => start + schema.value_text(parameter.default) + "  # default\n"
  }
}

// Returns a line for each parameter, such as "descent.kp = 0.8".
pub fn values(decision: Decision) -> Text {
  // Each chosen value is printed once, under its own name, and is marked just if it's a default.
  claim result == range_list(0, decision.group.parameters.size).flat_map(i => line_for(decision, i))

  group = decision.group
  mark = if decision.choice is :defaults { "  # default" } else { "" }
  var lines = ""
  for i, value in decision.values() {
    lines.add("{group.name}.{group.parameters[i].name} = {schema.value_text(value)}{mark}\n")
  }

  lines
}

pub fn interruption(group: Group, generation: u64, fate: Fate) -> Text {
  claim result.ends_with("kept") == (fate is :kept)
  claim result.ends_with("dropped") == (fate is :dropped)

  ending = match fate {
    :kept => "its values are kept"
    :dropped => "its values are dropped"
    :undecided => "its fate depends on a copy that can't be read"
  }

  "{group.name}: the update to generation {generation} was interrupted, and {ending}"
}

// The line names the group, and says how its values were chosen.
pub spec fn is_finding(line: [u8], decision: Decision) -> Bool {
  name = decision.group.name
  match decision.choice {
    :defaults => line.starts_with("{name}: using defaults (")
    :stored(_, :unanimous) => false
    :stored(record, :majority) =>
      line.starts_with("{name}: one copy outvoted, using generation {record.generation} (")
    :stored(record, :newest) => line.starts_with(
      "{name}: no majority, using the newest good copy, generation {record.generation} ("
    )
    :stored(record, :tie) => line.starts_with(
      "{name}: copies disagree, using the first with generation {record.generation} ("
    )
    :stored(record, :rebuilt) =>
      line.starts_with("{name}: rebuilt by bitwise vote, using generation {record.generation} (")
  }
}

// Says what was chosen and what each copy held, unless all three agreed.
pub fn finding(decision: Decision, diagnosis: Diagnosis) -> Text? {
  claim (result is none) == (decision.choice is :stored(_, :unanimous))
  claim if result is some(line) { is_finding(line, decision) }
  claim if result is some(line) {
    a = describe(decision.copies[0], decision.choice, diagnosis.torn == 0)
    b = describe(decision.copies[1], decision.choice, diagnosis.torn == 1)
    c = describe(decision.copies[2], decision.choice, diagnosis.torn == 2)
    line.ends_with("(a: {a}, b: {b}, c: {c})")
  }

  verdict = match decision.choice {
    :defaults => "using defaults"
    :stored(record, basis) => match basis {
      :unanimous => return none
      :majority => "one copy outvoted, using generation {record.generation}"
      :newest => "no majority, using the newest good copy, generation {record.generation}"
      :tie => "copies disagree, using the first with generation {record.generation}"
      :rebuilt => "rebuilt by bitwise vote, using generation {record.generation}"
    }
  }

  var copies = List<Text>()
  for id, condition in decision.copies {
    is_torn = diagnosis.torn == id
    copies.push("{voting.letter(id)}: {describe(condition, decision.choice, is_torn)}")
  }

  "{decision.group.name}: {verdict} ({copies.join(", ")})"
}

fn describe(condition: Condition, choice: Choice, is_torn: Bool) -> Text {
  claim (result == "good") == (choice is :stored(chosen, _) and condition == :good(chosen))
  claim (result == "corrupt") == (condition is :damaged and not is_torn)
  claim (result == "torn by an interrupted write") == (condition is :damaged and is_torn)

  match condition {
    :unreadable => "unreadable"
    :blank => "blank"
    :damaged => if is_torn { "torn by an interrupted write" } else { "corrupt" }
    :other_layout => "holds other parameters"
    :out_of_range(_) => "out of range"
    :good(record) => match choice {
      :stored(chosen, _) if record == chosen => "good"
      :stored(chosen, _) if record.generation == chosen.generation => "other values"
      else => "generation {record.generation}"
    }
  }
}

pub fn hold(group: Group, generation: u64) -> Text {
  "{group.name}: not repaired, since generation {generation} is newer but out of range"
}

pub fn repairs(group: Group, repaired: [CopyId]) -> Text {
  "{group.name}: repaired {repaired.map(id => voting.letter(id)).join(", then ")}"
}

pub fn stored(group: Group, record: Record) -> Text {
  "{group.name}: stored generation {record.generation}\n"
}

pub fn not_updated<R: Shown>(reason: R) -> Text { "params: not updated: {reason}" }

pub const failed_update: Str =
  "params: the update failed, and a later boot will either finish it or undo it"

spec fn line_that_drops(dropped: Dropped) -> [u8] {
  "dropped {dropped.group}.{dropped.parameter} = " + schema.value_text(dropped.value) + "\n"
}

// Returns a line for each group of the new schema, and then one for each value that was dropped.
pub fn upgraded(plan: Plan) -> Text {
  claim result.ends_with(plan.dropped.flat_map(dropped => line_that_drops(dropped)))

  plan.entries.map(entry => entry_line(entry)).join("")
    + plan.dropped.map(dropped => dropped_line(dropped)).join("")
}

fn entry_line(entry: Entry) -> Text {
  name = entry.group.name
  match entry.contents {
    :defaults => "{name}: using defaults\n"
    :unchanged(_) => "{name}: unchanged\n"
    :changed(record) => stored(entry.group, record)
  }
}

fn dropped_line(dropped: Dropped) -> Text {
  "dropped {dropped.group}.{dropped.parameter} = {schema.value_text(dropped.value)}\n"
}

pub fn not_upgraded<R: Shown>(reason: R) -> Text { "params: not upgraded: {reason}" }

pub table failed_upgrade(in_force: InForce?) -> Str {
  some(:old_schema) => "params: the upgrade failed, and the old schema is in force"
  some(:new_schema) => "params: the new schema is in force, and a later boot will finish the upgrade"
  none              => "params: the upgrade failed, and it isn't known which schema is in force"
}
