// What the program tells its user: the values, a line for each group that wasn't in perfect
// health, and the exit code.
import ./diagnosis { Diagnosis }
import ./schema { Group }
import ./voting { Choice, Condition, CopyId, Decision }

pub table Status | exit_code: u8 {
  healthy        | 0
  needs_repair   | 1
  used_defaults  | 3
  disk_failed    | 4
}

pub fn status(decisions: [Decision], has_disk_failed: Bool, is_repaired: Bool) -> Status {
  // No other news hides a use of defaults.
  claim (result.exit_code == 3) == any decision in decisions { decision.choice is :defaults }

  if decisions.any(decision => decision.choice is :defaults) { return :used_defaults }
  if has_disk_failed { return :disk_failed }
  is_sound = decisions.all(decision => decision.choice is :stored(_, :unanimous))
  if is_sound or is_repaired { :healthy } else { :needs_repair }
}

// Returns a line for each parameter, such as "descent.kp = 0.8".
pub fn values(decision: Decision) -> Text {
  group = decision.group
  mark = if decision.choice is :defaults { "  # default" } else { "" }
  var lines = ""
  for i, value in decision.values() {
    lines.add("{group.name}.{group.parameters[i].name} = {schema.value_text(value)}{mark}\n")
  }

  lines
}

pub fn interruption(decision: Decision, generation: u64) -> Text {
  is_used = decision.choice is :stored(record, _) and record.generation == generation
  fate = if is_used { "its values are kept" } else { "its values are dropped" }
  "{decision.group.name}: the update to generation {generation} was interrupted, and {fate}"
}

// Says what was chosen and what each copy held, unless all three agreed.
pub fn finding(decision: Decision, diagnosis: Diagnosis) -> Text? {
  claim (result is none) == (decision.choice is :stored(_, :unanimous))

  verdict = match decision.choice {
    :defaults => "using defaults"
    :stored(record, basis) => match basis {
      :unanimous => return none
      :majority => "one copy outvoted, using generation {record.generation}"
      :newest => "no majority, using the newest good copy, generation {record.generation}"
      :tie => "copies disagree, using the first with generation {record.generation}"
      :rebuilt => "rebuilt by bitwise vote, using generation {record.generation}"
    }
  }

  var copies = List<Text>()
  for id, condition in decision.copies {
    is_torn = diagnosis.torn == id
    copies.push("{voting.letter(id)}: {describe(condition, decision.choice, is_torn)}")
  }

  "{decision.group.name}: {verdict} ({copies.join(", ")})"
}

fn describe(condition: Condition, choice: Choice, is_torn: Bool) -> Text {
  match condition {
    :unreadable => "unreadable"
    :blank => "blank"
    :damaged => if is_torn { "torn by an interrupted write" } else { "corrupt" }
    :other_layout => "holds other parameters"
    :out_of_range(_) => "out of range"
    :good(record) => match choice {
      :stored(chosen, _) if record == chosen => "good"
      :stored(chosen, _) if record.generation == chosen.generation => "other values"
      else => "generation {record.generation}"
    }
  }
}

pub fn repairs(group: Group, repaired: [CopyId]) -> Text {
  "{group.name}: repaired {repaired.map(id => voting.letter(id)).join(", then ")}"
}
