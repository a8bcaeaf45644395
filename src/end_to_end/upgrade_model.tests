// A model of upgrades. It starts from what's to happen to each group and parameter, and works out
// from that the two schemas, the words and all that's to be printed.
import server/scenarios { run_command, write_file }
import ../main { put_schema, with_empty_store }
import ../sample_schemas { group_json, parameter_json, schema_json }

type ParameterEdit = keep | rename | remove | narrow

type GroupEdit = keep | rename | remove

data Edit {
  is_stored: Bool,
  group: GroupEdit,
  parameters: [ParameterEdit; 2],
  has_new_parameter: Bool,
  is_reversed: Bool,
}

data Model {
  old_groups: List<Text> = [],
  sets: List<Text> = [],
  new_groups: List<Text> = [],
  renames: List<Text> = [],
  needed: List<Text> = [],
  lines: List<Text> = [],
  dropped: Text = "",
  values: List<Text> = [],
}

// Group i starts in slot i, and a stored one has the values i1 and i2. A given value is always 5.
fn Model.add(edit self, i: Int, change: Edit, slot: Int) {
  old_name = "g{i}"
  name = if change.group is :rename { "h{i}" } else { old_name }
  @old_groups.push(
    group_json(old_name, i, ["p1", "p2"].map(p => parameter_json(p, "0", "0", "99")))
  )
  if change.is_stored { @sets.push("store set {old_name} p1={i}1 p2={i}2") }
  if change.group is :rename { @renames.push("{name}=@{old_name}") }
  if change.group is :remove and change.is_stored { @needed.push("{old_name}=drop") }

  var parameters = List<(Text, Text, Int?)>()  // each one's name, maximum and carried value
  for at, fate in change.parameters {
    n = at + 1
    value = 10 * i + n
    match if change.group is :remove { ParameterEdit.remove } else { fate } {
      :keep => parameters.push(("p{n}", "{value}", value))
      :rename => {
        parameters.push(("q{n}", "99", value))
        @renames.push("{name}.q{n}=@p{n}")
      }
      :narrow | :remove => {
        if fate is :narrow { parameters.push(("p{n}", "{value - 1}.999999999", none)) }
        if change.is_stored { @dropped.add("dropped {old_name}.p{n} = {value}\n") }
      }
    }
  }

  if change.group is :remove { return }
  if change.has_new_parameter or parameters.is_empty() { parameters.push(("r", "99", none)) }
  if change.is_reversed { parameters.reverse() }
  @new_groups.push(
    group_json(name, slot, parameters.map(((p, max, _)) => parameter_json(p, "0", "0", max)))
  )

  var values = ""
  for (p, _, carried) in parameters {
    if change.is_stored and carried is none { @needed.push("{name}.{p}=5") }
    values.add(
      "{name}.{p} = {if change.is_stored { "{carried else 5}" } else { "0  # default" }}\n"
    )
  }

  @values.push(values)
  is_same = change.group is :keep
    and slot == i
    and change.parameters == [:keep, :keep]
    and not change.has_new_parameter
    and not change.is_reversed
  @lines.push(
    if not change.is_stored {
      "{name}: using defaults\n"
    } else if is_same {
      "{name}: unchanged\n"
    } else {
      "{name}: stored generation 2\n"
    }
  )
}

test "any upgrade does as the model says, and names the words that it lacks" (
  edits: [Edit; 3],
  shift: u8,
  are_groups_reversed: Bool,
) with scenarios {
  set_time_limit(120s)
  var model = Model {}
  for at, change in edits { model.add(at + 1, change, (at + 1 + Int(shift)) % 4) }
  var order = List.filled_by(model.lines.size, i => i)
  if are_groups_reversed { order.reverse() }
  with_empty_store(() => {
    put_schema(schema_json(model.old_groups))
    for command in model.sets { expect run_command(command).exit_code == 0 }
    write_file("next.json", schema_json(order.map(i => model.new_groups[i])))

    start: List<Text> = ["store upgrade next.json"]
    if not model.needed.is_empty() {
      refused = run_command((start + model.renames).join(" "))
      reasons =
        refused.stderr.lines().filter_map(line => line.strip_prefix("params: not upgraded: "))
      expect refused.exit_code == 1 and refused.stdout == ""
      expect reasons.map(reason => Text(reason.cut(' ').0)).sorted()
        == model.needed.map(word => Text(word.cut('=').0)).sorted()
    }

    result = run_command((start + model.needed + model.renames.reversed()).join(" "))
    expect result.exit_code == 0
    expect result.stdout == order.map(i => model.lines[i]).join("") + model.dropped
    checked = run_command("store check")
    expect checked.stdout == order.map(i => model.values[i]).join("")
    expect checked.stderr.lines().all(line => line.ends_with("(a: blank, b: blank, c: blank)"))
  })
}
