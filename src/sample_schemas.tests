// The schemas that the tests share. The first three functions write JSON without checking it, so
// they can also make a bad one.

pub fn parameter_json(name: Str, default: Str, min: Str, max: Str) -> Text {
  "\{\"name\": \"{name}\", \"default\": {default}, \"min\": {min}, \"max\": {max}}"
}

pub fn group_json(name: Str, slot: Int, parameters: [Text]) -> Text {
  "\{\"name\": \"{name}\", \"slot\": {slot}, \"parameters\": [{parameters.join(", ")}]}"
}

pub fn schema_json(groups: [Text]) -> Text { "\{\"groups\": [{groups.join(", ")}]}\n" }

// The schema that most tests use, with a field for each thing that one of them edits.
pub data GainsSchema {
  gains_slot: Int = 0,
  max_kp: Int = 100,
  ki_name: Text = "ki",
  has_radar: Bool = true,
  radar_name: Text = "radar",
  radar_slot: Int = 1,
  bias_name: Text = "bias",
  max_bias: Int = 10,
}

pub fn GainsSchema.json(self) -> Text {
  gains = group_json("gains", @gains_slot, [
    parameter_json("kp", "1", "0", "{@max_kp}"),
    parameter_json(@ki_name, "2", "-100", "100"),
  ])
  radar =
    group_json(@radar_name, @radar_slot, [parameter_json(@bias_name, "0", "-10", "{@max_bias}")])
  if @has_radar { schema_json([gains, radar]) } else { schema_json([gains]) }
}

pub fn GainsSchema.with_slots_swapped(self) -> GainsSchema {
  GainsSchema { ..self, gains_slot: @radar_slot, radar_slot: @gains_slot }
}

pub const usual_schema = GainsSchema {}

// The value that's usually stored for kp, which is 50, doesn't fit these two.
pub const narrowed_schema = GainsSchema { max_kp: 40 }
pub const next_schema = narrowed_schema.with_slots_swapped()

// The schema for the tests that give a store's files byte by byte.
pub data LateralSchema { max_kp: Int = 5, max_ki: Int = 1, has_radar: Bool = false }

pub fn LateralSchema.json(self) -> Text {
  lateral = group_json("lateral", 0, [
    parameter_json("kp", "0.8", "0", "{@max_kp}"),
    parameter_json("ki", "0.05", "0", "{@max_ki}"),
  ])
  radar = group_json("radar", 1, [parameter_json("scale", "1", "0.9", "1.1")])
  if @has_radar { schema_json([lateral, radar]) } else { schema_json([lateral]) }
}
