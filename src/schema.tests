import ./sample_schemas { group_json, parameter_json, schema_json }

const gain = parameter_json("gain", "0.5", "0", "1")

fn parse_groups(groups: [Text]) -> List<Group> { parse(schema_json(groups)) }

test "a range includes both of its ends" {
  group = parse_groups([group_json("g", 0, [gain])])[0]
  expect group.defaults() == [0.5]
  expect group.allows([0]) and group.allows([1])
  expect not group.allows([-0.000000001]) and not group.allows([1.000000001])
  expect not group.allows([]) and not group.allows([0, 0])
}

test "names and slots can't be used twice" {
  first = group_json("g", 0, [gain])
  expect parse_groups([first, group_json("g", 1, [gain])]) fails Duplicate.group("g")
  expect parse_groups([first, group_json("h", 0, [gain])]) fails Duplicate.slot(0)
  expect parse_groups([group_json("g", 0, [gain, gain])]) fails Duplicate.parameter("g.gain")
  expect parse_groups([first, group_json("h", 1023, [gain])]) succeeds
}

test "a group that makes no sense is refused" {
  groups: List<Text> = [
    group_json("", 0, [gain]),
    group_json("a.b", 0, [gain]),
    group_json("g", -1, [gain]),
    group_json("g", 1024, [gain]),
    group_json("g", 0, []),
    group_json("g", 0, [parameter_json("gain", "1.5", "0", "1")]),
    group_json("g", 0, [parameter_json("gain", "0.0000000001", "0", "1")]),
    group_json("g", 0, [`{"name": "gain", "default": 0.5, "min": 0, "maximum": 1}`]),
  ]
  for group in groups { expect parse_groups([group]) fails json.Error { .. } }
}

test value_text {
  0           => "0"
  100         => "100"
  -0.25       => "-0.25"
  0.000000001 => "0.000000001"
}

// The claims on what's printed take this function's word for a value's digits.
test "a value's text reads back as that value" (units: Int) {
  value = Value.units(each(units, Int.min_value(), Int.max_value()))
  expect Value.read(value_text(value)) == value
}
