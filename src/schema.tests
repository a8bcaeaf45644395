const gain: Str = `{"name": "gain", "default": 0.5, "min": 0, "max": 1}`

fn group_json(name: Str = "g", slot: Int = 0, parameters: Str = gain) -> Text {
  "\{\"name\": \"{name}\", \"slot\": {slot}, \"parameters\": [{parameters}]}"
}

fn parse_groups(groups: [Text]) -> List<Group> { parse("\{\"groups\": [{groups.join(",")}]}") }

test "a range includes both of its ends" {
  group = parse_groups([group_json()])[0]
  expect group.defaults() == [0.5]
  expect group.allows([0]) and group.allows([1])
  expect not group.allows([-0.000000001]) and not group.allows([1.000000001])
  expect not group.allows([]) and not group.allows([0, 0])
}

test "names and slots can't be used twice" {
  expect parse_groups([group_json(), group_json(slot: 1)]) fails Duplicate.group("g")
  expect parse_groups([group_json(), group_json("h")]) fails Duplicate.slot(0)
  expect parse_groups([group_json(parameters: "{gain},{gain}")]) fails Duplicate.parameter("g.gain")
  expect parse_groups([group_json(), group_json("h", 1023)]) succeeds
}

test "a group that makes no sense is refused" {
  groups: List<Text> = [
    group_json(""),
    group_json("a.b"),
    group_json(slot: -1),
    group_json(slot: 1024),
    group_json(parameters: ""),
    group_json(parameters: gain.replace("0.5", "1.5")),
    group_json(parameters: gain.replace("0.5", "0.0000000001")),
    group_json(parameters: gain.replace("max", "maximum")),
  ]
  for group in groups { expect parse_groups([group]) fails json.Error { .. } }
}

test value_text {
  0           => "0"
  100         => "100"
  -0.25       => "-0.25"
  0.000000001 => "0.000000001"
}

// The claims on what's printed take this function's word for a value's digits.
test "a value's text reads back as that value" (units: Int) {
  value = Value.units(each(units, Int.min_value(), Int.max_value()))
  expect Value.read(value_text(value)) == value
}
