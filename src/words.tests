import ./samples { group_of }

fn parse_line(line: Str) -> Words {
  old_groups = [
    group_of("lateral", 0, "kp ki"),
    group_of("radar", 1, "scale bias"),
    group_of("lidar", 2, "gate"),
  ]
  new_groups = [
    group_of("lateral", 0, "kp kd kf"),
    group_of("altimeter", 1, "scale offset"),
    group_of("landing", 2, "cutoff"),
  ]
  parse(line.words().map(word => Text(word)), old_groups, new_groups)
}

test "each kind of word is read, in any order" {
  texts = ["altimeter.offset=@bias", "altimeter=@radar", "lateral.kd=0.3", "lidar=drop"]
  words = parse_line(each(texts.join(" "), texts.reversed().join(" ")))
  expect words.old_group_name("altimeter") == "radar"
  expect words.old_group_name("lateral") == "lateral"
  expect words.old_parameter_name("altimeter", "offset") == "bias"
  expect words.old_parameter_name("altimeter", "scale") == "scale"
  expect words.values.size == 1 and words.values.get("lateral.kd") == 0.3
  expect words.drops.keys() == ["lidar"]
}

test "a malformed word is refused" {
  word = each(
    "radar",
    "radar=",
    "radar=1",
    "radar=Drop",
    "lateral.ki=drop",
    "lateral.kd=",
    "lateral.kd=0.0000000001",
    "landing=@radar.bias",
    "lateral.kd=@radar.bias",
  )
  expect parse_line(word) fails Refusal.malformed(word)
}

fn refusal_of(line: Str) -> Refusal? {
  _ = parse_line(line) catch reason { return reason }
  none
}

test "a rename goes from a name that's gone to one that's new" {
  expect refusal_of("sonar=@radar") == :not_in_new("sonar")
  expect refusal_of("lateral=@radar") == :not_new("lateral")
  expect refusal_of("altimeter=@sonar") == :not_in_old("sonar")
  expect refusal_of("altimeter=@lateral") == :not_gone("lateral")
  expect refusal_of("lateral.kx=@ki") == :not_in_new("lateral.kx")
  expect refusal_of("lateral.kp=@ki") == :not_new("lateral.kp")
  expect refusal_of("lateral.kd=@bias") == :not_in_old("lateral.bias")
  expect refusal_of("lateral.kd=@kp") == :not_gone("lateral.kp")
}

test "a parameter is renamed under its group's new name" {
  expect refusal_of("altimeter.offset=@bias") == :not_in_old("altimeter.bias")
  expect refusal_of("altimeter=@radar radar.offset=@bias") == :not_in_new("radar.offset")
  expect refusal_of("altimeter=@radar altimeter.scale=@bias") == :not_new("altimeter.scale")
  expect refusal_of("altimeter=@radar altimeter.offset=@scale") == :not_gone("altimeter.scale")
}

test "only a group that's gone can be dropped" {
  expect refusal_of("lateral=drop") == :not_gone("lateral")
  expect refusal_of("landing=drop") == :not_in_old("landing")
}

test "a value is checked against the new schema" {
  expect refusal_of("lateral.kd=0 lateral.kf=10") is none
  expect refusal_of("lateral.kd=10.000000001") == :out_of_range("lateral.kd", 0, 10)
  expect refusal_of("lateral.ki=1") == :not_in_new("lateral.ki")
}

test "no group or parameter has two words" {
  expect refusal_of("radar=drop radar=drop") == :repeated("radar")
  expect refusal_of("radar=drop altimeter=@radar") == :repeated("radar")
  expect refusal_of("landing=@radar altimeter=@radar") == :repeated("radar")
  expect refusal_of("altimeter=@lidar altimeter=@radar") == :repeated("altimeter")
  expect refusal_of("lateral.kd=1 lateral.kd=1") == :repeated("lateral.kd")
  expect refusal_of("lateral.kd=@ki lateral.kd=1") == :repeated("lateral.kd")
  expect refusal_of("lateral.kd=@ki lateral.kf=@ki") == :repeated("lateral.ki")
}
