import ./samples { flipped, group_of }

fn lateral() -> Group { group_of("lateral", 0, "kp ki") }
fn radar() -> Group { group_of("radar", 1, "scale bias") }
fn touchdown() -> Group { group_of("touchdown", 2, "cutoff") }

fn record_of(group: Group, generation: u64, values: List<Value>) -> Record {
  Record { layout: blocks.layout_of(group), generation, values }
}

fn healthy(group: Group, generation: u64, values: List<Value>) -> Decision {
  block = blocks.encode(record_of(group, generation, values))
  voting.decide(group, [block, block, block])
}

fn never_set(group: Group) -> Decision {
  voting.decide(group, [blocks.blank(), blocks.blank(), blocks.blank()])
}

fn old_store() -> List<Decision> {
  [healthy(lateral(), 2, [5, 1]), healthy(radar(), 7, [3, 4]), never_set(touchdown())]
}

fn plan_for(new_groups: [Group], line: Str = "") -> Plan {
  plan(old_store(), new_groups, line.words().map(word => Text(word)))
}

fn Plan.contents(self) -> List<Contents> { @entries.map(entry => entry.contents) }

test "a group is unchanged by its place in the list, or by a range that its values fit" {
  planned = plan_for([touchdown(), radar(), group_of("lateral", 0, "kp ki", max: 5)])
  expect planned.dropped == []
    and planned.contents() == [
      :defaults,
      :unchanged(record_of(radar(), 7, [3, 4])),
      :unchanged(record_of(lateral(), 2, [5, 1])),
    ]
}

fn expect_lateral(group: Group, line: Str, values: List<Value>, dropped: [(Name, Value)] = []) {
  planned = plan_for([group, radar()], line)
  expect planned.contents()[0] == :changed(record_of(group, 3, values))
  expect planned.dropped
    == dropped.map(((parameter, value)) => Dropped { group: "lateral", parameter, value })
}

test "any other change gives a group its next generation" {
  expect_lateral(group_of("lateral", 2, "kp ki"), "", [5, 1])
  expect_lateral(group_of("lateral", 0, "ki kp"), "", [1, 5])
  expect_lateral(group_of("sideways", 0, "kp ki"), "sideways=@lateral", [5, 1])
  expect_lateral(group_of("lateral", 0, "kp gain"), "lateral.gain=@ki", [5, 1])
  expect_lateral(group_of("lateral", 0, "kd kp ki"), "lateral.kd=2", [2, 5, 1])
}

test "a value that's removed or replaced is listed, even if another parameter is given it" {
  expect_lateral(group_of("lateral", 0, "ki"), "", [1], [("kp", 5)])
  expect_lateral(group_of("lateral", 0, "kp ki", max: 4), "lateral.kp=4", [4, 1], [("kp", 5)])
  expect_lateral(group_of("lateral", 0, "kp kd"), "lateral.kd=1", [5, 1], [("ki", 1)])
}

test "dropped values have their old names, and come in the old order" {
  planned = plan_for([group_of("altimeter", 0, "bias")], "altimeter=@radar lateral=drop")
  expect planned.dropped == [
    Dropped { group: "lateral", parameter: "kp", value: 5 },
    Dropped { group: "lateral", parameter: "ki", value: 1 },
    Dropped { group: "radar", parameter: "scale", value: 3 },
  ]
}

test "a group that was never set needs no words, but may be renamed or dropped" {
  line = each("", "touchdown=drop", "landing=@touchdown", "landing=@touchdown landing.low=@cutoff")
  planned = plan_for([lateral(), radar(), group_of("landing", 2, "low sink")], line)
  expect planned.contents()[2] == :defaults and planned.dropped == []
}

test "every missing word is named at once" {
  expect plan_for([group_of("lateral", 0, "kd kp ki kf", max: 4)]) fails Refusals {
    reasons: [
      :needs_value("lateral.kd"),
      :no_longer_fits("lateral.kp", 5),
      :needs_value("lateral.kf"),
      :needs_drop("radar"),
    ],
  }
}

test "a renamed value has to fit too" {
  expect plan_for(
    [group_of("lateral", 0, "gain ki", max: 4), radar()],
    "lateral.gain=@kp",
  ) fails Refusals { reasons: [:no_longer_fits("lateral.gain", 5)] }
}

test "a value is only allowed where it's needed" {
  name = each("lateral.kp", "touchdown.cutoff", "touchdown.sink", "landing.low")
  groups = [
    lateral(),
    radar(),
    group_of("touchdown", 2, "cutoff sink"),
    group_of("landing", 3, "low"),
  ]
  expect plan_for(groups, "{name}=5") fails Refusals { reasons: [:value_not_needed(name)] }
}

test "only a group that changes needs a generation" {
  last = [healthy(lateral(), u64.max_value(), [5, 1])]
  expect plan(last, [lateral()], []) succeeds
  expect plan(last, [group_of("lateral", 1, "kp ki")], []) fails Refusals {
    reasons: [:no_generations_left("lateral")],
  }
}

test "a group that isn't settled is named, even if it's to be dropped" {
  good = blocks.encode(record_of(lateral(), 2, [5, 1]))
  newer = blocks.encode(record_of(lateral(), 3, [11, 1]))
  foreign = blocks.encode(record_of(radar(), 1, [3, 4]))
  blank = blocks.blank()
  cases: List<(voting.Readings, Refusal)> = [
    ([newer, newer, good], :held("lateral")),
    ([newer, newer, newer], :lost("lateral")),
    ([blank, foreign, blank], :lost("lateral")),
    ([blank, blank, flipped(blank, 32767)], :lost("lateral")),
    ([good, good, blank], :not_repaired("lateral")),
    ([blank, blank, none], :not_repaired("lateral")),
  ]
  for (readings, reason) in cases {
    expect plan([voting.decide(lateral(), readings)], [], ["lateral=drop"]) fails Refusals {
      reasons: [reason],
    }
  }
}
