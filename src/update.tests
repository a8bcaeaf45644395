import ./blocks { Block }
import ./samples { FakeMedium, gains, record, stored }

fn changes_from(line: Str) -> List<Value?> {
  parse_changes(gains(), line.words().map(word => Text(word)))
}

fn next_after(a: Block?, b: Block?, c: Block?, line: Str) -> Record {
  next_record(voting.decide(gains(), [a, b, c]), changes_from(line), held_by: none)
}

test "changes are checked against the schema" {
  expect changes_from("ki=-1e-9") == [none, -0.000000001]
  expect changes_from("ki=-100 kp=100") == [100, -100]
  expect changes_from("kp=100.000000001") fails :out_of_range("kp", 0, 100)
  expect changes_from("kd=1") fails :unknown_parameter("kd")
  expect changes_from("kp=1 kp=1") fails :repeated("kp")
  expect changes_from(each("kp", "kp=", "kp=nan", "kp=1e-10", "kp=1e10")) fails :malformed(_)
}

test "values that aren't named stay as they were" {
  block = stored(5, 50)
  expect next_after(block, block, block, "kp=7") == Record { ..record(6, 7), values: [7, -50] }
}

test "a group with no stored values has to be given all of them" {
  blank = blocks.blank()
  expect next_after(blank, blank, blank, "kp=7") fails :needs_every_value
  expect next_after(blank, blank, blank, "kp=7 ki=-7") == record(1, 7)
  expect next_after(blank, stored(9, 101), blank, "kp=7 ki=-7") == record(10, 7)
}

test "an update doesn't start from copies that are in doubt" {
  block = stored(5, 50)
  expect next_after(block, block, blocks.blank(), "kp=7") fails :not_repaired
  expect next_after(blocks.blank(), none, blocks.blank(), "kp=7 ki=-7") fails :not_repaired
}

test "the generation doesn't wrap" {
  block = stored(u64.max_value(), 50)
  expect next_after(block, block, block, "kp=7") fails :no_generations_left
}

test "an update stops at the first copy that fails"
    with Medium = FakeMedium { blocks: [none, none, none], failing: [1] } {
  expect not write(0, record(6, 60))
  expect Medium.writes == ["overwrite a", "overwrite b"]
}
