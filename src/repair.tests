import ./blocks { Block }
import ./samples { FakeMedium, gains, hit, stored }
import ./voting { Readings }

fn chosen_from(readings: Readings) -> Record? {
  :stored(record, _) = voting.decide(gains(), readings).choice else return none
  record
}

fn after_repair(readings: Readings, failing: List<CopyId> = []) -> FakeMedium {
  var fake = FakeMedium { blocks: readings, failing }
  with Medium = edit fake { _ = repair(voting.decide(gains(), readings)) }
  fake
}

test "the weakest copy is repaired first" {
  newest = stored(6, 60)
  expect after_repair([newest, stored(5, 50), hit(newest, 0)]).writes
    == ["overwrite c", "overwrite b"]
  expect after_repair([stored(5, 50), stored(4, 40), newest]).writes
    == ["overwrite b", "overwrite a"]
  expect after_repair([hit(newest, 0), newest, blocks.blank()]).writes
    == ["overwrite c", "overwrite a"]
  expect after_repair([stored(5, 50), newest, stored(6, 101)]).writes
    == ["overwrite c", "overwrite a"]
  other_layout = blocks.encode(Record { ..samples.record(9, 90), layout: 1 })
  expect after_repair([other_layout, hit(newest, 0), newest]).writes
    == ["overwrite b", "overwrite a"]
}

test "nothing is written in place until a rebuilt group has a good copy" {
  block = stored(6, 60)
  readings: Readings = [hit(block, 0), hit(block, 1), hit(block, 2)]
  expect after_repair(readings).writes == ["replace a", "overwrite b", "overwrite c"]
  expect after_repair(readings, failing: [0]).writes == ["replace a", "replace b", "overwrite c"]
}

test "the last good copy stays if the rebuilt record can't be stored anywhere else" {
  readings: Readings = [stored(5, 50), hit(stored(6, 60), 0), hit(stored(6, 60), 1)]
  expect after_repair(readings).writes == ["replace b", "overwrite c", "overwrite a"]
  expect after_repair(readings, failing: [1, 2]).writes == ["replace b", "replace c"]
}

// Every kind of copy, including ones that a vote can combine.
fn kinds() -> List<Block?> {
  [
    none,
    blocks.blank(),
    stored(4, 40),
    stored(5, 50),
    stored(6, 60),
    stored(6, 61),
    stored(7, 101),
    hit(stored(6, 60), 0),
    hit(stored(6, 60), 1),
    hit(stored(6, 60), 2),
  ]
}

test "wherever a repair is cut off, and whichever copies fail, the same record is chosen again" {
  set_time_limit(120s)
  failures: List<List<CopyId>> = [[], [0], [1], [2], [0, 1], [0, 2], [1, 2], [0, 1, 2]]
  all = kinds()
  for n in 0..all.size.pow(3) {
    readings: Readings = [
      all[n % all.size],
      all[n / all.size % all.size],
      all[n / all.size / all.size],
    ]
    chosen = chosen_from(readings) else continue
    for failing in failures {
      fake = after_repair(readings, failing)
      expect chosen_from(fake.blocks) == chosen
      for cut in fake.history { expect chosen_from(cut) == chosen }
    }

    block: Block? = blocks.encode(chosen)
    is_readable = readings.all(reading => reading is not none)
    is_held = readings.has(stored(7, 101)) and readings.count(reading => reading == block) < 2
    expect after_repair(readings).blocks
      == if is_readable and not is_held { [block, block, block] } else { readings }
  }
}
