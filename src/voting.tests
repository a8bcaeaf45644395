import ./samples { gains, hit, record, stored }

fn choice_of(a: Block?, b: Block?, c: Block?) -> Choice { decide(gains(), [a, b, c]).choice }

test "each way that a copy can be bad" {
  other_group = blocks.encode(Record { ..record(5, 50), layout: 1 })
  expect assess(gains(), none) == :unreadable
  expect assess(gains(), blocks.blank()) == :blank
  expect assess(gains(), hit(stored(5, 50), 0)) == :damaged
  expect assess(gains(), other_group) == :other_layout
  expect assess(gains(), stored(5, 101)) == :out_of_range(record(5, 101))
  expect assess(gains(), stored(5, 100)) == :good(record(5, 100))
}

test "two copies that agree outvote a newer one" {
  agreed = stored(5, 50)
  expect choice_of(agreed, agreed, agreed) == :stored(record(5, 50), :unanimous)
  expect choice_of(stored(6, 60), agreed, agreed) == :stored(record(5, 50), :majority)
  expect choice_of(agreed, stored(u64.max_value(), 60), agreed) == :stored(record(5, 50), :majority)
}

test "without agreement, the newest good copy wins" {
  expect choice_of(stored(6, 60), none, stored(5, 50)) == :stored(record(6, 60), :newest)
  expect choice_of(stored(4, 40), stored(5, 50), stored(6, 60)) == :stored(record(6, 60), :newest)
  expect choice_of(stored(6, 101), stored(6, 101), stored(5, 50)) == :stored(record(5, 50), :newest)
}

test "a tie goes to the earlier copy, unless a third is newer" {
  expect choice_of(none, stored(5, 51), stored(5, 52)) == :stored(record(5, 51), :tie)
  expect choice_of(stored(5, 51), stored(5, 52), stored(6, 60)) == :stored(record(6, 60), :newest)
}

test "a rebuilt group has to pass its checksum and its ranges" {
  block = stored(5, 50)
  expect choice_of(hit(block, 0), hit(block, 1), hit(block, 2)) == :stored(record(5, 50), :rebuilt)
  expect choice_of(hit(block, 0), hit(block, 0), hit(block, 2)) == :defaults
  expect choice_of(hit(block, 0), hit(block, 1), none) == :defaults

  wild = stored(5, 101)
  expect choice_of(hit(wild, 0), hit(wild, 1), hit(wild, 2)) == :defaults
}

test "a vote among different updates doesn't mix them" {
  expect choice_of(hit(stored(1, 11), 0), hit(stored(2, 22), 1), hit(stored(4, 47), 2)) == :defaults
}

fn held_by(a: Block?, b: Block?, c: Block?) -> u64? { decide(gains(), [a, b, c]).held_by() }

test "a group is held by its newest copy that's out of range" {
  chosen = stored(5, 50)
  expect held_by(stored(6, 101), stored(6, 101), chosen) == 6
  expect held_by(stored(6, 101), chosen, stored(u64.max_value(), 101)) == u64.max_value()
  expect held_by(stored(5, 51), chosen, stored(6, 101)) == 6
  expect held_by(none, chosen, stored(6, 101)) == 6
  expect held_by(hit(chosen, 0), hit(chosen, 1), stored(6, 102)) == 6
}

test "a group isn't held by a copy that's outvoted, no newer or for other parameters" {
  chosen = stored(5, 50)
  other_layout = blocks.encode(Record { ..record(6, 101), layout: 1 })
  expect held_by(stored(6, 101), chosen, chosen) is none
  expect held_by(stored(5, 101), stored(4, 101), chosen) is none
  expect held_by(other_layout, other_layout, chosen) is none
  expect held_by(stored(6, 101), stored(7, 101), blocks.blank()) is none
}

test "a rebuilt group beats a good copy only if it's newer" {
  // The vote needs the third copy to be right about the flipped bits, and both values are even.
  expect choice_of(hit(stored(6, 60), 0), hit(stored(6, 60), 1), stored(5, 50))
    == :stored(record(6, 60), :rebuilt)
  expect choice_of(hit(stored(5, 50), 0), hit(stored(5, 50), 1), stored(6, 60))
    == :stored(record(6, 60), :newest)
}
