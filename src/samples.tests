// Groups, blocks, failures and a fake medium that the tests share.
import ./blocks { Block, Record }
import ./medium { Medium, Write }
import ./schema { Group, Name, Parameter, Slot, Value }
import ./voting { CopyId, Readings }

pub fn gains() -> Group {
  Group {
    name: "gains",
    slot: 0,
    parameters: [
      Parameter { name: "kp", default: 1, min: 0, max: 100 },
      Parameter { name: "ki", default: 2, min: -100, max: 100 },
    ],
  }
}

// A group whose parameters are named by the words of `names`, and go from 0 to `max`.
pub fn group_of(name: Name, slot: Slot, names: Str, max: Value = 10) -> Group {
  parameters = names.words().map(each => Parameter { name: each, default: 0, min: 0, max })
  Group { name, slot, parameters }
}

// A record of `gains`, whose two values both depend on `kp`, so that a mixture would show.
pub fn record(generation: u64, kp: Value) -> Record {
  Record { layout: blocks.layout_of(gains()), generation, values: [kp, -kp] }
}

pub fn stored(generation: u64, kp: Value) -> Block { blocks.encode(record(generation, kp)) }

pub fn flipped(take block: Block, bit: Int) -> Block {
  block[bit / 8] ^= u8(1 << (bit % 8))
  block
}

// Flips a bit of a block's values, which start at bit 256.
pub fn hit(take block: Block, bit: Int) -> Block { flipped(block, 256 + bit) }

// More than the changes that any command makes to the disk in these tests.
pub const max_command_changes = 70

// For a fake disk's `failing_changes`. It lets this many changes through and fails all the rest,
// which leaves what a kill would.
pub fn kill_after(passing: Int) -> List<Int> { [passing] + List.filled(max_command_changes, 0) }

// One group's three blocks. Writes to the `failing` copies fail, and one that's in place leaves
// garbage. `history` has the blocks as a power cut in the middle of each write would leave them.
pub data FakeMedium {
  blocks: Readings,
  failing: List<CopyId> = [],
  writes: List<Text> = [],
  history: List<Readings> = [],
}

pub FakeMedium is Medium {
  fn overwrite(edit self, write: Write, block: Block) -> Medium.overwrite {
    id = write.id
    @writes.push("overwrite {voting.letter(id)}")
    @blocks[id] = List.filled(blocks.block_size, u8(0x5a))
    @history.push(@blocks)
    if @failing.has(id) { return :failed }
    @blocks[id] = block
    :stored
  }

  fn replace(edit self, write: Write, block: Block) -> Medium.replace {
    id = write.id
    @writes.push("replace {voting.letter(id)}")
    @history.push(@blocks)
    if @failing.has(id) { return :failed }
    @blocks[id] = block
    :stored
  }
}
