// Groups and blocks that the tests share.
import ./blocks { Block, Record }
import ./schema { Group, Parameter, Value }

pub fn gains() -> Group {
  Group {
    name: "gains",
    slot: 0,
    parameters: [
      Parameter { name: "kp", default: 1, min: 0, max: 100 },
      Parameter { name: "ki", default: 2, min: -100, max: 100 },
    ],
  }
}

// A record of `gains`, whose two values both depend on `kp`, so that a mixture would show.
pub fn record(generation: u64, kp: Value) -> Record {
  Record { layout: blocks.layout_of(gains()), generation, values: [kp, -kp] }
}

pub fn stored(generation: u64, kp: Value) -> Block { blocks.encode(record(generation, kp)) }

pub fn flipped(take block: Block, bit: Int) -> Block {
  block[bit / 8] ^= u8(1 << (bit % 8))
  block
}
