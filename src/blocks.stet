// One copy of one group is a block, which starts with little-endian 64-bit words:
//
//     checksum | layout | generation | number of values | the values, in billionths
//
// The checksum is the CRC-64 of the words after it. The rest of the block is padding.
import crc
import ./schema { Group, Value }

// A block is a whole page, so that a write that's cut off can't damage another group.
pub const block_size = 4096
pub type Block = List<u8> where it.size == block_size

const layout_at = 8
const generation_at = 16
const count_at = 24
const values_at = 32

// All of a group's values, as one update left them. Each update adds one to the generation.
pub data Record { layout: u64, generation: u64, values: List<Value> }
  where 1 <= values.size <= schema.max_parameters

// Identifies a group and its list of parameters, so that no value is read under the wrong name.
// Ranges and defaults are left out, since those can change while the stored values stay.
pub fn layout_of(group: Group) -> u64 {
  names = group.parameter_names().join(" ")
  crc.crc64(0, "params 1 {group.name}: {names}")
}

pub fn blank() -> Block { List.filled(block_size, u8(0)) }

pub fn encode(record: Record) -> Block {
  claim holds(result, record)

  var block = blank()
  block.store_le64(layout_at, record.layout)
  block.store_le64(generation_at, record.generation)
  block.store_le64(count_at, u64(record.values.size))
  for i, value in record.values {
    invariant block.load_le64(layout_at) == record.layout
    invariant block.load_le64(generation_at) == record.generation
    invariant block.load_le64(count_at) == record.values.size
    invariant every j in 0..i {
      Int.wrap(block.load_le64(values_at + 8 * j)) == record.values[j].units
    }

    block.store_le64(values_at + 8 * i, u64.wrap(value.units))
  }

  block.store_le64(0, crc.crc64(0, block[layout_at..values_at + 8 * record.values.size]))
  block
}

pub fn checksum_of(record: Record) -> u64 { encode(record).load_le64(0) }

// The block has a checksum that passes, and every part of the record is in the bytes that it
// covers.
pub spec fn holds(block: Block, record: Record) -> Bool {
  block.load_le64(0) == crc.crc64_of(0, block[8..32 + 8 * record.values.size])
    and block.load_le64(8) == record.layout
    and block.load_le64(16) == record.generation
    and block.load_le64(24) == record.values.size
    and every i, value in record.values { Int.wrap(block.load_le64(32 + 8 * i)) == value.units }
}

// Returns none unless the checksum passes.
pub fn decode(block: Block) -> Record? {
  claim if result is some(record) { holds(block, record) }
  claim every record: Record {
    if holds(block, record) { result == record }
  }

  stated_count = block.load_le64(count_at)
  if not (1 <= stated_count <= schema.max_parameters) { return none }
  count = Int(stated_count)
  if block.load_le64(0) != crc.crc64(0, block[layout_at..values_at + 8 * count]) { return none }

  Record {
    layout: block.load_le64(layout_at),
    generation: block.load_le64(generation_at),
    values: List.filled_by(count, i => Value.units(Int.wrap(block.load_le64(values_at + 8 * i)))),
  }
}

// Returns the block in which each bit is the one that at least two of these have.
pub fn vote(a: Block, b: Block, c: Block) -> Block {
  // No bit of the result differs from two of the copies.
  claim every i, byte in result {
    ((byte ^ a[i]) & (byte ^ b[i])) == 0
      and ((byte ^ a[i]) & (byte ^ c[i])) == 0
      and ((byte ^ b[i]) & (byte ^ c[i])) == 0
  }

  List.filled_by(block_size, i => (a[i] & b[i]) | (a[i] & c[i]) | (b[i] & c[i]))
}

pub proof fn reads_back(record: Record) { claim decode(encode(record)) == record }
