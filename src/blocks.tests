import codec
import ./samples { flipped, gains, stored }

// The header and the two values of a block of `gains`.
const used_bits = 6 * 64

// These bytes were worked out by another program. Files that are already stored depend on them.
test "the format" {
  words: List<Text> = [
    "2a8a8f56756b1b54",
    "af909145c253a3aa",
    "0700000000000000",
    "0200000000000000",
    "002f685900000000",
    "00d197a6ffffffff",
  ]
  block = stored(7, 1.5)
  expect codec.hex(block[..48]) == words.join("")
  expect block[48..].all(byte => byte == 0)
}

test "a record reads back" (record: Record) { expect decode(encode(record)) == record }

test "the largest record reads back" {
  values = List.filled(schema.max_parameters, Value.units(Int.min_value()))
  record = Record { layout: 0, generation: u64.max_value(), values }
  expect decode(encode(record)) == record
}

test "any flipped bit fails the checksum" {
  for bit in 0..used_bits { expect decode(flipped(stored(7, 1.5), bit)) is none }
}

test "a block of zeros or ones holds no record" {
  expect decode(blank()) is none
  expect decode(List.filled(block_size, u8(0xff))) is none
}

test "a vote undoes different flips, even in one byte, but not the same flip twice" {
  block = stored(7, 1.5)
  expect vote(flipped(block, 256), flipped(block, 257), flipped(block, 258)) == block
  expect vote(flipped(block, 256), flipped(block, 256), block) == flipped(block, 256)
}

test "the layout depends on the names and their order, and not on the ranges" {
  var group = gains()
  group.parameters[0].max = 50
  expect layout_of(group) == layout_of(gains())
  group.parameters.reverse()
  expect layout_of(group) != layout_of(gains())
  expect layout_of(Group { ..gains(), name: "other" }) != layout_of(gains())
}
