// The tests in end_to_end/ run the real main on a simulated machine, with a file for each subject.
// This file has the helpers that they share, and end_to_end/upgrade_helpers.tests has those for
// upgrades. The schemas are in sample_schemas.tests, and the blocks in samples.tests.
import server/scenarios {
  CommandResult, main_host, read_file_bytes, remove_file, run_command, write_file,
}
import ./blocks { Block, Record, block_size }
import ./sample_schemas { LateralSchema, usual_schema }
import ./samples { hit }
import ./schema { Value }
import ./voting { CopyId }

// ---- The store's files.

// Starts with `usual_schema` in the folder store/, and no copies.
pub fn with_empty_store(scene: fn()) {
  contents = usual_schema.json()
  scenarios.run(main, autostart: false, files: [("store/schema.json", contents.bytes)], scene)
}

pub fn path_of(id: CopyId) -> Text { "store/{voting.letter(id)}.params" }

pub fn put_schema(contents: Str) { write_file("store/schema.json", contents) }

pub fn files() -> [List<u8>?; 3] {
  [read_file_bytes(path_of(0)), read_file_bytes(path_of(1)), read_file_bytes(path_of(2))]
}

pub fn store_files() -> Map<Text, List<u8>> {
  var found = Map<Text, List<u8>>()
  main_host().edit_disk(fake => {
    for path, contents in fake.files {
      if path.starts_with("store/") { found[path] = contents }
    }
  })

  found
}

// ---- Running commands.

// More than the changes that an update makes to the disk.
pub const max_update_changes = 40

// Runs a command while the disk fails some of its changes. Each entry lets that many through, and
// then fails one.
pub fn run_failing(command: Str, failing_changes: List<Int>) -> CommandResult {
  main_host().edit_disk(fake => fake.failing_changes = failing_changes)
  result = run_command(command)
  main_host().edit_disk(fake => fake.failing_changes = [])
  result
}

// The command prints no output, changes neither a copy nor the schema, and ends its report so.
pub fn expect_refusal(command: Str, exit_code: Int, ending: Str) {
  before = (files(), read_file_bytes("store/schema.json"))
  result = run_command(command)
  expect result.exit_code == exit_code and result.stdout == ""
  expect result.stderr.ends_with("{ending}\n")
  expect (files(), read_file_bytes("store/schema.json")) == before
}

// ---- The usual store, which has `usual_schema`.

// The value of ki is always that of kp, negated.
pub fn gains(generation: u64, kp: Value) -> Block { samples.stored(generation, kp) }

pub fn radar(generation: u64, bias: Value) -> Block {
  group = samples.group_of("radar", 1, "bias")
  blocks.encode(Record { layout: blocks.layout_of(group), generation, values: [bias] })
}

pub fn put(id: CopyId, gains_block: Block, radar_block: Block) {
  write_file(path_of(id), gains_block + radar_block)
}

pub const stored_values: Str = "gains.kp = 50\ngains.ki = -50\nradar.bias = 0.5\n"

pub const updated_values: Str = "gains.kp = 60\ngains.ki = -60\nradar.bias = 0.5\n"

// Starts with three good copies of `stored_values`.
pub fn with_store(scene: fn()) {
  with_empty_store(() => {
    for id in 0..3 { put(id, gains(5, 50), radar(1, 0.5)) }
    scene()
  })
}

// A torn write may leave garbage in a block's padding, which is no part of the copy.
pub fn every_file_has(gains_block: Block, radar_block: Block) -> Bool {
  files().all(
    file => file is some(bytes)
      and bytes.size == 2 * block_size
      and bytes[..48] == gains_block[..48]
      and bytes[block_size..][..40] == radar_block[..40]
  )
}

pub fn is_fully_repaired() -> Bool { every_file_has(gains(5, 50), radar(1, 0.5)) }

// ---- Damaged and held groups, in the usual store.

// Stores that can only just be recovered.
pub type Damage = different_survivors | rebuilt_and_survivor | files_lost

pub fn put_damaged(damage: Damage) {
  match damage {
    :different_survivors => {
      put(0, gains(5, 50), hit(radar(1, 0.5), 0))
      put(1, hit(gains(5, 50), 0), radar(1, 0.5))
      put(2, gains(3, 30), hit(radar(1, 0.5), 0))
    }
    :rebuilt_and_survivor => {
      put(0, hit(gains(5, 50), 0), radar(1, 0.5))
      put(1, hit(gains(5, 50), 1), hit(radar(1, 0.5), 0))
      put(2, hit(gains(5, 50), 2), blocks.blank())
    }
    :files_lost => {
      write_file(path_of(0), gains(5, 50)[..100])
      put(1, blocks.blank(), radar(1, 0.5))
      remove_file(path_of(2))
    }
  }
}

// Ways for `gains` to be held by generation 7, while `stored_values` are chosen.
pub type Hold =
  | two_newer
  | first_is_chosen
  | with_blank
  | with_corrupt
  | with_older
  | tied
  | rebuilt

pub fn held_blocks(hold: Hold) -> [Block; 3] {
  chosen = gains(5, 50)
  newer = gains(7, 102)
  match hold {
    :two_newer => [newer, newer, chosen]
    :first_is_chosen => [chosen, newer, gains(6, 101)]
    :with_blank => [newer, chosen, blocks.blank()]
    :with_corrupt => [chosen, hit(newer, 0), newer]
    :with_older => [gains(4, 40), chosen, newer]
    :tied => [newer, chosen, gains(5, 51)]
    :rebuilt => [hit(chosen, 0), hit(chosen, 1), newer]
  }
}

// ---- A listing to load into the usual store.

pub const load_command: Str = "store load gains saved.txt"

// The listing has new values for radar too, which a load of gains mustn't store.
pub fn with_listing(scene: fn()) {
  with_store(() => {
    write_file("saved.txt", "gains.kp = 60\nradar.bias = 2\ngains.ki = -60\n")
    scene()
  })
}

// ---- A store with `LateralSchema`, whose files are given byte by byte.

pub fn lateral_block(generation: u64, kp: Value, ki: Value) -> Block {
  blocks.encode(Record { layout: 0x1931_4557_3a61_5655, generation, values: [kp, ki] })
}

// Writes a file of the store that ends straight after lateral's values.
pub fn put_lateral(name: Str, block: Block) { write_file("store/{name}", block[..48]) }

// A file that ends straight after this generation's values. Only the second has kp above 3.
pub fn lateral_file(generation: u64) -> List<u8> {
  block = match generation {
    1 => lateral_block(1, 1.48, 0.024)
    2 => lateral_block(2, 4.8, 0.056)
    else => lateral_block(generation, 1.5, 0.504)
  }

  copy block[..48]
}

pub fn tuned() -> Block { lateral_block(2, 4.313, 0.101) }

pub fn retuned() -> Block { lateral_block(3, 1.752, 0.101) }

pub const tuned_values: Str = "lateral.kp = 4.313\nlateral.ki = 0.101\n"

pub const retuned_values: Str = "lateral.kp = 1.752\nlateral.ki = 0.101\n"

// Starts with three good copies of `tuned_values`.
pub fn with_tuned_store(scene: fn()) {
  with_empty_store(() => {
    put_schema(LateralSchema {}.json())
    for name in ["a.params", "b.params", "c.params"] { put_lateral(name, tuned()) }
    scene()
  })
}
