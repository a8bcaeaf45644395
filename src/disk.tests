import system { FakeDisk }
import ./samples { kill_after, max_command_changes, stored }

fn path_of(id: CopyId) -> Text { "store/{file_name(id)}" }

const note_path: Str = "store/writing.json"

// Each file has three slots, and no two blocks are alike.
fn original(id: CopyId) -> List<u8> {
  stored(u64(id), 10) + stored(u64(id), 11) + stored(u64(id), 12)
}

fn disk_with_store() -> FakeDisk {
  var disk = FakeDisk.new()
  disk.write_file("store/schema.json", `{"groups": []}`)
  for id in 0..3 { disk.write_file(path_of(id), original(id)) }
  disk
}

with Fs, Disk, FileInfo, FileControl = disk_with_store()

fn files() -> List<List<u8>?> { List.filled_by(3, id => copy Fs.files.get(path_of(id))) }

fn note() -> Write? {
  json.try_decode<Write>((try Fs.files.get(note_path)).utf8_lossy())
}

type Way = overwrite | replace

// Writes the middle slot of one file, and returns whether that was stored.
fn Store.put(edit self, way: Way, id: CopyId) -> Bool {
  write = Write { purpose: :repair, id, slot: 1 }
  match way {
    :overwrite => @overwrite(write, stored(9, 90)) is :stored
    :replace => @replace(write, stored(9, 90)) is :stored
  }
}

// More than the changes that one write makes to the disk.
const max_changes = 16

test "either kind of write is noted before it changes a file" {
  var store = open_to_edit("store")
  way = each(Way.all)
  passing = each(0..=max_changes)
  Fs.failing_changes = [passing]
  is_stored = store.put(way, 1)
  if passing == max_changes { expect is_stored }
  if is_stored or files()[1] != original(1) {
    expect note() == Write { purpose: :repair, id: 1, slot: 1 }
  }
}

test "after either kind of write fails, nothing is written until that file is saved again" {
  var store = open_to_edit("store")
  way = each(Way.all)
  Fs.failing_changes = [each(0..max_changes)]
  if store.put(way, 0) or files()[0] == original(0) { return }

  seen = files()
  Fs.denied = [path_of(0)]
  expect not store.put(each(Way.all), 1)
  store.finish_writing()
  expect files() == seen and note() == Write { purpose: :repair, id: 0, slot: 1 }

  Fs.denied = []
  store.finish_writing()
  Disk.restart(each(0..4))
  expect files() == seen and note() is none
}

// Gives a file a block that reads back, but isn't on the disk.
fn lose_a_write(id: CopyId) {
  file = io.open_to_write("store/{file_name(id)}")
  file.write_at(block_size, stored(9, 90))
  Fs.failing_syncs = 1
  expect file.sync() fails io.Error { .. }
}

test "the next run saves the file that a note names, or all three if the note is damaged" {
  id = each(0..3)
  lose_a_write(id)
  intact = json.encode(Write { purpose: :repair, id, slot: 1 })
  io.save("store/writing.json", each(intact, intact[..10], "", intact.replace(`"id":`, `"id":9`)))
  seen = files()

  var store = open_to_edit("store")
  store.finish_writing()
  Disk.restart(each(0..4))
  expect files() == seen and not Fs.files.has(note_path)
}

test "a write leaves every other slot as it was, however long the file is" {
  size = each(0, 100, block_size, 2 * block_size + 1, max_copy_size, max_copy_size + 1)
  had = List.filled(size, u8(7))
  io.save("store/b.params", had)
  var store = open_to_edit("store")
  expect store.put(each(Way.all), 1)

  var expected = copy had.first_items(4096 * 1024)
  expected.grow_to(max(expected.size.round_up(4096), 8192), 0)
  expect io.read("store/b.params") == concat([expected[..4096], stored(9, 90), expected[8192..]])
  expect files()[0] == original(0) and files()[2] == original(2)
}

const old_schema: Str = `{"groups": []}`
const new_schema: Str = `{"groups": [] }`

// Leaves the first slot, blanks the second and writes the third.
fn new_slots() -> Slots {
  var slots: Slots = List.filled(schema.slot_count, none)
  slots[1] = blocks.blank()
  slots[2] = stored(9, 90)
  slots
}

fn expected_file(in_force: InForce, id: CopyId) -> List<u8> {
  match in_force {
    :old_schema => original(id)
    :new_schema => stored(u64(id), 10) + blocks.blank() + stored(9, 90)
  }
}

fn switch() -> InForce? {
  var store = open_to_edit("store")
  store.switch_schema(new_schema, new_slots())
}

fn cut_a_switch(passing: Int) -> InForce? {
  Fs.failing_changes = kill_after(passing)
  said = switch()
  Fs.failing_changes = []
  said
}

fn schema_in_force() -> InForce {
  if io.read("store/schema.json") == new_schema.bytes { :new_schema } else { :old_schema }
}

fn read_copy(id: CopyId) -> List<u8> {
  var store = open_to_read("store")
  slots = [store.read(0), store.read(1), store.read(2)]
  slots.flat_map(readings => List<u8>() + (readings[id] else blocks.blank()))
}

// Returns how many of the three copies read as they should under this schema.
fn count_copies(in_force: InForce) -> Int {
  copy_ids.count(id => read_copy(id) == expected_file(in_force, id))
}

// Each copy reads as it should under this schema, or else as a lost file does.
fn has_no_foreign_block(in_force: InForce) -> Bool {
  copy_ids.all(
    id => read_copy(id) == expected_file(in_force, id) or read_copy(id).all(byte => byte == 0)
  )
}

fn expect_concluded(in_force: InForce) {
  _ = open_to_edit("store")
  expect io.list_names("store") == ["a.params", "b.params", "c.params", "schema.json"]
  Disk.restart(each(0..3))
  expect count_copies(in_force) == 3
  for id in 0..3 { expect files()[id] == expected_file(in_force, id) }
}

test "a switch replaces the schema and the given slots, and leaves no other file" {
  expect switch() == :new_schema
  Disk.restart(each(0..4))
  expect io.list_names("store") == ["a.params", "b.params", "c.params", "schema.json"]
  expect schema_in_force() == :new_schema
  for id in 0..3 { expect files()[id] == expected_file(:new_schema, id) }
}

test "wherever a switch stops, all three copies go with the schema, and it tells no lie" {
  passing = each(0..=max_command_changes)
  said = cut_a_switch(passing)
  if passing == max_command_changes { expect io.list_names("store").size == 4 }
  if each(false, true) { Disk.restart(each(0..3)) }

  in_force = schema_in_force()
  expect said is none or said == in_force
  expect count_copies(in_force) == 3
  expect_concluded(in_force)
  expect schema_in_force() == in_force
}

test "wherever a switch stops, losing or spoiling one file costs at most one copy" {
  _ = cut_a_switch(each(0..max_command_changes))
  in_force = schema_in_force()
  name = each(
    to_name,
    new_name,
    from_name,
    done_name,
    "upgrading.a",
    "upgrading.c",
    "a.params",
    "c.params",
  )
  if not io.exists("store/{name}") { return }
  if each(false, true) { io.remove("store/{name}") } else { io.save("store/{name}", "damaged") }

  expected = if [to_name, new_name, from_name, done_name].has(name) { 3 } else { 2 }
  expect count_copies(in_force) >= expected
  _ = open_to_edit("store")
  expect count_copies(in_force) >= expected and schema_in_force() == in_force
}

test "whichever file is lost, no block of the other schema is read or kept" {
  set_time_limit(120s)
  _ = cut_a_switch(each(0..max_command_changes))
  in_force = schema_in_force()
  io.remove("store/{each(io.list_names("store").filter(name => name != "schema.json"))}")
  expect has_no_foreign_block(in_force)

  // The runs that finish or undo it are cut off too, each one a change later than the last.
  loses_power = each(false, true)
  for passing in 0..max_command_changes {
    Fs.failing_changes = kill_after(passing)
    is_concluded = not open_to_edit("store").has_unfinished_upgrade()
    Fs.failing_changes = []
    if loses_power { Disk.restart(passing % 3) }
    expect has_no_foreign_block(in_force) and count_copies(in_force) >= 2
    if is_concluded { return }
  }

  panic("the last run isn't cut off")
}

test "an edit of the schema after a cut is kept, and doesn't change which copies are used" {
  _ = cut_a_switch(each(0..max_command_changes))
  in_force = schema_in_force()
  var edited = `{ "groups": [] }`
  io.save("store/schema.json", edited)

  // Just after step 3, this folder is what an edit and the loss of upgrading.to leave just before.
  if in_force is :new_schema and io.exists("store/{from_name}") {
    expect open_to_edit("store") fails Undecided { .. }
    edited = new_schema
    io.save("store/schema.json", edited)
  }

  expect_concluded(in_force)
  expect io.read("store/schema.json") == edited.bytes
}

test "putting the old schema back after a cut never leaves some copies old and some new" {
  _ = cut_a_switch(each(0..max_command_changes))
  is_untouched = files()[0] == original(0)
  io.save("store/schema.json", old_schema)
  _ = open_to_edit("store")
  expect count_copies(if is_untouched { :old_schema } else { :new_schema }) == 3
}

test "nothing is written while a switch can't be finished or undone" {
  _ = cut_a_switch(each(0..max_command_changes))
  if io.list_names("store").size == 4 { return }
  Fs.failing_changes = [each(0..3)]
  var store = open_to_edit("store")
  expect not store.problems.is_empty()

  seen = files()
  expect not store.put(each(Way.all), 1)
  expect files() == seen and note() is none
}

test "a write that follows a cut isn't undone by what the switch left" {
  _ = cut_a_switch(each(0..max_command_changes))
  {
    var store = open_to_edit("store")
    expect store.put(each(Way.all), 2)
  }

  Disk.restart(each(0..3))
  var reopened = open_to_read("store")
  expect not reopened.has_unfinished_upgrade() and reopened.read(1)[2] == stored(9, 90)
}
