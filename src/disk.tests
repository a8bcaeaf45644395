import system { FakeDisk }
import ./samples { stored }

fn path_of(id: CopyId) -> Text { "store/{file_name(id)}" }

const note_path: Str = "store/writing.json"

// Each file has three slots, and no two blocks are alike.
fn original(id: CopyId) -> List<u8> {
  stored(u64(id), 10) + stored(u64(id), 11) + stored(u64(id), 12)
}

fn disk_with_store() -> FakeDisk {
  var disk = FakeDisk.new()
  disk.write_file("store/schema.json", `{"groups": []}`)
  for id in 0..3 { disk.write_file(path_of(id), original(id)) }
  disk
}

with Fs, Disk, FileInfo, FileControl = disk_with_store()

fn files() -> List<List<u8>?> { List.filled_by(3, id => copy Fs.files.get(path_of(id))) }

fn note() -> Write? {
  json.try_decode<Write>((try Fs.files.get(note_path)).utf8_lossy())
}

type Way = overwrite | replace

// Writes the middle slot of one file, and returns whether that was stored.
fn Store.put(edit self, way: Way, id: CopyId) -> Bool {
  write = Write { purpose: :repair, id, slot: 1 }
  match way {
    :overwrite => @overwrite(write, stored(9, 90)) is :stored
    :replace => @replace(write, stored(9, 90)) is :stored
  }
}

// More than the changes that one write makes to the disk.
const max_changes = 16

test "either kind of write is noted before it changes a file" {
  var store = open_to_edit("store")
  way = each(Way.all)
  passing = each(0..=max_changes)
  Fs.failing_changes = [passing]
  is_stored = store.put(way, 1)
  if passing == max_changes { expect is_stored }
  if is_stored or files()[1] != original(1) {
    expect note() == Write { purpose: :repair, id: 1, slot: 1 }
  }
}

test "after either kind of write fails, nothing is written until that file is saved again" {
  var store = open_to_edit("store")
  way = each(Way.all)
  Fs.failing_changes = [each(0..max_changes)]
  if store.put(way, 0) or files()[0] == original(0) { return }

  seen = files()
  Fs.denied = [path_of(0)]
  expect not store.put(each(Way.all), 1)
  store.finish_writing()
  expect files() == seen and note() == Write { purpose: :repair, id: 0, slot: 1 }

  Fs.denied = []
  store.finish_writing()
  Disk.restart(each(0..4))
  expect files() == seen and note() is none
}

// Gives a file a block that reads back, but isn't on the disk.
fn lose_a_write(id: CopyId) {
  file = io.open_to_write("store/{file_name(id)}")
  file.write_at(block_size, stored(9, 90))
  Fs.failing_syncs = 1
  expect file.sync() fails io.Error { .. }
}

test "the next run saves the file that a note names, or all three if the note is damaged" {
  id = each(0..3)
  lose_a_write(id)
  intact = json.encode(Write { purpose: :repair, id, slot: 1 })
  io.save("store/writing.json", each(intact, intact[..10], "", intact.replace(`"id":`, `"id":9`)))
  seen = files()

  var store = open_to_edit("store")
  store.finish_writing()
  Disk.restart(each(0..4))
  expect files() == seen and not Fs.files.has(note_path)
}

test "a write leaves every other slot as it was, however long the file is" {
  size = each(0, 100, block_size, 2 * block_size + 1, max_copy_size, max_copy_size + 1)
  had = List.filled(size, u8(7))
  io.save("store/b.params", had)
  var store = open_to_edit("store")
  expect store.put(each(Way.all), 1)

  var expected = copy had.first_items(4096 * 1024)
  expected.grow_to(max(expected.size.round_up(4096), 8192), 0)
  expect io.read("store/b.params") == concat([expected[..4096], stored(9, 90), expected[8192..]])
  expect files()[0] == original(0) and files()[2] == original(2)
}
