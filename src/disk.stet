// The store's folder, which has schema.json, the three copies, the note of a write that's under way
// and the upgrading.* files of an upgrade. Nothing here chooses a value.
part switching, earlier

import io
import json
import ./blocks { Block, block_size }
import ./medium { Medium, Write }
import ./schema { Group, Slot }
import ./voting { CopyId, Readings, copy_ids }

const schema_name: Str = "schema.json"

// Each write is noted in this file before it starts, and the file is removed after a run's last
// write. So a run that finds it knows that an earlier one was interrupted, and where.
const note_name: Str = "writing.json"

// A damaged file may have any size, so no more is read than could be of use.
const max_note_size = block_size
const max_copy_size = schema.slot_count * block_size

pub type Store {
  folder: io.Folder,
  lock: io.Lock,  // held until the Store is dropped
  pub readonly groups: List<Group>,

  has_note: Bool = false,
  pub readonly noted_write: Write? = none,  // what an earlier run's note said
  doubtful: List<CopyId> = [],  // files whose last write may read back without being on the disk

  pub readonly problems: Set<Text> = Set(),  // each way in which a file has failed in this run
  unreported: List<Text> = [],               // lines about problems, which are still to be printed

  upgrade: UpgradeState = UpgradeState {},
}

// Reads FILE or NEW, which may be a pipe. It's here since no other module may use files.
pub fn read_input(path: Path) -> List<u8> { io.read(path) }

// Waits until no other run is changing the store.
pub fn open_to_read(path: Path) -> Store { open(io.Folder.open_to_read(path), is_shared: true) }

// Waits until no other run is using the store, and then finishes or undoes any interrupted upgrade.
pub fn open_to_edit(path: Path) -> Store {
  var store = open(io.Folder.open_to_edit(path), is_shared: false)
  store.print_unreported()
  if store.upgrade.in_force is some(in_force) { store.conclude_upgrade(in_force) }
  store
}

fn open(take folder: io.Folder, is_shared: Bool) -> Store {
  lock = folder.lock(shared: is_shared)
  contents = folder.read(schema_name)
  var store = Store { folder, lock, groups: schema.parse(contents) }
  store.find_upgrade(contents)
  store.read_note()
  store
}

// The note has no say in which values are chosen, so a damaged one only puts every file in doubt.
fn Store.read_note(edit self) {
  contents = @folder.read(note_name, max_bytes: max_note_size) catch e {
    if e.reason is :missing { return }
    if e.reason is not :too_large { @record_problem(e.unquoted()) }
    []
  }

  @has_note = true
  @noted_write = json.try_decode<Write>(contents.utf8_lossy())
  @doubtful = if @noted_write is some(write) { [write.id] } else { copy_ids }
}

fn file_name(id: CopyId) -> Text { "{voting.letter(id)}.params" }

// Reading only records its problems, since `check` mustn't print while it has the lock.
fn Store.record_problem(edit self, problem: Str) {
  if @problems.add(problem) { @unreported.push("params: {problem}") }
}

pub fn Store.take_unreported(edit self) -> List<Text> { replace(edit @unreported, []) }

pub fn Store.print_unreported(edit self) {
  for line in @take_unreported() { io.print_error(line) }
}

fn Store.report_problem(edit self, problem: Str) {
  @record_problem(problem)
  @print_unreported()
}

// Each block is read by itself, so a bad sector costs only one copy of one group.
pub fn Store.read(edit self, slot: Slot) -> Readings {
  [@read_block(0, slot), @read_block(1, slot), @read_block(2, slot)]
}

// Whatever is missing from a file reads as zeros.
fn Store.read_block(edit self, id: CopyId, slot: Slot) -> Block? {
  var block = blocks.blank()
  {
    file = @folder.open(@current_name(id))
    if @earlier_name_of(file, id) is some(name) {
      @record_problem("{file.name}: it's a hard link to {name}, and not a copy")
      return none
    }

    _ = file.read_at(slot * block_size, edit block)
  } catch e {
    if e.reason is not :missing {
      @record_problem(e.unquoted())
      return none
    }
  }

  block
}

// One file under two names would get two votes, and a write to one would overwrite the other.
fn Store.earlier_name_of(self, file: io.File, id: CopyId) -> Text? {
  stat = file.stat()
  for earlier in 0..id {
    // That copy's own read reports these failures.
    name = @current_name(earlier) catch _ { continue }
    other = @folder.stat(name) catch _ { continue }
    if other is some(found) and found.is_same_file(stat) { return name }
  }

  none
}

pub Store is Medium {
  fn overwrite(edit self, write: Write, block: Block) -> Medium.overwrite {
    claim (result is :stored) == Store.write_in_place(write: write, block: block) returned _

    @write_in_place(write, block) catch e {
      @report_problem(e.unquoted())
      return :failed
    }

    :stored
  }

  fn replace(edit self, write: Write, block: Block) -> Medium.replace {
    claim (result is :stored) == Store.write_by_replacing(write: write, block: block) returned _
    claim io.File.write_at never called

    @write_by_replacing(write, block) catch e {
      @report_problem(e.unquoted())
      return :failed
    }

    :stored
  }
}

spec fn is_noted(write: Write) -> Bool { last Store.begin(_, noted) returned _ and noted == write }

fn Store.write_in_place(edit self, write: Write, block: Block) {
  // Just this block is written, at its own slot of its own file, and only once that's been noted.
  claim before io.File.write_at(file, at, data) {
    at == write.slot * 4096
      and data == block
      and (any io.Folder.open_to_write(_, name) returned opened {
        name == file_name(write.id) and opened.name == file.name
      })
      and is_noted(write)
  }

  claim before Store.write_by_replacing(_, passed, data) { passed == write and data == block }
  claim if succeeds {
    Store.write_by_replacing returned _
      or (io.File.write_at returned _
        and after io.File.write_at(_, _, _) returned _ { io.File.sync returned _ })
  }

  @settle()  // This may replace the file, so it comes before the file is opened.
  file = @folder.open_to_write(file_name(write.id))

  // Growing a file that was cut short would rewrite its last block, which may be another group's.
  if file.size() % block_size != 0 { return @write_by_replacing(write, block) }

  @begin(write)
  file.write_at(write.slot * block_size, block)
  file.sync()
  @doubtful = []
}

fn Store.write_by_replacing(edit self, write: Write, block: Block) {
  // A copy is saved with the bytes that were just read from it. Only this write's slot of its own
  // file may differ, once that's been noted. So every other group stays as it was.
  claim before io.Folder.save(_, name, contents) {
    name == note_name
      or (last Store.read_whole_blocks(_, id) returned had
        and name == file_name(id)
        and (contents == had
          or (id == write.id
            and is_noted(write)
            and differs_only_in_slot(contents, had, write.slot, block))))
  }

  claim if succeeds {
    last io.Folder.save(_, name, contents) returned _
      and name == file_name(write.id)
      and every i, byte in block { byte_at(contents, write.slot * 4096 + i) == byte }
  }

  @settle()
  contents = with_block(@read_whole_blocks(write.id), write.slot, block)
  @begin(write)
  @folder.save(file_name(write.id), contents)
  @doubtful = []
}

// Whatever is missing from a file counts as zeros.
spec fn byte_at(contents: [u8], at: Int) -> u8 { contents.get(at) else 0 }

spec fn differs_only_in_slot(contents: [u8], had: [u8], slot: Slot, block: Block) -> Bool {
  every at in 0..1024 * 4096 {
    byte_at(contents, at) == if at / 4096 == slot { block[at % 4096] } else { byte_at(had, at) }
  }
}

fn with_block(take contents: List<u8>, slot: Slot, block: Block) -> List<u8> {
  claim differs_only_in_slot(result, old contents, slot, block)

  at = slot * block_size
  contents.grow_to(at + block_size, 0)
  for i, byte in block { contents[at + i] = byte }
  contents
}

fn Store.read_whole_blocks(self, id: CopyId) -> List<u8> {
  // Every slot has the bytes that the file has, and only a missing file is taken to be empty.
  claim never uses files except [files.read]
  claim before io.Folder.open(_, name) { name == file_name(id) }
  claim every had: List<u8> {
    if succeeds and any io.Folder.open(_, _) returned file { io.holds(file.name, had) } {
      every at in 0..1024 * 4096 { byte_at(result, at) == byte_at(had, at) }
    }
  }

  claim if succeeds {
    io.Folder.open returned _ or io.Folder.open failed io.Error { reason: :missing, .. }
  }

  file = @folder.open(file_name(id)) catch io.Error { reason: :missing, .. } { return [] }
  var contents = file.read_exact(0, min(file.size(), max_copy_size)) else fail file.error(:changed)
  contents.grow_to(contents.size.round_up(block_size), 0)
  contents
}

fn Store.begin(edit self, write: Write) {
  require @doubtful.is_empty()

  claim if succeeds {
    @doubtful == [write.id] and last io.Folder.save(_, name, _) returned _ and name == note_name
  }

  @has_note = true
  @folder.save(note_name, json.encode(write))
  @doubtful = [write.id]
}

// After a failed sync, Linux goes on serving the lost bytes from memory, and no later sync saves
// them. Only a new file with the same bytes does. Until it has one, a doubtful copy may be counted
// as good without being so, and no other write is safe.
fn Store.settle(edit self) {
  // A file is saved with the bytes that were just read from it.
  claim before io.Folder.save(_, name, contents) {
    last Store.read_whole_blocks(_, id) returned had and name == file_name(id) and contents == had
  }

  if @upgrade.blocked_by is some(reason) { fail reason }
  for id in @doubtful { @folder.save(file_name(id), @read_whole_blocks(id)) }
  @doubtful = []
}

// Removes the note, once all that the files hold is known to be on the disk.
pub fn Store.finish_writing(edit self) {
  claim before io.Folder.remove(_, name) { name == note_name and Store.settle returned _ }
  claim never uses files except [Store.settle, io.Folder.remove]

  if not @has_note { return }
  {
    @settle()
    @folder.remove(note_name)
    @has_note = false
  } catch e {
    @report_problem(e.unquoted())
  }
}
