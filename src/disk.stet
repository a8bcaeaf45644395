// The store's folder, which has schema.json and the three copies. Nothing here decides anything.
import io
import json
import ./blocks { Block, block_size }
import ./medium { Medium, Write }
import ./schema { Group, Slot }
import ./voting { CopyId, Readings }

// Each write is noted in this file before it starts, and the file is removed after a run's last
// write. So a run that finds it knows that an earlier one was interrupted, and where.
const note_name: Str = "writing.json"

// A damaged file may have any size, so no more is read than could be of use.
const max_note_size = block_size
const max_copy_size = schema.slot_count * block_size

pub type Store {
  folder: io.Folder,
  lock: io.Lock,                // held until the Store is dropped
  doubtful: List<CopyId> = [],  // files whose last write may read back without being on the disk
  has_note: Bool = false,
  pub readonly groups: List<Group>,
  pub readonly unfinished: Write? = none,    // what an earlier run's note said
  pub readonly problems: Set<Text> = Set(),  // each way in which a file has failed in this run
}

// Waits until no other run is changing the store.
pub fn open_to_read(path: Path) -> Store { open(io.Folder.open_to_read(path), is_shared: true) }

// Waits until no other run is using the store.
pub fn open_to_edit(path: Path) -> Store { open(io.Folder.open_to_edit(path), is_shared: false) }

fn open(take folder: io.Folder, is_shared: Bool) -> Store {
  lock = folder.lock(shared: is_shared)
  groups = schema.parse(folder.read("schema.json"))
  var store = Store { folder, lock, groups }
  store.read_note()
  store
}

// The note has no say in which values are chosen, so a damaged one only puts every file in doubt.
fn Store.read_note(edit self) {
  contents = @folder.read(note_name, max_bytes: max_note_size) catch e {
    if e.reason is :missing { return }
    if e.reason is not :too_large { @report_problem(e.unquoted()) }
    []
  }

  @has_note = true
  @unfinished = json.try_decode<Write>(contents.utf8_lossy())
  @doubtful = if @unfinished is some(write) { [write.id] } else { [0, 1, 2] }
}

fn file_name(id: CopyId) -> Text { "{voting.letter(id)}.params" }

fn Store.report_problem(edit self, problem: Str) {
  if @problems.add(problem) { io.print_error("params: {problem}") }
}

// Each block is read by itself, so a bad sector costs only one copy of one group.
pub fn Store.read(edit self, slot: Slot) -> Readings {
  [@read_block(0, slot), @read_block(1, slot), @read_block(2, slot)]
}

// Whatever is missing from a file reads as zeros.
fn Store.read_block(edit self, id: CopyId, slot: Slot) -> Block? {
  var block = blocks.blank()
  {
    file = @folder.open(file_name(id))
    if @earlier_name_of(file, id) is some(name) {
      @report_problem("{file.name}: it's a hard link to {name}, and not a copy")
      return none
    }

    _ = file.read_at(slot * block_size, edit block)
  } catch e {
    if e.reason is not :missing {
      @report_problem(e.unquoted())
      return none
    }
  }

  block
}

// One file under two names would get two votes, and a write to one would overwrite the other.
fn Store.earlier_name_of(self, file: io.File, id: CopyId) -> Text? {
  stat = file.stat()
  for earlier in 0..id {
    name = file_name(earlier)
    other = @folder.stat(name) catch _ { continue }  // That copy's own read reports this.
    if other is some(found) and found.is_same_file(stat) { return name }
  }

  none
}

pub Store is Medium {
  fn overwrite(edit self, write: Write, block: Block) -> Medium.overwrite {
    @write_in_place(write, block) catch e {
      @report_problem(e.unquoted())
      return :failed
    }

    :stored
  }

  fn replace(edit self, write: Write, block: Block) -> Medium.replace {
    @write_by_replacing(write, block) catch e {
      @report_problem(e.unquoted())
      return :failed
    }

    :stored
  }
}

fn Store.write_in_place(edit self, write: Write, block: Block) {
  @settle()  // This may replace the file, so it comes before the file is opened.
  file = @folder.open_to_write(file_name(write.id))

  // Growing a file that was cut short would rewrite its last block, which may be another group's.
  if file.size() % block_size != 0 { return @write_by_replacing(write, block) }

  @begin(write)
  file.write_at(write.slot * block_size, block)
  file.sync()
  @doubtful = []
}

fn Store.write_by_replacing(edit self, write: Write, block: Block) {
  @settle()
  var contents = @read_whole_blocks(write.id)
  at = write.slot * block_size
  contents.grow_to(at + block_size, 0)
  for i, byte in block { contents[at + i] = byte }

  @begin(write)
  @folder.save(file_name(write.id), contents)
  @doubtful = []
}

fn Store.read_whole_blocks(self, id: CopyId) -> List<u8> {
  file = @folder.open(file_name(id)) catch io.Error { reason: :missing, .. } { return [] }
  var contents = List.filled(min(file.size(), max_copy_size).round_up(block_size), u8(0))
  _ = file.read_at(0, edit contents)
  contents
}

fn Store.begin(edit self, write: Write) {
  require @doubtful.is_empty()

  @has_note = true
  @folder.save(note_name, json.encode(write))
  @doubtful = [write.id]
}

// After a failed sync, Linux goes on serving the lost bytes from memory, and no later sync saves
// them. Only a new file with the same bytes does. Until it has one, a doubtful copy may be counted
// as good without being so, and no other write is safe.
fn Store.settle(edit self) {
  for id in @doubtful { @folder.save(file_name(id), @read_whole_blocks(id)) }
  @doubtful = []
}

// Removes the note, once all that the files hold is known to be on the disk.
pub fn Store.finish_writing(edit self) {
  if not @has_note { return }
  {
    @settle()
    @folder.remove(note_name)
    @has_note = false
  } catch e {
    @report_problem(e.unquoted())
  }
}
