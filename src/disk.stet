// The store's folder, which has schema.json and the three copies. Nothing here decides anything.
import io
import ./blocks { Block, block_size }
import ./schema { Group, Slot }
import ./voting { CopyId, Readings }

pub type Store {
  folder: io.Folder,
  lock: io.Lock,  // held until the Store is dropped
  pub readonly groups: List<Group>,
  pub readonly problems: Set<Text> = Set(),  // each way in which a file has failed in this run
}

// Waits until no other run is changing the store.
pub fn open_to_read(path: Path) -> Store {
  folder = io.Folder.open_to_read(path)
  lock = folder.lock(shared: true)
  groups = schema.parse(folder.read("schema.json"))
  Store { folder, lock, groups }
}

fn file_name(id: CopyId) -> Text { "{voting.letter(id)}.params" }

fn Store.note_problem(edit self, problem: Str) {
  if @problems.add(problem) { io.print_error("params: {problem}") }
}

// Each block is read by itself, so a bad sector costs only one copy of one group.
pub fn Store.read(edit self, slot: Slot) -> Readings {
  [@read_block(0, slot), @read_block(1, slot), @read_block(2, slot)]
}

// Whatever is missing from a file reads as zeros.
fn Store.read_block(edit self, id: CopyId, slot: Slot) -> Block? {
  var block = blocks.blank()
  {
    file = @folder.open(file_name(id))
    if @earlier_name_of(file, id) is some(name) {
      @note_problem("{file.name}: it's a hard link to {name}, and not a copy")
      return none
    }

    _ = file.read_at(slot * block_size, edit block)
  } catch e {
    if e.reason is not :missing {
      @note_problem(e.unquoted())
      return none
    }
  }

  block
}

// One file under two names would get two votes, and a write to one would overwrite the other.
fn Store.earlier_name_of(self, file: io.File, id: CopyId) -> Text? {
  stat = file.stat()
  for earlier in 0..id {
    name = file_name(earlier)
    other = @folder.stat(name) catch _ { continue }  // That copy's own read reports this.
    if other is some(found) and found.is_same_file(stat) { return name }
  }

  none
}
