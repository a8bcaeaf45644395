// Replaces schema.json and the three copies together, so that a cut never leaves a mix.
//
//  1. Write the new schema as upgrading.to and upgrading.new, and the old one as upgrading.from.
//  2. Write the new copies as upgrading.a, upgrading.b and upgrading.c.
//  3. Rename upgrading.to over schema.json. From here on, the new schema is in force.
//  4. Rename upgrading.from to upgrading.done. Remove the old copies, and then upgrading.new. So
//     if a new copy is lost, no old one can pass for it.
//  5. Rename each new copy into place, and then remove upgrading.done.
//
// There are three whole copies of the values in force at every step. A run that finds any of these
// files removes them if step 3 wasn't reached, and otherwise does the rest. If it can't tell, it
// stops.
part of disk

const to_name: Str = "upgrading.to"
const new_name: Str = "upgrading.new"
const from_name: Str = "upgrading.from"
const done_name: Str = "upgrading.done"

const copy_ids: [CopyId; 3] = [0, 1, 2]

fn staged_name(id: CopyId) -> Text { "upgrading.{voting.letter(id)}" }

pub table InForce | clause: Str {
  old_schema      | "the old schema is in force"
  new_schema      | "the new schema is in force"
}

// The block that each slot is to have in all three files, or none if it's to stay as it is.
pub type Slots = List<Block?> where it.size == schema.slot_count

pub fn read_schema(path: Path) -> List<u8> { io.read(path) }

// Returns the schema that's in force afterwards, or none if a failure has left that unknown.
pub fn Store.switch_schema(edit self, new_schema: [u8], slots: Slots) -> InForce? {
  // The schema is only replaced once all six files are on the disk, and no copy is replaced
  // before.
  claim before io.Folder.rename(_, from, to) {
    (from == to_name and to == schema_name and has_staged(new_schema, slots))
      or has_replaced_schema()
  }

  claim before Store.conclude_upgrade(_, in_force) {
    if in_force is :new_schema { has_replaced_schema() } else { io.Folder.rename never called }
  }

  claim match result {
    some(:new_schema) => has_replaced_schema()
    some(:old_schema) => io.Folder.rename never called
    none => io.Folder.rename failed _
  }

  claim never uses files except [Store.stage_upgrade, io.Folder.rename, Store.conclude_upgrade]

  @stage_upgrade(new_schema, slots) catch e {
    @report_problem(e.unquoted())
    @conclude_upgrade(:old_schema)
    return :old_schema
  }

  // A rename that fails may still have happened, so nothing is removed until a later run has
  // looked.
  @folder.rename(to_name, schema_name) catch e {
    @block_writes(e)
    return none
  }

  @conclude_upgrade(:new_schema)
  :new_schema
}

spec fn has_staged(new_schema: [u8], slots: Slots) -> Bool {
  any Store.stage_upgrade(_, contents, given) returned _ {
    contents == new_schema and given == slots
  }
}

spec fn has_replaced_schema() -> Bool {
  any io.Folder.rename(_, from, to) returned _ { from == to_name and to == schema_name }
}

spec fn was_written(name: Str) -> Bool {
  any io.Folder.stage(_, _, _, at) returned _ { at == name }
}

fn Store.stage_upgrade(edit self, new_schema: [u8], slots: Slots) {
  // A copy is only staged after the three files that show that it isn't in force yet. It has the
  // given blocks, and in every other slot the bytes that were just read from that copy.
  claim before io.Folder.stage(_, _, contents, at) {
    ((at == to_name or at == new_name) and contents == new_schema)
      or at == from_name
      or (was_written(to_name)
        and was_written(new_name)
        and was_written(from_name)
        and last Store.read_whole_blocks(_, id) returned had
        and at == staged_name(id)
        and differs_only_in_slots(contents, had, slots))
  }

  claim if succeeds {
    was_written(to_name)
      and was_written(new_name)
      and was_written(from_name)
      and every id in 0..3 { was_written(staged_name(id)) }
  }

  claim never uses files except [files.read, Store.settle, io.Folder.stage]

  @settle()
  @folder.stage(schema_name, new_schema, at: to_name)
  @folder.stage(schema_name, new_schema, at: new_name)
  @folder.stage(schema_name, @folder.read(schema_name), at: from_name)
  for id in 0..3 {
    contents = with_slots(@read_whole_blocks(id), slots)
    @folder.stage(file_name(id), contents, at: staged_name(id))
  }
}

spec fn differs_only_in_slots(contents: [u8], had: [u8], slots: Slots) -> Bool {
  every at in 0..1024 * 4096 {
    byte_at(contents, at)
      == if slots[at / 4096] is some(block) { block[at % 4096] } else { byte_at(had, at) }
  }
}

fn with_slots(take contents: List<u8>, slots: Slots) -> List<u8> {
  claim differs_only_in_slots(result, old contents, slots)

  for slot in 0..schema.slot_count {
    invariant every at in 0..1024 * 4096 {
      byte_at(contents, at)
        == if at / 4096 < slot and slots[at / 4096] is some(block) {
          block[at % 4096]
        } else {
          byte_at(old contents, at)
        }
    }

    if slots[slot] is some(block) { contents = with_block(contents, slot, block) }
  }

  contents
}

// The folder doesn't show which schema is in force. The lines say so, and what to do.
pub data Undecided { report: List<Text> }

// Looks for what an interrupted upgrade left. `current` is what schema.json has.
fn Store.find_upgrade(edit self, current: [u8]) {
  names = @folder.list_names()
  staged = [names.has(staged_name(0)), names.has(staged_name(1)), names.has(staged_name(2))]
  has_a_schema = [to_name, new_name, from_name, done_name].any(name => names.has(name))
  if not (has_a_schema or staged.has(true)) { return }

  in_force = @find_in_force(current, names, staged) else fail Undecided {
    report: @take_unreported() + [
      "params: an upgrade was interrupted, and the folder doesn't show which schema is in force",
      "params: undo any edit of schema.json, make the upgrading.* files readable, and then boot again",
    ],
  }

  @unfinished_upgrade = in_force
  @unreported.push("params: an upgrade was interrupted, and {in_force.clause}")
  if in_force is :new_schema { @lost_copies = @find_lost_copies(names, staged) }
}

// Returns none if the folder doesn't show it.
fn Store.find_in_force(edit self, current: [u8], names: [Text], staged: [Bool; 3]) -> InForce? {
  is_done = names.has(done_name)
  new = @compare(new_name, current)
  from = @compare(if is_done { done_name } else { from_name }, current)
  if names.has(to_name) { return :old_schema }
  if is_done {
    // Putting the old schema back undoes the upgrade for as long as the old copies are all there.
    has_old_copies = names.has(new_name) and names.has(file_name(0))
    return if from is :same and has_old_copies { :old_schema } else { :new_schema }
  }

  if new is :missing and staged[0] and from is :different(old_groups) {
    if @were_staged_for_another(old_groups) { return none }
  }

  judge(from, new, staged)
}

// upgrading.to is gone, either by step 3 or because it was lost, and only schema.json can show
// which. Differing from the old schema isn't enough, since an edit does that too.
table judge(from: Likeness, new: Likeness, staged: [Bool; 3]) -> InForce? {
  _     | :missing | _                     => judge_without_new(from, staged)
  _     | :damaged | [true, true, true]    => judge_without_new(from, staged)
  :same | _        | _                     => :old_schema
  _     | _        | [false, false, false] => :old_schema
  _     | :same    | [true, true, _] or [true, _, true] or [_, true, true] => :new_schema
  _     | _        | _                     => none
}

// If upgrading.new is the file that was lost, upgrading.to wasn't. Earlier releases wrote no
// upgrading.new, and kept upgrading.from until they had moved the copies. A moved copy shows as a
// gap at the start: the copies are staged and moved from a to c, and only removed from c to a.
table judge_without_new(from: Likeness, staged: [Bool; 3]) -> InForce? {
  _           | [false, _, true]      => :new_schema
  :same       | _                     => :old_schema
  :unreadable | _                     => none
  :damaged    | [false, false, false] => :old_schema  // It was cut off as it was written.
  _           | [true, false, false]  => none
  _           | _                     => :new_schema
}

// How a schema that an upgrade wrote compares with schema.json. A damaged one is no schema at all.
type Likeness = missing | unreadable | damaged | different(List<Group>) | same

fn Store.compare(edit self, name: Str, current: [u8]) -> Likeness {
  // A damaged file may have any size, and one this much larger isn't schema.json before an edit.
  contents = @folder.read(name, max_bytes: 2 * current.size) catch e {
    if e.reason is :missing { return :missing }
    if e.reason is :too_large { return :different([]) }
    @record_problem(e.unquoted())
    return :unreadable
  }

  if contents == current { return :same }
  groups = schema.parse(contents) catch _ { return :damaged }
  :different(groups)
}

// No copy is moved while upgrading.new is there, or before an earlier one. But if all three new
// copies are gone, the old ones are all that's left, and are kept.
fn Store.find_lost_copies(self, names: [Text], staged: [Bool; 3]) -> List<CopyId> {
  has_moved_none = names.has(new_name) and staged.has(true)
  var lost = copy_ids.filter(id => not staged[id] and (has_moved_none or staged[..id].has(true)))
  may_be_earlier = names.has(from_name) and not names.has(new_name)
  if may_be_earlier and @find_stale_copy(staged) is some(id) { lost.push_unique(id) }
  lost
}

// Returns the name of the file that has this copy of the values in force, or would if it weren't
// lost.
fn Store.current_name(self, id: CopyId) -> Text {
  is_staged = @unfinished_upgrade is some(:new_schema)
    and (@lost_copies.has(id) or @folder.exists(staged_name(id)))
  if is_staged { staged_name(id) } else { file_name(id) }
}

// Leaves only the files of the schema that's in force.
fn Store.conclude_upgrade(edit self, in_force: InForce) {
  @unfinished_upgrade = in_force
  {
    match in_force {
      :old_schema => @undo_upgrade()
      :new_schema => @finish_upgrade()
    }

    @unfinished_upgrade = none
    @lost_copies = []
  } catch e {
    @block_writes(e)
  }
}

// The new copies go first, since they'd be taken to be in force if they were left by themselves.
fn Store.undo_upgrade(self) {
  for id in reverse 0..3 { @folder.remove(staged_name(id)) }
  for name in [done_name, from_name, new_name, to_name] { @folder.remove(name) }
}

// A run that was killed may have left a rename unsynced. So this syncs first, and upgrading.done
// stays until the end, to make sure that a later run gets here. The sign that an earlier release's
// copy may be stale is upgrading.from, so that copy goes first.
fn Store.finish_upgrade(self) {
  @folder.sync()
  for id in @lost_copies { @folder.remove(file_name(id)) }
  if @folder.exists(from_name) { @folder.rename(from_name, done_name) }
  for id in 0..3 {
    if @folder.exists(staged_name(id)) { @folder.remove(file_name(id)) }
  }

  @folder.remove(new_name)
  for id in 0..3 {
    if @folder.exists(staged_name(id)) { @folder.rename(staged_name(id), file_name(id)) }
  }

  @folder.remove(done_name)
}

// Until an upgrade is concluded, a write could go to a file that's about to be replaced.
fn Store.block_writes(edit self, take reason: io.Error) {
  @report_problem(reason.unquoted())
  @blocked_by = reason
}
