// Replaces schema.json and the three copies together, so that a cut never leaves a mix.
//
//  1. Write the new schema as upgrading.to and upgrading.new, and the old one as upgrading.from.
//  2. Write the new copies as upgrading.a, upgrading.b and upgrading.c.
//  3. Rename upgrading.to over schema.json. From here on, the new schema is in force.
//  4. Rename upgrading.from to upgrading.done. Remove the old copies, and then upgrading.new. So
//     if a new copy is lost, no old one can pass for it.
//  5. Rename each new copy into place, and then remove upgrading.done.
//
// There are three whole copies of the values in force at every step. A run that finds any of these
// files removes them if step 3 wasn't reached, and otherwise does the rest. If it can't tell, it
// stops. `judge` has those decisions, and earlier.stet has the ones for an earlier release's steps.
part of disk

const to_name: Str = "upgrading.to"
const new_name: Str = "upgrading.new"
const from_name: Str = "upgrading.from"
const done_name: Str = "upgrading.done"

fn staged_name(id: CopyId) -> Text { "upgrading.{voting.letter(id)}" }

pub table InForce | clause: Str {
  old_schema      | "the old schema is in force"
  new_schema      | "the new schema is in force"
}

// The block that each slot is to have in all three files, or none if it's to stay as it is.
pub type Slots = List<Block?> where it.size == schema.slot_count

// What a run knows of an upgrade that hasn't been finished or undone yet.
data UpgradeState {
  in_force: InForce? = none,       // none if no such upgrade is known
  lost_copies: List<CopyId> = [],  // its new copies that were lost before they moved
  blocked_by: io.Error? = none,    // why it couldn't be finished or undone
}

pub fn Store.has_unfinished_upgrade(self) -> Bool { @upgrade.in_force is not none }

// Returns the schema that's in force afterwards, or none if a failure has left that unknown.
pub fn Store.switch_schema(edit self, new_schema: [u8], slots: Slots) -> InForce? {
  // The schema is only replaced once all six files are on the disk, and no copy is replaced
  // before.
  claim before io.Folder.rename(_, from, to) {
    (from == to_name and to == schema_name and has_staged(new_schema, slots))
      or has_replaced_schema()
  }

  claim before Store.conclude_upgrade(_, in_force) {
    if in_force is :new_schema { has_replaced_schema() } else { io.Folder.rename never called }
  }

  claim match result {
    some(:new_schema) => has_replaced_schema()
    some(:old_schema) => io.Folder.rename never called
    none => io.Folder.rename failed _
  }

  claim never uses files except [Store.stage_upgrade, io.Folder.rename, Store.conclude_upgrade]

  @stage_upgrade(new_schema, slots) catch e {
    @report_problem(e.unquoted())
    @conclude_upgrade(:old_schema)
    return :old_schema
  }

  // A rename that fails may still have happened, so nothing is removed until a later run has
  // looked.
  @folder.rename(to_name, schema_name) catch e {
    @block_writes(e)
    return none
  }

  @conclude_upgrade(:new_schema)
  :new_schema
}

spec fn has_staged(new_schema: [u8], slots: Slots) -> Bool {
  any Store.stage_upgrade(_, contents, given) returned _ {
    contents == new_schema and given == slots
  }
}

spec fn has_replaced_schema() -> Bool {
  any io.Folder.rename(_, from, to) returned _ { from == to_name and to == schema_name }
}

spec fn was_written(name: Str) -> Bool {
  any io.Folder.stage(_, _, _, at) returned _ { at == name }
}

fn Store.stage_upgrade(edit self, new_schema: [u8], slots: Slots) {
  // A copy is only staged after the three files that show that it isn't in force yet. It has the
  // given blocks, and in every other slot the bytes that were just read from that copy.
  claim before io.Folder.stage(_, _, contents, at) {
    ((at == to_name or at == new_name) and contents == new_schema)
      or at == from_name
      or (was_written(to_name)
        and was_written(new_name)
        and was_written(from_name)
        and last Store.read_whole_blocks(_, id) returned had
        and at == staged_name(id)
        and differs_only_in_slots(contents, had, slots))
  }

  claim if succeeds {
    was_written(to_name)
      and was_written(new_name)
      and was_written(from_name)
      and every id in 0..3 { was_written(staged_name(id)) }
  }

  claim never uses files except [files.read, Store.settle, io.Folder.stage]

  @settle()
  @folder.stage(schema_name, new_schema, at: to_name)
  @folder.stage(schema_name, new_schema, at: new_name)
  @folder.stage(schema_name, @folder.read(schema_name), at: from_name)
  for id in 0..3 {
    contents = with_slots(@read_whole_blocks(id), slots)
    @folder.stage(file_name(id), contents, at: staged_name(id))
  }
}

spec fn differs_only_in_slots(contents: [u8], had: [u8], slots: Slots) -> Bool {
  every at in 0..1024 * 4096 {
    byte_at(contents, at)
      == if slots[at / 4096] is some(block) { block[at % 4096] } else { byte_at(had, at) }
  }
}

fn with_slots(take contents: List<u8>, slots: Slots) -> List<u8> {
  claim differs_only_in_slots(result, old contents, slots)

  for slot in 0..schema.slot_count {
    invariant every at in 0..1024 * 4096 {
      byte_at(contents, at)
        == if at / 4096 < slot and slots[at / 4096] is some(block) {
          block[at % 4096]
        } else {
          byte_at(old contents, at)
        }
    }

    if slots[slot] is some(block) { contents = with_block(contents, slot, block) }
  }

  contents
}

// The folder doesn't show which schema is in force. The lines say so, and what to do.
pub data Undecided { report: List<Text> }

// Works out what's to become of an interrupted upgrade, if there is one. `current` is what
// schema.json has.
fn Store.find_upgrade(edit self, current: [u8]) {
  traces = @find_traces(current) else return
  judged = if traces.may_be_earlier() {
    @judge_earlier(traces)
  } else {
    judge(traces.progress, traces.from, traces.new, traces.staged)
  }

  in_force = judged else fail Undecided {
    report: @take_unreported() + [
      "params: an upgrade was interrupted, and the folder doesn't show which schema is in force",
      "params: undo any edit of schema.json, make the upgrading.* files readable, and then boot again",
    ],
  }

  @upgrade.in_force = in_force
  @unreported.push("params: an upgrade was interrupted, and {in_force.clause}")
  if in_force is :new_schema {
    @upgrade.lost_copies = traces.lost_copies()
    if @find_earlier_stale_copy(traces) is some(id) { @upgrade.lost_copies.push_unique(id) }
  }
}

// What an interrupted upgrade left in the folder.
data Traces {
  progress: Progress,
  from: Likeness,     // of upgrading.from, or of upgrading.done once step 4 has renamed it
  new: Likeness,      // of upgrading.new
  has_from: Bool,     // whether the folder lists upgrading.from
  has_new: Bool,      // and upgrading.new
  staged: [Bool; 3],  // and each of upgrading.a, upgrading.b and upgrading.c
}

// How far the names in the folder show that an upgrade got.
type Progress =
  | before_switch  // Steps 1 and 2: upgrading.to is there.
  | after_switch   // Step 4: upgrading.done is there, and no old copy has been removed.
  | moving_copies  // Steps 4 and 5: upgrading.done is there, and some old copy is gone.
  | unclear        // Neither file is there: it's between steps 3 and 4, or that file was lost.

// How a schema that an upgrade wrote compares with schema.json.
type Likeness =
  | missing
  | unreadable
  | damaged    // It's no schema at all.
  | too_large  // It wasn't read, so it may be damaged or different.
  | different(List<Group>)
  | same

// Returns none if the folder has none of an upgrade's files.
fn Store.find_traces(edit self, current: [u8]) -> Traces? {
  names = @folder.list_names()
  staged = [names.has(staged_name(0)), names.has(staged_name(1)), names.has(staged_name(2))]
  has_a_schema = [to_name, new_name, from_name, done_name].any(name => names.has(name))
  if not (has_a_schema or staged.has(true)) { return none }

  new = @compare(new_name, current)
  from = @compare(if names.has(done_name) { done_name } else { from_name }, current)
  Traces {
    progress: progress_shown_by(names),
    from,
    new,
    has_from: names.has(from_name),
    has_new: names.has(new_name),
    staged,
  }
}

fn progress_shown_by(names: [Text]) -> Progress {
  if names.has(to_name) { return :before_switch }
  if not names.has(done_name) { return :unclear }

  // Step 4 removes a.params first, and a new one only comes once upgrading.new is gone.
  if names.has(file_name(0)) and names.has(new_name) { :after_switch } else { :moving_copies }
}

fn Store.compare(edit self, name: Str, current: [u8]) -> Likeness {
  // A damaged file may have any size, and one this much larger isn't schema.json before an edit.
  contents = @folder.read(name, max_bytes: 2 * current.size) catch e {
    if e.reason is :missing { return :missing }
    if e.reason is :too_large { return :too_large }
    @record_problem(e.unquoted())
    return :unreadable
  }

  if contents == current { return :same }
  groups = schema.parse(contents) catch _ { return :damaged }
  :different(groups)
}

// Returns the schema that's in force, or none if the folder doesn't show it.
table judge(progress: Progress, from: Likeness, new: Likeness, staged: [Bool; 3]) -> InForce? {
  // Step 3 would have taken upgrading.to away.
  :before_switch                  | _           | _        | _                     => :old_schema

  // Step 4 has begun. Putting the old schema back undoes the upgrade for as long as the old copies
  // are all there.
  :after_switch                   | :same       | _        | _                     => :old_schema
  :after_switch or :moving_copies | _           | _        | _                     => :new_schema

  // Only step 5 has neither schema, so upgrading.done was lost. But it moves upgrading.a first. So
  // that copy by itself means that more files were lost, whether in step 2 or after step 3.
  :unclear                        | :missing    | :missing | [true, false, false]  => none
  :unclear                        | :missing    | :missing | _                     => :new_schema

  // upgrading.to was lost before step 3, if schema.json is as it was or step 2 hadn't begun.
  :unclear                        | :same       | _        | _                     => :old_schema
  :unclear                        | _           | _        | [false, false, false] => :old_schema

  // Step 3 was reached, if schema.json is the new schema and at most one new copy is lost.
  :unclear                        | _           | :same    | [true, true, _] or [true, _, true] or [_, true, true] => :new_schema

  // If upgrading.new is the one file that was spoiled, it was step 3 that took upgrading.to. That's
  // only trusted once schema.json has been compared with the old schema.
  :unclear                        | :unreadable | :damaged | _                     => none
  :unclear                        | _           | :damaged | [true, true, true]    => :new_schema

  // Differing from the old schema is no sign of step 3, since an edit does that too.
  :unclear                        | _           | _        | _                     => none
}

// Returns the new copies that are gone, though step 5 can't have moved them. It moves none while
// upgrading.new is there, and none before an earlier one. But if all three are gone, the old ones
// are all that's left, and are kept.
fn Traces.lost_copies(self) -> List<CopyId> {
  has_moved_none = @has_new and @staged.has(true)
  copy_ids.filter(id => not @staged[id] and (has_moved_none or @staged[..id].has(true)))
}

// Returns the name of the file that has this copy of the values in force, or would if it weren't
// lost.
fn Store.current_name(self, id: CopyId) -> Text {
  is_staged = @upgrade.in_force is some(:new_schema)
    and (@upgrade.lost_copies.has(id) or @folder.exists(staged_name(id)))
  if is_staged { staged_name(id) } else { file_name(id) }
}

// Leaves only the files of the schema that's in force.
fn Store.conclude_upgrade(edit self, in_force: InForce) {
  @upgrade.in_force = in_force
  {
    match in_force {
      :old_schema => @undo_upgrade()
      :new_schema => @finish_upgrade()
    }

    @upgrade.in_force = none
    @upgrade.lost_copies = []
  } catch e {
    @block_writes(e)
  }
}

// Undoes steps 1 and 2. The new copies go first, since they'd be taken to be in force if they were
// left by themselves.
fn Store.undo_upgrade(self) {
  for id in reverse 0..3 { @folder.remove(staged_name(id)) }
  for name in [done_name, from_name, new_name, to_name] { @folder.remove(name) }
}

// Does what's left of steps 4 and 5.
fn Store.finish_upgrade(self) {
  // A run that was killed may have left a rename unsynced. So this syncs first, and upgrading.done
  // stays until the end, to make sure that a later run gets here.
  @folder.sync()

  // Once the traces change, they may no longer show that a new copy was lost. So the old file that
  // could pass for it goes before they do.
  for id in @upgrade.lost_copies { @folder.remove(file_name(id)) }

  // Step 4.
  if @folder.exists(from_name) { @folder.rename(from_name, done_name) }
  for id in 0..3 {
    if @folder.exists(staged_name(id)) { @folder.remove(file_name(id)) }
  }

  @folder.remove(new_name)

  // Step 5.
  for id in 0..3 {
    if @folder.exists(staged_name(id)) { @folder.rename(staged_name(id), file_name(id)) }
  }

  @folder.remove(done_name)
}

// Until an upgrade is concluded, a write could go to a file that's about to be replaced.
fn Store.block_writes(edit self, take reason: io.Error) {
  @report_problem(reason.unquoted())
  @upgrade.blocked_by = reason
}
