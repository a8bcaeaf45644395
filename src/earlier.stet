// Recovers an upgrade that an earlier release left unfinished. Its steps were those of
// switching.stet, except that:
//
//  - Step 1 wrote no upgrading.new.
//  - In place of steps 4 and 5, it renamed each new copy straight over the old one, from a to c,
//    and then removed upgrading.from.
//
// That leaves less to go by, but what the names can't show, the blocks often can. Only
// `find_upgrade` calls into this file.
part of disk

// Whether the folder has upgrading.from, and none of the three other schemas. This release only
// leaves that if upgrading.new is lost between steps 3 and 4, and the same answers suit that
// folder.
fn Traces.may_be_earlier(self) -> Bool {
  @progress is :unclear and @from is not :missing and @new is :missing
}

// Returns the schema that's in force, or none if the folder doesn't show it.
fn Store.judge_earlier(self, traces: Traces) -> InForce? {
  is_edited = traces.staged[0]
    and traces.from is :different(old_groups)
    and @were_staged_for_another(old_groups)
  if is_edited { none } else { judge_without_new(traces.from, traces.staged) }
}

// upgrading.to is gone, either by step 3 or because it was lost.
table judge_without_new(from: Likeness, staged: [Bool; 3]) -> InForce? {
  // A gap at the start shows that a copy was moved, which comes after step 3. The copies are staged
  // from a to c, and only removed from c to a.
  _           | [false, _, true]      => :new_schema

  // Step 3 would have changed schema.json, and only upgrading.from can show whether it did.
  :same       | _                     => :old_schema
  :unreadable | _                     => none

  // Step 1 was cut off as it wrote upgrading.from.
  :damaged    | [false, false, false] => :old_schema

  // Either step 2 was cut off and schema.json was edited, or two new copies were lost after step 3.
  _           | [true, false, false]  => none

  // schema.json isn't the old schema, and nothing shows an edit. So it's taken for the new one,
  // since a refusal would leave the user nothing to undo.
  _           | _                     => :new_schema
}

// Whether the new copies can't have been made for schema.json, which must then have been edited. An
// upgrade never changes the values of a group that both schemas describe alike.
fn Store.were_staged_for_another(self, old_groups: [Group]) -> Bool {
  @groups.any(group => {
    had = copy_ids.filter_map(id => blocks.decode(try @block_in(file_name(id), group.slot)))
    staged = copy_ids.filter_map(id => blocks.decode(try @block_in(staged_name(id), group.slot)))
    old_groups.has(group) and not had.is_empty() and not staged.any(record => had.has(record))
  })
}

// A new copy that was lost looks like one that was moved. But an upgrade gives a group the same
// block in all three, so a copy is old if it has values where the other two were blanked.
fn Store.find_earlier_stale_copy(self, traces: Traces) -> CopyId? {
  // This release removes the old copies before upgrading.new, and renames upgrading.from first.
  if traces.has_new or not traces.has_from { return none }

  names = copy_ids.map(id => if traces.staged[id] { staged_name(id) } else { file_name(id) })
  for group in @groups {
    found = names.map(name => @block_in(name, group.slot))
    if found.count(block => block == blocks.blank()) < 2 { continue }
    for id in 0..3 {
      if found[id] is some(block) and blocks.decode(block) is not none { return id }
    }
  }

  none
}

// Returns none unless the file reaches this slot, and can be read there.
fn Store.block_in(self, name: Str, slot: Slot) -> Block? {
  var block = blocks.blank()
  size = @folder.open(name).read_at(slot * block_size, edit block) catch _ { return none }
  if size == 0 { none } else { block }
}
