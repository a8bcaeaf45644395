// Earlier releases left less to go by when an upgrade was cut off: they wrote no upgrading.new, and
// moved each new copy straight over the old one. What the names can't show, the blocks often can.
part of disk

// Whether the new copies can't have been made for schema.json, which must then have been edited. An
// upgrade never changes the values of a group that both schemas describe alike.
fn Store.were_staged_for_another(self, old_groups: [Group]) -> Bool {
  @groups.any(group => {
    had = copy_ids.filter_map(id => blocks.decode(try @block_in(file_name(id), group.slot)))
    staged = copy_ids.filter_map(id => blocks.decode(try @block_in(staged_name(id), group.slot)))
    old_groups.has(group) and not had.is_empty() and not staged.any(record => had.has(record))
  })
}

// A new copy that was lost looks like one that was moved. But an upgrade gives a group the same
// block in all three, so a copy is old if it has values where the other two were blanked.
fn Store.find_stale_copy(self, staged: [Bool; 3]) -> CopyId? {
  names = copy_ids.map(id => if staged[id] { staged_name(id) } else { file_name(id) })
  for group in @groups {
    found = names.map(name => @block_in(name, group.slot))
    if found.count(block => block == blocks.blank()) < 2 { continue }
    for id in 0..3 {
      if found[id] is some(block) and blocks.decode(block) is not none { return id }
    }
  }

  none
}

// Returns none unless the file reaches this slot, and can be read there.
fn Store.block_in(self, name: Str, slot: Slot) -> Block? {
  var block = blocks.blank()
  size = @folder.open(name).read_at(slot * block_size, edit block) catch _ { return none }
  if size == 0 { none } else { block }
}
