// Earlier releases left less to go by when an upgrade was cut off: they wrote no upgrading.new, and
// moved each new copy straight over the old one. What the names can't show, the blocks often can.
part of disk

const copy_ids: [CopyId; 3] = [0, 1, 2]

// A new copy that was lost looks like one that was moved. But an upgrade gives a group the same
// block in all three, so a copy is old if it has values where the other two were blanked.
fn Store.find_stale_copy(self, staged: [Bool; 3]) -> CopyId? {
  names = copy_ids.map(id => if staged[id] { staged_name(id) } else { file_name(id) })
  for group in @groups {
    found = names.map(name => @block_in(name, group.slot))
    if found.count(block => block == blocks.blank()) < 2 { continue }
    for id in 0..3 {
      if found[id] is some(block) and blocks.decode(block) is not none { return id }
    }
  }

  none
}

// Returns none unless the file reaches this slot, and can be read there.
fn Store.block_in(self, name: Str, slot: Slot) -> Block? {
  var block = blocks.blank()
  size = @folder.open(name).read_at(slot * block_size, edit block) catch _ { return none }
  if size == 0 { none } else { block }
}
