# Notes

## Rules that must always hold
1. Related parameters always come from one update, and are within their allowed ranges.
2. Whatever happens to one file, I get the values that I stored.
3. If an update is interrupted, I get the old values or the new ones, in a held group too. If it said
   that it was stored, I get the new ones.
4. A group rebuilt by bitwise voting is accepted only if its checksum passes.
5. Repair starts with the weakest copy, and never overwrites the last good copy of a group.
6. Any use of defaults is reported.
7. An out-of-range copy that's newer than the chosen values is only overwritten if two good copies
   outvote it, or if I set or load that whole group.
8. Reading a `check` slowly holds nobody up.
9. However an upgrade is interrupted, I get the old schema with all the old values, or the new schema with
   all the new ones, and never a mix. I'm never told the wrong one: where the folder can't show which is
   in force, no command guesses. The loss of one file other than schema.json changes none of this, and by
   itself never leads to that refusal.
10. A finished upgrade carries every stored value over exactly, to the same or the renamed parameter, or
    lists it as dropped.
11. A load stores all of FILE's values for that group, exactly and as one update, or none of them, and
    changes no other group's values.
12. A load never stores a value from a line that's marked as a default or lacks its ending.

## Other rules
These are the rules that neither SPEC.md nor README.md gives.

**The files**
- schema.json stands in for a table in the lander's ROM. There's one copy of it, with no checksum, and
  without it a boot prints no values.
- A missing or short file is blank. A link, a pipe or a folder in a file's place is unreadable, and so
  is a second name for another copy.
- The padding after a group's values isn't checked or repaired. Whatever a file has after its last slot,
  at 4 MB, is ignored, and is dropped if the file is saved whole.
- The names upgrading.to, upgrading.new, upgrading.from, upgrading.done, upgrading.a, upgrading.b and
  upgrading.c in the folder are the program's own. Every run lists the folder to look for them, and
  exits with 2 if it can't.

**Repairing and updating**
- Defaults are never written, unless they're given as values. A lost group is reported at every startup
  until someone sets or loads it, and its damaged copies stay as evidence.
- A group isn't repaired or updated while any of its copies is unreadable, since that one may have the
  latest update. To give up on a file, remove it, and the next boot makes it again.
- An update adds a generation even if it changes no value. If a lost group has an out-of-range copy, its
  next generation goes above that copy's, and doesn't start again at 1.
- A `set` of a whole held group reports the hold, and then the repair that lifts it. If a copy is
  unreadable, or no generation is left, it's refused before that repair.
- After a write that failed or was cut off, that file is saved again whole, with the same bytes, before
  anything else is written. If that fails too, nothing more is written.
- Editing schema.json by hand to rename a group, change its slot, or rename, add, remove or reorder its
  parameters returns it to its defaults. So does a range that excludes a stored value. Undoing that edit
  brings the values back, unless the slot has been set since, repaired from a copy that suited the edit,
  or used by an upgrade. After an edit of a range, older values only cause that repair if two copies
  agree on them.

**Reporting an interrupted update**
- An update that reached only the first copy is undone, since the other two still agree. One whose values
  are out of range is also called dropped, even if they hold the group and a wider range can bring them back.
- While a copy is unreadable, an update is only called kept or dropped if the other two agree. Otherwise
  the values may change once that copy can be read, and the report says so.
- A note has no checksum of its own, so if it's damaged or lost, the report may be wrong about an
  interruption. A torn copy that outlasts its note, as when a group's first update was dropped, is then
  usually reported as corrupt.

**Waiting for a turn**
- A run waits with no time limit. So a `boot`, `set`, `load` or `upgrade` whose report isn't being read
  can hold up the others.
- FILE and NEW are read whole before the run waits, so a slow pipe holds nobody up. A load that's refused
  for FILE's form, for a mark or for want of a line thus exits with 1 whatever state the folder is in.

**Loading**
- In every line of FILE, a name is letters, digits and underscores, and a number is within the limits of
  any value. So another group's `1e10` is malformed, though its repeated lines don't matter.
- A comment may have any bytes. Outside one, a byte order mark or a CR with no LF is malformed.

**Upgrading**
- An upgrade reports and repairs before it looks at its words, so one that's refused for a word has still
  repaired the store. Any file that has failed by then, even the note, refuses it with exit code 4.
- A parameter's word has its group's new name. A rename counts as the one word for both of its names.
  So if a renamed parameter's value is outside its new range, give a value in place of the rename.
- A group that was never set may be renamed or dropped, and its parameters may be renamed.
- A word of `upgrade` or `set` that begins with a dash is taken for an option, and so gives exit code 2.
- An upgrade whose write fails still prints its output if the new schema is known to be in force.

**After an interrupted upgrade**
- `set`, `load` and `upgrade` finish or undo it when they open the store, as `boot` does. If that fails,
  none of them writes anything else. `check` reports it, prints the values that a boot would, and counts
  it as something to repair.
- Editing schema.json by hand doesn't change whether it's finished or undone, and the edit is kept. But
  putting back the exact old schema undoes an upgrade that hasn't yet touched an old copy.
- If one of its new copies is lost, that's reported as blank, and repaired from the other two. The old
  file is never used in its place.
