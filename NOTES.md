# Notes

## Rules that must always hold
1. Related parameters always come from one update, and are within their allowed ranges.
2. Whatever happens to one file, I get the values that I stored.
3. If an update is interrupted, I get the old values or the new ones, in a held group too. If it said
   that it was stored, I get the new ones.
4. A group rebuilt by bitwise voting is accepted only if its checksum passes.
5. Repair starts with the weakest copy, and never overwrites the last good copy of a group.
6. Any use of defaults is reported.
7. An out-of-range copy that's newer than the chosen values is only overwritten if two good copies
   outvote it, or if I set or load that whole group.
8. Reading a `check` slowly holds nobody up.
9. However an upgrade is interrupted, I get the old schema with all the old values, or the new schema with
   all the new ones, and never a mix. That holds even if one file other than schema.json is lost, and
   I'm never told the wrong one.
10. A finished upgrade carries every stored value over exactly, to the same or the renamed parameter, or
    lists it as dropped.
11. A load stores all of FILE's values for that group, exactly and as one update, or none of them.
12. A load changes no other group's values.
13. A load never stores a value from a line that's marked as a default or lacks its ending.
14. Where the folder can't show which schema is in force, no command guesses. The loss of one file other
    than schema.json, by itself, never leads to that refusal.

## Other rules
- An update that reached only the first copy is undone, since the other two still agree. So restoring
  two files from one backup also undoes later updates.
- One good copy is trusted, even a file from another store. The boot reports "no majority", and exits
  with 0 once it has repaired the others.
- Defaults are never written, unless they're given as values. A lost group is reported at every startup
  until someone sets or loads it, and its damaged copies stay as evidence.
- schema.json stands in for a table in the lander's ROM. There's one copy of it, with no checksum, and
  without it a boot prints no values.
- A run waits for its turn with no time limit. So a `boot`, `set`, `load` or `upgrade` whose report
  isn't being read can hold up the others.
- A group isn't repaired or updated while any of its copies is unreadable, since that one may have the
  latest update. To give up on a file, remove it, and the next boot makes it again.
- While a copy is unreadable, an interrupted update is only called kept or dropped if the other two
  agree. Otherwise the values may change once that copy can be read, and the report says so.
- An interrupted update whose values are out of range is called dropped, even if they hold the group.
  A wider range can still bring them back.
- A missing or short file is blank. A link, a pipe or a folder in a file's place is unreadable, and so
  is a second name for another copy.
- A group that has no stored values can only be set by giving all of its parameters. One that's
  neither lost nor held keeps any value that `set` doesn't name.
- A `set` of a whole held group reports the hold, and then the repair that lifts it. If it fails or is
  cut off after that repair has begun, the newer out-of-range values may be gone, with none stored in
  their place. If a copy is unreadable, or no generation is left, it's refused before that.
- Every update adds a generation, even if it changes no value. A lost group's generations start again
  at 1, unless it has an out-of-range copy to go above.
- Editing schema.json by hand to rename a group, change its slot, or rename, add, remove or reorder its
  parameters returns it to its defaults. So does a range that excludes a stored value. Undoing that edit
  brings the values back, unless the slot has been set since, repaired from a copy that suited the edit,
  or used by an upgrade. After an edit of a range, older values only cause that repair if two copies
  agree on them.
- After a write that failed or was cut off, that file is saved again whole, with the same bytes, before
  anything else is written. If that fails too, nothing more is written. Every write needs a little
  free space, for its note. So a full disk, or a bad sector in the noted file, stops the repairs.
- A note has no checksum of its own. If it's damaged or lost, the report may be wrong about an
  interruption, but no value changes.
- A torn copy is reported as torn until the note is removed or replaced. If it's still there after
  that, as when a group's first update was dropped, it's usually reported as corrupt.
- The padding after a group's values isn't checked or repaired.
- Whatever a file has after its last slot, at 4 MB, is ignored, and is dropped if it's saved whole.
- A load reads all of FILE, and checks its form, before it opens the store. So a slow pipe holds nobody
  up. If FILE is malformed, marks a line of GROUP or has none, nothing is reported or repaired, and the
  exit code is 1 whatever state the folder is in. A malformed line is named even if GROUP has no line.
- In every line of FILE, a name is letters, digits and underscores, and a number has at most 9 decimal
  places and is within ±9.2 billion. So another group's `1e10` is malformed, though its ranges, unknown
  names and repeats don't matter.
- A comment in FILE may have any bytes. Outside one, a byte order mark or a CR with no LF is malformed.
- An upgrade reads NEW before it waits for its turn. It then reports and repairs before it looks at its
  words, so one that's refused for a word has still repaired the store.
- Any file that fails before an upgrade starts, even the note, refuses it with exit code 4.
- A parameter's word has its group's new name. A rename counts as the one word for both of its names.
  So if a renamed parameter's value is outside its new range, give a value in place of the rename.
- A group that was never set may be renamed or dropped, and its parameters renamed. It can't be given
  values.
- A word that begins with a dash is taken for an option, and so gives exit code 2, as it does for `set`.
- An upgrade leaves a slot that neither schema uses as it is.
- An upgrade whose write fails still prints its output if the new schema is known to be in force.
- `boot`, `set`, `load` and `upgrade` finish or undo an interrupted upgrade when they open the store. If
  that fails, they write nothing else. `check` reports it, prints the values that a boot would, and
  counts it as something to repair.
- Editing schema.json by hand after an interrupted upgrade doesn't change whether it's finished or
  undone, and the edit is kept, though it may stop every command until it's undone. But putting back the
  exact old schema undoes an upgrade that hasn't yet touched an old copy.
- If one of an interrupted upgrade's new copies is lost, it's reported as blank, and repaired from the
  other two. The old file is never used in its place.
- If a damaged upgrading.new still reads as a schema, it can't be told from an edit of schema.json, and
  may stop every command until it's removed.
- The names upgrading.to, upgrading.new, upgrading.from, upgrading.done, upgrading.a, upgrading.b and
  upgrading.c in the folder are the program's own. Every run lists the folder to look for them, and
  exits with 2 if it can't.
