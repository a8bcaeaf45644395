# Notes

## Open questions
- **Should an update that reached only the first copy be kept?** Here it's undone. Two good copies
  that agree always win, so that no single file, such as one from another store, can change a value.
  The price is that restoring two files from one backup undoes later updates.
- **Should defaults be written to the copies?** Here they never are. A lost group is reported at
  every startup until someone sets it, and its damaged copies stay as evidence.
- **Where do the groups, ranges and defaults come from?** Here from schema.json, which stands in for
  a table in the lander's ROM. There's one copy of it, with no checksum.

## Rules that must always hold
1. Related parameters always come from one update, and are within their allowed ranges.
2. Whatever happens to one file, I get the values that I stored.
3. If an update is interrupted, I get the old values or the new ones. If it said that it was stored,
   I get the new ones.
4. A group rebuilt by bitwise voting is accepted only if its checksum passes.
5. Repair starts with the weakest copy, and never overwrites the last good copy of a group.
6. Any use of defaults is reported.

## Other rules
- A group isn't repaired or updated while any of its copies is unreadable, since that one may have the
  latest update. To give up on a file, remove it, and the next boot makes it again.
- While a copy is unreadable, an interrupted update is only called kept or dropped if the other two
  agree. Otherwise the values may change once that copy can be read, and the report says so.
- A missing or short file is blank. A link, a pipe or a folder in a file's place is unreadable, and so
  is a second name for another copy.
- A group that has no stored values can only be set by giving all of its parameters. The others keep
  any value that `set` doesn't name.
- Every update adds a generation, even if it changes no value. If a group's copies are all lost, it
  starts again at 1.
- Renaming a group, changing its slot, or renaming, adding, removing or reordering its parameters
  returns it to its defaults. So does a range that excludes a stored value. Undoing that edit brings
  the values back, unless the slot has been set since.
- After a write that failed or was cut off, that file is saved again whole, with the same bytes, before
  anything else is written. If that fails too, nothing more is written. Every write needs a little
  free space, for its note.
- A torn copy is reported as torn until the note is removed or replaced. If it's still there after
  that, as when a group's first update was dropped, it's usually reported as corrupt.
- The padding after a group's values isn't checked or repaired.
- Whatever a file has after its last slot, at 4 MB, is ignored, and is dropped if it's saved whole.
