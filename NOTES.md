# Notes

## Open questions
- **Should an update that reached only the first copy be kept?** Here it's undone. Two good copies
  that agree always win, so that no single file, such as one from another store, can change a value.
  The price is that restoring two files from one backup undoes later updates.
- **Should defaults be written to the copies?** Here they never are. A lost group is reported at
  every startup until someone sets it, and its damaged copies stay as evidence.
- **Where do the groups, ranges and defaults come from?** Here from schema.json, which stands in for
  a table in the lander's ROM. There's one copy of it, with no checksum.

## Rules that must always hold
1. Related parameters always come from one update, and are within their allowed ranges.
2. Whatever happens to one file, I get the values that I stored.
3. If an update is interrupted, I get the old values or the new ones. If it said that it was stored,
   I get the new ones.
4. A group rebuilt by bitwise voting is accepted only if its checksum passes.
5. Repair starts with the weakest copy, and never overwrites the last good copy of a group.
6. Any use of defaults is reported.
