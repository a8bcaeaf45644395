# Reviews

## 2027-01-07, of d90ad7e
**I found no bug.** Some behavior could still hurt a user, and is listed below for the owner to decide.

### What I tried, on the built program
- 3,858 runs of `boot`, `load` and `upgrade`, each with a kill, an I/O error or a full disk at one of
  its system calls. The stores were healthy, held, down to one file, or corrupt and cut short. The next
  boot always gave all the old values or all the new ones, and the new ones if the run had said so.
- Numbers at and past the limits, with exponents, and with 20 million digits. Listings with odd line
  endings and bytes, repeats and 30 million lines. Bad and empty schemas.
- FILE as a link, a terminal, a deleted file, a slow pipe and a pipe from the same store. NEW as the
  store's own schema. A store behind a link or inside another, names that aren't UTF-8, signals during
  a load, and closed or full output.
- 512,000 parameters with long names. A boot, a load, an upgrade that reversed every slot and list, and
  a repair from one file each took under 2 s, and kept the values.

### For the owner to decide
I saw each of these. `s` has example/schema.json, and descent stored as kp=1.25 ki=0.04 kd=0.3.

**Not yet in README.md or NOTES.md**
1. Should FILE and NEW be read through a link that leads out of the store's folder? With `s/runs` a link
   to `../runs`, `params s load radar s/runs/l.txt` exits with 2, says "access is denied", and advises
   editing package.stet. The file is readable, and a link outside the folder works. Nothing is lost.
2. Should a waiting `boot` or `set` go ahead of later `check`s? With three loops of `check` running on the
   largest store, a `set` waited 11 s, about as long as the loops ran.

**Given there as a limit or a rule, and can lose values or store wrong ones**

3. A listing that's cut short is loaded. `params s boot | head -c 16 | params s load descent /dev/stdin`
   stores kp = 1.2, and exits with 0. A line with a misspelled group, such as `decent.ki=0.5`, is skipped
   without a word, and the rest are stored.
4. Lines marked `# default` are loaded. A listing from a store where descent was never set replaces its
   tuning with the defaults, and no boot reports them as defaults. This is the open question in NOTES.md.
5. An upgrade can erase values that a hand edit has hidden. Change descent's slot to 7 in schema.json, and
   then `upgrade` to the original schema. It blanks all three copies in slot 0, prints "descent: using
   defaults" and no `dropped` line, and exits with 0. Undoing the edit by hand would have kept them.
6. A failed `set` of a held group can lose the newer values and store none. With kp=4 held, and a disk that
   filled just after the repair, it exited with 4. Widening the range then gave kp = 1.25.
7. An upgrade whose output is lost, as with `> /dev/full`, exits with 5 and never lists what it dropped.
   It's the same harm as the limit on an upgrade that's cut off, which the owner has accepted.
8. Without a note, corruption can be called an interruption. Restore c from a backup that's one update
   old, and corrupt b. The report says that the update "was interrupted" and b was "torn". The values are
   right, but a failing medium could go unnoticed.

**Already accepted by the owner, and still so**
- Restoring a and b from one backup overwrites the newer c.
- Putting back an old schema.json and one old copy overwrites the two copies that an upgrade made.
- A file from another store gives its values to groups that were never set.
- Once a lost group is set again, an old backup of one file wins if another is damaged.
- A full disk stops the repairs.

### What's called proved
In a scratch copy I made these five slips together, and `stet prove` still passed. None is in the
program. README.md now says that these jobs are only tested.
- `set`, and so `load`, stores its first word as an update of its own, and then all the words.
- `load` reads only the first 4 KB of FILE.
- A copy that holds other parameters is taken for blank, which would let an upgrade erase it.
- An upgrade moves all three new copies onto a.params, and leaves b and c old.
- An interrupted update is called kept when it was dropped, and dropped when it was kept.
