# Reviews

## 2027-01-07, second review, of be19802
**I found two bugs.** Both are rare, since each needs an interrupted upgrade and then the loss of
upgrading.to. README.md advises booting before any file is removed, but also says that an interrupted
upgrade survives the loss of any one file but schema.json.

In both, `s` has example/schema.json, and all its groups are set, with descent as kp=1.25 ki=0.04 kd=0.3.

### Bug 1: a boot can put an upgrade's new values under the old schema, and erase the old ones
    sed 's/"max": 5 /"max": 1 /' s/schema.json > v2.json
    strace -o /dev/null -e inject=renameat:signal=KILL:when=1 params s upgrade v2.json descent.kp=0.9
    rm s/upgrading.to
    sed -i 's/"max": 10 /"max": 20 /' s/schema.json    # a hand edit of radar's range
    params s boot

- **The right answer** is "the old schema is in force" and kp = 1.25, since the upgrade never replaced
  schema.json. NOTES.md says that a hand edit doesn't change whether an upgrade is finished or undone,
  and its rule 9 forbids a mix. With just the loss, or just the edit, the boot does undo the upgrade.
- **The program** says "the new schema is in force", prints kp = 0.9, and exits with 0. schema.json is
  still the old schema with the edit, and 1.25 is gone from all three files.
- If the upgrade replaces kd by kf, all of descent returns to its defaults, with exit code 3, and undoing
  the edit doesn't bring it back. One read error on upgrading.from, in place of the edit, also does that.

### Bug 2: a boot can say that the new schema is in force when the old one is
    sed 's/kd/kf/' s/schema.json > v2.json
    strace -o /dev/null -e inject=pwrite64:signal=KILL:when=2 params s upgrade v2.json descent.kf=0.1
    rm s/upgrading.to
    params s boot

- **The right answer** is "an upgrade was interrupted, and the old schema is in force", since schema.json
  and the copies haven't changed, and only one file was lost.
- **The program** says "the new schema is in force", and exits with 0. It prints the old values, and none
  is lost, but the user is told that an upgrade took effect when it didn't.

### What else I tried, on the built program
- Faults in a row: an upgrade killed at each write, rename or removal, then each file but schema.json
  removed, halved or garbled, and then the recovering boot killed at each such step. All 1,592 states
  gave the right values, and one showed bug 2.
- 400 random histories of 40 sets, loads and upgrades against a model of my own, with damaged files,
  kills and disk errors, lookalike names, and numbers over the whole range. All matched.
- System calls that keep failing, as on an old kernel or a bad disk, and a limit on file size. A pipe,
  folder or link in place of the schema, the note, a copy or an upgrade's files. What killed saves leave.
- Odd names for FOLDER, FILE and groups, paths through `..`, and odd numbers and missing fields in a schema.
- Pipes that don't block, one that paused for over five minutes, and a FIFO whose writer came that late.
  Signals during a long repair, 200 `set`s at once, and an upgrade with 81,920 words, which took 2 s.

### For the owner to decide
I saw each of these, and neither README.md nor NOTES.md plainly gives it. The earlier list is still open.
1. Should a copy with a hard link outside the store be written in place? After `cp -al s snap`, a `set`
   of `s` changes the values in `snap` too, without a word. So such a snapshot is no backup.
2. Should a waiting run notice that its folder was replaced? If `s` is moved away and another store takes
   its name while a `set` waits, it says "stored" and exits with 0. The values are in the moved folder.
3. Should schema.json be allowed to be a link? Even with one to v1.json in the same folder, a boot
   prints no values, and exits with 2.
4. Should `load GROUP /dev/stdin` read a socket, which some programs give their children in place of a
   pipe? It's refused with exit code 2, and nothing is lost.

## 2027-01-07, of d90ad7e
**I found no bug.** Some behavior could still hurt a user, and is listed below for the owner to decide.

### What I tried, on the built program
- 3,858 runs of `boot`, `load` and `upgrade`, each with a kill, an I/O error or a full disk at one of
  its system calls. The stores were healthy, held, down to one file, or corrupt and cut short. The next
  boot always gave all the old values or all the new ones, and the new ones if the run had said so.
- Numbers at and past the limits, with exponents, and with 20 million digits. Listings with odd line
  endings and bytes, repeats and 30 million lines. Bad and empty schemas.
- FILE as a link, a terminal, a deleted file, a slow pipe and a pipe from the same store. NEW as the
  store's own schema. A store behind a link or inside another, names that aren't UTF-8, signals during
  a load, and closed or full output.
- 512,000 parameters with long names. A boot, a load, an upgrade that reversed every slot and list, and
  a repair from one file each took under 2 s, and kept the values.

### For the owner to decide
I saw each of these. `s` has example/schema.json, and descent stored as kp=1.25 ki=0.04 kd=0.3.

**Not yet in README.md or NOTES.md**
1. Should FILE and NEW be read through a link that leads out of the store's folder? With `s/runs` a link
   to `../runs`, `params s load radar s/runs/l.txt` exits with 2, says "access is denied", and advises
   editing package.stet. The file is readable, and a link outside the folder works. Nothing is lost.
2. Should a waiting `boot` or `set` go ahead of later `check`s? With three loops of `check` running on the
   largest store, a `set` waited 11 s, about as long as the loops ran.

**Given there as a limit or a rule, and can lose values or store wrong ones**

3. A listing that's cut short is loaded. `params s boot | head -c 16 | params s load descent /dev/stdin`
   stores kp = 1.2, and exits with 0. A line with a misspelled group, such as `decent.ki=0.5`, is skipped
   without a word, and the rest are stored.
4. Lines marked `# default` are loaded. A listing from a store where descent was never set replaces its
   tuning with the defaults, and no boot reports them as defaults. This is the open question in NOTES.md.
5. An upgrade can erase values that a hand edit has hidden. Change descent's slot to 7 in schema.json, and
   then `upgrade` to the original schema. It blanks all three copies in slot 0, prints "descent: using
   defaults" and no `dropped` line, and exits with 0. Undoing the edit by hand would have kept them.
6. A failed `set` of a held group can lose the newer values and store none. With kp=4 held, and a disk that
   filled just after the repair, it exited with 4. Widening the range then gave kp = 1.25.
7. An upgrade whose output is lost, as with `> /dev/full`, exits with 5 and never lists what it dropped.
   It's the same harm as the limit on an upgrade that's cut off, which the owner has accepted.
8. Without a note, corruption can be called an interruption. Restore c from a backup that's one update
   old, and corrupt b. The report says that the update "was interrupted" and b was "torn". The values are
   right, but a failing medium could go unnoticed.

**Already accepted by the owner, and still so**
- Restoring a and b from one backup overwrites the newer c.
- Putting back an old schema.json and one old copy overwrites the two copies that an upgrade made.
- A file from another store gives its values to groups that were never set.
- Once a lost group is set again, an old backup of one file wins if another is damaged.
- A full disk stops the repairs.

### What's called proved
In a scratch copy I made these five slips together, and `stet prove` still passed. None is in the
program. README.md now says that these jobs are only tested.
- `set`, and so `load`, stores its first word as an update of its own, and then all the words.
- `load` reads only the first 4 KB of FILE.
- A copy that holds other parameters is taken for blank, which would let an upgrade erase it.
- An upgrade moves all three new copies onto a.params, and leaves b and c old.
- An interrupted update is called kept when it was dropped, and dropped when it was kept.
