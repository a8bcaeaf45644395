# Three Copies of Every Parameter

`params` is a Linux program that keeps a lander's tuning values in three files, so that a damaged file
or a power cut doesn't lose them. At startup it votes among the files, tells an interrupted update from
random corruption, repairs the files in a safe order and prints the values. It's a ground prototype.

- A **parameter** is one named number, with a default and an allowed range.
- A **group** is a set of related parameters, such as one controller's gains. They're always stored and
  chosen together, so they never come from different updates.
- A **generation** is a number that's stored with a group's values. Each update of the group adds one.
- A **slot** is a group's place in the files. Each file has one 4 KB block there, which is one **copy**
  of the group, with a checksum.
- The **schema** lists the groups, with their slots and parameters.
- A **store** is a folder that has the schema as schema.json, and the three files a.params, b.params and
  c.params, which the program makes.

## Getting started
Build the program with `stet release -o out/params`, and put the out/ folder on your PATH. Then make a
store with a small schema:

    $ mkdir lander
    $ cat > lander/schema.json << 'END'
    {"groups": [
      {"name": "descent", "slot": 0, "parameters": [
        {"name": "kp", "default": 0.8, "min": 0, "max": 5},
        {"name": "kd", "default": 0.2, "min": 0, "max": 2}]},
      {"name": "radar", "slot": 1, "parameters": [
        {"name": "scale", "default": 1, "min": 0.9, "max": 1.1}]}]}
    END

Store some values for descent. The first two lines report that nothing was stored before.

    $ params lander set descent kp=1.25 kd=0.3
    descent: using defaults (a: blank, b: blank, c: blank)
    radar: using defaults (a: blank, b: blank, c: blank)
    descent: stored generation 1

Now damage one of the files, and run `boot`, as the lander would at startup. It outvotes the damaged
copy, repairs it and prints the values. It exits with 3, since radar was never set.

    $ printf X | dd of=lander/b.params bs=1 seek=32 conv=notrunc status=none
    $ params lander boot
    descent: one copy outvoted, using generation 1 (a: good, b: corrupt, c: good)
    radar: using defaults (a: blank, b: blank, c: blank)
    descent: repaired b
    descent.kp = 1.25
    descent.kd = 0.3
    radar.scale = 1  # default

A slot is a number from 0 to 1023, and a group has up to 500 parameters. Values are exact decimals, with
up to 9 places and within ±9.2 billion. [example/schema.json](example/schema.json) is a larger schema,
and src/blocks.stet describes a block.

## Commands
| `params FOLDER …` | What it does |
|-|-|
| `boot` | It chooses each group's values, repairs the copies and prints the values. |
| `check` | It prints the values and reports on the copies, but changes nothing. |
| `set GROUP NAME=VALUE...` | It repairs as `boot` does, and then writes one group to a.params, b.params and c.params in turn. |
| `load GROUP FILE` | It does one `set`, with GROUP's lines from a file of what `boot` or `check` printed. |
| `upgrade NEW [WORD...]` | It repairs as `boot` does, and then carries the stored values over to the schema in the file NEW. |

A `set` keeps any stored value that it doesn't name. If the group has no stored values, it has to give
every parameter.

Values go to standard output, and the report goes to standard error. Runs take turns by locking the
folder. `check` prints nothing until its turn is over, so a slow reader holds nobody up. The other
commands report before they write, during their turn.

| Exit code | Meaning |
|-|-|
| 0 | All is well, or has been repaired. |
| 1 | `check` found something to repair, `boot` left a group held (see below), or `set`, `load` or `upgrade` was refused. |
| 2 | The command line, the folder, the schema, FILE or NEW can't be used, or the folder doesn't show which schema is in force. |
| 3 | `boot` or `check` used defaults. This comes before 1 and 4. |
| 4 | A file couldn't be read or written. Values are still printed. `set` and `load` say whether they stored them, and `upgrade` says which schema is in force. This comes before 1. |
| 5 | The output was lost. |
| 102 | The program ran out of memory. |

## How a group is chosen
A copy is **good** if its checksum passes, it has the schema's parameters, and all are in range. It's
**blank** if nothing is stored in it.

1. Two good copies that agree win, and the third is **outvoted**.
2. Otherwise the good copy with the highest generation wins, or the first of those that tie.
3. But if a bitwise vote of the three is good, and newer than any good copy, the group is **rebuilt**.
4. If none of those applies, the group has its **defaults**. If it had values, it's **lost**.

Repair goes from blank copies through corrupt and out-of-range ones to the oldest good ones, and
writes only that group's block, in place. A rebuilt group has no copy to spare, so its first is
written by replacing a file. That relies on an atomic rename, which FAT doesn't have.

A group is **held** if it has stored values, no two good copies agree, and an out-of-range copy has a
higher generation than the chosen values. The range may be the mistake, so none of its three blocks is
repaired, and widening the range brings the newer values back. The report adds a line such as:

    descent: not repaired, since generation 2 is newer but out of range

To give up the newer values, `set` every parameter of that group. That repairs it, and then stores the
generation after the one in that line. A `set` of only some of them is refused.

Before each write, the program saves a **note** of it as FOLDER/writing.json. That's how a **torn** copy,
whose write was cut off, is told from a corrupt one. Without the note, the generations can still show an
interrupted update. The note has no say in the vote.

## Loading a saved listing
A **listing** is what `boot` or `check` prints. You can save one, and later load a group's values from it:

    $ params lander boot > tuesday.txt 2> /dev/null
    $ params lander set descent kp=2 2> /dev/null
    descent: stored generation 2
    $ params lander load descent tuesday.txt 2> /dev/null
    descent: stored generation 3

FILE is a file or a pipe, such as /dev/stdin, and may have been edited:

    # Tuesday's run
    descent.kp = 1.25
    descent.kd=0.3   # was 0.2
    radar.scale = 1.01

Each line is `GROUP.NAME = NUMBER`, with a number that `set` takes, and the lines come in any order.
Spaces and tabs may come at either end and around the `=`. A `#` starts a comment, and blank lines are
skipped. Every line ends with LF or CRLF, so a last line with neither is malformed, whatever it holds.
Other groups' lines are skipped, whatever the schema says of them, but they must have the same form.

GROUP's lines are the words of one `set`, and all that's said here of `set` goes for them. So a stored
group keeps any value that FILE doesn't name, and loading the whole of a held group gives up its newer
values. A load is also refused if FILE has no line for GROUP, or has a malformed line. It names the
first of those as `line N`, counting every line from 1.

A line is **marked** if its comment, without spaces and tabs at either end, is exactly `default`, as
`boot` prints it. If any of GROUP's lines is marked, the load is refused, and names the first unless a
line is malformed. To store that value, remove the mark.

## Upgrading the schema
`upgrade` matches groups, and the parameters within one, by name. Their order, slots, ranges and
defaults may change. The words after NEW say what it can't work out. They come in any order, with at most
one for each group or parameter.

| Word | What it does |
|-|-|
| `altimeter=@radar` | This renames a group. The first name must be new, and the second must be gone. |
| `altimeter.offset_m=@bias_m` | This likewise renames a parameter, within its group. |
| `descent.kf=0.3` | This gives a value. In a stored group, it's needed for each parameter that's new or whose value is outside its new range. It's allowed nowhere else. |
| `radar=drop` | This gives up a group that NEW lacks. It's needed if that has stored values and isn't renamed. |

This upgrade renames radar, and replaces descent's kd by a new parameter:

    $ sed 's/radar/altimeter/; s/kd/kf/' lander/schema.json > v2.json
    $ params lander upgrade v2.json descent.kf=0.1 2> /dev/null
    descent: stored generation 4
    altimeter: using defaults
    dropped descent.kd = 0.3

A stored group is **unchanged** if its name, slot and list of parameters are the same, and its values
fit. Any other that's kept gets its next generation. A group that's new or was never set uses its
defaults, and its blocks are blanked, as are those of a freed slot. schema.json gets NEW's exact bytes.

An upgrade is refused if a word is wrong or missing, or no generation is left. It names all the missing
words at once. It's also refused while a group is held, or uses its defaults though a copy isn't blank.

The new schema and copies are first written beside the old ones, as FOLDER/upgrading.*, and one rename
of schema.json puts them in force. After a cut or a failure, the next boot removes those files if that
rename wasn't reached, and otherwise moves them into place. It needs neither NEW nor the words, and says:

    params: an upgrade was interrupted, and the new schema is in force

That holds even if any one file but schema.json is lost. src/switching.stet has the steps.

## Limits
The limits that can lose values, or store wrong ones, come first.

### Those that can lose values
**Backing up and restoring files**
- Restoring two files from one backup overwrites the third, even if it's newer. That undoes later updates.
- Copies are written in place, even if they have hard links elsewhere. So a snapshot made by `cp -al`
  changes along with the store, and is no backup.
- One good copy is trusted, with none to agree with it. So a file from another store gives its values
  to a group that was never set. The boot reports "no majority", repairs the others and exits with 0.
- A lost group's generations start again at 1. If that `set` is cut off after the first copy, a vote may
  rebuild the lost values. And an old backup of one file wins if another is then damaged.
- After an interrupted upgrade, boot before you restore or remove files. The upgrade survives the loss of
  any one of them but schema.json, but the upgrading.* files may have the only copies of the values in force.

**Editing schema.json by hand**
- A copy that holds other parameters never makes a group held, since its generation can't be compared.
  So if a group's parameters are edited while one file suits the edit, repair overwrites the other two.
- A held group has at most one copy of the values in use, until it's set or its range is widened.

**Setting and loading values**
- A `set` of a held group that fails or is cut off may lose the newer values, and store none.
- `load` can't see a cut that falls just after a line's ending, as when a pipe's writer dies there. It
  stores the lines that it got, and a stored group keeps its other values.
- `load` takes a line whose group is misspelled for another group's, and skips it without a word.

**Upgrading**
- An upgrade can erase values that a hand edit has hidden, with no `dropped` line. If you changed a
  group's slot by hand, an upgrade back to its first slot blanks the values there. Undo the edit by hand.
- An upgrade that's cut off before it prints never lists its dropped values, even if a boot finishes it.
  Nor does one whose output is lost, which exits with 5.
- An upgrade that an earlier release left unfinished has no record of the new schema, so it's finished
  unless its copies show an edit. If its upgrading.to is lost and schema.json is edited too, that's only
  noticed if the upgrade changed the values of a group that upgrading.from and schema.json describe alike.
  Otherwise the edit may be taken for the new schema. And if all that it left is a damaged upgrading.from,
  the old schema is named, though the values are right.

**Booting on a full or failing disk**
- A full disk stops the repairs, since each write needs its note. So does a bad sector in the file that
  a note names, until that file is removed, which loses any group whose last good copy it has. Values
  are still printed, with exit code 4.

### Those that stop, delay or mislead you
**Upgrading, and booting after an interrupted upgrade**
- An upgrade needs room for a second set of copies and for three more schemas, and an atomic rename.
- After an interrupted upgrade, boot before you edit schema.json. If the cut came just after that file
  was replaced, or upgrading.to is lost, an edit can hide which schema is in force. So can a read error
  on upgrading.from or upgrading.new. Every command then says so, prints no values, changes no file and
  exits with 2. Once the file can be read, or the edit is undone byte for byte, a boot goes on as usual.
  Those two files have the old schema and the new one, to compare with. If more files were lost, and you
  know that schema.json was never replaced, remove the upgrading.* files instead.
- If an upgrade is cut just after it replaces schema.json, a damaged upgrading.new can stop every command
  in the same way. It does if it still reads as a schema, or if it's over twice the size of schema.json,
  even if it's no schema. Removing upgrading.new ends that.

**Naming files**
- FILE and NEW can't be read through a link inside FOLDER that leads out of it, and /dev/stdin can't be
  a socket. Nor can schema.json be a link, even to a file beside it. Each gives exit code 2.
- A FILE or a NEW that doesn't fit in memory ends the run with exit code 102.

**Running several commands at once**
- A waiting run doesn't go ahead of later `check`s, so it can wait for as long as they overlap.
- A waiting run doesn't notice if its folder is moved and another takes its name. It uses the moved one.

**Reading the report**
- Without a note, a corrupt copy beside one that's an update behind can be reported as an interrupted
  update. The values are right, but a failing medium could go unnoticed.

## What's proved
The proofs start from the bytes that were read, and end at the writes and prints that are asked of the
system. They suppose that memory doesn't run out. A rule about being cut off also supposes that the
copies stay readable, and that nothing else damages them. Any exit code here becomes 5 if the output
is lost.

**Choosing**
- A group's stored values all come from one block whose checksum passes, even if it was rebuilt.
  Every value that's chosen is in range, and a block reads back as it was written.
- The choice follows the four rules above, ties included. So two good copies that agree decide,
  whatever happens to the third. Defaults are only chosen if no copy is good and the vote isn't either.

**Updating and repairing**
- A group is repaired or updated from what that run read in its slot, and is written to that slot.
  No two groups share a slot, and `check` writes nothing.
- An update stores every value that was given, under its own name, and keeps the stored values for the
  rest. It never fills in a default.
- An update writes the copies in order, and stops at a failure. If it's cut off, a group that had stored
  values gets the old ones or the new ones.†
- Repair writes only the chosen values, and never writes a weaker copy after a stronger one. It only
  writes a copy in place while another has those values. Wherever it's cut off, and whichever writes
  fail, the same values are chosen again.†
- Repair reaches every copy that lacks the values, unless the group is held, a copy is unreadable or a
  write fails.†
- An out-of-range copy that's newer than the chosen values is only overwritten if two good copies
  outvote it, or by a `set` of all that group's parameters. Only such a `set` writes a held group, and
  it stores a higher generation than the one that held it.
- A repair or an update notes each block before it writes it. A write in place is of one block, and is
  then synced. If a whole file is saved, its other slots keep the bytes that were read from them.

† Unless a torn block, or a vote among blocks that differ, passes the CRC-64 by chance with values
that weren't there before.

**Loading**
- A load is at most one `set`, of the group that was named, and has its output and exit code.
- That `set` gets one word for each of the group's lines, and no others. A word is its line without the
  group's name, spaces, tabs and comment. A line is only taken for blank if it has nothing but spaces,
  tabs and a comment.
- No word comes from a line that's marked as a default, or from a listing whose last line has no ending.
- If a line is found to be malformed, or the group has a marked line or none, the store isn't opened.
  The load prints nothing on standard output, and exits with 1. It's refused for the first malformed
  line, or else for the group's first marked one.

**Upgrading**
- An upgrade only goes ahead if each old group's three copies are good and alike, or are all found to
  be blank.
- Each value that's stored under the old schema is carried over exactly, to the same or the renamed
  parameter, or else has a `dropped` line.
- Each value in the new copies is in its new range, and was either stored for that parameter or given
  for it. So no default is stored, and nothing is clamped. A group that's carried over gets its next
  generation, or else keeps its name, slot and values.
- In the new copies, a freed slot is blank, and one that neither schema uses is as it was.
- All three new copies are written before schema.json is replaced by NEW's bytes, and that comes before
  the upgrade replaces any old copy.
- An upgrade only prints its output, or exits with 0, if schema.json was replaced.

**Reporting**
- `boot` and `check` print each chosen value once, under its own name, and mark the defaults and
  nothing else. They exit with 3 if they used defaults, and not otherwise.
- Before any command prints its output, or repairs or updates a group, it reports each group whose
  copies aren't all good and alike. The line says truly whether it was outvoted, rebuilt, decided by
  generation or returned to its defaults, and which copies were good. A held group has its extra line.
- If the note of an unfinished write names a copy, that copy is never called corrupt. If it names an
  update, that's reported as interrupted. The update is only called kept or dropped if no unreadable
  copy could change that answer.
- `check` prints nothing while it has the store open, except to say that it's waiting for its turn.
- `set` says that it stored the values if all three writes succeeded, and not otherwise. If one failed,
  it exits with 4. `set` and `upgrade` also exit with 4 once they've recorded any failure of a file, even
  if they're refused.

No index or arithmetic in the program's own code can fail.

## What's only tested
The rest is checked by tests, and isn't proved.

- Tests check that the system does as it's asked: that a sync or a rename lasts, that runs take turns,
  and that `check` has let go of the lock by the time it prints.
- They check the reading of each block for the vote, and of all of schema.json, NEW and FILE. They also
  check that the note is written and read, and that each failure of a file is recorded and reported.
- They check that a blank copy is told from a corrupt one, and from one that holds other parameters.
  That's what keeps an upgrade from erasing a lost group, and decides which bad copy is repaired first.
- They check which files a note or a failed write puts in doubt, that those are saved again before any
  other write, and that rebuilt groups are repaired last.
- They check that a `set` or a `load` makes just one update and updates no other group, and that a
  group's first update is all or nothing.
- They check that an interruption is told from corruption after a real cut, and that an interrupted
  update is rightly called kept or dropped.
- They check that a held group's `set` stores exactly the next generation, and changes none of its blocks
  if it's refused for an unreadable copy or for want of a generation.
- They check how a value's digits are read and printed, the rest of the report's wording, its order, and
  the exit codes of `boot` and `check` other than 3.
- They check that a valid `set` is accepted, that a bad schema is refused, and that a block which was
  stored under other names is seen to hold other parameters.
- They check which other lines of a listing are malformed, how the refusal is worded, that a FILE which
  can't be read gives exit code 2, and that what `boot` prints can be loaded back.
- They check that an upgrade moves its new copies into place, and that one which is interrupted leaves
  all the old values or all the new ones. This covers how a later run tells which schema is in force,
  when it stops because it can't, which files it reads if one was lost, and how it finishes or undoes
  the upgrade.
- They check which words an upgrade needs, accepts and refuses, that it drops no value that it could
  carry, that it calls just the right groups unchanged, and the rest of what it prints.

The tests in src/end_to_end/ kill the program, cut the power, tear writes and fail the disk on a
simulated machine. The scripts in test/ use real files, real kills, slow pipes, and the largest store.
`stet prove --thorough` runs the proofs, and `stet test --thorough --scripts` runs all the tests.

On the largest store, of 512,000 parameters, a healthy boot took 0.6 s and 100 MB. With a damaged copy of
every group it took 8 s, and rebuilding every group took 32 s. An upgrade that changed every group took
1.4 s and 260 MB. Loading a group from its whole listing took 0.4 s and 135 MB.
