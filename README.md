# Three Copies of Every Parameter

`params` keeps a lander's tuning values in three files. At startup it votes among them, tells an
interrupted update from random corruption, and repairs the copies in a safe order.

Build it with `stet release -o out/params`. Then, with out/ on your PATH:

    $ mkdir lander && cp example/schema.json lander
    $ params lander set descent kp=1.25 ki=0.04 kd=0.3 2> /dev/null
    descent: stored generation 1
    $ printf X | dd of=lander/b.params bs=1 seek=32 conv=notrunc status=none
    $ params lander boot
    descent: one copy outvoted, using generation 1 (a: good, b: corrupt, c: good)
    radar: using defaults (a: blank, b: blank, c: blank)
    touchdown: using defaults (a: blank, b: blank, c: blank)
    descent: repaired b
    descent.kp = 1.25
    descent.ki = 0.04
    descent.kd = 0.3
    radar.bias_m = 0  # default
    radar.scale = 1  # default
    touchdown.cutoff_m = 1.5  # default
    touchdown.sink_m_s = 1  # default

| `params FOLDER …` | What it does |
|-|-|
| `boot` | Chooses each group's values, repairs the copies and prints the values |
| `check` | The same, but changes nothing |
| `set GROUP NAME=VALUE...` | Repairs as `boot` does, and then writes one group to a.params, b.params and c.params in turn |

Values go to standard output, and the report to standard error. Runs take turns by locking the folder.

| Exit code | Meaning |
|-|-|
| 0 | All is well, or has been repaired |
| 1 | `check` found something to repair, or `set` was refused |
| 2 | The command line, the folder or the schema can't be used |
| 3 | `boot` or `check` used defaults. This comes before 1 and 4 |
| 4 | A file couldn't be read or written. Values are still printed. `set` says whether it stored them |
| 5 | The output was lost |

FOLDER/schema.json lists the groups, as in [the example](example/schema.json). Each has a slot from 0
to 1023, which is its 4 KB block in each file, and up to 500 parameters. Values are exact decimals,
with up to 9 places and within ±9.2 billion. src/blocks.stet describes a block.

## How a group is chosen
A copy is *good* if its checksum passes, it has the schema's parameters, and all are in range.

1. Two good copies that agree win, and the third is **outvoted**.
2. Otherwise the good copy with the highest generation wins, or the first of those that tie.
3. But if a bitwise vote of the three is good, and newer than any good copy, the group is **rebuilt**.
4. If none of those applies, the group has its **defaults**.

Repair goes from blank copies through corrupt and out-of-range ones to the oldest good ones, and
writes only that group's block, in place. A rebuilt group has no copy to spare, so its first is
written by replacing a file. That relies on an atomic rename, which FAT doesn't have.

Each write is noted first in FOLDER/writing.json, which is how a torn copy is told from a corrupt one.
Without that note, the generations can still show an interrupted update. It has no say in the vote.

## What's proved
These are about the blocks that were read and the writes that are asked for.

- A group's stored values all come from one block whose checksum passes, even if it was rebuilt.
  Every value that's chosen is in range, and a block reads back as it was written.
- Whatever happens to one copy, two good ones that agree decide. Defaults are only chosen if no copy
  is good and the vote isn't either.
- An update writes the copies in order, and stops at a failure. If it's cut off, the old or the new
  values are chosen, unless a torn block or a vote on it passes the CRC-64 by chance.
- Repair writes only the chosen values, and never writes a weaker copy after a stronger one. It only
  overwrites a copy while another has those values.
- A group that uses defaults gets a line for the report, and gives `boot` and `check` the exit code 3.
  An update stores only values that were given or already stored, and so never a default.
- No index or arithmetic in the program's own code can fail.

## What's only tested
Everything that touches the system: reading, syncing, locking and printing. So is that repair finishes
its job, that a repair which is cut off leads to the same choice, and that an interruption is told from
corruption. The tests kill the program, cut the power, tear writes and fail the disk on a simulated
machine. The scripts in test/ use real files and real kills, and the largest store.

On that store, of 512,000 parameters, a healthy boot took 0.6 s and 100 MB. With a damaged copy of
every group it took 8 s, and rebuilding every group took 32 s.
