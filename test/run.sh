#!/bin/sh
# Runs the built program, $PROGRAM, on real files. It starts in an empty folder.
set -e

fail() {
  echo "$1"
  cat err
  exit 1
}

# Runs the program on the store, saves what it prints in out and err, and checks its exit code.
expect_exit() {
  expected=$1
  shift
  code=0
  "$PROGRAM" store "$@" > out 2> err || code=$?
  [ "$code" = "$expected" ] || fail "$*: expected exit code $expected, but got $code"
}

expect_report() { grep -qF -- "$1" err || fail "the report doesn't say: $1"; }
expect_values() { diff values out; }

# Writes an X at an offset in one copy.
spoil() { printf X | dd of="store/$1.params" bs=1 seek="$2" conv=notrunc status=none; }

mkdir store
cp "$(dirname "$0")/../example/schema.json" store/
expect_exit 3 boot
grep -qx 'descent.kp = 0.8  # default' out
expect_exit 1 set descent kp=1.25
expect_exit 0 set descent kp=1.25 ki=0.04 kd=0.3
expect_exit 0 set radar bias_m=-0.35 scale=1.02
expect_exit 0 set touchdown cutoff_m=1.2 sink_m_s=0.9
expect_exit 0 boot
cp out values

# A repair writes in place.
inode=$(stat -c %i store/b.params)
spoil b 32
expect_exit 1 check
expect_exit 0 boot
expect_report 'descent: one copy outvoted, using generation 1 (a: good, b: corrupt, c: good)'
expect_values
[ "$(stat -c %i store/b.params)" = "$inode" ]

spoil a 4128; spoil b 4129; spoil c 4130
expect_exit 0 boot
expect_report 'radar: rebuilt by bitwise vote'
expect_values
cmp store/a.params store/b.params
cmp store/a.params store/c.params

# Nothing but a file of its own counts as a copy, and nothing else is waited on or written through.
for make in 'mkfifo' 'mkdir' 'ln -s a.params' 'ln store/a.params'; do
  rm store/c.params
  $make store/c.params
  expect_exit 4 boot
  expect_report 'c: unreadable'
  expect_values
  expect_exit 4 set radar scale=1
  rm -r store/c.params
  expect_exit 0 boot
  cmp store/a.params store/c.params
done

# A file whose size has been damaged isn't read whole. These are sparse, and so take no space.
spoil a 32
truncate -s $((1024 * 1024 * 1024 * 1024 + 1)) store/a.params store/writing.json
expect_exit 0 boot
expect_report 'descent: repaired a'
expect_values
[ "$(stat -c %s store/a.params)" = $((1024 * 4096)) ]
[ ! -e store/writing.json ]

# Updates that run at once take turns.
for i in 1 2 3 4 5 6 7 8; do "$PROGRAM" store set radar bias_m=$i > /dev/null & done
wait
expect_exit 0 set radar bias_m=0
grep -qx 'radar: stored generation 10' out

# An update that's killed at any time leaves the old values or the new ones.
expect_exit 0 set descent kp=0 ki=0 kd=0
was=0
for i in $(seq 11 2 99); do
  timeout -s KILL "0.00$((i % 9 + 1))" "$PROGRAM" store set descent kp=0.$i ki=0.$i kd=0.$i \
    > /dev/null 2>&1 && was=0.$i
  expect_exit 0 boot
  now=$(sed -n 's/^descent\..* = //p' out | sort -u)
  [ "$now" = "$was" ] || [ "$now" = "0.$i" ] || fail "expected $was or 0.$i, but got $now"
  if grep -q corrupt err; then fail "a kill was reported as corruption"; fi
  was=$now
done
