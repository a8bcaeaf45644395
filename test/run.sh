#!/bin/sh
# Runs the built program, $PROGRAM, on real files. It starts in an empty folder.
set -e

fail() {
  echo "$1"
  cat err
  exit 1
}

# Runs the program on the store, saves what it prints in out and err, and checks its exit code.
expect_exit() {
  expected=$1
  shift
  code=0
  "$PROGRAM" store "$@" > out 2> err || code=$?
  [ "$code" = "$expected" ] || fail "$*: expected exit code $expected, but got $code"
}

expect_report() { grep -qF -- "$1" err || fail "the report doesn't say: $1"; }
expect_values() { diff values out; }

# Writes an X at an offset in one copy.
spoil() { printf X | dd of="store/$1.params" bs=1 seek="$2" conv=notrunc status=none; }

mkdir store
cp "$(dirname "$0")/../example/schema.json" store/
expect_exit 3 boot
grep -qx 'descent.kp = 0.8  # default' out
expect_exit 1 set descent kp=1.25
expect_exit 0 set descent kp=1.25 ki=0.04 kd=0.3
expect_exit 0 set radar bias_m=-0.35 scale=1.02
expect_exit 0 set touchdown cutoff_m=1.2 sink_m_s=0.9
expect_exit 0 boot
cp out values

# A repair writes in place.
inode=$(stat -c %i store/b.params)
spoil b 32
expect_exit 1 check
expect_exit 0 boot
expect_report 'descent: one copy outvoted, using generation 1 (a: good, b: corrupt, c: good)'
expect_values
[ "$(stat -c %i store/b.params)" = "$inode" ]

spoil a 4128; spoil b 4129; spoil c 4130
expect_exit 0 boot
expect_report 'radar: rebuilt by bitwise vote'
expect_values
cmp store/a.params store/b.params
cmp store/a.params store/c.params

# Nothing but a file of its own counts as a copy, and nothing else is waited on or written through.
for make in 'mkfifo' 'mkdir' 'ln -s a.params' 'ln store/a.params'; do
  rm store/c.params
  $make store/c.params
  expect_exit 4 boot
  expect_report 'c: unreadable'
  expect_values
  expect_exit 4 set radar scale=1
  rm -r store/c.params
  expect_exit 0 boot
  cmp store/a.params store/c.params
done

# A file whose size has been damaged isn't read whole. These are sparse, and so take no space.
spoil a 32
truncate -s $((1024 * 1024 * 1024 * 1024 + 1)) store/a.params store/writing.json
expect_exit 0 boot
expect_report 'descent: repaired a'
expect_values
[ "$(stat -c %s store/a.params)" = $((1024 * 4096)) ]
[ ! -e store/writing.json ]

# Updates that run at once take turns.
for i in 1 2 3 4 5 6 7 8; do "$PROGRAM" store set radar bias_m=$i > /dev/null & done
wait
expect_exit 0 set radar bias_m=0
grep -qx 'radar: stored generation 10' out

# An update that's killed at any time leaves the old values or the new ones.
expect_exit 0 set descent kp=0 ki=0 kd=0
was=0
for i in $(seq 11 2 99); do
  timeout -s KILL "0.00$((i % 9 + 1))" "$PROGRAM" store set descent kp=0.$i ki=0.$i kd=0.$i \
    > /dev/null 2>&1 && was=0.$i
  expect_exit 0 boot
  now=$(sed -n 's/^descent\..* = //p' out | sort -u)
  [ "$now" = "$was" ] || [ "$now" = "0.$i" ] || fail "expected $was or 0.$i, but got $now"
  if grep -q corrupt err; then fail "a kill was reported as corruption"; fi
  was=$now
done

# FILE may be a pipe, even from a boot of the same store.
expect_exit 0 boot
cp out values
"$PROGRAM" store boot | expect_exit 0 load radar /dev/stdin
head -c 16 values | expect_exit 1 load descent /dev/stdin
expect_report 'FILE may have been cut short'

# A load that's waiting for the rest of its pipe holds nobody up, and stores nothing yet.
mkfifo pipe
timeout 60 "$PROGRAM" store load radar pipe > loaded &
loading=$!
exec 3> pipe
grep scale values >&3
timeout 20 "$PROGRAM" store set radar bias_m=9 scale=0.9 > out || fail "a load held up a set"
grep -qx 'radar: stored generation 12' out
grep bias_m values >&3
exec 3>&-
wait $loading
grep -qx 'radar: stored generation 13' loaded
expect_exit 0 boot
expect_values

# An upgrade keeps the files' permissions, and NEW may be a pipe.
cp store/schema.json radar.json
sed 's/"radar"/"altimeter"/; s/"slot": 0/"slot": 3/; s/"slot": 1/"slot": 0/' radar.json > altimeter.json
expect_exit 0 boot
cp out radar.values
sed 's/^radar/altimeter/' out > altimeter.values
chmod 600 store/b.params
cat altimeter.json | expect_exit 0 upgrade /dev/stdin altimeter=@radar
[ "$(stat -c %a store/b.params)" = 600 ]
cmp store/schema.json altimeter.json

# An upgrade that's killed at any time leaves one schema with all of its values.
was=altimeter
for i in $(seq 1 45); do
  if [ $was = radar ]; then next=altimeter; else next=radar; fi
  timeout -s KILL "0.0$((i / 10))$((i % 10))" "$PROGRAM" store upgrade $next.json $next=@$was \
    > /dev/null 2>&1 && cmp store/schema.json $next.json
  if cmp -s store/schema.json $next.json; then was=$next; fi
  expect_exit 0 boot
  cmp store/schema.json $was.json
  diff $was.values out
  if grep -qv 'an upgrade was interrupted' err; then fail "a kill cost a copy"; fi
  cmp -n $((4 * 4096)) store/a.params store/b.params  # a is still longer than the four slots in use
  cmp store/b.params store/c.params
  if ls store | grep upgrading; then fail "the boot left an upgrade's files"; fi
done
