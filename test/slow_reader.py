#!/usr/bin/env python3
# Leaves what $PROGRAM's check prints unread, as a pager would, while other runs use the store.
import fcntl, json, os, select, subprocess

PATIENCE = 20  # seconds, for runs that take well under one

names = [f"descent_gain_schedule_{slot}" for slot in range(1024)]
parameters = [{"name": "kp", "default": 1, "min": 0, "max": 5}]
groups = [{"name": name, "slot": slot, "parameters": parameters} for slot, name in enumerate(names)]
report = "".join(f"{name}: using defaults (a: blank, b: blank, c: blank)\n" for name in names)
values = "".join(f"{name}.kp = 1  # default\n" for name in names)

for store, stderr, expected in [
    ("with_report", subprocess.STDOUT, report + values),
    ("values_only", subprocess.DEVNULL, values),
]:
    os.mkdir(store)
    with open(f"{store}/schema.json", "w") as file:
        json.dump({"groups": groups}, file)

    program = [os.environ["PROGRAM"], store]
    reader, writer = os.pipe()
    assert fcntl.fcntl(writer, fcntl.F_SETPIPE_SZ, 4096) < len(expected)
    check = subprocess.Popen([*program, "check"], stdout=writer, stderr=stderr)
    os.close(writer)
    try:
        assert select.select([reader], [], [], PATIENCE)[0], "check printed nothing"
        for arguments, code in [(["boot"], 3), (["set", names[-1], "kp=2"], 0), (["check"], 3)]:
            done = subprocess.run([*program, *arguments], capture_output=True, timeout=PATIENCE)
            assert done.returncode == code, done.stderr[-500:]

        # The first check was waiting all along, and tells of the store as it was before the set.
        assert check.poll() is None
        with open(reader) as pipe:
            assert pipe.read() == expected
        assert check.wait() == 3
    finally:
        check.kill()
