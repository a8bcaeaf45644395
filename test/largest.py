#!/usr/bin/env python3
# Runs $PROGRAM on the largest store: 1,024 groups of 500 parameters. The files are written here,
# from the format's description, and not by the program.
import json, os, struct, subprocess, time

GROUPS, PARAMETERS, BLOCK = 1024, 500, 4096
ONES = 2**64 - 1


def crc_of_byte(crc):
    for _ in range(8):
        crc = (crc >> 1) ^ (0xC96C5795D7870F42 if crc & 1 else 0)
    return crc


TABLE = [crc_of_byte(byte) for byte in range(256)]


def crc64(data):
    crc = ONES
    for byte in data:
        crc = TABLE[(crc ^ byte) & 255] ^ (crc >> 8)
    return crc ^ ONES


names = [f"p{i}" for i in range(PARAMETERS)]


def block(slot, generation=1, offset=0):
    layout = crc64(f"params 1 g{slot}: {' '.join(names)}".encode())
    values = [(slot - i + offset) * 10**9 for i in range(PARAMETERS)]
    body = struct.pack(f"<3Q{PARAMETERS}q", layout, generation, PARAMETERS, *values)
    return (struct.pack("<Q", crc64(body)) + body).ljust(BLOCK, b"\0")


def run(*arguments, piped=None):
    start = time.monotonic()
    command = [os.environ["PROGRAM"], "store", *arguments]
    done = subprocess.run(command, input=piped, capture_output=True, text=True)
    print(f"{arguments[0]}: {time.monotonic() - start:.1f} s")
    return done


os.mkdir("store")
parameters = [{"name": name, "default": 0, "min": -2000, "max": 2000} for name in names]
groups = [{"name": f"g{slot}", "slot": slot, "parameters": parameters} for slot in range(GROUPS)]
with open("store/schema.json", "w") as file:
    json.dump({"groups": groups}, file)

# Every 16th group has to be rebuilt, and each of the others has one damaged copy.
image = b"".join(block(slot) for slot in range(GROUPS))
for copy, letter in enumerate("abc"):
    damaged = bytearray(image)
    for slot in range(GROUPS):
        if slot % 16 == 0 or slot % 3 == copy:
            damaged[slot * BLOCK + 32 + copy] ^= 1
    with open(f"store/{letter}.params", "wb") as file:
        file.write(damaged)

values = "".join(f"g{slot}.p{i} = {slot - i}\n" for slot in range(GROUPS) for i in range(PARAMETERS))
for command, code in [("check", 1), ("boot", 0)]:
    done = run(command)
    assert done.returncode == code and done.stdout == values, done.stderr[-500:]
    assert done.stderr.count("rebuilt") == 64 and done.stderr.count("outvoted") == 960

for letter in "abc":
    with open(f"store/{letter}.params", "rb") as file:
        assert file.read() == image

done = run("set", "g1023", *[f"{name}=7" for name in names])
assert (done.returncode, done.stdout, done.stderr) == (0, "g1023: stored generation 2\n", "")
done = run("boot")
assert done.returncode == 0 and done.stdout.endswith("g1023.p498 = 7\ng1023.p499 = 7\n")

# The whole listing brings that group's values back. Every line is checked, to the last.
with open("saved.txt", "w") as file:
    file.write(values + "g0.p0 = 1,5\n")

done = run("load", "g0", "saved.txt")
assert (done.returncode, done.stdout) == (1, "") and "line 512001 " in done.stderr, done.stderr[-500:]
done = run("load", "g1023", "/dev/stdin", piped=values)
assert (done.returncode, done.stdout, done.stderr) == (0, "g1023: stored generation 3\n", "")
for letter in "abc":
    with open(f"store/{letter}.params", "rb") as file:
        assert file.read() == image[:-BLOCK] + block(1023, generation=3)

# Every group is held: c has the first image again, and a and b have newer values out of range.
newer = b"".join(block(slot, generation=3, offset=3000) for slot in range(GROUPS))
held = {"a": newer, "b": newer, "c": image}
for letter, contents in held.items():
    with open(f"store/{letter}.params", "wb") as file:
        file.write(contents)

for command in ["check", "boot"]:
    done = run(command)
    assert done.returncode == 1 and done.stdout == values, done.stderr[-500:]
    assert done.stderr.count("not repaired, since generation 3") == GROUPS

done = run("set", "g1023", *[f"{name}=7" for name in names])
assert (done.returncode, done.stdout) == (0, "g1023: stored generation 4\n")
for letter, contents in held.items():
    with open(f"store/{letter}.params", "rb") as file:
        assert file.read()[:-BLOCK] == contents[:-BLOCK]

# An upgrade that renames and moves every group, reverses its parameters, and renames 50 of them.
# The last parameter is dropped for a new one.
for letter in "abc":
    with open(f"store/{letter}.params", "wb") as file:
        file.write(image)


def write_new_schema(prefix, new_names):
    parameters = [{"name": name, "default": 0, "min": -2000, "max": 2000} for name in new_names]
    groups = [
        {"name": f"{prefix}{slot}", "slot": (slot + 1) % GROUPS, "parameters": parameters}
        for slot in range(GROUPS)
    ]
    with open("new.json", "w") as file:
        json.dump({"groups": groups}, file)


write_new_schema("g", [f"q{i}" for i in range(PARAMETERS)])
done = run("upgrade", "new.json")
assert (done.returncode, done.stdout) == (1, "")
assert done.stderr.count("is new, so give it a value") == GROUPS * PARAMETERS

carried = {f"q{i}" if i < 50 else f"p{i}": i for i in reversed(range(PARAMETERS - 1))}
write_new_schema("h", [*carried, "extra"])
words, lines, dropped, values = [], "", "", []
for slot in range(GROUPS):
    words += [f"h{slot}=@g{slot}", f"h{slot}.extra=7", *[f"h{slot}.q{i}=@p{i}" for i in range(50)]]
    lines += f"h{slot}: stored generation 2\n"
    dropped += f"dropped g{slot}.p499 = {slot - 499}\n"
    values += [*[f"h{slot}.{name} = {slot - i}\n" for name, i in carried.items()], f"h{slot}.extra = 7\n"]

done = run("upgrade", "new.json", *words)
assert (done.returncode, done.stdout, done.stderr) == (0, lines + dropped, ""), done.stderr[-500:]
done = run("check")
assert (done.returncode, done.stdout, done.stderr) == (0, "".join(values), ""), done.stderr[-500:]
