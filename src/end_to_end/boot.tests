// How `boot` repairs the copies.
import server/scenarios {
  CommandResult, main_host, power_loss, read_file_bytes, remove_file, run_command, write_file,
}
import ../blocks { block_size }
import ../main {
  Damage, files, gains, is_fully_repaired, path_of, put, put_damaged, put_lateral, radar,
  stored_values, tuned, tuned_values, with_store, with_tuned_store,
}
import ../samples { hit }
import ../schema { Value }
import ../voting { CopyId }

test "boot repairs each group from its weakest copy up, and rebuilt groups last" with scenarios {
  with_store(() => {
    put_damaged(:rebuilt_and_survivor)
    expect run_command("store boot") == CommandResult {
      stdout: stored_values,
      stderr: """
        gains: rebuilt by bitwise vote, using generation 5 (a: corrupt, b: corrupt, c: corrupt)
        radar: no majority, using the newest good copy, generation 1 (a: good, b: corrupt, c: blank)
        radar: repaired c, then b
        gains: repaired a, then b, then c

        """,
    }

    power_loss()
    expect is_fully_repaired() and read_file_bytes("store/writing.json") is none
    expect run_command("store boot") == CommandResult { stdout: stored_values }
  })
}

test "three corrupt copies are rebuilt, unless two have the same bit flipped" with scenarios {
  with_tuned_store(() => {
    put_lateral("a.params", hit(tuned(), 0))
    put_lateral("b.params", hit(tuned(), 0))
    put_lateral("c.params", hit(tuned(), 64))
    expect run_command("store boot") == CommandResult {
      exit_code: 3,
      stdout: "lateral.kp = 0.8  # default\nlateral.ki = 0.05  # default\n",
      stderr: "lateral: using defaults (a: corrupt, b: corrupt, c: corrupt)\n",
    }

    put_lateral("b.params", hit(tuned(), 8))
    expect run_command("store boot") == CommandResult {
      stdout: tuned_values,
      stderr: """
        lateral: rebuilt by bitwise vote, using generation 2 (a: corrupt, b: corrupt, c: corrupt)
        lateral: repaired a, then b, then c

        """,
    }
  })
}

test "defaults are never written, so they're reported at every boot" with scenarios {
  with_store(() => {
    for id in 0..3 { put(id, hit(gains(5, 50), 0), radar(1, 0.5)) }
    before = files()
    for _ in 0..2 {
      result = run_command("store boot")
      expect result.exit_code == 3 and result.stderr.starts_with("gains: using defaults")
    }

    expect files() == before
  })
}

test "a copy that's unreadable for a while isn't outvoted by a repair of the others"
    with scenarios {
  with_store(() => {
    put(1, hit(gains(5, 50), 0), radar(1, 0.5))
    put(2, gains(3, 30), radar(1, 0.5))
    before = files()
    main_host().edit_disk(fake => fake.denied = [path_of(0)])
    expect run_command("store boot").exit_code == 4
    main_host().edit_disk(fake => fake.denied = [])
    expect files() == before
    expect run_command("store boot").stdout == stored_values
  })
}

test "a boot that can't repair still prints the values, and exits with 4" with scenarios {
  with_store(() => {
    put_damaged(each(Damage.all))
    before = files()
    main_host().edit_disk(fake => fake.free_bytes = 0)
    result = run_command("store boot")
    expect result.exit_code == 4 and result.stdout == stored_values
    expect not result.stderr.contains("repaired")
    for id, file in files() { expect (file else []) == (before[id] else []) }
  })
}

test "a repair loses nothing to a kill, a power cut or a failing disk" with scenarios {
  set_time_limit(120s)
  with_store(() => {
    put_damaged(each(Damage.all))
    main_host().edit_disk(fake => fake.garbles_torn_writes = true)
    _ = simulate(() => run_command("store boot"))
    result = run_command("store boot")
    expect result.exit_code == 0 and result.stdout == stored_values
    power_loss()
    expect is_fully_repaired()
  })
}

type Kp = Int where 0 <= it <= 100

type Offset = Int where 0 <= it < 48

type Mishap =
  | removed
  | cut_short(u16)
  | overwritten(is_radar: Bool, at: Offset, bytes: List<u8>)
  | restored(age: u8)
  | from_another_store(generation: u64, kp: Kp)

type Step = set_kp(Kp) | boot_after(CopyId, Mishap)

type Steps = List<Step> where it.size <= 12

// The model is just the last value that was set.
test "whatever happens to one file between boots, the values are those last set" (steps: Steps)
    with scenarios {
  with_store(() => {
    var kp: Kp = 50, backups = List<List<u8>>()
    for step in steps {
      file = read_file_bytes(path_of(0)) else panic("each step leaves three files")
      backups.push(file)
      match step {
        :set_kp(value) => {
          expect run_command("store set gains kp={value}").exit_code == 0
          kp = value
        }
        :boot_after(id, mishap) => {
          match mishap {
            :removed => remove_file(path_of(id))
            :cut_short(size) => write_file(path_of(id), file.first_items(size))
            :overwritten(is_radar, at, bytes) => {
              start = at + if is_radar { block_size } else { 0 }
              write_file(
                path_of(id),
                concat([file[..start], bytes, file[min(start + bytes.size, file.size)..]]),
              )
            }
            :restored(age) => write_file(path_of(id), backups[Int(age) % backups.size])
            :from_another_store(generation, other) =>
              put(id, gains(generation, Value(other)), radar(generation, 1))
          }

          booted = run_command("store boot")
          expect booted.exit_code == 0
          expect booted.stdout == "gains.kp = {kp}\ngains.ki = -50\nradar.bias = 0.5\n"
        }
      }

      expect run_command("store check").stderr == ""
    }
  })
}
