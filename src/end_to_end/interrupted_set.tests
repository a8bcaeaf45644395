// What's left of a `set` that was cut off, and how the next run reports it.
import server/scenarios {
  CommandResult, check_all_or_nothing, main_host, power_loss, read_file_bytes, remove_file,
  run_command, write_file,
}
import ../blocks { block_size }
import ../main {
  Damage, every_file_has, files, gains, is_fully_repaired, max_update_changes, path_of, put,
  put_damaged, put_lateral, put_schema, radar, retuned, run_failing, stored_values, tuned,
  tuned_values, updated_values, with_empty_store, with_store, with_tuned_store,
}
import ../sample_schemas { GainsSchema, usual_schema }
import ../samples { hit }

test "whatever fails during an update, the values are the old ones or the new ones" with scenarios {
  set_time_limit(120s)
  with_store(() => {
    if each(false, true) { put_damaged(each(Damage.all)) }
    main_host().edit_disk(fake => fake.garbles_torn_writes = true)
    update = simulate(() => run_command("store set gains kp=60 ki=-60"))
    booted = run_command("store boot")
    expect booted.exit_code == 0
    expect booted.stdout == updated_values
      or (booted.stdout == stored_values and update.stdout == "")

    // What a boot has given out is in all three files, even if the power then fails.
    power_loss()
    for id in 0..3 {
      file = read_file_bytes(path_of(id)) else panic("boot left three files")
      expect file[..block_size].starts_with(
        if booted.stdout == updated_values { gains(6, 60)[..48] } else { gains(5, 50)[..48] }
      )
    }
  })
}

test "the first update is all or nothing, even if its recovery is cut off too" with scenarios {
  with_empty_store(() => {
    expect run_command("store set radar bias=0.5").exit_code == 0
    check_all_or_nothing("store set gains kp=60 ki=-60", reads: ["store boot"], ignored_files: [
      "store/a.params", "store/b.params", "store/c.params",
    ])
  })
}

test "an interrupted update is reported as one, and never as corruption" with scenarios {
  set_time_limit(120s)
  with_store(() => {
    main_host().edit_disk(fake => fake.garbles_torn_writes = true)
    before = files()
    _ = simulate(() => run_command("store set gains kp=60 ki=-60"))
    is_partway = files() != before and not every_file_has(gains(6, 60), radar(1, 0.5))
    booted = run_command("store boot")
    expect not booted.stderr.contains("corrupt")
    if is_partway {
      fate = if booted.stdout == updated_values { "kept" } else { "dropped" }
      expect booted.stderr.starts_with(
        "gains: the update to generation 6 was interrupted, and its values are {fate}\n"
      )
    }
  })
}

test "a copy with an update's header and the old values is called torn, and is repaired"
    with scenarios {
  with_tuned_store(() => {
    put_lateral("a.params", concat([retuned()[..32], tuned()[32..]]))
    write_file("store/writing.json", `{"purpose": {"update": 3}, "id": 0, "slot": 0}`)
    expect run_command("store boot") == CommandResult {
      stdout: tuned_values,
      stderr: """
        lateral: the update to generation 3 was interrupted, and its values are dropped
        lateral: one copy outvoted, using generation 2 (a: torn by an interrupted write, b: good, c: good)
        lateral: repaired a

        """,
    }
  })
}

test "a torn copy and a corrupt one are told apart in the same report" with scenarios {
  with_store(() => {
    put(0, hit(gains(5, 50), 0), hit(radar(1, 0.5), 0))
    write_file("store/writing.json", `{"purpose":{"update":6},"id":0,"slot":0}`)
    expect run_command("store check").stderr == """
      gains: the update to generation 6 was interrupted, and its values are dropped
      gains: one copy outvoted, using generation 5 (a: torn by an interrupted write, b: good, c: good)
      radar: one copy outvoted, using generation 1 (a: corrupt, b: good, c: good)

      """
  })
}

test "an update isn't called kept while an unreadable copy could undo it" with scenarios {
  with_store(() => {
    put(0, gains(6, 60), radar(1, 0.5))
    write_file("store/writing.json", `{"purpose":{"update":6},"id":0,"slot":0}`)
    start = "gains: the update to generation 6 was interrupted, and"

    main_host().edit_disk(fake => fake.denied = [path_of(1)])
    first = run_command("store boot")
    expect first.stdout == updated_values
    expect first.stderr.contains("{start} its fate depends on a copy that can't be read\n")

    main_host().edit_disk(fake => fake.denied = [])
    second = run_command("store boot")
    expect second.stdout == stored_values
    expect second.stderr.starts_with("{start} its values are dropped\n")
  })
}

test "an update isn't called kept because older values have its generation" with scenarios {
  with_store(() => {
    // Renaming a parameter starts the generations again, so this update is also the first.
    put_schema(GainsSchema { bias_name: "offset" }.json())
    for passing in 0..max_update_changes {
      main_host().edit_disk(fake => fake.failing_changes = [passing])
      _ = run_command("store set radar offset=2")
      if read_file_bytes("store/writing.json") is not none { break }
    }

    put_schema(usual_schema.json())
    booted = run_command("store boot")
    expect booted.stdout == stored_values
    expect booted.stderr.starts_with(
      "radar: the update to generation 1 was interrupted, and its values are dropped\n"
    )
  })
}

// Returns each different note that a failure during this command can leave.
fn notes_left_by(command: Str) -> List<List<u8>> {
  var notes = List<List<u8>>()
  for passing in 0..max_update_changes {
    for id in 0..3 { put(id, gains(5, 50), radar(1, 0.5)) }
    _ = run_failing(command, [passing])
    note = read_file_bytes("store/writing.json") else continue
    notes.push_unique(note)
    remove_file("store/writing.json")
  }

  notes
}

test "whatever the files hold, an update is called kept just if the store has its values"
    with scenarios {
  set_time_limit(120s)
  with_store(() => {
    notes = notes_left_by("store set gains kp=60 ki=-60")
    expect notes.size == 3

    // The update, and what a backup or another store could have that's more or less like it.
    kinds = [gains(6, 60), gains(6, 61), gains(5, 60), gains(7, 60), blocks.blank()]
    for note in notes {
      for n in 0..kinds.size.pow(3) {
        for id in 0..3 {
          put(id, kinds[n / kinds.size.pow(id) % kinds.size], radar(1, 0.5))
        }

        write_file("store/writing.json", note)
        booted = run_command("store boot")
        fate = if every_file_has(gains(6, 60), radar(1, 0.5)) { "kept" } else { "dropped" }
        expect booted.stderr.starts_with(
          "gains: the update to generation 6 was interrupted, and its values are {fate}\n"
        )
      }
    }
  })
}

test "a damaged note changes no value, and is removed" with scenarios {
  with_store(() => {
    write_file("store/writing.json", [0xff, 0])
    expect run_command("store boot") == CommandResult { stdout: stored_values }
    expect is_fully_repaired() and read_file_bytes("store/writing.json") is none
  })
}
