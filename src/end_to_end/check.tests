// What `check` prints and reports about a store, and what stops any command.
import server/scenarios { CommandResult, main_host, remove_file, run_command, write_file }
import ../blocks
import ../main {
  files, gains, lateral_block, path_of, put, put_lateral, put_schema, radar, stored_values,
  with_empty_store, with_store, with_tuned_store,
}
import ../sample_schemas { GainsSchema, schema_json, usual_schema }
import ../samples { hit }

test "check has nothing to report about a healthy store" with scenarios {
  with_store(() => {
    expect run_command("store check") == CommandResult { stdout: stored_values }
  })
}

test "check reports outvoted and rebuilt groups, and changes nothing" with scenarios {
  with_store(() => {
    put(0, gains(5, 50), hit(radar(1, 0.5), 0))
    put(1, gains(5, 51), hit(radar(1, 0.5), 1))
    put(2, gains(5, 50), hit(radar(1, 0.5), 2))
    before = files()
    expect run_command("store check") == CommandResult {
      exit_code: 1,
      stdout: stored_values,
      stderr: """
        gains: one copy outvoted, using generation 5 (a: good, b: other values, c: good)
        radar: rebuilt by bitwise vote, using generation 1 (a: corrupt, b: corrupt, c: corrupt)

        """,
    }

    expect files() == before
  })
}

test "a tie goes to the first good copy" with scenarios {
  with_tuned_store(() => {
    write_file(path_of(0), "")
    put_lateral("b.params", lateral_block(2, 0.376, 0.001))
    expect run_command("store check") == CommandResult {
      exit_code: 1,
      stdout: "lateral.kp = 0.376\nlateral.ki = 0.001\n",
      stderr: "lateral: copies disagree, using the first with generation 2 (a: blank, b: good, c: other values)\n",
    }
  })
}

test "a lost group returns to its defaults alone, and says so in three ways" with scenarios {
  with_store(() => {
    put(0, gains(5, 101), radar(1, 0.5))
    put(1, radar(1, 0.5), radar(1, 0.75))
    remove_file(path_of(2))
    expect run_command("store check") == CommandResult {
      exit_code: 3,
      stdout: "gains.kp = 1  # default\ngains.ki = 2  # default\nradar.bias = 0.5\n",
      stderr: """
        gains: using defaults (a: out of range, b: holds other parameters, c: blank)
        radar: copies disagree, using the first with generation 1 (a: good, b: other values, c: blank)

        """,
    }
  })
}

test "editing the schema never puts a value under the wrong name, or erases it" with scenarios {
  with_store(() => {
    before = files()
    edits = [
      usual_schema.with_slots_swapped(),
      GainsSchema { ki_name: "kd" },
      GainsSchema { max_kp: 49 },
    ]
    for edited in edits {
      put_schema(edited.json())
      booted = run_command("store boot")
      expect booted.exit_code == 3 and booted.stdout.starts_with("gains.kp = 1  # default\n")
      expect files() == before
    }
  })
}

test "a file that can't be read is reported once, and the others decide" with scenarios {
  with_store(() => {
    put(2, gains(3, 30), radar(1, 0.5))
    main_host().edit_disk(fake => fake.denied = [path_of(0)])
    expect run_command("store check") == CommandResult {
      exit_code: 4,
      stdout: stored_values,
      stderr: """
        params: store/a.params: access is denied
        gains: no majority, using the newest good copy, generation 5 (a: unreadable, b: good, c: generation 3)
        radar: one copy outvoted, using generation 1 (a: unreadable, b: good, c: good)

        """,
    }
  })
}

test "a note that can't be read is reported first, even if there's no more to say" with scenarios {
  with_store(() => {
    write_file("store/writing.json", "")
    main_host().edit_disk(fake => fake.denied = ["store/writing.json"])
    line = "params: store/writing.json: access is denied\n"
    expect run_command("store set thrust kp=1") == CommandResult {
      exit_code: 4,
      stderr: "{line}params: not updated: there's no group named thrust\n",
    }

    put(1, blocks.blank(), radar(1, 0.5))
    expect run_command("store check").stderr
      == "{line}gains: one copy outvoted, using generation 5 (a: good, b: blank, c: good)\n"
    put_schema(schema_json([]))
    expect run_command("store check") == CommandResult { exit_code: 4, stderr: line }
  })
}

test "a missing folder or a bad schema stops the program" with scenarios {
  with_empty_store(() => {
    expect run_command("elsewhere check")
      == CommandResult { exit_code: 2, stderr: "params: \"elsewhere\": no such file or folder\n" }
    put_schema(GainsSchema { max_kp: 0 }.json())
    expect run_command("store check") == CommandResult {
      exit_code: 2,
      stderr: "params: schema.json: \"groups[0].parameters[0]\": the default must be from min to max\n",
    }

    put_schema(GainsSchema { radar_name: "gains" }.json())
    expect run_command("store check")
      == CommandResult { exit_code: 2, stderr: "params: schema.json: two groups are named gains\n" }
  })
}

test "values that can't be printed have their own exit code" with scenarios {
  with_store(() => {
    process = scenarios.start_command("store boot")
    process.close_output()
    expect process.wait_for_exit(1m) == 5
  })
}
