// What `set` stores, refuses and reports.
import server/scenarios { CommandResult, main_host, power_loss, run_command }
import ../main {
  every_file_has, expect_refusal, files, gains, max_update_changes, path_of, put, put_schema, radar,
  run_failing, stored_values, with_empty_store, with_store,
}
import ../sample_schemas { GainsSchema }
import ../samples { hit }

test "set fills a new store one group at a time" with scenarios {
  with_empty_store(() => {
    expect run_command("store set radar bias=0.5").stdout == "radar: stored generation 1\n"
    expect run_command("store boot").exit_code == 3
    expect run_command("store set gains ki=-50 kp=1").exit_code == 0
    expect run_command("store set gains kp=50")
      == CommandResult { stdout: "gains: stored generation 2\n" }
    power_loss()
    expect every_file_has(gains(2, 50), radar(1, 0.5))
    expect run_command("store boot") == CommandResult { stdout: stored_values }
  })
}

test "a refused update changes nothing" with scenarios {
  with_store(() => {
    before = files()
    expect run_command("store set gains ki=1 kp=101") == CommandResult {
      exit_code: 1,
      stderr: "params: not updated: the range of kp is from 0 to 100\n",
    }

    expect run_command("store set thrust kp=1") == CommandResult {
      exit_code: 1,
      stderr: "params: not updated: there's no group named thrust\n",
    }

    expect run_command("store set gains").exit_code == 2
    expect files() == before
  })
}

test "a refusal of set quotes a malformed word, and a name that's odd or long" with scenarios {
  with_store(() => {
    expect_refusal(
      "store set gains kp",
      1,
      `"kp" isn't NAME=NUMBER, with at most 9 decimal places and under 9.2e9`,
    )
    expect_refusal("store set gains,radar kp=1", 1, `there's no group named "gains,radar"`)

    long = "k".repeat(64)
    put_schema(GainsSchema { ki_name: long }.json())
    expect_refusal("store set gains {long}=101", 1, "the range of \"{long}\" is from -100 to 100")
  })
}

test "set reports on every group and repairs it, as boot does" with scenarios {
  with_store(() => {
    put(0, hit(gains(5, 50), 0), hit(radar(1, 0.5), 0))
    put(1, gains(5, 50), hit(radar(1, 0.5), 1))
    put(2, gains(5, 50), hit(radar(1, 0.5), 2))
    expect run_command("store set gains kp=60 ki=-60") == CommandResult {
      stdout: "gains: stored generation 6\n",
      stderr: """
        gains: one copy outvoted, using generation 5 (a: corrupt, b: good, c: good)
        radar: rebuilt by bitwise vote, using generation 1 (a: corrupt, b: corrupt, c: corrupt)
        gains: repaired a
        radar: repaired a, then b, then c

        """,
    }

    expect every_file_has(gains(6, 60), radar(1, 0.5))
  })
}

test "set reports each group that has its defaults, even if it then refuses" with scenarios {
  with_empty_store(() => {
    report = """
      gains: using defaults (a: blank, b: blank, c: blank)
      radar: using defaults (a: blank, b: blank, c: blank)

      """
    refusal = "the group has no stored values, so give every one of its parameters"
    expect run_command("store set gains kp=60")
      == CommandResult { exit_code: 1, stderr: "{report}params: not updated: {refusal}\n" }
    expect run_command("store set radar bias=0.5")
      == CommandResult { stdout: "radar: stored generation 1\n", stderr: report }
  })
}

test "set exits with 4 if any file failed, and says whether it stored the values" with scenarios {
  with_store(() => {
    var has_stored_despite_failure = false, has_failed = false
    for passing in 0..max_update_changes {
      for id in 0..3 { put(id, gains(5, 50), radar(1, 0.5)) }
      result = run_failing("store set gains kp=60 ki=-60", [passing])

      expect result.exit_code == if result.stderr == "" { 0 } else { 4 }
      if result.stderr.contains("params: the update failed") {
        expect result.stdout == ""
        has_failed = true
      } else {
        expect result.stdout == "gains: stored generation 6\n"
        expect every_file_has(gains(6, 60), radar(1, 0.5))
        if result.exit_code == 4 { has_stored_despite_failure = true }
      }

      expect run_command("store boot").exit_code == 0
    }

    expect has_failed and has_stored_despite_failure
  })
}

test "set exits with 4 if a failed file keeps the update from starting" with scenarios {
  with_store(() => {
    put(1, hit(gains(5, 50), 0), radar(1, 0.5))
    before = files()
    is_full = each(false, true)
    main_host().edit_disk(fake => {
      if is_full { fake.free_bytes = 0 } else { fake.denied = [path_of(2)] }
    })

    result = run_command("store set gains kp=60")
    main_host().edit_disk(fake => fake.denied = [])
    expect result.exit_code == 4 and result.stdout == ""
    expect result.stderr.ends_with(
      "params: not updated: a copy of the group couldn't be read or repaired\n"
    )

    expect files() == before
  })
}
