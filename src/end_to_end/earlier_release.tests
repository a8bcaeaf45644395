// An upgrade that an earlier release left unfinished. src/earlier.stet has that release's steps.
import server/scenarios { CommandResult, main_host, remove_file, run_command, write_file }
import ../main {
  files, path_of, put_lateral, put_schema, retuned, retuned_values, store_files, stored_values,
  with_store, with_tuned_store,
}
import ../sample_schemas { LateralSchema, narrowed_schema, usual_schema }
import ../voting
import ./upgrade_helpers {
  each_file, expect_no_guess, expect_told, new_is_in_force, old_is_in_force, upgrade_command,
  values_with_new_radar, while_obscured, with_next_schema, with_radar_removed,
}

// Leaves what an earlier release did if it was cut off after the switch, having moved this many
// copies.
fn cut_earlier_upgrade(moved: Int) {
  had = store_files()
  expect run_command(upgrade_command).exit_code == 0
  write_file("store/upgrading.from", had.get("store/schema.json") else panic("it was there"))
  for id in 0..3 {
    if id < moved { continue }
    write_file("store/upgrading.{voting.letter(id)}", files()[id] else panic("it was written"))
    write_file(path_of(id), had.get(path_of(id)) else panic("it was there"))
  }
}

test "an earlier release's upgrade that had moved one copy is finished" with scenarios {
  with_tuned_store(() => {
    write_file("store/upgrading.from", LateralSchema {}.json())
    for name in ["a.params", "upgrading.b", "upgrading.c"] { put_lateral(name, retuned()) }
    put_schema(LateralSchema { max_kp: 3 }.json())
    expect run_command("store boot")
      == CommandResult { stdout: retuned_values, stderr: new_is_in_force }
  })
}

test "an earlier release's upgrade is finished with no stale values, whichever file is lost"
    with scenarios {
  with_radar_removed(() => {
    cut_earlier_upgrade(moved: each(0..=3))
    if each(false, true) { remove_file(each_file()) }
    main_host().edit_disk(fake => fake.failing_changes = [each(0..20)])
    for command in ["check", "boot", "boot", "boot"] {
      result = run_command("store {command}")
      expect result.exit_code == 3 and result.stdout == values_with_new_radar
      expect not result.stderr.contains("the old schema")
    }
  })
}

test "an earlier release's copy isn't taken for stale because the other two are gone"
    with scenarios {
  with_next_schema(() => {
    cut_earlier_upgrade(moved: 3)
    remove_file(path_of(0))
    write_file(path_of(1), "")
    expect_told(is_new: true, "boot")
  })
}

test "an earlier release's new values aren't put under an edit of the old schema" with scenarios {
  with_store(() => {
    write_file("next.json", narrowed_schema.json())
    cut_earlier_upgrade(moved: 0)

    // It was before the switch, and lost upgrading.to.
    put_schema(usual_schema.json())
    while_obscured(
      each(:radar_is_widened, :unreadable("store/upgrading.from")),
      () => expect_no_guess("boot"),
    )
    expect run_command("store boot")
      == CommandResult { stdout: stored_values, stderr: old_is_in_force }
  })
}

test "a group that an earlier release's upgrade left alone doesn't keep it from being finished"
    with scenarios {
  with_store(() => {
    write_file("next.json", narrowed_schema.json())
    cut_earlier_upgrade(moved: each(0..3))
    path = each_file()
    if each(false, true) { remove_file(path) } else { write_file(path, "damaged") }
    expect_told(is_new: true, "boot")
  })
}
