// An upgrade that's cut off or fails, and the runs that finish or undo it.
import server/scenarios {
  CommandResult, check_all_or_nothing, main_host, power_loss, remove_file, run_command,
}
import ../main { expect_refusal, files, put_damaged, run_failing, stored_values }
import ../samples { max_command_changes }
import ./upgrade_helpers {
  cut_upgrade, do_files_suit_schema, is_upgraded, upgrade_command, upgraded_values,
  with_next_schema,
}

const upgrade_output: Str =
  "gains: stored generation 6\nradar: stored generation 2\ndropped gains.kp = 50\n"

// Checks that what the upgrade said is true, and that a check or a boot goes by the schema in
// force.
fn expect_no_mix(upgrade: CommandResult, command: Str) {
  is_new = is_upgraded()
  is_partway = not do_files_suit_schema()
  expect upgrade.stdout == "" or (is_new and upgrade.stdout == upgrade_output)
  if upgrade.stderr.contains("the old schema is in force") { expect not is_new }
  if upgrade.stderr.contains("the new schema is in force") { expect is_new }

  result = run_command("store {command}")
  which = if is_new { "new" } else { "old" }
  expect result.stdout == if is_new { upgraded_values } else { stored_values }
  expect result.exit_code == if command == "check" and result.stderr != "" { 1 } else { 0 }
  expect result.stderr == "params: an upgrade was interrupted, and the {which} schema is in force\n"
    or (result.stderr == "" and not is_partway)
}

fn expect_recovery(upgrade: CommandResult) {
  remove_file("next.json")
  if each(false, true) { expect_no_mix(upgrade, "check") }
  is_new = is_upgraded()
  expect_no_mix(upgrade, "boot")
  power_loss()
  expect is_upgraded() == is_new and do_files_suit_schema()
}

test "whatever fails during an upgrade, the schema and the values are all old or all new"
    with scenarios {
  set_time_limit(120s)
  with_next_schema(() => {
    main_host().edit_disk(fake => fake.garbles_torn_writes = true)
    expect_recovery(simulate(() => run_command(upgrade_command)))
  })
}

test "an upgrade whose write fails exits with 4, and says which schema is in force" with scenarios {
  with_next_schema(() => {
    passing = each(0..=max_command_changes)
    result = run_failing(upgrade_command, [passing])
    if passing == max_command_changes or result.stderr == "" {
      expect result == CommandResult { stdout: upgrade_output }
    } else {
      said = result.stderr.lines().last() else panic("it isn't empty")
      expect result.exit_code == 4 and said.contains("schema is in force")
      expect result.stdout == if said.contains("the new schema") { upgrade_output } else { "" }
    }

    if each(false, true) { power_loss() }
    expect_recovery(result)
  })
}

test "an upgrade with no room for its files leaves none of them" with scenarios {
  with_next_schema(() => {
    main_host().edit_disk(fake => fake.free_bytes = each(0, 1000, 10_000, 20_000))
    expect_refusal(upgrade_command, 4, "params: the upgrade failed, and the old schema is in force")
    expect run_command("store check") == CommandResult { stdout: stored_values }
  })
}

test "an upgrade is all or nothing, even if its recovery is cut off too" with scenarios {
  set_time_limit(120s)
  with_next_schema(() => check_all_or_nothing(upgrade_command, reads: ["store boot"]))
}

test "whatever fails as an upgrade repairs, no value is lost" with scenarios {
  set_time_limit(120s)
  with_next_schema(() => {
    put_damaged(:rebuilt_and_survivor)
    _ = simulate(() => run_command(upgrade_command))
    booted = run_command("store boot")
    expect booted.exit_code == 0 and do_files_suit_schema()
    expect booted.stdout == if is_upgraded() { upgraded_values } else { stored_values }
  })
}

test "check leaves an interrupted upgrade as it is, and boot clears it" with scenarios {
  with_next_schema(() => {
    _ = cut_upgrade(each(0..max_command_changes))
    before = files()
    checked = run_command("store check")
    expect files() == before and run_command("store check") == checked
    expect run_command("store boot") == CommandResult { ..checked, exit_code: 0 }
    expect run_command("store check") == CommandResult { stdout: checked.stdout }
  })
}

test "a set after an interrupted upgrade goes by the schema that's in force" with scenarios {
  with_next_schema(() => {
    _ = cut_upgrade(each(0..max_command_changes))
    is_new = is_upgraded()
    result = run_command("store set gains ki=7")
    expect result.exit_code == 0
    expect result.stdout == "gains: stored generation {if is_new { 7 } else { 6 }}\n"
    power_loss()
    expect run_command("store check") == CommandResult {
      stdout: "gains.kp = {if is_new { 40 } else { 50 }}\ngains.ki = 7\nradar.bias = 0.5\n",
    }
  })
}

test "an upgrade is refused while an earlier one can't be finished or undone" with scenarios {
  with_next_schema(() => {
    _ = cut_upgrade(each(0..max_command_changes))
    if run_command("store check").exit_code == 0 { return }
    main_host().edit_disk(fake => fake.failing_changes = [0])
    expect_refusal(upgrade_command, 4, "so this run's old schema is in force")
  })
}

test "a boot that can't finish or undo an upgrade still prints the values in force" with scenarios {
  with_next_schema(() => {
    _ = cut_upgrade(each(0..max_command_changes))
    if run_command("store check").exit_code == 0 { return }
    main_host().edit_disk(fake => fake.failing_changes = [each(0..3)])
    booted = run_command("store boot")
    expect booted.exit_code == 4 and booted.stderr.lines().size == 2
    expect booted.stdout == if is_upgraded() { upgraded_values } else { stored_values }
  })
}
