// Telling which schema is in force, if an upgrade is cut off and a file is then lost, edited or
// unreadable.
import server/scenarios { CommandResult, remove_file, run_command, write_file }
import ../main {
  put_lateral, put_schema, retuned, retuned_values, stored_values, tuned_values, with_tuned_store,
}
import ../sample_schemas { LateralSchema, next_schema }
import ../samples { max_command_changes }
import ./upgrade_helpers {
  Obscurity, cut_upgrade, do_files_suit_schema, each_file, expect_no_guess, expect_told,
  is_upgraded, new_is_in_force, old_is_in_force, upgraded_values, values_with_new_radar,
  while_obscured, with_next_schema, with_radar_removed,
}

// Cuts an upgrade off just before it replaces schema.json, or just after.
fn cut_at_switch(is_after: Bool) {
  had = scenarios.read_file("store/schema.json")
  for passing in 0..max_command_changes {
    is_at_switch = cut_upgrade(passing).stderr.contains("it isn't known which schema is in force")
    if is_at_switch and (scenarios.read_file("store/schema.json") != had) == is_after { return }
    expect run_command("store boot").exit_code == 0
  }

  panic("some cut is at the switch")
}

test "the old schema is named if upgrading.from is still empty and upgrading.to is lost"
    with scenarios {
  with_next_schema(() => {
    write_file("store/upgrading.from", "")
    expect run_command("store boot")
      == CommandResult { stdout: stored_values, stderr: old_is_in_force }
  })
}

test "wherever an upgrade is cut and whichever file is lost, the right schema is named"
    with scenarios {
  set_time_limit(120s)
  with_next_schema(() => {
    _ = cut_upgrade(each(0..max_command_changes))
    is_new = is_upgraded()
    remove_file(each_file())
    expect_told(is_new, "check")
    expect_told(is_new, "boot")
    expect is_upgraded() == is_new and do_files_suit_schema()
  })
}

test "a new copy that's lost before it's moved is blank, though the old one is still there"
    with scenarios {
  with_tuned_store(() => {
    write_file("store/upgrading.done", LateralSchema {}.json())
    write_file("store/upgrading.new", LateralSchema { max_kp: 3 }.json())
    for name in ["upgrading.a", "upgrading.c"] { put_lateral(name, retuned()) }
    put_schema(LateralSchema { max_kp: 3 }.json())
    expect run_command("store check") == CommandResult {
      exit_code: 1,
      stdout: retuned_values,
      stderr: new_is_in_force
        + "lateral: one copy outvoted, using generation 3 (a: good, b: blank, c: good)\n",
    }
  })
}

test "a new group gets no stale values if one of the new copies is lost" with scenarios {
  with_radar_removed(() => {
    cut_at_switch(is_after: true)
    remove_file("store/upgrading.{each("a", "b", "c")}")
    for command in ["check", "boot", "boot"] {
      result = run_command("store {command}")
      expect result.exit_code == 3 and result.stdout == values_with_new_radar
    }
  })
}

test "an edit that hides which schema is in force stops a boot until it's undone" with scenarios {
  with_tuned_store(() => {
    write_file("store/upgrading.from", LateralSchema {}.json())
    write_file("store/upgrading.new", LateralSchema { max_kp: 3 }.json())
    for name in ["upgrading.a", "upgrading.b", "upgrading.c"] { put_lateral(name, retuned()) }
    put_schema(LateralSchema { max_ki: 2 }.json())
    expect_no_guess("boot")

    put_schema(LateralSchema {}.json())
    expect run_command("store boot")
      == CommandResult { stdout: tuned_values, stderr: old_is_in_force }
  })
}

test "no command guesses if upgrading.to is lost, and then an edit or a read error hides the rest"
    with scenarios {
  with_next_schema(() => {
    write_file("saved.txt", "gains.ki = 7\n")
    cut_at_switch(is_after: false)
    remove_file("store/upgrading.to")
    while_obscured(each(:radar_is_widened, :unreadable("store/upgrading.from")), () => {
      for command in [
        "boot",
        "check",
        "set gains ki=7",
        "load gains saved.txt",
        "upgrade next.json",
      ] {
        expect_no_guess(command)
      }
    })

    expect run_command("store boot")
      == CommandResult { stdout: stored_values, stderr: old_is_in_force }
  })
}

test "whatever obscures a cut upgrade, a boot is right or changes nothing, and the next is right"
    with scenarios {
  set_time_limit(120s)
  with_next_schema(() => {
    _ = cut_upgrade(each(0..max_command_changes))
    is_new = is_upgraded()
    if each(false, true) { remove_file(each_file()) }
    obscurity: Obscurity = if each(false, true) {
      :radar_is_widened
    } else {
      :unreadable(each_file())
    }

    while_obscured(obscurity, () => {
      if run_command("store check").exit_code == 2 {
        expect_no_guess("boot")
      } else {
        expect_told(is_new, "boot")
      }
    })

    expect_told(is_new, "boot")
    expect is_upgraded() == is_new and do_files_suit_schema()
  })
}

test "just after the switch, a damaged upgrading.new over twice the schema's size stops a boot"
    with scenarios {
  with_next_schema(() => {
    cut_at_switch(is_after: true)
    write_file("store/upgrading.new", "x".repeat(2 * next_schema.json().size + 1))
    expect_no_guess("boot")

    if each(false, true) {
      write_file("store/upgrading.new", "x".repeat(2 * next_schema.json().size))
    } else {
      remove_file("store/upgrading.new")
    }

    expect run_command("store boot")
      == CommandResult { stdout: upgraded_values, stderr: new_is_in_force }
  })
}

test "no command guesses if upgrading.a is the only new copy, and nothing shows a later step"
    with scenarios {
  with_tuned_store(() => {
    put_lateral("upgrading.a", retuned())
    put_schema(LateralSchema { max_kp: 3 }.json())

    // With upgrading.from, it may be an earlier release's folder.
    if each(false, true) { write_file("store/upgrading.from", LateralSchema {}.json()) }
    expect_no_guess("boot")
  })
}

test "no command guesses if upgrading.new is damaged, until upgrading.from can be read"
    with scenarios {
  with_next_schema(() => {
    cut_at_switch(is_after: true)
    write_file("store/upgrading.new", "damaged")
    while_obscured(:unreadable("store/upgrading.from"), () => expect_no_guess("boot"))
    expect_told(is_new: true, "boot")
  })
}
