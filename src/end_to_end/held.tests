// Groups that are held, because their newest copy is out of range.
import server/scenarios { CommandResult, main_host, power_loss, run_command, write_file }
import ../blocks { block_size }
import ../main {
  Hold, every_file_has, files, gains, held_blocks, lateral_file, path_of, put, put_schema, radar,
  stored_values, updated_values, with_empty_store, with_store,
}
import ../sample_schemas { GainsSchema, LateralSchema, usual_schema }
import ../samples { hit }

test "a range that's narrowed by mistake doesn't cost the latest values" with scenarios {
  with_store(() => {
    backup = files()[2] else panic("the store has three files")
    expect run_command("store set gains kp=60 ki=-60").exit_code == 0
    write_file(path_of(2), backup)

    put_schema(GainsSchema { max_kp: 55 }.json())
    expect run_command("store boot").stdout == stored_values
    put_schema(usual_schema.json())
    expect run_command("store boot").stdout == updated_values
  })
}

const hold_line: Str = "gains: not repaired, since generation 7 is newer but out of range\n"

fn put_held(hold: Hold) {
  for id, block in held_blocks(hold) { put(id, block, radar(1, 0.5)) }
}

test "every command reports a held group, and repairs only the others" with scenarios {
  with_store(() => {
    for id, block in held_blocks(:with_corrupt) {
      put(id, block, if id == 1 { blocks.blank() } else { radar(1, 0.5) })
    }

    report = "gains: no majority, using the newest good copy, generation 5 "
      + "(a: good, b: corrupt, c: out of range)\n{hold_line}"
      + "radar: one copy outvoted, using generation 1 (a: good, b: blank, c: good)\n"
    repaired = "{report}radar: repaired b\n"
    expect run_command("store check")
      == CommandResult { exit_code: 1, stdout: stored_values, stderr: report }
    if each(true, false) {
      expect run_command("store boot")
        == CommandResult { exit_code: 1, stdout: stored_values, stderr: repaired }
    } else {
      expect run_command("store set radar bias=2")
        == CommandResult { stdout: "radar: stored generation 2\n", stderr: repaired }
    }
  })
}

test "a held group's blocks outlast a repair that replaces their files" with scenarios {
  with_store(() => {
    held = held_blocks(each(Hold.all))
    for id in 0..3 { put(id, held[id], hit(radar(1, 0.5), id)) }
    write_file("store/writing.json", "damaged")
    expect run_command(each("store boot", "store set radar bias=2")).stderr.contains(hold_line)
    for id, file in files() {
      expect file is some(bytes) and bytes[..block_size] == held[id]
    }

    expect not run_command("store check").stderr.contains("radar")
  })
}

test "defaults and failed files come before a held group in boot's exit code" with scenarios {
  with_store(() => {
    put_held(:with_blank)
    main_host().edit_disk(fake => fake.denied = [path_of(2)])
    unreadable = run_command("store boot")
    expect unreadable.exit_code == 4 and unreadable.stderr.contains(hold_line)

    main_host().edit_disk(fake => fake.denied = [])
    put_schema(GainsSchema { bias_name: "offset" }.json())
    expect run_command("store boot").exit_code == 3
  })
}

test "set of a held group's every parameter outranks all that its copies had" with scenarios {
  with_store(() => {
    put_held(each(Hold.all))
    result = run_command("store set gains kp=60 ki=-60")
    expect result.exit_code == 0 and result.stdout == "gains: stored generation 8\n"
    expect result.stderr.contains(hold_line)
    power_loss()
    expect every_file_has(gains(8, 60), radar(1, 0.5))
    expect run_command("store check") == CommandResult { stdout: updated_values }
  })
}

test "set of part of a held group is refused, and changes nothing" with scenarios {
  with_store(() => {
    put_held(each(Hold.all))
    before = files()
    refusal =
      "the group has newer values that are out of range, so give every one of its parameters"
    result = run_command("store set gains kp=60")
    expect result.exit_code == 1 and result.stdout == ""
    expect result.stderr.ends_with("{hold_line}params: not updated: {refusal}\n")
    expect files() == before
  })
}

test "a held group is kept if a copy can't be read, or there's no generation left" with scenarios {
  with_store(() => {
    put_held(:with_blank)
    is_unreadable = each(true, false)
    if not is_unreadable { put(0, gains(u64.max_value(), 101), radar(1, 0.5)) }
    before = files()
    main_host().edit_disk(fake => fake.denied = if is_unreadable { [path_of(2)] } else { [] })
    result = run_command("store set gains kp=60 ki=-60")
    main_host().edit_disk(fake => fake.denied = [])
    expect result.exit_code == if is_unreadable { 4 } else { 1 }
    expect result.stdout == "" and files() == before
  })
}

test "set of one held group leaves another held" with scenarios {
  with_store(() => {
    radars = [radar(2, 11), radar(1, 0.5), blocks.blank()]
    for id, block in held_blocks(:two_newer) { put(id, block, radars[id]) }
    expect run_command("store set gains kp=60 ki=-60").exit_code == 0
    for id, file in files() { expect file == gains(8, 60) + radars[id] }
  })
}

test "whatever fails in setting a held group, the values are the old ones or the new ones"
    with scenarios {
  set_time_limit(120s)
  with_store(() => {
    put_held(each(Hold.all))
    main_host().edit_disk(fake => fake.garbles_torn_writes = true)
    update = simulate(() => run_command("store set gains kp=60 ki=-60"))
    booted = run_command("store boot")
    expect booted.exit_code == if booted.stderr.contains("not repaired") { 1 } else { 0 }
    expect (booted.stdout == updated_values and every_file_has(gains(8, 60), radar(1, 0.5)))
      or (booted.stdout == stored_values and update.stdout == "")
  })
}

// Starts with these files and a limit of 3 on kp, and then sets radar, which repairs as boot does.
fn with_lateral(a: [u8], b: [u8], c: [u8], scene: fn(CommandResult)) {
  with_empty_store(() => {
    put_schema(LateralSchema { max_kp: 3, has_radar: true }.json())
    write_file(path_of(0), a)
    write_file(path_of(1), b)
    write_file(path_of(2), c)
    scene(run_command("store set radar scale=1.02"))
  })
}

fn printed(kp: Str, ki: Str) -> Text {
  "lateral.kp = {kp}\nlateral.ki = {ki}\nradar.scale = 1.02\n"
}

test "held values outlast a set, a boot and a refusal, and return with their range" with scenarios {
  with_lateral(lateral_file(2), lateral_file(2), lateral_file(1), radar_set => {
    expect radar_set.exit_code == 0 and radar_set.stdout == "radar: stored generation 1\n"
    expect radar_set.stderr.contains("newer")

    held = run_command("store boot")
    expect held.exit_code == 1 and held.stdout == printed("1.48", "0.024")
    expect held.stderr.contains("newer")

    refused = run_command("store set lateral kp=2.5")
    expect refused.exit_code == 1 and refused.stdout == "" and refused.stderr.contains("updated")

    put_schema(LateralSchema { max_kp: 5, has_radar: true }.json())
    widened = run_command("store boot")
    expect widened.exit_code == 0 and widened.stdout == printed("4.8", "0.056")
    expect widened.stderr.contains("outvoted")
  })
}

test "a held group can be set while its first copy is the only good one" with scenarios {
  with_lateral(lateral_file(1), "damaged", lateral_file(2), _ => {
    result = run_command("store set lateral kp=2.5 ki=0.056")
    expect result.exit_code == 0 and result.stdout == "lateral: stored generation 3\n"
    expect run_command("store check") == CommandResult { stdout: printed("2.5", "0.056") }
  })
}

test "an out-of-range copy is repaired if it's outvoted" with scenarios {
  with_lateral(lateral_file(2), lateral_file(1), lateral_file(1), radar_set => {
    expect radar_set.stderr.contains("outvoted")
    expect run_command("store boot") == CommandResult { stdout: printed("1.48", "0.024") }
  })
}

test "out-of-range copies are repaired if they're older" with scenarios {
  with_lateral(lateral_file(3), lateral_file(2), lateral_file(2), radar_set => {
    expect radar_set.stderr.contains("repaired")
    expect run_command("store boot") == CommandResult { stdout: printed("1.5", "0.504") }
    for file in files() {
      expect file is some(bytes) and bytes.starts_with(lateral_file(3))
    }
  })
}
