// What `load` stores and refuses.
import server/scenarios { CommandResult, main_host, run_command, write_file }
import ../blocks { Block, Record }
import ../main {
  expect_refusal, files, gains, held_blocks, load_command, path_of, put, put_damaged, put_schema,
  radar, stored_values, updated_values, with_empty_store, with_listing, with_store,
}
import ../sample_schemas { group_json, parameter_json, schema_json }
import ../samples { hit }
import ../schema { Value }

// The first two groups of example/schema.json.
fn descent_schema() -> Text {
  descent_json = group_json("descent", 0, [
    parameter_json("kp", "0.8", "0", "5"),
    parameter_json("ki", "0.05", "0", "1"),
    parameter_json("kd", "0.2", "0", "2"),
  ])
  radar_json = group_json("radar", 1, [
    parameter_json("bias_m", "0", "-10", "10"),
    parameter_json("scale", "1", "0.9", "1.1"),
  ])
  schema_json([descent_json, radar_json])
}

test "groups are loaded from saved and edited listings, and bad ones are refused" with scenarios {
  with_empty_store(() => {
    put_schema(descent_schema())
    radar_lines = "radar.bias_m = -0.000000001\nradar.scale = 1.01\n"
    write_file(
      "tuesday.txt",
      "descent.kp = 1.25\ndescent.ki = 0.04\ndescent.kd = 0.3\n{radar_lines}",
    )
    for group in ["descent", "radar"] {
      result = run_command("store load {group} tuesday.txt")
      expect result.exit_code == 0 and result.stdout == "{group}: stored generation 1\n"
    }

    edited = "# Wednesday\r\n\r\n\tdescent.kd=0.35   # was 0.3\r\ndescent2.kp = 4\r\n"
      + "radar.scale = 7\r\n  descent.kp\t= 2.5"
    write_file("edited.txt", edited)
    expect_refusal(
      "store load descent edited.txt",
      1,
      "line 6 has no line ending, so FILE may have been cut short",
    )
    expect run_command("store check") == CommandResult {
      stdout: "descent.kp = 1.25\ndescent.ki = 0.04\ndescent.kd = 0.3\n{radar_lines}",
    }

    write_file("edited.txt", "{edited}\r\n")
    expect run_command("store load descent edited.txt")
      == CommandResult { stdout: "descent: stored generation 2\n" }

    write_file("typo.txt", "descent.kp = 3\n\n# radar\nradar.scale = 1,02\ndescent.ki 0.5\n")
    write_file("range.txt", "descent.kp = 3\ndescent.ki = 1.000000001\n")
    expect_refusal(
      "store load descent typo.txt",
      1,
      "params: not updated: line 4 isn't GROUP.NAME = NUMBER, with at most 9 decimal places and under 9.2e9",
    )
    expect_refusal("store load descent range.txt", 1, "the range of ki is from 0 to 1")
    expect_refusal("store load radar range.txt", 1, "the listing has no line for radar")
    expect_refusal("store load radar missing.txt", 2, "\"missing.txt\": no such file or folder")
    expect run_command("store check") == CommandResult {
      stdout: "descent.kp = 2.5\ndescent.ki = 0.04\ndescent.kd = 0.35\n{radar_lines}",
    }
  })
}

test "a listing that can't be used is refused before anything is repaired" with scenarios {
  with_store(() => {
    put_damaged(:rebuilt_and_survivor)
    write_file("saved.txt", "gains.kp = 60\nradar\n")
    expect_refusal("store load gains saved.txt", 1, "and under 9.2e9")
    write_file("saved.txt", "gains.kp = 1  # default\n")
    expect_refusal("store load gains saved.txt", 1, "removing the mark stores its value")
    write_file("saved.txt", "")
    expect_refusal("store load gains saved.txt", 1, "the listing has no line for gains")
    expect_refusal("store load gains store", 2, "it's a folder")
    main_host().edit_disk(fake => fake.denied = ["saved.txt"])
    expect_refusal("store load gains saved.txt", 2, "access is denied")
  })
}

// Saves a listing while descent is set and radar isn't, and then sets radar.
fn with_tuesday(scene: fn()) {
  with_empty_store(() => {
    put_schema(descent_schema())
    expect run_command("store set descent kp=1.25 ki=0.04 kd=0.3").exit_code == 0
    write_file("tuesday.txt", run_command("store boot").stdout)
    expect run_command("store set radar bias_m=0.4 scale=1.02").exit_code == 0
    scene()
  })
}

test "a load is refused if one of the group's own lines is marked as a default" with scenarios {
  with_tuesday(() => {
    reason = "is marked as a default, and removing the mark stores its value"
    expect_refusal("store load radar tuesday.txt", 1, "params: not updated: line 4 {reason}")
    expect run_command("store load descent tuesday.txt")
      == CommandResult { stdout: "descent: stored generation 2\n" }

    write_file(
      "edited.txt",
      "# default\r\nradar.bias_m = 0.5  # default was 0\r\nradar.scale=1.05\t#default \r\n",
    )
    expect_refusal("store load radar edited.txt", 1, "line 3 {reason}")

    write_file(
      "meant.txt",
      "# default\r\n\r\n\tradar.scale\t= 1   # default, on purpose\r\n"
        + "radar2.bias_m = 7  # default\r\n",
    )
    expect run_command("store load radar meant.txt")
      == CommandResult { stdout: "radar: stored generation 2\n" }
    expect run_command("store check") == CommandResult {
      stdout: "descent.kp = 1.25\ndescent.ki = 0.04\ndescent.kd = 0.3\n"
        + "radar.bias_m = 0.4\nradar.scale = 1\n",
    }
  })
}

test "a load is refused if FILE's last line has no ending" with scenarios {
  with_tuesday(() => {
    reason = "has no line ending, so FILE may have been cut short"
    write_file("cut.txt", run_command("store boot").stdout[..16])
    expect_refusal("store load descent cut.txt", 1, "params: not updated: line 1 {reason}")
    write_file("cut.txt", "descent.kp = 2.5\ndescent.ki = 0.0")
    expect_refusal("store load descent cut.txt", 1, "line 2 {reason}")
    write_file(
      "both.txt",
      "radar.bias_m = 0  # default\nradar.scale = 1.03\ndescent.kp = 1  # defa",
    )
    expect_refusal("store load radar both.txt", 1, "line 3 {reason}")
  })
}

// Returns how a command ends, and the files that it leaves, if it starts from these blocks.
fn run_from(gains_blocks: [Block; 3], command: Str) -> (CommandResult, [List<u8>?; 3]) {
  for id, block in gains_blocks { put(id, block, hit(radar(1, 0.5), id)) }
  (run_command(command), files())
}

test "a load does just what a set of its lines does" with scenarios {
  with_empty_store(() => {
    start = each(
      [gains(5, 50), gains(5, 50), gains(5, 50)],
      [gains(6, 70), gains(5, 50), hit(gains(5, 50), 0)],
      [blocks.blank(), blocks.blank(), blocks.blank()],
      [gains(u64.max_value(), 50), gains(u64.max_value(), 50), blocks.blank()],
      held_blocks(:two_newer),
    )
    group = each("gains", "thrust")
    words = each("ki=-60 kp=6e1", "ki=1e-9", "kp=1 kp=1", "kp=1 kd=1", "ki=1 kp=101")
    lines = words.words().map(word => "{group}.{word}\n").join("")
    write_file("saved.txt", "radar.bias = 2\nradar.bias = 99\n{lines}radar.gone = 1\n")
    expect run_from(start, "store load {group} saved.txt")
      == run_from(start, "store set {group} {words}")
  })
}

test "a load exits with 4 if a copy can't be read, as set does" with scenarios {
  with_listing(() => {
    main_host().edit_disk(fake => fake.denied = [path_of(2)])
    expect_refusal(load_command, 4, "a copy of the group couldn't be read or repaired")
  })
}

test "whatever fails during a load, it stores all of that group's values or none" with scenarios {
  set_time_limit(120s)
  with_listing(() => {
    if each(false, true) { put_damaged(:rebuilt_and_survivor) }
    main_host().edit_disk(fake => fake.garbles_torn_writes = true)
    loaded = simulate(() => run_command(load_command))
    booted = run_command("store boot")
    expect booted.exit_code == 0
    expect booted.stdout == updated_values
      or (booted.stdout == stored_values and loaded.stdout == "")
  })
}

test "any values that boot printed can be loaded back, one group at a time" (
  kp: Value,
  ki: Value,
  bias: Value,
) with scenarios {
  widest = ["kp", "ki", "bias"].map(
    name => parameter_json(name, "0", "-9223372036.854775808", "9223372036.854775807")
  )
  groups = [group_json("gains", 0, widest[..2]), group_json("radar", 1, widest[2..])]
  with_store(() => {
    put_schema(schema_json(groups))
    expect run_command("store set gains kp={kp} ki={ki}").exit_code == 0
    expect run_command("store set radar bias={bias}").exit_code == 0
    saved = run_command("store boot").stdout
    write_file("saved.txt", saved)

    for id in 0..3 { put(id, gains(5, 50), radar(1, 0.5)) }
    expect run_command(load_command) == CommandResult { stdout: "gains: stored generation 6\n" }
    loaded = blocks.encode(Record { ..samples.record(6, 0), values: [kp, ki] })
    for file in files() { expect file == loaded + radar(1, 0.5) }
    expect run_command("store load radar saved.txt").exit_code == 0
    expect run_command("store boot") == CommandResult { stdout: saved }
  })
}
