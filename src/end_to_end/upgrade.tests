// What `upgrade` carries over and refuses.
import server/scenarios { CommandResult, main_host, run_command, write_file }
import ../blocks { Record, block_size }
import ../main {
  Hold, expect_refusal, files, gains, held_blocks, lateral_file, path_of, put, put_schema, radar,
  with_empty_store, with_store,
}
import ../sample_schemas {
  GainsSchema, LateralSchema, group_json, next_schema, parameter_json, schema_json,
}
import ../samples { hit }
import ./upgrade_helpers { upgrade_command, with_next_schema }

// Four schemas in a row, which between them need every kind of word.
type Version = v1 | v2 | v3 | v4

fn Version.json(self) -> Text {
  kp = parameter_json("kp", "0.8", "0", if self is :v1 | :v2 { "5" } else { "3" })
  ki = parameter_json("ki", "0.05", "0", "1")
  kd = parameter_json("kd", "0.2", "0", "2")
  cutoff = parameter_json("cutoff_m", "1.5", "0.5", "4")
  sensor = [
    parameter_json("scale", "1", "0.9", "1.1"),
    parameter_json(if self is :v3 { "offset_m" } else { "zero_m" }, "0", "-10", "10"),
    if self is :v1 {
      parameter_json("gate_m", "30", "1", "100")
    } else {
      parameter_json("gate_m", "40", "1", "200")
    },
  ]
  groups: List<Text> = match self {
    :v1 | :v2 => [
      group_json("lateral", 0, if self is :v1 { [kp, ki] } else { [ki, kd, kp] }),
      group_json("radar", 1, sensor),
      group_json("touchdown", 2, [cutoff]),
    ]
    :v3 => [group_json("altimeter", 0, sensor), group_json("lateral", 1, [kp, ki])]
    :v4 => [group_json("landing", 0, [cutoff]), group_json("lateral", 1, [kp, ki])]
  }

  schema_json(groups)
}

// Starts under v1, with lateral at generation 2, radar at generation 1, and b's lateral damaged.
fn with_versions(scene: fn()) {
  radar_group = samples.group_of("radar", 1, "scale zero_m gate_m")
  record = Record {
    layout: blocks.layout_of(radar_group),
    generation: 1,
    values: [1.024, 0.84, 17.2],
  }

  with_empty_store(() => {
    put_schema(Version.v1.json())
    for version in Version.all { write_file("{version}.json", version.json()) }
    for id in 0..3 {
      var contents = if id == 1 { copy "damaged".bytes } else { lateral_file(2) }
      contents.grow_to(block_size, 0)
      write_file(path_of(id), concat([contents, blocks.encode(record)[..56]]))
    }

    scene()
  })
}

fn is_in_force(version: Version) -> Bool {
  scenarios.read_file("store/schema.json") == version.json()
}

test "values are carried through three upgrades, and two that lack a word are refused"
    with scenarios {
  with_versions(() => {
    expect run_command("store upgrade v2.json") == CommandResult {
      exit_code: 1,
      stderr: """
        lateral: one copy outvoted, using generation 2 (a: good, b: corrupt, c: good)
        touchdown: using defaults (a: blank, b: blank, c: blank)
        lateral: repaired b
        params: not upgraded: lateral.kd is new, so give it a value or rename another to it

        """,
    }

    expect is_in_force(:v1)
    expect run_command("store upgrade v2.json lateral.kd=0.3") == CommandResult {
      stdout: "lateral: stored generation 3\nradar: unchanged\ntouchdown: using defaults\n",
      stderr: "touchdown: using defaults (a: blank, b: blank, c: blank)\n",
    }

    expect is_in_force(:v2)
      and run_command("store check") == CommandResult {
        exit_code: 3,
        stdout: "lateral.ki = 0.056\nlateral.kd = 0.3\nlateral.kp = 4.8\n"
          + "radar.scale = 1.024\nradar.zero_m = 0.84\nradar.gate_m = 17.2\n"
          + "touchdown.cutoff_m = 1.5  # default\n",
        stderr: "touchdown: using defaults (a: blank, b: blank, c: blank)\n",
      }

    renamed = run_command(
      "store upgrade v3.json lateral.kp=2.5 altimeter.offset_m=@zero_m altimeter=@radar"
    )
    expect renamed.exit_code == 0 and renamed.stdout == """
      altimeter: stored generation 2
      lateral: stored generation 4
      dropped lateral.kd = 0.3
      dropped lateral.kp = 4.8

      """
    expect run_command("store upgrade v4.json") == CommandResult {
      exit_code: 1,
      stderr: "params: not upgraded: altimeter has stored values and is gone, so rename it or give altimeter=drop\n",
    }

    expect is_in_force(:v3)
      and run_command("store check") == CommandResult {
        stdout: "altimeter.scale = 1.024\naltimeter.offset_m = 0.84\naltimeter.gate_m = 17.2\n"
          + "lateral.kp = 2.5\nlateral.ki = 0.056\n",
      }

    expect run_command("store upgrade v4.json altimeter=drop") == CommandResult {
      stdout: """
        landing: using defaults
        lateral: unchanged
        dropped altimeter.scale = 1.024
        dropped altimeter.offset_m = 0.84
        dropped altimeter.gate_m = 17.2

        """,
    }

    expect is_in_force(:v4)
    expect run_command("store check").stderr
      == "landing: using defaults (a: blank, b: blank, c: blank)\n"
  })
}

test "an upgrade is refused while a group is held" with scenarios {
  with_versions(() => {
    put_schema(LateralSchema { max_kp: 3, has_radar: true }.json())
    for id in 0..3 {
      write_file(path_of(id), lateral_file(if id == 2 { 1 } else { 2 }))
    }

    before = files()
    result = run_command("store upgrade v2.json lateral.kd=0.3")
    expect result.exit_code == 1 and result.stdout == "" and files() == before
    expect result.stderr.ends_with(
      "params: not upgraded: lateral is held, so widen its range or set all of its parameters first\n"
    )
  })
}

test "an upgrade blanks a new group's slot and a freed one, and leaves the others" with scenarios {
  with_store(() => {
    // Only gains is in the schema, though radar's old values are still in three slots.
    put_schema(GainsSchema { has_radar: false }.json())
    stale = radar(1, 0.5)
    for id in 0..3 {
      write_file(path_of(id), gains(5, 50) + stale + stale + stale)
    }

    write_file("next.json", GainsSchema { gains_slot: 3 }.json())

    expect run_command("store upgrade next.json")
      == CommandResult { stdout: "gains: stored generation 6\nradar: using defaults\n" }
    for file in files() {
      expect file == blocks.blank() + blocks.blank() + stale + gains(6, 50)
    }
  })
}

test "a store with no copies yet can be upgraded" with scenarios {
  with_empty_store(() => {
    write_file("next.json", next_schema.json())
    result = run_command("store upgrade next.json")
    expect result.exit_code == 0
      and result.stdout == "gains: using defaults\nradar: using defaults\n"
    expect run_command("store set radar bias=2").stdout == "radar: stored generation 1\n"
  })
}

test "a schema that can't be used, or a bad word, refuses an upgrade" with scenarios {
  with_next_schema(() => {
    expect_refusal("store upgrade missing.json", 2, "no such file or folder")
    expect_refusal(
      "{upgrade_command} radar=drop",
      1,
      "radar isn't gone, so it can't be renamed or dropped",
    )
    expect_refusal(
      "store upgrade next.json gains.kp=41",
      1,
      "the range of gains.kp is from 0 to 40",
    )
    write_file("next.json", GainsSchema { ..next_schema, radar_name: "gains" }.json())
    expect_refusal(upgrade_command, 2, "params: next.json: two groups are named gains")
    write_file("next.json", GainsSchema { ..next_schema, max_kp: 0 }.json())
    expect_refusal(upgrade_command, 2, "the default must be from min to max")
  })
}

test "a refusal of an upgrade only quotes a malformed word" with scenarios {
  with_next_schema(() => {
    expect_refusal(
      "{upgrade_command} radar",
      1,
      `"radar" isn't NAME=@NAME, GROUP=drop or GROUP.NAME=NUMBER, with at most 9 decimal places and under 9.2e9`,
    )
    expect_refusal("{upgrade_command} a,b=drop", 1, "there's no a,b to rename or drop")
  })
}

test "an upgrade names every group that has to be settled first" with scenarios {
  with_next_schema(() => {
    for id, block in held_blocks(each(Hold.all)) { put(id, block, hit(radar(1, 0.5), 0)) }
    expect_refusal(upgrade_command, 1, """
      params: not upgraded: gains is held, so widen its range or set all of its parameters first
      params: not upgraded: radar uses its defaults though a copy isn't blank, so restore or set it first
      """)
  })
}

test "an upgrade is refused with 4 if a copy can't be read or repaired" with scenarios {
  with_next_schema(() => {
    put(1, hit(gains(5, 50), 0), radar(1, 0.5))
    is_full = each(false, true)
    main_host().edit_disk(fake => {
      if is_full { fake.free_bytes = 0 } else { fake.denied = [path_of(2)] }
    })

    expect_refusal(
      upgrade_command,
      4,
      "couldn't be read or written, so this run's old schema is in force",
    )
  })
}
