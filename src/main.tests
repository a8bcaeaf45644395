// These tests run the real main on a simulated machine.
import tasks
import server/scenarios {
  CommandResult, check_all_or_nothing, check_concurrent, main_host, power_loss, read_file_bytes,
  remove_file, run_command, write_file,
}
import ./blocks { Block, Record, block_size }
import ./sample_schemas {
  GainsSchema, LateralSchema, group_json, narrowed_schema, next_schema, parameter_json, schema_json,
  usual_schema,
}
import ./samples { hit, kill_after, max_command_changes }
import ./schema { Value }
import ./voting { CopyId }

fn gains(generation: u64, kp: Value) -> Block { samples.stored(generation, kp) }

fn radar(generation: u64, bias: Value) -> Block {
  group = samples.group_of("radar", 1, "bias")
  blocks.encode(Record { layout: blocks.layout_of(group), generation, values: [bias] })
}

fn path_of(id: CopyId) -> Text { "store/{voting.letter(id)}.params" }

fn put(id: CopyId, gains_block: Block, radar_block: Block) {
  write_file(path_of(id), gains_block + radar_block)
}

fn put_schema(contents: Str) { write_file("store/schema.json", contents) }

fn files() -> [List<u8>?; 3] {
  [read_file_bytes(path_of(0)), read_file_bytes(path_of(1)), read_file_bytes(path_of(2))]
}

fn with_empty_store(scene: fn()) {
  contents = usual_schema.json()
  scenarios.run(main, autostart: false, files: [("store/schema.json", contents.bytes)], scene)
}

// Starts with three good copies of `stored_values`.
fn with_store(scene: fn()) {
  with_empty_store(() => {
    for id in 0..3 { put(id, gains(5, 50), radar(1, 0.5)) }
    scene()
  })
}

const stored_values: Str = "gains.kp = 50\ngains.ki = -50\nradar.bias = 0.5\n"

test "check has nothing to report about a healthy store" with scenarios {
  with_store(() => {
    expect run_command("store check") == CommandResult { stdout: stored_values }
  })
}

test "check reports outvoted and rebuilt groups, and changes nothing" with scenarios {
  with_store(() => {
    put(0, gains(5, 50), hit(radar(1, 0.5), 0))
    put(1, gains(5, 51), hit(radar(1, 0.5), 1))
    put(2, gains(5, 50), hit(radar(1, 0.5), 2))
    before = files()
    expect run_command("store check") == CommandResult {
      exit_code: 1,
      stdout: stored_values,
      stderr: """
        gains: one copy outvoted, using generation 5 (a: good, b: other values, c: good)
        radar: rebuilt by bitwise vote, using generation 1 (a: corrupt, b: corrupt, c: corrupt)

        """,
    }

    expect files() == before
  })
}

test "a lost group returns to its defaults alone, and says so in three ways" with scenarios {
  with_store(() => {
    put(0, gains(5, 101), radar(1, 0.5))
    put(1, radar(1, 0.5), radar(1, 0.75))
    remove_file(path_of(2))
    expect run_command("store check") == CommandResult {
      exit_code: 3,
      stdout: "gains.kp = 1  # default\ngains.ki = 2  # default\nradar.bias = 0.5\n",
      stderr: """
        gains: using defaults (a: out of range, b: holds other parameters, c: blank)
        radar: copies disagree, using the first with generation 1 (a: good, b: other values, c: blank)

        """,
    }
  })
}

test "a file that can't be read is reported once, and the others decide" with scenarios {
  with_store(() => {
    put(2, gains(3, 30), radar(1, 0.5))
    main_host().edit_disk(fake => fake.denied = [path_of(0)])
    expect run_command("store check") == CommandResult {
      exit_code: 4,
      stdout: stored_values,
      stderr: """
        params: store/a.params: access is denied
        gains: no majority, using the newest good copy, generation 5 (a: unreadable, b: good, c: generation 3)
        radar: one copy outvoted, using generation 1 (a: unreadable, b: good, c: good)

        """,
    }
  })
}

test "a note that can't be read is reported first, even if there's no more to say" with scenarios {
  with_store(() => {
    write_file("store/writing.json", "")
    main_host().edit_disk(fake => fake.denied = ["store/writing.json"])
    line = "params: store/writing.json: access is denied\n"
    expect run_command("store set thrust kp=1") == CommandResult {
      exit_code: 4,
      stderr: "{line}params: not updated: there's no group named thrust\n",
    }

    put(1, blocks.blank(), radar(1, 0.5))
    expect run_command("store check").stderr
      == "{line}gains: one copy outvoted, using generation 5 (a: good, b: blank, c: good)\n"
    put_schema(schema_json([]))
    expect run_command("store check") == CommandResult { exit_code: 4, stderr: line }
  })
}

test "a missing folder or a bad schema stops the program" with scenarios {
  with_empty_store(() => {
    expect run_command("elsewhere check")
      == CommandResult { exit_code: 2, stderr: "params: \"elsewhere\": no such file or folder\n" }
    put_schema(GainsSchema { max_kp: 0 }.json())
    expect run_command("store check") == CommandResult {
      exit_code: 2,
      stderr: "params: schema.json: \"groups[0].parameters[0]\": the default must be from min to max\n",
    }

    put_schema(GainsSchema { radar_name: "gains" }.json())
    expect run_command("store check")
      == CommandResult { exit_code: 2, stderr: "params: schema.json: two groups are named gains\n" }
  })
}

// A torn write may leave garbage in a block's padding, which is no part of the copy.
fn every_file_has(gains_block: Block, radar_block: Block) -> Bool {
  files().all(
    file => file is some(bytes)
      and bytes.size == 2 * block_size
      and bytes[..48] == gains_block[..48]
      and bytes[block_size..][..40] == radar_block[..40]
  )
}

fn is_fully_repaired() -> Bool { every_file_has(gains(5, 50), radar(1, 0.5)) }

// Stores that can only just be recovered.
type Damage = different_survivors | rebuilt_and_survivor | files_lost

fn apply(damage: Damage) {
  match damage {
    :different_survivors => {
      put(0, gains(5, 50), hit(radar(1, 0.5), 0))
      put(1, hit(gains(5, 50), 0), radar(1, 0.5))
      put(2, gains(3, 30), hit(radar(1, 0.5), 0))
    }
    :rebuilt_and_survivor => {
      put(0, hit(gains(5, 50), 0), radar(1, 0.5))
      put(1, hit(gains(5, 50), 1), hit(radar(1, 0.5), 0))
      put(2, hit(gains(5, 50), 2), blocks.blank())
    }
    :files_lost => {
      write_file(path_of(0), gains(5, 50)[..100])
      put(1, blocks.blank(), radar(1, 0.5))
      remove_file(path_of(2))
    }
  }
}

test "boot repairs each group from its weakest copy up, and rebuilt groups last" with scenarios {
  with_store(() => {
    apply(:rebuilt_and_survivor)
    expect run_command("store boot") == CommandResult {
      stdout: stored_values,
      stderr: """
        gains: rebuilt by bitwise vote, using generation 5 (a: corrupt, b: corrupt, c: corrupt)
        radar: no majority, using the newest good copy, generation 1 (a: good, b: corrupt, c: blank)
        radar: repaired c, then b
        gains: repaired a, then b, then c

        """,
    }

    power_loss()
    expect is_fully_repaired() and read_file_bytes("store/writing.json") is none
    expect run_command("store boot") == CommandResult { stdout: stored_values }
  })
}

test "a repair loses nothing to a kill, a power cut or a failing disk" with scenarios {
  set_time_limit(120s)
  with_store(() => {
    apply(each(Damage.all))
    main_host().edit_disk(fake => fake.garbles_torn_writes = true)
    _ = simulate(() => run_command("store boot"))
    result = run_command("store boot")
    expect result.exit_code == 0 and result.stdout == stored_values
    power_loss()
    expect is_fully_repaired()
  })
}

test "defaults are never written, so they're reported at every boot" with scenarios {
  with_store(() => {
    for id in 0..3 { put(id, hit(gains(5, 50), 0), radar(1, 0.5)) }
    before = files()
    for _ in 0..2 {
      result = run_command("store boot")
      expect result.exit_code == 3 and result.stderr.starts_with("gains: using defaults")
    }

    expect files() == before
  })
}

test "a copy that's unreadable for a while isn't outvoted by a repair of the others"
    with scenarios {
  with_store(() => {
    put(1, hit(gains(5, 50), 0), radar(1, 0.5))
    put(2, gains(3, 30), radar(1, 0.5))
    before = files()
    main_host().edit_disk(fake => fake.denied = [path_of(0)])
    expect run_command("store boot").exit_code == 4
    main_host().edit_disk(fake => fake.denied = [])
    expect files() == before
    expect run_command("store boot").stdout == stored_values
  })
}

test "a boot that can't repair still prints the values, and exits with 4" with scenarios {
  with_store(() => {
    apply(each(Damage.all))
    before = files()
    main_host().edit_disk(fake => fake.free_bytes = 0)
    result = run_command("store boot")
    expect result.exit_code == 4 and result.stdout == stored_values
    expect not result.stderr.contains("repaired")
    for id, file in files() { expect (file else []) == (before[id] else []) }
  })
}

test "set fills a new store one group at a time" with scenarios {
  with_empty_store(() => {
    expect run_command("store set radar bias=0.5").stdout == "radar: stored generation 1\n"
    expect run_command("store boot").exit_code == 3
    expect run_command("store set gains ki=-50 kp=1").exit_code == 0
    expect run_command("store set gains kp=50")
      == CommandResult { stdout: "gains: stored generation 2\n" }
    power_loss()
    expect every_file_has(gains(2, 50), radar(1, 0.5))
    expect run_command("store boot") == CommandResult { stdout: stored_values }
  })
}

test "a refused update changes nothing" with scenarios {
  with_store(() => {
    before = files()
    expect run_command("store set gains ki=1 kp=101") == CommandResult {
      exit_code: 1,
      stderr: "params: not updated: the range of kp is from 0 to 100\n",
    }

    expect run_command("store set thrust kp=1") == CommandResult {
      exit_code: 1,
      stderr: "params: not updated: there's no group named thrust\n",
    }

    expect run_command("store set gains").exit_code == 2
    expect files() == before
  })
}

test "set reports on every group and repairs it, as boot does" with scenarios {
  with_store(() => {
    put(0, hit(gains(5, 50), 0), hit(radar(1, 0.5), 0))
    put(1, gains(5, 50), hit(radar(1, 0.5), 1))
    put(2, gains(5, 50), hit(radar(1, 0.5), 2))
    expect run_command("store set gains kp=60 ki=-60") == CommandResult {
      stdout: "gains: stored generation 6\n",
      stderr: """
        gains: one copy outvoted, using generation 5 (a: corrupt, b: good, c: good)
        radar: rebuilt by bitwise vote, using generation 1 (a: corrupt, b: corrupt, c: corrupt)
        gains: repaired a
        radar: repaired a, then b, then c

        """,
    }

    expect every_file_has(gains(6, 60), radar(1, 0.5))
  })
}

test "set reports each group that has its defaults, even if it then refuses" with scenarios {
  with_empty_store(() => {
    report = """
      gains: using defaults (a: blank, b: blank, c: blank)
      radar: using defaults (a: blank, b: blank, c: blank)

      """
    refusal = "the group has no stored values, so give every one of its parameters"
    expect run_command("store set gains kp=60")
      == CommandResult { exit_code: 1, stderr: "{report}params: not updated: {refusal}\n" }
    expect run_command("store set radar bias=0.5")
      == CommandResult { stdout: "radar: stored generation 1\n", stderr: report }
  })
}

// More than the changes that an update makes to the disk.
const max_changes = 40

test "set exits with 4 if any file failed, and says whether it stored the values" with scenarios {
  with_store(() => {
    var has_stored_despite_failure = false, has_failed = false
    for passing in 0..max_changes {
      for id in 0..3 { put(id, gains(5, 50), radar(1, 0.5)) }
      result = run_failing("store set gains kp=60 ki=-60", [passing])

      expect result.exit_code == if result.stderr == "" { 0 } else { 4 }
      if result.stderr.contains("params: the update failed") {
        expect result.stdout == ""
        has_failed = true
      } else {
        expect result.stdout == "gains: stored generation 6\n"
        expect every_file_has(gains(6, 60), radar(1, 0.5))
        if result.exit_code == 4 { has_stored_despite_failure = true }
      }

      expect run_command("store boot").exit_code == 0
    }

    expect has_failed and has_stored_despite_failure
  })
}

test "set exits with 4 if a failed file keeps the update from starting" with scenarios {
  with_store(() => {
    put(1, hit(gains(5, 50), 0), radar(1, 0.5))
    before = files()
    is_full = each(false, true)
    main_host().edit_disk(fake => {
      if is_full { fake.free_bytes = 0 } else { fake.denied = [path_of(2)] }
    })

    result = run_command("store set gains kp=60")
    main_host().edit_disk(fake => fake.denied = [])
    expect result.exit_code == 4 and result.stdout == ""
    expect result.stderr.ends_with(
      "params: not updated: a copy of the group couldn't be read or repaired\n"
    )

    expect files() == before
  })
}

const updated_values: Str = "gains.kp = 60\ngains.ki = -60\nradar.bias = 0.5\n"

test "whatever fails during an update, the values are the old ones or the new ones" with scenarios {
  set_time_limit(120s)
  with_store(() => {
    if each(false, true) { apply(each(Damage.all)) }
    main_host().edit_disk(fake => fake.garbles_torn_writes = true)
    update = simulate(() => run_command("store set gains kp=60 ki=-60"))
    booted = run_command("store boot")
    expect booted.exit_code == 0
    expect booted.stdout == updated_values
      or (booted.stdout == stored_values and update.stdout == "")

    // What a boot has given out is in all three files, even if the power then fails.
    power_loss()
    for id in 0..3 {
      file = read_file_bytes(path_of(id)) else panic("boot left three files")
      expect file[..block_size].starts_with(
        if booted.stdout == updated_values { gains(6, 60)[..48] } else { gains(5, 50)[..48] }
      )
    }
  })
}

test "an interrupted update is reported as one, and never as corruption" with scenarios {
  set_time_limit(120s)
  with_store(() => {
    main_host().edit_disk(fake => fake.garbles_torn_writes = true)
    before = files()
    _ = simulate(() => run_command("store set gains kp=60 ki=-60"))
    is_partway = files() != before and not every_file_has(gains(6, 60), radar(1, 0.5))
    booted = run_command("store boot")
    expect not booted.stderr.contains("corrupt")
    if is_partway {
      fate = if booted.stdout == updated_values { "kept" } else { "dropped" }
      expect booted.stderr.starts_with(
        "gains: the update to generation 6 was interrupted, and its values are {fate}\n"
      )
    }
  })
}

test "an update isn't called kept while an unreadable copy could undo it" with scenarios {
  with_store(() => {
    put(0, gains(6, 60), radar(1, 0.5))
    write_file("store/writing.json", `{"purpose":{"update":6},"id":0,"slot":0}`)
    start = "gains: the update to generation 6 was interrupted, and"

    main_host().edit_disk(fake => fake.denied = [path_of(1)])
    first = run_command("store boot")
    expect first.stdout == updated_values
    expect first.stderr.contains("{start} its fate depends on a copy that can't be read\n")

    main_host().edit_disk(fake => fake.denied = [])
    second = run_command("store boot")
    expect second.stdout == stored_values
    expect second.stderr.starts_with("{start} its values are dropped\n")
  })
}

test "an update isn't called kept because older values have its generation" with scenarios {
  with_store(() => {
    // Renaming a parameter starts the generations again, so this update is also the first.
    put_schema(GainsSchema { bias_name: "offset" }.json())
    for passing in 0..max_changes {
      main_host().edit_disk(fake => fake.failing_changes = [passing])
      _ = run_command("store set radar offset=2")
      if read_file_bytes("store/writing.json") is not none { break }
    }

    put_schema(usual_schema.json())
    booted = run_command("store boot")
    expect booted.stdout == stored_values
    expect booted.stderr.starts_with(
      "radar: the update to generation 1 was interrupted, and its values are dropped\n"
    )
  })
}

// Returns each different note that a failure during this command can leave.
fn notes_left_by(command: Str) -> List<List<u8>> {
  var notes = List<List<u8>>()
  for passing in 0..max_changes {
    for id in 0..3 { put(id, gains(5, 50), radar(1, 0.5)) }
    _ = run_failing(command, [passing])
    note = read_file_bytes("store/writing.json") else continue
    notes.push_unique(note)
    remove_file("store/writing.json")
  }

  notes
}

test "whatever the files hold, an update is called kept just if the store has its values"
    with scenarios {
  set_time_limit(120s)
  with_store(() => {
    notes = notes_left_by("store set gains kp=60 ki=-60")
    expect notes.size == 3

    // The update, and what a backup or another store could have that's more or less like it.
    kinds = [gains(6, 60), gains(6, 61), gains(5, 60), gains(7, 60), blocks.blank()]
    for note in notes {
      for n in 0..kinds.size.pow(3) {
        for id in 0..3 {
          put(id, kinds[n / kinds.size.pow(id) % kinds.size], radar(1, 0.5))
        }

        write_file("store/writing.json", note)
        booted = run_command("store boot")
        fate = if every_file_has(gains(6, 60), radar(1, 0.5)) { "kept" } else { "dropped" }
        expect booted.stderr.starts_with(
          "gains: the update to generation 6 was interrupted, and its values are {fate}\n"
        )
      }
    }
  })
}

test "a torn copy and a corrupt one are told apart in the same report" with scenarios {
  with_store(() => {
    put(0, hit(gains(5, 50), 0), hit(radar(1, 0.5), 0))
    write_file("store/writing.json", `{"purpose":{"update":6},"id":0,"slot":0}`)
    expect run_command("store check").stderr == """
      gains: the update to generation 6 was interrupted, and its values are dropped
      gains: one copy outvoted, using generation 5 (a: torn by an interrupted write, b: good, c: good)
      radar: one copy outvoted, using generation 1 (a: corrupt, b: good, c: good)

      """
  })
}

test "a damaged note changes no value, and is removed" with scenarios {
  with_store(() => {
    write_file("store/writing.json", [0xff, 0])
    expect run_command("store boot") == CommandResult { stdout: stored_values }
    expect is_fully_repaired() and read_file_bytes("store/writing.json") is none
  })
}

test "the first update is all or nothing, even if its recovery is cut off too" with scenarios {
  with_empty_store(() => {
    expect run_command("store set radar bias=0.5").exit_code == 0
    check_all_or_nothing("store set gains kp=60 ki=-60", reads: ["store boot"], ignored_files: [
      "store/a.params", "store/b.params", "store/c.params",
    ])
  })
}

table Concurrent | arguments: Str {
  boot           | "store boot"
  check          | "store check"
  set_kp         | "store set gains kp=60"
  set_ki         | "store set gains ki=-60"
}

test "two commands at once act as if one ran after the other" with scenarios {
  set_time_limit(120s)
  with_store(() => {
    put(0, hit(gains(5, 50), 0), radar(1, 0.5))
    check_concurrent(each(Concurrent.all).arguments, each(Concurrent.all).arguments, reads: [
      "store check",
    ])
  })
}

test "three updates at once are all kept" with scenarios {
  with_store(() => {
    commands: List<Text> = ["gains kp=60", "gains ki=-60", "radar bias=2"]
    results =
      simulate(only: [], () => tasks.map(commands, command => run_command("store set {command}")))
    expect results.all(result => result.exit_code == 0)
    expect every_file_has(gains(7, 60), radar(2, 2))
  })
}

type Kp = Int where 0 <= it <= 100
type Offset = Int where 0 <= it < 48

type Mishap =
  | removed
  | cut_short(u16)
  | overwritten(is_radar: Bool, at: Offset, bytes: List<u8>)
  | restored(age: u8)
  | from_another_store(generation: u64, kp: Kp)

type Step = set_kp(Kp) | boot_after(CopyId, Mishap)
type Steps = List<Step> where it.size <= 12

// The model is just the last value that was set.
test "whatever happens to one file between boots, the values are those last set" (steps: Steps)
    with scenarios {
  with_store(() => {
    var kp: Kp = 50, backups = List<List<u8>>()
    for step in steps {
      file = read_file_bytes(path_of(0)) else panic("each step leaves three files")
      backups.push(file)
      match step {
        :set_kp(value) => {
          expect run_command("store set gains kp={value}").exit_code == 0
          kp = value
        }
        :boot_after(id, mishap) => {
          match mishap {
            :removed => remove_file(path_of(id))
            :cut_short(size) => write_file(path_of(id), file.first_items(size))
            :overwritten(is_radar, at, bytes) => {
              start = at + if is_radar { block_size } else { 0 }
              write_file(
                path_of(id),
                concat([file[..start], bytes, file[min(start + bytes.size, file.size)..]]),
              )
            }
            :restored(age) => write_file(path_of(id), backups[Int(age) % backups.size])
            :from_another_store(generation, other) =>
              put(id, gains(generation, Value(other)), radar(generation, 1))
          }

          booted = run_command("store boot")
          expect booted.exit_code == 0
          expect booted.stdout == "gains.kp = {kp}\ngains.ki = -50\nradar.bias = 0.5\n"
        }
      }

      expect run_command("store check").stderr == ""
    }
  })
}

test "editing the schema never puts a value under the wrong name, or erases it" with scenarios {
  with_store(() => {
    before = files()
    edits = [
      usual_schema.with_slots_swapped(),
      GainsSchema { ki_name: "kd" },
      GainsSchema { max_kp: 49 },
    ]
    for edited in edits {
      put_schema(edited.json())
      booted = run_command("store boot")
      expect booted.exit_code == 3 and booted.stdout.starts_with("gains.kp = 1  # default\n")
      expect files() == before
    }
  })
}

test "a range that's narrowed by mistake doesn't cost the latest values" with scenarios {
  with_store(() => {
    backup = files()[2] else panic("the store has three files")
    expect run_command("store set gains kp=60 ki=-60").exit_code == 0
    write_file(path_of(2), backup)

    put_schema(GainsSchema { max_kp: 55 }.json())
    expect run_command("store boot").stdout == stored_values
    put_schema(usual_schema.json())
    expect run_command("store boot").stdout == updated_values
  })
}

const hold_line: Str = "gains: not repaired, since generation 7 is newer but out of range\n"

// Ways for `gains` to be held by generation 7, while `stored_values` are chosen.
type Hold = two_newer | first_is_chosen | with_blank | with_corrupt | with_older | tied | rebuilt

fn blocks_of(hold: Hold) -> [Block; 3] {
  chosen = gains(5, 50)
  newer = gains(7, 102)
  match hold {
    :two_newer => [newer, newer, chosen]
    :first_is_chosen => [chosen, newer, gains(6, 101)]
    :with_blank => [newer, chosen, blocks.blank()]
    :with_corrupt => [chosen, hit(newer, 0), newer]
    :with_older => [gains(4, 40), chosen, newer]
    :tied => [newer, chosen, gains(5, 51)]
    :rebuilt => [hit(chosen, 0), hit(chosen, 1), newer]
  }
}

fn put_held(hold: Hold) {
  for id, block in blocks_of(hold) { put(id, block, radar(1, 0.5)) }
}

test "every command reports a held group, and repairs only the others" with scenarios {
  with_store(() => {
    for id, block in blocks_of(:with_corrupt) {
      put(id, block, if id == 1 { blocks.blank() } else { radar(1, 0.5) })
    }

    report = "gains: no majority, using the newest good copy, generation 5 "
      + "(a: good, b: corrupt, c: out of range)\n{hold_line}"
      + "radar: one copy outvoted, using generation 1 (a: good, b: blank, c: good)\n"
    repaired = "{report}radar: repaired b\n"
    expect run_command("store check")
      == CommandResult { exit_code: 1, stdout: stored_values, stderr: report }
    if each(true, false) {
      expect run_command("store boot")
        == CommandResult { exit_code: 1, stdout: stored_values, stderr: repaired }
    } else {
      expect run_command("store set radar bias=2")
        == CommandResult { stdout: "radar: stored generation 2\n", stderr: repaired }
    }
  })
}

test "a held group's blocks outlast a repair that replaces their files" with scenarios {
  with_store(() => {
    held = blocks_of(each(Hold.all))
    for id in 0..3 { put(id, held[id], hit(radar(1, 0.5), id)) }
    write_file("store/writing.json", "damaged")
    expect run_command(each("store boot", "store set radar bias=2")).stderr.contains(hold_line)
    for id, file in files() {
      expect file is some(bytes) and bytes[..block_size] == held[id]
    }

    expect not run_command("store check").stderr.contains("radar")
  })
}

test "defaults and failed files come before a held group in boot's exit code" with scenarios {
  with_store(() => {
    put_held(:with_blank)
    main_host().edit_disk(fake => fake.denied = [path_of(2)])
    unreadable = run_command("store boot")
    expect unreadable.exit_code == 4 and unreadable.stderr.contains(hold_line)

    main_host().edit_disk(fake => fake.denied = [])
    put_schema(GainsSchema { bias_name: "offset" }.json())
    expect run_command("store boot").exit_code == 3
  })
}

test "set of a held group's every parameter outranks all that its copies had" with scenarios {
  with_store(() => {
    put_held(each(Hold.all))
    result = run_command("store set gains kp=60 ki=-60")
    expect result.exit_code == 0 and result.stdout == "gains: stored generation 8\n"
    expect result.stderr.contains(hold_line)
    power_loss()
    expect every_file_has(gains(8, 60), radar(1, 0.5))
    expect run_command("store check") == CommandResult { stdout: updated_values }
  })
}

test "set of part of a held group is refused, and changes nothing" with scenarios {
  with_store(() => {
    put_held(each(Hold.all))
    before = files()
    refusal =
      "the group has newer values that are out of range, so give every one of its parameters"
    result = run_command("store set gains kp=60")
    expect result.exit_code == 1 and result.stdout == ""
    expect result.stderr.ends_with("{hold_line}params: not updated: {refusal}\n")
    expect files() == before
  })
}

test "a held group is kept if a copy can't be read, or there's no generation left" with scenarios {
  with_store(() => {
    put_held(:with_blank)
    is_unreadable = each(true, false)
    if not is_unreadable { put(0, gains(u64.max_value(), 101), radar(1, 0.5)) }
    before = files()
    main_host().edit_disk(fake => fake.denied = if is_unreadable { [path_of(2)] } else { [] })
    result = run_command("store set gains kp=60 ki=-60")
    main_host().edit_disk(fake => fake.denied = [])
    expect result.exit_code == if is_unreadable { 4 } else { 1 }
    expect result.stdout == "" and files() == before
  })
}

test "set of one held group leaves another held" with scenarios {
  with_store(() => {
    radars = [radar(2, 11), radar(1, 0.5), blocks.blank()]
    for id, block in blocks_of(:two_newer) { put(id, block, radars[id]) }
    expect run_command("store set gains kp=60 ki=-60").exit_code == 0
    for id, file in files() { expect file == gains(8, 60) + radars[id] }
  })
}

test "whatever fails in setting a held group, the values are the old ones or the new ones"
    with scenarios {
  set_time_limit(120s)
  with_store(() => {
    put_held(each(Hold.all))
    main_host().edit_disk(fake => fake.garbles_torn_writes = true)
    update = simulate(() => run_command("store set gains kp=60 ki=-60"))
    booted = run_command("store boot")
    expect booted.exit_code == if booted.stderr.contains("not repaired") { 1 } else { 0 }
    expect (booted.stdout == updated_values and every_file_has(gains(8, 60), radar(1, 0.5)))
      or (booted.stdout == stored_values and update.stdout == "")
  })
}

// A file that ends straight after this generation's values. Only the second has kp above 3.
fn lateral(generation: u64) -> List<u8> {
  block = match generation {
    1 => lateral_block(1, 1.48, 0.024)
    2 => lateral_block(2, 4.8, 0.056)
    else => lateral_block(generation, 1.5, 0.504)
  }

  copy block[..48]
}

// Starts with these files and a limit of 3 on kp, and then sets radar, which repairs as boot does.
fn with_lateral(a: [u8], b: [u8], c: [u8], scene: fn(CommandResult)) {
  with_empty_store(() => {
    put_schema(LateralSchema { max_kp: 3, has_radar: true }.json())
    write_file(path_of(0), a)
    write_file(path_of(1), b)
    write_file(path_of(2), c)
    scene(run_command("store set radar scale=1.02"))
  })
}

fn printed(kp: Str, ki: Str) -> Text {
  "lateral.kp = {kp}\nlateral.ki = {ki}\nradar.scale = 1.02\n"
}

test "held values outlast a set, a boot and a refusal, and return with their range" with scenarios {
  with_lateral(lateral(2), lateral(2), lateral(1), radar_set => {
    expect radar_set.exit_code == 0 and radar_set.stdout == "radar: stored generation 1\n"
    expect radar_set.stderr.contains("newer")

    held = run_command("store boot")
    expect held.exit_code == 1 and held.stdout == printed("1.48", "0.024")
    expect held.stderr.contains("newer")

    refused = run_command("store set lateral kp=2.5")
    expect refused.exit_code == 1 and refused.stdout == "" and refused.stderr.contains("updated")

    put_schema(LateralSchema { max_kp: 5, has_radar: true }.json())
    widened = run_command("store boot")
    expect widened.exit_code == 0 and widened.stdout == printed("4.8", "0.056")
    expect widened.stderr.contains("outvoted")
  })
}

test "a held group can be set while its first copy is the only good one" with scenarios {
  with_lateral(lateral(1), "damaged", lateral(2), _ => {
    result = run_command("store set lateral kp=2.5 ki=0.056")
    expect result.exit_code == 0 and result.stdout == "lateral: stored generation 3\n"
    expect run_command("store check") == CommandResult { stdout: printed("2.5", "0.056") }
  })
}

test "an out-of-range copy is repaired if it's outvoted" with scenarios {
  with_lateral(lateral(2), lateral(1), lateral(1), radar_set => {
    expect radar_set.stderr.contains("outvoted")
    expect run_command("store boot") == CommandResult { stdout: printed("1.48", "0.024") }
  })
}

test "out-of-range copies are repaired if they're older" with scenarios {
  with_lateral(lateral(3), lateral(2), lateral(2), radar_set => {
    expect radar_set.stderr.contains("repaired")
    expect run_command("store boot") == CommandResult { stdout: printed("1.5", "0.504") }
    for file in files() { expect file is some(bytes) and bytes.starts_with(lateral(3)) }
  })
}

test "values that can't be printed have their own exit code" with scenarios {
  with_store(() => {
    process = scenarios.start_command("store boot")
    process.close_output()
    expect process.wait_for_exit(1m) == 5
  })
}

// Four schemas in a row, which between them need every kind of word.
type Version = v1 | v2 | v3 | v4

fn Version.json(self) -> Text {
  kp = parameter_json("kp", "0.8", "0", if self is :v1 | :v2 { "5" } else { "3" })
  ki = parameter_json("ki", "0.05", "0", "1")
  kd = parameter_json("kd", "0.2", "0", "2")
  cutoff = parameter_json("cutoff_m", "1.5", "0.5", "4")
  sensor = [
    parameter_json("scale", "1", "0.9", "1.1"),
    parameter_json(if self is :v3 { "offset_m" } else { "zero_m" }, "0", "-10", "10"),
    if self is :v1 {
      parameter_json("gate_m", "30", "1", "100")
    } else {
      parameter_json("gate_m", "40", "1", "200")
    },
  ]
  groups: List<Text> = match self {
    :v1 | :v2 => [
      group_json("lateral", 0, if self is :v1 { [kp, ki] } else { [ki, kd, kp] }),
      group_json("radar", 1, sensor),
      group_json("touchdown", 2, [cutoff]),
    ]
    :v3 => [group_json("altimeter", 0, sensor), group_json("lateral", 1, [kp, ki])]
    :v4 => [group_json("landing", 0, [cutoff]), group_json("lateral", 1, [kp, ki])]
  }

  schema_json(groups)
}

// Starts under v1, with lateral at generation 2, radar at generation 1, and b's lateral damaged.
fn with_versions(scene: fn()) {
  radar_group = samples.group_of("radar", 1, "scale zero_m gate_m")
  record = Record {
    layout: blocks.layout_of(radar_group),
    generation: 1,
    values: [1.024, 0.84, 17.2],
  }

  with_empty_store(() => {
    put_schema(Version.v1.json())
    for version in Version.all { write_file("{version}.json", version.json()) }
    for id in 0..3 {
      var contents = if id == 1 { copy "damaged".bytes } else { lateral(2) }
      contents.grow_to(block_size, 0)
      write_file(path_of(id), concat([contents, blocks.encode(record)[..56]]))
    }

    scene()
  })
}

fn is_in_force(version: Version) -> Bool {
  scenarios.read_file("store/schema.json") == version.json()
}

test "values are carried through three upgrades, and two that lack a word are refused"
    with scenarios {
  with_versions(() => {
    expect run_command("store upgrade v2.json") == CommandResult {
      exit_code: 1,
      stderr: """
        lateral: one copy outvoted, using generation 2 (a: good, b: corrupt, c: good)
        touchdown: using defaults (a: blank, b: blank, c: blank)
        lateral: repaired b
        params: not upgraded: lateral.kd is new, so give it a value or rename another to it

        """,
    }

    expect is_in_force(:v1)
    expect run_command("store upgrade v2.json lateral.kd=0.3") == CommandResult {
      stdout: "lateral: stored generation 3\nradar: unchanged\ntouchdown: using defaults\n",
      stderr: "touchdown: using defaults (a: blank, b: blank, c: blank)\n",
    }

    expect is_in_force(:v2)
      and run_command("store check") == CommandResult {
        exit_code: 3,
        stdout: "lateral.ki = 0.056\nlateral.kd = 0.3\nlateral.kp = 4.8\n"
          + "radar.scale = 1.024\nradar.zero_m = 0.84\nradar.gate_m = 17.2\n"
          + "touchdown.cutoff_m = 1.5  # default\n",
        stderr: "touchdown: using defaults (a: blank, b: blank, c: blank)\n",
      }

    renamed = run_command(
      "store upgrade v3.json lateral.kp=2.5 altimeter.offset_m=@zero_m altimeter=@radar"
    )
    expect renamed.exit_code == 0 and renamed.stdout == """
      altimeter: stored generation 2
      lateral: stored generation 4
      dropped lateral.kd = 0.3
      dropped lateral.kp = 4.8

      """
    expect run_command("store upgrade v4.json") == CommandResult {
      exit_code: 1,
      stderr: "params: not upgraded: altimeter has stored values and is gone, so rename it or give altimeter=drop\n",
    }

    expect is_in_force(:v3)
      and run_command("store check") == CommandResult {
        stdout: "altimeter.scale = 1.024\naltimeter.offset_m = 0.84\naltimeter.gate_m = 17.2\n"
          + "lateral.kp = 2.5\nlateral.ki = 0.056\n",
      }

    expect run_command("store upgrade v4.json altimeter=drop") == CommandResult {
      stdout: """
        landing: using defaults
        lateral: unchanged
        dropped altimeter.scale = 1.024
        dropped altimeter.offset_m = 0.84
        dropped altimeter.gate_m = 17.2

        """,
    }

    expect is_in_force(:v4)
    expect run_command("store check").stderr
      == "landing: using defaults (a: blank, b: blank, c: blank)\n"
  })
}

test "an upgrade is refused while a group is held" with scenarios {
  with_versions(() => {
    put_schema(LateralSchema { max_kp: 3, has_radar: true }.json())
    for id in 0..3 {
      write_file(path_of(id), lateral(if id == 2 { 1 } else { 2 }))
    }

    before = files()
    result = run_command("store upgrade v2.json lateral.kd=0.3")
    expect result.exit_code == 1 and result.stdout == "" and files() == before
    expect result.stderr.ends_with(
      "params: not upgraded: lateral is held, so widen its range or set all of its parameters first\n"
    )
  })
}

const upgrade_command: Str = "store upgrade next.json gains.kp=40"

fn with_next_schema(scene: fn()) {
  with_store(() => {
    write_file("next.json", next_schema.json())
    scene()
  })
}

fn expect_refusal(command: Str, exit_code: Int, ending: Str) {
  before = (files(), read_file_bytes("store/schema.json"))
  result = run_command(command)
  expect result.exit_code == exit_code and result.stdout == ""
  expect result.stderr.ends_with("{ending}\n")
  expect (files(), read_file_bytes("store/schema.json")) == before
}

test "a schema that can't be used, or a bad word, refuses an upgrade" with scenarios {
  with_next_schema(() => {
    expect_refusal("store upgrade missing.json", 2, "no such file or folder")
    expect_refusal(
      "{upgrade_command} radar=drop",
      1,
      "radar isn't gone, so it can't be renamed or dropped",
    )
    expect_refusal(
      "store upgrade next.json gains.kp=41",
      1,
      "the range of gains.kp is from 0 to 40",
    )
    write_file("next.json", GainsSchema { ..next_schema, radar_name: "gains" }.json())
    expect_refusal(upgrade_command, 2, "params: next.json: two groups are named gains")
    write_file("next.json", GainsSchema { ..next_schema, max_kp: 0 }.json())
    expect_refusal(upgrade_command, 2, "the default must be from min to max")
  })
}

test "an upgrade names every group that has to be settled first" with scenarios {
  with_next_schema(() => {
    for id, block in blocks_of(each(Hold.all)) { put(id, block, hit(radar(1, 0.5), 0)) }
    expect_refusal(upgrade_command, 1, """
      params: not upgraded: gains is held, so widen its range or set all of its parameters first
      params: not upgraded: radar uses its defaults though a copy isn't blank, so restore or set it first
      """)
  })
}

test "an upgrade is refused with 4 if a copy can't be read or repaired" with scenarios {
  with_next_schema(() => {
    put(1, hit(gains(5, 50), 0), radar(1, 0.5))
    is_full = each(false, true)
    main_host().edit_disk(fake => {
      if is_full { fake.free_bytes = 0 } else { fake.denied = [path_of(2)] }
    })

    expect_refusal(
      upgrade_command,
      4,
      "couldn't be read or written, so this run's old schema is in force",
    )
  })
}

test "an upgrade blanks a new group's slot and a freed one, and leaves the others" with scenarios {
  with_store(() => {
    // Only gains is in the schema, though radar's old values are still in three slots.
    put_schema(GainsSchema { has_radar: false }.json())
    stale = radar(1, 0.5)
    for id in 0..3 {
      write_file(path_of(id), gains(5, 50) + stale + stale + stale)
    }

    write_file("next.json", GainsSchema { gains_slot: 3 }.json())

    expect run_command("store upgrade next.json")
      == CommandResult { stdout: "gains: stored generation 6\nradar: using defaults\n" }
    for file in files() {
      expect file == blocks.blank() + blocks.blank() + stale + gains(6, 50)
    }
  })
}

test "a store with no copies yet can be upgraded" with scenarios {
  with_empty_store(() => {
    write_file("next.json", next_schema.json())
    result = run_command("store upgrade next.json")
    expect result.exit_code == 0
      and result.stdout == "gains: using defaults\nradar: using defaults\n"
    expect run_command("store set radar bias=2").stdout == "radar: stored generation 1\n"
  })
}

const upgraded_values: Str = "gains.kp = 40\ngains.ki = -50\nradar.bias = 0.5\n"

const upgrade_output: Str =
  "gains: stored generation 6\nradar: stored generation 2\ndropped gains.kp = 50\n"

fn is_upgraded() -> Bool {
  contents = scenarios.read_file("store/schema.json")
  expect contents == usual_schema.json() or contents == next_schema.json()
  contents == next_schema.json()
}

// Whether a.params, b.params and c.params all go with the schema that's in force.
fn do_files_suit_schema() -> Bool {
  if not is_upgraded() { return is_fully_repaired() }
  upgraded = Record { ..samples.record(6, 40), values: [40, -50] }
  files().all(file => file == radar(2, 0.5) + blocks.encode(upgraded))
}

// Checks that what the upgrade said is true, and that a check or a boot goes by the schema in
// force.
fn expect_no_mix(upgrade: CommandResult, command: Str) {
  is_new = is_upgraded()
  is_partway = not do_files_suit_schema()
  expect upgrade.stdout == "" or (is_new and upgrade.stdout == upgrade_output)
  if upgrade.stderr.contains("the old schema is in force") { expect not is_new }
  if upgrade.stderr.contains("the new schema is in force") { expect is_new }

  result = run_command("store {command}")
  which = if is_new { "new" } else { "old" }
  expect result.stdout == if is_new { upgraded_values } else { stored_values }
  expect result.exit_code == if command == "check" and result.stderr != "" { 1 } else { 0 }
  expect result.stderr == "params: an upgrade was interrupted, and the {which} schema is in force\n"
    or (result.stderr == "" and not is_partway)
}

fn expect_recovery(upgrade: CommandResult) {
  remove_file("next.json")
  if each(false, true) { expect_no_mix(upgrade, "check") }
  is_new = is_upgraded()
  expect_no_mix(upgrade, "boot")
  power_loss()
  expect is_upgraded() == is_new and do_files_suit_schema()
}

test "whatever fails during an upgrade, the schema and the values are all old or all new"
    with scenarios {
  set_time_limit(120s)
  with_next_schema(() => {
    main_host().edit_disk(fake => fake.garbles_torn_writes = true)
    expect_recovery(simulate(() => run_command(upgrade_command)))
  })
}

// Runs a command while the disk fails some of its changes. Each entry lets that many through, and
// then fails one.
fn run_failing(command: Str, failing_changes: List<Int>) -> CommandResult {
  main_host().edit_disk(fake => fake.failing_changes = failing_changes)
  result = run_command(command)
  main_host().edit_disk(fake => fake.failing_changes = [])
  result
}

fn cut_upgrade(passing: Int) -> CommandResult { run_failing(upgrade_command, kill_after(passing)) }

test "an upgrade whose write fails exits with 4, and says which schema is in force" with scenarios {
  with_next_schema(() => {
    passing = each(0..=max_command_changes)
    result = run_failing(upgrade_command, [passing])
    if passing == max_command_changes or result.stderr == "" {
      expect result == CommandResult { stdout: upgrade_output }
    } else {
      said = result.stderr.lines().last() else panic("it isn't empty")
      expect result.exit_code == 4 and said.contains("schema is in force")
      expect result.stdout == if said.contains("the new schema") { upgrade_output } else { "" }
    }

    if each(false, true) { power_loss() }
    expect_recovery(result)
  })
}

test "check leaves an interrupted upgrade as it is, and boot clears it" with scenarios {
  with_next_schema(() => {
    _ = cut_upgrade(each(0..max_command_changes))
    before = files()
    checked = run_command("store check")
    expect files() == before and run_command("store check") == checked
    expect run_command("store boot") == CommandResult { ..checked, exit_code: 0 }
    expect run_command("store check") == CommandResult { stdout: checked.stdout }
  })
}

test "an upgrade with no room for its files leaves none of them" with scenarios {
  with_next_schema(() => {
    main_host().edit_disk(fake => fake.free_bytes = each(0, 1000, 10_000, 20_000))
    expect_refusal(upgrade_command, 4, "params: the upgrade failed, and the old schema is in force")
    expect run_command("store check") == CommandResult { stdout: stored_values }
  })
}

test "an upgrade is all or nothing, even if its recovery is cut off too" with scenarios {
  set_time_limit(120s)
  with_next_schema(() => check_all_or_nothing(upgrade_command, reads: ["store boot"]))
}

test "whatever fails as an upgrade repairs, no value is lost" with scenarios {
  set_time_limit(120s)
  with_next_schema(() => {
    apply(:rebuilt_and_survivor)
    _ = simulate(() => run_command(upgrade_command))
    booted = run_command("store boot")
    expect booted.exit_code == 0 and do_files_suit_schema()
    expect booted.stdout == if is_upgraded() { upgraded_values } else { stored_values }
  })
}

test "a set after an interrupted upgrade goes by the schema that's in force" with scenarios {
  with_next_schema(() => {
    _ = cut_upgrade(each(0..max_command_changes))
    is_new = is_upgraded()
    result = run_command("store set gains ki=7")
    expect result.exit_code == 0
    expect result.stdout == "gains: stored generation {if is_new { 7 } else { 6 }}\n"
    power_loss()
    expect run_command("store check") == CommandResult {
      stdout: "gains.kp = {if is_new { 40 } else { 50 }}\ngains.ki = 7\nradar.bias = 0.5\n",
    }
  })
}

test "an upgrade is refused while an earlier one can't be finished or undone" with scenarios {
  with_next_schema(() => {
    _ = cut_upgrade(each(0..max_command_changes))
    if run_command("store check").exit_code == 0 { return }
    main_host().edit_disk(fake => fake.failing_changes = [0])
    expect_refusal(upgrade_command, 4, "so this run's old schema is in force")
  })
}

test "a boot that can't finish or undo an upgrade still prints the values in force" with scenarios {
  with_next_schema(() => {
    _ = cut_upgrade(each(0..max_command_changes))
    if run_command("store check").exit_code == 0 { return }
    main_host().edit_disk(fake => fake.failing_changes = [each(0..3)])
    booted = run_command("store boot")
    expect booted.exit_code == 4 and booted.stderr.lines().size == 2
    expect booted.stdout == if is_upgraded() { upgraded_values } else { stored_values }
  })
}

test "a run that waits behind an upgrade uses the schema that it left" with scenarios {
  set_time_limit(120s)
  with_next_schema(() => {
    other = each("store boot", "store check", "store set gains kp=60", upgrade_command)
    check_concurrent(upgrade_command, other, reads: ["store check"])
  })
}

const old_is_in_force: Str = "params: an upgrade was interrupted, and the old schema is in force\n"

test "the old schema is named if upgrading.from is still empty and upgrading.to is lost"
    with scenarios {
  with_next_schema(() => {
    write_file("store/upgrading.from", "")
    expect run_command("store boot")
      == CommandResult { stdout: stored_values, stderr: old_is_in_force }
  })
}

fn store_files() -> Map<Text, List<u8>> {
  var found = Map<Text, List<u8>>()
  main_host().edit_disk(fake => {
    for path, contents in fake.files {
      if path.starts_with("store/") { found[path] = contents }
    }
  })

  found
}

// Tries each file of the store but schema.json, whatever an upgrade has named it.
fn each_file() -> Text {
  each(store_files().keys().filter(path => path != "store/schema.json").sorted())
}

// The command gives that schema's values, and names that schema unless no trace of the upgrade is
// left.
fn expect_told(is_new: Bool, command: Str) {
  has_trace = store_files().any((path, _) => path.starts_with("store/upgrading."))
  result = run_command("store {command}")
  expect result.stdout == if is_new { upgraded_values } else { stored_values }
  expect result.stderr.contains("the new schema is in force") == (has_trace and is_new)
  expect result.stderr.contains("the old schema is in force") == (has_trace and not is_new)
}

test "wherever an upgrade is cut and whichever file is lost, the right schema is named"
    with scenarios {
  set_time_limit(120s)
  with_next_schema(() => {
    _ = cut_upgrade(each(0..max_command_changes))
    is_new = is_upgraded()
    remove_file(each_file())
    expect_told(is_new, "check")
    expect_told(is_new, "boot")
    expect is_upgraded() == is_new and do_files_suit_schema()
  })
}

// Cuts an upgrade off just before it replaces schema.json, or just after.
fn cut_at_switch(is_after: Bool) {
  had = scenarios.read_file("store/schema.json")
  for passing in 0..max_command_changes {
    is_at_switch = cut_upgrade(passing).stderr.contains("it isn't known which schema is in force")
    if is_at_switch and (scenarios.read_file("store/schema.json") != had) == is_after { return }
    expect run_command("store boot").exit_code == 0
  }

  panic("some cut is at the switch")
}

// What may keep a run from seeing how far an upgrade got. Each can be undone.
type Obscurity = radar_is_widened | unreadable(path: Text)

fn while_obscured(obscurity: Obscurity, scene: fn()) {
  had = if is_upgraded() { next_schema } else { usual_schema }
  match obscurity {
    :radar_is_widened => put_schema(GainsSchema { ..had, max_bias: 20 }.json())
    :unreadable(path) => main_host().edit_disk(fake => fake.denied = [path])
  }

  scene()
  put_schema(had.json())
  main_host().edit_disk(fake => fake.denied = [])
}

const cannot_tell: Str =
  "params: an upgrade was interrupted, and the folder doesn't show which " + "schema is in force\n"

fn expect_no_guess(command: Str) {
  before = store_files()
  result = run_command("store {command}")
  expect result.exit_code == 2 and result.stdout == "" and store_files() == before
  expect result.stderr.contains(cannot_tell) and result.stderr.ends_with("and then boot again\n")
}

test "no command guesses if upgrading.to is lost, and then an edit or a read error hides the rest"
    with scenarios {
  with_next_schema(() => {
    write_file("saved.txt", "gains.ki = 7\n")
    cut_at_switch(is_after: false)
    remove_file("store/upgrading.to")
    while_obscured(each(:radar_is_widened, :unreadable("store/upgrading.from")), () => {
      for command in [
        "boot",
        "check",
        "set gains ki=7",
        "load gains saved.txt",
        "upgrade next.json",
      ] {
        expect_no_guess(command)
      }
    })

    expect run_command("store boot")
      == CommandResult { stdout: stored_values, stderr: old_is_in_force }
  })
}

test "whatever obscures a cut upgrade, a boot is right or changes nothing, and the next is right"
    with scenarios {
  set_time_limit(120s)
  with_next_schema(() => {
    _ = cut_upgrade(each(0..max_command_changes))
    is_new = is_upgraded()
    if each(false, true) { remove_file(each_file()) }
    obscurity: Obscurity = if each(false, true) {
      :radar_is_widened
    } else {
      :unreadable(each_file())
    }

    while_obscured(obscurity, () => {
      if run_command("store check").exit_code == 2 {
        expect_no_guess("boot")
      } else {
        expect_told(is_new, "boot")
      }
    })

    expect_told(is_new, "boot")
    expect is_upgraded() == is_new and do_files_suit_schema()
  })
}

// The upgrade also adds radar, which was removed by hand and still has its blocks.
fn with_radar_removed(scene: fn()) {
  with_store(() => {
    put_schema(GainsSchema { has_radar: false }.json())
    write_file("next.json", narrowed_schema.json())
    scene()
  })
}

const values_with_new_radar: Str = "gains.kp = 40\ngains.ki = -50\nradar.bias = 0  # default\n"

test "a new group gets no stale values if one of the new copies is lost" with scenarios {
  with_radar_removed(() => {
    cut_at_switch(is_after: true)
    remove_file("store/upgrading.{each("a", "b", "c")}")
    for command in ["check", "boot", "boot"] {
      result = run_command("store {command}")
      expect result.exit_code == 3 and result.stdout == values_with_new_radar
    }
  })
}

// Leaves what an earlier release did if it was cut off after the switch, having moved this many
// copies.
fn cut_earlier_upgrade(moved: Int) {
  had = store_files()
  expect run_command(upgrade_command).exit_code == 0
  write_file("store/upgrading.from", had.get("store/schema.json") else panic("it was there"))
  for id in 0..3 {
    if id < moved { continue }
    write_file("store/upgrading.{voting.letter(id)}", files()[id] else panic("it was written"))
    write_file(path_of(id), had.get(path_of(id)) else panic("it was there"))
  }
}

test "an earlier release's upgrade is finished with no stale values, whichever file is lost"
    with scenarios {
  with_radar_removed(() => {
    cut_earlier_upgrade(moved: each(0..=3))
    if each(false, true) { remove_file(each_file()) }
    main_host().edit_disk(fake => fake.failing_changes = [each(0..20)])
    for command in ["check", "boot", "boot", "boot"] {
      result = run_command("store {command}")
      expect result.exit_code == 3 and result.stdout == values_with_new_radar
      expect not result.stderr.contains("the old schema")
    }
  })
}

test "an earlier release's copy isn't taken for stale because the other two are gone"
    with scenarios {
  with_next_schema(() => {
    cut_earlier_upgrade(moved: 3)
    remove_file(path_of(0))
    write_file(path_of(1), "")
    expect_told(is_new: true, "boot")
  })
}

test "an earlier release's new values aren't put under an edit of the old schema" with scenarios {
  with_store(() => {
    write_file("next.json", narrowed_schema.json())
    cut_earlier_upgrade(moved: 0)

    // It was before the switch, and lost upgrading.to.
    put_schema(usual_schema.json())
    while_obscured(
      each(:radar_is_widened, :unreadable("store/upgrading.from")),
      () => expect_no_guess("boot"),
    )
    expect run_command("store boot")
      == CommandResult { stdout: stored_values, stderr: old_is_in_force }
  })
}

test "a group that an earlier release's upgrade left alone doesn't keep it from being finished"
    with scenarios {
  with_store(() => {
    write_file("next.json", narrowed_schema.json())
    cut_earlier_upgrade(moved: each(0..3))
    path = each_file()
    if each(false, true) { remove_file(path) } else { write_file(path, "damaged") }
    expect_told(is_new: true, "boot")
  })
}

// A model of upgrades. It starts from what's to happen to each group and parameter, and works out
// from that the two schemas, the words and all that's to be printed.
type ParameterEdit = keep | rename | remove | narrow
type GroupEdit = keep | rename | remove

data Edit {
  is_stored: Bool,
  group: GroupEdit,
  parameters: [ParameterEdit; 2],
  has_new_parameter: Bool,
  is_reversed: Bool,
}

data Model {
  old_groups: List<Text> = [],
  sets: List<Text> = [],
  new_groups: List<Text> = [],
  renames: List<Text> = [],
  needed: List<Text> = [],
  lines: List<Text> = [],
  dropped: Text = "",
  values: List<Text> = [],
}

// Group i starts in slot i, and a stored one has the values i1 and i2. A given value is always 5.
fn Model.add(edit self, i: Int, change: Edit, slot: Int) {
  old_name = "g{i}"
  name = if change.group is :rename { "h{i}" } else { old_name }
  @old_groups.push(
    group_json(old_name, i, ["p1", "p2"].map(p => parameter_json(p, "0", "0", "99")))
  )
  if change.is_stored { @sets.push("store set {old_name} p1={i}1 p2={i}2") }
  if change.group is :rename { @renames.push("{name}=@{old_name}") }
  if change.group is :remove and change.is_stored { @needed.push("{old_name}=drop") }

  var parameters = List<(Text, Text, Int?)>()  // each one's name, maximum and carried value
  for at, fate in change.parameters {
    n = at + 1
    value = 10 * i + n
    match if change.group is :remove { ParameterEdit.remove } else { fate } {
      :keep => parameters.push(("p{n}", "{value}", value))
      :rename => {
        parameters.push(("q{n}", "99", value))
        @renames.push("{name}.q{n}=@p{n}")
      }
      :narrow | :remove => {
        if fate is :narrow { parameters.push(("p{n}", "{value - 1}.999999999", none)) }
        if change.is_stored { @dropped.add("dropped {old_name}.p{n} = {value}\n") }
      }
    }
  }

  if change.group is :remove { return }
  if change.has_new_parameter or parameters.is_empty() { parameters.push(("r", "99", none)) }
  if change.is_reversed { parameters.reverse() }
  @new_groups.push(
    group_json(name, slot, parameters.map(((p, max, _)) => parameter_json(p, "0", "0", max)))
  )

  var values = ""
  for (p, _, carried) in parameters {
    if change.is_stored and carried is none { @needed.push("{name}.{p}=5") }
    values.add(
      "{name}.{p} = {if change.is_stored { "{carried else 5}" } else { "0  # default" }}\n"
    )
  }

  @values.push(values)
  is_same = change.group is :keep
    and slot == i
    and change.parameters == [:keep, :keep]
    and not change.has_new_parameter
    and not change.is_reversed
  @lines.push(
    if not change.is_stored {
      "{name}: using defaults\n"
    } else if is_same {
      "{name}: unchanged\n"
    } else {
      "{name}: stored generation 2\n"
    }
  )
}

test "any upgrade does as the model says, and names the words that it lacks" (
  edits: [Edit; 3],
  shift: u8,
  are_groups_reversed: Bool,
) with scenarios {
  set_time_limit(120s)
  var model = Model {}
  for at, change in edits { model.add(at + 1, change, (at + 1 + Int(shift)) % 4) }
  var order = List.filled_by(model.lines.size, i => i)
  if are_groups_reversed { order.reverse() }
  with_empty_store(() => {
    put_schema(schema_json(model.old_groups))
    for command in model.sets { expect run_command(command).exit_code == 0 }
    write_file("next.json", schema_json(order.map(i => model.new_groups[i])))

    start: List<Text> = ["store upgrade next.json"]
    if not model.needed.is_empty() {
      refused = run_command((start + model.renames).join(" "))
      reasons =
        refused.stderr.lines().filter_map(line => line.strip_prefix("params: not upgraded: "))
      expect refused.exit_code == 1 and refused.stdout == ""
      expect reasons.map(reason => Text(reason.cut(' ').0)).sorted()
        == model.needed.map(word => Text(word.cut('=').0)).sorted()
    }

    result = run_command((start + model.needed + model.renames.reversed()).join(" "))
    expect result.exit_code == 0
    expect result.stdout == order.map(i => model.lines[i]).join("") + model.dropped
    checked = run_command("store check")
    expect checked.stdout == order.map(i => model.values[i]).join("")
    expect checked.stderr.lines().all(line => line.ends_with("(a: blank, b: blank, c: blank)"))
  })
}

// The first two groups of example/schema.json.
fn descent_schema() -> Text {
  descent_json = group_json("descent", 0, [
    parameter_json("kp", "0.8", "0", "5"),
    parameter_json("ki", "0.05", "0", "1"),
    parameter_json("kd", "0.2", "0", "2"),
  ])
  radar_json = group_json("radar", 1, [
    parameter_json("bias_m", "0", "-10", "10"),
    parameter_json("scale", "1", "0.9", "1.1"),
  ])
  schema_json([descent_json, radar_json])
}

test "groups are loaded from saved and edited listings, and bad ones are refused" with scenarios {
  with_empty_store(() => {
    put_schema(descent_schema())
    radar_lines = "radar.bias_m = -0.000000001\nradar.scale = 1.01\n"
    write_file(
      "tuesday.txt",
      "descent.kp = 1.25\ndescent.ki = 0.04\ndescent.kd = 0.3\n{radar_lines}",
    )
    for group in ["descent", "radar"] {
      result = run_command("store load {group} tuesday.txt")
      expect result.exit_code == 0 and result.stdout == "{group}: stored generation 1\n"
    }

    edited = "# Wednesday\r\n\r\n\tdescent.kd=0.35   # was 0.3\r\ndescent2.kp = 4\r\n"
      + "radar.scale = 7\r\n  descent.kp\t= 2.5"
    write_file("edited.txt", edited)
    expect_refusal(
      "store load descent edited.txt",
      1,
      "line 6 has no line ending, so FILE may have been cut short",
    )
    expect run_command("store check") == CommandResult {
      stdout: "descent.kp = 1.25\ndescent.ki = 0.04\ndescent.kd = 0.3\n{radar_lines}",
    }

    write_file("edited.txt", "{edited}\r\n")
    expect run_command("store load descent edited.txt")
      == CommandResult { stdout: "descent: stored generation 2\n" }

    write_file("typo.txt", "descent.kp = 3\n\n# radar\nradar.scale = 1,02\ndescent.ki 0.5\n")
    write_file("range.txt", "descent.kp = 3\ndescent.ki = 1.000000001\n")
    expect_refusal(
      "store load descent typo.txt",
      1,
      "params: not updated: line 4 isn't GROUP.NAME = NUMBER, with at most 9 decimal places and under 9.2e9",
    )
    expect_refusal("store load descent range.txt", 1, "the range of ki is from 0 to 1")
    expect_refusal("store load radar range.txt", 1, "the listing has no line for radar")
    expect_refusal("store load radar missing.txt", 2, "\"missing.txt\": no such file or folder")
    expect run_command("store check") == CommandResult {
      stdout: "descent.kp = 2.5\ndescent.ki = 0.04\ndescent.kd = 0.35\n{radar_lines}",
    }
  })
}

test "a listing that can't be used is refused before anything is repaired" with scenarios {
  with_store(() => {
    apply(:rebuilt_and_survivor)
    write_file("saved.txt", "gains.kp = 60\nradar\n")
    expect_refusal("store load gains saved.txt", 1, "and under 9.2e9")
    write_file("saved.txt", "gains.kp = 1  # default\n")
    expect_refusal("store load gains saved.txt", 1, "removing the mark stores its value")
    write_file("saved.txt", "")
    expect_refusal("store load gains saved.txt", 1, "the listing has no line for gains")
    expect_refusal("store load gains store", 2, "it's a folder")
    main_host().edit_disk(fake => fake.denied = ["saved.txt"])
    expect_refusal("store load gains saved.txt", 2, "access is denied")
  })
}

// Saves a listing while descent is set and radar isn't, and then sets radar.
fn with_tuesday(scene: fn()) {
  with_empty_store(() => {
    put_schema(descent_schema())
    expect run_command("store set descent kp=1.25 ki=0.04 kd=0.3").exit_code == 0
    write_file("tuesday.txt", run_command("store boot").stdout)
    expect run_command("store set radar bias_m=0.4 scale=1.02").exit_code == 0
    scene()
  })
}

test "a load is refused if one of the group's own lines is marked as a default" with scenarios {
  with_tuesday(() => {
    reason = "is marked as a default, and removing the mark stores its value"
    expect_refusal("store load radar tuesday.txt", 1, "params: not updated: line 4 {reason}")
    expect run_command("store load descent tuesday.txt")
      == CommandResult { stdout: "descent: stored generation 2\n" }

    write_file(
      "edited.txt",
      "# default\r\nradar.bias_m = 0.5  # default was 0\r\nradar.scale=1.05\t#default \r\n",
    )
    expect_refusal("store load radar edited.txt", 1, "line 3 {reason}")

    write_file(
      "meant.txt",
      "# default\r\n\r\n\tradar.scale\t= 1   # default, on purpose\r\n"
        + "radar2.bias_m = 7  # default\r\n",
    )
    expect run_command("store load radar meant.txt")
      == CommandResult { stdout: "radar: stored generation 2\n" }
    expect run_command("store check") == CommandResult {
      stdout: "descent.kp = 1.25\ndescent.ki = 0.04\ndescent.kd = 0.3\n"
        + "radar.bias_m = 0.4\nradar.scale = 1\n",
    }
  })
}

test "a load is refused if FILE's last line has no ending" with scenarios {
  with_tuesday(() => {
    reason = "has no line ending, so FILE may have been cut short"
    write_file("cut.txt", run_command("store boot").stdout[..16])
    expect_refusal("store load descent cut.txt", 1, "params: not updated: line 1 {reason}")
    write_file("cut.txt", "descent.kp = 2.5\ndescent.ki = 0.0")
    expect_refusal("store load descent cut.txt", 1, "line 2 {reason}")
    write_file(
      "both.txt",
      "radar.bias_m = 0  # default\nradar.scale = 1.03\ndescent.kp = 1  # defa",
    )
    expect_refusal("store load radar both.txt", 1, "line 3 {reason}")
  })
}

// Returns how a command ends, and the files that it leaves, if it starts from these blocks.
fn run_from(gains_blocks: [Block; 3], command: Str) -> (CommandResult, [List<u8>?; 3]) {
  for id, block in gains_blocks { put(id, block, hit(radar(1, 0.5), id)) }
  (run_command(command), files())
}

test "a load does just what a set of its lines does" with scenarios {
  with_empty_store(() => {
    start = each(
      [gains(5, 50), gains(5, 50), gains(5, 50)],
      [gains(6, 70), gains(5, 50), hit(gains(5, 50), 0)],
      [blocks.blank(), blocks.blank(), blocks.blank()],
      [gains(u64.max_value(), 50), gains(u64.max_value(), 50), blocks.blank()],
      blocks_of(:two_newer),
    )
    group = each("gains", "thrust")
    words = each("ki=-60 kp=6e1", "ki=1e-9", "kp=1 kp=1", "kp=1 kd=1", "ki=1 kp=101")
    lines = words.words().map(word => "{group}.{word}\n").join("")
    write_file("saved.txt", "radar.bias = 2\nradar.bias = 99\n{lines}radar.gone = 1\n")
    expect run_from(start, "store load {group} saved.txt")
      == run_from(start, "store set {group} {words}")
  })
}

const load_command: Str = "store load gains saved.txt"

// The listing has new values for radar too, which a load of gains mustn't store.
fn with_listing(scene: fn()) {
  with_store(() => {
    write_file("saved.txt", "gains.kp = 60\nradar.bias = 2\ngains.ki = -60\n")
    scene()
  })
}

test "a load exits with 4 if a copy can't be read, as set does" with scenarios {
  with_listing(() => {
    main_host().edit_disk(fake => fake.denied = [path_of(2)])
    expect_refusal(load_command, 4, "a copy of the group couldn't be read or repaired")
  })
}

test "whatever fails during a load, it stores all of that group's values or none" with scenarios {
  set_time_limit(120s)
  with_listing(() => {
    if each(false, true) { apply(:rebuilt_and_survivor) }
    main_host().edit_disk(fake => fake.garbles_torn_writes = true)
    loaded = simulate(() => run_command(load_command))
    booted = run_command("store boot")
    expect booted.exit_code == 0
    expect booted.stdout == updated_values
      or (booted.stdout == stored_values and loaded.stdout == "")
  })
}

test "a load takes its turn with other commands" with scenarios {
  set_time_limit(120s)
  with_listing(() => {
    write_file("next.json", next_schema.json())
    other =
      each("store check", "store set gains ki=7", "store load radar saved.txt", upgrade_command)
    check_concurrent(load_command, other, reads: ["store check"])
  })
}

test "any values that boot printed can be loaded back, one group at a time" (
  kp: Value,
  ki: Value,
  bias: Value,
) with scenarios {
  widest = ["kp", "ki", "bias"].map(
    name => parameter_json(name, "0", "-9223372036.854775808", "9223372036.854775807")
  )
  groups = [group_json("gains", 0, widest[..2]), group_json("radar", 1, widest[2..])]
  with_store(() => {
    put_schema(schema_json(groups))
    expect run_command("store set gains kp={kp} ki={ki}").exit_code == 0
    expect run_command("store set radar bias={bias}").exit_code == 0
    saved = run_command("store boot").stdout
    write_file("saved.txt", saved)

    for id in 0..3 { put(id, gains(5, 50), radar(1, 0.5)) }
    expect run_command(load_command) == CommandResult { stdout: "gains: stored generation 6\n" }
    loaded = blocks.encode(Record { ..samples.record(6, 0), values: [kp, ki] })
    for file in files() { expect file == loaded + radar(1, 0.5) }
    expect run_command("store load radar saved.txt").exit_code == 0
    expect run_command("store boot") == CommandResult { stdout: saved }
  })
}

fn lateral_block(generation: u64, kp: Value, ki: Value) -> Block {
  blocks.encode(Record { layout: 0x1931_4557_3a61_5655, generation, values: [kp, ki] })
}

// Writes a file of the store that ends straight after lateral's values.
fn put_lateral(name: Str, block: Block) { write_file("store/{name}", block[..48]) }

fn tuned() -> Block { lateral_block(2, 4.313, 0.101) }
fn retuned() -> Block { lateral_block(3, 1.752, 0.101) }

const tuned_values: Str = "lateral.kp = 4.313\nlateral.ki = 0.101\n"
const retuned_values: Str = "lateral.kp = 1.752\nlateral.ki = 0.101\n"

// Starts with three good copies of `tuned_values`.
fn with_tuned_store(scene: fn()) {
  with_empty_store(() => {
    put_schema(LateralSchema {}.json())
    for name in ["a.params", "b.params", "c.params"] { put_lateral(name, tuned()) }
    scene()
  })
}

test "three corrupt copies are rebuilt, unless two have the same bit flipped" with scenarios {
  with_tuned_store(() => {
    put_lateral("a.params", hit(tuned(), 0))
    put_lateral("b.params", hit(tuned(), 0))
    put_lateral("c.params", hit(tuned(), 64))
    expect run_command("store boot") == CommandResult {
      exit_code: 3,
      stdout: "lateral.kp = 0.8  # default\nlateral.ki = 0.05  # default\n",
      stderr: "lateral: using defaults (a: corrupt, b: corrupt, c: corrupt)\n",
    }

    put_lateral("b.params", hit(tuned(), 8))
    expect run_command("store boot") == CommandResult {
      stdout: tuned_values,
      stderr: """
        lateral: rebuilt by bitwise vote, using generation 2 (a: corrupt, b: corrupt, c: corrupt)
        lateral: repaired a, then b, then c

        """,
    }
  })
}

test "a tie goes to the first good copy" with scenarios {
  with_tuned_store(() => {
    write_file(path_of(0), "")
    put_lateral("b.params", lateral_block(2, 0.376, 0.001))
    expect run_command("store check") == CommandResult {
      exit_code: 1,
      stdout: "lateral.kp = 0.376\nlateral.ki = 0.001\n",
      stderr: "lateral: copies disagree, using the first with generation 2 (a: blank, b: good, c: other values)\n",
    }
  })
}

test "a copy with an update's header and the old values is called torn, and is repaired"
    with scenarios {
  with_tuned_store(() => {
    put_lateral("a.params", concat([retuned()[..32], tuned()[32..]]))
    write_file("store/writing.json", `{"purpose": {"update": 3}, "id": 0, "slot": 0}`)
    expect run_command("store boot") == CommandResult {
      stdout: tuned_values,
      stderr: """
        lateral: the update to generation 3 was interrupted, and its values are dropped
        lateral: one copy outvoted, using generation 2 (a: torn by an interrupted write, b: good, c: good)
        lateral: repaired a

        """,
    }
  })
}

const new_is_in_force: Str = "params: an upgrade was interrupted, and the new schema is in force\n"

test "an edit that hides which schema is in force stops a boot until it's undone" with scenarios {
  with_tuned_store(() => {
    write_file("store/upgrading.from", LateralSchema {}.json())
    write_file("store/upgrading.new", LateralSchema { max_kp: 3 }.json())
    for name in ["upgrading.a", "upgrading.b", "upgrading.c"] { put_lateral(name, retuned()) }
    put_schema(LateralSchema { max_ki: 2 }.json())
    expect_no_guess("boot")

    put_schema(LateralSchema {}.json())
    expect run_command("store boot")
      == CommandResult { stdout: tuned_values, stderr: old_is_in_force }
  })
}

test "a new copy that's lost before it's moved is blank, though the old one is still there"
    with scenarios {
  with_tuned_store(() => {
    write_file("store/upgrading.done", LateralSchema {}.json())
    write_file("store/upgrading.new", LateralSchema { max_kp: 3 }.json())
    for name in ["upgrading.a", "upgrading.c"] { put_lateral(name, retuned()) }
    put_schema(LateralSchema { max_kp: 3 }.json())
    expect run_command("store check") == CommandResult {
      exit_code: 1,
      stdout: retuned_values,
      stderr: new_is_in_force
        + "lateral: one copy outvoted, using generation 3 (a: good, b: blank, c: good)\n",
    }
  })
}

test "an earlier release's upgrade that had moved one copy is finished" with scenarios {
  with_tuned_store(() => {
    write_file("store/upgrading.from", LateralSchema {}.json())
    for name in ["a.params", "upgrading.b", "upgrading.c"] { put_lateral(name, retuned()) }
    put_schema(LateralSchema { max_kp: 3 }.json())
    expect run_command("store boot")
      == CommandResult { stdout: retuned_values, stderr: new_is_in_force }
  })
}

test "just after the switch, a damaged upgrading.new over twice the schema's size stops a boot"
    with scenarios {
  with_next_schema(() => {
    cut_at_switch(is_after: true)
    write_file("store/upgrading.new", "x".repeat(2 * next_schema.json().size + 1))
    expect_no_guess("boot")

    if each(false, true) {
      write_file("store/upgrading.new", "x".repeat(2 * next_schema.json().size))
    } else {
      remove_file("store/upgrading.new")
    }

    expect run_command("store boot")
      == CommandResult { stdout: upgraded_values, stderr: new_is_in_force }
  })
}
