// Helpers for the tests of upgrades. Most of them go from `usual_schema` to `next_schema`.
import server/scenarios { CommandResult, main_host, run_command, write_file }
import ../blocks { Record }
import ../main {
  files, is_fully_repaired, put_schema, radar, run_failing, store_files, stored_values, with_store,
}
import ../sample_schemas { GainsSchema, narrowed_schema, next_schema, usual_schema }
import ../samples { kill_after }

pub const upgrade_command: Str = "store upgrade next.json gains.kp=40"

pub const upgraded_values: Str = "gains.kp = 40\ngains.ki = -50\nradar.bias = 0.5\n"

pub fn with_next_schema(scene: fn()) {
  with_store(() => {
    write_file("next.json", next_schema.json())
    scene()
  })
}

// The upgrade also adds radar, which was removed by hand and still has its blocks.
pub fn with_radar_removed(scene: fn()) {
  with_store(() => {
    put_schema(GainsSchema { has_radar: false }.json())
    write_file("next.json", narrowed_schema.json())
    scene()
  })
}

pub const values_with_new_radar: Str = "gains.kp = 40\ngains.ki = -50\nradar.bias = 0  # default\n"

// Stops an upgrade as a kill would, once it has made this many changes to the disk.
pub fn cut_upgrade(passing: Int) -> CommandResult {
  run_failing(upgrade_command, kill_after(passing))
}

pub fn is_upgraded() -> Bool {
  contents = scenarios.read_file("store/schema.json")
  expect contents == usual_schema.json() or contents == next_schema.json()
  contents == next_schema.json()
}

// Whether a.params, b.params and c.params all go with the schema that's in force.
pub fn do_files_suit_schema() -> Bool {
  if not is_upgraded() { return is_fully_repaired() }
  upgraded = Record { ..samples.record(6, 40), values: [40, -50] }
  files().all(file => file == radar(2, 0.5) + blocks.encode(upgraded))
}

pub const old_is_in_force: Str =
  "params: an upgrade was interrupted, and the old schema is in force\n"

pub const new_is_in_force: Str =
  "params: an upgrade was interrupted, and the new schema is in force\n"

const cannot_tell: Str =
  "params: an upgrade was interrupted, and the folder doesn't show which " + "schema is in force\n"

// The command gives that schema's values, and names that schema unless no trace of the upgrade is
// left.
pub fn expect_told(is_new: Bool, command: Str) {
  has_trace = store_files().any((path, _) => path.starts_with("store/upgrading."))
  result = run_command("store {command}")
  expect result.stdout == if is_new { upgraded_values } else { stored_values }
  expect result.stderr.contains("the new schema is in force") == (has_trace and is_new)
  expect result.stderr.contains("the old schema is in force") == (has_trace and not is_new)
}

// The command changes nothing, and says that it can't tell which schema is in force.
pub fn expect_no_guess(command: Str) {
  before = store_files()
  result = run_command("store {command}")
  expect result.exit_code == 2 and result.stdout == "" and store_files() == before
  expect result.stderr.contains(cannot_tell) and result.stderr.ends_with("and then boot again\n")
}

// Tries each file of the store but schema.json, whatever an upgrade has named it.
pub fn each_file() -> Text {
  each(store_files().keys().filter(path => path != "store/schema.json").sorted())
}

// What may keep a run from seeing how far an upgrade got. Each can be undone.
pub type Obscurity = radar_is_widened | unreadable(path: Text)

pub fn while_obscured(obscurity: Obscurity, scene: fn()) {
  had = if is_upgraded() { next_schema } else { usual_schema }
  match obscurity {
    :radar_is_widened => put_schema(GainsSchema { ..had, max_bias: 20 }.json())
    :unreadable(path) => main_host().edit_disk(fake => fake.denied = [path])
  }

  scene()
  put_schema(had.json())
  main_host().edit_disk(fake => fake.denied = [])
}
