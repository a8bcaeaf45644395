// Commands that run at the same time.
import tasks
import server/scenarios { check_concurrent, run_command, write_file }
import ../main { every_file_has, gains, load_command, put, radar, with_listing, with_store }
import ../sample_schemas { next_schema }
import ../samples { hit }
import ./upgrade_helpers { upgrade_command, with_next_schema }

table Concurrent | arguments: Str {
  boot           | "store boot"
  check          | "store check"
  set_kp         | "store set gains kp=60"
  set_ki         | "store set gains ki=-60"
}

test "two commands at once act as if one ran after the other" with scenarios {
  set_time_limit(120s)
  with_store(() => {
    put(0, hit(gains(5, 50), 0), radar(1, 0.5))
    check_concurrent(each(Concurrent.all).arguments, each(Concurrent.all).arguments, reads: [
      "store check",
    ])
  })
}

test "three updates at once are all kept" with scenarios {
  with_store(() => {
    commands: List<Text> = ["gains kp=60", "gains ki=-60", "radar bias=2"]
    results =
      simulate(only: [], () => tasks.map(commands, command => run_command("store set {command}")))
    expect results.all(result => result.exit_code == 0)
    expect every_file_has(gains(7, 60), radar(2, 2))
  })
}

test "a load takes its turn with other commands" with scenarios {
  set_time_limit(120s)
  with_listing(() => {
    write_file("next.json", next_schema.json())
    other =
      each("store check", "store set gains ki=7", "store load radar saved.txt", upgrade_command)
    check_concurrent(load_command, other, reads: ["store check"])
  })
}

test "a run that waits behind an upgrade uses the schema that it left" with scenarios {
  set_time_limit(120s)
  with_next_schema(() => {
    other = each("store boot", "store check", "store set gains kp=60", upgrade_command)
    check_concurrent(upgrade_command, other, reads: ["store check"])
  })
}
