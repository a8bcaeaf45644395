// These tests run the real main on a simulated machine.
import server/scenarios { CommandResult, run_command, write_file }

const example_schema: [u8] = embed "../example/schema.json"

fn with_empty_store(scene: fn()) {
  scenarios.run(main, autostart: false, files: [("store/schema.json", example_schema)], scene)
}

test "check prints the defaults" with scenarios {
  with_empty_store(() => {
    expect run_command("store check").stdout.starts_with("descent.kp = 0.8\n")
  })
}

test "a missing folder or a bad schema stops the program" with scenarios {
  with_empty_store(() => {
    expect run_command("elsewhere check")
      == CommandResult { exit_code: 2, stderr: "params: \"elsewhere\": no such file or folder\n" }
    write_file("store/schema.json", example_schema.replace("0.8", "8"))
    expect run_command("store check") == CommandResult {
      exit_code: 2,
      stderr: "params: schema.json: \"groups[0].parameters[0]\": the default must be from min to max\n",
    }

    write_file("store/schema.json", example_schema.replace("radar", "descent"))
    expect run_command("store check") == CommandResult {
      exit_code: 2,
      stderr: "params: schema.json: two groups are named descent\n",
    }
  })
}
