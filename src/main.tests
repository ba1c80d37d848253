// These tests run the real main on a simulated machine.
import server/scenarios { CommandResult, run_command, start_command }

const lane: Str = embed "../examples/one-lane.json"

fn with_tool(scene: fn()) {
  scenarios.run(main, autostart: false, files: [("lane.json", lane)], scene)
}

test "a scenario comes from a file or from standard input" with scenarios {
  with_tool(() => {
    expect run_command("lane.json").stdout
      .contains("50 of 250  Char        not through Lane by hour 2")
    expect run_command("", input: lane) == run_command("lane.json")
  })
}

test "a mistake in the scenario exits with 1" with scenarios {
  with_tool(() => {
    expect run_command("", input: lane.replace(`"name": "School"`, `"name": "Char"`))
      == CommandResult { exit_code: 1, stderr: "shelters: two places are named \"Char\"\n" }
    expect run_command("", input: lane.replace("250", "-1")) == CommandResult {
      exit_code: 1,
      stderr: "shelters: \"villages[0].people\": must be 0 to 4294967295\n",
    }
  })
}

test "a missing file exits with 2" with scenarios {
  with_tool(() => {
    expect run_command("x")
      == CommandResult { exit_code: 2, stderr: "shelters: \"x\": no such file or folder\n" }
  })
}

test "lost output exits with 3" with scenarios {
  with_tool(() => {
    process = start_command("lane.json")
    process.close_output()
    expect process.wait_for_exit(1m) == 3
  })
}
