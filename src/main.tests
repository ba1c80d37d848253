// These tests run the real main on a simulated machine.
import sim
import server/scenarios { CommandResult, run_command, start_command }

const lane: Str = embed "../examples/one-lane.json"
const jamuna: Str = embed "../examples/jamuna.json"
const jamuna_report: Str = embed "../examples/jamuna.txt"
const cases = embed "../test/cases/"

fn with_tool(scene: fn()) {
  scenarios.run(
    main,
    autostart: false,
    files: [("lane.json", lane), ("jamuna.json", jamuna)],
    scene,
  )
}

test "a scenario comes from a file or from standard input" with scenarios {
  with_tool(() => {
    expect run_command("jamuna.json") == CommandResult { stdout: jamuna_report }
    expect run_command("", input: jamuna) == CommandResult { stdout: jamuna_report }
  })
}

test "the report says whether the old plan is valid" with scenarios {
  with_tool(() => {
    crowded = run_command("lane.json").stdout
    expect crowded.contains(
      "It isn't valid as written: Lane is given 250 at hour 0 but carries 100."
    )
    expect crowded.contains("50 of 250  Char        not through Lane by hour 2")

    roomy = run_command("", input: lane.replace("250", "100")).stdout
    expect roomy.contains("It is valid as written.")
    expect roomy.count("Villages that need boats: none") == 2
  })
}

test "a village that's cut off from the start needs boats in both plans" with scenarios {
  with_tool(() => {
    flooded = run_command("", input: lane.replace("19.50", "18.00").replace("Char", "চর"))
    expect flooded.exit_code == 0
    expect flooded.stdout.count("Departures: none") == 2
    expect flooded.stdout.count("250 of 250  চর") == 1
    expect flooded.stdout.ends_with("চর       250 of 250           0  hour 0   no route in time\n")
  })
}

fn case_file(name: Str) -> Text {
  (_, contents) = cases.first_where(file => file.0 == name) else panic("a case's file is missing")
  contents.utf8_lossy()
}

// A case is NAME.json, with its report in NAME.txt, or the message that refuses it in NAME.error.
test "each case in test/cases/ gets its report, or is refused with its message" with scenarios {
  name = each(Set.of(cases.map(file => "{file.0.cut('.').0}")).keys())
  expected = if cases.any(file => file.0 == "{name}.error") {
    CommandResult { exit_code: 1, stderr: case_file("{name}.error") }
  } else {
    CommandResult { stdout: case_file("{name}.txt") }
  }

  with_tool(() => {
    expect run_command("", input: case_file("{name}.json")) == expected
  })
}

test "a margin of 0 changes nothing in the report" with scenarios {
  given = jamuna.replace(`"forecast"`, `"margin_hours": 0, "forecast"`)
  with_tool(() => {
    expect run_command("", input: given) == CommandResult { stdout: jamuna_report }
  })
}

test "a margin that's negative or not whole exits with 1, and is named" with scenarios {
  given = case_file("margin-of-one.json")
    .replace(`"margin_hours": 1`, `"margin_hours": ` + each("-1", "0.5"))
  with_tool(() => {
    refused = run_command("", input: given)
    expect refused.exit_code == 1 and refused.stdout == ""
    expect refused.stderr.contains("margin_hours")
  })
}

test "a mistake in the scenario exits with 1" with scenarios {
  with_tool(() => {
    expect run_command("", input: lane.replace(`"name": "School"`, `"name": "Char"`))
      == CommandResult { exit_code: 1, stderr: "shelters: two places are named \"Char\"\n" }
    expect run_command("", input: lane.replace("250", "-1")) == CommandResult {
      exit_code: 1,
      stderr: "shelters: \"villages[0].people\": must be 0 to 4294967295\n",
    }
  })
}

test "a scenario just beyond the solver's limit exits with 1" with scenarios {
  // 8,191 places and a road, times 65,537, is 8,192 more than 2^29.
  var given = scenario.parse(lane.replace(`"hour": 6`, `"hour": 65535`))
  for number in 0..8_189 { given.junctions.push("Bazar {number}") }
  with_tool(() => {
    expect run_command("", input: json.encode(given)) == CommandResult {
      exit_code: 1,
      stderr: "shelters: there are too many places, roads and hours to plan\n",
    }
  })
}

test "a missing file exits with 2" with scenarios {
  with_tool(() => {
    expect run_command("x")
      == CommandResult { exit_code: 2, stderr: "shelters: \"x\": no such file or folder\n" }
  })
}

test "lost output exits with 3" with scenarios {
  with_tool(() => {
    process = start_command("lane.json")
    process.close_output()
    expect process.wait_for_exit(1m) == 3
  })
}

test "a route from Python that goes nowhere is blamed on the module" {
  var routes = Map<Text, List<Text>>()
  routes["Char"] = ["Ferry"]
  old_module.OldModule.nearest_shelter_plan.answer_next(routes)
  expect ask_old_module(scenario.parse(lane)) fails Failure {
    cause: :old_module_failed,
    message: "the Python module's route from Char doesn't lead to a shelter",
  }
}

test "a route from Python for a village that it wasn't asked about is blamed on the module" {
  var routes = Map<Text, List<Text>>()
  routes["CHAR"] = ["Lane"]
  old_module.OldModule.nearest_shelter_plan.answer_next(routes)
  expect ask_old_module(scenario.parse(lane)) fails Failure {
    cause: :old_module_failed,
    message: "the Python module gave a route from \"CHAR\", which isn't a listed village",
  }
}

test "a road that Python leaves open under water is blamed on the module" {
  closings: List<scenario.Hour?> = [3, 65_535, none]
  old_module.OldModule.closing_hour.answer_next(each(closings))
  expect ask_old_module(scenario.parse(lane)) fails Failure {
    cause: :old_module_failed,
    message: "the Python module leaves Lane open after the river reaches it",
  }
}

test "a road that Python closes early is closed early" {
  old_module.OldModule.closing_hour.answer_next(1)
  (district, _) = ask_old_module(scenario.parse(lane))
  expect district.roads[0].closes_at == 1
}

// A call panics if Python exits or crashes, or if its answer has the wrong type, as 2.5 hours does.
type Fault = exception | crash

// Goes wrong in one of its operations, and otherwise closes every road at once.
type BrokenModule { fault: Fault, is_in_routes: Bool = false }

fn BrokenModule.go_wrong(self) {
  match @fault {
    :exception => fail glue.LibraryError { message: "ZeroDivisionError" }
    :crash => panic("the library's process ended")
  }
}

BrokenModule is OldModule {
  fn closing_hour(self, _forecast: [scenario.Reading], _level: scenario.Metres) -> scenario.Hour?
      fails glue.LibraryError {
    if not @is_in_routes { @go_wrong() }
    0
  }

  fn nearest_shelter_plan(
    self,
    _villages: [Text],
    _shelters: [Text],
    _roads: [old_module.NamedRoad],
  ) -> plans.Routes fails glue.LibraryError {
    if @is_in_routes { @go_wrong() }
    Map()
  }
}

test "however and wherever Python goes wrong, it's blamed on the module" {
  sim.allow_panics(1)
  with OldModule = BrokenModule { fault: each(Fault.all), is_in_routes: each(false, true) } {
    expect ask_old_module(scenario.parse(lane)) fails Failure { cause: :old_module_failed, .. }
  }
}

test "an exception or a crash in Python exits with 4, and prints no report" with scenarios {
  fault = each(Fault.all)
  if fault is :crash { sim.allow_panics(1) }
  stderr = match fault {
    :exception => "shelters: the Python module failed: ZeroDivisionError\n"
    :crash => "shelters: the Python module stopped, or gave an answer of the wrong type\n"
  }

  scenarios.run(() => with OldModule = BrokenModule { fault } { main() }, autostart: false, () => {
    expect run_command("", input: lane) == CommandResult { exit_code: 4, stderr }
  })
}
