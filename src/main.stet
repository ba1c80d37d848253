// shelters [SCENARIO]
//
// Reads a scenario from the named file, or from standard input, and prints the replays of the
// old plan and the new one.
import cli
import glue
import io
import json
import system
import tasks
import ./danger_rules
import ./districts { District }
import ./flows
import ./old_module { OldModule }
import ./planner
import ./plans { Group }
import ./replay
import ./report
import ./rules
import ./scenario { Scenario }
import ./scenario_rules
import ./validation

// Plans village departures over roads that flood at different hours.
data Options {
  file: cli.File?,  // the forecast, villages, shelters and roads, as JSON
}

Options is cli.Cli { file as "SCENARIO" }

table Cause         | exit_code: u8 {
  bad_scenario      | 1
  read_failed       | 2
  write_failed      | 3
  old_module_failed | 4
}

type Failure { cause: Cause, message: Text }

fn read_scenario(file: cli.File?) -> Scenario {
  source = io.reader_or_stdin(file?.path()).read_all() catch e {
    fail Failure { cause: :read_failed, message: "{e}" }
  }

  scenario.parse(source) catch e {
    message = match e {
      json.Error(malformed) => "{malformed}"
      scenario.Mistake(mistake) => mistake.message()
    }

    fail Failure { cause: :bad_scenario, message }
  }
}

// Returns the district with its closing hours, and the old plan for it.
fn ask_old_module(given: Scenario) -> (District, List<Group>) {
  {
    district = District(given, old_module.closing_hours(given))
    (district, old_module.plan(given, district))
  } catch e {
    message = match e {
      glue.LibraryError(raised) => "the Python module failed: {raised}"
      tasks.StopReport(_) => "the Python module stopped, or gave an answer of the wrong type"
      old_module.LateClosing(late) =>
        "the Python module leaves {late.road} open after the river reaches it"
      old_module.UnknownVillage(village) =>
        "the Python module gave a route from \"{village.name}\", which isn't a listed village"
      old_module.BadRoute(route) =>
        "the Python module's route from {route.village} doesn't lead to a shelter"
    }

    fail Failure { cause: :old_module_failed, message }
  }
}

fn run(options: Options) {
  // The report is about the scenario that was read, with Python's closing hours for it.
  claim before report.comparison(reported, _, _, _) {
    last scenario.parse returned given
      and scenario_rules.is_district_of(reported, given)
      and any old_module.closing_hours(asked) returned closings {
        asked == given
          and scenario_rules.has_closing_hours(reported, closings)
          and scenario_rules.closes_in_time(given, closings)
      }
  }

  // What it says of the old plan is about Python's routes, and its new plan is the best one.
  claim OldModule.nearest_shelter_plan.calls.size <= 1
  claim before report.comparison(reported, verdict, old_replay, new_replay) {
    last old_module.plan returned plan
      and any OldModule.nearest_shelter_plan returned routes {
        rules.sends_all_at_once(reported, routes, plan)
      }
      and rules.gets_as_far_as_it_can(reported, plan, old_replay)
      and (verdict is none) == rules.is_valid(reported, plan)
      and (verdict is not none or rules.happens_as_written(plan, old_replay))
      and rules.no_plan_shelters_more(reported, rules.headcount(new_replay.sheltered))
      and danger_rules.puts_danger_first(reported, new_replay.sheltered)
      and every group in new_replay.sheltered { rules.never_comes_back(group) }
  }

  // A run only succeeds if it has printed the whole report.
  claim if succeeds {
    last report.comparison returned text and io.printed() == text.bytes
  }

  (district, old_plan) = ask_old_module(read_scenario(options.file))
  new_outcome = planner.best_outcome(district) catch flows.TooLarge(_) {
    fail Failure {
      cause: :bad_scenario,
      message: "there are too many places, roads and hours to plan",
    }
  }

  violation = validation.first_violation(district, old_plan)
  old_outcome = replay.run(district, old_plan)
  io.write_stdout(report.comparison(district, violation, old_outcome, new_outcome)) catch e {
    fail Failure { cause: :write_failed, message: "the output is incomplete: {e}" }
  }
}

fn main() -> u8 {
  options = cli.read<Options>("shelters") catch e { return cli.report(e) }
  run(options) catch failure {
    return io.report(failure.cause.exit_code, "shelters: {system.unquoted_line(failure.message)}")
  }

  0
}
