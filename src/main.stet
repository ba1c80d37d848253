// shelters [SCENARIO]
//
// Reads a scenario from the named file, or from standard input, and prints a report on it.
import cli
import io
import json
import system
import ./districts { District }
import ./old_module
import ./report
import ./scenario { Scenario }

// Plans village departures over roads that flood at different hours.
data Options {
  file: cli.File?,  // the forecast, villages, shelters and roads, as JSON
}

Options is cli.Cli { file as "SCENARIO" }

table Cause         | exit_code: u8 {
  bad_scenario      | 1
  read_failed       | 2
  write_failed      | 3
  old_module_failed | 4
}

type Failure { cause: Cause, message: Text }

fn read_scenario(file: cli.File?) -> Scenario {
  source = io.reader_or_stdin(file?.path()).read_all() catch e {
    fail Failure { cause: :read_failed, message: "{e}" }
  }

  scenario.parse(source) catch e {
    message = match e {
      json.Error(malformed) => "{malformed}"
      scenario.Mistake(mistake) => mistake.message()
    }

    fail Failure { cause: :bad_scenario, message }
  }
}

fn run(options: Options) {
  given = read_scenario(options.file)
  district = District(given, old_module.closing_hours(given)) catch e {
    fail Failure { cause: :old_module_failed, message: "the Python module failed: {e}" }
  }

  io.write_stdout(report.closings(district)) catch e {
    fail Failure { cause: :write_failed, message: "the output is incomplete: {e}" }
  }
}

fn main() -> u8 {
  options = cli.read<Options>("shelters") catch e { return cli.report(e) }
  run(options) catch failure {
    return io.report(failure.cause.exit_code, "shelters: {system.unquoted_line(failure.message)}")
  }

  0
}
