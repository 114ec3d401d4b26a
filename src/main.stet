// The command: it reads a scenario, simulates it and prints the report.
import cli
import io
import system
import ./history { History }
import ./report
import ./scenario { Scenario }
import ./tracing
import ./world { World }

// Simulates detector computers that lend each other memory, and reports where blocks waited and
// which were lost. It reads the scenario from standard input if no file is named.
data Options {
  file: cli.File?,
  seed: u64 = 1,  // chooses which messages the faults hit
  trace: Bool,    // print each step before the report
  losses: Bool,   // print just the report's lost blocks
}

Options is cli.Cli { file as "SCENARIO" }

type Failure = bad_input(Text) | write_failed(Text)

fn read_scenario(file: cli.File?) -> Scenario {
  bytes = io.reader_or_stdin(file?.path()).read_all() catch e { fail Failure.bad_input("{e}") }
  text = bytes.utf8() else fail Failure.bad_input("the scenario isn't UTF-8")
  {
    chosen = scenario.parse(text)
    chosen.check_round_trip()
    chosen
  } catch e {
    place = if e.line_number is some(number) { "line {number}: " } else { "" }
    fail Failure.bad_input("{place}{e.message}")
  }
}

fn simulate<E>(scenario: Scenario, options: Options, print: fn([u8]) fails E) {
  var world = World(scenario, options.seed), history = History(scenario.computers.size)
  while world.step() is some(happenings) {
    for happening in happenings {
      if options.trace { print(tracing.line(scenario, happening)) }
      history.add(happening)
    }
  }

  print(
    if options.losses { report.losses(world, history) } else { report.describe(world, history) }
  )
}

fn run(options: Options) {
  chosen = read_scenario(options.file)
  io.with_stdout(print => simulate(chosen, options, print)) catch e {
    fail Failure.write_failed("the output is incomplete: {e.text()}")
  }
}

fn report_error(exit_code: u8, message: Str) -> u8 {
  io.report(exit_code, "bursts: {system.unquoted_line(message)}")
}

fn main() -> u8 {
  options = cli.read<Options>("bursts") catch e { return cli.report(e) }
  run(options) catch failure {
    return match failure {
      :bad_input(message) => report_error(2, message)
      :write_failed(message) => report_error(3, message)
    }
  }

  0
}
