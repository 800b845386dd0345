// The command itself. Only this module reads or prints anything.
import cli
import io
import system
import ./report
import ./ship_file
import ./solver { Survey }

// Checks whether a model spaceship's thrusters can slide and spin it every way.
//
// FILE (or - for standard input) has a line for each part and each thruster:
//   part hull mass 40 at 0 0 0
//   thruster main at -5 0 0 push 9 0 0
// x is forward, y is left and z is up. The push is the force on the ship.
data Options {
  file: cli.FileOrDash,
  broken: List<Text>,  // see how the ship flies without this thruster
}

Options is cli.Cli { file as "FILE", broken as "-b --broken NAME" }

table Outcome  | exit_code: u8 {
  steers       | 0
  cannot_steer | 1
  bad_input    | 2
  lost_output  | 3
}

fn complain(outcome: Outcome, message: Str) -> u8 {
  io.report(outcome.exit_code, "steer: {system.unquoted_line(message)}")
}

fn main() -> u8 {
  options = cli.read<Options>("steer") catch e { return cli.report(e) }
  input = io.reader_or_stdin(options.file.path()).read_all() catch e {
    return complain(:bad_input, "{e}")
  }

  design = ship_file.parse(input) catch problem { return complain(:bad_input, problem.message()) }
  ship = design.without(options.broken) catch e {
    return complain(:bad_input, "--broken: there's no thruster called {e.name}")
  }

  survey = Survey.of(ship)
  io.with_stdout(print => print(report.write(survey, options.broken))) catch e {
    return complain(:lost_output, "the output is incomplete: {e.text()}")
  }

  outcome: Outcome = if survey.can_steer() { :steers } else { :cannot_steer }

  outcome.exit_code
}
