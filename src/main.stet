// The command itself. Only this module reads or prints anything.
import cli
import io
import system
import ./amounts { Amount }
import ./breakdowns { broken_thrusters, working_ship, works }
import ./choices { has_too_many_places }
import ./file_format { parts_in, spots_in, thrusters_in }
import ./names { has_name }
import ./plans { Plan }
import ./report
import ./ship_file
import ./ships { Ship, Thruster }
import ./solver { Survey, can_do_all }
import ./targets { Targets }

// Checks whether a model spaceship's thrusters can slide and spin it every way.
//
// FILE (or - for standard input) has a line for each part and each thruster:
//   part hull mass 40 at 0 0 0
//   thruster main at -5 0 0 push 9 0 0
// x is forward, y is left and z is up. The push is the force on the ship.
//
// --suggest puts new thrusters where yours are, unless FILE has lines that say where there's room:
//   spot at 2 1 0
//   spot at -3 5 0 push up down
// The directions are forward, back, left, right, up and down. The first line allows all six.
//
// --force and --torque only turn the throttles down. A maneuver that can't reach N stays at its
// strongest, and the table shows what it really gives.
data Options {
  file: cli.FileOrDash,
  broken: List<Text>,  // see how the ship flies without this thruster
  suggest: Amount?,    // work out where to add thrusters that each push this hard
  force: Amount?,      // set the Strength of the slides
  torque: Amount?,     // set the Strength of the spins
}

Options is cli.Cli {
  file as "FILE",
  broken as "-b --broken NAME",
  suggest as "--suggest PUSH",
  force as "--force N",
  torque as "--torque N"
}

table Outcome  | exit_code: u8 {
  steers       | 0
  cannot_steer | 1
  bad_input    | 2
  lost_output  | 3
}

fn complain(outcome: Outcome, message: Str) -> u8 {
  io.report(outcome.exit_code, "steer: {system.unquoted_line(message)}")
}

// True if this is the ship that was read, with the thrusters that the command line calls broken
// taken off it and put in `broken`.
spec fn is_her_ship(ship: Ship, broken: [Thruster]) -> Bool {
  any cli.read<Options>(_, _, _, _, _) returned options {
    any io.Reader.read_all(_, _) returned input {
      listed = thrusters_in(ship_file.lines_in(input))
      ship.parts == parts_in(ship_file.lines_in(input))
        and ship.thrusters == listed.filter(thruster => works(thruster, options.broken))
        and broken == listed.filter(thruster => not works(thruster, options.broken))
    }
  }
}

// True if there's a plan just when she asked for one, and it's right for her file and this ship.
spec fn is_her_plan(plan: Plan?, ship: Ship) -> Bool {
  any cli.read<Options>(_, _, _, _, _) returned options {
    any io.Reader.read_all(_, _) returned input {
      any ship_file.parse(_) returned blueprint {
        lines = ship_file.lines_in(input)
        blueprint.thrusters == thrusters_in(lines)
          and blueprint.spots == spots_in(lines)
          and if options.suggest is some(push) {
            plan is some(given) and given.is_right(blueprint, ship, push.number.value())
          } else {
            plan is none
          }
      }
    }
  }
}

spec fn are_her_targets(targets: Targets) -> Bool {
  any cli.read<Options>(_, _, _, _, _) returned options {
    targets.force == options.force and targets.torque == options.torque
  }
}

fn main() -> u8 {
  // The report is about her ship. It's all that is printed, and the exit code agrees with it.
  claim before report.write(survey, broken, _, _) { is_her_ship(survey.ship, broken) }
  claim before report.write(survey, _, plan, _) { is_her_plan(plan, survey.ship) }
  claim before report.write(_, _, _, targets) { are_her_targets(targets) }
  claim every report.write(survey, _, _, _) returned text {
    if io.with_stdout never failed {
      io.printed() == text.bytes and result == if can_do_all(survey.ship) { 0 } else { 1 }
    } else {
      result == 3
    }
  }

  // It never gives up before it has tried to read her file.
  claim cli.read<Options> failed _ or io.reader_or_stdin failed _ or io.Reader.read_all called

  // A good file and good names always get a report, unless she asks for a plan with too many
  // places. Whatever gets none exits with 2.
  claim every cli.read<Options>(_, _, _, _, _) returned options {
    every io.Reader.read_all(_, _) returned input {
      if ship_file.parse(input) returns blueprint {
        (report.write called)
          == ((options.suggest is none or not has_too_many_places(blueprint))
            and every name in options.broken { has_name(blueprint.thrusters, name) })
      } else {
        report.write never called
      }
    }
  }

  claim if cli.read<Options> returned _ and report.write never called {
    result == 2 and io.printed() == []
  }

  options = cli.read<Options>("steer", reject_repeats: true) catch e { return cli.report(e) }
  input = io.reader_or_stdin(options.file.path()).read_all() catch e {
    return complain(:bad_input, "{e}")
  }

  blueprint = ship_file.parse(input) catch problem {
    return complain(:bad_input, problem.message(input))
  }

  ship = working_ship(blueprint, options.broken) catch e {
    return complain(:bad_input, "--broken: {e.message()}")
  }

  broken = broken_thrusters(blueprint, options.broken)
  survey = Survey.of(ship)
  var plan: Plan? = none
  if options.suggest is some(push) {
    plan = Plan.of(blueprint, survey, push.number) catch e {
      return complain(:bad_input, "--suggest: {e.message()}")
    }
  }

  targets = Targets { force: options.force, torque: options.torque }
  io.with_stdout(print => print(report.write(survey, broken, plan, targets))) catch e {
    return complain(:lost_output, "the output is incomplete: {e.text()}")
  }

  outcome: Outcome = if survey.can_steer() { :steers } else { :cannot_steer }

  outcome.exit_code
}
