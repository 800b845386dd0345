// Runs the real main on a simulated machine, whose disk has the tug in a file called tug.
import server/scenarios { CommandResult, run_command }
import /src/fleet { tug }
import /src/main
import /src/printout { Printout }

pub fn with_tool(scene: fn()) {
  scenarios.run(main.main, autostart: false, files: [("tug", tug)], scene)
}

pub fn report_from(arguments: Str, file: Str) -> Printout {
  Printout(run_command(arguments, input: file).stdout)
}

pub fn refusal(message: Str) -> CommandResult {
  CommandResult { exit_code: 2, stderr: "steer: {message}\n" }
}
