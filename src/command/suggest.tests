// The plans that --suggest prints for particular ships.
import server/scenarios { CommandResult, run_command }
import /src/fleet { hull, scout, tug, tug_with_brake, tug_with_spots }
import /src/printout { caveat }
import ./tool { with_tool }

// Expects the report and the exit code that she'd get without --suggest, and then these sections.
fn expect_suggestion(input: [u8], push: Str, sections: Str, options: Str = "") {
  with_tool(() => {
    plain = run_command("- {options}", input: input)
    expect plain.stdout.starts_with("Can it steer? ")
    expect run_command("- {options} --suggest {push}", input: input)
      == CommandResult { exit_code: plain.exit_code, stdout: "{plain.stdout}\n{sections}" }
  })
}

test "suggests a stand-in for a broken thruster, at the best of her own places" with scenarios {
  sections = """
    Thrusters to add
      thruster new-1 at 5 1 0 push 0 0 -4

    With them added
      slide forward  force 40
      slide down     force ~11.4
      pitch down     torque 32

    """
  expect_suggestion(scout, "4", sections, "--broken nose-top")
}

test "suggests the broken brake's place, and not a working thruster's that's as good"
    with scenarios {
  sections = """
    Thrusters to add
      thruster new-1 at 6 0 0 push -10 0 0

    With them added
      slide back  force 10

    """
  expect_suggestion(scout, "10", sections, "--broken brake")
}

test "suggests a broken jet's own place, where it wins back five maneuvers" with scenarios {
  sections = """
    Thrusters to add
      thruster new-1 at -3 5 -1 push 0 0 4

    With them added
      slide forward  force 40
      slide right    force 8
      slide up       force ~10.8
      roll right     torque 40
      pitch down     torque 32

    """
  expect_suggestion(scout, "4", sections, "--broken left-bottom")
}

test "suggests one thruster where one will do" with scenarios {
  sections = """
    Thrusters to add
      thruster new-1 at 3 0 0 push -5 0 0

    With them added
      slide back   force 4
      slide left   still missing
      slide right  still missing
      slide up     still missing
      slide down   still missing
      roll right   still missing
      roll left    still missing
      pitch down   still missing
      pitch up     still missing
      yaw left     torque 5
      yaw right    torque 5

    """
  expect_suggestion(tug_with_spots, "5", sections)
}

test "suggests three thrusters in the order of her spots" with scenarios {
  input = """
    {tug}
    spot at 2 -1 0 push back
    spot at 0 2 0 push right left
    spot at 2 -2 0 push back
    spot at -3 2 0 push right back
    spot at -3 2 0 push right
    """
  sections = """
    Thrusters to add
      thruster new-1 at 0 2 0 push 0 3 0
      thruster new-2 at 2 -2 0 push -3 0 0
      thruster new-3 at -3 2 0 push 0 -3 0
      # A better plan may exist. Try other spot lines, or another order.

    With them added
      slide back   force 3
      slide left   force 3
      slide right  force 3
      slide up     still missing
      slide down   still missing
      roll right   still missing
      roll left    still missing
      pitch down   still missing
      pitch up     still missing
      yaw left     torque 9
      yaw right    torque 9

    """
  expect_suggestion(input, "3", sections)
}

test "suggests several thrusters at one place, with names that are free" with scenarios {
  input = """
    part hull mass 2 at 1 1 1
    thruster NEW-1 at 1 1 1 push 7 0 0
    thruster new-3 at 1 1 1 push 0 0 2
    """
  sections = """
    Thrusters to add
      thruster new-2 at 1 1 1 push 9 0 0
      thruster new-4 at 1 1 1 push -9 0 0
      thruster new-5 at 1 1 1 push 0 9 0
      thruster new-6 at 1 1 1 push 0 -9 0
      thruster new-7 at 1 1 1 push 0 0 -9
      # A better plan may exist. Try other spot lines, or another order.

    With them added
      slide forward  force 9
      slide back     force 9
      slide left     force 9
      slide right    force 9
      slide down     force 9
      roll right     still missing
      roll left      still missing
      pitch down     still missing
      pitch up       still missing
      yaw left       still missing
      yaw right      still missing

    """
  expect_suggestion(input, "9", sections, "--broken new-1")
}

test "a plan that another order of her spots would beat says so" with scenarios {
  input = "{hull}spot at 5 4 -5\nspot at -5 5 -5\nspot at 4 -4 4"
  with_tool(() => {
    expect run_command("- --suggest 5", input: input).stdout
      .contains("\n{caveat}\n\nWith them added\n")
  })
}

test "a plan of two thrusters says that a better one may exist" with scenarios {
  input = """
    {tug_with_brake}
    thruster spare at -3 0 0 push 1 0 0
    spot at 0 2 0 push right
    spot at 0 -2 0 push left
    """
  sections = """
    Thrusters to add
      thruster new-1 at 0 2 0 push 0 -3 0
      thruster new-2 at 0 -2 0 push 0 3 0
      # A better plan may exist. Try other spot lines, or another order.

    With them added
      slide back   still missing
      slide left   force 3
      slide right  force 3
      slide up     still missing
      slide down   still missing
      roll right   still missing
      roll left    still missing
      pitch down   still missing
      pitch up     still missing
      yaw left     still missing
      yaw right    still missing

    """
  expect_suggestion(input, "3", sections, "--broken brake --broken spare")
}

test "suggests nothing for a ship that can do everything" with scenarios {
  sections = """
    Thrusters to add
      none

    With them added
      none

    """
  expect_suggestion(scout, "4", sections)
}

test "a push can be as long as she likes" with scenarios {
  push = "9".repeat(6000)
  with_tool(() => {
    ran = run_command("- --suggest +0{push}", input: "{tug}\nspot at 3 0 0 push back")
    expect ran.stdout.contains("\n  thruster new-1 at 3 0 0 push -{push} 0 0\n")
  })
}
