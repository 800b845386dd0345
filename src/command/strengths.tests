// What --force and --torque do to the report.
import server/scenarios { CommandResult, run_command }
import /src/fleet { scout, tug, tug_with_brake, tug_with_spots }
import /src/printout { Printout }
import ./tool { with_tool }

// Expects the report and the exit code that she'd get without `targets`, but for these rows of the
// firing table and of "With them added".
fn expect_rows(input: [u8], targets: Str, firing: Str, promised: Str? = none, options: Str = "") {
  with_tool(() => {
    plain = run_command("- {options}", input: input)
    var expected = Printout(plain.stdout)
    heading = expected.section(:firing).lines()[..2].join("\n")
    expected.replace(:firing, "{heading}\n{firing}")
    if promised is some(rows) { expected.replace(:promises, "With them added\n{rows}\n") }
    expect run_command("- {options} {targets}", input: input)
      == CommandResult { exit_code: plain.exit_code, stdout: expected.text() }
  })
}

test "--force sets the Strength of a slide" with scenarios {
  firing = """
      Maneuver       Strength  Thruster   Power  Exact throttle
      slide forward  force 8   left      ~83.3%  5/6
                               right        50%  1/2
    """
  expect_rows(tug, "--force 8", firing)
  expect_rows(tug, "--force=+08", firing)
}

test "--torque sets the spins, and leaves the slides alone" with scenarios {
  firing = """
      Maneuver       Strength   Thruster   Power  Exact throttle
      slide forward  force 9.6  left        100%  1
                                right        60%  3/5
      slide back     force 4    right     ~16.7%  1/6
                                brake       100%  1
      yaw left       torque 2   right     ~33.3%  1/3
                                brake        40%  2/5
      yaw right      torque 2   left      ~33.3%  1/3
                                brake        40%  2/5
    """
  expect_rows(tug_with_brake, "--torque 2", firing)
}

test "--force and --torque even out all twelve maneuvers" with scenarios {
  input = """
    part hull mass 5 at 0 0 0
    thruster a at 0 2 0 push 9 0 0
    thruster b at 0 -2 0 push 9 0 0
    thruster c at 0 2 0 push -3 0 0
    thruster d at 0 -2 0 push -3 0 0
    thruster e at 0 0 1 push 0 4 0
    thruster f at 0 0 -1 push 0 4 0
    thruster g at 0 0 1 push 0 -4 0
    thruster h at 0 0 -1 push 0 -4 0
    thruster i at 3 0 0 push 0 0 5
    thruster j at -1 0 0 push 0 0 5
    thruster k at 3 0 0 push 0 0 -5
    thruster l at -1 0 0 push 0 0 -5
    """
  firing = """
      Maneuver       Strength  Thruster   Power  Exact throttle
      slide forward  force 6   a         ~33.3%  1/3
                               b         ~33.3%  1/3
      slide back     force 6   c           100%  1
                               d           100%  1
      slide left     force 6   e            75%  3/4
                               f            75%  3/4
      slide right    force 6   g            75%  3/4
                               h            75%  3/4
      slide up       force 6   i            30%  3/10
                               j            90%  9/10
      slide down     force 6   k            30%  3/10
                               l            90%  9/10
      roll right     torque 4  f            50%  1/2
                               g            50%  1/2
      roll left      torque 4  e            50%  1/2
                               h            50%  1/2
      pitch down     torque 4  j            20%  1/5
                               k            20%  1/5
      pitch up       torque 4  i            20%  1/5
                               l            20%  1/5
      yaw left       torque 4  b         ~11.1%  1/9
                               c         ~33.3%  1/3
      yaw right      torque 4  a         ~11.1%  1/9
                               d         ~33.3%  1/3
    """
  expect_rows(input, "--force 6 --torque 4", firing)
}

test "a tiny throttle still fires, and a broken thruster doesn't" with scenarios {
  input = """
    part hull mass 2 at 0 0 0
    part pod mass 1 at 0 1 0
    thruster main at -4 0 0 push 900 0 0
    thruster trim at -1 40 0 push 20 0 0
    thruster spare at -4 -1 0 push 50 0 0
    """
  firing = """
      Maneuver       Strength  Thruster  Power  Exact throttle
      slide forward  force 1   main      ~0.1%  119/108000
                               trim      <0.1%  1/2400
    """
  expect_rows(input, "--force 1 --torque 7", firing, options: "--broken spare")
}

test "the promised Strengths follow --force and --torque" with scenarios {
  firing = """
      Maneuver       Strength  Thruster   Power  Exact throttle
      slide forward  force 3   left      ~31.3%  5/16
                               right     ~18.8%  3/16
    """
  promised = """
      slide back   force 3
      slide left   still missing
      slide right  still missing
      slide up     still missing
      slide down   still missing
      roll right   still missing
      roll left    still missing
      pitch down   still missing
      pitch up     still missing
      yaw left     torque 4
      yaw right    torque 4
    """
  expect_rows(tug_with_spots, "--force 3 --torque 4", firing, promised, "--suggest 5")
}

test "without --torque, the promised spins are at their strongest" with scenarios {
  firing = """
      Maneuver       Strength  Thruster   Power  Exact throttle
      slide forward  force 2   left      ~20.8%  5/24
                               right      12.5%  1/8
    """
  promised = """
      slide back   force 2
      slide left   still missing
      slide right  still missing
      slide up     still missing
      slide down   still missing
      roll right   still missing
      roll left    still missing
      pitch down   still missing
      pitch up     still missing
      yaw left     torque 5
      yaw right    torque 5
    """
  expect_rows(tug_with_spots, "--force 2", firing, promised, "--suggest 5")
}

test "a maneuver that can't reach N stays at its strongest, while the rest go to N" with scenarios {
  firing = """
      Maneuver       Strength  Thruster   Power  Exact throttle
      slide forward  force 8   left      ~83.3%  5/6
                               right        50%  1/2
      slide back     force 4   right     ~16.7%  1/6
                               brake       100%  1
      yaw left       torque 5  right     ~83.3%  5/6
                               brake       100%  1
      yaw right      torque 5  left      ~83.3%  5/6
                               brake       100%  1
    """
  expect_rows(tug_with_brake, "--force 8 --torque 6", firing)
}

test "a huge N changes nothing, and promises no more than the ship can give" with scenarios {
  huge = "9".repeat(6000)
  with_tool(() => {
    expect run_command("- -b nose-top --suggest 4 --force {huge} --torque {huge}", input: scout)
      == run_command("- -b nose-top --suggest 4", input: scout)
  })
}
