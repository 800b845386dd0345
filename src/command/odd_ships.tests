// The whole report, for ships and command lines that are out of the ordinary.
import server/scenarios { CommandResult, run_command }
import ./tool { with_tool }

fn expect_report(arguments: Str, input: Str, report: Str) {
  with_tool(() => {
    expect run_command(arguments, input: input) == CommandResult { exit_code: 1, stdout: report }
  })
}

test "a file with a byte order mark and CR LF line endings is read like any other" with scenarios {
  input = """
    part hull mass 4 at 0 0 0
    part cab mass 1 at 2 0 0
    thruster nose at 3 0 0 push 0 2 0
    thruster tail at -3 0 0 push 0 -3 0
    thruster side at -3 0 0 push 0 5 0
    """
  report = """
    Can it steer? Not every way. It can do 2 of the 12 maneuvers.

    Balance point: x = 2/5, y = 0, z = 0 (total mass 5)

    Firing table
    Each mix is pure at these exact throttles, with every other thruster off.
      Maneuver    Strength    Thruster   Power  Exact throttle
      slide left  force ~3.5  nose        100%  1
                              side      ~30.6%  26/85
      yaw left    torque 12   nose        100%  1
                              tail      ~66.7%  2/3

    Missing maneuvers
      slide forward  no thruster pushes the ship this way
      slide back     no thruster pushes the ship this way
      slide right    every mix that does this also pushes or turns the ship another way
      slide up       no thruster pushes the ship this way
      slide down     no thruster pushes the ship this way
      roll right     no thruster turns the ship this way
      roll left      no thruster turns the ship this way
      pitch down     no thruster turns the ship this way
      pitch up       no thruster turns the ship this way
      yaw right      every mix that does this also pushes or turns the ship another way

    Thrusters you can't afford to lose
      nose  needed to slide left, yaw left
      tail  needed to yaw left
      side  needed to slide left

    """
  expect_report("-", "\u{feff}{input.replace("\n", "\r\n")}\r\n", report)
}

test "a repeated part counts twice, and a weightless part or an idle thruster changes nothing"
    with scenarios {
  input = """
    part hull mass 3 at 0 0 0
    part dish mass 1 at 0 1 0
    part dish mass 1 at 0 1 0
    part sticker mass 0 at 9 9 9
    thruster left at -2 1 0 push 6 0 0
    thruster right at -2 -1 0 push 6 0 0
    thruster dummy at 0 0 0 push 0 0 0
    """
  report = """
    Can it steer? Not every way. It can do 1 of the 12 maneuvers.

    Balance point: x = 0, y = 2/5, z = 0 (total mass 5)

    Firing table
    Each mix is pure at these exact throttles, with every other thruster off.
      Maneuver       Strength    Thruster   Power  Exact throttle
      slide forward  force ~8.6  left        100%  1
                                 right     ~42.9%  3/7

    Missing maneuvers
      slide back   no thruster pushes the ship this way
      slide left   no thruster pushes the ship this way
      slide right  no thruster pushes the ship this way
      slide up     no thruster pushes the ship this way
      slide down   no thruster pushes the ship this way
      roll right   no thruster turns the ship this way
      roll left    no thruster turns the ship this way
      pitch down   no thruster turns the ship this way
      pitch up     no thruster turns the ship this way
      yaw left     every mix that does this also pushes or turns the ship another way
      yaw right    every mix that does this also pushes or turns the ship another way

    Thrusters you can't afford to lose
      left   needed to slide forward
      right  needed to slide forward

    """
  expect_report("-", input, report)
}

test "each maneuver is turned down to N or left at its strongest" with scenarios {
  input = """
    part hull mass 2 at 0 0 0
    thruster port at -3 2 0 push 8 0 0
    thruster starboard at -3 -1 0 push 8 0 0
    thruster brake at 4 0 0 push -3 0 0
    """
  report = """
    Can it steer? Not every way. It can do 4 of the 12 maneuvers.

    Balance point: x = 0, y = 0, z = 0 (total mass 2)

    Firing table
    Each mix is pure at these exact throttles, with every other thruster off.
      Maneuver       Strength  Thruster    Power  Exact throttle
      slide forward  force 6   port          25%  1/4
                               starboard     50%  1/2
      slide back     force 3   brake        100%  1
      yaw left       torque 3  starboard   37.5%  3/8
                               brake        100%  1
      yaw right      torque 4  port          25%  1/4
                               brake      ~66.7%  2/3

    Missing maneuvers
      slide left   no thruster pushes the ship this way
      slide right  no thruster pushes the ship this way
      slide up     no thruster pushes the ship this way
      slide down   no thruster pushes the ship this way
      roll right   no thruster turns the ship this way
      roll left    no thruster turns the ship this way
      pitch down   no thruster turns the ship this way
      pitch up     no thruster turns the ship this way

    Thrusters you can't afford to lose
      port       needed to slide forward, yaw right
      starboard  needed to slide forward, yaw left
      brake      needed to slide back, yaw left, yaw right

    """
  expect_report("- --force 6 --torque 4", input, report)
}

test "broken thrusters are listed once each, as the file spells and orders them" with scenarios {
  input = """
    part hull mass 1 at 0 0 0
    thruster Spare at -2 0 0 push 4 0 0
    thruster -x at 2 0 0 push -3 0 0
    thruster main at -3 0 0 push 7 0 0
    """
  report = """
    Can it steer? Not every way. It can do 1 of the 12 maneuvers.
    Broken thrusters: Spare, -x

    Balance point: x = 0, y = 0, z = 0 (total mass 1)

    Firing table
    Each mix is pure at these exact throttles, with every other thruster off.
      Maneuver       Strength  Thruster  Power  Exact throttle
      slide forward  force 7   main       100%  1

    Missing maneuvers
      slide back   no thruster pushes the ship this way
      slide left   no thruster pushes the ship this way
      slide right  no thruster pushes the ship this way
      slide up     no thruster pushes the ship this way
      slide down   no thruster pushes the ship this way
      roll right   no thruster turns the ship this way
      roll left    no thruster turns the ship this way
      pitch down   no thruster turns the ship this way
      pitch up     no thruster turns the ship this way
      yaw left     no thruster turns the ship this way
      yaw right    no thruster turns the ship this way

    Thrusters you can't afford to lose
      main  needed to slide forward

    """
  expect_report("- --broken=-x -b SPARE --broken spare", input, report)
}

test "huge numbers are exact, and so is a tiny throttle" with scenarios {
  input = """
    part hull mass 10000000000000000000000000 at 0 0 0
    thruster main at 0 0 0 push 10000000000000000000000000 1 0
    thruster trim at 0 0 0 push 0 -10000000000000000000000000 0
    """
  report = """
    Can it steer? Not every way. It can do 2 of the 12 maneuvers.

    Balance point: x = 0, y = 0, z = 0 (total mass 10000000000000000000000000)

    Firing table
    Each mix is pure at these exact throttles, with every other thruster off.
      Maneuver       Strength                          Thruster  Power  Exact throttle
      slide forward  force 10000000000000000000000000  main       100%  1
                                                       trim      <0.1%  1/10000000000000000000000000
      slide right    force 10000000000000000000000000  trim       100%  1

    Missing maneuvers
      slide back  no thruster pushes the ship this way
      slide left  every mix that does this also pushes or turns the ship another way
      slide up    no thruster pushes the ship this way
      slide down  no thruster pushes the ship this way
      roll right  no thruster turns the ship this way
      roll left   no thruster turns the ship this way
      pitch down  no thruster turns the ship this way
      pitch up    no thruster turns the ship this way
      yaw left    no thruster turns the ship this way
      yaw right   no thruster turns the ship this way

    Thrusters you can't afford to lose
      main  needed to slide forward
      trim  needed to slide forward, slide right

    """
  expect_report("-", input, report)
}
