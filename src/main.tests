// The report as a whole, and how the command starts and ends. The options and the complaints are
// tested in command/.
import server/scenarios { CommandResult, run_command, start_command }
import ./command/tool { with_tool }
import ./fleet { scout, tug, tug_with_spots }
import ./model { random_design, titles }
import ./printout { Printout }

// The arms are 3/4 and 5/4, so the right thruster runs at 3/5 of the left one's throttle.
const tug_report = """
  Can it steer? Not every way. It can do 1 of the 12 maneuvers.

  Balance point: x = 0, y = 1/4, z = 0 (total mass 4)

  Firing table
  Each mix is pure at these exact throttles, with every other thruster off.
    Maneuver       Strength   Thruster  Power  Exact throttle
    slide forward  force 9.6  left       100%  1
                              right       60%  3/5

  Missing maneuvers
    slide back   no thruster pushes the ship this way
    slide left   no thruster pushes the ship this way
    slide right  no thruster pushes the ship this way
    slide up     no thruster pushes the ship this way
    slide down   no thruster pushes the ship this way
    roll right   no thruster turns the ship this way
    roll left    no thruster turns the ship this way
    pitch down   no thruster turns the ship this way
    pitch up     no thruster turns the ship this way
    yaw left     every mix that does this also pushes or turns the ship another way
    yaw right    every mix that does this also pushes or turns the ship another way

  Thrusters you can't afford to lose
    left   needed to slide forward
    right  needed to slide forward

  """

test "prints the report for a file or for standard input" with scenarios {
  expected = CommandResult { exit_code: 1, stdout: tug_report }
  with_tool(() => {
    expect run_command("tug") == expected
    expect run_command("-", input: tug) == expected
  })
}

const readme: Str = embed "../README.md"

fn as_listing(text: Str) -> Text {
  text.lines().map(line => if line.is_empty() { "\n" } else { "    {line}\n" }).join("")
}

test "README.md shows the tug's whole file, its report and its plan" with scenarios {
  with_tool(() => {
    report = run_command("-", input: tug_with_spots).stdout
    plan = run_command("- --suggest 5", input: tug_with_spots).stdout.trim_prefix(report)
    for shown in [tug_with_spots.utf8_lossy(), report, plan] {
      expect readme.contains("\n{as_listing(shown)}\n")
    }
  })
}

test "spots change nothing in the report" with scenarios {
  with_tool(() => {
    expect run_command("-", input: "{tug}\nspot at 3 0 0\nspot at 0 2 0 push up down\n")
      == CommandResult { exit_code: 1, stdout: tug_report }
  })
}

// It balances at x = 1/3. The nose's push of 3 is canceled by the tail at 3/7 of its 7, and they're
// 5 apart, for a torque of 15. The wing tips are 4 apart and can both push with 1, for 4.
const spinner = """
  part hull mass 2 at 0 0 0
  part nose mass 1 at 1 0 0
  thruster nose at 3 0 0 push 0 3 0
  thruster tail at -2 0 0 push 0 -7 0
  thruster port at 0 2 0 push 0 0 -1
  thruster starboard at 0 -2 0 push 0 0 3000
  """

const spinner_report = """
  Can it steer? Not every way. It can do 2 of the 12 maneuvers.

  Balance point: x = 1/3, y = 0, z = 0 (total mass 3)

  Firing table
  Each mix is pure at these exact throttles, with every other thruster off.
    Maneuver   Strength   Thruster    Power  Exact throttle
    roll left  torque 4   port         100%  1
                          starboard   <0.1%  1/3000
    yaw left   torque 15  nose         100%  1
                          tail       ~42.9%  3/7

  Missing maneuvers
    slide forward  no thruster pushes the ship this way
    slide back     no thruster pushes the ship this way
    slide left     every mix that does this also pushes or turns the ship another way
    slide right    every mix that does this also pushes or turns the ship another way
    slide up       every mix that does this also pushes or turns the ship another way
    slide down     every mix that does this also pushes or turns the ship another way
    roll right     no thruster turns the ship this way
    pitch down     every mix that does this also pushes or turns the ship another way
    pitch up       every mix that does this also pushes or turns the ship another way
    yaw right      no thruster turns the ship this way

  Thrusters you can't afford to lose
    nose       needed to yaw left
    tail       needed to yaw left
    port       needed to roll left
    starboard  needed to roll left

  """

test "prints the torque and the power of each spin" with scenarios {
  with_tool(() => {
    expect run_command("-", input: spinner)
      == CommandResult { exit_code: 1, stdout: spinner_report }
  })
}

test "a ship that can do everything exits with 0" with scenarios {
  with_tool(() => {
    ran = run_command("-", input: scout)
    expect ran.exit_code == 0
    expect ran.stdout.starts_with("Can it steer? Yes! It can do all 12 maneuvers.\n")
    expect ran.stdout.contains("Missing maneuvers\n  none\n")
    expect ran.stdout.contains("Balance point: x = -1/2, y = 1/4, z = 1/4 (total mass 80)\n")
  })
}

fn titles_where(f: fn(Int) -> Bool) -> List<Text> {
  List.filled_by(titles.size, at => at).filter(f).map(at => copy titles[at])
}

test "the whole report matches the model, with up to two thrusters broken" with scenarios {
  var possible = 0, warnings = 0
  with_tool(() => {
    for seed in 0..150 {
      design = random_design(u64(seed))
      broken = List.filled_by(seed % 3, at => (seed / 3 + at) % design.thrusters.size)
      ran = run_command("-{broken.map(at => " -b T{at}").join("")}", input: design.file())
      report = Printout(ran.stdout)
      expect not report.has(:to_add)

      can_do = design.abilities(broken)
      count = can_do.count(is_possible => is_possible)
      expect ran.exit_code == 1
      expect report.section(:verdict).contains("It can do {count} of the 12 maneuvers.")
      expect report.section(:balance) == design.balance_line()
      expect report.firings().map(firing => firing.title) == titles_where(at => can_do[at])
      expect report.missing() == titles_where(at => not can_do[at])
      expect broken.all(at => not report.section(:firing).contains(" t{at} "))

      var expected = List<Text>()
      for thruster in 0..design.thrusters.size {
        after = design.abilities(broken + [thruster])
        lost = titles_where(at => can_do[at] and not after[at])
        if not lost.is_empty() { expected.push("t{thruster} needed to {lost.join(", ")}") }
      }

      expect report.rows(:vital) == expected
      possible += count
      warnings += expected.size
    }
  })

  expect possible > 100 and warnings > 100
}

test "the help shows how to write a ship" with scenarios {
  with_tool(() => {
    help = run_command("--help").stdout
    expect help.contains("thruster main at -5 0 0 push 9 0 0")
    expect help.contains("--suggest PUSH") and help.contains("spot at -3 5 0 push up down")
    expect help.contains("--force N") and help.contains("--torque N")
  })
}

test "a reader that goes away ends the tool with 141" with scenarios {
  with_tool(() => {
    process = start_command("tug")
    process.close_output()
    expect process.wait_for_exit(1m) == 141
  })
}
