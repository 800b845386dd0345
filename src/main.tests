// These tests run the real main on a simulated machine.
import random
import server/scenarios { CommandResult, run_command, start_command }
import ./fleet { hull, scout, tug, tug_with_brake, tug_with_spots }
import ./command/tool { report_from, with_tool }
import ./model { random_design, titles }
import ./printout { Printout, Section }

// The arms are 3/4 and 5/4, so the right thruster runs at 3/5 of the left one's throttle.
const tug_report = """
  Can it steer? Not every way. It can do 1 of the 12 maneuvers.

  Balance point: x = 0, y = 1/4, z = 0 (total mass 4)

  Firing table
  Each mix is pure at these exact throttles, with every other thruster off.
    Maneuver       Strength   Thruster  Power  Exact throttle
    slide forward  force 9.6  left       100%  1
                              right       60%  3/5

  Missing maneuvers
    slide back   no thruster pushes the ship this way
    slide left   no thruster pushes the ship this way
    slide right  no thruster pushes the ship this way
    slide up     no thruster pushes the ship this way
    slide down   no thruster pushes the ship this way
    roll right   no thruster turns the ship this way
    roll left    no thruster turns the ship this way
    pitch down   no thruster turns the ship this way
    pitch up     no thruster turns the ship this way
    yaw left     every mix that does this also pushes or turns the ship another way
    yaw right    every mix that does this also pushes or turns the ship another way

  Thrusters you can't afford to lose
    left   needed to slide forward
    right  needed to slide forward

  """

test "prints the report for a file or for standard input" with scenarios {
  expected = CommandResult { exit_code: 1, stdout: tug_report }
  with_tool(() => {
    expect run_command("tug") == expected
    expect run_command("-", input: tug) == expected
  })
}

test "spots change nothing in the report" with scenarios {
  with_tool(() => {
    expect run_command("-", input: "{tug}\nspot at 3 0 0\nspot at 0 2 0 push up down\n")
      == CommandResult { exit_code: 1, stdout: tug_report }
  })
}

// It balances at x = 1/3. The nose's push of 3 is canceled by the tail at 3/7 of its 7, and they're
// 5 apart, for a torque of 15. The wing tips are 4 apart and can both push with 1, for 4.
const spinner = """
  part hull mass 2 at 0 0 0
  part nose mass 1 at 1 0 0
  thruster nose at 3 0 0 push 0 3 0
  thruster tail at -2 0 0 push 0 -7 0
  thruster port at 0 2 0 push 0 0 -1
  thruster starboard at 0 -2 0 push 0 0 3000
  """

const spinner_report = """
  Can it steer? Not every way. It can do 2 of the 12 maneuvers.

  Balance point: x = 1/3, y = 0, z = 0 (total mass 3)

  Firing table
  Each mix is pure at these exact throttles, with every other thruster off.
    Maneuver   Strength   Thruster    Power  Exact throttle
    roll left  torque 4   port         100%  1
                          starboard   <0.1%  1/3000
    yaw left   torque 15  nose         100%  1
                          tail       ~42.9%  3/7

  Missing maneuvers
    slide forward  no thruster pushes the ship this way
    slide back     no thruster pushes the ship this way
    slide left     every mix that does this also pushes or turns the ship another way
    slide right    every mix that does this also pushes or turns the ship another way
    slide up       every mix that does this also pushes or turns the ship another way
    slide down     every mix that does this also pushes or turns the ship another way
    roll right     no thruster turns the ship this way
    pitch down     every mix that does this also pushes or turns the ship another way
    pitch up       every mix that does this also pushes or turns the ship another way
    yaw right      no thruster turns the ship this way

  Thrusters you can't afford to lose
    nose       needed to yaw left
    tail       needed to yaw left
    port       needed to roll left
    starboard  needed to roll left

  """

test "prints the torque and the power of each spin" with scenarios {
  with_tool(() => {
    expect run_command("-", input: spinner)
      == CommandResult { exit_code: 1, stdout: spinner_report }
  })
}

test "a ship that can do everything exits with 0" with scenarios {
  with_tool(() => {
    ran = run_command("-", input: scout)
    expect ran.exit_code == 0
    expect ran.stdout.starts_with("Can it steer? Yes! It can do all 12 maneuvers.\n")
    expect ran.stdout.contains("Missing maneuvers\n  none\n")
    expect ran.stdout.contains("Balance point: x = -1/2, y = 1/4, z = 1/4 (total mass 80)\n")
  })
}

fn titles_where(f: fn(Int) -> Bool) -> List<Text> {
  List.filled_by(titles.size, at => at).filter(f).map(at => copy titles[at])
}

test "the whole report matches the model, with up to two thrusters broken" with scenarios {
  var possible = 0, warnings = 0
  with_tool(() => {
    for seed in 0..150 {
      design = random_design(u64(seed))
      broken = List.filled_by(seed % 3, at => (seed / 3 + at) % design.thrusters.size)
      ran = run_command("-{broken.map(at => " -b T{at}").join("")}", input: design.file())
      report = Printout(ran.stdout)
      expect not report.has(:to_add)

      can_do = design.abilities(broken)
      count = can_do.count(is_possible => is_possible)
      expect ran.exit_code == 1
      expect report.section(:verdict).contains("It can do {count} of the 12 maneuvers.")
      expect report.section(:balance) == design.balance_line()
      expect report.firings().map(firing => firing.title) == titles_where(at => can_do[at])
      expect report.missing() == titles_where(at => not can_do[at])
      expect broken.all(at => not report.section(:firing).contains(" t{at} "))

      var expected = List<Text>()
      for thruster in 0..design.thrusters.size {
        after = design.abilities(broken + [thruster])
        lost = titles_where(at => can_do[at] and not after[at])
        if not lost.is_empty() { expected.push("t{thruster} needed to {lost.join(", ")}") }
      }

      expect report.rows(:vital) == expected
      possible += count
      warnings += expected.size
    }
  })

  expect possible > 100 and warnings > 100
}

// Expects the report and the exit code that she'd get without --suggest, and then these sections.
fn expect_suggestion(input: [u8], push: Str, sections: Str, options: Str = "") {
  with_tool(() => {
    plain = run_command("- {options}", input: input)
    expect plain.stdout.starts_with("Can it steer? ")
    expect run_command("- {options} --suggest {push}", input: input)
      == CommandResult { exit_code: plain.exit_code, stdout: "{plain.stdout}\n{sections}" }
  })
}

test "suggests a stand-in for a broken thruster, at the best of her own places" with scenarios {
  sections = """
    Thrusters to add
      thruster new-1 at 5 1 0 push 0 0 -4

    With them added
      slide forward  force 40
      slide down     force ~11.4
      pitch down     torque 32

    """
  expect_suggestion(scout, "4", sections, "--broken nose-top")
}

test "suggests the broken brake's place, and not a working thruster's that's as good"
    with scenarios {
  sections = """
    Thrusters to add
      thruster new-1 at 6 0 0 push -10 0 0

    With them added
      slide back  force 10

    """
  expect_suggestion(scout, "10", sections, "--broken brake")
}

test "suggests a broken jet's own place, where it wins back five maneuvers" with scenarios {
  sections = """
    Thrusters to add
      thruster new-1 at -3 5 -1 push 0 0 4

    With them added
      slide forward  force 40
      slide right    force 8
      slide up       force ~10.8
      roll right     torque 40
      pitch down     torque 32

    """
  expect_suggestion(scout, "4", sections, "--broken left-bottom")
}

test "suggests one thruster where one will do" with scenarios {
  sections = """
    Thrusters to add
      thruster new-1 at 3 0 0 push -5 0 0

    With them added
      slide back   force 4
      slide left   still missing
      slide right  still missing
      slide up     still missing
      slide down   still missing
      roll right   still missing
      roll left    still missing
      pitch down   still missing
      pitch up     still missing
      yaw left     torque 5
      yaw right    torque 5

    """
  expect_suggestion(tug_with_spots, "5", sections)
}

test "suggests three thrusters in the order of her spots" with scenarios {
  input = """
    {tug}
    spot at 2 -1 0 push back
    spot at 0 2 0 push right left
    spot at 2 -2 0 push back
    spot at -3 2 0 push right back
    spot at -3 2 0 push right
    """
  sections = """
    Thrusters to add
      thruster new-1 at 0 2 0 push 0 3 0
      thruster new-2 at 2 -2 0 push -3 0 0
      thruster new-3 at -3 2 0 push 0 -3 0
      # A better plan may exist. Try other spot lines, or another order.

    With them added
      slide back   force 3
      slide left   force 3
      slide right  force 3
      slide up     still missing
      slide down   still missing
      roll right   still missing
      roll left    still missing
      pitch down   still missing
      pitch up     still missing
      yaw left     torque 9
      yaw right    torque 9

    """
  expect_suggestion(input, "3", sections)
}

test "suggests several thrusters at one place, with names that are free" with scenarios {
  input = """
    part hull mass 2 at 1 1 1
    thruster NEW-1 at 1 1 1 push 7 0 0
    thruster new-3 at 1 1 1 push 0 0 2
    """
  sections = """
    Thrusters to add
      thruster new-2 at 1 1 1 push 9 0 0
      thruster new-4 at 1 1 1 push -9 0 0
      thruster new-5 at 1 1 1 push 0 9 0
      thruster new-6 at 1 1 1 push 0 -9 0
      thruster new-7 at 1 1 1 push 0 0 -9
      # A better plan may exist. Try other spot lines, or another order.

    With them added
      slide forward  force 9
      slide back     force 9
      slide left     force 9
      slide right    force 9
      slide down     force 9
      roll right     still missing
      roll left      still missing
      pitch down     still missing
      pitch up       still missing
      yaw left       still missing
      yaw right      still missing

    """
  expect_suggestion(input, "9", sections, "--broken new-1")
}

const caveat = "  # A better plan may exist. Try other spot lines, or another order."

test "a plan that another order of her spots would beat says so" with scenarios {
  input = "{hull}spot at 5 4 -5\nspot at -5 5 -5\nspot at 4 -4 4"
  with_tool(() => {
    expect run_command("- --suggest 5", input: input).stdout
      .contains("\n{caveat}\n\nWith them added\n")
  })
}

test "a plan of two thrusters says that a better one may exist" with scenarios {
  input = """
    {tug_with_brake}
    thruster spare at -3 0 0 push 1 0 0
    spot at 0 2 0 push right
    spot at 0 -2 0 push left
    """
  sections = """
    Thrusters to add
      thruster new-1 at 0 2 0 push 0 -3 0
      thruster new-2 at 0 -2 0 push 0 3 0
      # A better plan may exist. Try other spot lines, or another order.

    With them added
      slide back   still missing
      slide left   force 3
      slide right  force 3
      slide up     still missing
      slide down   still missing
      roll right   still missing
      roll left    still missing
      pitch down   still missing
      pitch up     still missing
      yaw left     still missing
      yaw right    still missing

    """
  expect_suggestion(input, "3", sections, "--broken brake --broken spare")
}

test "suggests nothing for a ship that can do everything" with scenarios {
  sections = """
    Thrusters to add
      none

    With them added
      none

    """
  expect_suggestion(scout, "4", sections)
}

// Pastes every line of the report's plan into the file, and expects a run with these arguments to
// give just what was promised.
fn expect_promises_kept(report: Printout, arguments: Str, file: Str) {
  pasted = report.lines(:to_add).filter(line => line != "  none").join("\n")
  after = report_from(arguments, "{file}{pasted}")
  expect report.promises().map(promise => promise.title) == report.missing()
  expect after.missing() == report.still_missing()
  for promise in report.promises() {
    expect after.firing(promise.title)?.strength == promise.strength
  }
}

// Returns some spot lines, and what follows the name on the line of each thruster that they allow.
fn random_spots(seed: Int, push: Int) -> (Text, List<Text>) {
  ways: List<(Text, Text)> = [
    ("forward", "{push} 0 0"),
    ("back", "-{push} 0 0"),
    ("left", "0 {push} 0"),
    ("right", "0 -{push} 0"),
    ("up", "0 0 {push}"),
    ("down", "0 0 -{push}"),
  ]
  var rng = random.new(u64(seed)), lines = "", allowed = List<Text>()
  for _ in 0..=rng.below(6) {
    place = List.filled_by(3, _ => "{rng.below(5) - 2}").join(" ")
    named = List.filled_by(1 + rng.below(3), _ => copy ways[rng.below(6)])
    lines.add("spot at {place} push {named.map(way => way.0).join(" ")}\n")
    for (_, force) in named { allowed.push("at {place} push {force}") }
  }

  (lines, allowed)
}

test "pasting the suggested lines keeps every promise, and each of them is needed" with scenarios {
  set_time_limit(120s)
  var suggested = 0, gained = 0, out_of_reach = 0
  with_tool(() => {
    for seed in 0..60 {
      (spots, allowed) = random_spots(seed, 1 + seed % 4)
      file = random_design(u64(seed)).file().replace(" t0 ", " NEW-2 ") + spots
      command = if seed % 2 == 0 { "-" } else { "- -b new-2" }
      report = report_from("{command} --suggest {1 + seed % 4}", file)
      lines = report.lines(:to_add).filter(line => line != "  none")
      thrusters = lines.filter(line => line != caveat)
      expect thrusters.all(line => allowed.any(choice => line.ends_with(" {choice}")))
      expect_promises_kept(report, command, file)

      still_missing = report.still_missing()
      everything = List.filled_by(allowed.size, at => "thruster all-{at} {allowed[at]}\n").join("")
      expect report_from(command, file + everything).missing() == still_missing

      for line in thrusters {
        others = lines.filter(other => other != line).join("\n")
        expect report_from(command, file + others).missing().size > still_missing.size
      }

      suggested += thrusters.size
      gained += report.missing().size - still_missing.size
      out_of_reach += still_missing.size
    }
  })

  expect suggested > 100 and gained > 100 and out_of_reach > 100
}

const rounding = ascii_set("~<")

fn weakest_promise(report: Printout) -> F64? {
  report.promises()
    .filter_map(promise => promise.strength)
    .map(strength => strength.number.trim_chars(rounding).to_float() else panic("not a Strength"))
    .min_by(it => it)
}

test "a plan is as good in another order of the spots, or else it has the caveat" with scenarios {
  set_time_limit(120s)
  var by_size = List.filled(3, 0), differed = 0
  with_tool(() => {
    for seed in 0..120 {
      design = random_design(u64(seed)).file()
      spots = random_spots(seed, 3).0.lines().map(line => Text(line))
      report = report_from("- --suggest 3", design + spots.join("\n"))
      rival = report_from("- --suggest 3", design + spots.reversed().join("\n"))
      lines = report.lines(:to_add)
      if rival.lines(:to_add).size != lines.size
          or weakest_promise(rival) != weakest_promise(report) {
        expect lines.last() == caveat
        differed += 1
      }

      size = lines.count(line => line.starts_with("  thruster "))
      expect lines[size..] == if size == 0 { ["  none"] } else if size == 1 { [] } else { [caveat] }
      by_size[min(size, 2)] += 1
    }
  })

  expect by_size.all(count => count >= 10) and differed > 0
}

test "a push can be as long as she likes" with scenarios {
  push = "9".repeat(6000)
  with_tool(() => {
    ran = run_command("- --suggest +0{push}", input: "{tug}\nspot at 3 0 0 push back")
    expect ran.stdout.contains("\n  thruster new-1 at 3 0 0 push -{push} 0 0\n")
  })
}

// Expects the report and the exit code that she'd get without `targets`, but for these rows of the
// firing table and of "With them added".
fn expect_rows(input: [u8], targets: Str, firing: Str, promised: Str? = none, options: Str = "") {
  with_tool(() => {
    plain = run_command("- {options}", input: input)
    var expected = Printout(plain.stdout)
    heading = expected.section(:firing).lines()[..2].join("\n")
    expected.replace(:firing, "{heading}\n{firing}")
    if promised is some(rows) { expected.replace(:promises, "With them added\n{rows}\n") }
    expect run_command("- {options} {targets}", input: input)
      == CommandResult { exit_code: plain.exit_code, stdout: expected.text() }
  })
}

test "--force sets the Strength of a slide" with scenarios {
  firing = """
      Maneuver       Strength  Thruster   Power  Exact throttle
      slide forward  force 8   left      ~83.3%  5/6
                               right        50%  1/2
    """
  expect_rows(tug, "--force 8", firing)
  expect_rows(tug, "--force=+08", firing)
}

test "--torque sets the spins, and leaves the slides alone" with scenarios {
  firing = """
      Maneuver       Strength   Thruster   Power  Exact throttle
      slide forward  force 9.6  left        100%  1
                                right        60%  3/5
      slide back     force 4    right     ~16.7%  1/6
                                brake       100%  1
      yaw left       torque 2   right     ~33.3%  1/3
                                brake        40%  2/5
      yaw right      torque 2   left      ~33.3%  1/3
                                brake        40%  2/5
    """
  expect_rows(tug_with_brake, "--torque 2", firing)
}

test "--force and --torque even out all twelve maneuvers" with scenarios {
  input = """
    part hull mass 5 at 0 0 0
    thruster a at 0 2 0 push 9 0 0
    thruster b at 0 -2 0 push 9 0 0
    thruster c at 0 2 0 push -3 0 0
    thruster d at 0 -2 0 push -3 0 0
    thruster e at 0 0 1 push 0 4 0
    thruster f at 0 0 -1 push 0 4 0
    thruster g at 0 0 1 push 0 -4 0
    thruster h at 0 0 -1 push 0 -4 0
    thruster i at 3 0 0 push 0 0 5
    thruster j at -1 0 0 push 0 0 5
    thruster k at 3 0 0 push 0 0 -5
    thruster l at -1 0 0 push 0 0 -5
    """
  firing = """
      Maneuver       Strength  Thruster   Power  Exact throttle
      slide forward  force 6   a         ~33.3%  1/3
                               b         ~33.3%  1/3
      slide back     force 6   c           100%  1
                               d           100%  1
      slide left     force 6   e            75%  3/4
                               f            75%  3/4
      slide right    force 6   g            75%  3/4
                               h            75%  3/4
      slide up       force 6   i            30%  3/10
                               j            90%  9/10
      slide down     force 6   k            30%  3/10
                               l            90%  9/10
      roll right     torque 4  f            50%  1/2
                               g            50%  1/2
      roll left      torque 4  e            50%  1/2
                               h            50%  1/2
      pitch down     torque 4  j            20%  1/5
                               k            20%  1/5
      pitch up       torque 4  i            20%  1/5
                               l            20%  1/5
      yaw left       torque 4  b         ~11.1%  1/9
                               c         ~33.3%  1/3
      yaw right      torque 4  a         ~11.1%  1/9
                               d         ~33.3%  1/3
    """
  expect_rows(input, "--force 6 --torque 4", firing)
}

test "a tiny throttle still fires, and a broken thruster doesn't" with scenarios {
  input = """
    part hull mass 2 at 0 0 0
    part pod mass 1 at 0 1 0
    thruster main at -4 0 0 push 900 0 0
    thruster trim at -1 40 0 push 20 0 0
    thruster spare at -4 -1 0 push 50 0 0
    """
  firing = """
      Maneuver       Strength  Thruster  Power  Exact throttle
      slide forward  force 1   main      ~0.1%  119/108000
                               trim      <0.1%  1/2400
    """
  expect_rows(input, "--force 1 --torque 7", firing, options: "--broken spare")
}

test "the promised Strengths follow --force and --torque" with scenarios {
  firing = """
      Maneuver       Strength  Thruster   Power  Exact throttle
      slide forward  force 3   left      ~31.3%  5/16
                               right     ~18.8%  3/16
    """
  promised = """
      slide back   force 3
      slide left   still missing
      slide right  still missing
      slide up     still missing
      slide down   still missing
      roll right   still missing
      roll left    still missing
      pitch down   still missing
      pitch up     still missing
      yaw left     torque 4
      yaw right    torque 4
    """
  expect_rows(tug_with_spots, "--force 3 --torque 4", firing, promised, "--suggest 5")
}

test "without --torque, the promised spins are at their strongest" with scenarios {
  firing = """
      Maneuver       Strength  Thruster   Power  Exact throttle
      slide forward  force 2   left      ~20.8%  5/24
                               right      12.5%  1/8
    """
  promised = """
      slide back   force 2
      slide left   still missing
      slide right  still missing
      slide up     still missing
      slide down   still missing
      roll right   still missing
      roll left    still missing
      pitch down   still missing
      pitch up     still missing
      yaw left     torque 5
      yaw right    torque 5
    """
  expect_rows(tug_with_spots, "--force 2", firing, promised, "--suggest 5")
}

test "a maneuver that can't reach N stays at its strongest, while the rest go to N" with scenarios {
  firing = """
      Maneuver       Strength  Thruster   Power  Exact throttle
      slide forward  force 8   left      ~83.3%  5/6
                               right        50%  1/2
      slide back     force 4   right     ~16.7%  1/6
                               brake       100%  1
      yaw left       torque 5  right     ~83.3%  5/6
                               brake       100%  1
      yaw right      torque 5  left      ~83.3%  5/6
                               brake       100%  1
    """
  expect_rows(tug_with_brake, "--force 8 --torque 6", firing)
}

test "targets change no suggestion, and pasting it gives the promised Strengths" with scenarios {
  set_time_limit(120s)
  var turned_down = 0, left_alone = 0
  with_tool(() => {
    for seed in 0..40 {
      file = random_design(u64(seed)).file() + random_spots(seed, 4).0
      command = if seed % 2 == 0 { "-" } else { "- -b t0" }
      targets = "--force {1 + seed % 3} --torque {1 + seed % 5}"
      plain = run_command("{command} --suggest 4", input: file)
      ran = run_command("{command} --suggest 4 {targets}", input: file)
      (strongest, report) = (Printout(plain.stdout), Printout(ran.stdout))
      expect ran.exit_code == plain.exit_code
      for section in Section.all.filter(section => section is not :firing | :promises) {
        expect report.section(section) == strongest.section(section)
      }

      expect_promises_kept(report, "{command} {targets}", file)
      for promise in report.promises().filter(promise => promise.strength is not none) {
        if strongest.promises().has(promise) { left_alone += 1 } else { turned_down += 1 }
      }
    }
  })

  expect turned_down > 20 and left_alone > 20
}

test "a huge N changes nothing, and promises no more than the ship can give" with scenarios {
  huge = "9".repeat(6000)
  with_tool(() => {
    expect run_command("- -b nose-top --suggest 4 --force {huge} --torque {huge}", input: scout)
      == run_command("- -b nose-top --suggest 4", input: scout)
  })
}

test "the help shows how to write a ship" with scenarios {
  with_tool(() => {
    help = run_command("--help").stdout
    expect help.contains("thruster main at -5 0 0 push 9 0 0")
    expect help.contains("--suggest PUSH") and help.contains("spot at -3 5 0 push up down")
    expect help.contains("--force N") and help.contains("--torque N")
  })
}

test "a reader that goes away ends the tool with 141" with scenarios {
  with_tool(() => {
    process = start_command("tug")
    process.close_output()
    expect process.wait_for_exit(1m) == 141
  })
}
