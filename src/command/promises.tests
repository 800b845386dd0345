// Whether the plans for random ships are all that the report says they are.
import random
import server/scenarios { run_command }
import /src/model { random_design }
import /src/printout { Printout, Section, caveat }
import ./tool { report_from, with_tool }

// Returns some spot lines, and what follows the name on the line of each thruster that they allow.
fn random_spots(seed: Int, push: Int) -> (Text, List<Text>) {
  ways: List<(Text, Text)> = [
    ("forward", "{push} 0 0"),
    ("back", "-{push} 0 0"),
    ("left", "0 {push} 0"),
    ("right", "0 -{push} 0"),
    ("up", "0 0 {push}"),
    ("down", "0 0 -{push}"),
  ]
  var rng = random.new(u64(seed)), lines = "", allowed = List<Text>()
  for _ in 0..=rng.below(6) {
    place = List.filled_by(3, _ => "{rng.below(5) - 2}").join(" ")
    named = List.filled_by(1 + rng.below(3), _ => copy ways[rng.below(6)])
    lines.add("spot at {place} push {named.map(way => way.0).join(" ")}\n")
    for (_, force) in named { allowed.push("at {place} push {force}") }
  }

  (lines, allowed)
}

// Pastes every line of the report's plan into the file, and expects a run with these arguments to
// give just what was promised.
fn expect_promises_kept(report: Printout, arguments: Str, file: Str) {
  pasted = report.lines(:to_add).filter(line => line != "  none").join("\n")
  after = report_from(arguments, "{file}{pasted}")
  expect report.promises().map(promise => promise.title) == report.missing()
  expect after.missing() == report.still_missing()
  for promise in report.promises() {
    expect after.firing(promise.title)?.strength == promise.strength
  }
}

test "pasting the suggested lines keeps every promise, and each of them is needed" with scenarios {
  set_time_limit(120s)
  var suggested = 0, gained = 0, out_of_reach = 0
  with_tool(() => {
    for seed in 0..60 {
      (spots, allowed) = random_spots(seed, 1 + seed % 4)
      file = random_design(u64(seed)).file().replace(" t0 ", " NEW-2 ") + spots
      command = if seed % 2 == 0 { "-" } else { "- -b new-2" }
      report = report_from("{command} --suggest {1 + seed % 4}", file)
      lines = report.lines(:to_add).filter(line => line != "  none")
      thrusters = lines.filter(line => line != caveat)
      expect thrusters.all(line => allowed.any(choice => line.ends_with(" {choice}")))
      expect_promises_kept(report, command, file)

      still_missing = report.still_missing()
      everything = List.filled_by(allowed.size, at => "thruster all-{at} {allowed[at]}\n").join("")
      expect report_from(command, file + everything).missing() == still_missing

      for line in thrusters {
        others = lines.filter(other => other != line).join("\n")
        expect report_from(command, file + others).missing().size > still_missing.size
      }

      suggested += thrusters.size
      gained += report.missing().size - still_missing.size
      out_of_reach += still_missing.size
    }
  })

  expect suggested > 100 and gained > 100 and out_of_reach > 100
}

test "targets change no suggestion, and pasting it gives the promised Strengths" with scenarios {
  set_time_limit(120s)
  var turned_down = 0, left_alone = 0
  with_tool(() => {
    for seed in 0..40 {
      file = random_design(u64(seed)).file() + random_spots(seed, 4).0
      command = if seed % 2 == 0 { "-" } else { "- -b t0" }
      targets = "--force {1 + seed % 3} --torque {1 + seed % 5}"
      plain = run_command("{command} --suggest 4", input: file)
      ran = run_command("{command} --suggest 4 {targets}", input: file)
      (strongest, report) = (Printout(plain.stdout), Printout(ran.stdout))
      expect ran.exit_code == plain.exit_code
      for section in Section.all.filter(section => section is not :firing | :promises) {
        expect report.section(section) == strongest.section(section)
      }

      expect_promises_kept(report, "{command} {targets}", file)
      for promise in report.promises().filter(promise => promise.strength is not none) {
        if strongest.promises().has(promise) { left_alone += 1 } else { turned_down += 1 }
      }
    }
  })

  expect turned_down > 20 and left_alone > 20
}

const rounding = ascii_set("~<")

fn weakest_promise(report: Printout) -> F64? {
  report.promises()
    .filter_map(promise => promise.strength)
    .map(strength => strength.number.trim_chars(rounding).to_float() else panic("not a Strength"))
    .min_by(it => it)
}

test "a plan is as good in another order of the spots, or else it has the caveat" with scenarios {
  set_time_limit(120s)
  var by_size = List.filled(3, 0), differed = 0
  with_tool(() => {
    for seed in 0..120 {
      design = random_design(u64(seed)).file()
      spots = random_spots(seed, 3).0.lines().map(line => Text(line))
      report = report_from("- --suggest 3", design + spots.join("\n"))
      rival = report_from("- --suggest 3", design + spots.reversed().join("\n"))
      lines = report.lines(:to_add)
      if rival.lines(:to_add).size != lines.size
          or weakest_promise(rival) != weakest_promise(report) {
        expect lines.last() == caveat
        differed += 1
      }

      size = lines.count(line => line.starts_with("  thruster "))
      expect lines[size..] == if size == 0 { ["  none"] } else if size == 1 { [] } else { [caveat] }
      by_size[min(size, 2)] += 1
    }
  })

  expect by_size.all(count => count >= 10) and differed > 0
}
