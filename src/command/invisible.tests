// When a complaint gives the code of an invisible character.
import server/scenarios { run_command }
import /src/fleet { hull, tug }
import ./tool { refusal, with_tool }

test "a complaint gives the code of a byte order mark that's on a later line" with scenarios {
  input = "{hull}\u{feff}thruster jet at 0 0 0 push 1 0 0\n"
  with_tool(() => {
    expect run_command("-", input: input) == refusal(
      "line 2: a line starts with part, thruster or spot, but this one starts with \u{feff}thruster"
        + " (this line has an invisible character, U+FEFF)"
    )
  })
}

test "a complaint gives the code of a zero-width space in a broken thruster's name" with scenarios {
  with_tool(() => {
    expect run_command("tug --broken 'left\u{200b}'") == refusal(
      "--broken: there's no thruster called left\u{200b}"
        + " (this name has an invisible character, U+200B)"
    )
  })
}

// One from each of Unicode's ranges of default ignorable characters.
const invisibles: List<(Text, Text)> = [
  ("\u{ad}", "U+00AD"),
  ("\u{34f}", "U+034F"),
  ("\u{61c}", "U+061C"),
  ("\u{115f}", "U+115F"),
  ("\u{17b5}", "U+17B5"),
  ("\u{180e}", "U+180E"),
  ("\u{200d}", "U+200D"),
  ("\u{202e}", "U+202E"),
  ("\u{2060}", "U+2060"),
  ("\u{3164}", "U+3164"),
  ("\u{fe0f}", "U+FE0F"),
  ("\u{feff}", "U+FEFF"),
  ("\u{ffa0}", "U+FFA0"),
  ("\u{fff0}", "U+FFF0"),
  ("\u{1bca0}", "U+1BCA0"),
  ("\u{1d173}", "U+1D173"),
  ("\u{e0001}", "U+E0001"),
]

// Good lines, and then one with each kind of mistake.
fn sample_lines() -> List<List<u8>> {
  lines: List<Text> = [
    "# note",
    "part fin mass 1 at 0 0 0",
    "thruster jet at 0 0 0 push 1 0 0 # note",
    "spot at 1 2 3 push up",
    "engine # note",
    "part fin",
    "thruster jet#1",
    "spot",
    "spot at 1 2 x",
    "spot at 1 2 3 push in",
    "part fin mass -1 at 0 0 0",
    "thruster \u{7} at 0 0 0 push 1 0 0",
    "thruster left at 0 0 0 push 1 0 0",
    "part fin mass 1 at 0 0 0 #\rspot",
  ]
  lines.map(line => copy line.bytes) + [concat(["part caf", [0xe9], " mass 1 at 0 0 0 # note"])]
}

test "any refused line gives its first invisible character, unless that's in a comment"
    with scenarios {
  set_time_limit(120s)
  var with_code = 0, without_code = 0
  with_tool(() => {
    for number, line in sample_lines() {
      for at in 0..=line.size {
        (first, code) = invisibles[(number + at) % invisibles.size]
        second = if at % 2 == 0 { "\u{200b}" } else { "" }
        ran = run_command("-", input: concat(["{tug}\n", line[..at], first, line[at..], second]))
        if ran.exit_code != 2 { continue }
        expect ran.stdout == "" and ran.stderr.starts_with("steer: line 5: ")
        if line[..at].has('#') {
          expect not ran.stderr.contains("U+")
          without_code += 1
        } else {
          expect ran.stderr.count("U+") == 1 and ran.stderr.contains(code)
          with_code += 1
        }
      }
    }
  })

  expect with_code > 200 and without_code == 20
}

test "any refused name gives its first invisible character, even after a #" with scenarios {
  with_tool(() => {
    for (first, code) in invisibles {
      for name in ["{first}", "{first}left", "le{first}ft\u{200b}", "left#{first}"] {
        ran = run_command("tug -b right -b '{name}'")
        expect ran.exit_code == 2 and ran.stderr.count("U+") == 1 and ran.stderr.contains(code)
      }
    }
  })
}

test "a complaint gives no code for what's visible, elsewhere or the file's first mark"
    with scenarios {
  accepted = "\u{feff}{tug}\nthruster a\u{200b} at 0 0 0 push 1 0 0"
  with_tool(() => {
    expect run_command("- -b 'a\u{200b}'", input: accepted).exit_code == 1
    expect run_command("- -b 'a\u{200b}' -b fus\u{e9}e", input: accepted)
      == refusal("--broken: there's no thruster called fus\u{e9}e")
    expect run_command("-", input: "{accepted}\nspot\u{a0}at 0 0 \u{2212}1\n\u{200b}")
      == refusal("line 6: \u{2212}1 isn't a whole number")
    expect run_command("-", input: "\u{feff}spot at 0 0 x")
      == refusal("line 1: x isn't a whole number")
    expect run_command("-", input: "\u{feff}\u{feff}{tug}").stderr.contains("U+FEFF")
  })
}
