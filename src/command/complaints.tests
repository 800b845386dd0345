// A mistake in the file or on the command line gets a complaint, and no report.
import server/scenarios { run_command }
import /src/fleet { hull, tug }
import ./tool { refusal, with_tool }

test "bad input gets a message and no report" with scenarios {
  with_tool(() => {
    expect run_command("nothing") == refusal("\"nothing\": no such file or folder")
    expect run_command("-", input: "{tug}\npart fin mass 0.5 at 0 0 0")
      == refusal("line 5: 0.5 isn't a whole number")
    for input in ["", "part sticker mass 0 at 0 0 0\nthruster main at 0 0 0 push 1 0 0\n"] {
      expect run_command("-", input: input)
        == refusal("the ship weighs nothing, so add a line like this: part hull mass 40 at 0 0 0")
    }

    expect run_command("tug --broken lefty")
      == refusal("--broken: there's no thruster called lefty")
    expect run_command("").exit_code == 2
  })
}

test "a thruster that a comment would hide is pointed out" with scenarios {
  with_tool(() => {
    expect run_command("-", input: "{hull}# brakes\rthruster brake at 2 0 0 push -1 0 0\n")
      == refusal(
        "line 2: an unusual line break in this comment hides what follows, so use LF or CR LF line"
          + " endings"
      )
  })
}

test "only the first mistake is pointed out" with scenarios {
  input = """
    {hull}thruster main at 0 0 0 push 1 0 0
    thruster MAIN at 1 0 0 push 1 0 0
    part fin mass -1 at 0 0 0
    """
  with_tool(() => {
    expect run_command("-", input: input)
      == refusal("line 3: there's already a thruster called MAIN")
  })
}

test "a bad spot, a bad push or too many places gets a message and no report" with scenarios {
  spots = List.filled_by(51, x => "\nspot at {x} 0 0").join("")
  with_tool(() => {
    expect run_command("- --suggest 4", input: "{tug}\nspot at 3 0 0\nspot at 0 2 0 push sideways")
      == refusal("line 6: sideways isn't forward, back, left, right, up or down")
    expect run_command("- --suggest 4", input: "{tug}{spots}") == refusal(
      "--suggest: there are 51 different places to try, but the limit is 50, so pick fewer with"
        + " spot lines"
    )
    expect run_command("-", input: "{tug}{spots}") == run_command("tug")

    for push in ["0", "-0", "-3", "1.5", "1e3", "lots", "''", "' 4'", ""] {
      ran = run_command("tug --suggest {push}")
      expect ran.exit_code == 2 and ran.stdout == "" and ran.stderr.contains("--suggest")
    }
  })
}

test "a bad N gets a complaint that names its option, and no report" with scenarios {
  with_tool(() => {
    for (option, other) in [("--force", "--torque"), ("--torque", "--force")] {
      for number in ["0", "-0", "-3", "2.5", "1/2", "1e3", "lots", "''", "' 4'", ""] {
        for before in ["", "{other} 8"] {
          ran = run_command("tug {before} {option} {number}")
          expect ran.exit_code == 2 and ran.stdout == ""
          expect ran.stderr.contains(option) and not ran.stderr.contains(other)
        }
      }
    }
  })
}

test "an option that takes a number is refused if it's given twice" with scenarios {
  with_tool(() => {
    for option in ["--force", "--torque", "--suggest"] {
      for first in ["abc", "0", "5", "8"] {
        for again in ["{option} 8", "{option}=8", "-b left {option} 8", "{option} abc"] {
          ran = run_command("{option} {first} tug {again}")
          expect ran.exit_code == 2 and ran.stdout == "" and ran.stderr.contains(option)
        }
      }
    }
  })
}

test "a damaged file is reported on or refused" (position: u16, new_byte: u8?) with scenarios {
  var input = copy tug.bytes
  index = Int(position) % input.size
  if new_byte is some(byte) { input[index] = byte } else { input.truncate(index) }
  with_tool(() => {
    ran = run_command("-", input: input)
    if ran.exit_code == 2 {
      expect ran.stdout == "" and ran.stderr.starts_with("steer: ")
    } else {
      expect ran.stdout.starts_with("Can it steer? ") and ran.stderr == ""
    }
  })
}
