const hull = "part hull mass 1 at 0 0 0\n"

test "parts and thrusters are read in any order, around comments and blank lines" {
  ship = parse("\u{feff}# Mine\r\nthruster Fusée at -1 +2 3\tpush 4 5 -6 # big\r\n\r\n{hull}")
  expect ship.parts == [Part { mass: Integer.from_int(1), position: Vector.of(0, 0, 0) }]
  expect ship.thrusters
    == [Thruster { name: "Fusée", place: Vector.of(-1, 2, 3), push: Vector.of(4, 5, -6) }]
}

test "any whole numbers are read back exactly" (mass: u32, x: Int, y: Int, z: Int) {
  ship =
    parse("{hull}part p mass {mass} at {x} {y} {z}\nthruster t at {y} {z} {x} push {z} {x} {y}")
  expect ship.parts[1] == Part { mass: Integer.from_int(mass), position: Vector.of(x, y, z) }
  expect ship.thrusters[0].place == Vector.of(y, z, x)
  expect ship.thrusters[0].push == Vector.of(z, x, y)
}

test "a number can be as long as she likes" {
  digits = "9".repeat(6000)
  expect "{parse("part star mass {digits} at 0 0 0").balance.mass}" == digits
}

fn mistake_in(line: [u8]) -> Mistake? {
  _ = parse(concat([hull, "thruster main at 0 0 0 push 1 0 0\n", line])) catch problem {
    :on_line(3, mistake) = problem else panic("the wrong line was blamed")
    return mistake
  }

  none
}

test "each kind of mistake is blamed on its line" {
  expect mistake_in([0xff]) == :not_utf8
  expect mistake_in("engine a at 0 0 0 push 1 0 0") == :unknown_line("engine")
  expect mistake_in("part wing mass 1 at 0 0") == :bad_part
  expect mistake_in("part left wing mass 1 at 0 0 0") == :bad_part
  expect mistake_in("thruster a at 0 0 0 push 1 0 0 0") == :bad_thruster
  expect mistake_in("thruster a push 1 0 0 at 0 0 0") == :bad_thruster
  expect mistake_in("thruster a at 0 0.5 0 push 1 0 0") == :not_whole("0.5")
  expect mistake_in("part wing mass 1,000 at 0 0 0") == :not_whole("1,000")
  expect mistake_in("part balloon mass -1 at 0 0 0") == :negative_mass
  expect mistake_in("thruster a\u{1b}[2J at 0 0 0 push 1 0 0") == :unprintable_name
  expect mistake_in("thruster MAIN at 1 0 0 push 1 0 0") == :repeated_name("MAIN")
}

test "a weightless part and a thruster with no push are allowed" {
  expect mistake_in("part sticker mass 0 at 9 9 9") is none
  expect mistake_in("thruster dummy at 1 0 0 push 0 0 0") is none
}

test "a ship needs some mass" {
  expect parse("") fails :weightless
  expect parse("part sticker mass 0 at 0 0 0") fails :weightless
}

// An editor may start a new line at any of these, so what follows wouldn't look like a comment.
test "a comment never swallows a thruster after an unusual line break" {
  line_break = each("\r", "\u{b}", "\u{c}", "\u{85}", "\u{2028}", "\u{2029}")
  thruster = "thruster brake at 0 0 0 push -1 0 0"
  expect mistake_in("# brakes{line_break}{thruster}") == :break_in_comment
  expect mistake_in("part fin mass 1 at 0 0 0 #{line_break}{thruster}\r") == :break_in_comment
  expect mistake_in("{thruster} # nothing follows{line_break} \r") is none
}
