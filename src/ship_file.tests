import ./fleet { hull, ship_from }

test "parts and thrusters are read in any order, around comments and blank lines" {
  blueprint = parse("\u{feff}# Mine\r\nthruster Fusée at -1 +2 3\tpush 4 5 -6 # big\r\n\r\n{hull}")
  expect blueprint.parts == [Part { mass: Integer.from_int(1), position: Vector.of(0, 0, 0) }]
  expect blueprint.thrusters
    == [Thruster { name: "Fusée", place: Vector.of(-1, 2, 3), push: Vector.of(4, 5, -6) }]
}

test "any whole numbers are read back exactly" (mass: u32, x: Int, y: Int, z: Int) {
  blueprint =
    parse("{hull}part p mass {mass} at {x} {y} {z}\nthruster t at {y} {z} {x} push {z} {x} {y}")
  expect blueprint.parts[1] == Part { mass: Integer.from_int(mass), position: Vector.of(x, y, z) }
  expect blueprint.thrusters[0].place == Vector.of(y, z, x)
  expect blueprint.thrusters[0].push == Vector.of(z, x, y)
}

test "a number can be as long as she likes" {
  digits = "9".repeat(6000)
  expect "{ship_from("part star mass {digits} at 0 0 0").balance.mass}" == digits
}

fn as_third_line(line: [u8]) -> List<u8> {
  concat([hull, "thruster main at 0 0 0 push 1 0 0\n", line])
}

fn mistake_in(line: [u8]) -> Mistake? {
  _ = parse(as_third_line(line)) catch problem {
    :on_line(3, mistake) = problem else panic("the wrong line was blamed")
    return mistake
  }

  none
}

test "each kind of mistake is blamed on its line" {
  expect mistake_in([0xff]) == :not_utf8
  expect mistake_in("engine a at 0 0 0 push 1 0 0") == :unknown_line("engine")
  expect mistake_in("part wing mass 1 at 0 0") == :bad_part
  expect mistake_in("part left wing mass 1 at 0 0 0") == :bad_part
  expect mistake_in("thruster a at 0 0 0 push 1 0 0 0") == :bad_thruster
  expect mistake_in("thruster a push 1 0 0 at 0 0 0") == :bad_thruster
  expect mistake_in("thruster a at 0 0.5 0 push 1 0 0") == :not_whole("0.5")
  expect mistake_in("part wing mass 1,000 at 0 0 0") == :not_whole("1,000")
  expect mistake_in("part balloon mass -1 at 0 0 0") == :negative_mass
  expect mistake_in("thruster a\u{1b}[2J at 0 0 0 push 1 0 0") == :unprintable_name
  expect mistake_in("thruster MAIN at 1 0 0 push 1 0 0") == :repeated_name("MAIN")
}

test "a spot allows all six directions, or just those that it names" {
  expect parse("spot at 2 1 0\n{hull}spot at -3 5 0 push down up down # not left").spots == [
    Spot { place: Vector.of(2, 1, 0), directions: [:forward, :back, :left, :right, :up, :down] },
    Spot { place: Vector.of(-3, 5, 0), directions: [:up, :down] },
  ]
}

test "a bad spot is blamed on its line" {
  rest = each("", "at 1 2", "at 1 2 3 4", "nose at 1 2 3", "at 1 2 3 up", "at 1 2 3 push # up")
  expect mistake_in("spot {rest}") == :bad_spot
  expect mistake_in("spot at 1 2.5 3") == :not_whole("2.5")
  expect mistake_in("spot at 1 2 3 push 0 0 1") == :not_a_direction("0")
  expect mistake_in("spot at 1 2 3 push up Down") == :not_a_direction("Down")
  expect mistake_in("spot at 1 2 3 push up push down") == :not_a_direction("push")
}

test "a weightless part and a thruster with no push are allowed" {
  expect mistake_in("part sticker mass 0 at 9 9 9") is none
  expect mistake_in("thruster dummy at 1 0 0 push 0 0 0") is none
}

test "every part line counts, even an exact repeat" {
  dish = "part dish mass 1 at 0 1 0\n"
  balance = ship_from("{hull}{dish}{dish}").balance
  expect "{balance.mass} at {balance.along(:y)}" == "3 at 2/3"
}

test "a ship needs some mass" {
  expect parse("") fails :weightless
  expect parse("part sticker mass 0 at 0 0 0") fails :weightless
}

// An editor may start a new line at any of these, so what follows wouldn't look like a comment.
test "a comment never swallows a thruster after an unusual line break" {
  line_break = each("\r", "\u{b}", "\u{c}", "\u{85}", "\u{2028}", "\u{2029}")
  thruster = "thruster brake at 0 0 0 push -1 0 0"
  expect mistake_in("# brakes{line_break}{thruster}") == :break_in_comment
  expect mistake_in("part fin mass 1 at 0 0 0 #{line_break}{thruster}\r") == :break_in_comment
  expect mistake_in("{thruster} # nothing follows{line_break} \r") is none
}

// The claims take the library's word for what a number is, and for which names are the same.
test "nothing but a sign and digits is taken for a number" {
  word =
    each("-", "+", "--1", "+-1", "1-", "1e3", "1_000", "0x10", "1/2", "1.", "\u{2212}1", "\u{ff11}")
  expect mistake_in("thruster a at 0 0 0 push 0 0 {word}") == :not_whole(word)
}

test "a number's leading zeros, and the sign of zero, make no difference" {
  blueprint = parse("{hull}part p mass -0 at 010 -007 +0")
  expect blueprint.parts[1] == Part { mass: Integer.from_int(0), position: Vector.of(10, -7, 0) }
}

test "a name is repeated however its accent was typed, but not if it has none" {
  rest = "at 0 0 0 push 1 0 0\n"
  first = "{hull}thruster fus\u{e9}e {rest}"
  expect parse("{first}thruster FUSE\u{301}E {rest}") fails :on_line(3, :repeated_name(_))
  expect parse("{first}thruster fusee {rest}").thrusters.size == 2
}

fn complaint_about(line: [u8]) -> Text {
  Problem.on_line(3, mistake_in(line) else panic("it's a mistake")).message(as_third_line(line))
}

test "each complaint says what's wrong" {
  expect complaint_about([0xff]) == "line 3: this isn't UTF-8 text"
  expect complaint_about("#\rpart").starts_with("line 3: an unusual line break in this comment")
  expect complaint_about("Thruster")
    == "line 3: a line starts with part, thruster or spot, but this one starts with Thruster"
  expect complaint_about("part").starts_with("line 3: write a part like this")
  expect complaint_about("thruster").starts_with("line 3: write a thruster like this")
  expect complaint_about("spot").starts_with("line 3: write a spot like this")
  expect complaint_about("spot at 0 2 0 push sideways")
    == "line 3: sideways isn't forward, back, left, right, up or down"
  expect complaint_about("part p mass -1 at 0 0 0") == "line 3: a mass can't be negative"
  expect complaint_about("thruster \u{7} at 0 0 0 push 1 0 0")
    == "line 3: this name has a character that can't be printed"
  expect complaint_about("thruster Main at 0 0 0 push 1 0 0")
    == "line 3: there's already a thruster called Main"
}

test "a thruster whose name has a # is told to leave that out" {
  expect complaint_about("thruster jet#1 at 0 0 0 push 1 0 0")
    == "line 3: write a thruster like this, with a one-word name and no #:"
      + " thruster main at -5 0 0 push 9 0 0"
}

test "wherever a # cuts a name, the advice mentions it, and its example is accepted" {
  (kind, rest) = each(("part", "mass 1 at 0 0 0"), ("thruster", "at 0 0 0 push 1 0 0"))
  name = each("", "jet", "7", "at", "fus\u{e9}e") + "#" + each("", "1", "#", "left")
  (advice, some(example)) =
    complaint_about("{kind} {name} {rest}").cut_last(':') else panic("it has no example")
  expect advice == "line 3: write a {kind} like this, with a one-word name and no #"
  expect example.starts_with(" {kind} ") and parse("{hull}{example}").parts.size > 0
}
