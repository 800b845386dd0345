// What --broken does to the report.
import server/scenarios { run_command }
import /src/fleet { scout }
import ./tool { with_tool }

test "breaking a vital thruster costs just the maneuvers that were listed for it" with scenarios {
  with_tool(() => {
    expect run_command("-", input: scout).stdout.contains("  brake         needed to slide back\n")
    ran = run_command("- --broken brake", input: scout)
    expect ran.exit_code == 1
    expect ran.stdout.contains("It can do 11 of the 12 maneuvers.\nBroken thrusters: brake\n")
    expect ran.stdout.contains(
      "Missing maneuvers\n  slide back  no thruster pushes the ship this way\n\n"
    )
    expect ran.stdout.count("brake") == 1
  })
}

test "either main engine can go, but not both" with scenarios {
  with_tool(() => {
    expect run_command("- -b main-left", input: scout).exit_code == 0
    expect run_command("- -b main-right", input: scout).exit_code == 0
    ran = run_command("- -b main-left -b main-right", input: scout)
    expect ran.exit_code == 1 and ran.stdout.contains("\nBroken thrusters: main-left, main-right\n")
  })
}

// A name that comes from a list with CR LF line endings still has its CR.
test "a stray CR in a broken thruster's name doesn't garble the report" with scenarios {
  with_tool(() => {
    ran = run_command("- -b 'main-left\r' -b brake", input: scout)
    expect ran.stdout.contains("\nBroken thrusters: main-left, brake\n")
  })
}

// One way to type the name of one of the tug's thrusters.
data Spelling { is_left: Bool, in_capitals: Bool, before: Padding, after: Padding }
type Spellings = List<Spelling> where it.size <= 4

table Padding | text: Str {
  nothing     | ""
  space       | " "
  tab         | "\t"
  cr          | "\r"
  lf          | "\n"
  separator   | "\u{2028}"
}

fn Spelling.typed(self) -> Text {
  name = if @is_left { "left" } else { "right" }
  "{@before.text}{if @in_capitals { name.upper_ascii() } else { name }}{@after.text}"
}

test "only which thrusters are broken matters, not how they're typed" (spellings: Spellings)
    with scenarios {
  var names = List<Text>()
  if spellings.any(spelling => spelling.is_left) { names.push("left") }
  if spellings.any(spelling => not spelling.is_left) { names.push("right") }
  with_tool(() => {
    ran = run_command("tug{spellings.map(spelling => " -b '{spelling.typed()}'").join("")}")
    expect ran == run_command("tug{names.map(name => " -b {name}").join("")}")
    expect ran.stdout.lines()[1]
      == if names.is_empty() { "" } else { "Broken thrusters: {names.join(", ")}" }
  })
}
