import ./breakdowns { working_ship }
import ./fleet { hull_with }

// Each added thruster as its name, its place and its push.
fn added_to(lines: Str, broken: [Text] = []) -> List<Text> {
  blueprint = hull_with(lines)
  plan = Plan.of(blueprint, Survey.of(working_ship(blueprint, broken)), Integer.from_int(2))
  plan.added.map(new => {
    (at, push) = (new.place, new.push)
    "{new.name} {at.x} {at.y} {at.z}, {push.x} {push.y} {push.z}"
  })
}

test "nothing is added if there's no choice, or none that gains a maneuver" {
  expect added_to("") == []
  expect added_to("spot at 0 1 0 push forward") == []
  expect added_to("thruster main at 0 0 0 push 1 0 0\nspot at 0 0 0 push forward") == []
}

test "a broken thruster's place can be used again, but not its name" {
  expect added_to("thruster New-1 at 0 0 0 push 1 0 0\nspot at 0 0 0 push forward", ["new-1"])
    == ["new-2 0 0 0, 2 0 0"]
  expect added_to("thruster main at 0 0 0 push 1 0 0", ["main"]).size == 6
}

test "thrusters that only work as a pair are found, in the file's order" {
  expect added_to("spot at 1 0 0 push left\nspot at 0 5 5 push forward\nspot at -1 0 0 push right")
    == ["new-1 1 0 0, 0 2 0", "new-2 -1 0 0, 0 -2 0"]
}

test "the strongest choice is taken, though the others would round to the same Strength" {
  far = "1" + "0".repeat(30)
  spots = ["{far}1", "{far}3", "{far}2"].map(x => "spot at {x} 0 0 push left\n").join("")
  expect added_to("thruster tail at 0 0 0 push 0 -9 0\n{spots}").has("new-1 {far}3 0 0, 0 2 0")
}
