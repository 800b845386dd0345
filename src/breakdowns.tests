import ./fleet { hull_with, thruster_lines }

test "broken thrusters are left out, however they're capitalized" {
  blueprint = hull_with(thruster_lines(List.filled_by(3, at => "at 0 0 0 push {at + 1} 0 0")))
  whole = working_ship(blueprint, [])
  expect whole.thrusters == blueprint.thrusters
  working = working_ship(blueprint, ["T0", "t2", "t0"])
  expect working.thrusters == [whole.thrusters[1]] and working.effects == [whole.effects[1]]
  expect working_ship(blueprint, ["t1", "t3"]) fails NoSuchThruster { name: "t3" }
}

test "breaking a thruster spares those whose names only begin alike" {
  blueprint = hull_with(thruster_lines(List.filled(12, "at 0 0 0 push 1 0 0")))
  expect working_ship(blueprint, ["t1"]).thrusters
    == blueprint.thrusters[..1] + blueprint.thrusters[2..]
  expect working_ship(blueprint, ["t"]) fails NoSuchThruster { name: "t" }
}
