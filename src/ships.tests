// Returns the force and the turning of one thruster, on a ship of mass 2 that balances at 1 0 0.
fn effect(place: Vector, push: Vector) -> Text {
  one = Integer.from_int(1)
  parts: List<Part> = [
    Part { mass: one, position: Vector.of(0, 0, 0) },
    Part { mass: one, position: Vector.of(2, 0, 0) },
  ]
  ship = Ship.of(parts, [Thruster { name: "only", place, push }]) else panic("it has mass")
  Motion.all.map(motion => "{ship.effects[0].on(motion)}").join(" ")
}

test "a thruster that pushes through the balance point doesn't turn the ship" {
  expect effect(Vector.of(-2, -3, -6), Vector.of(1, 1, 2)) == "1 1 2 0 0 0"
}

test "turning is measured around the balance point, and not around 0 0 0" {
  expect effect(Vector.of(0, 0, 0), Vector.of(0, 5, 0)) == "0 5 0 0 0 -10"
}

test "turning follows the right-hand rule" {
  expect effect(Vector.of(1, 1, 0), Vector.of(0, 0, 1)) == "0 0 1 2 0 0"
  expect effect(Vector.of(1, 0, 1), Vector.of(1, 0, 0)) == "1 0 0 0 2 0"
  expect effect(Vector.of(2, 0, 0), Vector.of(0, 1, 0)) == "0 1 0 0 0 2"
}
