fn part(mass: Int, x: Int, y: Int, z: Int) -> Part {
  Part { mass: Integer.from_int(mass), position: Vector.of(x, y, z) }
}

fn balance_point(parts: [Part]) -> Text? {
  balance = try Balance.of(parts)
  Axis.all.map(axis => "{balance.along(axis)}").join(" ")
}

test "the balance point is nearer to the heavier part" {
  expect balance_point([part(3, 0, 0, 2), part(1, 4, -1, 2)]) == "1 -1/4 2"
}

test "a ship that weighs nothing has no balance point" {
  expect balance_point([]) is none
  expect balance_point([part(0, 1, 2, 3)]) is none
}

test "huge parts don't overflow" {
  huge = Int.max_value()
  expect balance_point([part(huge, huge, 0, 0), part(huge, huge, 1, 0)]) == "{huge} 1/2 0"
}
