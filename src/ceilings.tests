import ./fleet { lopsided, mix }

fn weights(numbers: [Int]) -> Weights {
  Weights.of(motion => Integer.from_int(numbers[Int(motion)]))
}

test "the right weights rule out a maneuver" {
  expect weights([-1, 0, 0, 0, 0, 0]).show_impossible(lopsided(), :back, none)
  expect weights([-3, 0, 0, 0, 0, 1]).show_impossible(lopsided(), :yaw_left, none)
  expect weights([1, 0, 0, 0, 0, 1]).show_impossible(lopsided(), :forward, 1)
}

test "no weights rule out a possible maneuver" (numbers: [i8; 6]) {
  expect not weights(numbers.map(n => Int(n))).show_impossible(lopsided(), :forward, none)
}

test "weights that ignore the wanted motion show nothing" {
  expect not weights([0; 6]).show_impossible(lopsided(), :back, none)
  expect not weights([0; 6]).show_strongest(mix([3, 1], 6), lopsided(), :forward)
}

test "only the strongest mix reaches the ceiling" {
  evidence = weights([3, 0, 0, 0, 0, -1])
  expect evidence.show_strongest(mix([3, 1], 3), lopsided(), :forward)
  expect not evidence.show_strongest(mix([3, 1], 4), lopsided(), :forward)
}
