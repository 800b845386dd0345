import ./fleet { lopsided, mix, try_mix }

fn passes(shares: [Int], full: Int, maneuver: Maneuver) -> Bool {
  mix(shares, full).check_pure(lopsided(), maneuver)
}

test "a throttle can't be negative or above full power" {
  expect try_mix([0, 3], 3) is not none
  expect try_mix([-1, 3], 3) is none
  expect try_mix([0, 4], 3) is none
  expect try_mix([0, 0], 0) is none
}

test "a balanced mix is pure, in its own direction alone" {
  for maneuver in Maneuver.all { expect passes([3, 1], 3, maneuver) == (maneuver == :forward) }
}

test "nearly balanced isn't pure" {
  expect not passes([1_000_000_000, 333_333_333], 1_000_000_000, :forward)
}

test "doing nothing isn't pure, and nor is a mix for another ship" {
  expect not passes([0, 0], 1, :forward)
  expect not passes([3, 1, 0], 3, :forward)
}
