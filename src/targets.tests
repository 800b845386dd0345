import ./fleet { amount, ship_from, ship_with, tug_with_brake }
import ./solver { solve }

// Returns the exact Strength, and then each throttle.
fn flown(ship: Ship, maneuver: Maneuver, targets: Targets) -> Text {
  mix = targets.apply(solve(ship, maneuver) else panic("it's possible"), ship, maneuver)
  throttles = List.filled_by(mix.shares.size, at => "{mix.throttle(at)}")
  "{mix.strength(ship, maneuver)} at {throttles.join(" ")}"
}

fn force(number: Int) -> Targets { Targets { force: amount(number) } }

fn torque(number: Int) -> Targets { Targets { torque: amount(number) } }

fn braked_tug() -> Ship { ship_from(tug_with_brake) }

test "every throttle is turned down by one factor" {
  expect flown(braked_tug(), :forward, force(8)) == "8 at 5/6 1/2 0"
  expect flown(braked_tug(), :back, force(3)) == "3 at 0 1/8 3/4"
  expect flown(braked_tug(), :yaw_right, torque(2)) == "2 at 1/3 0 2/5"
}

test "a force leaves the spins alone, and a torque the slides" {
  expect flown(braked_tug(), :yaw_right, force(1)) == "5 at 5/6 0 1"
  expect flown(braked_tug(), :forward, torque(1)) == "48/5 at 1 3/5 0"
}

test "a mix is never turned up" {
  for number in [4, 5, 1000] {
    expect flown(braked_tug(), :back, force(number)) == "4 at 0 1/6 1"
  }

  for number in [5, 6, 1000] {
    expect flown(braked_tug(), :yaw_right, torque(number)) == "5 at 5/6 0 1"
  }
}

test "a Strength that only rounds to the target isn't taken for it" {
  just_over = ship_with(["at 0 1 0 push 7 0 0", "at 0 -1000 0 push 9 0 0"])
  expect flown(just_over, :forward, force(7)) == "7 at 1000/1001 1/1287"
  just_under = ship_with(["at 0 1 0 push 1000 0 0", "at 0 -1001 0 push 9 0 0"])
  expect flown(just_under, :forward, force(1001)) == "1002000/1001 at 1 1000/9009"
}
