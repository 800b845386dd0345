import ./fleet { lopsided, ship_with }

fn throttles(ship: Ship, maneuver: Maneuver) -> Text? {
  mix = try solve(ship, maneuver)
  List.filled_by(ship.thrusters.size, at => "{mix.throttle(at)}").join(" ")
}

test "a lopsided ship throttles its outer thruster down" {
  for maneuver in Maneuver.all {
    expect throttles(lopsided(), maneuver) == if maneuver == :forward { "1 1/3" } else { none }
  }
}

test "a ship with no thrusters, or only a dummy, can do nothing" {
  expect solve(ship_with([]), each(Maneuver.all)) is none
  expect solve(ship_with(["at 1 2 3 push 0 0 0"]), each(Maneuver.all)) is none
}

test "the spins are named as a pilot would name them" {
  left_wing_up = ship_with(["at 0 1 0 push 0 0 1", "at 0 -1 0 push 0 0 -1"])
  nose_up = ship_with(["at 1 0 0 push 0 0 1", "at -1 0 0 push 0 0 -1"])
  nose_left = ship_with(["at 1 0 0 push 0 1 0", "at -1 0 0 push 0 -1 0"])
  expect throttles(left_wing_up, :roll_right) == "1 1"
  expect throttles(nose_up, :pitch_up) == "1 1"
  expect throttles(nose_left, :yaw_left) == "1 1"
}

test "thrusters don't fire just to cancel each other" {
  ship = ship_with([
    "at 0 0 0 push 0 1 0",
    "at 0 0 0 push 1 -1 0",
    "at 0 0 0 push 0 4 0",
    "at 0 0 0 push 0 -1 0",
  ])
  expect throttles(ship, :forward) == "0 1 1/4 0"
}

test "the tiniest side effect makes a maneuver impossible, until it can be canceled" {
  huge = "1" + "0".repeat(40)
  skewed = "at 0 0 0 push {huge} 1 0"
  expect throttles(ship_with([skewed]), :forward) is none
  expect throttles(ship_with([skewed, "at 0 0 0 push 0 -{huge} 0"]), :forward) == "1 1/{huge}"
}
