import random
import ./fleet { lopsided, ship_from, ship_with }
import ./model { random_design }

fn throttles(ship: Ship, maneuver: Maneuver) -> Text? {
  mix = try solve(ship, maneuver)
  List.filled_by(ship.thrusters.size, at => "{mix.throttle(at)}").join(" ")
}

test "a lopsided ship throttles its outer thruster down" {
  for maneuver in Maneuver.all {
    expect throttles(lopsided(), maneuver) == if maneuver == :forward { "1 1/3" } else { none }
  }
}

test "a ship with no thrusters, or only a dummy, can do nothing" {
  expect solve(ship_with([]), each(Maneuver.all)) is none
  expect solve(ship_with(["at 1 2 3 push 0 0 0"]), each(Maneuver.all)) is none
}

test "the spins are named as a pilot would name them" {
  left_wing_up = ship_with(["at 0 1 0 push 0 0 1", "at 0 -1 0 push 0 0 -1"])
  nose_up = ship_with(["at 1 0 0 push 0 0 1", "at -1 0 0 push 0 0 -1"])
  nose_left = ship_with(["at 1 0 0 push 0 1 0", "at -1 0 0 push 0 -1 0"])
  expect throttles(left_wing_up, :roll_right) == "1 1"
  expect throttles(nose_up, :pitch_up) == "1 1"
  expect throttles(nose_left, :yaw_left) == "1 1"
}

test "thrusters don't fire just to cancel each other" {
  ship = ship_with([
    "at 0 0 0 push 0 1 0",
    "at 0 0 0 push 1 -1 0",
    "at 0 0 0 push 0 4 0",
    "at 0 0 0 push 0 -1 0",
  ])
  expect throttles(ship, :forward) == "0 1 1/4 0"
}

test "the tiniest side effect makes a maneuver impossible, until it can be canceled" {
  huge = "1" + "0".repeat(40)
  skewed = "at 0 0 0 push {huge} 1 0"
  expect throttles(ship_with([skewed]), :forward) is none
  expect throttles(ship_with([skewed, "at 0 0 0 push 0 -{huge} 0"]), :forward) == "1 1/{huge}"
}

test "a thruster with a spare isn't vital, even if the spare is weaker" {
  ship = ship_with(["at 0 1 0 push 9 0 0", "at 0 -3 0 push 9 0 0", "at 0 1 0 push 1 0 0"])
  expect vital_thrusters(ship, :forward) == [false, true, false]
  expect vital_thrusters(ship, :back) == [false, false, false]
}

test "matches the model on which thrusters are vital" {
  var vital = 0, spare = 0
  for seed in 0..300 {
    design = random_design(u64(seed))
    for finding in Survey.of(ship_from(design.file())).findings {
      maneuver = finding.maneuver
      pure =
        design.corners(Int(maneuver.motion)).filter(corner => corner.output * maneuver.sign > 0)
      for thruster in 0..design.thrusters.size {
        firing = pure.count(corner => corner.shares[thruster] > 0)
        expect finding.is_vital[thruster] == (firing > 0 and firing == pure.size)
        if finding.is_vital[thruster] { vital += 1 } else if firing > 0 { spare += 1 }
      }
    }
  }

  expect vital > 200 and spare > 200
}

test "matches the model on whether it's possible, how strong it is and its total throttle" {
  var possible = 0, trimmed = 0
  for seed in 0..300 {
    design = random_design(u64(seed))
    ship = ship_from(design.file())
    for maneuver in Maneuver.all {
      pure =
        design.corners(Int(maneuver.motion)).filter(corner => corner.output * maneuver.sign > 0)
      solved = solve(ship, maneuver)
      expect (solved is none) == pure.is_empty()
      mix = solved else continue

      shares = mix.shares.map(share => share.to_int() else panic("it's small"))
      full = mix.full.to_int() else panic("it's small")
      ours = pure.first_where(
        corner => corner.shares.map(n => n * full) == shares.map(n => n * corner.full)
      ) else panic("the mix isn't one of the model's")
      for other in pure {
        lead = ours.output.abs() * other.full - other.output.abs() * ours.full
        expect lead >= 0
        if lead == 0 {
          expect ours.shares.sum() * other.full <= other.shares.sum() * ours.full
        }
      }

      possible += 1
      if shares.any(share => 0 < share < full) { trimmed += 1 }
    }
  }

  expect possible > 400 and trimmed > 200  // The random ships aren't all hopeless or trivial.
}

// Thrusters on a tiny grid make for many ties, which is where a simplex search can go wrong. The
// solver panics if its answer doesn't pass the checks.
test "crowded ships get an answer" (seed: u64, count: u8) {
  var rng = random.new(seed)
  thrusters = List.filled_by(Int(count) % 40, _ => {
    cells = List.filled_by(6, _ => "{rng.below(3) - 1}")
    "at {cells[..3].join(" ")} push {cells[3..].join(" ")}"
  })

  _ = Survey.of(ship_with(thrusters))
}
