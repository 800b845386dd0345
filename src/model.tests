// A slow, plain model of the spec, which calls nothing of the program's.
//
// The mixes with no side effects form a convex shape, so whatever is best is found at one of its
// corners. At a corner, each thruster is off, at full power, or fixed by the need to cancel the
// side effects. The model tries every such choice.
import random

// The maneuvers, in the order of `outputs`, with the positive direction first.
pub const titles: List<Text> = [
  "slide forward", "slide back", "slide left", "slide right", "slide up", "slide down",
  "roll right", "roll left", "pitch down", "pitch up", "yaw left", "yaw right",
]

pub data Design { parts: List<(Int, [Int; 3])>, thrusters: List<([Int; 3], [Int; 3])> }

// Returns a small ship. Most are flat or have straight thrusters, or they could seldom do anything.
pub fn random_design(seed: u64) -> Design {
  var rng = random.new(seed), design = Design { parts: [], thrusters: [] }
  is_flat = rng.below(3) > 0
  is_straight = not is_flat or rng.below(2) == 0
  for _ in 0..=rng.below(2) {
    design.parts.push((1 + rng.below(3), point(edit rng, 1, is_flat)))
  }

  for _ in 0..3 + rng.below(4) {
    var push = point(edit rng, 2, is_flat)
    if is_straight {
      push = [0; 3]
      push[rng.below(if is_flat { 2 } else { 3 })] = rng.below(5) - 2
    }

    design.thrusters.push((point(edit rng, 2, is_flat), push))
  }

  design
}

// Returns a ship with crooked thrusters all over it, which has too many for `corners`.
pub fn bristling_design(seed: u64) -> Design {
  var rng = random.new(seed), design = Design { parts: [], thrusters: [] }
  for _ in 0..3 {
    design.parts.push((1 + rng.below(50), point(edit rng, 9, false)))
  }

  for _ in 0..8 + rng.below(12) {
    design.thrusters.push((point(edit rng, 9, false), point(edit rng, 9, false)))
  }

  design
}

fn point(edit rng: random.Rng, reach: Int, is_flat: Bool) -> [Int; 3] {
  width = 2 * reach + 1
  [
    rng.below(width) - reach,
    rng.below(width) - reach,
    if is_flat { 0 } else { rng.below(width) - reach },
  ]
}

pub fn Design.file(self) -> Text {
  var text = ""
  for (mass, at) in @parts { text.add("part p mass {mass} at {at[0]} {at[1]} {at[2]}\n") }
  for number, (at, push) in @thrusters {
    text.add("thruster t{number} at {at[0]} {at[1]} {at[2]} push {push[0]} {push[1]} {push[2]}\n")
  }

  text
}

// Returns each thruster's force along x, y and z, and then its torque times the ship's mass. That's
// the sum of its torque around each part, weighted by the part's mass.
pub fn Design.outputs(self) -> List<[Int; 6]> {
  @thrusters.map(((place, push)) => {
    var output = [push[0], push[1], push[2], 0, 0, 0]
    for (mass, at) in @parts {
      for axis in 0..3 {
        (a, b) = ((axis + 1) % 3, (axis + 2) % 3)
        output[3 + axis] += mass * ((place[a] - at[a]) * push[b] - (place[b] - at[b]) * push[a])
      }
    }

    output
  })
}

// The throttles are `shares / full`, and they make `output / full` in the wanted motion.
pub data Corner { shares: List<Int>, full: Int, output: Int }

// Returns the corners that have no force or torque apart from number `wanted`, from 0 to 5.
pub fn Design.corners(self, wanted: Int) -> List<Corner> {
  outputs = @outputs()
  var corners = List<Corner>()
  for choice in 0..Int(3).pow(outputs.size) {
    settings = List.filled_by(outputs.size, at => choice / Int(3).pow(at) % 3)
    if corner_for(outputs, settings, wanted) is some(corner) { corners.push(corner) }
  }

  corners
}

// A setting is 0 for off, 1 for full power and 2 for a throttle that's to be solved for.
fn corner_for(outputs: [[Int; 6]], settings: [Int], wanted: Int) -> Corner? {
  unknowns = List.filled_by(settings.size, at => at).filter(at => settings[at] == 2)
  var equations = List<List<Int>>()
  for motion in 0..6 {
    if motion == wanted { continue }
    var equation = unknowns.map(at => outputs[at][motion]), fixed = 0
    for at, setting in settings {
      if setting == 1 { fixed += outputs[at][motion] }
    }

    equation.push(-fixed)
    equations.push(equation)
  }

  full = try eliminate(edit equations, unknowns.size)
  var shares = settings.map(setting => if setting == 1 { full } else { 0 }), output = 0
  for row, at in unknowns {
    shares[at] = equations[row][unknowns.size] * full / equations[row][row]
  }

  if shares.any(share => share < 0 or share > full) { return none }
  for at, share in shares { output += share * outputs[at][wanted] }
  Corner { shares, full, output }
}

// Leaves one unknown in each of the first equations, and returns a common denominator for them.
// Returns none unless there's exactly one solution.
fn eliminate(edit equations: List<List<Int>>, unknowns: Int) -> Int? {
  for column in 0..unknowns {
    found = try equations[column..].find_where(equation => equation[column] != 0)
    equations.swap(column, column + found)
    pivot = copy equations[column]
    for row, edit equation in equations {
      factor = equation[column]
      if row == column or factor == 0 { continue }
      var common = 0
      for at, edit term in equation {
        term = term * pivot[column] - pivot[at] * factor
        common = common.gcd(term)
      }

      if common > 1 {
        for edit term in equation { term /= common }
      }
    }
  }

  if equations[unknowns..].any(equation => equation[unknowns] != 0) { return none }
  var denominator = 1
  for row in 0..unknowns {
    denominator *= equations[row][row].abs() / denominator.gcd(equations[row][row])
  }

  denominator
}

fn fraction(top: Int, bottom: Int) -> Text {
  common = top.gcd(bottom)
  if common == bottom { "{top / common}" } else { "{top / common}/{bottom / common}" }
}

// Returns the line that gives the balance point.
pub fn Design.balance_line(self) -> Text {
  mass = @parts.sum(part => part.0)
  point = List.filled_by(3, axis => fraction(@parts.sum(part => part.0 * part.1[axis]), mass))
  "Balance point: x = {point[0]}, y = {point[1]}, z = {point[2]} (total mass {mass})"
}

// Returns, for each title, whether the ship can do it with these thrusters taken off.
pub fn Design.abilities(self, lost: [Int]) -> List<Bool> {
  var rest = Design { parts: @parts, thrusters: [] }
  for at, thruster in @thrusters {
    if not lost.has(at) { rest.thrusters.push(thruster) }
  }

  var abilities = List<Bool>()
  for wanted in 0..6 {
    corners = rest.corners(wanted)
    abilities.push(corners.any(corner => corner.output > 0))
    abilities.push(corners.any(corner => corner.output < 0))
  }

  abilities
}
