// These tests read the printed report as the user would, and try what it says.
import big { Integer }
import ./breakdowns { working_ship }
import ./fleet { amount, ship_from, ship_with }
import ./fractions { Fraction }
import ./model { Design, bristling_design, titles }
import ./printout { Burn, Firing, Printout, Strength }
import ./ship_file

fn report_on(ship: Ship, targets: Targets = Targets {}) -> Printout {
  Printout(write(Survey.of(ship), [], none, targets))
}

fn number(text: Str) -> Integer { Integer.parse_decimal(text) else panic("not a number") }

fn read_throttle(text: Str) -> (Integer, Integer) {
  (above, below) = text.cut('/')
  (number(above), number(below else "1"))
}

fn listed(report: Printout, title: Str) -> Firing {
  report.firing(title) else panic("it isn't in the firing table")
}

// Fires the thrusters that the table lists for a maneuver, and returns the model's six outputs.
fn fly(design: Design, firing: Firing) -> List<Fraction> {
  var totals = List.filled(6, Fraction(number("0"), number("1")))
  for burn in firing.burns {
    (top, bottom) = read_throttle(burn.throttle)
    expect top.sign() > 0 and top.compare(bottom) <= 0
    output = design.outputs()[burn.thruster[1..].to_int() else panic("not a thruster")]
    for motion, edit total in totals {
      added = top.mul_int(output[motion]).mul(total.denominator)
      total = Fraction(total.numerator.mul(bottom).add(added), total.denominator.mul(bottom))
    }
  }

  totals
}

test "the printed throttles are in range, and fly each maneuver with no side effects" {
  var flown = 0
  for seed in 0..60 {
    design = bristling_design(u64(seed))
    report = report_on(ship_from(design.file()))
    for at, title in titles {
      expect report.missing().has(title) == (report.firing(title) is none)
      firing = report.firing(title) else continue
      var expected = List.filled(6, 0)
      expected[at / 2] = if at % 2 == 0 { 1 } else { -1 }
      expect fly(design, firing).map(total => total.numerator.sign()) == expected
      flown += 1
    }
  }

  expect 300 < flown < 720
}

// True if a number such as 12.5, ~66.7 or <0.1 is an honest way to show `top / bottom`.
fn is_shown_as(top: Integer, bottom: Integer, shown: Str) -> Bool {
  is_tiny = top.mul_int(10).compare(bottom) < 0
  if is_tiny or shown == "<0.1" { return is_tiny and shown == "<0.1" }

  (whole, tenth) = shown.trim_prefix("~").cut('.')
  error = number("{whole}{tenth else "0"}").mul(bottom).sub(top.mul_int(10)).abs()
  error.mul_int(2).compare(bottom) <= 0 and shown.starts_with("~") != error.is_zero()
}

test "each printed strength is the force or torque that the printed throttles make" {
  var slides = 0, spins = 0
  for seed in 0..60 {
    design = bristling_design(u64(seed))
    report = report_on(ship_from(design.file()))
    for at, title in titles {
      if report.missing().has(title) { continue }
      firing = listed(report, title)
      Strength { kind, number: strength } = firing.strength
      total = fly(design, firing)[at / 2]
      if title.starts_with("slide") {
        expect kind == "force" and is_shown_as(total.numerator.abs(), total.denominator, strength)
        slides += 1
      } else {
        // The model's torques are multiplied by the ship's mass.
        bottom = total.denominator.mul_int(design.parts.sum(part => part.0))
        expect kind == "torque" and is_shown_as(total.numerator.abs(), bottom, strength)
        spins += 1
      }
    }
  }

  expect slides > 150 and spins > 150
}

// Returns the name and the exact throttle of each thruster that fires, multiplied by `factor`.
fn throttles_times(factor: Fraction, firing: Firing) -> List<(Text, Fraction)> {
  firing.burns.map(burn => {
    (top, bottom) = read_throttle(burn.throttle)
    (copy burn.thruster, Fraction(top.mul(factor.numerator), bottom.mul(factor.denominator)))
  })
}

test "with targets, the same mixes give N or else all that they can, and the table says which" {
  set_time_limit(120s)
  one = Fraction(number("1"), number("1"))
  var reached = 0, fell_short = 0
  for seed in 0..60 {
    design = bristling_design(u64(seed))
    ship = ship_from(design.file())
    (force, torque) = (1 + seed % 13, 1 + seed * 2)
    plain = report_on(ship)
    report = report_on(ship, Targets { force: amount(force), torque: amount(torque) })
    expect report.missing() == plain.missing()
    for at, title in titles {
      if plain.missing().has(title) { continue }
      (strongest, firing) = (listed(plain, title), listed(report, title))

      // The model's torques are multiplied by the ship's mass.
      (target, unit) = if at < 6 { (force, 1) } else { (torque, design.parts.sum(part => part.0)) }
      most = fly(design, strongest)[at / 2]
      needed = Fraction(most.denominator.mul_int(target * unit), most.numerator.abs())
      factor = if needed.is_above(one) { one } else { needed }
      expect throttles_times(one, firing) == throttles_times(factor, strongest)

      strength = firing.strength.number
      total = fly(design, firing)[at / 2]
      expect is_shown_as(total.numerator.abs(), total.denominator.mul_int(unit), strength)
      if needed.is_above(one) {
        fell_short += 1
      } else {
        expect strength == "{target}"
        reached += 1
      }
    }
  }

  expect reached > 100 and fell_short > 100
}

test "each printed power is the exact throttle as a percentage" {
  var rounded = 0
  for seed in 0..60 {
    report = report_on(ship_from(bristling_design(u64(seed)).file()))
    for burn in report.firings().flat_map(firing => firing.burns) {
      (top, bottom) = read_throttle(burn.throttle)
      expect burn.power.strip_suffix("%") is some(percent)
        and is_shown_as(top.mul_int(100), bottom, percent)
      if burn.power.starts_with("~") { rounded += 1 }
    }
  }

  expect rounded > 1000
}

test "breaking a thruster costs exactly the maneuvers that were printed beside it" {
  set_time_limit(120s)
  var losses = 0
  for seed in 0..20 {
    blueprint = ship_file.parse(bristling_design(u64(seed)).file())
    before = report_on(working_ship(blueprint, []))
    warnings = before.lines(:vital)
    for thruster in blueprint.thrusters {
      after = report_on(working_ship(blueprint, [thruster.name]))
      lost = after.missing().filter(title => not before.missing().has(title))
      for title in titles {
        is_lost = lost.has(title)
        expect is_lost
          == warnings.any(line => line.starts_with("  {thruster.name} ") and line.contains(title))
        if is_lost { losses += 1 }
      }
    }
  }

  expect losses > 50
}

test "a ship with no thrusters has nothing to fire or to lose" {
  report = report_on(ship_from("part rock mass 1 at 0 0 0"))
  expect report.section(:verdict) == "Can it steer? No. It can do 0 of the 12 maneuvers."
  expect report.lines(:firing) == ["  none"]
  expect report.missing() == titles
  expect report.lines(:vital) == ["  none"]
}

test "a long firing table has a whole row for every thruster" {
  firing = listed(report_on(ship_with(List.filled(1200, "at 0 0 0 push 1 0 0"))), "slide forward")
  expect firing.strength == Strength { kind: "force", number: "1200" }
  expect firing.burns.size == 1200
  for at, burn in firing.burns {
    expect burn == Burn { thruster: "t{at}", power: "100%", throttle: "1" }
  }
}
