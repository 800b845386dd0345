// Finds the point where a ship's parts balance.
import big { Integer }
import ./fractions { Fraction }
import ./vectors { Axis, Vector }

pub data Part { mass: Integer, position: Vector }

pub spec fn total_mass(parts: [Part]) -> Int { parts.sum(part => part.mass.value()) }

pub spec fn total_moment(parts: [Part], axis: Axis) -> Int {
  parts.sum(part => part.mass.value() * part.position.value(axis))
}

// The balance point is `moment / mass`. It's kept undivided so that the physics stays in whole
// numbers.
pub type Balance { pub readonly mass: Integer, pub readonly moment: Vector }
  claim @mass.value() > 0

pub spec fn Balance.is_of(self, parts: [Part]) -> Bool {
  @mass.value() == total_mass(parts)
    and every axis: Axis { @moment.value(axis) == total_moment(parts, axis) }
}

// Returns none if the parts weigh nothing.
pub fn Balance.of(parts: [Part]) -> Balance? {
  claim (result is not none) == (total_mass(parts) > 0)
  claim if result is some(balance) { balance.is_of(parts) }

  var mass = Integer.from_int(0), moment = Vector.of(0, 0, 0)
  for at, part in parts {
    invariant mass.value() == total_mass(parts[..at])
    invariant every axis: Axis { moment.value(axis) == total_moment(parts[..at], axis) }

    mass = mass.add(part.mass)
    moment = moment.add(part.position.times(part.mass))
  }

  if mass.sign() > 0 { Balance { mass, moment } } else { none }
}

// Returns one coordinate of the balance point.
pub fn Balance.along(self, axis: Axis) -> Fraction {
  claim result.is_ratio(@moment.value(axis), @mass.value())

  Fraction(@moment.along(axis), @mass)
}

// A ship that's held at its balance point doesn't tip: the parts' leverage around it cancels out.
pub proof fn does_not_tip(parts: [Part], balance: Balance, axis: Axis) {
  require balance.is_of(parts)
  claim leverage(parts, axis, balance.moment.value(axis), balance.mass.value()) == 0

  leverage_from_totals(parts, axis, balance.moment.value(axis), balance.mass.value())
}

// Each mass times its distance from `top / bottom`, added up and multiplied by `bottom`.
pub spec fn leverage(parts: [Part], axis: Axis, top: Int, bottom: Int) -> Int {
  parts.sum(part => part.mass.value() * (part.position.value(axis) * bottom - top))
}

proof fn leverage_from_totals(parts: [Part], axis: Axis, top: Int, bottom: Int) {
  claim leverage(parts, axis, top, bottom)
    == total_moment(parts, axis) * bottom - total_mass(parts) * top
}
