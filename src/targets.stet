// Turns a mix down to the Strength that she asked for.
import ./amounts { Amount }
import ./fractions { Fraction }
import ./maneuvers { Maneuver }
import ./mixes { Mix }
import ./ships { Ship }

// The Strength that she wants of the slides, and of the spins. None leaves them at their strongest.
pub data Targets { force: Amount? = none, torque: Amount? = none }

// What a mix's `drive` has to be divided by, to give its force or torque.
spec fn scale(mix: Mix, ship: Ship, maneuver: Maneuver) -> Int {
  if maneuver.motion.is_spin {
    mix.full.value() * ship.balance.mass.value()
  } else {
    mix.full.value()
  }
}

// Positive if the mix's force or torque is above `target`, and zero if it's exactly that.
spec fn excess(mix: Mix, ship: Ship, maneuver: Maneuver, target: Amount) -> Int {
  mix.drive(ship, maneuver) - target.number.value() * scale(mix, ship, maneuver)
}

// Returns the mix that she's to fly by, given the strongest one.
pub fn Targets.apply(self, strongest: Mix, ship: Ship, maneuver: Maneuver) -> Mix {
  require strongest.shares.size == ship.thrusters.size
  spec asked = if maneuver.motion is :slide_x | :slide_y | :slide_z { @force } else { @torque }
  claim if asked is some(target) and excess(strongest, ship, maneuver, target) > 0 {
    excess(result, ship, maneuver, target) == 0
  } else {
    result == strongest
  }

  // Setting a strength never changes what fires or in what proportions, and adds no side effect.
  claim result.has_proportions_of(strongest)
  claim if strongest.is_pure(ship, maneuver) { result.is_pure(ship, maneuver) }

  target = (if maneuver.motion.is_spin { @torque } else { @force }) else return strongest
  strength = strongest.strength(ship, maneuver)
  wanted = target.number.mul(strength.denominator)
  spec top = strongest.drive(ship, maneuver)
  spec bottom = scale(strongest, ship, maneuver)
  proof strength.compares_as(top, bottom, target.number.value())

  // Turning the strongest mix up would take a throttle above full power.
  if wanted.compare(strength.numerator) >= 0 { return strongest }
  factor = Fraction(wanted, strength.numerator)
  mix = strongest.times(factor)
  proof mix.totals_multiply(strongest, factor.numerator.value(), mix.shares.size, ship)
  proof strength.times_is_whole(top, bottom, factor, target.number.value())
  mix
}
