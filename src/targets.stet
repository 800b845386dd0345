// Turns a mix down to the Strength that she asked for.
import ./amounts { Amount }
import ./fractions { Fraction }
import ./maneuvers { Maneuver }
import ./mixes { Mix }
import ./ships { Ship }

// The Strength that she wants of the slides, and of the spins. None leaves them at their strongest.
pub data Targets { force: Amount? = none, torque: Amount? = none }

// Returns the mix that she's to fly by, given the strongest one.
pub fn Targets.apply(self, strongest: Mix, ship: Ship, maneuver: Maneuver) -> Mix {
  require strongest.shares.size == ship.thrusters.size

  target = (if maneuver.motion.is_spin { @torque } else { @force }) else return strongest
  strength = strongest.strength(ship, maneuver)
  wanted = target.number.mul(strength.denominator)

  // Turning the strongest mix up would take a throttle above full power.
  if wanted.compare(strength.numerator) >= 0 { return strongest }
  strongest.times(Fraction(wanted, strength.numerator))
}
