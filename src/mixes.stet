// Throttle mixes, and what it means for one to be pure.
import big { Integer }
import ./fractions { Fraction }
import ./maneuvers { Maneuver }
import ./ships { Motion, Ship }

// A throttle for each thruster, which is its share divided by `full`.
pub type Mix { pub readonly shares: List<Integer>, pub readonly full: Integer }
  claim @full.value() > 0
  // No throttle is ever negative or above full power.
  claim every share in @shares { 0 <= share.value() <= @full.value() }

spec fn are_throttles(shares: [Integer], full: Integer) -> Bool {
  full.value() > 0 and every share in shares { 0 <= share.value() <= full.value() }
}

// Returns none if a throttle is out of range.
pub fn Mix.of(take shares: List<Integer>, take full: Integer) -> Mix? {
  claim (result is not none) == are_throttles(old shares, old full)
  claim if result is some(mix) { mix.shares == old shares and mix.full == old full }

  is_in_range =
    full.sign() > 0 and shares.all(share => share.sign() >= 0 and share.compare(full) <= 0)
  if is_in_range { Mix { shares, full } } else { none }
}

pub fn Mix.fires(self, thruster: Int) -> Bool {
  claim result == (0 <= thruster < @shares.size and @shares[thruster].value() > 0)

  @shares.get(thruster) is some(share) and not share.is_zero()
}

// Which of the first `count` thrusters fire.
pub spec fn Mix.fired_of_first(self, count: Int) -> List<Int> {
  range_list(0, count).filter(at => 0 <= at < @shares.size and @shares[at].value() > 0)
}

// Returns the thrusters that fire.
pub fn Mix.fired(self) -> List<Int> {
  claim result == @fired_of_first(@shares.size)

  List.filled_by(@shares.size, thruster => thruster).filter(thruster => @fires(thruster))
}

pub fn Mix.throttle(self, thruster: Int) -> Fraction {
  require 0 <= thruster < @shares.size
  claim result.is_ratio(@shares[thruster].value(), @full.value())
  claim 0 <= result.numerator.value() <= result.denominator.value()

  Fraction(@shares[thruster], @full)
}

// What the first `count` thrusters add up to in one motion, multiplied by `full`.
pub spec fn Mix.total_of_first(self, count: Int, ship: Ship, motion: Motion) -> Int {
  if count <= 0 or count > @shares.size or count > ship.effects.size { return 0 }
  last = count - 1
  @total_of_first(last, ship, motion) + @shares[last].value() * ship.effects[last].value(motion)
}

pub spec fn Mix.total(self, ship: Ship, motion: Motion) -> Int {
  @total_of_first(@shares.size, ship, motion)
}

pub proof fn Mix.something_fires(self, count: Int, ship: Ship, motion: Motion) {
  decreases count
  claim if @total_of_first(count, ship, motion) != 0 { not @fired_of_first(count).is_empty() }

  if count > 0 { @something_fires(count - 1, ship, motion) }
}

// How hard the mix drives the maneuver, multiplied by `full`.
pub spec fn Mix.drive(self, ship: Ship, maneuver: Maneuver) -> Int {
  maneuver.sign * @total(ship, maneuver.motion)
}

// A pure mix moves the ship the wanted way, with exactly zero force and turning in every other.
pub spec fn Mix.is_pure(self, ship: Ship, maneuver: Maneuver) -> Bool {
  @shares.size == ship.thrusters.size
    and @drive(ship, maneuver) > 0
    and every motion: Motion { motion == maneuver.motion or @total(ship, motion) == 0 }
}

pub fn Mix.add_up(self, ship: Ship, motion: Motion) -> Integer {
  require @shares.size == ship.thrusters.size
  claim result.value() == @total(ship, motion)

  var sum = Integer.from_int(0)
  for at, share in @shares { sum = sum.add(share.mul(ship.effects[at].on(motion))) }

  sum
}

// Returns the force of a slide, or the torque of a spin.
pub fn Mix.strength(self, ship: Ship, maneuver: Maneuver) -> Fraction {
  require @shares.size == ship.thrusters.size
  claim result.is_ratio(
    @drive(ship, maneuver),
    if maneuver.motion.is_spin { @full.value() * ship.balance.mass.value() } else { @full.value() },
  )

  drive = @add_up(ship, maneuver.motion).mul_int(maneuver.sign)
  Fraction(drive, if maneuver.motion.is_spin { @full.mul(ship.balance.mass) } else { @full })
}

pub fn Mix.check_pure(self, ship: Ship, maneuver: Maneuver) -> Bool {
  claim result == @is_pure(ship, maneuver)

  @shares.size == ship.thrusters.size
    and @add_up(ship, maneuver.motion).sign() == maneuver.sign
    and Motion.all.all(motion => motion == maneuver.motion or @add_up(ship, motion).is_zero())
}

// True if the same thrusters fire in both mixes, and any two of them in the same proportion.
pub spec fn Mix.has_proportions_of(self, other: Mix) -> Bool {
  @shares.size == other.shares.size
    and (every at, share in @shares { (share.value() > 0) == (other.shares[at].value() > 0) })
    and every a in 0..@shares.size {
      every b in 0..@shares.size {
        @shares[a].value() * other.shares[b].value() == @shares[b].value() * other.shares[a].value()
      }
    }
}

pub spec fn Mix.is_multiple_of(self, other: Mix, factor: Int) -> Bool {
  @shares.size == other.shares.size
    and every at, share in @shares { share.value() == other.shares[at].value() * factor }
}

// Multiplying every share multiplies each force and torque alike, so those that canceled still do.
pub proof fn Mix.totals_multiply(self, other: Mix, factor: Int, count: Int, ship: Ship) {
  require @is_multiple_of(other, factor)
  decreases count
  claim every motion: Motion {
    @total_of_first(count, ship, motion) == other.total_of_first(count, ship, motion) * factor
  }

  if count > 0 { @totals_multiply(other, factor, count - 1, ship) }
}

// Multiplies every throttle by `factor`.
pub fn Mix.times(self, factor: Fraction) -> Mix {
  require factor.numerator.sign() > 0, factor.numerator.compare(factor.denominator) <= 0
  claim result.full.value() == @full.value() * factor.denominator.value()
  claim result.is_multiple_of(self, factor.numerator.value())
  claim result.has_proportions_of(self)

  Mix {
    shares: @shares.map(share => share.mul(factor.numerator)),
    full: @full.mul(factor.denominator),
  }
}
