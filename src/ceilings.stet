// Evidence about every possible mix at once.
//
// Give each motion any weight, and score a thruster by its weighted force and turning. No mix can
// score more than the ceiling, which is what the positive scores add up to. A pure mix gets all of
// its score from the wanted motion, so the ceiling limits its strength, and a ceiling of zero rules
// it out. Linear programming calls this weak duality.
import big { Integer }
import ./maneuvers { Maneuver }
import ./mixes { Mix }
import ./ships { Effect, Motion, Ship }

part proofs/ceilings

pub data Weights { by_motion: [Integer; 6] }

pub fn Weights.of(weight: fn(Motion) -> Integer) -> Weights {
  Weights {
    by_motion: [
      weight(:slide_x),
      weight(:slide_y),
      weight(:slide_z),
      weight(:spin_x),
      weight(:spin_y),
      weight(:spin_z),
    ],
  }
}

pub fn Weights.on(self, motion: Motion) -> Integer { @by_motion[Int(motion)] }

pub spec fn Weights.value(self, motion: Motion) -> Int { @by_motion[Int(motion)].value() }

pub spec fn Weights.exact_score(self, effect: Effect) -> Int {
  @value(:slide_x) * effect.value(:slide_x)
    + @value(:slide_y) * effect.value(:slide_y)
    + @value(:slide_z) * effect.value(:slide_z)
    + @value(:spin_x) * effect.value(:spin_x)
    + @value(:spin_y) * effect.value(:spin_y)
    + @value(:spin_z) * effect.value(:spin_z)
}

pub fn Weights.score(self, effect: Effect) -> Integer {
  claim result.value() == @exact_score(effect)

  @on(:slide_x)
    .mul(effect.force.x)
    .add(@on(:slide_y).mul(effect.force.y))
    .add(@on(:slide_z).mul(effect.force.z))
    .add(@on(:spin_x).mul(effect.turning.x))
    .add(@on(:spin_y).mul(effect.turning.y))
    .add(@on(:spin_z).mul(effect.turning.z))
}

spec fn Weights.ceiling_of_first(self, count: Int, ship: Ship, lost: Int?) -> Int {
  if count <= 0 or count > ship.effects.size { return 0 }
  last = count - 1
  best = if lost is some(at) and at == last { 0 } else { max(@exact_score(ship.effects[last]), 0) }
  @ceiling_of_first(last, ship, lost) + best
}

fn Weights.ceiling(self, ship: Ship, lost: Int?) -> Integer {
  claim result.value() == @ceiling_of_first(ship.effects.size, ship, lost)

  var sum = Integer.from_int(0)
  for at, effect in ship.effects {
    invariant sum.value() == @ceiling_of_first(at, ship, lost)

    score = @score(effect)
    if lost != at and score.sign() > 0 { sum = sum.add(score) }
  }

  sum
}

// True if the mix leaves the lost thruster off, or if none is lost.
pub spec fn does_without(mix: Mix, lost: Int?) -> Bool {
  if lost is some(at) and 0 <= at < mix.shares.size { mix.shares[at].value() == 0 } else { true }
}

pub spec fn is_impossible(ship: Ship, maneuver: Maneuver, lost: Int?) -> Bool {
  every mix: Mix {
    not (mix.is_pure(ship, maneuver) and does_without(mix, lost))
  }
}

// True if `a` drives the maneuver no harder than `b` does.
pub spec fn is_no_stronger(a: Mix, b: Mix, ship: Ship, maneuver: Maneuver) -> Bool {
  a.drive(ship, maneuver) * b.full.value() <= b.drive(ship, maneuver) * a.full.value()
}

pub spec fn is_strongest(best: Mix, ship: Ship, maneuver: Maneuver) -> Bool {
  every mix: Mix {
    if mix.is_pure(ship, maneuver) { is_no_stronger(mix, best, ship, maneuver) }
  }
}

pub fn Weights.show_impossible(self, ship: Ship, maneuver: Maneuver, lost: Int?) -> Bool {
  claim if result { is_impossible(ship, maneuver, lost) }

  if @on(maneuver.motion).sign() != maneuver.sign { return false }
  if not @ceiling(ship, lost).is_zero() { return false }
  proof zero_ceiling_rules_out(self, ship, maneuver, lost)
  true
}

pub fn Weights.show_strongest(self, best: Mix, ship: Ship, maneuver: Maneuver) -> Bool {
  require best.shares.size == ship.thrusters.size
  claim if result { is_strongest(best, ship, maneuver) }

  weight = @on(maneuver.motion)
  if weight.sign() != maneuver.sign { return false }
  score = weight.mul(best.add_up(ship, maneuver.motion))
  if score.compare(best.full.mul(@ceiling(ship, none))) != 0 { return false }
  proof reaching_ceiling_is_strongest(self, best, ship, maneuver)
  true
}
