// Why a ceiling limits every mix.
part of ceilings

spec fn score_of_first(count: Int, weights: Weights, mix: Mix, ship: Ship) -> Int {
  weights.value(:slide_x) * mix.total_of_first(count, ship, :slide_x)
    + weights.value(:slide_y) * mix.total_of_first(count, ship, :slide_y)
    + weights.value(:slide_z) * mix.total_of_first(count, ship, :slide_z)
    + weights.value(:spin_x) * mix.total_of_first(count, ship, :spin_x)
    + weights.value(:spin_y) * mix.total_of_first(count, ship, :spin_y)
    + weights.value(:spin_z) * mix.total_of_first(count, ship, :spin_z)
}

proof fn one_more_thruster(last: Int, weights: Weights, mix: Mix, ship: Ship) {
  require 0 <= last < mix.shares.size, mix.shares.size == ship.effects.size
  claim score_of_first(last + 1, weights, mix, ship)
    == score_of_first(last, weights, mix, ship)
      + mix.shares[last].value() * weights.exact_score(ship.effects[last])
}

proof fn score_is_under_ceiling(count: Int, weights: Weights, mix: Mix, ship: Ship, lost: Int?) {
  require 0 <= count <= mix.shares.size, mix.shares.size == ship.effects.size
  require does_without(mix, lost)
  decreases count
  claim score_of_first(count, weights, mix, ship)
    <= mix.full.value() * weights.ceiling_of_first(count, ship, lost)

  if count > 0 {
    last = count - 1
    score_is_under_ceiling(last, weights, mix, ship, lost)
    one_more_thruster(last, weights, mix, ship)
  }
}

proof fn pure_mix_is_under_ceiling(
  weights: Weights,
  mix: Mix,
  ship: Ship,
  maneuver: Maneuver,
  lost: Int?,
) {
  claim if mix.is_pure(ship, maneuver) and does_without(mix, lost) {
    weights.value(maneuver.motion) * mix.total(ship, maneuver.motion)
      <= mix.full.value() * weights.ceiling_of_first(ship.effects.size, ship, lost)
  }

  if mix.is_pure(ship, maneuver) and does_without(mix, lost) {
    score_is_under_ceiling(ship.effects.size, weights, mix, ship, lost)

    // The other five motions add up to zero, so the whole score comes from the wanted one.
    prove score_of_first(ship.effects.size, weights, mix, ship)
      == weights.value(maneuver.motion) * mix.total(ship, maneuver.motion)
  }
}

proof fn zero_ceiling_rules_out(weights: Weights, ship: Ship, maneuver: Maneuver, lost: Int?) {
  require weights.value(maneuver.motion) * maneuver.sign > 0
  require weights.ceiling_of_first(ship.effects.size, ship, lost) == 0
  claim is_impossible(ship, maneuver, lost)

  prove every mix: Mix {
    not (mix.is_pure(ship, maneuver) and does_without(mix, lost))
  } by {
    pure_mix_is_under_ceiling(weights, mix, ship, maneuver, lost)
  }
}

proof fn reaching_ceiling_is_strongest(
  weights: Weights,
  best: Mix,
  ship: Ship,
  maneuver: Maneuver,
) {
  require weights.value(maneuver.motion) * maneuver.sign > 0
  require weights.value(maneuver.motion) * best.total(ship, maneuver.motion)
    == best.full.value() * weights.ceiling_of_first(ship.effects.size, ship, none)
  claim is_strongest(best, ship, maneuver)

  prove every mix: Mix {
    if mix.is_pure(ship, maneuver) { is_no_stronger(mix, best, ship, maneuver) }
  } by {
    pure_mix_is_under_ceiling(weights, mix, ship, maneuver, none)
  }
}
