// Solves a maneuver. The search proposes each answer, and it's only given out once it's checked.
import ./ceilings { is_impossible, is_strongest }
import ./maneuvers { Maneuver }
import ./mixes { Mix }
import ./ships { Ship }
import ./simplex

// Returns the strongest pure mix, or none if the maneuver is impossible.
pub fn solve(ship: Ship, maneuver: Maneuver) -> Mix? {
  claim if result is some(mix) {
    mix.is_pure(ship, maneuver) and is_strongest(mix, ship, maneuver)
  }

  claim if result is none { is_impossible(ship, maneuver, none) }

  proposal = simplex.strongest(ship, maneuver)
  if proposal.weights.show_impossible(ship, maneuver, none) { return none }
  mix = Mix.of(proposal.shares, proposal.full) else panic("the search left a throttle out of range")
  if not mix.check_pure(ship, maneuver) { panic("the search's mix isn't pure") }
  if not proposal.weights.show_strongest(mix, ship, maneuver) { panic("the search stopped early") }
  mix
}
