// Solves a maneuver. The search proposes each answer, and it's only given out once it's checked.
import ./ceilings { is_impossible, is_strongest }
import ./maneuvers { Maneuver }
import ./mixes { Mix }
import ./ships { Ship }
import ./simplex

// Returns the strongest pure mix, or none if the maneuver is impossible.
pub fn solve(ship: Ship, maneuver: Maneuver) -> Mix? {
  claim if result is some(mix) {
    mix.is_pure(ship, maneuver) and is_strongest(mix, ship, maneuver)
  }

  claim if result is none { is_impossible(ship, maneuver, none) }

  proposal = simplex.strongest(ship, maneuver)
  if proposal.weights.show_impossible(ship, maneuver, none) { return none }
  mix = Mix.of(proposal.shares, proposal.full) else panic("the search left a throttle out of range")
  if not mix.check_pure(ship, maneuver) { panic("the search's mix isn't pure") }
  if not proposal.weights.show_strongest(mix, ship, maneuver) { panic("the search stopped early") }
  mix
}

// What was found about one maneuver. It has no mix if it's impossible.
pub data Finding { maneuver: Maneuver, mix: Mix? }

pub spec fn Finding.is_right(self, ship: Ship) -> Bool {
  if @mix is some(mix) {
    mix.is_pure(ship, @maneuver) and is_strongest(mix, ship, @maneuver)
  } else {
    is_impossible(ship, @maneuver, none)
  }
}

fn examine(ship: Ship, maneuver: Maneuver) -> Finding {
  claim result.maneuver == maneuver and result.is_right(ship)

  Finding { maneuver, mix: solve(ship, maneuver) }
}

// Returns a finding for each of the twelve maneuvers.
pub fn survey(ship: Ship) -> List<Finding> {
  claim result.size == Maneuver.all.size
  claim every at, finding in result {
    finding.maneuver == Maneuver.all[at] and finding.is_right(ship)
  }

  Maneuver.all.map(maneuver => examine(ship, maneuver))
}
