// Solves a maneuver. The search proposes each answer, and it's only given out once it's checked.
import ./ceilings { does_without, is_impossible, is_strongest }
import ./maneuvers { Maneuver }
import ./mixes { Mix }
import ./ships { Ship }
import ./simplex { Proposal }

// Returns the proposed mix, or none if the proposal shows that the maneuver is impossible.
fn checked(proposal: Proposal, ship: Ship, maneuver: Maneuver, lost: Int?) -> Mix? {
  claim if result is some(mix) { mix.is_pure(ship, maneuver) and does_without(mix, lost) }
  claim (result is none) == is_impossible(ship, maneuver, lost)

  if proposal.weights.show_impossible(ship, maneuver, lost) { return none }
  mix = Mix.of(proposal.shares, proposal.full) else panic("the search left a throttle out of range")
  if not mix.check_pure(ship, maneuver) { panic("the search's mix isn't pure") }
  if lost is some(thruster) and mix.fires(thruster) { panic("the search fired a lost thruster") }
  mix
}

// Returns the strongest pure mix, or none if the maneuver is impossible.
pub fn solve(ship: Ship, maneuver: Maneuver) -> Mix? {
  claim if result is some(mix) {
    mix.is_pure(ship, maneuver) and is_strongest(mix, ship, maneuver)
  }

  claim (result is none) == is_impossible(ship, maneuver, none)

  proposal = simplex.strongest(ship.effects, maneuver)
  mix = try checked(proposal, ship, maneuver, none)
  if not proposal.weights.show_strongest(mix, ship, maneuver) { panic("the search stopped early") }
  mix
}

fn any_mix(ship: Ship, maneuver: Maneuver, lost: Int?) -> Mix? {
  claim if result is some(mix) { mix.is_pure(ship, maneuver) and does_without(mix, lost) }
  claim (result is none) == is_impossible(ship, maneuver, lost)

  checked(simplex.first_found(ship.effects, maneuver, lost), ship, maneuver, lost)
}

// True if the ship can do the maneuver, but couldn't without this thruster.
pub spec fn depends_on(ship: Ship, maneuver: Maneuver, thruster: Int) -> Bool {
  not is_impossible(ship, maneuver, none) and is_impossible(ship, maneuver, thruster)
}

// Returns, for each thruster, whether losing it would cost the ship this maneuver.
fn vital_thrusters(ship: Ship, maneuver: Maneuver) -> List<Bool> {
  claim result.size == ship.thrusters.size
  claim every thruster, is_vital in result { is_vital == depends_on(ship, maneuver, thruster) }

  // A thruster that one pure mix leaves off isn't vital, so at most six need a search of their own.
  mix = any_mix(ship, maneuver, none) else return List.filled(ship.thrusters.size, false)
  var vital = List<Bool>()
  for thruster in 0..ship.thrusters.size {
    invariant vital.size == thruster

    vital.push(mix.fires(thruster) and any_mix(ship, maneuver, thruster) is none)
  }

  vital
}

// What was found about one maneuver.
pub data Finding {
  maneuver: Maneuver,
  mix: Mix?,             // none if it's impossible
  is_vital: List<Bool>,  // for each thruster
}

pub spec fn Finding.is_right(self, ship: Ship) -> Bool {
  (@mix is none) == is_impossible(ship, @maneuver, none)
    and if @mix is some(mix) {
      mix.is_pure(ship, @maneuver) and is_strongest(mix, ship, @maneuver)
    } else {
      true
    }
    and @is_vital.size == ship.thrusters.size
    and every thruster, is_vital in @is_vital { is_vital == depends_on(ship, @maneuver, thruster) }
}

fn examine(ship: Ship, maneuver: Maneuver) -> Finding {
  claim result.maneuver == maneuver and result.is_right(ship)

  Finding { maneuver, mix: solve(ship, maneuver), is_vital: vital_thrusters(ship, maneuver) }
}

// A ship, with a finding for each of the twelve maneuvers.
pub type Survey { pub readonly ship: Ship, pub readonly findings: List<Finding> }
  claim @findings.size == Maneuver.all.size
  claim every at, finding in @findings {
    finding.maneuver == Maneuver.all[at] and finding.is_right(@ship)
  }

pub fn Survey.of(take ship: Ship) -> Survey {
  claim identical(result.ship, old ship)

  findings = Maneuver.all.map(maneuver => examine(ship, maneuver))
  Survey { ship, findings }
}

pub spec fn can_do(ship: Ship, maneuver: Maneuver) -> Bool {
  not is_impossible(ship, maneuver, none)
}

pub fn is_possible(ship: Ship, maneuver: Maneuver) -> Bool {
  claim result == can_do(ship, maneuver)

  any_mix(ship, maneuver, none) is not none
}

pub spec fn can_do_all(ship: Ship) -> Bool {
  every maneuver: Maneuver { can_do(ship, maneuver) }
}

pub fn Survey.count_possible(self) -> Int {
  claim result == Maneuver.all.count(maneuver => can_do(@ship, maneuver))

  @findings.count(finding => finding.mix is not none)
}

pub fn Survey.can_steer(self) -> Bool {
  claim result == can_do_all(@ship)

  @findings.all(finding => finding.mix is not none)
}

pub fn Survey.missing(self) -> List<Maneuver> {
  claim result == Maneuver.all.filter(maneuver => not can_do(@ship, maneuver))

  Maneuver.all.filter(maneuver => @findings[Int(maneuver)].mix is none)
}

// Returns the maneuvers that the ship would lose along with this thruster.
pub fn Survey.at_stake(self, thruster: Int) -> List<Maneuver> {
  require 0 <= thruster < @ship.thrusters.size
  claim result == Maneuver.all.filter(maneuver => depends_on(@ship, maneuver, thruster))

  Maneuver.all.filter(maneuver => @findings[Int(maneuver)].is_vital[thruster])
}

pub spec fn costs_a_maneuver(ship: Ship, thruster: Int) -> Bool {
  any maneuver: Maneuver { depends_on(ship, maneuver, thruster) }
}

// Returns the thrusters that she can't afford to lose.
pub fn Survey.vital(self) -> List<Int> {
  claim result
    == range_list(0, @ship.thrusters.size).filter(thruster => costs_a_maneuver(@ship, thruster))

  var vital = List<Int>()
  for thruster in 0..@ship.thrusters.size {
    invariant vital == range_list(0, thruster).filter(earlier => costs_a_maneuver(@ship, earlier))

    if not @at_stake(thruster).is_empty() { vital.push(thruster) }
  }

  vital
}
