// Searches for the choices to add to a ship. A plan here is a list of positions among the choices.
//
// There are millions of plans, so few of them can be solved. But the weights that come from solving
// one plan put a ceiling on every other, and the search keeps them to rule out plans at a glance.
import ./ceilings { Weights }
import ./maneuvers { Maneuver }
import ./ships { Effect, Ship }
import ./simplex

// A plan of up to this many thrusters has the fewest that can be. It comes from the owner.
const max_fewest = 3

// A plan can't reach the goals without one of the choices that help here.
type Need { helps: List<Bool> }

type Planner { ship: read Ship, choices: [Effect], goals: List<Maneuver>, needs: List<Need> = [] }

fn Need.is_met_by(self, plan: [Int]) -> Bool { plan.any(choice => @helps[choice]) }

fn Planner.effects_with(self, plan: [Int]) -> List<Effect> {
  @ship.effects + plan.map(choice => @choices[choice])
}

// Returns a need that the plan doesn't meet, or none if it reaches every goal.
fn Planner.unmet_need(edit self, plan: [Int]) -> Int? {
  if @needs.find_last_where(need => not need.is_met_by(plan)) is some(known) { return known }

  effects = @effects_with(plan)
  for at, goal in copy @goals {
    proposal = simplex.first_found(effects, goal, none)
    if proposal.shares.any(share => not share.is_zero()) { continue }

    // Nothing aboard scores above zero by these weights, and the goal needs something that does.
    @needs.push(Need { helps: @choices.map(effect => proposal.weights.score(effect).sign() > 0) })
    @goals.swap(0, at)  // The next plan is likely to miss the same goal.
    return @needs.size - 1
  }

  none
}

// Returns the plan with at most `room` more choices, or none if no such plan reaches the goals.
fn Planner.completed(edit self, plan: List<Int>, room: Int) -> List<Int>? {
  need = @unmet_need(plan) else return plan
  if room == 0 { return none }
  for choice in 0..@choices.size {
    if @needs[need].helps[choice] and @completed(plan + [choice], room - 1) is some(found) {
      return found
    }
  }

  none
}

// Leaves out choices until every one that's left is needed.
fn Planner.trim(edit self, edit plan: List<Int>) {
  for at in reverse 0..plan.size {
    if @unmet_need(plan[..at] + plan[at + 1..]) is none { _ = plan.remove(at) }
  }
}

fn Planner.small_plan(edit self) -> List<Int> {
  for room in 0..=max_fewest {
    if @completed([], room) is some(plan) { return plan }
  }

  var plan = @completed([], @choices.size) else panic("all the choices together reach the goals")
  @trim(edit plan)
  plan
}

// Proposes a plan that makes the goals possible, as all the choices together have to.
pub fn propose(ship: Ship, choices: [Effect], goals: List<Maneuver>) -> List<Int> {
  var planner = Planner { ship, choices, goals }
  planner.small_plan().sorted()
}
