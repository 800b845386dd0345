// Searches for the thrusters to add to a ship. A plan here is a list of positions among the
// candidates.
//
// There are millions of plans, so few of them can be solved. But the weights that come from solving
// one plan put a ceiling on every other, and the search keeps them to rule out plans at a glance.
import big { Integer }
import random
import ./fractions { Fraction }
import ./maneuvers { Maneuver }
import ./ships { Effect, Ship }
import ./simplex

// A plan of up to this many thrusters has the fewest that can be. It comes from the owner.
const max_fewest = 3

// What the search needs to know about one of her choices.
pub data Candidate { effect: Effect, is_free: Bool }

// A plan can't reach the goals without one of the candidates that help here.
type Need { helps: List<Bool> }

// No plan's weakest gain is above `base` plus its candidates' extras, all divided by `divisor`.
type Ceiling { base: Integer, extras: List<Integer>, divisor: Integer }

// A strength that a plan's weakest gain has to beat, or only to match if a tie is allowed.
type Bar { strength: Fraction, allows_tie: Bool = false }

type Planner {
  ship: read Ship,
  candidates: [Candidate],
  order: List<Int>,  // in which the candidates are tried
  goals: List<Maneuver>,
  needs: List<Need> = [],
  ceilings: List<Ceiling> = [],
}

fn Need.is_met_by(self, plan: [Int]) -> Bool { plan.any(candidate => @helps[candidate]) }

fn Ceiling.total(self, plan: [Int]) -> Integer {
  var total = @base
  for candidate in plan { total = total.add(@extras[candidate]) }
  total
}

fn Bar.is_cleared_by(self, top: Integer, bottom: Integer) -> Bool {
  order = top.mul(@strength.denominator).compare(@strength.numerator.mul(bottom))
  order > 0 or (order == 0 and @allows_tie)
}

fn Ceiling.rules_out(self, plan: [Int], bar: Bar) -> Bool {
  not bar.is_cleared_by(@total(plan), @divisor)
}

fn Planner.effects_with(self, plan: [Int]) -> List<Effect> {
  @ship.effects + plan.map(candidate => @candidates[candidate].effect)
}

// Returns true if the plan reaches every goal. If it doesn't, that adds a need which it fails.
fn Planner.try_out(edit self, plan: [Int]) -> Bool {
  effects = @effects_with(plan)
  for at, goal in copy @goals {
    proposal = simplex.first_found(effects, goal, none)
    if proposal.shares.any(share => not share.is_zero()) { continue }

    // Nothing aboard scores above zero by these weights, and the goal needs something that does.
    helps = @candidates.map(candidate => proposal.weights.score(candidate.effect).sign() > 0)
    @needs.push(Need { helps })
    @goals.swap(0, at)  // The next plan is likely to miss the same goal.
    return false
  }

  true
}

// Returns the plan with at most `room` of the allowed candidates added, or none if no such plan
// reaches the goals. `unmet` has the needs found so far that the plan fails.
fn Planner.completed(
  edit self,
  plan: [Int],
  room: Int,
  allowed: [Int],
  take unmet: List<Int>,
) -> List<Int>? {
  if unmet.is_empty() {
    if @try_out(plan) { return copy plan }
    unmet.push(@needs.size - 1)
  }

  if room == 0 { return none }
  var untried = copy allowed
  for candidate in allowed {
    if not @needs[unmet[0]].helps[candidate] { continue }
    if room == 1 and unmet.any(need => not @needs[need].helps[candidate]) { continue }

    // Once a candidate has had its turn, no later plan here needs to try it again.
    untried.retain(other => other != candidate)
    known = @needs.size
    left = unmet.filter(need => not @needs[need].helps[candidate])
    if @completed(plan + [candidate], room - 1, untried, left) is some(found) { return found }
    for need in known..@needs.size { unmet.push(need) }
  }

  none
}

fn Planner.plan_within(edit self, size: Int) -> List<Int>? {
  @completed([], size, @order, List.filled_by(@needs.size, need => need))
}

// Leaves out candidates until every one that's left is needed.
fn Planner.trim(edit self, edit plan: List<Int>) {
  for at in reverse 0..plan.size {
    if @try_out(plan[..at] + plan[at + 1..]) { _ = plan.remove(at) }
  }
}

// Returns a plan that reaches the goals. One that's larger than `max_fewest` may have some spare.
fn Planner.first_plan(edit self) -> List<Int> {
  for size in 1..=max_fewest {
    if @plan_within(size) is some(plan) { return plan }
  }

  // With room for every candidate, the search never has to turn back.
  @plan_within(@candidates.size) else panic("all the candidates together reach the goals")
}

// Returns the goal's Strength with this plan, and keeps the ceiling that it reaches.
fn Planner.strength(edit self, plan: [Int], goal: Maneuver) -> Fraction {
  weights = simplex.strongest(@effects_with(plan), goal).weights
  var base = Integer.from_int(0)
  for effect in @ship.effects { base = base.add(at_least_zero(weights.score(effect))) }
  extras = @candidates.map(candidate => at_least_zero(weights.score(candidate.effect)))
  weight = weights.on(goal.motion).abs()
  divisor = if goal.motion.is_spin { weight.mul(@ship.balance.mass) } else { weight }

  ceiling = Ceiling { base, extras, divisor }
  strength = Fraction(ceiling.total(plan), divisor)
  @ceilings.push(ceiling)
  strength
}

fn at_least_zero(take score: Integer) -> Integer {
  if score.negative { Integer.from_int(0) } else { score }
}

// Returns the plan's weakest gain, or none if that doesn't clear the bar.
fn Planner.weakest_gain(edit self, plan: [Int], bar: Bar) -> Fraction? {
  if @needs.any(need => not need.is_met_by(plan)) { return none }
  if @ceilings.find_last_where(ceiling => ceiling.rules_out(plan, bar)) is not none { return none }

  var weakest: Fraction? = none
  for at, goal in copy @goals {
    strength = @strength(plan, goal)
    if not bar.is_cleared_by(strength.numerator, strength.denominator) {
      @goals.swap(0, at)
      return none
    }

    if weakest is some(least) and strength.is_above(least) { continue }
    weakest = strength
  }

  weakest
}

// Returns the bar that's set by a plan which reaches the goals.
fn Planner.bar_of(edit self, plan: [Int], allows_tie: Bool) -> Bar {
  nothing = Bar { strength: Fraction(Integer.from_int(0), Integer.from_int(1)) }
  strength = @weakest_gain(plan, nothing) else panic("the plan reaches the goals")
  Bar { strength, allows_tie }
}

// Tries each swap once, and keeps those that strengthen the weakest gain. Returns true if any did.
fn Planner.strengthen(edit self, edit plan: List<Int>) -> Bool {
  var bar = @bar_of(plan, allows_tie: false), has_changed = false
  for at in 0..plan.size {
    for candidate in copy @order {
      if plan.has(candidate) { continue }
      swapped = plan[..at] + [candidate] + plan[at + 1..]
      bar.strength = @weakest_gain(swapped, bar) else continue
      plan[at] = candidate
      has_changed = true
    }
  }

  has_changed
}

// Makes one swap from a taken place to a free one that does as well. Returns false if there's none.
fn Planner.move_to_free_place(edit self, edit plan: List<Int>) -> Bool {
  if plan.all(candidate => @candidates[candidate].is_free) { return false }
  bar = @bar_of(plan, allows_tie: true)
  for at in 0..plan.size {
    if @candidates[plan[at]].is_free { continue }
    for candidate in copy @order {
      if plan.has(candidate) or not @candidates[candidate].is_free { continue }
      if @weakest_gain(plan[..at] + [candidate] + plan[at + 1..], bar) is none { continue }
      plan[at] = candidate
      return true
    }
  }

  false
}

// Proposes a plan that makes the goals possible, as all the candidates together have to.
pub fn propose(ship: Ship, candidates: [Candidate], goals: List<Maneuver>) -> List<Int> {
  if goals.is_empty() { return [] }

  // In her own order, each candidate could be a little better than the last, and have to be solved.
  // The seed is fixed, so that the same file always gets the same plan.
  var order = List.filled_by(candidates.size, candidate => candidate), rng = random.new(0)
  rng.shuffle(edit order)

  var planner = Planner { ship, candidates, order, goals }
  var plan = planner.first_plan()

  // A swap can leave a candidate spare, and dropping that can make another swap worthwhile. This
  // ends, since each round makes the plan smaller, or else stronger, or else moves off a taken
  // place.
  loop {
    planner.trim(edit plan)
    if planner.strengthen(edit plan) { continue }
    if not planner.move_to_free_place(edit plan) { return plan.sorted() }
  }
}
