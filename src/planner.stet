// Searches for the thrusters to add to a ship. A plan here is a list of positions among the
// candidates.
//
// There are millions of plans, so few of them can be solved. But the weights that come from solving
// one plan put a ceiling on every other, and the search keeps them to rule out plans at a glance.
import big { Integer }
import random
import ./fractions { Fraction }
import ./maneuvers { Maneuver }
import ./ships { Effect, Ship }
import ./simplex

// A plan of up to this many thrusters has the fewest that can be. It comes from the owner.
const max_fewest = 3

// What the search needs to know about one of her choices.
pub data Candidate { effect: Effect, is_free: Bool }

// A plan can't reach the goals without one of the candidates that help here.
type Need { helps: List<Bool> }

// No plan's weakest gain is above `base` plus its candidates' extras, all divided by `divisor`.
type Ceiling { base: Integer, extras: List<Integer>, divisor: Integer }

// What a plan's weakest gain has to be.
type Bar = above(Fraction) | at_least(Fraction)

// Puts a candidate in place of the one that's at this position in a plan.
type Swap { at: Int, candidate: Int }

// A plan that reaches the goals, while it's being improved.
type Draft { plan: List<Int>, weakest_gain: Fraction }

type Planner {
  ship: read Ship,
  candidates: [Candidate],
  order: List<Int>,  // in which the candidates are tried
  goals: List<Maneuver>,
  needs: List<Need> = [],
  ceilings: List<Ceiling> = [],
}

fn Need.is_met_by(self, plan: [Int]) -> Bool { plan.any(candidate => @helps[candidate]) }

fn Ceiling.total(self, plan: [Int]) -> Integer {
  var total = @base
  for candidate in plan { total = total.add(@extras[candidate]) }
  total
}

fn Bar.is_cleared_by(self, top: Integer, bottom: Integer) -> Bool {
  match self {
    :above(strength) => compare_with(strength, top, bottom) > 0
    :at_least(strength) => compare_with(strength, top, bottom) >= 0
  }
}

// Compares `top / bottom` with a strength, without the cost of putting it in its lowest terms.
fn compare_with(strength: Fraction, top: Integer, bottom: Integer) -> Int {
  top.mul(strength.denominator).compare(strength.numerator.mul(bottom))
}

fn Ceiling.rules_out(self, plan: [Int], bar: Bar) -> Bool {
  not bar.is_cleared_by(@total(plan), @divisor)
}

fn Planner.effects_with(self, plan: [Int]) -> List<Effect> {
  @ship.effects + plan.map(candidate => @candidates[candidate].effect)
}

// Returns true if the plan reaches every goal. If it doesn't, that adds a need which it fails.
fn Planner.try_out(edit self, plan: [Int]) -> Bool {
  effects = @effects_with(plan)
  for at, goal in copy @goals {
    proposal = simplex.first_found(effects, goal, none)
    if proposal.shares.any(share => not share.is_zero()) { continue }

    // Nothing aboard scores above zero by these weights, and the goal needs something that does.
    helps = @candidates.map(candidate => proposal.weights.score(candidate.effect).sign() > 0)
    @needs.push(Need { helps })
    @goals.swap(0, at)  // The next plan is likely to miss the same goal.
    return false
  }

  true
}

// Returns the plan with at most `room` of the allowed candidates added, or none if no such plan
// reaches the goals. `unmet` has the needs found so far that the plan fails.
fn Planner.completed(
  edit self,
  plan: [Int],
  room: Int,
  allowed: [Int],
  take unmet: List<Int>,
) -> List<Int>? {
  if unmet.is_empty() {
    if @try_out(plan) { return copy plan }
    unmet.push(@needs.size - 1)
  }

  if room == 0 { return none }
  var untried = copy allowed
  for candidate in allowed {
    if not @needs[unmet[0]].helps[candidate] { continue }
    if room == 1 and unmet.any(need => not @needs[need].helps[candidate]) { continue }

    // Once a candidate has had its turn, no later plan here needs to try it again.
    untried.retain(other => other != candidate)
    known = @needs.size
    left = unmet.filter(need => not @needs[need].helps[candidate])
    if @completed(plan + [candidate], room - 1, untried, left) is some(found) { return found }
    for need in known..@needs.size { unmet.push(need) }
  }

  none
}

fn Planner.plan_within(edit self, size: Int) -> List<Int>? {
  @completed([], size, @order, List.filled_by(@needs.size, need => need))
}

// Leaves out candidates until every one that's left is needed.
fn Planner.trim(edit self, edit plan: List<Int>) {
  for at in reverse 0..plan.size {
    if @try_out(plan[..at] + plan[at + 1..]) { _ = plan.remove(at) }
  }
}

// Returns a plan that reaches the goals. One that's larger than `max_fewest` may have some spare.
fn Planner.first_plan(edit self) -> List<Int> {
  for size in 1..=max_fewest {
    if @plan_within(size) is some(plan) { return plan }
  }

  // With room for every candidate, the search never has to turn back.
  @plan_within(@candidates.size) else panic("all the candidates together reach the goals")
}

// Returns the goal's Strength with this plan, which is zero if it misses the goal. Keeps the
// ceiling that it reaches.
fn Planner.solve_goal(edit self, plan: [Int], goal: Maneuver) -> Fraction {
  weights = simplex.strongest(@effects_with(plan), goal).weights
  var base = Integer.from_int(0)
  for effect in @ship.effects { base = base.add(at_least_zero(weights.score(effect))) }
  extras = @candidates.map(candidate => at_least_zero(weights.score(candidate.effect)))
  weight = weights.on(goal.motion).abs()
  divisor = if goal.motion.is_spin { weight.mul(@ship.balance.mass) } else { weight }

  ceiling = Ceiling { base, extras, divisor }
  strength = Fraction(ceiling.total(plan), divisor)
  @ceilings.push(ceiling)
  strength
}

fn at_least_zero(take score: Integer) -> Integer {
  if score.negative { Integer.from_int(0) } else { score }
}

// Solves the goals until one falls short of the bar, and returns the least Strength that it found.
fn Planner.solve_goals(edit self, plan: [Int], bar: Bar) -> Fraction {
  var weakest: Fraction? = none
  for at, goal in copy @goals {
    strength = @solve_goal(plan, goal)
    if not bar.is_cleared_by(strength.numerator, strength.denominator) {
      @goals.swap(0, at)  // The next plan is likely to fall short on the same goal.
      return strength
    }

    if weakest is some(least) and strength.is_above(least) { continue }
    weakest = strength
  }

  weakest else panic("there's a goal")
}

fn Planner.start_draft(edit self, take plan: List<Int>) -> Draft {
  zero = Fraction(Integer.from_int(0), Integer.from_int(1))
  weakest_gain = @solve_goals(plan, :at_least(zero))
  Draft { plan, weakest_gain }
}

// True if solving other plans has already shown that this one can't clear the bar. The newest
// ceilings are tried first, since they come from the plans that are most like it.
fn Planner.is_ruled_out(self, plan: [Int], bar: Bar) -> Bool {
  @needs.any(need => not need.is_met_by(plan))
    or @ceilings.find_last_where(ceiling => ceiling.rules_out(plan, bar)) is not none
}

// Returns every swap, in the order in which they're tried.
fn Planner.swaps(self, draft: Draft) -> List<Swap> {
  List
    .filled_by(draft.plan.size, at => at)
    .flat_map(at => @order.map(candidate => Swap { at, candidate }))
}

// Makes the swap and returns true, if the plan then clears the bar.
fn Planner.try_swap(edit self, edit draft: Draft, swap: Swap, bar: Bar) -> Bool {
  if draft.plan.has(swap.candidate) { return false }
  var plan = draft.plan
  plan[swap.at] = swap.candidate
  if @is_ruled_out(plan, bar) { return false }

  weakest_gain = @solve_goals(plan, bar)
  if not bar.is_cleared_by(weakest_gain.numerator, weakest_gain.denominator) { return false }
  draft = Draft { plan, weakest_gain }
  true
}

// Tries each swap once, and keeps those that strengthen the weakest gain. Returns true if any did.
fn Planner.strengthen(edit self, edit draft: Draft) -> Bool {
  var bar = Bar.above(draft.weakest_gain), has_changed = false
  for swap in @swaps(draft) {
    if not @try_swap(edit draft, swap, bar) { continue }
    bar = :above(copy draft.weakest_gain)
    has_changed = true
  }

  has_changed
}

// Makes one swap from a taken place to a free one that does as well. Returns false if there's none.
fn Planner.move_to_free_place(edit self, edit draft: Draft) -> Bool {
  moves = @swaps(draft).filter(swap => {
    not @candidates[draft.plan[swap.at]].is_free and @candidates[swap.candidate].is_free
  })

  bar = Bar.at_least(draft.weakest_gain)
  moves.any(swap => @try_swap(edit draft, swap, bar))
}

// Proposes a plan that makes the goals possible, as all the candidates together have to.
pub fn propose(ship: Ship, candidates: [Candidate], goals: List<Maneuver>) -> List<Int> {
  if goals.is_empty() { return [] }

  // In her own order, each candidate could be a little better than the last, and have to be solved.
  // The seed is fixed, so that the same file always gets the same plan.
  var order = List.filled_by(candidates.size, candidate => candidate), rng = random.new(0)
  rng.shuffle(edit order)

  var planner = Planner { ship, candidates, order, goals }
  var plan = planner.first_plan()

  // A swap can leave a candidate spare, and dropping that can make another swap worthwhile. This
  // ends, since each round makes the plan smaller, or else stronger, or else less crowded.
  loop {
    planner.trim(edit plan)
    var draft = planner.start_draft(plan)
    is_improved = planner.strengthen(edit draft) or planner.move_to_free_place(edit draft)
    if not is_improved { return draft.plan.sorted() }
    plan = draft.plan
  }
}
