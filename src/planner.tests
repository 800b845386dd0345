// These tests judge each plan by trying all of its rivals with the solver, whose answers are
// checked.
import big { Integer }
import random
import ./blueprints { Blueprint }
import ./breakdowns { working_ship }
import ./choices { Choice }
import ./fleet { hull_with, ship_from }
import ./fractions { Fraction }
import ./model { bristling_design, random_design }
import ./plans { Plan }
import ./ships { Thruster }
import ./solver { Survey, solve }
import ./spots { Direction }
import ./vectors { Vector }

type Puzzle { ship: Ship, offered: List<Thruster> }

// Returns a small ship, or one in three times a crooked one, and up to `most` choices for it.
fn random_puzzle(seed: Int, most: Int) -> Puzzle {
  var rng = random.new(u64(seed)), offered = List<Choice>()
  var design = if seed % 3 == 0 { bristling_design(u64(seed)) } else { random_design(u64(seed)) }
  design.thrusters.truncate(rng.below(9))
  for _ in 0..most {
    place = Vector.of(rng.below(5) - 2, rng.below(3) - 1, rng.below(2))
    offered.push_unique(Choice { place, direction: Direction.all[rng.below(6)] })
  }

  push = Integer.from_int(1 + rng.below(5))
  Puzzle {
    ship: ship_from(design.file()),
    offered: offered.map(choice => choice.thruster("new", push)),
  }
}

fn Puzzle.fitted(self, plan: [Int]) -> Ship {
  Ship.of(@ship.parts, @ship.thrusters + plan.map(choice => @offered[choice]))
    else panic("it has mass")
}

fn Puzzle.everything(self) -> List<Int> { List.filled_by(@offered.size, choice => choice) }

fn Puzzle.goals(self) -> List<Maneuver> {
  loaded = @fitted(@everything())
  Maneuver.all.filter(goal => solve(@ship, goal) is none and solve(loaded, goal) is not none)
}

fn Puzzle.plan(self) -> List<Int> {
  effects = @fitted(@everything()).effects[@ship.effects.size..]
  propose(@ship, effects.map(effect => Candidate { effect, is_free: true }), @goals())
}

fn Puzzle.reaches(self, plan: [Int], goals: [Maneuver]) -> Bool {
  fitted = @fitted(plan)
  goals.all(goal => solve(fitted, goal) is not none)
}

fn Puzzle.expect_none_spare(self, plan: [Int], goals: [Maneuver]) {
  for at in 0..plan.size { expect not @reaches(plan[..at] + plan[at + 1..], goals) }
}

// Returns every plan of this size.
fn subsets(count: Int, size: Int) -> List<List<Int>> {
  if size == 0 { return [[]] }
  if count == 0 { return [] }
  subsets(count - 1, size) + subsets(count - 1, size - 1).map(plan => plan + [count - 1])
}

test "a plan reaches the goals with the fewest choices, or with more than three and none spare" {
  set_time_limit(120s)
  var by_size = List.filled(5, 0)
  for seed in 0..200 {
    puzzle = random_puzzle(seed, 3 + seed % 10)
    (goals, plan) = (puzzle.goals(), puzzle.plan())
    expect plan.is_sorted() and puzzle.reaches(plan, goals)
    puzzle.expect_none_spare(plan, goals)
    for size in 0..min(plan.size, 4) {
      expect not subsets(puzzle.offered.size, size).any(rival => puzzle.reaches(rival, goals))
    }

    by_size[min(plan.size, 4)] += 1
  }

  expect by_size.all(count => count >= 10)
}

// Returns none if the plan misses a goal.
fn Puzzle.weakest_gain(self, plan: [Int], goals: [Maneuver]) -> Fraction? {
  fitted = @fitted(plan)
  var strengths = List<Fraction>()
  for goal in goals {
    strengths.push((try solve(fitted, goal)).strength(fitted, goal))
  }

  strengths.sort_with((a, b) => b.is_above(a))
  copy strengths[0]
}

// A swap that still reaches the goals, and whether it does as well as the plan that it came from.
data Rival { dropped: Int, added: Int, is_equal: Bool }

// Tries every swap, and expects none to strengthen the plan's weakest gain.
fn Puzzle.expect_no_stronger_rival(self, plan: [Int], goals: [Maneuver]) -> List<Rival> {
  ours = @weakest_gain(plan, goals) else panic("the plan misses a goal")
  var rivals = List<Rival>()
  for at, dropped in plan {
    for added in @everything().filter(choice => not plan.has(choice)) {
      theirs = @weakest_gain(plan[..at] + plan[at + 1..] + [added], goals) else continue
      expect not theirs.is_above(ours)
      rivals.push(Rival { dropped, added, is_equal: not ours.is_above(theirs) })
    }
  }

  rivals
}

test "no swap strengthens a plan's weakest gain" {
  set_time_limit(120s)
  var weaker = 0
  for seed in 0..200 {
    puzzle = random_puzzle(seed, 3 + seed % 25)
    (goals, plan) = (puzzle.goals(), puzzle.plan())
    if goals.is_empty() { continue }
    puzzle.expect_none_spare(plan, goals)
    weaker += puzzle.expect_no_stronger_rival(plan, goals).count(rival => not rival.is_equal)
  }

  expect weaker > 300  // The random plans do have rivals.
}

// Returns a file with no spot line, and the names of its broken thrusters. The grid is small, so
// that many plans tie, and a broken thruster often shares its place with a working one.
fn random_wreck(seed: Int) -> (Blueprint, List<Text>) {
  var rng = random.new(u64(seed)), lines = "", broken = List<Text>()
  for number in 0..2 + rng.below(12) {
    place = "{rng.below(5) - 2} {rng.below(3) - 1} {rng.below(1 + seed % 2)}"
    push = Direction.all[rng.below(6)].unit().times(Integer.from_int(rng.below(4)))
    lines.add("thruster t{number} at {place} push {push.x} {push.y} {push.z}\n")
    if rng.below(3) == 0 { broken.push("t{number}") }
  }

  (hull_with(lines), broken)
}

test "with no spot line, no swap is stronger, and none from a taken place to a free one is equal" {
  set_time_limit(120s)
  var stayed_taken = 0, tied_while_free = 0
  for seed in 0..200 {
    (blueprint, broken) = random_wreck(seed)
    (ship, push) = (working_ship(blueprint, broken), Integer.from_int(1 + seed % 5))
    offered = Set.of(blueprint.thrusters.map(thruster => thruster.place))
      .keys()
      .flat_map(
        place => Direction.all.map(direction => Choice { place, direction }.thruster("new", push))
      )
    is_taken = offered.map(new => ship.thrusters.any(working => working.place == new.place))
    plan = Plan.of(blueprint, Survey.of(ship), push).added.map(new => {
      offered.find_where(choice => choice.place == new.place and choice.push == new.push)
        else panic("it isn't one of her choices")
    })

    puzzle = Puzzle { ship, offered }
    goals = puzzle.goals()
    if goals.is_empty() { continue }
    for rival in puzzle.expect_no_stronger_rival(plan, goals) {
      if is_taken[rival.dropped] and not is_taken[rival.added] {
        expect not rival.is_equal
        stayed_taken += 1
      }

      if not is_taken[rival.dropped] and is_taken[rival.added] and rival.is_equal {
        tied_while_free += 1
      }
    }
  }

  expect stayed_taken > 20 and tied_while_free > 20
}
