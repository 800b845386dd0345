// Searches for a pure mix by the simplex method, in whole numbers. Nothing here is trusted: the
// solver checks whatever this module proposes.
//
// The search starts with every thruster off, and its mix never has a side effect. Each of the five
// unwanted motions may be given a trimmer, which is a thruster whose throttle follows the others'
// to keep the side effects at zero (a basic variable). Every other thruster is off or at full
// power.
//
// Thrusters take turns in a shuffled order. She's likely to list neighbors together, and in that
// order the search would creep along the hull, swapping each trimmer for one that's barely better.
import big { Integer }
import random
import ./ceilings { Weights }
import ./fractions { divide_exactly }
import ./maneuvers { Maneuver }
import ./ships { Effect, Motion }
import ./vectors { Vector }

// Throttles, as in a Mix, and the weights that should show that no mix is stronger.
pub data Proposal { shares: List<Integer>, full: Integer, weights: Weights }

type Setting = off | full | trimming | lost

// One row of the basis's inverse, multiplied by the search's scale. A thruster's score here says
// how far the trimmer has to go down when that thruster goes up.
type Row { weights: Weights, trimmer: Int? = none }

type Search {
  maneuver: Maneuver,
  breaks_ties: Bool,  // by the total throttle
  effects: [Effect],
  settings: List<Setting>,
  rows: List<Row>,  // one for each motion
  scale: Integer,   // the basis's determinant, kept positive
  at_full: Effect,  // the sum of the thrusters that are at full power
  turns: Turns,
}

// The point at which a trimmer stops a throttle's move, which is after `room / rate` of its range.
type Stop { row: Int, room: Integer, rate: Integer, setting: Setting }

// The thrusters stand in a ring, and take their turns starting from the place `first`.
type Turns { ring: List<Int>, places: List<Int>, first: Int = 0 }

// The seed is fixed, so that the same ship always gets the same report.
fn Turns.new(count: Int) -> Turns {
  var ring = List.filled_by(count, thruster => thruster), rng = random.new(0)
  rng.shuffle(edit ring)
  var places = List.filled(count, 0)
  for place, thruster in ring { places[thruster] = place }

  Turns { ring, places }
}

fn Turns.thruster_at(self, turn: Int) -> Int { @ring[(@first + turn) % @ring.size] }

fn Turns.turn_of(self, thruster: Int) -> Int { (@places[thruster] - @first).floor_mod(@ring.size) }

fn Turns.start_after(edit self, thruster: Int) { @first = @places[thruster] + 1 }

fn Search.new(effects: [Effect], maneuver: Maneuver, breaks_ties: Bool) -> Search {
  Search {
    maneuver,
    breaks_ties,
    effects,
    settings: List.filled(effects.size, Setting.off),
    rows: Motion.all.map(motion => Row { weights: only(motion) }),
    scale: Integer.from_int(1),
    at_full: Effect { force: Vector.of(0, 0, 0), turning: Vector.of(0, 0, 0) },
    turns: Turns(effects.size),
  }
}

fn only(motion: Motion) -> Weights {
  Weights.of(other => Integer.from_int(if other == motion { 1 } else { 0 }))
}

fn Search.wanted_row(self) -> Int { Int(@maneuver.motion) }

// Returns the throttle of a row's trimmer, multiplied by the scale.
fn Search.share(self, row: Row) -> Integer { row.weights.score(@at_full).neg() }

// Returns 1 if opening this throttle makes the mix better, -1 if closing it does, and 0 for a tie.
// A better mix is stronger, or else is as strong with less total throttle.
fn Search.benefit(self, thruster: Int) -> Int {
  effect = @effects[thruster]
  gain = @rows[@wanted_row()].weights.score(effect).sign() * @maneuver.sign
  if gain != 0 or not @breaks_ties { return gain }

  var saving = @scale.neg()
  for row in @rows {
    if row.trimmer is not none { saving = saving.add(row.weights.score(effect)) }
  }

  saving.sign()
}

// Returns the thruster whose turn comes first, of those that are worth moving.
fn Search.next_to_move(self) -> Int? {
  for turn in 0..@settings.size {
    thruster = @turns.thruster_at(turn)
    is_worth_moving = match @settings[thruster] {
      :off => @benefit(thruster) > 0
      :full => @benefit(thruster) < 0
      :trimming | :lost => false
    }

    if is_worth_moving { return thruster }
  }

  none
}

// Returns where a row stops a move that changes its trimmer's throttle by `change / scale`.
fn Search.stop_in(self, row: Int, change: Integer) -> Stop {
  share = @share(@rows[row])
  rate = change.abs()
  if @rows[row].trimmer is none or change.negative {
    Stop { row, room: share, rate, setting: :off }  // With no trimmer, there's no room at all.
  } else {
    Stop { row, room: @scale.sub(share), rate, setting: :full }
  }
}

// A tie goes to a row with no trimmer, and then to the earlier turn, as Bland's rule asks.
fn Search.comes_before(self, a: Stop, b: Stop) -> Bool {
  order = a.room.mul(b.rate).compare(b.room.mul(a.rate))
  if order != 0 { return order < 0 }
  @trimmer_turn(a.row) < @trimmer_turn(b.row)
}

fn Search.trimmer_turn(self, row: Int) -> Int {
  if @rows[row].trimmer is some(thruster) { @turns.turn_of(thruster) } else { -1 }
}

// Returns none if the throttle can move through its whole range.
fn Search.first_stop(self, scores: [Integer], is_opening: Bool) -> Stop? {
  var first: Stop? = none
  for row, score in scores {
    if row == @wanted_row() or score.is_zero() { continue }
    stop = @stop_in(row, if is_opening { score.neg() } else { score })
    if stop.room.compare(stop.rate) >= 0 { continue }
    if first is some(earlier) and @comes_before(earlier, stop) { continue }
    first = stop
  }

  first
}

fn Search.set(edit self, thruster: Int, setting: Setting) {
  effect = @effects[thruster]
  if @settings[thruster] == :full { @at_full = @at_full.sub(effect) }
  if setting == :full { @at_full = @at_full.add(effect) }
  @settings[thruster] = setting
}

// Makes the thruster with these scores the trimmer of a row. This is Bareiss's update, whose
// divisions are exact, so the numbers stay as small as the basis's minors.
fn Search.pivot(edit self, pivot_row: Int, thruster: Int, scores: [Integer]) {
  pivot = scores[pivot_row]
  base = Weights.of(motion => @rows[pivot_row].weights.on(motion).mul_int(pivot.sign()))
  new_scale = pivot.abs()
  for row, score in scores {
    for at, edit weight in @rows[row].weights.by_motion {
      weight = divide_exactly(weight.mul(new_scale).sub(score.mul(base.by_motion[at])), @scale)
    }
  }

  @rows[pivot_row] = Row { weights: base, trimmer: thruster }
  @scale = new_scale
}

// Moves a throttle as far as the trimmers can follow. Returns false if that's no distance at all.
fn Search.move(edit self, thruster: Int) -> Bool {
  is_opening = @settings[thruster] == :off
  scores = @rows.map(row => row.weights.score(@effects[thruster]))
  stop = @first_stop(scores, is_opening) else {
    @set(thruster, if is_opening { :full } else { :off })
    return true
  }

  if @rows[stop.row].trimmer is some(retired) { @set(retired, stop.setting) }
  @set(thruster, :trimming)
  @pivot(stop.row, thruster, scores)
  not stop.room.is_zero()
}

fn Search.proposal(self) -> Proposal {
  var shares = @settings.map(setting => if setting == :full { @scale } else { Integer.from_int(0) })
  for row in @rows {
    if row.trimmer is some(thruster) { shares[thruster] = @share(row) }
  }

  weights = Weights.of(motion => @rows[@wanted_row()].weights.on(motion).mul_int(@maneuver.sign))
  Proposal { shares, full: @scale, weights }
}

// Proposes the first pure mix that it comes to, which fires one thruster and at most five trimmers.
// If there's none without the lost thruster, every throttle is off.
pub fn first_found(effects: [Effect], maneuver: Maneuver, lost: Int?) -> Proposal {
  var search = Search(effects, maneuver, breaks_ties: false)
  if lost is some(thruster) { search.set(thruster, :lost) }
  while search.next_to_move() is some(thruster) {
    if search.move(thruster) { break }
  }

  search.proposal()
}

// Proposes the strongest pure mix. If there's none, every throttle is off.
pub fn strongest(effects: [Effect], maneuver: Maneuver) -> Proposal {
  var search = Search(effects, maneuver, breaks_ties: true)
  while search.next_to_move() is some(thruster) {
    // The turns stay as they are until a move gets somewhere. That's Bland's rule, without which
    // the search could go round in circles forever.
    if search.move(thruster) { search.turns.start_after(thruster) }
  }

  search.proposal()
}
