// The ship that flies, and what each of its thrusters does to it.
import big { Integer }
import ./balance { Balance, Part, total_mass }
import ./vectors { Axis, Vector }

// `push` is the force on the ship at full power, so the flame points the other way.
pub data Thruster { name: Text, place: Vector, push: Vector }

// The six ways that a ship can move.
pub table Motion | is_spin: Bool | axis: Axis {
  slide_x        | false         | :x
  slide_y        | false         | :y
  slide_z        | false         | :z
  spin_x         | true          | :x
  spin_y         | true          | :y
  spin_z         | true          | :z
}

// What a thruster does at full power. `turning` is its torque around the balance point, multiplied
// by the ship's mass so that it's a whole number.
pub data Effect { force: Vector, turning: Vector }

pub fn Effect.on(self, motion: Motion) -> Integer {
  claim result.value() == @value(motion)

  if motion.is_spin { @turning.along(motion.axis) } else { @force.along(motion.axis) }
}

pub spec fn Effect.value(self, motion: Motion) -> Int {
  if motion.is_spin { @turning.value(motion.axis) } else { @force.value(motion.axis) }
}

pub fn Effect.add(self, other: Effect) -> Effect {
  Effect { force: @force.add(other.force), turning: @turning.add(other.turning) }
}

pub fn Effect.sub(self, other: Effect) -> Effect {
  Effect { force: @force.sub(other.force), turning: @turning.sub(other.turning) }
}

// The thruster's distance from the balance point, multiplied by the ship's mass.
pub spec fn arm(balance: Balance, thruster: Thruster, axis: Axis) -> Int {
  thruster.place.value(axis) * balance.mass.value() - balance.moment.value(axis)
}

// The physics that every claim about a maneuver rests on. It doesn't use Motion's columns, so that
// a slip in those can't get into both the code and its claims.
pub spec fn full_power(balance: Balance, thruster: Thruster, motion: Motion) -> Int {
  push = thruster.push
  match motion {
    :slide_x => push.value(:x)
    :slide_y => push.value(:y)
    :slide_z => push.value(:z)
    :spin_x =>
      arm(balance, thruster, :y) * push.value(:z) - arm(balance, thruster, :z) * push.value(:y)
    :spin_y =>
      arm(balance, thruster, :z) * push.value(:x) - arm(balance, thruster, :x) * push.value(:z)
    :spin_z =>
      arm(balance, thruster, :x) * push.value(:y) - arm(balance, thruster, :y) * push.value(:x)
  }
}

fn effect_of(balance: Balance, thruster: Thruster) -> Effect {
  claim every motion: Motion {
    result.value(motion) == full_power(balance, thruster, motion)
  }

  lever = thruster.place.times(balance.mass).sub(balance.moment)
  Effect { force: thruster.push, turning: lever.cross(thruster.push) }
}

pub type Ship {
  pub readonly parts: List<Part>,
  pub readonly thrusters: List<Thruster>,
  pub readonly balance: Balance,
  pub readonly effects: List<Effect>,  // one for each thruster
}
  claim @balance.is_of(@parts)
  claim @effects.size == @thrusters.size
  claim every at, effect in @effects {
    every motion: Motion {
      effect.value(motion) == full_power(@balance, @thrusters[at], motion)
    }
  }

// Returns none if the parts weigh nothing.
pub fn Ship.of(take parts: List<Part>, take thrusters: List<Thruster>) -> Ship? {
  claim (result is not none) == (total_mass(old parts) > 0)
  claim if result is some(ship) { ship.parts == old parts and ship.thrusters == old thrusters }

  balance = try Balance.of(parts)
  effects = thrusters.map(thruster => effect_of(balance, thruster))
  Ship { parts, thrusters, balance, effects }
}

// Returns the same ship with more thrusters.
pub fn Ship.plus(self, added: [Thruster]) -> Ship {
  claim result.parts == @parts and result.thrusters == @thrusters + added

  Ship.of(@parts, @thrusters + added) else panic("the parts still have their mass")
}
