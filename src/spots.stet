// Where a ship has room for a new thruster.
import ./vectors { Vector }

// The ways that a new thruster can push.
pub type Direction = forward | back | left | right | up | down

// The directions are in the order above, however she listed them.
pub data Spot { place: Vector, directions: List<Direction> }
