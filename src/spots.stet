// Where a ship has room for a new thruster.
import ./vectors { Vector }

// The ways that a new thruster can push.
pub type Direction = forward | back | left | right | up | down

pub fn Direction.unit(self) -> Vector {
  match self {
    :forward => Vector.of(1, 0, 0)
    :back => Vector.of(-1, 0, 0)
    :left => Vector.of(0, 1, 0)
    :right => Vector.of(0, -1, 0)
    :up => Vector.of(0, 0, 1)
    :down => Vector.of(0, 0, -1)
  }
}

// The directions are in the order above, however she listed them.
pub data Spot { place: Vector, directions: List<Direction> }
