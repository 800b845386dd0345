// Whole-number vectors. x points to the nose, y to the left wing and z to the roof.
import big { Integer }

pub type Axis = x | y | z

pub data Vector { x: Integer, y: Integer, z: Integer }

pub fn Vector.of(x: Int, y: Int, z: Int) -> Vector {
  Vector { x: Integer.from_int(x), y: Integer.from_int(y), z: Integer.from_int(z) }
}

pub fn Vector.along(self, axis: Axis) -> Integer {
  match axis {
    :x => @x
    :y => @y
    :z => @z
  }
}

// The exact value of one coordinate, for claims.
pub spec fn Vector.value(self, axis: Axis) -> Int {
  match axis {
    :x => @x.value()
    :y => @y.value()
    :z => @z.value()
  }
}

pub fn Vector.add(self, other: Vector) -> Vector {
  claim every axis: Axis { result.value(axis) == @value(axis) + other.value(axis) }

  Vector { x: @x.add(other.x), y: @y.add(other.y), z: @z.add(other.z) }
}

pub fn Vector.sub(self, other: Vector) -> Vector {
  claim every axis: Axis { result.value(axis) == @value(axis) - other.value(axis) }

  Vector { x: @x.sub(other.x), y: @y.sub(other.y), z: @z.sub(other.z) }
}

pub fn Vector.times(self, factor: Integer) -> Vector {
  claim every axis: Axis { result.value(axis) == @value(axis) * factor.value() }

  Vector { x: @x.mul(factor), y: @y.mul(factor), z: @z.mul(factor) }
}

pub fn Vector.cross(self, other: Vector) -> Vector {
  Vector {
    x: @y.mul(other.z).sub(@z.mul(other.y)),
    y: @z.mul(other.x).sub(@x.mul(other.z)),
    z: @x.mul(other.y).sub(@y.mul(other.x)),
  }
}
