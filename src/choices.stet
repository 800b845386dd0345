// The new thrusters that she could add.
import big { Integer }
import unicode
import ./blueprints { Blueprint }
import ./names { are_different, has_name }
import ./ships { Ship, Thruster }
import ./spots { Direction, Spot }
import ./vectors { Vector }

const max_places = 50  // This limit comes from the owner.

pub data Choice { place: Vector, direction: Direction }

pub type TooManyPlaces { count: Int }

pub fn TooManyPlaces.message(self) -> Text {
  "there are {@count} different places to try, but the limit is {max_places}, so pick fewer with"
    + " spot lines"
}

spec fn is_allowed(choice: Choice, spots: [Spot]) -> Bool {
  any spot in spots {
    spot.place == choice.place and spot.directions.has(choice.direction)
  }
}

// True if her file allows this choice.
pub spec fn is_offered(choice: Choice, blueprint: Blueprint) -> Bool {
  if blueprint.spots.is_empty() {
    any thruster in blueprint.thrusters { thruster.place == choice.place }
  } else {
    is_allowed(choice, blueprint.spots)
  }
}

// True if her file offers more different places than the limit. This doesn't use `max_places`, so
// that a slip in that can't get into both the code and its claims.
pub spec fn has_too_many_places(blueprint: Blueprint) -> Bool {
  opaque
  places = if blueprint.spots.is_empty() {
    blueprint.thrusters.map(thruster => thruster.place)
  } else {
    blueprint.spots.map(spot => spot.place)
  }

  Set.of(places).size > 50
}

// Where new thrusters may go, and which of those places a plan should avoid if it can.
pub type Room { pub readonly spots: List<Spot>, taken: Set<Vector> }

// A spot line is her word that there's room. If she has none, the places of her thrusters stand in
// for spots, and those that have a working thruster are taken.
pub fn Room.of(blueprint: Blueprint, ship: Ship) -> Room {
  claim fails == has_too_many_places(blueprint)
  claim if succeeds {
    every choice: Choice {
      is_allowed(choice, result.spots) == is_offered(choice, blueprint)
    }
  }

  room = if blueprint.spots.is_empty() {
    Room {
      spots: blueprint.thrusters.map(thruster => Spot {
        place: thruster.place,
        directions: Direction.all,
      }),
      taken: Set.of(ship.thrusters.map(thruster => thruster.place)),
    }
  } else {
    Room { spots: blueprint.spots, taken: Set() }
  }

  places = Set.of(room.spots.map(spot => spot.place))
  if places.size > max_places { fail TooManyPlaces { count: places.size } }
  room
}

pub fn Room.is_free(self, place: Vector) -> Bool { not @taken.has(place) }

// Returns each of her choices once, in the order in which the file first offers them.
pub fn Room.choices(self) -> List<Choice> {
  claim every choice: Choice { result.has(choice) == is_allowed(choice, @spots) }

  var choices = List<Choice>()
  for at, spot in @spots {
    for done, direction in spot.directions {
      invariant every choice: Choice {
        choices.has(choice)
          == (is_allowed(choice, @spots[..at])
            or (choice.place == spot.place and spot.directions[..done].has(choice.direction)))
      }

      choices.push_unique(Choice { place: spot.place, direction })
    }
  }

  choices
}

// True if the thruster is at this choice's place, and pushes its way with this force.
pub spec fn Choice.describes(self, thruster: Thruster, push: Int) -> Bool {
  force = (thruster.push.value(:x), thruster.push.value(:y), thruster.push.value(:z))
  thruster.place == @place
    and force == match @direction {
      :forward => (push, 0, 0)
      :back => (-push, 0, 0)
      :left => (0, push, 0)
      :right => (0, -push, 0)
      :up => (0, 0, push)
      :down => (0, 0, -push)
    }
}

pub fn Choice.thruster(self, name: Str, push: Integer) -> Thruster {
  claim result.name == name and @describes(result, push.value())

  Thruster { name, place: @place, push: @direction.unit().times(push) }
}

// Returns new-1, new-2 and so on, skipping the names that her file has already.
pub fn new_names(blueprint: Blueprint, count: Size) -> List<Text> {
  claim result.size == count
  claim every name in result { not has_name(blueprint.thrusters, name) }
  claim are_different(result)

  var taken = Set.of(blueprint.thrusters.map(thruster => unicode.name_key(thruster.name)))
  var names = List<Text>(), number = 0
  while names.size < count {
    invariant every name in names {
      taken.has(unicode.name_key(name)) and not has_name(blueprint.thrusters, name)
    }

    invariant every thruster in blueprint.thrusters { taken.has(unicode.name_key(thruster.name)) }

    number += 1
    name = "new-{number}"
    if taken.add(unicode.name_key(name)) { names.push(name) }
  }

  names
}
