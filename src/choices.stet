// The new thrusters that she could add.
import big { Integer }
import unicode
import ./blueprints { Blueprint }
import ./names { are_different, has_name }
import ./ships { Ship, Thruster }
import ./spots { Direction, Spot }
import ./vectors { Vector }

pub const max_places = 50  // This limit comes from the owner.

pub data Choice { place: Vector, direction: Direction }

pub type TooManyPlaces { count: Int }

pub fn TooManyPlaces.message(self) -> Text {
  "there are {@count} different places to try, but the limit is {max_places}, so pick fewer with"
    + " spot lines"
}

spec fn is_allowed(choice: Choice, spots: [Spot]) -> Bool {
  any spot in spots {
    spot.place == choice.place and spot.directions.has(choice.direction)
  }
}

// True if her file allows this choice.
pub spec fn is_offered(choice: Choice, blueprint: Blueprint) -> Bool {
  if blueprint.spots.is_empty() {
    any thruster in blueprint.thrusters { thruster.place == choice.place }
  } else {
    is_allowed(choice, blueprint.spots)
  }
}

// True if her file offers more different places than the limit.
pub spec fn has_too_many_places(spots: [Spot], thrusters: [Thruster]) -> Bool {
  opaque
  if spots.is_empty() {
    Set.of(thrusters.map(thruster => thruster.place)).size > 50
  } else {
    Set.of(spots.map(spot => spot.place)).size > 50
  }
}

fn spots_on(blueprint: Blueprint) -> List<Spot> {
  claim every choice: Choice { is_allowed(choice, result) == is_offered(choice, blueprint) }
  claim (Set.of(result.map(spot => spot.place)).size > 50)
    == has_too_many_places(blueprint.spots, blueprint.thrusters)

  if not blueprint.spots.is_empty() { return blueprint.spots }
  blueprint.thrusters.map(thruster => Spot { place: thruster.place, directions: Direction.all })
}

// Returns each of her choices once, in the order in which the file first offers them.
pub fn offered_by(blueprint: Blueprint) -> List<Choice> {
  claim fails == has_too_many_places(blueprint.spots, blueprint.thrusters)
  claim if succeeds {
    every choice: Choice { result.has(choice) == is_offered(choice, blueprint) }
  }

  spots = spots_on(blueprint)
  places = Set.of(spots.map(spot => spot.place))
  if places.size > max_places { fail TooManyPlaces { count: places.size } }

  var choices = List<Choice>()
  for at, spot in spots {
    for done, direction in spot.directions {
      invariant every choice: Choice {
        choices.has(choice)
          == (is_allowed(choice, spots[..at])
            or (choice.place == spot.place and spot.directions[..done].has(choice.direction)))
      }

      choices.push_unique(Choice { place: spot.place, direction })
    }
  }

  choices
}

// True if there's room for this choice. A spot line is her word that there is.
pub fn Choice.is_free(self, blueprint: Blueprint, ship: Ship) -> Bool {
  not blueprint.spots.is_empty() or ship.thrusters.all(thruster => thruster.place != @place)
}

// True if the thruster is at this choice's place, and pushes its way with this force.
pub spec fn Choice.describes(self, thruster: Thruster, push: Int) -> Bool {
  force = (thruster.push.value(:x), thruster.push.value(:y), thruster.push.value(:z))
  thruster.place == @place
    and force == match @direction {
      :forward => (push, 0, 0)
      :back => (-push, 0, 0)
      :left => (0, push, 0)
      :right => (0, -push, 0)
      :up => (0, 0, push)
      :down => (0, 0, -push)
    }
}

pub fn Choice.thruster(self, name: Str, push: Integer) -> Thruster {
  claim result.name == name and @describes(result, push.value())

  Thruster { name, place: @place, push: @direction.unit().times(push) }
}

// Returns new-1, new-2 and so on, skipping the names that her file has already.
pub fn new_names(blueprint: Blueprint, count: Size) -> List<Text> {
  claim result.size == count
  claim every name in result { not has_name(blueprint.thrusters, name) }
  claim are_different(result)

  var taken = Set.of(blueprint.thrusters.map(thruster => unicode.name_key(thruster.name)))
  var names = List<Text>(), number = 0
  while names.size < count {
    invariant every name in names {
      taken.has(unicode.name_key(name)) and not has_name(blueprint.thrusters, name)
    }

    invariant every thruster in blueprint.thrusters { taken.has(unicode.name_key(thruster.name)) }

    number += 1
    name = "new-{number}"
    if taken.add(unicode.name_key(name)) { names.push(name) }
  }

  names
}
