// Takes the thrusters that --broken names off her ship.
import ./blueprints { Blueprint }
import ./invisible
import ./names { has_name, is_called, is_same_name }
import ./ships { Ship, Thruster }

pub type NoSuchThruster { pub name: Text }

pub fn NoSuchThruster.message(self) -> Text {
  "there's no thruster called {@name}{invisible.remark("name", @name)}"
}

pub spec fn works(thruster: Thruster, broken: [Text]) -> Bool {
  every name in broken { not is_same_name(thruster.name, name) }
}

// Returns the thrusters that these names stand for, once each and in the file's own order.
pub fn broken_thrusters(blueprint: Blueprint, broken: [Text]) -> List<Thruster> {
  claim result == blueprint.thrusters.filter(thruster => not works(thruster, broken))

  blueprint.thrusters.filter(thruster => broken.any(name => is_called(thruster, name)))
}

// Returns the ship that has only her working thrusters.
pub fn working_ship(blueprint: Blueprint, broken: [Text]) -> Ship {
  spec listed = blueprint.thrusters
  claim succeeds == every name in broken { has_name(listed, name) }
  claim if fails unknown {
    broken.has(unknown.name) and not has_name(listed, unknown.name)
  }

  claim if succeeds { result.parts == blueprint.parts }
  claim if succeeds {
    result.thrusters == listed.filter(thruster => works(thruster, broken))
  }

  // She never loses a thruster that she didn't name, and never flies on one that she did.
  claim if succeeds {
    every thruster in listed {
      result.thrusters.has(thruster) or any name in broken { is_same_name(thruster.name, name) }
    }
  }

  claim if succeeds {
    every name in broken { not has_name(result.thrusters, name) }
  }

  for name in broken {
    if not blueprint.thrusters.any(thruster => is_called(thruster, name)) {
      fail NoSuchThruster { name }
    }
  }

  var working = List<Thruster>()
  for at, thruster in blueprint.thrusters {
    invariant working == listed[..at].filter(each => works(each, broken))

    if not broken.any(name => is_called(thruster, name)) { working.push(thruster) }
  }

  Ship.of(blueprint.parts, working) else panic("a blueprint's parts have mass")
}
