// When two thrusters' names are the same.
import unicode
import ./ships { Thruster }

// Two names are the same if they differ only in capitals, or in how an accent was typed.
pub spec fn is_same_name(a: Str, b: Str) -> Bool { unicode.name_key(a) == unicode.name_key(b) }

pub fn is_called(thruster: Thruster, name: Str) -> Bool {
  claim result == is_same_name(thruster.name, name)

  unicode.name_key(thruster.name) == unicode.name_key(name)
}

pub spec fn has_name(thrusters: [Thruster], name: Str) -> Bool {
  any thruster in thrusters { is_same_name(thruster.name, name) }
}

pub spec fn names_of(thrusters: [Thruster]) -> List<Text> {
  thrusters.map(thruster => thruster.name)
}

pub spec fn are_different(names: [Text]) -> Bool {
  every at, name in names {
    every earlier in names[..at] { not is_same_name(earlier, name) }
  }
}
