// All that her file lists. The Ship that flies has only its parts and its working thrusters.
import ./balance { Balance, Part, total_mass }
import ./ships { Thruster }
import ./spots { Spot }

pub type Blueprint {
  pub readonly parts: List<Part>,
  pub readonly thrusters: List<Thruster>,  // working or broken
  pub readonly spots: List<Spot>,
}
  claim total_mass(@parts) > 0

// Returns none if the parts weigh nothing.
pub fn Blueprint.of(
  take parts: List<Part>,
  take thrusters: List<Thruster>,
  take spots: List<Spot>,
) -> Blueprint? {
  claim (result is not none) == (total_mass(old parts) > 0)
  claim if result is some(blueprint) {
    blueprint.parts == old parts
      and blueprint.thrusters == old thrusters
      and blueprint.spots == old spots
  }

  if Balance.of(parts) is none { return none }
  Blueprint { parts, thrusters, spots }
}
