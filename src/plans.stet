// Which thrusters to add. The planner proposes them, and they're only given out once they're
// checked.
import big { Integer }
import ./choices { Choice, has_too_many_places, is_offered, new_names, offered_by }
import ./maneuvers { Maneuver }
import ./names { are_different, has_name, names_of }
import ./planner
import ./ships { Ship, Thruster }
import ./solver { Survey, can_do, costs_a_maneuver, is_possible }

pub type Plan {
  pub readonly added: List<Thruster>,
  pub readonly survey: Survey,  // of her working thrusters and then the added ones
  pub readonly loaded: Ship,    // with every one of her choices added
}

// True if this is a plan for `ship`, which is her `design` without its broken thrusters.
pub spec fn Plan.is_right(self, design: Ship, ship: Ship, push: Int) -> Bool {
  opaque
  @survey.ship.parts == ship.parts
    and @survey.ship.thrusters == ship.thrusters + @added
    and can_join(@added, design)
    and are_her_choices(@added, design, push)
    and are_needed(@survey.ship, ship.thrusters.size)
    and has_every_choice(@loaded, design, ship, push)
    and can_do_as_much(@survey.ship, @loaded)
}

spec fn can_do_as_much(fitted: Ship, loaded: Ship) -> Bool {
  every maneuver: Maneuver { can_do(fitted, maneuver) or not can_do(loaded, maneuver) }
}

// True if her file could take these thrusters without repeating a name.
spec fn can_join(added: [Thruster], design: Ship) -> Bool {
  are_different(names_of(added))
    and every thruster in added { not has_name(design.thrusters, thruster.name) }
}

spec fn are_her_choices(added: [Thruster], design: Ship, push: Int) -> Bool {
  every thruster in added {
    any choice: Choice {
      is_offered(choice, design) and choice.describes(thruster, push)
    }
  }
}

// True if leaving out any one thruster from `first` on would cost a maneuver.
spec fn are_needed(fitted: Ship, first: Int) -> Bool {
  every thruster in first..fitted.thrusters.size { costs_a_maneuver(fitted, thruster) }
}

spec fn has_every_choice(loaded: Ship, design: Ship, ship: Ship, push: Int) -> Bool {
  loaded.parts == ship.parts
    and loaded.thrusters.starts_with(ship.thrusters)
    and every choice: Choice {
      if is_offered(choice, design) {
        any thruster in loaded.thrusters[ship.thrusters.size..] { choice.describes(thruster, push) }
      }
    }
}

fn thrusters_for(chosen: [Choice], design: Ship, push: Integer) -> List<Thruster> {
  claim result.size == chosen.size and can_join(result, design)
  claim every at, choice in chosen { choice.describes(result[at], push.value()) }

  names = new_names(design, chosen.size)
  List.filled_by(chosen.size, at => chosen[at].thruster(names[at], push))
}

fn check_complete(survey: Survey, loaded: Ship) {
  claim can_do_as_much(survey.ship, loaded)

  for maneuver in Maneuver.all {
    if survey.findings[Int(maneuver)].mix is none and is_possible(loaded, maneuver) {
      panic("the plan misses a maneuver")
    }
  }
}

fn check_needed(survey: Survey, first: Size) {
  claim are_needed(survey.ship, first)

  vital = survey.vital()
  for thruster in first..survey.ship.thrusters.size {
    if not vital.has(thruster) { panic("the plan has a thruster to spare") }
  }
}

// `before` is the survey of her `design` without its broken thrusters.
pub fn Plan.of(design: Ship, before: Survey, push: Integer) -> Plan {
  claim fails == has_too_many_places(design.spots, design.thrusters)
  claim if succeeds { result.is_right(design, before.ship, push.value()) }

  ship = before.ship
  offered = offered_by(design)
  loaded = ship.plus(thrusters_for(offered, design, push))
  goals = before.missing().filter(maneuver => is_possible(loaded, maneuver))
  is_free = offered.map(choice => choice.is_free(ship))
  proposal = planner.propose(ship, loaded.effects[ship.effects.size..], is_free, goals)

  added = thrusters_for(proposal.map(at => offered[at]), design, push)
  survey = Survey.of(ship.plus(added))
  check_complete(survey, loaded)
  check_needed(survey, ship.thrusters.size)

  Plan { added, survey, loaded }
}
