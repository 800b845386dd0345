// Which thrusters to add. The planner proposes them, and they're only given out once they're
// checked.
import big { Integer }
import ./blueprints { Blueprint }
import ./choices { Choice, Room, has_too_many_places, is_offered, new_names }
import ./maneuvers { Maneuver }
import ./names { are_different, has_name, names_of }
import ./planner { Candidate }
import ./ships { Ship, Thruster }
import ./solver { Survey, can_do, costs_a_maneuver, is_possible }

pub type Plan {
  pub readonly added: List<Thruster>,
  pub readonly survey: Survey,  // of her working thrusters and then the added ones
  pub readonly loaded: Ship,    // with every one of her choices added
}

pub spec fn Plan.is_right(self, blueprint: Blueprint, ship: Ship, push: Int) -> Bool {
  opaque
  @survey.ship.parts == ship.parts
    and @survey.ship.thrusters == ship.thrusters + @added
    and can_join(@added, blueprint)
    and are_her_choices(@added, blueprint, push)
    and are_needed(@survey.ship, ship.thrusters.size)
    and has_every_choice(@loaded, blueprint, ship, push)
    and can_do_as_much(@survey.ship, @loaded)
}

spec fn can_do_as_much(fitted: Ship, loaded: Ship) -> Bool {
  every maneuver: Maneuver { can_do(fitted, maneuver) or not can_do(loaded, maneuver) }
}

// True if her file could take these thrusters without repeating a name.
spec fn can_join(added: [Thruster], blueprint: Blueprint) -> Bool {
  are_different(names_of(added))
    and every thruster in added { not has_name(blueprint.thrusters, thruster.name) }
}

spec fn are_her_choices(added: [Thruster], blueprint: Blueprint, push: Int) -> Bool {
  every thruster in added {
    any choice: Choice {
      is_offered(choice, blueprint) and choice.describes(thruster, push)
    }
  }
}

// True if leaving out any one thruster from `first` on would cost a maneuver.
spec fn are_needed(fitted: Ship, first: Int) -> Bool {
  every thruster in first..fitted.thrusters.size { costs_a_maneuver(fitted, thruster) }
}

spec fn has_every_choice(loaded: Ship, blueprint: Blueprint, ship: Ship, push: Int) -> Bool {
  loaded.parts == ship.parts
    and loaded.thrusters.starts_with(ship.thrusters)
    and every choice: Choice {
      if is_offered(choice, blueprint) {
        any thruster in loaded.thrusters[ship.thrusters.size..] { choice.describes(thruster, push) }
      }
    }
}

fn thrusters_for(chosen: [Choice], blueprint: Blueprint, push: Integer) -> List<Thruster> {
  claim result.size == chosen.size and can_join(result, blueprint)
  claim every at, choice in chosen { choice.describes(result[at], push.value()) }

  names = new_names(blueprint, chosen.size)
  List.filled_by(chosen.size, at => chosen[at].thruster(names[at], push))
}

fn check_complete(survey: Survey, loaded: Ship) {
  claim can_do_as_much(survey.ship, loaded)

  for maneuver in Maneuver.all {
    if survey.findings[Int(maneuver)].mix is none and is_possible(loaded, maneuver) {
      panic("the plan misses a maneuver")
    }
  }
}

fn check_needed(survey: Survey, first: Size) {
  claim are_needed(survey.ship, first)

  vital = survey.vital()
  for thruster in first..survey.ship.thrusters.size {
    if not vital.has(thruster) { panic("the plan has a thruster to spare") }
  }
}

pub fn Plan.of(blueprint: Blueprint, before: Survey, push: Integer) -> Plan {
  claim fails == has_too_many_places(blueprint)
  claim if succeeds { result.is_right(blueprint, before.ship, push.value()) }

  ship = before.ship
  room = Room.of(blueprint, ship)
  offered = room.choices()
  loaded = ship.plus(thrusters_for(offered, blueprint, push))
  goals = before.missing().filter(maneuver => is_possible(loaded, maneuver))
  effects = loaded.effects[ship.effects.size..]
  candidates = List.filled_by(offered.size, at => {
    Candidate { effect: effects[at], is_free: room.is_free(offered[at].place) }
  })

  proposal = planner.propose(ship, candidates, goals)
  added = thrusters_for(proposal.map(at => offered[at]), blueprint, push)
  survey = Survey.of(ship.plus(added))
  check_complete(survey, loaded)
  check_needed(survey, ship.thrusters.size)

  Plan { added, survey, loaded }
}
