// Words the findings for the user.
import unicode { Align }
import ./balance { Balance }
import ./ceilings { is_strongest }
import ./maneuvers { Maneuver }
import ./mixes { Mix }
import ./plans { Plan }
import ./ships { Ship, Thruster }
import ./solver { Survey, can_do, can_do_all, costs_a_maneuver }
import ./targets { Targets }
import ./vectors { Vector }

fn indented_table(rows: [List<Text>], alignments: [Align] = []) -> Text {
  if rows.is_empty() { return "  none\n" }
  unicode.format_table(rows, alignments).lines().map(line => "  {line}\n").join("")
}

fn verdict_section(survey: Survey) -> Text {
  spec count = Maneuver.all.count(maneuver => can_do(survey.ship, maneuver))
  claim if count == 12 { result == "Can it steer? Yes! It can do all 12 maneuvers.\n" }
  claim if count == 0 {
    result == "Can it steer? No. It can do 0 of the 12 maneuvers.\n"
  }

  claim if 0 < count < 12 {
    result == "Can it steer? Not every way. It can do {count} of the 12 maneuvers.\n"
  }

  // She's never told yes while a maneuver is missing, or anything else when none is.
  claim result.starts_with("Can it steer? Yes") == can_do_all(survey.ship)

  possible = survey.count_possible()
  if survey.can_steer() {
    "Can it steer? Yes! It can do all {possible} maneuvers.\n"
  } else {
    answer = if possible == 0 { "No" } else { "Not every way" }
    "Can it steer? {answer}. It can do {possible} of the {Maneuver.all.size} maneuvers.\n"
  }
}

fn broken_line(broken: [Thruster]) -> Text {
  if broken.is_empty() { return "" }
  "Broken thrusters: {broken.map(thruster => thruster.name).join(", ")}\n"
}

fn balance_section(balance: Balance) -> Text {
  claim result
    == "Balance point: x = {balance.along(:x)}, y = {balance.along(:y)}, z = {balance.along(:z)}"
      + " (total mass {balance.mass})\n"

  point = "x = {balance.along(:x)}, y = {balance.along(:y)}, z = {balance.along(:z)}"
  "Balance point: {point} (total mass {balance.mass})\n"
}

fn strength_text(ship: Ship, maneuver: Maneuver, mix: Mix) -> Text {
  require mix.shares.size == ship.thrusters.size

  kind = if maneuver.motion.is_spin { "torque" } else { "force" }
  "{kind} {mix.strength(ship, maneuver).roughly()}"
}

spec fn shows_strength(cell: Str, ship: Ship, maneuver: Maneuver, mix: Mix) -> Bool {
  kind = if maneuver.motion.is_spin { "torque " } else { "force " }
  mix.shares.size == ship.thrusters.size
    and cell.bytes == kind.bytes + mix.strength(ship, maneuver).roughly().bytes
}

type FiringRow {
  maneuver: Text = "",
  strength: Text = "",
  thruster: Text,
  power: Text,
  throttle: Text,
}

fn FiringRow.cells(take self) -> List<Text> {
  claim result == old [@maneuver, @strength, @thruster, @power, @throttle]

  [@maneuver, @strength, @thruster, @power, @throttle]
}

spec fn FiringRow.shows_throttle(self, ship: Ship, mix: Mix, thruster: Int) -> Bool {
  0 <= thruster < ship.thrusters.size
    and thruster < mix.shares.size
    and @thruster == ship.thrusters[thruster].name
    and @power.bytes == mix.throttle(thruster).roughly(100).bytes + "%".bytes
    and @throttle == mix.throttle(thruster).text()
}

fn throttle_row(ship: Ship, mix: Mix, thruster: Int) -> FiringRow {
  claim result.shows_throttle(ship, mix, thruster)
  claim result.maneuver == "" and result.strength == ""

  throttle = mix.throttle(thruster)
  FiringRow {
    thruster: ship.thrusters[thruster].name,
    power: "{throttle.roughly(100)}%",
    throttle: "{throttle}",
  }
}

// Returns a row for each thruster that fires, and for no other. Only the first names the maneuver.
fn mix_rows(ship: Ship, maneuver: Maneuver, mix: Mix) -> List<FiringRow> {
  require mix.shares.size == ship.thrusters.size
  spec fired = mix.fired_of_first(mix.shares.size)
  claim result.size == fired.size
  claim every at, thruster in fired { result[at].shows_throttle(ship, mix, thruster) }
  claim every at, row in result {
    if at == 0 {
      row.maneuver == maneuver.title and shows_strength(row.strength, ship, maneuver, mix)
    } else {
      row.maneuver == "" and row.strength == ""
    }
  }

  var rows = mix.fired().map(thruster => throttle_row(ship, mix, thruster))
  if edit rows.first() is some(first) {
    first.maneuver = maneuver.title
    first.strength = strength_text(ship, maneuver, mix)
  }

  rows
}

fn firing_rows(survey: Survey, maneuver: Maneuver, targets: Targets) -> List<FiringRow> {
  claim result.is_empty() == not can_do(survey.ship, maneuver)
  claim if survey.findings[Int(maneuver)].mix is some(strongest) {
    mix = targets.apply(strongest, survey.ship, maneuver)
    mix.is_pure(survey.ship, maneuver)
      and is_strongest(strongest, survey.ship, maneuver)
      and result == mix_rows(survey.ship, maneuver, mix)
  }

  strongest = survey.findings[Int(maneuver)].mix else return []
  mix = targets.apply(strongest, survey.ship, maneuver)
  proof mix.something_fires(mix.shares.size, survey.ship, maneuver.motion)
  mix_rows(survey.ship, maneuver, mix)
}

fn firing_section(survey: Survey, targets: Targets) -> Text {
  var rows = List<List<Text>>()
  for maneuver in Maneuver.all {
    for row in take firing_rows(survey, maneuver, targets) { rows.push(row.cells()) }
  }

  if rows.is_empty() { return "Firing table\n  none\n" }
  rows.insert(0, ["Maneuver", "Strength", "Thruster", "Power", "Exact throttle"])
  "Firing table\nEach mix is pure at these exact throttles, with every other thruster off.\n"
    + indented_table(rows, [:left, :left, :left, :right])
}

fn why_missing(ship: Ship, maneuver: Maneuver) -> Text {
  // She's only told that no thruster helps when that's so.
  claim result.starts_with("no thruster")
    == every effect in ship.effects { effect.value(maneuver.motion) * maneuver.sign <= 0 }

  if ship.effects.any(effect => effect.on(maneuver.motion).sign() == maneuver.sign) {
    "every mix that does this also pushes or turns the ship another way"
  } else {
    "no thruster {if maneuver.motion.is_spin { "turns" } else { "pushes" }} the ship this way"
  }
}

// Returns a row for each maneuver that no mix can produce, and for no other.
fn missing_rows(survey: Survey) -> List<List<Text>> {
  spec missing = Maneuver.all.filter(maneuver => not can_do(survey.ship, maneuver))
  claim result.size == missing.size
  claim every at, maneuver in missing {
    result[at] == [maneuver.title, why_missing(survey.ship, maneuver)]
  }

  survey.missing().map(maneuver => [maneuver.title, why_missing(survey.ship, maneuver)])
}

fn needed_to(maneuvers: [Maneuver]) -> Text {
  "needed to {maneuvers.map(maneuver => maneuver.title).join(", ")}"
}

// Returns a row for each thruster whose loss would cost a maneuver, and for no other.
fn vital_rows(survey: Survey) -> List<List<Text>> {
  spec ship = survey.ship
  spec vital =
    range_list(0, ship.thrusters.size).filter(thruster => costs_a_maneuver(ship, thruster))
  claim result.size == vital.size
  claim every at, thruster in vital {
    result[at] == [ship.thrusters[thruster].name, needed_to(survey.at_stake(thruster))]
  }

  survey.vital()
    .map(thruster => [survey.ship.thrusters[thruster].name, needed_to(survey.at_stake(thruster))])
}

fn coordinates(vector: Vector) -> Text { "{vector.x} {vector.y} {vector.z}" }

// Returns a line that she can paste into her file.
fn thruster_line(thruster: Thruster) -> Text {
  "thruster {thruster.name} at {coordinates(thruster.place)} push {coordinates(thruster.push)}"
}

// One thruster has been compared with every other choice, but a larger plan only with its swaps.
// The caveat is a comment, so that she can paste it along with the rest.
fn plan_rows(plan: Plan) -> List<List<Text>> {
  var rows: List<List<Text>> = plan.added.map(thruster => [thruster_line(thruster)])
  if plan.added.size >= 2 {
    rows.push(["# A better plan may exist. Try other spot lines, or another order."])
  }

  rows
}

fn promise_row(fitted: Survey, maneuver: Maneuver, targets: Targets) -> List<Text> {
  claim result is [title, promise]
    and title == maneuver.title
    and (promise == "still missing") == not can_do(fitted.ship, maneuver)

  // She's promised just what the firing table will show.
  claim if fitted.findings[Int(maneuver)].mix is some(strongest) {
    mix = targets.apply(strongest, fitted.ship, maneuver)
    result is [_, promise] and shows_strength(promise, fitted.ship, maneuver, mix)
  }

  strongest = fitted.findings[Int(maneuver)].mix else return [maneuver.title, "still missing"]
  mix = targets.apply(strongest, fitted.ship, maneuver)
  [maneuver.title, strength_text(fitted.ship, maneuver, mix)]
}

// Returns a row for each maneuver that's missing now, and for no other.
fn promise_rows(survey: Survey, plan: Plan, targets: Targets) -> List<List<Text>> {
  spec missing = Maneuver.all.filter(maneuver => not can_do(survey.ship, maneuver))
  claim result.size == missing.size
  claim every at, maneuver in missing { result[at] == promise_row(plan.survey, maneuver, targets) }

  survey.missing().map(maneuver => promise_row(plan.survey, maneuver, targets))
}

fn plan_sections(survey: Survey, plan: Plan, targets: Targets) -> List<Text> {
  [
    "Thrusters to add\n{indented_table(plan_rows(plan))}",
    "With them added\n{indented_table(promise_rows(survey, plan, targets))}",
  ]
}

pub fn write(survey: Survey, broken: [Thruster], plan: Plan?, targets: Targets) -> Text {
  var sections: List<Text> = [
    verdict_section(survey) + broken_line(broken),
    balance_section(survey.ship.balance),
    firing_section(survey, targets),
    "Missing maneuvers\n{indented_table(missing_rows(survey))}",
    "Thrusters you can't afford to lose\n{indented_table(vital_rows(survey))}",
  ]
  if plan is some(suggested) { sections.append(plan_sections(survey, suggested, targets)) }
  sections.join("\n")
}
