// Reads a printed report as the user would. Like the model, it calls nothing of the program's.
import ./model { titles }

// The sections in the order that they're printed. The last two come with --suggest.
pub table Section | starts_with: Str {
  verdict         | "Can it steer? "
  balance         | "Balance point: "
  firing          | "Firing table\n"
  missing         | "Missing maneuvers\n"
  vital           | "Thrusters you can't afford to lose\n"
  to_add          | "Thrusters to add\n"
  promises        | "With them added\n"
}

// The last line of a plan of two or more.
pub const caveat = "  # A better plan may exist. Try other spot lines, or another order."

// For "force ~3.5", the kind is "force" and the number is "~3.5".
pub data Strength { kind: Text, number: Text }

pub data Burn { thruster: Text, power: Text, throttle: Text }

// One maneuver's rows in the firing table.
pub data Firing { title: Text, strength: Strength, burns: List<Burn> }

// A row of "With them added". It has no strength if the maneuver is still missing.
pub data Promise { title: Text, strength: Strength? }

pub type Printout { sections: List<Text> }

pub fn Printout.new(report: Str) -> Printout {
  sections = report.split_text("\n\n").map(text => Text(text))
  expect sections.size == Int(Section.to_add) or sections.size == Section.all.size
  for at, text in sections { expect text.starts_with(Section.all[at].starts_with) }
  Printout { sections }
}

pub fn Printout.text(self) -> Text { @sections.join("\n\n") }

pub fn Printout.has(self, section: Section) -> Bool { Int(section) < @sections.size }

pub fn Printout.section(self, section: Section) -> Text { @sections[Int(section)] }

pub fn Printout.replace(edit self, section: Section, text: Str) { @sections[Int(section)] = text }

// Returns the lines below a section's heading, just as they're printed.
pub fn Printout.lines(self, section: Section) -> List<Text> {
  @sections[Int(section)].lines()[1..].map(line => Text(line))
}

// Returns a section's rows with single spaces between their words, or no rows if it says "none".
pub fn Printout.rows(self, section: Section) -> List<Text> {
  @lines(section).map(line => line.words().list().join(" ")).filter(row => row != "none")
}

fn title_of(row: Str) -> Text {
  copy titles.first_where(title => row.starts_with("{title} ")) else panic("a row has no maneuver")
}

// Returns the titles of the missing maneuvers.
pub fn Printout.missing(self) -> List<Text> { @rows(:missing).map(row => title_of(row)) }

pub fn Printout.firings(self) -> List<Firing> {
  var firings = List<Firing>()
  for line in @lines(:firing) {
    if line == "  none" or line.starts_with("Each mix ") or line.starts_with("  Maneuver ") {
      continue
    }

    words = line.words().list()
    if line.starts_with("   ") {
      [thruster, power, throttle] = words else panic("not a later row")
      firings[firings.size - 1].burns.push(Burn { thruster, power, throttle })
    } else {
      [_, _, kind, number, thruster, power, throttle] = words else panic("not a first row")
      firings.push(Firing {
        title: title_of(line.trim_prefix("  ")),
        strength: Strength { kind, number },
        burns: [Burn { thruster, power, throttle }],
      })
    }
  }

  firings
}

// Returns none if the firing table doesn't have this maneuver.
pub fn Printout.firing(self, title: Str) -> Firing? {
  found = @firings().filter(firing => firing.title == title)
  expect found.size <= 1
  copy try found.first()
}

pub fn Printout.promises(self) -> List<Promise> {
  @rows(:promises).map(row => {
    [_, _, kind, number] = row.words().list() else panic("not a promise")
    title = title_of(row)
    if row == "{title} still missing" {
      Promise { title, strength: none }
    } else {
      Promise { title, strength: Strength { kind, number } }
    }
  })
}

pub fn Printout.still_missing(self) -> List<Text> {
  @promises().filter(promise => promise.strength is none).map(promise => promise.title)
}
