import ./breakdowns { working_ship }
import ./fleet { hull_with, thruster_lines }
import ./ship_file

fn room_in(lines: Str, broken: [Text] = []) -> Room {
  blueprint = hull_with(lines)
  Room.of(blueprint, working_ship(blueprint, broken))
}

// Each choice as its x and its direction.
fn offers(lines: Str) -> Text {
  room_in(lines).choices().map(choice => "{choice.place.x} {choice.direction.name}").join(", ")
}

test "choices go by the line that first offers them, and then by direction" {
  expect offers("spot at 2 0 0 push down left\nspot at 1 0 0 push up\nspot at +02 0 0")
    == "2 left, 2 down, 1 up, 2 forward, 2 back, 2 right, 2 up"
}

test "her thrusters' places are spots only if the file has no spot line" {
  thrusters = "thruster a at 7 0 0 push 1 0 0\nthruster b at 7 0 0 push 0 0 0\n"
  expect offers(thrusters) == "7 forward, 7 back, 7 left, 7 right, 7 up, 7 down"
  expect offers("{thrusters}spot at 1 0 0 push up") == "1 up"
  expect offers("") == ""
}

test "there can be 50 different places, however often they're offered" {
  spots = List.filled_by(200, at => "spot at {at % 50} 0 0\n").join("")
  expect room_in(spots).choices().size == 300
  expect offers("{spots}spot at 0 0 1 push up") fails TooManyPlaces { count: 51 }

  thrusters = List.filled_by(200, at => "at {at % 50} 0 0 push 1 0 0")
  expect room_in(thruster_lines(thrusters)).choices().size == 300
  one_more = thruster_lines(thrusters + ["at 0 0 1 push 1 0 0"])
  expect room_in(one_more) fails TooManyPlaces { count: 51 }
}

test "a choice's thruster pushes the way that it's named" {
  pushes = Direction.all.map(direction => {
    push = Choice { place: Vector.of(1, 2, 3), direction }.thruster("t", Integer.from_int(4)).push
    "{direction.name} {push.x} {push.y} {push.z}"
  })

  expect pushes
    == ["forward 4 0 0", "back -4 0 0", "left 0 4 0", "right 0 -4 0", "up 0 0 4", "down 0 0 -4"]
}

test "new names skip her thrusters' names in any capitals, but not her parts' names" {
  rest = "at 0 0 0 push 1 0 0\n"
  blueprint = ship_file.parse(
    "part new-2 mass 1 at 0 0 0\nthruster NEW-1 {rest}thruster New-3 {rest}thruster new-04 {rest}"
  )
  expect new_names(blueprint, 3) == ["new-2", "new-4", "new-5"]
}

// The x of each place that has room, with these thrusters broken.
fn free_places(lines: Str, broken: [Text]) -> List<Text> {
  room = room_in(lines, broken)
  free = room.choices().filter(choice => room.is_free(choice.place))
  Set.of(free.map(choice => "{choice.place.x}")).keys()
}

test "any working thruster takes its place, unless her file has spot lines" {
  thrusters = """
    thruster a at 1 0 0 push 1 0 0
    thruster b at +01 -0 0 push 0 1 0
    thruster dummy at 2 0 0 push 0 0 0
    thruster c at 3 0 0 push 1 0 0
    """
  expect free_places(thrusters, []) == []
  expect free_places(thrusters, ["a", "c"]) == ["3"]
  expect free_places(thrusters, ["a", "b"]) == ["1"]
  expect free_places("{thrusters}\nspot at 1 0 0\nspot at 4 0 0", []) == ["1", "4"]
}
