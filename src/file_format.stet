// What a ship's file means, for the claims on the code that reads it. None of this is ever run.
import big { Integer }
import system
import unicode
import ./balance { Part }
import ./names { is_same_name }
import ./ships { Thruster }
import ./spots { Direction, Spot }
import ./vectors { Vector }

// The words before any comment.
pub spec fn words_in(text: Str) -> List<Str> { unicode.words(text.cut('#').0) }

pub spec fn number_in(word: Str) -> Integer? { Integer.parse_decimal(word, system.no_limit) }

pub spec fn vector_in(x: Str, y: Str, z: Str) -> Vector? {
  Vector { x: try number_in(x), y: try number_in(y), z: try number_in(z) }
}

// part NAME mass MASS at X Y Z
pub spec fn part_from(words: [Str]) -> Part? {
  if words.size != 8 or words[0] != "part" or words[2] != "mass" or words[4] != "at" { return none }
  mass = try number_in(words[3])
  if mass.value() < 0 { return none }
  Part { mass, position: try vector_in(words[5], words[6], words[7]) }
}

// thruster NAME at X Y Z push X Y Z
pub spec fn thruster_from(words: [Str]) -> Thruster? {
  if words.size != 10 or words[0] != "thruster" or words[2] != "at" or words[6] != "push" {
    return none
  }

  if any c in words[1].chars { c.is_unsafe_to_print() } { return none }
  Thruster {
    name: words[1],
    place: try vector_in(words[3], words[4], words[5]),
    push: try vector_in(words[7], words[8], words[9]),
  }
}

// spot at X Y Z, or spot at X Y Z push DIRECTION...
pub spec fn spot_from(words: [Str]) -> Spot? {
  if words.size < 5 or words[0] != "spot" or words[1] != "at" { return none }
  place = try vector_in(words[2], words[3], words[4])
  if words.size == 5 { return Spot { place, directions: Direction.all } }
  if words.size == 6 or words[5] != "push" { return none }
  Spot { place, directions: try directions_in(words[6..]) }
}

pub spec fn directions_in(words: [Str]) -> List<Direction>? {
  if any word in words { Direction.from_name(word) is none } { return none }
  Direction.all.filter(direction => words.has(direction.name))
}

pub spec fn part_on(line: [u8]) -> Part? { part_from(words_in(try line.utf8())) }

pub spec fn thruster_on(line: [u8]) -> Thruster? { thruster_from(words_in(try line.utf8())) }

pub spec fn spot_on(line: [u8]) -> Spot? { spot_from(words_in(try line.utf8())) }

pub spec fn parts_in(lines: [[u8]]) -> List<Part> {
  line = lines.last() else return []
  earlier = parts_in(lines[..lines.size - 1])
  if part_on(line) is some(part) { earlier + [part] } else { earlier }
}

pub spec fn thrusters_in(lines: [[u8]]) -> List<Thruster> {
  line = lines.last() else return []
  earlier = thrusters_in(lines[..lines.size - 1])
  if thruster_on(line) is some(thruster) { earlier + [thruster] } else { earlier }
}

pub spec fn spots_in(lines: [[u8]]) -> List<Spot> {
  line = lines.last() else return []
  earlier = spots_in(lines[..lines.size - 1])
  if spot_on(line) is some(spot) { earlier + [spot] } else { earlier }
}

pub spec fn has_break_in_comment(text: Str) -> Bool {
  unicode.trim(text).cut('#').1 is some(comment)
    and any c in comment.chars { Int(c) is 0x0b..=0x0d | 0x85 | 0x2028 | 0x2029 }
}

// True if a line is blank, a part, a spot, or a thruster whose name isn't among the earlier ones.
pub spec fn is_valid(line: [u8], earlier: [Thruster]) -> Bool {
  text = line.utf8() else return false
  if has_break_in_comment(text) { return false }
  if thruster_on(line) is some(thruster) {
    return every other in earlier { not is_same_name(other.name, thruster.name) }
  }

  words_in(text).is_empty() or part_on(line) is not none or spot_on(line) is not none
}

pub spec fn are_valid(lines: [[u8]]) -> Bool {
  every at, line in lines { is_valid(line, thrusters_in(lines[..at])) }
}

// True unless the line starts with the word "thruster" and none of these has the name that follows.
pub spec fn is_aboard(line: [u8], thrusters: [Thruster]) -> Bool {
  text = line.utf8() else return false
  words = words_in(text)
  if words.is_empty() or words[0] != "thruster" { return true }
  words.size > 1 and any thruster in thrusters { thruster.name == words[1] }
}
