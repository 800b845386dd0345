// Reads the text that describes a ship.
import big { Integer }
import system
import unicode
import ./balance { Part, total_mass }
import ./blueprints { Blueprint }
import ./file_format {
  are_valid, directions_in, has_break_in_comment, is_aboard, is_valid, number_in, part_from,
  part_on, parts_in, spot_from, spot_on, spots_in, thruster_from, thruster_on, thrusters_in,
  vector_in,
}
import ./invisible
import ./names { are_different, names_of }
import ./ships { Thruster }
import ./spots { Direction, Spot }
import ./vectors { Vector }

pub type Mistake =
  | not_utf8
  | break_in_comment
  | unknown_line(Text)
  | bad_part
  | bad_thruster
  | bad_spot
  | not_a_direction(Text)
  | not_whole(Text)
  | negative_mass
  | unprintable_name
  | repeated_name(Text)

pub type Problem = on_line(number: Int, Mistake) | weightless

fn Mistake.message(self) -> Text {
  match self {
    :not_utf8 => "this isn't UTF-8 text"
    :break_in_comment =>
      "an unusual line break in this comment hides what follows, so use LF or CR LF line endings"
    :unknown_line(word) =>
      "a line starts with part, thruster or spot, but this one starts with {word}"
    :bad_part => "write a part like this, with a one-word name and no #: part hull mass 40 at 0 0 0"
    :bad_thruster => "write a thruster like this, with a one-word name and no #:"
      + " thruster main at -5 0 0 push 9 0 0"
    :bad_spot => "write a spot like this: spot at 2 1 0, or like this: spot at 2 1 0 push up down"
    :not_a_direction(word) => "{word} isn't forward, back, left, right, up or down"
    :not_whole(word) => "{word} isn't a whole number"
    :negative_mass => "a mass can't be negative"
    :unprintable_name => "this name has a character that can't be printed"
    :repeated_name(name) => "there's already a thruster called {name}"
  }
}

// `input` is the file that had this problem.
pub fn Problem.message(self, input: [u8]) -> Text {
  match self {
    :on_line(number, mistake) => {
      // The line may not be UTF-8. An invisible character in its comment does no harm.
      line = (split_lines(input).get(number - 1) else panic("the file has that line")).utf8_lossy()
      "line {number}: {mistake.message()}{invisible.remark("line", before_comment(line))}"
    }
    :weightless => "the ship weighs nothing, so add a line like this: part hull mass 40 at 0 0 0"
  }
}

fn parse_number(word: Str) -> Integer {
  claim if succeeds { identical(number_in(word), some(result)) } else { number_in(word) is none }

  Integer.parse_decimal(word, system.no_limit) else fail Mistake.not_whole(word)
}

fn parse_vector(x: Str, y: Str, z: Str) -> Vector {
  claim if succeeds { vector_in(x, y, z) == result } else { vector_in(x, y, z) is none }

  Vector { x: parse_number(x), y: parse_number(y), z: parse_number(z) }
}

fn parse_part(words: [Str]) -> Part {
  claim if succeeds { part_from(words) == result } else { part_from(words) is none }

  ["part", _, "mass", amount, "at", x, y, z] = words else fail Mistake.bad_part
  mass = parse_number(amount)
  if mass.compare(Integer.from_int(0)) < 0 { fail Mistake.negative_mass }
  Part { mass, position: parse_vector(x, y, z) }
}

fn parse_thruster(words: [Str]) -> Thruster {
  claim if succeeds { thruster_from(words) == result } else { thruster_from(words) is none }

  ["thruster", name, "at", x, y, z, "push", push_x, push_y, push_z] =
    words else fail Mistake.bad_thruster
  if name.chars.any(c => c.is_unsafe_to_print()) { fail Mistake.unprintable_name }
  Thruster { name, place: parse_vector(x, y, z), push: parse_vector(push_x, push_y, push_z) }
}

fn parse_directions(words: [Str]) -> List<Direction> {
  claim if succeeds { directions_in(words) == result } else { directions_in(words) is none }

  for word in words {
    if Direction.from_name(word) is none { fail Mistake.not_a_direction(word) }
  }

  Direction.all.filter(direction => words.has(direction.name))
}

fn parse_spot(words: [Str]) -> Spot {
  claim if succeeds { spot_from(words) == result } else { spot_from(words) is none }

  match words {
    ["spot", "at", x, y, z] => Spot { place: parse_vector(x, y, z), directions: Direction.all }
    ["spot", "at", x, y, z, "push", _, ..] => Spot {
      place: parse_vector(x, y, z),
      directions: parse_directions(words[6..]),
    }
    else => fail Mistake.bad_spot
  }
}

fn before_comment(line: Str) -> Str { line.cut('#').0 }

fn is_line_break(c: Char) -> Bool {
  c is '\r' | '\u{b}' | '\u{c}' | '\u{85}' | '\u{2028}' | '\u{2029}'
}

// Only LF ends a line, but her editor may show a new one after any line break. Text that follows
// one in a comment could be a thruster that she believes she has listed.
fn comment_hides_a_line(line: Str) -> Bool {
  claim result == has_break_in_comment(line)

  (_, some(comment)) = unicode.trim(line).cut('#') else return false
  comment.chars.any(c => is_line_break(c))
}

// What the lines so far have listed.
type Draft {
  parts: List<Part> = [],
  thrusters: List<Thruster> = [],
  spots: List<Spot> = [],
  names: Set<Text> = Set(),
}
  claim every thruster in @thrusters { @names.has(unicode.name_key(thruster.name)) }
  claim every key in @names {
    any thruster in @thrusters { unicode.name_key(thruster.name) == key }
  }

fn Draft.add_line(edit self, line: [u8]) {
  claim succeeds == is_valid(line, old @thrusters)
  claim if succeeds {
    @parts == if part_on(line) is some(part) { old @parts + [part] } else { old @parts }
  }

  claim if succeeds {
    @thrusters
      == if thruster_on(line) is some(thruster) {
        old @thrusters + [thruster]
      } else {
        old @thrusters
      }
  }

  claim if succeeds {
    @spots == if spot_on(line) is some(spot) { old @spots + [spot] } else { old @spots }
  }

  text = line.utf8() else fail Mistake.not_utf8
  if comment_hides_a_line(text) { fail Mistake.break_in_comment }
  words = unicode.words(before_comment(text)).list()
  match words {
    [] => {}
    ["part", ..] => @parts.push(parse_part(words))
    ["thruster", ..] => {
      thruster = parse_thruster(words)
      if not @names.add(unicode.name_key(thruster.name)) {
        fail Mistake.repeated_name(thruster.name)
      }

      @thrusters.push(thruster)
    }
    ["spot", ..] => @spots.push(parse_spot(words))
    [word, ..] => fail Mistake.unknown_line(word)
  }
}

fn split_lines(input: [u8]) -> ByteParts {
  without_byte_order_mark = input.strip_prefix("\u{feff}") else input
  without_byte_order_mark.split('\n')
}

pub fn lines_in(input: [u8]) -> List<[u8]> {
  claim result == (input.strip_prefix("\u{feff}") else input).parts('\n')

  split_lines(input).list()
}

pub fn parse(input: [u8]) -> Blueprint {
  spec lines = lines_in(input)

  // Every line is blank, a part, a thruster or a spot, and the result has just those, in order.
  claim succeeds == (are_valid(lines) and total_mass(parts_in(lines)) > 0)
  claim if succeeds {
    result.parts == parts_in(lines)
      and result.thrusters == thrusters_in(lines)
      and result.spots == spots_in(lines)
  }

  // Otherwise the complaint is about the first bad line, or there's none and the ship has no mass.
  claim if fails :weightless { are_valid(lines) }
  claim if fails :on_line(number, _) {
    1 <= number <= lines.size and are_valid(lines[..number - 1]) and not are_valid(lines[..number])
  }

  // No thruster that she wrote down is dropped, and a name never stands for two of them.
  claim if succeeds {
    every line in lines { is_aboard(line, result.thrusters) }
  }

  claim if succeeds { are_different(names_of(result.thrusters)) }

  var draft = Draft {}
  for index, line in lines_in(input) {
    invariant are_valid(lines[..index])
    invariant draft.parts == parts_in(lines[..index])
    invariant draft.thrusters == thrusters_in(lines[..index])
    invariant draft.spots == spots_in(lines[..index])
    invariant every earlier in lines[..index] { is_aboard(earlier, draft.thrusters) }
    invariant are_different(names_of(draft.thrusters))

    draft.add_line(line) catch mistake { fail Problem.on_line(index + 1, mistake) }
  }

  Blueprint.of(draft.parts, draft.thrusters, draft.spots) else fail Problem.weightless
}
