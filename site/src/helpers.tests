// Shorthand for writing positions in tests.
import ./pattern { Pattern, Side }
import ./race { Field, Race }

pub fn sides(letters: Str) -> List<Side> {
  letters.bytes.map(letter => if letter == 'H' { Side.heads } else { Side.tails })
}

pub fn pattern_of(letters: Str) -> Pattern { Pattern.of(sides(letters)) else panic("bad pattern") }

// Reads patterns such as "HHT THH".
pub fn field_of(patterns: Str) -> Field {
  Field.of(patterns.words().list().map(pattern_of)) else panic("bad field")
}

pub fn race_of(patterns: Str, flips: Str) -> Race {
  var race = Race(field_of(patterns))
  for side in sides(flips) { race.toss(side) }
  race
}
