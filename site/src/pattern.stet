// The two sides of the penny, the patterns that are made of them, and how a card alters one.
import json { Json }

pub table Side | letter: Str {
  heads        | "H"
  tails        | "T"
}

pub Side is Json

pub const drafted_size = 3
pub const longest = 5

pub type Pattern = List<Side> where drafted_size <= it.size <= longest

// A card either changes the symbol at a position, or adds a symbol to the end.
pub type Edit = change(at: Int) | lengthen(side: Side)
pub Edit is Json

pub fn Side.opposite(self) -> Side {
  if self == :heads { :tails } else { :heads }
}

// Whether the latest flips are exactly this pattern.
pub fn is_hit(pattern: [Side], flips: [Side]) -> Bool {
  start = flips.size - pattern.size
  start >= 0 and flips[start..] == pattern
}

// Returns none if there's no such symbol to change, or no room for another.
pub fn edited(pattern: Pattern, how: Edit) -> Pattern? {
  claim match how {
    :change(at) => if result is some(after) {
      after.size == pattern.size
        and 0 <= at < pattern.size
        and every i in 0..pattern.size { (after[i] != pattern[i]) == (i == at) }
    } else {
      not (0 <= at < pattern.size)
    }
    :lengthen(side) => if result is some(after) {
      after == pattern + [side]
    } else {
      pattern.size == longest
    }
  }

  var sides: List<Side> = pattern
  match how {
    :change(at) if 0 <= at < sides.size => sides[at] = sides[at].opposite()
    :change(_) => return none
    :lengthen(side) => sides.push(side)
  }

  Pattern.of(sides)
}

// Writes flips as letters, as in "HTH".
pub fn spell(sides: [Side]) -> Text { sides.map(side => Text(side.letter)).join("") }
