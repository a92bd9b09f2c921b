// An exact chance, and the ways of writing one.

pub const certain = 1_000_000

// Chances from different races have different denominators, so they're compared in millionths.
pub type Millionths = Int where 0 <= it <= certain

pub data Chance { part: Int, whole: Int } where 0 <= part <= whole and whole > 0

pub fn Chance.millionths(self) -> Millionths { @part * certain / @whole }

// The fraction in its lowest terms, as in "3 in 4".
pub fn Chance.in_words(self) -> Text {
  if @part == 0 { return "no chance" }
  if @part == @whole { return "certain" }
  divisor = common_divisor(@part, @whole)
  "{@part / divisor} in {@whole / divisor}"
}

fn common_divisor(a: Int, b: Int) -> Int {
  if b == 0 { a } else { common_divisor(b, a % b) }
}

// The nearest whole percent, except that a slim chance is never called none or a sure thing.
pub fn percent(chance: Millionths) -> Text {
  nearest = (chance + 5000) / 10_000
  if nearest == 0 and chance > 0 { return "<1%" }
  if nearest == 100 and chance < certain { return ">99%" }
  "{nearest}%"
}

test percent {
  0         => "0%"
  4999      => "<1%"
  124_999   => "12%"
  125_000   => "13%"
  995_000   => ">99%"
  1_000_000 => "100%"
}

expect Chance { part: 36, whole: 96 }.in_words() == "3 in 8"
