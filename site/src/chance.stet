// An exact chance, and the ways of writing one.

pub const certain = 1_000_000

// A chance that's been rounded down, for drawing and for percentages. Decide nothing by these,
// since the steps from 1 in 3 to 2 in 3 and from there to certainty come out unequal.
pub type Millionths = Int where 0 <= it <= certain

pub data Chance { part: Int, whole: Int } where 0 <= part <= whole and whole > 0

pub fn Chance.millionths(self) -> Millionths {
  claim result * @whole <= @part * 1_000_000 < (result + 1) * @whole

  @part * certain / @whole
}

pub fn Chance.percent(self) -> Text { percent(@millionths()) }

pub fn Chance.exceeds(self, other: Chance) -> Bool {
  claim result == (@part * other.whole > other.part * @whole)

  i128(@part) * other.whole > i128(other.part) * @whole
}

// How far apart two chances are.
pub fn Chance.distance(self, other: Chance) -> Chance {
  Chance { part: (@part * other.whole - other.part * @whole).abs(), whole: @whole * other.whole }
}

pub fn Chance.is_decided(self) -> Bool { @part == 0 or @part == @whole }

// The fraction in its lowest terms, as in "3 in 4".
pub fn Chance.in_words(self) -> Text {
  if @part == 0 { return "no chance" }
  if @part == @whole { return "certain" }
  divisor = common_divisor(@part, @whole)
  "{@part / divisor} in {@whole / divisor}"
}

fn common_divisor(a: Int, b: Int) -> Int {
  if b == 0 { a } else { common_divisor(b, a % b) }
}

// The nearest whole percent, except that a slim chance is never called none or a sure thing.
pub fn percent(chance: Millionths) -> Text {
  nearest = (chance + 5000) / 10_000
  if nearest == 0 and chance > 0 { return "<1%" }
  if nearest == 100 and chance < certain { return ">99%" }
  "{nearest}%"
}

test percent {
  0         => "0%"
  4999      => "<1%"
  124_999   => "12%"
  125_000   => "13%"
  995_000   => ">99%"
  1_000_000 => "100%"
}

expect Chance { part: 36, whole: 96 }.in_words() == "3 in 8"

test "a fraction is written exactly, and in its lowest terms" (won: u16, lost: u16, factor: u8) {
  (part, whole) = (Int(won) + 1, Int(won) + lost + 2)
  written = Chance { part: part * (Int(factor) + 1), whole: whole * (Int(factor) + 1) }.in_words()
  [top, bottom] =
    written.split_text(" in ").list().filter_map(it => it.to_int()) else panic("no fraction")
  expect top * whole == part * bottom
  for divisor in 2..=top { expect top % divisor != 0 or bottom % divisor != 0 }
}

test "chances are compared by their value, however they're written" {
  (third, two_thirds) = (Chance { part: 4, whole: 12 }, Chance { part: 2, whole: 3 })
  expect two_thirds.exceeds(third) and not third.exceeds(two_thirds)

  gap = third.distance(two_thirds)
  expect gap.in_words() == "1 in 3" and not gap.exceeds(third) and not third.exceeds(gap)

  // These differ by less than a millionth.
  expect Chance { part: 5000, whole: 10_001 }.exceeds(Chance { part: 4999, whole: 9999 })
}
