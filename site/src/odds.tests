// The exact chances, against published odds and a plain model.
import ./helpers { field_of, race_of, sides }
import ./pattern { Pattern, spell }

fn odds_after(patterns: Str, story: Str) -> Text {
  chances(race_of(patterns, story)).map(chance => chance.in_words()).join(", ")
}

// These are the published odds of Penney's game.
test odds_after {
  "HHH THH", ""   => "1 in 8, 7 in 8"
  "HHT THH", ""   => "1 in 4, 3 in 4"
  "HTH HHT", ""   => "1 in 3, 2 in 3"
  "HHH HTH", ""   => "2 in 5, 3 in 5"
  "THTH HTHH", "" => "9 in 14, 5 in 14"
}

test "the flips already made count" {
  expect odds_after("HHH THH", "HH") == "1 in 2, 1 in 2"
  expect odds_after("HHH THH", "HHT") == "no chance, certain"
}

test "a dead heat counts as a share" {
  expect odds_after("HHT HHT", "H") == "1 in 2, 1 in 2"
  expect odds_after("HHH THHH", "") == "9 in 16, 7 in 16"
  expect odds_after("HHH THHH TTT", "THHH") == "1 in 2, 1 in 2, no chance"
}

test "a pattern that a card has matched to the flips still has to appear" {
  expect odds_after("HHT TTT", "HHH 0>0:2") == "5 in 7, 2 in 7"
}

// The model knows nothing of openings or equations. It follows every future for many tosses,
// remembering the last five flips as letters.
fn modeled_chances(field: Field, flips: [Side]) -> List<F64> {
  patterns = field.map(pattern => spell(pattern))
  var won = List.filled(field.size, 0.0)
  var running = Map<Text, F64>()
  running[spell(flips)] = 1.0
  while running.values().sum() > 0.000_000_1 {
    var next = Map<Text, F64>()
    for past, likelihood in running {
      for letter in ["H", "T"] {
        latest = "{past[max(0, past.size - 4)..]}{letter}"
        winner_count = patterns.count(pattern => latest.ends_with(pattern))
        if winner_count == 0 { next.get_or_insert(latest, 0.0) += likelihood / 2.0 }
        for seat, pattern in patterns {
          if latest.ends_with(pattern) { won[seat] += likelihood / 2.0 / F64(winner_count) }
        }
      }
    }

    running = next
  }

  won
}

test "the odds agree with following every future" (field: Field, flips: List<Side>) {
  odds = Odds(field)
  for seat, modeled in modeled_chances(field, flips) {
    chance = odds.before_toss(seat, flips)
    expect (F64(chance.part) / F64(chance.whole) - modeled).abs() < 0.000_001
  }
}

test "the largest table of equations is solved" {
  odds = Odds(field_of("HHHHH HTHTH THTHT TTTTT"))
  expect odds.before_toss(0, sides("")) == odds.before_toss(3, sides(""))
}

// The check in Odds.new panics at a wrong answer, so this tests that the solver never gives one.
test "every pair of patterns is solved, and the two chances make a certainty" {
  var patterns = List<Pattern>()
  for size in 3..=5 {
    for bits in 0..2.pow(size) {
      patterns.push(List.filled_by(size, at => Side.all[(bits >> at) & 1]))
    }
  }

  for first in patterns {
    for second in patterns {
      odds = Odds([first, second])
      (a, b) = (odds.before_toss(0, []), odds.before_toss(1, []))
      expect a.part + b.part == a.whole
    }
  }
}
