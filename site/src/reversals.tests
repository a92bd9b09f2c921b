// Which swings are the biggest, and their turning points.
import random
import ./draft { choices }
import ./helpers { race_of }
import ./odds { chances }
import ./pattern { Edit, Pattern, Side }
import ./race { Play }

fn reversal_of(race: Race) -> Reversal { Reversal(1, race) }

fn described(swing: Swing) -> Text {
  "seat {swing.seat} at {swing.at}: {swing.from.in_words()} to {swing.to.in_words()}"
}

test "the biggest swing is from the winner's lowest point" {
  // HTH starts at 1 in 3, and is there again after H T T H.
  reversal = reversal_of(race_of("HTH HHT", "HTTHTH"))
  expect described(reversal.swing) == "seat 0 at 4: 1 in 3 to certain"
}

test "a card can be the turning point" {
  reversal = reversal_of(race_of("HHH THH", "T 0>0:0 HH"))
  expect described(reversal.swing) == "seat 0 at 1: no chance to 1 in 2"
  expect reversal.turning_point() == 2
}

test "a card is the turning point, if a toss did only as much" {
  // HHT goes from a half to certain by the second head, and again by the second card.
  expect reversal_of(race_of("HHT THH", "HH 1>1:0 0>1:0 T")).turning_point() == 4
}

test "of two tosses that did as much, the first is the turning point" {
  // HTH goes from 1 in 3 to 2 in 3 at the second flip, and on to win at the third.
  expect reversal_of(race_of("HTH HHT", "HTH")).turning_point() == 2
}

test "when the pot is shared, a collapse can be the biggest swing" {
  race = race_of("HHH HHT THH", "T 0>2+T H 0>1:2 HH")
  expect described(reversal_of(race).swing) == "seat 2 at 1: certain to no chance"
}

test "the three biggest are kept, and a fatter pot breaks a tie" {
  races = [
    race_of("HHH THH", "THH"),
    race_of("HHT THH", "HHT"),
    race_of("HHH THH", "HHH"),
    race_of("HHT THH", "HHHHT"),
    race_of("HTH HHT", "HTH"),
  ]

  expect biggest_reversals(races).map(reversal => reversal.round) == [3, 4, 2]
  expect biggest_reversals([]).is_empty()
}

test "a fall from 2 in 3 is as big as a rise from 1 in 3, so the fatter pot comes first" {
  // TTH has 2 in 3 after the first flip, and then the others share 48d.
  fall = race_of("HHH HHT TTH", "T 0>0:2 HHT")
  rise = race_of("HTH HHT", "HTH")
  expect biggest_reversals([rise, fall]).map(reversal => reversal.race.pot()) == [48, 36]
}

// A rise in parts of 10^24. It's rounded only after the subtraction, so equal rises stay equal, and
// too finely for unequal ones to meet.
fn fine_rise(from: Chance, to: Chance) -> i128 {
  i128(to.part * from.whole - from.part * to.whole) * 1_000_000_000_000 * 1_000_000_000_000
    / (from.whole * to.whole)
}

// A race, and everyone's chances at its start and after each event, as the lanes showed them.
data Watched { race: Race, seen: List<List<Chance>> }

fn watch_race(edit rng: random.Rng) -> Watched {
  var patterns: List<Pattern> = choices
  rng.shuffle(edit patterns)
  var race = Race(patterns[..2 + rng.below(3)])
  var seen: List<List<Chance>> = [chances(race)]
  while not race.is_over {
    (by, target) = (rng.below(race.field.size), rng.below(race.field.size))
    side = Side.all[rng.below(2)]
    how = if rng.below(4) == 0 { Edit.lengthen(side) } else { :change(rng.below(3)) }
    if rng.below(3) > 0 or not race.play(Play { by, target, how }) { race.toss(side) }
    seen.push(chances(race))
  }

  Watched { race, seen }
}

// How a swing ranks in its own race: by its size, and then with a comeback first.
fn Watched.standing(self, seat: Int, at: Int) -> (i128, Bool) {
  change = fine_rise(@seen[at][seat], @seen[@seen.size - 1][seat])
  (change.abs(), change > 0)
}

test "swings, turning points and their order go by the exact chances" (seed: u16) {
  var rng = random.new(seed), races = List<Race>(), ranks = List<(i128, Int, Int)>()
  for round in 1..=5 {
    watched = watch_race(edit rng)
    reversal = reversal_of(watched.race)
    (seat, seen) = (reversal.swing.seat, watched.seen)
    (size, is_rise) = watched.standing(seat, reversal.swing.at)
    for at in 0..seen.size {
      for other in watched.race.seats() { expect watched.standing(other, at) <= (size, is_rise) }
    }

    var steps = List<(i128, Bool, Int)>()
    for at in reversal.swing.at + 1..seen.size {
      step = fine_rise(seen[at - 1][seat], seen[at][seat])
      steps.push((if is_rise { -step } else { step }, watched.race.events[at - 1] is :toss(_), at))
    }

    expect reversal.turning_point() == steps.sorted().first().map(step => step.2)
    races.push(watched.race)
    if size > 0 { ranks.push((-size, -watched.race.pot(), round)) }
  }

  expect biggest_reversals(races).map(reversal => reversal.round)
    == ranks.sorted()[..min(3, ranks.size)].map(rank => rank.2)
}

// Both have 1 in 2 throughout, and share a fat pot.
fn level_race() -> Race { race_of("HHH HHT", "TTTH 0>0:2 HT") }

test "level races are left out, however many there are and wherever they come" {
  var races = List<Race>(), turned = List<Int>()
  for round in 1..=5 {
    is_turned = each(true, false)
    races.push(if is_turned { race_of("HHH HHT", "HHH") } else { level_race() })
    if is_turned and turned.size < 3 { turned.push(round) }
  }

  expect biggest_reversals(races).map(reversal => reversal.round) == turned
}

test "a race that strays from level only for a moment still has a reversal" {
  // One card makes the first seat certain to win, and the next undoes it.
  race = race_of("HHH HHT", "T 0>0:0 1>0:0 H 0>0:2 HT")
  expect biggest_reversals([race]).map(it => described(it.swing))
    == ["seat 1 at 2: no chance to 1 in 2"]
}
