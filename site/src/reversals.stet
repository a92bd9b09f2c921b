// A reversal of fortune is the distance from a player's chance at some point in a race to the share
// of the pot that they ended with.
import ./chance { Chance }
import ./fortunes { Beat, is_beat_of, timeline }
import ./race { Race }

pub const reversals_shown = 3

// `at` is the beat at which the seat's chance was `from`.
pub type Swing {
  pub readonly seat: Int,
  pub readonly at: Int,
  pub readonly from: Chance,
  pub readonly to: Chance,
  size: Chance,
}
  claim @size.part == @gap().span() and @size.whole == @gap().scale()

fn Swing.new(seat: Int, at: Int, from: Chance, to: Chance) -> Swing {
  Swing { seat, at, from, to, size: from.distance(to) }
}

fn Swing.exceeds(self, other: Swing) -> Bool {
  claim result == is_wider(@gap(), other.gap())

  @size.exceeds(other.size)
}

pub fn Swing.is_rise(self) -> Bool {
  claim result == @gap().is_rise()

  @to.exceeds(@from)
}

// The distance between two chances is their span divided by their scale.
spec data Gap { from: Chance, to: Chance }

spec fn Gap.span(self) -> Int { (@to.part * @from.whole - @from.part * @to.whole).abs() }

spec fn Gap.scale(self) -> Int { @from.whole * @to.whole }

spec fn Gap.is_rise(self) -> Bool { @to.part * @from.whole > @from.part * @to.whole }

spec fn Swing.gap(self) -> Gap { Gap { from: @from, to: @to } }

spec fn is_wider(a: Gap, b: Gap) -> Bool {
  opaque
  a.span() * b.scale() > b.span() * a.scale()
}

// Gaps can be put in order, whatever their denominators.
proof fn gaps_are_ordered(a: Gap, b: Gap, c: Gap) {
  about is_wider(a, c), is_wider(a, b)
  claim not (is_wider(a, b) and is_wider(b, a))
  claim if is_wider(a, c) { is_wider(a, b) or is_wider(b, c) }
}

// Whether this swing runs from one of the beats to its seat's share, and no other is bigger.
spec fn is_biggest(swing: Swing, beats: [Beat], shares: [Chance]) -> Bool {
  beats.get(swing.at)?.chances.get(swing.seat) == swing.from
    and shares.get(swing.seat) == swing.to
    and every beat in beats {
      every seat, share in shares {
        beat.chances.get(seat) is some(from) and not is_wider(Gap { from, to: share }, swing.gap())
      }
    }
}

// Of equal swings, a comeback is a better story than a collapse, and a late one than an early one.
spec fn is_best_of_equals(swing: Swing, beats: [Beat], shares: [Chance]) -> Bool {
  every at, beat in beats {
    every seat, to in shares {
      spec gap = Gap { from: beat.chances[seat], to }
      if gap.is_rise() and not is_wider(swing.gap(), gap) { swing.is_rise() and at <= swing.at }
    }
  }
}

pub fn biggest_swing(beats: [Beat], shares: [Chance]) -> Swing {
  require not beats.is_empty() and not shares.is_empty()
  require beats.all(beat => beat.chances.size == shares.size)
  claim is_biggest(result, beats, shares)
  claim is_best_of_equals(result, beats, shares)

  var best = Swing(0, 0, beats[0].chances[0], shares[0])
  for at, beat in beats {
    for seat, to in shares {
      swing = Swing(seat, at, beat.chances[seat], to)
      if swing.exceeds(best) or (swing.is_rise() and not best.exceeds(swing)) { best = swing }
    }
  }

  best
}

pub data Reversal { round: Int, race: Race, beats: List<Beat>, swing: Swing }

fn Reversal.new(round: Int, race: Race) -> Reversal {
  claim result.round == round and result.race == race and result.is_true()

  beats = timeline(race)
  swing = biggest_swing(beats, beats[beats.size - 1].chances)
  Reversal { round, race, beats, swing }
}

// Its beats are the race's, and its swing is the biggest and best from one of them to the last.
spec fn Reversal.is_true(self) -> Bool {
  opaque
  @beats.size == @race.events.size + 1
    and (every beat in @beats { beat.chances.size == @race.field.size })
    and (every moment: Race {
      if moment.is_moment_of(@race) { is_beat_of(@beats[moment.events.size], moment) }
    })
    and is_biggest(@swing, @beats, @beats[@beats.size - 1].chances)
    and is_best_of_equals(@swing, @beats, @beats[@beats.size - 1].chances)
}

// Whether nobody's chance ever differed from the share that they ended with.
spec fn is_level(beats: [Beat]) -> Bool {
  every beat in beats {
    every seat, to in beats[beats.size - 1].chances {
      Gap { from: beat.chances[seat], to }.span() == 0
    }
  }
}

// The bigger swing comes first, then the fatter pot, and then the earlier round.
spec fn outranks(a: Reversal, b: Reversal) -> Bool {
  (a_pot, b_pot) = (a.race.flips.size, b.race.flips.size)
  is_wider(a.swing.gap(), b.swing.gap())
    or (not is_wider(b.swing.gap(), a.swing.gap())
      and (a_pot > b_pot or (a_pot == b_pot and a.round < b.round)))
}

// A race has at most one entry, since a winner's comeback and a loser's collapse are one story.
pub fn biggest_reversals(races: [Race]) -> List<Reversal> {
  claim result.size <= 3
  claim every shown in result {
    1 <= shown.round <= races.size and shown.race == races[shown.round - 1] and shown.is_true()
  }

  // None is a reversal of nothing.
  claim every shown in result { shown.swing.gap().span() > 0 }

  claim every later in 0..result.size {
    every earlier in 0..later {
      outranks(result[earlier], result[later]) and result[earlier].round != result[later].round
    }
  }

  // A race is left out only if it was level, or three others outrank it.
  claim every i, race in races {
    if Reversal(i + 1, race) returns entry and not is_level(entry.beats) {
      result.has(entry) or (result.size == 3 and every shown in result { outranks(shown, entry) })
    }
  }

  entries = List.filled_by(races.size, i => Reversal(i + 1, races[i]))
  prove every entry in entries {
    if entry.swing.size.part == 0 { is_level(entry.beats) }
  }

  rank(entries.filter(entry => entry.swing.size.part > 0))
}

// Of equal reversals, the one with more at stake comes first.
fn rank(reversals: [Reversal]) -> List<Reversal> {
  proved require every later in 0..reversals.size {
    every earlier in 0..later { reversals[earlier].round < reversals[later].round }
  }

  claim result.size == min(reversals.size, reversals_shown)
  claim every later in 0..result.size {
    every earlier in 0..later { outranks(result[earlier], result[later]) }
  }

  claim every shown in result { reversals.has(shown) }
  claim every reversal in reversals {
    result.has(reversal)
      or (result.size == reversals_shown and every shown in result { outranks(shown, reversal) })
  }

  var ranked = reversals.sorted_by(reversal => -reversal.race.pot())
  prove every later in 0..ranked.size {
    every earlier in 0..later {
      ranked[earlier].race.flips.size > ranked[later].race.flips.size
        or (ranked[earlier].race.flips.size == ranked[later].race.flips.size
          and ranked[earlier].round < ranked[later].round)
    }
  }

  ranked.sort_with((a, b) => a.swing.exceeds(b.swing))
  prove every later in 0..ranked.size {
    every earlier in 0..later { outranks(ranked[earlier], ranked[later]) }
  }

  ranked.truncate(reversals_shown)
  ranked
}

// The beat that did the most to bring the reversal about. Of several, it's the first card, or else
// the first toss.
pub fn Reversal.turning_point(self) -> Int? {
  claim if result is some(turn) { @helps(turn) }
  claim every at: Int {
    if @helps(at) { result is some(turn) and (turn == at or @did_more(turn, at)) }
  }

  steps = List.filled_by(@beats.size - @swing.at - 1, i => @step_to(@swing.at + 1 + i))
  prove every at in @swing.at + 1..@beats.size { steps[at - @swing.at - 1].at == at - 1 }
  var helpful = steps.filter(step => step.is_rise() == @swing.is_rise())
  prove every j in 0..helpful.size {
    every i in 0..j { helpful[i].at < helpful[j].at }
  }

  prove every step in helpful { @helps(step.at + 1) and @gap_at(step.at + 1) == step.gap() }
  prove every at in @swing.at + 1..@beats.size {
    if @helps(at) { helpful.has(steps[at - @swing.at - 1]) }
  }

  helpful.sort_by(step => @beats[step.at + 1].event is some(:toss(_)))
  helpful.sort_with((a, b) => a.exceeds(b))

  // Both sorts are stable, so the first step beats the rest, and every helpful beat is among them.
  prove every j in 1..helpful.size { @did_more(helpful[0].at + 1, helpful[j].at + 1) }
  prove every at in @swing.at + 1..@beats.size {
    if @helps(at) {
      any step in helpful { step.at + 1 == at }
    }
  }

  helpful.first().map(step => step.at + 1)
}

// Whether this beat came after the swing began, and is a rise just if the swing is.
spec fn Reversal.helps(self, at: Int) -> Bool {
  @swing.at < at < @beats.size
    and @gap_at(at) is some(gap)
    and gap.is_rise() == @swing.gap().is_rise()
}

spec fn Reversal.did_more(self, at: Int, other: Int) -> Bool {
  (some(gap), some(other_gap)) = (@gap_at(at), @gap_at(other)) else return false
  is_wider(gap, other_gap) or (not is_wider(other_gap, gap) and @wins_tie(at, other))
}

spec fn Reversal.wins_tie(self, at: Int, other: Int) -> Bool {
  is_toss = @beats.get(at)?.event is some(:toss(_))
  is_other_toss = @beats.get(other)?.event is some(:toss(_))
  if is_toss == is_other_toss { at < other } else { is_other_toss }
}

spec fn Reversal.gap_at(self, at: Int) -> Gap? {
  (before, after) = (try @beats.get(at - 1), try @beats.get(at))
  Gap { from: try before.chances.get(@swing.seat), to: try after.chances.get(@swing.seat) }
}

// What one beat did to the chance of the seat whose reversal this is.
pub fn Reversal.step_to(self, beat: Int) -> Swing {
  claim @gap_at(beat) == result.gap() and result.at == beat - 1

  (seat, at) = (@swing.seat, beat - 1)
  Swing(seat, at, @beats[at].chances[seat], @beats[beat].chances[seat])
}
