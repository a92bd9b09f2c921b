// A reversal of fortune is the distance from a player's chance at some point in a race to the share
// of the pot that they ended with.
import ./chance { Millionths }
import ./fortunes { Beat, timeline }
import ./race { Race }

pub const reversals_shown = 3

// `at` is the beat at which the seat's chance was `from`.
pub data Swing { seat: Int, at: Int, from: Millionths, to: Millionths }

pub fn Swing.size(self) -> Int { (@to - @from).abs() }

pub fn Swing.is_rise(self) -> Bool { @to > @from }

// Of equal swings, a comeback is a better story than a collapse, and a late one than an early one.
pub fn biggest_swing(beats: [Beat], shares: [Millionths]) -> Swing {
  require not beats.is_empty() and not shares.is_empty()
  require beats.all(beat => beat.chances.size == shares.size)
  claim result.from == beats[result.at].chances[result.seat] and result.to == shares[result.seat]
  claim every beat in beats {
    every seat, share in shares { (share - beat.chances[seat]).abs() <= result.size() }
  }

  var best = Swing { seat: 0, at: 0, from: beats[0].chances[0], to: shares[0] }
  for at, beat in beats {
    for seat, to in shares {
      swing = Swing { seat, at, from: beat.chances[seat], to }
      if swing.size() > best.size() or (swing.size() == best.size() and swing.is_rise()) {
        best = swing
      }
    }
  }

  best
}

pub data Reversal { round: Int, race: Race, beats: List<Beat>, swing: Swing }

// Each race has one entry, since the winner's comeback and a loser's collapse are the same story.
pub fn biggest_reversals(races: [Race]) -> List<Reversal> {
  rank(List.filled_by(races.size, i => {
    beats = timeline(races[i])
    swing = biggest_swing(beats, beats[beats.size - 1].chances)
    Reversal { round: i + 1, race: races[i], beats, swing }
  }))
}

// Of equal reversals, the one with more at stake comes first.
fn rank(reversals: [Reversal]) -> List<Reversal> {
  claim result.size == min(reversals.size, reversals_shown)
  claim every i in 1..result.size { result[i - 1].swing.size() >= result[i].swing.size() }
  claim every shown in result { reversals.has(shown) }
  claim every reversal in reversals {
    result.has(reversal) or every shown in result { shown.swing.size() >= reversal.swing.size() }
  }

  var ranked = reversals.sorted_by(reversal => (-reversal.swing.size(), -reversal.race.pot()))
  ranked.truncate(reversals_shown)
  ranked
}

// The beat that did the most to bring the reversal about. Of several, it's the first card, or else
// the first toss.
pub fn Reversal.turning_point(self) -> Int? {
  direction = if @swing.is_rise() { 1 } else { -1 }
  later = List.filled_by(@beats.size - @swing.at - 1, i => @swing.at + 1 + i)
  later.max_by(at => {
    (direction * (@chance_at(at) - @chance_at(at - 1)), @beats[at].event is some(:card(_)), -at)
  })
}

pub fn Reversal.chance_at(self, beat: Int) -> Millionths { @beats[beat].chances[@swing.seat] }
