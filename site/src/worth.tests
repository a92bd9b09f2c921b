// The best card, against a plain model. hindsight.tests reads it back from a replay.
import random
import ./helpers { Turn, drawn_match }
import ./pattern { Edit }
import ./players { Players }
import ./score { Score }

// Tries every play that could be written down, and keeps the first of equals. So it tries Change
// first, then the earlier target, and then the earlier symbol, or heads. The score says whether it
// would take that play from a person.
fn plain_best_card(score: Score, game: Game, seat: Int) -> BestCard? {
  :racing(race) = game.stage else return none
  if game.players[seat] is :rival(_) { return none }
  changes = List.filled_by(5, at => Edit.change(at))
  now = chances(race)[seat]
  var top = now, chosen: Play? = none
  for edits in [changes, [Edit.lengthen(:heads), :lengthen(:tails)]] {
    for target in 0..4 {
      for how in edits {
        var after = copy game
        play = Play { by: seat, target, how }
        if not after.make(:card(play)) { continue }
        chance = chances(try after.race())[seat]
        if chance.part * top.whole > top.part * chance.whole { (top, chosen) = (chance, play) }
      }
    }
  }

  var tried = copy score
  if not tried.add(:card(try chosen), game) { return none }
  added = top.part * now.whole - now.part * top.whole
  BestCard { play: try chosen, pence: added * 12 * race.flips.size / (top.whole * now.whole) }
}

test "the best card agrees with trying every play, all through a match" (
  players: Players,
  seed: u16,
) {
  var rng = random.new(seed)
  for Turn { game, score, .. } in drawn_match(players, edit rng) {
    for seat in game.seats() {
      expect best_card(game, seat) == plain_best_card(score, game, seat)
    }
  }
}
