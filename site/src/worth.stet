// What a card is worth to its player, and which would have been worth the most.
import ./chance { Chance }
import ./game { Game }
import ./odds { chances }
import ./race { Play }
import ./rivals { Option, next_move, options }

// The chance that a card adds, times the pot, in whole pence. It's none if the card doesn't help,
// and 0 if it helps by less than a penny.
pub fn worth(now: Chance, after: Chance, pot: Size) -> Int? {
  spec added = after.part * now.whole - now.part * after.whole
  spec scale = now.whole * after.whole
  claim (result is none) == (added <= 0)
  claim if result is some(pence) { pence * scale <= added * pot < (pence + 1) * scale }

  if not after.exceeds(now) { return none }
  gain = after.distance(now)
  gain.part * pot / gain.whole
}

pub data BestCard { play: Play, pence: Int }

// A person's best card, if they can play one now that helps.
pub fn best_card(game: Game, seat: Int) -> BestCard? {
  require 0 <= seat < game.players.size

  :racing(race) = game.stage else return none
  if game.players[seat] is :rival(_) or next_move(game, 0) is not none { return none }
  best = try best_of(options(game, race, seat))
  BestCard { play: best.play, pence: try worth(chances(race)[seat], best.chance, race.pot()) }
}

fn best_of(on_offer: [Option]) -> Option? {
  var best = try on_offer.first()
  for option in on_offer {
    if best.chance.exceeds(option.chance) { continue }
    if option.chance.exceeds(best.chance) or precedence(option.play) < precedence(best.play) {
      best = option
    }
  }

  best
}

// Rivals settle their ties another way, by the order in which `options` lists them.
fn precedence(play: Play) -> (Int, Int, Int) {
  match play.how {
    :change(at) => (0, play.target, at)
    :lengthen(side) => (1, play.target, Int(side))
  }
}
