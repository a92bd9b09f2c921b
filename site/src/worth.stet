// What a card is worth to its player, and which would have been worth the most.
import ./chance { Chance }
import ./game { Game }
import ./odds { chances }
import ./options { Option, first_best, options, outcome }
import ./race { Play }
import ./rivals { choose_card, next_card }

// The chance that a card adds, times the pot, in whole pence. It's none if the card doesn't help,
// and 0 if it helps by less than a penny.
pub fn worth(now: Chance, after: Chance, pot: Size) -> Int? {
  spec added = after.part * now.whole - now.part * after.whole
  spec scale = now.whole * after.whole
  claim (result is none) == (added <= 0)
  claim if result is some(pence) { pence * scale <= added * pot < (pence + 1) * scale }

  if not after.exceeds(now) { return none }
  gain = after.distance(now)
  gain.part * pot / gain.whole
}

pub data BestCard { play: Play, pence: Int }

// A person's best card, if they can play one now that helps.
pub fn best_card(game: Game, seat: Int) -> BestCard? {
  require 0 <= seat < game.players.size

  // A card is named just when they can play one that helps, and it's given its worth. No other
  // gives a better chance, or as good a one and comes before it.
  claim if game.stage is :racing(race) and is_free_to_play(game, seat) {
    spec now = chances(race)[seat]
    if result is some(named) {
      outcome(game, race, seat, named.play) is some(top)
        and worth(now, top, race.pot()) == named.pence
        and every play: Play {
          if outcome(game, race, seat, play) is some(other) {
            not other.exceeds(top) and (top.exceeds(other) or not comes_before(play, named.play))
          }
        }
    } else {
      every play: Play {
        if outcome(game, race, seat, play) is some(after) { not after.exceeds(now) }
      }
    }
  } else {
    result is none
  }

  // Nobody is told that they should have played a card that the match would have refused.
  claim if result is some(named) { named.play.by == seat and game.allows(:card(named.play)) }

  :racing(race) = game.stage else return none
  if game.players[seat] is :rival(_) or next_card(game) is not none { return none }
  best = try best_by_precedence(options(game, race, seat))
  BestCard { play: best.play, pence: try worth(chances(race)[seat], best.chance, race.pot()) }
}

// Whether this is a person, and no rival has a card to play.
spec fn is_free_to_play(game: Game, seat: Int) -> Bool {
  game.players[seat] is :person(_) and every other, player in game.players {
    if player is :rival(rival) { choose_card(game, other, rival) is none }
  }
}

// Change comes first, then the earlier target seat, and then the earlier symbol, or heads.
spec fn comes_before(a: Play, b: Play) -> Bool {
  match (a.how, b.how) {
    (:change(_), :lengthen(_)) => true
    (:lengthen(_), :change(_)) => false
    (:change(i), :change(j)) => a.target < b.target or (a.target == b.target and i < j)
    (:lengthen(x), :lengthen(y)) =>
      a.target < b.target or (a.target == b.target and x == :heads and y == :tails)
  }
}

fn best_by_precedence(on_offer: [Option]) -> Option? {
  claim (result is none) == on_offer.is_empty()
  claim if result is some(top) {
    on_offer.has(top) and every other in on_offer {
      not other.chance.exceeds(top.chance)
        and (top.chance.exceeds(other.chance) or not comes_before(other.play, top.play))
    }
  }

  first_best(on_offer.sorted_by(option => precedence(option.play)))
}

// The order in which the best card's ties are settled. A rival's aren't settled this way.
fn precedence(play: Play) -> (Int, Int, Int) {
  match play.how {
    :change(at) => (0, play.target, at)
    :lengthen(side) => (1, play.target, Int(side))
  }
}
