// How the computer's players decide. They get their odds from the same function as the page does,
// and know nothing of the tosses to come.
import ./chance { Chance }
import ./draft { Draft, choices }
import ./game { Game, Move, round_count }
import ./odds { chances }
import ./options { Option, chance_of_pick, first_best, options, outcome }
import ./pattern { Pattern }
import ./players { Rival }
import ./race { Play, Race }

// The option with the best chance, if what it adds to `now` is worth `price` pence of this pot.
// Of equals, a rival takes the first that `options` lists.
fn worthwhile(options: [Option], now: Chance, pot: Size, price: Size) -> Option? {
  claim if result is some(best) {
    options.has(best) and every other in options { not other.chance.exceeds(best.chance) }
  }

  claim (result is none) == every other in options {
    not other.chance.exceeds(now) or not pays(now, other.chance, pot, price)
  }

  // A rival never spends a card that leaves them no better off.
  claim if result is some(best) { best.chance.exceeds(now) }

  best = try first_best(options)
  gain = best.chance.distance(now)
  if not best.chance.exceeds(now) or gain.part * pot < price * gain.whole { return none }
  best
}

// The prices, as the rules give them.
spec fn listed_price(rival: Rival, round: Int) -> Int {
  match rival {
    :mabel => if round == 5 { 1 } else { 6 }
    :wren => if round == 5 { 3 } else { 12 }
    :colonel => if round == 5 { 6 } else { 24 }
  }
}

// There's nothing to save a card for after the last round, so it's cheaper then.
pub fn price_in(round: Int, rival: Rival) -> Int {
  claim result == listed_price(rival, round)

  if round == round_count { rival.price / 4 } else { rival.price }
}

// (after - now) * pot >= price, multiplied through by both denominators.
spec fn pays(now: Chance, after: Chance, pot: Int, price: Int) -> Bool {
  (after.part * now.whole - now.part * after.whole) * pot >= price * now.whole * after.whole
}

pub fn choose_card(game: Game, seat: Int, rival: Rival) -> Play? {
  // A card is kept only if no play is worth the price. One that's played is allowed, is worth the
  // price, leaves its player better off, and is beaten by no other.
  claim if game.stage is :racing(race) {
    spec now = chances(race)[seat]
    spec price = listed_price(rival, game.round())
    if result is some(chosen) {
      outcome(game, race, seat, chosen) is some(best)
        and pays(now, best, race.pot(), price)
        and best.part * now.whole > now.part * best.whole
        and every play: Play {
          if outcome(game, race, seat, play) is some(other) {
            other.part * best.whole <= best.part * other.whole
          }
        }
    } else {
      every play: Play {
        if outcome(game, race, seat, play) is some(after) {
          not pays(now, after, race.pot(), price)
        }
      }
    }
  } else {
    result is none
  }

  // The penny waits for this card, so the match would hang if it were refused.
  claim if result is some(chosen) { chosen.by == seat and game.allows(:card(chosen)) }

  :racing(race) = game.stage else return none
  now = chances(race)[seat]
  worthwhile(options(game, race, seat), now, race.pot(), price_in(game.round(), rival))?.play
}

// The first picks that keep the best chance against their strongest single reply.
const best_openings: List<Pattern> = choices.filter(opening => {
  not choices.any(other => least_chance(other).exceeds(least_chance(opening)))
})

fn least_chance(opening: Pattern) -> Chance {
  var least = Chance { part: 1, whole: 1 }
  for reply in choices.filter(pattern => pattern != opening) {
    kept = chances(Race([copy opening, reply]))[0]
    if least.exceeds(kept) { least = kept }
  }

  least
}

// This is just for the claim below. The prover can't run the solver, so the build does.
const keeps_a_third: List<Pattern> = choices.filter(opening => {
  choices.all(reply => {
    kept = chances(Race([copy opening, reply]))[0]
    reply == opening or 3 * kept.part >= kept.whole
  })
})

// `whim` is any number, and settles the choice among patterns that a rival likes equally.
pub fn choose_pattern(draft: Draft, rival: Rival, whim: Size) -> Pattern {
  claim result.size == 3 and not draft.picks.has(result)

  // Mabel's whim alone picks among all the free patterns, and the others take one that none beats.
  spec free = choices.filter(pattern => not draft.picks.has(pattern))
  claim if rival == :mabel { result == free[whim % free.size] }
  claim if rival != :mabel {
    chance_of_pick(draft, result) is some(best) and every pattern in free {
      if chance_of_pick(draft, pattern) is some(other) { not other.exceeds(best) }
    }
  }

  // Nor do they open with a pattern that any one reply would hold below 1 in 3.
  claim if rival != :mabel and draft.picks.is_empty() { keeps_a_third.has(result) }

  var liked = choices.filter(pattern => draft.owner_of(pattern) is none)
  if rival.drafts_by_odds {
    on_offer = liked.filter_map(pattern => chance_of_pick(draft, pattern))
    prove every pattern in liked {
      if chance_of_pick(draft, pattern) is some(chance) { on_offer.has(chance) }
    }

    liked.retain(pattern => {
      chance_of_pick(draft, pattern) is some(chance) and not on_offer.any(it => it.exceeds(chance))
    })

    prove every pattern in liked {
      chance_of_pick(draft, pattern) is some(best) and every other in free {
        if chance_of_pick(draft, other) is some(chance) { not chance.exceeds(best) }
      }
    }

    // With nobody to beat yet, all patterns look alike, so look ahead to the reply.
    if draft.picks.is_empty() { liked.retain(pattern => best_openings.has(pattern)) }
  }

  liked[whim % liked.size]
}

// The card that a rival is about to play, or none if no rival has one.
pub fn next_card(game: Game) -> Play? {
  claim if result is some(play) { game.allows(:card(play)) }

  // Nobody is told to flip while a rival has a card to play.
  claim if result is some(play) {
    game.players[play.by] is :rival(rival) and choose_card(game, play.by, rival) == play
  } else {
    every seat, player in game.players {
      if player is :rival(rival) { choose_card(game, seat, rival) is none }
    }
  }

  // The rivals are asked in seat order, going round from one seat further on at each flip.
  claim if game.stage is :racing(race) and result is some(play) {
    every seat, player in game.players {
      if player is :rival(rival) and choose_card(game, seat, rival) is not none {
        spec (first, count) = (race.flips.size, game.players.size)
        (play.by - first).floor_mod(count) <= (seat - first).floor_mod(count)
      }
    }
  }

  :racing(race) = game.stage else return none

  // Playing last is an advantage, so the first to be asked changes with each flip.
  for offset in 0..game.players.size {
    seat = (race.flips.size + offset) % game.players.size
    if game.players[seat] is :rival(rival) and choose_card(game, seat, rival) is some(play) {
      return play
    }
  }

  none
}

// The next move that a rival wants to make, or none if the table is waiting for a person.
pub fn next_move(game: Game, whim: Size) -> Move? {
  claim if result is some(move) { game.allows(move) }

  // In a draft, a rival picks just when it's their turn.
  claim if game.stage is :drafting(draft) and draft.turn() is some(seat) {
    if game.players[seat] is :rival(rival) {
      result == Move.pick(seat, choose_pattern(draft, rival, whim))
    } else {
      result is none
    }
  }

  claim if game.stage is :settled { result is none }

  // In a race, the move is just the card that's next.
  claim if game.stage is :racing(_) {
    if next_card(game) is some(play) { result == Move.card(play) } else { result is none }
  }

  :drafting(draft) = game.stage else return :card(try next_card(game))
  seat = try draft.turn()
  :rival(rival) = game.players[seat] else return none
  :pick(seat, choose_pattern(draft, rival, whim))
}

// Whether the table is waiting for a rival to pick, or to play a card.
pub fn is_due(game: Game) -> Bool {
  claim every whim: Size {
    if next_move(game, whim) returns move { result == (move is not none) }
  }

  :drafting(draft) = game.stage else return next_card(game) is not none
  draft.turn() is some(seat) and game.players[seat] is :rival(_)
}
