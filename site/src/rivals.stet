// How the computer's players decide. They get their odds from the same function as the page does,
// and know nothing of the tosses to come.
import ./chance { Millionths, certain }
import ./draft { Draft, choices }
import ./game { Game, Move, round_count }
import ./hand { card_for }
import ./odds { chances }
import ./pattern { Edit, Pattern, Side }
import ./players { Rival }
import ./race { Play, Race }

// The chance that a card would leave its player with.
pub fn chance_after(race: Race, play: Play) -> Millionths? {
  var after = race
  if not after.play(play) { return none }
  chances(after)[play.by].millionths()
}

// The chance that a pick would have against the patterns that have been drafted so far.
pub fn chance_of_pick(draft: Draft, pattern: Pattern) -> Millionths? {
  seat = try draft.turn()
  var after = draft
  if not after.pick(seat, pattern) { return none }
  chances(Race(try after.field()))[try after.seats_filled().find(seat)].millionths()
}

data Option { play: Play, chance: Millionths }

// Every card that this seat can play now, in every way that it can be played.
fn options(game: Game, race: Race, seat: Int) -> List<Option> {
  var found = List<Option>()
  for target, pattern in race.field {
    changes = List.filled_by(pattern.size, at => Edit.change(at))
    for how in changes + Side.all.map(side => Edit.lengthen(side)) {
      play = Play { by: seat, target, how }
      if game.can_play(seat, card_for(how)) and chance_after(race, play) is some(chance) {
        found.push(Option { play, chance })
      }
    }
  }

  found
}

// The option with the best chance, if what it adds to `now` is worth `price` pence of this pot.
fn worthwhile(options: [Option], now: Millionths, pot: Size, price: Size) -> Option? {
  claim if result is some(best) {
    options.has(best) and every other in options { other.chance <= best.chance }
  }

  claim (result is none) == every other in options {
    other.chance <= now or (other.chance - now) * pot < price * certain
  }

  // A rival never spends a card that leaves them no better off.
  claim if result is some(best) { best.chance > now }

  best = try options.max_by(option => option.chance)
  if best.chance <= now or (best.chance - now) * pot < price * certain { return none }
  best
}

pub fn choose_card(game: Game, seat: Int, rival: Rival) -> Play? {
  :racing(race) = game.stage else return none

  // There's nothing to save a card for after the last round.
  price = if game.round() == round_count { rival.price / 4 } else { rival.price }
  now = chances(race)[seat].millionths()
  worthwhile(options(game, race, seat), now, race.pot(), price)?.play
}

// `whim` is any number, and settles the choice among patterns that a rival likes equally.
pub fn choose_pattern(draft: Draft, rival: Rival, whim: Size) -> Pattern {
  var liked = choices.filter(pattern => draft.owner_of(pattern) is none)
  if rival.drafts_by_odds {
    best = liked.filter_map(pattern => chance_of_pick(draft, pattern)).max()
    liked.retain(pattern => chance_of_pick(draft, pattern) == best)
  }

  liked[whim % liked.size]
}

// The next move that a rival wants to make, or none if the table is waiting for a person.
pub fn next_move(game: Game, whim: Size) -> Move? {
  if game.stage is :drafting(draft) {
    seat = try draft.turn()
    :rival(rival) = game.players[seat] else return none
    return :pick(seat, choose_pattern(draft, rival, whim))
  }

  // Playing last is an advantage, so the first to be asked changes with each flip.
  first = (try game.race()).flips.size
  for offset in 0..game.players.size {
    seat = (first + offset) % game.players.size
    if game.players[seat] is :rival(rival) and choose_card(game, seat, rival) is some(play) {
      return :card(play)
    }
  }

  none
}
