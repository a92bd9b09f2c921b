// What a player could do, and the chance that each choice would give them. The previews that people
// see, the rivals and a replay's best card all go by these.
import ./chance { Chance }
import ./draft { Draft }
import ./game { Game, is_carried_out }
import ./hand { card_for }
import ./odds { chances }
import ./pattern { Edit, Pattern, Side }
import ./race { Play, Race }

// The chance that a card would leave its player with.
pub fn chance_after(race: Race, play: Play) -> Chance? {
  claim (result is none) == (race.field_after(play) is none)

  var after = race
  if not after.play(play) { return none }
  chances(after)[play.by]
}

// The chance that a pick would have against the patterns that have been drafted so far.
pub fn chance_of_pick(draft: Draft, pattern: Pattern) -> Chance? {
  seat = try draft.turn()
  var after = draft
  if not after.pick(seat, pattern) { return none }
  chances(Race(try after.field()))[try after.seats_filled().find(seat)]
}

pub data Option { play: Play, chance: Chance }

// Every card that this seat can play now, in every way that it can be played. They're listed by
// target seat, and each seat has its changes in order, and then heads and tails added.
pub fn options(game: Game, race: Race, seat: Int) -> List<Option> {
  claim every option in result { outcome(game, race, seat, option.play) == option.chance }
  claim every play: Play {
    if outcome(game, race, seat, play) is some(chance) { result.has(Option { play, chance }) }
  }

  var found = List<Option>()
  for target, pattern in race.field {
    invariant every play: Play {
      if play.target < target and outcome(game, race, seat, play) is some(chance) {
        found.has(Option { play, chance })
      }
    }

    changes = List.filled_by(pattern.size, at => Edit.change(at))
    edits = changes + Side.all.map(side => Edit.lengthen(side))

    // No edit that this pattern allows is missing.
    prove every how: Edit {
      if how is :change(at) {
        if 0 <= at < pattern.size { edits[at] == how }
      } else {
        edits[pattern.size] == how or edits[pattern.size + 1] == how
      }
    }

    for i, how in edits {
      invariant every play: Play {
        if (play.target < target or (play.target == target and edits[..i].has(play.how)))
            and outcome(game, race, seat, play) is some(chance) {
          found.has(Option { play, chance })
        }
      }

      play = Play { by: seat, target, how }
      if game.can_play(seat, card_for(how)) and chance_after(race, play) is some(chance) {
        found.push(Option { play, chance })
      }
    }
  }

  found
}

// The option with the best chance. Of equals it's the first, so a caller settles ties by the order
// in which it lists them.
pub fn first_best(listed: [Option]) -> Option? {
  claim (result is none) == listed.is_empty()
  claim if result is some(best) {
    (every other in listed { not other.chance.exceeds(best.chance) }) and any at in 0..listed.size {
      listed[at] == best and every earlier in 0..at { best.chance.exceeds(listed[earlier].chance) }
    }
  }

  var best = try listed.first()
  for option in listed {
    if option.chance.exceeds(best.chance) { best = option }
  }

  best
}

// The chance that a play would give this seat, or none if it isn't theirs to make now.
pub spec fn outcome(game: Game, race: Race, seat: Int, play: Play) -> Chance? {
  if play.by != seat or not game.can_play(seat, card_for(play.how)) { return none }
  chance_after(race, play)
}

// Rivals weigh just the plays that the match accepts from them.
pub proof fn rivals_weigh_what_is_allowed(game: Game, race: Race, play: Play) {
  require game.stage == :racing(race)
  claim if chance_after(race, play) returns _ {
    (outcome(game, race, play.by, play) is not none) == game.allows(:card(play))
  }
}

// A card gives the chance that was expected of it, whether by a rival or by a person who read it.
pub proof fn cards_do_as_expected(before: Game, play: Play, after: Game) {
  require is_carried_out(before, :card(play), after)
  claim if before.stage is :racing(race) and after.stage is :racing(next) {
    if chance_after(race, play) returns expected and chances(next) returns given {
      expected == given[play.by]
    }
  }
}
