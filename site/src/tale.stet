// The sentences that tell how a match went.
import ./game { Game }
import ./players { Player }
import ./reckoning { Figures, luckiest }
import ./reversals { Reversal }
import ./words { deed, names, pence, signed_pence }

pub fn verdict(game: Game) -> Text {
  leaders = game.leaders()
  (who, purse) = (names(game.players, leaders), pence(game.purses[leaders[0]]))
  if leaders.size == 1 {
    "{who} won the match with {purse}."
  } else {
    "{who} tied with {purse} each."
  }
}

pub fn tally(game: Game) -> Text {
  flips = game.finished.sum(race => race.flips.size)
  cards = game.finished.sum(race => race.events.count(event => event is :card(_)))
  "It took {flips.with_noun("flip", "flips")} and {cards.with_noun("card", "cards")}."
}

pub fn luck(players: [Player], rows: [Figures]) -> Text {
  seats = luckiest(rows)
  first = seats.first() else return "The penny favored nobody."
  each_of_them = if seats.size > 1 { " each" } else { "" }
  "{names(players, seats)} had the most luck, at {signed_pence(rows[first].luck)}{each_of_them}."
}

pub fn account(players: [Player], reversal: Reversal) -> Text {
  swing = reversal.swing
  beat = reversal.beats[swing.at]
  when = if beat.event is none { "at the draft" } else { "after flip {beat.flip_count}" }
  had = if swing.from.part == 0 { "no chance at all" } else { "a chance of {swing.from.percent()}" }
  taken = reversal.race.payouts()[swing.seat]
  ending = if taken == 0 { "nothing" } else { pence(taken) }
  "{players[swing.seat].title()} had {had} {when}, and came away with {ending}."
}

pub fn turning_point(players: [Player], reversal: Reversal) -> Text? {
  at = try reversal.turning_point()
  beat = reversal.beats[at]
  cause = match try beat.event {
    :toss(side) => "Flip {beat.flip_count} came up {side.name}"
    :card(play) => deed(players, play, beat.field)
  }

  step = reversal.step_to(at)
  "{cause}: {step.from.percent()} became {step.to.percent()}."
}
