// The page's sentences. They're in the past tense or have no verb, so that they suit both "You"
// and a name.
import ./branches { Branch }
import ./chance { percent }
import ./game { Game }
import ./pattern { spell }
import ./players { Player }
import ./hand { Card, card_for }
import ./race { Field, Play, Race }

// Old pence were written with a d.
pub fn pence(amount: Int) -> Text { "{amount.with_commas()}d" }

// A gain or a loss.
pub fn signed_pence(amount: Int) -> Text {
  sign = if amount > 0 { "+" } else if amount < 0 { "−" } else { "" }
  "{sign}{pence(amount.abs())}"
}

// What a card that helps is worth.
pub fn worth_in_pence(amount: Int) -> Text {
  if amount == 0 { "<1d" } else { pence(amount) }
}

// Joins words as in "Ann, Bo and Cy".
pub fn listed(words: [Text]) -> Text {
  if words.size < 2 { return words.join("") }
  "{words[..words.size - 1].join(", ")} and {words[words.size - 1]}"
}

pub fn names(players: [Player], seats: [Int]) -> Text {
  listed(seats.map(seat => players[seat].title()))
}

fn race_result(players: [Player], race: Race) -> Text {
  winners = race.winners()
  who = names(players, winners)
  if winners.size == 1 {
    return "{who} won {pence(race.pot())} with {spell(race.field[winners[0]])}."
  }

  "A dead heat! {who} took {pence(race.payouts()[winners[0]])} each."
}

// What has just happened, or what to do next.
pub fn headline(game: Game) -> Text {
  match game.stage {
    :drafting(draft) => match draft.turn().map(seat => game.players[seat]) {
      some(:person("You")) => "Draft your pattern."
      some(:person(name)) => "{name}, draft your pattern."
      some(:rival(rival)) => "{rival.title} is choosing…"
      none => ""
    }
    :racing(race) => match race.events.last() {
      some(:toss(:heads)) => "Heads."
      some(:toss(:tails)) => "Tails."
      some(:card(play)) => "{deed(game.players, play, race.field)}."
      none => "They're ready to run."
    }
    :settled => game.race().map(race => race_result(game.players, race)) else ""
  }
}

pub fn advice(game: Game, is_busy: Bool) -> Text {
  match game.stage {
    :drafting(_) =>
      "The first pattern to turn up takes the pot. They look equally likely, but look again."
    :racing(race) if race.flips.is_empty() =>
      "Every flip adds 12d to the pot. Cards can be played after the first."
    :racing(_) if is_busy => "Wait for it…"
    :racing(_) if game.can_a_person_play() => "Flip again, or play a card first."
    :racing(_) => "Flip again."
    :settled if game.is_over() => "That was the last race of the match."
    :settled => "Next round, the richest drafts first and everyone gets two more cards."
  }
}

// Where a moment comes in the whole of its race.
pub fn place(moment: Race, whole: Race) -> Text {
  count = moment.flips.size
  what = match moment.events.last() {
    some(:toss(side)) => "flip {count} came up {side.name}"
    some(:card(_)) => "a card after flip {count}"
    none => "the start"
  }

  "Moment {moment.events.size + 1} of {whole.events.size + 1}: {what}."
}

pub fn card_advice(player: Player, card: Card) -> Text {
  place = if card == :change { "a symbol to change" } else { "a symbol to add" }
  "Pick {place}. Under each is {possessive(player)} new chance, and what any gain is worth."
}

// Who else has a card again, now that an earlier one has been taken back.
pub fn cards_returned(players: [Player], seats: [Int]) -> Text {
  cards = if seats.size == 1 { "card" } else { "cards" }
  "{names(players, seats)} got back the {cards} played after it."
}

pub fn possessive(player: Player) -> Text {
  if player == :person("You") { "your" } else { "{player.title()}'s" }
}

// What a card did, as in "Mabel changed your pattern to HTT". `field` is what it left.
pub fn deed(players: [Player], play: Play, field: Field) -> Text {
  verb = if play.how is :change(_) { "changed" } else { "lengthened" }
  "{players[play.by].title()} {verb} {alteration(players, play, field)}"
}

// What a card could have done, as in "Change your own pattern to HTT".
pub fn suggestion(players: [Player], play: Play, field: Field) -> Text {
  "{card_for(play.how).title} {alteration(players, play, field)}"
}

fn alteration(players: [Player], play: Play, field: Field) -> Text {
  whose = if play.by == play.target {
    own(players[play.by])
  } else {
    possessive(players[play.target])
  }

  "{whose} pattern to {spell(field[play.target])}"
}

table own(player: Player) -> Text {
  :person("You")   => "your own"
  :rival(:mabel)   => "her own"
  :rival(:colonel) => "his own"
  _                => "their own"
}

// What a card would do, as in "Make Mabel's pattern HTT".
pub fn offer(players: [Player], play: Play, field: Field) -> Text {
  "Make {possessive(players[play.target])} pattern {spell(field[play.target])}"
}

// `titles` has a name for each of the branch's chances.
pub fn branch_summary(branch: Branch, titles: [Text]) -> Text {
  when = if branch.path.is_empty() { "From here" } else { "After {spell(branch.path)}" }
  winners = listed(branch.winners.map(seat => titles[seat]))
  match branch.winners.size {
    0 => {
      shares = List.filled_by(titles.size, i => "{titles[i]} {percent(branch.chances[i])}")
      "{when}: {shares.join(", ")}"
    }
    1 => "{when}: a win for {winners}"
    else => "{when}: a dead heat for {winners}"
  }
}
