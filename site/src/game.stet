// A match of several rounds, each of which is a draft and then a race.
import json { Json }
import ./draft { Draft, is_richest_first }
import ./hand { Card, Hand, card_for }
import ./pattern { Pattern, Side, longest }
import ./players { Players }
import ./race { Play, Race, winnings }

pub const round_count = 5

pub type Stage = drafting(Draft) | racing(Race) | settled

pub type Move = pick(seat: Int, pattern: Pattern) | toss(Side) | card(Play) | next_round
pub Move is Json

pub type Game {
  pub readonly players: Players,
  pub readonly stage: Stage,
  pub readonly hands: List<Hand>,
  pub readonly purses: List<Int>,
  pub readonly finished: List<Race> = [],
}
  claim @hands.size == @players.size and @purses.size == @players.size
  // Every penny that went into a finished race's pot is in somebody's purse, and no other is.
  claim @purses.sum() == @finished.sum(race => race.pot())
  claim every seat, pence in @purses { pence == @finished.sum(race => winnings(race, seat)) }
  // A draft goes by the purses as they stand, and always has somebody to wait for.
  claim if @stage is :drafting(draft) {
    is_richest_first(draft.order, @purses) and draft.turn() is not none
  }
  claim if @stage is :racing(race) { is_fairly_drafted(race, @players.size) and not race.is_over }
  claim every race in @finished { is_fairly_drafted(race, @players.size) and race.is_over }
  // There are five rounds, and nothing comes after the fifth.
  claim 1 <= round_of(@stage, @finished) <= 5
  // Each round has brought everyone one card of each kind, which they either hold or have played.
  claim every seat, hand in @hands {
    every card: Card {
      spec earlier = @finished.sum(race => times_played(race, seat, card))
      spec now = if @stage is :racing(race) { times_played(race, seat, card) } else { 0 }
      hand.count(card) + earlier + now == round_of(@stage, @finished)
    }
  }

// The round whose draft, race or result is on the table.
spec fn round_of(stage: Stage, finished: [Race]) -> Int {
  if stage is :settled { finished.size } else { finished.size + 1 }
}

spec fn times_played(race: Race, seat: Int, card: Card) -> Int {
  race.events.count(
    event => event is :card(play) and play.by == seat and card_for(play.how) == card
  )
}

// Everyone set out with three flips, and no two with the same.
spec fn is_fairly_drafted(race: Race, player_count: Int) -> Bool {
  race.drafted.size == player_count and every seat, pattern in race.drafted {
    pattern.size == 3 and every other in 0..seat { race.drafted[other] != pattern }
  }
}

pub fn Game.new(players: Players) -> Game {
  claim result.players == players and result.purses.all(pence => pence == 0)
  claim result.finished.is_empty() and result.stage is :drafting(draft) and draft.picks.is_empty()

  purses = List.filled(players.size, 0)
  var hands = List.filled(players.size, Hand {})
  for edit hand in hands { hand.deal() }
  Game { players, stage: :drafting(Draft(purses)), hands, purses }
}

// Returns false if the move isn't allowed now.
pub fn Game.make(edit self, move: Move) -> Bool {
  claim result == (old self).allows(move)
  claim if result { is_carried_out(old self, move, self) } else { identical(self, old self) }

  // Only a toss moves money or finishes a race, and nobody ever leaves the table.
  claim if move is not :toss(_) { @purses == old @purses and @finished == old @finished }
  claim @players == old @players

  match move {
    :pick(seat, pattern) => @pick(seat, pattern)
    :toss(side) => @toss(side)
    :card(play) => @play(play)
    :next_round => @start_next_round()
  }
}

// When each move may be made. `Race.play` has the claims on which cards a race can take.
pub spec fn Game.allows(self, move: Move) -> Bool {
  match move {
    :pick(seat, pattern) => @stage is :drafting(draft)
      and draft.order.get(draft.picks.size) == seat
      and pattern.size == 3
      and not draft.picks.has(pattern)
    :toss(_) => @stage is :racing(_)
    :card(play) => @stage is :racing(race)
      and race.field_after(play) is not none
      and @hands[play.by].count(card_for(play.how)) > 0
    :next_round => @stage is :settled and @finished.size < 5
  }
}

// What each move does, once it's allowed.
pub spec fn is_carried_out(before: Game, move: Move, after: Game) -> Bool {
  match move {
    // The last pick starts a race in which each seat has the pattern that it took.
    :pick(_, pattern) => before.stage is :drafting(draft) and match after.stage {
      :drafting(next) => next.picks == draft.picks + [pattern]
      :racing(race) => draft.picks.size + 1 == before.players.size
        and race.events.is_empty()
        and every i, pick in draft.picks + [pattern] { race.field[draft.order[i]] == pick }
      :settled => false
    }
    // The toss that ends a race adds each seat's payout to that seat's purse.
    :toss(side) => before.stage is :racing(race)
      and after.race() is some(next)
      and next.is_after_toss(race, side)
      and after.finished == (if next.is_over { before.finished + [next] } else { before.finished })
      and every seat, pence in next.payouts() { after.purses[seat] == before.purses[seat] + pence }
    :card(play) => before.stage is :racing(race)
      and after.stage is :racing(next)
      and next.follows(race, :card(play))
      and next.flips == race.flips
      and next.field == race.field_after(play)
    :next_round => after.stage is :drafting(draft) and draft.picks.is_empty()
  }
}

fn Game.pick(edit self, seat: Int, pattern: Pattern) -> Bool {
  :drafting(before) = @stage else return false
  var draft = before
  if not draft.pick(seat, pattern) { return false }
  @stage = if draft.turn() is none and draft.field() is some(field) {
    :racing(Race(field))
  } else {
    :drafting(draft)
  }

  true
}

fn Game.toss(edit self, side: Side) -> Bool {
  claim if not result { identical(self, old self) }

  // The toss that ends a race adds each seat's payout to that seat's purse.
  claim if result and @stage is :settled {
    @finished.last() is some(race)
      and every seat, pence in race.payouts() { @purses[seat] == old @purses[seat] + pence }
  } else {
    @purses == old @purses
  }

  :racing(before) = @stage else return false
  var race = before
  race.toss(side)
  if race.is_over {
    @purses = add_up(@purses, race.payouts())
    @finished.push(race)
    @stage = :settled
  } else {
    @stage = :racing(race)
  }

  true
}

fn add_up(purses: [Int], payouts: [Int]) -> List<Int> {
  require purses.size == payouts.size
  claim result.size == purses.size and result.sum() == purses.sum() + payouts.sum()
  claim every seat, pence in result { pence == purses[seat] + payouts[seat] }

  var sums = List<Int>()
  for seat, pence in purses { sums.push(pence + payouts[seat]) }

  sums
}

fn Game.play(edit self, play: Play) -> Bool {
  // A card has to be held, and playing it spends that card and no other.
  claim if result {
    every seat, hand in old @hands {
      every card: Card {
        spec spent = if seat == play.by and card == card_for(play.how) { 1 } else { 0 }
        @hands[seat].count(card) == hand.count(card) - spent
      }
    }
  }

  claim if not result { identical(self, old self) }

  :racing(before) = @stage else return false
  var race = before
  if not @can_play(play.by, card_for(play.how)) or not race.play(play) { return false }
  @hands[play.by].spend(card_for(play.how))
  @stage = :racing(race)
  true
}

fn Game.start_next_round(edit self) -> Bool {
  if @stage is not :settled or @is_over() { return false }
  for edit hand in @hands { hand.deal() }
  @stage = :drafting(Draft(@purses))
  true
}

// Whether this seat holds such a card, and may play one now.
pub fn Game.can_play(self, seat: Int, card: Card) -> Bool {
  claim result == any play: Play {
    play.by == seat and card_for(play.how) == card and @allows(:card(play))
  }

  :racing(race) = @stage else return false
  if not race.is_open_to(seat) or @hands[seat].count(card) == 0 { return false }

  prove if card == :change {
    @allows(:card(Play { by: seat, target: seat, how: :change(0) }))
  }

  prove every target, pattern in race.field {
    if card == :lengthen and target != seat and pattern.size < longest {
      @allows(:card(Play { by: seat, target, how: :lengthen(:heads) }))
    }
  }

  // A pattern can only grow so long, so there may be nothing left to lengthen.
  card == :change or race.seats().any(other => other != seat and race.field[other].size < longest)
}

pub fn Game.can_a_person_play(self) -> Bool {
  @seats().any(seat => @players[seat] is :person(_) and Card.all.any(card => @can_play(seat, card)))
}

pub fn Game.can_take_back(self, seat: Int) -> Bool {
  // Only a person can, and only in a running race in which they've played since the last flip.
  claim result
    == (@stage is :racing(race)
      and 0 <= seat < @players.size
      and @players[seat] is :person(_)
      and race.has_just_played(seat))

  @stage is :racing(race) and race.has_just_played(seat) and @players.get(seat) is some(:person(_))
}

// Whether this is that match as it was just before this seat's card, which only cards have
// followed.
pub spec fn Game.is_before_card(self, later: Game, seat: Int) -> Bool {
  @players == later.players
    and @finished == later.finished
    and @stage is :racing(back)
    and later.stage is :racing(race)
    and back.is_moment_of(race)
    and back.flips == race.flips
    and race.events.get(back.events.size) is some(:card(play))
    and play.by == seat
    and @allows(:card(play))
    and every at in back.events.size..race.events.size { race.events[at] is :card(_) }
}

// Everyone gets back just the cards of theirs that no longer stand as played.
pub proof fn taking_back_keeps_every_card(before: Game, taker: Int, after: Game) {
  require after.is_before_card(before, taker)
  claim before.stage is :racing(race)
    and after.stage is :racing(back)
    and every seat, hand in after.hands {
      every card: Card {
        hand.count(card) + times_played(back, seat, card)
          == before.hands[seat].count(card) + times_played(race, seat, card)
      }
    }
}

// Whether a race is being run, and somebody still holds a card.
pub fn Game.has_cards_to_come(self) -> Bool {
  @stage is :racing(_) and @hands.any(hand => Card.all.any(card => hand.count(card) > 0))
}

// The race that's being run, or the one that has just ended.
pub fn Game.race(self) -> Race? {
  match @stage {
    :drafting(_) => none
    :racing(race) => race
    :settled => @finished.last()
  }
}

pub fn Game.seats(self) -> List<Int> { List.filled_by(@players.size, seat => seat) }

pub fn Game.round(self) -> Int {
  claim result == round_of(@stage, @finished)

  @finished.size + if @stage is :settled { 0 } else { 1 }
}

pub fn Game.is_over(self) -> Bool {
  claim result == (@finished.size == 5)
  claim if result { @stage is :settled }

  @finished.size >= round_count
}

// The seats with the fullest purse.
pub fn Game.leaders(self) -> List<Int> {
  claim every seat: Int {
    result.has(seat)
      == (0 <= seat < @purses.size and every pence in @purses { pence <= @purses[seat] })
  }

  // Somebody always wins, nobody is named twice, and the purses of those who tie are the same.
  claim not result.is_empty()
  claim every i in 1..result.size {
    result[i - 1] < result[i] and @purses[result[i - 1]] == @purses[result[i]]
  }

  @seats().filter(seat => @purses.all(pence => pence <= @purses[seat]))
}
