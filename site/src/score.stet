// A match is saved as its moves, like the score of a game of chess. Reading one back goes through
// the rules, so even a score that was edited by hand can only give a legal match.
import json { Json }
import ./game { Game, Move }
import ./players { Players, usual_players }
import ./rivals { choose_card, next_card }

pub data Score { players: Players = usual_players, moves: List<Move> = [] }
pub Score is Json

// The match after these moves.
spec fn match_after(players: Players, moves: [Move]) -> Game? {
  last = moves.last() else return begun(players)
  after_move(try match_after(players, moves[..moves.size - 1]), last)
}

// These two never give none. But a spec function has to have a value, and the prover can't show
// that `Game.new` and `Game.make` always return. It reads a call that doesn't as none, so long as
// the result is optional.
fn begun(players: Players) -> Game? { Game(players) }

fn after_move(before: Game, move: Move) -> Game? {
  var game = before
  _ = game.make(move)
  game
}

spec fn is_at(stood: Game?, round: Int, at: Int) -> Bool {
  stood is some(game)
    and game.round() == round
    and game.race() is some(race)
    and race.events.size == at
}

// The match as these moves leave it.
pub fn Score.game(self) -> Game {
  claim result == match_after(@players, @moves)

  var game = Game(@players)
  for i, move in @moves {
    invariant game == match_after(@players, @moves[..i])

    _ = game.make(move)
  }

  game
}

// The match as it stood when this many flips and cards of that round's race had been made, or none
// if it never came to that.
pub fn Score.moment(self, round: Int, at: Int) -> Game? {
  claim if result is some(found) {
    is_at(found, round, at)
      and any count in 0..=@moves.size { found == match_after(@players, @moves[..count]) }
  } else {
    every count in 0..=@moves.size { not is_at(match_after(@players, @moves[..count]), round, at) }
  }

  var game = Game(@players)
  for i, move in @moves {
    invariant game == match_after(@players, @moves[..i])

    _ = game.make(move)
    if game.round() == round and game.race()?.events.size == at { return game }
  }

  none
}

// Whether this is that same match, perhaps with more moves, or with its latest cards taken back.
pub fn Score.continues(self, earlier: Score) -> Bool {
  lasting = earlier.moves[..lasting_count(earlier.moves)]
  @players == earlier.players and @moves.size >= lasting.size and @moves[..lasting.size] == lasting
}

// How many moves come before the first card that no toss has followed.
fn lasting_count(moves: [Move]) -> Int {
  from = moves.find_last_where(move => move is :toss(_)) else 0
  from + (moves[from..].find_where(move => move is :card(_)) else moves.size - from)
}

// The moves that the rules refuse, which `game` leaves out. Only a damaged save has any.
pub fn Score.refused_moves(self) -> List<Move> { refused_among(@moves, Game(@players)) }

// Those of the moves that are refused, when they're made in turn from this match.
fn refused_among(moves: [Move], take game: Game) -> List<Move> {
  moves.filter(move => not game.make(move))
}

// `seen` is the match in which the move was chosen. The move is left out if another tab has since
// changed that, if it isn't allowed, or if it would go ahead of a rival's card.
pub fn Score.add(edit self, move: Move, seen: Game) -> Bool {
  claim @players == old @players
  claim @moves == if result { old @moves + [move] } else { old @moves }

  // Nobody's move is made in a match, or at odds, other than those that they were looking at.
  claim if (old self).game() returns game and game != seen { @moves == old @moves }

  claim if (old self).game() returns game and game == seen and next_card(game) returns due {
    spec is_in_turn = due is none or (move is :card(play) and due == play)
    @moves == if game.allows(move) and is_in_turn { old @moves + [move] } else { old @moves }
  }

  // No toss costs a rival a card that they wanted to play.
  claim if (old self).game() returns game and move is :toss(_) and @moves != old @moves {
    every seat, player in game.players {
      if player is :rival(rival) { choose_card(game, seat, rival) is none }
    }
  }

  var game = @game()
  if game != seen { return false }
  if next_card(game) is some(due) and move != :card(due) { return false }
  if not game.make(move) { return false }
  @moves.push(move)
  true
}

// Returns the match to just before this person's card. Any later card goes back too, since it was
// chosen in answer to that one. As with `add`, nothing happens if the match is no longer `seen`.
pub fn Score.take_back(edit self, seat: Int, seen: Game) -> Bool {
  claim @players == old @players
  claim if (old self).game() returns game { result == (game == seen and game.can_take_back(seat)) }

  claim if result and @game() returns after { after.is_before_card(seen, seat) }
  claim if not result { @moves == old @moves }

  // No flip is undone, nor anything that came before one, and no purse changes.
  claim if result and @game() returns after {
    after.finished == seen.finished
      and after.purses == seen.purses
      and seen.stage is :racing(race)
      and after.stage is :racing(back)
      and every at, event in race.events {
        if event is :toss(_) {
          at < back.events.size and back.events[..at + 1] == race.events[..at + 1]
        }
      }
  }

  if @game() != seen or not seen.can_take_back(seat) { return false }

  (at, before) = @latest_card(seat)

  // A damaged save keeps its refused moves, apart from any that would now count.
  var kept: List<Move> = @moves[..at]
  for move in refused_among(@moves[at..], before) {
    invariant before == match_after(@players, kept)

    if not is_allowed(before, move) { kept.push(move) }
  }

  @moves = kept
  true
}

// Where this seat's latest card comes among the moves, and the match just before it. A seat that
// has played none gets the start.
fn Score.latest_card(self, seat: Int) -> (Int, Game) {
  claim 0 <= result.0 <= @moves.size and result.1 == match_after(@players, @moves[..result.0])
  claim if match_after(@players, @moves) is some(now) and now.can_take_back(seat) {
    result.1.is_before_card(now, seat)
  }

  var game = Game(@players), found = (0, Game(@players))
  for i, move in @moves {
    invariant game == match_after(@players, @moves[..i])
    invariant 0 <= found.0 <= i and found.1 == match_after(@players, @moves[..found.0])
    invariant if game.can_take_back(seat) { found.1.is_before_card(game, seat) }

    if move is :card(play) and play.by == seat and is_allowed(game, move) { found = (i, game) }
    _ = game.make(move)
  }

  found
}

fn is_allowed(game: Game, move: Move) -> Bool {
  var tried = game
  tried.make(move)
}
