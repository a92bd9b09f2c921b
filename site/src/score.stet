// A match is saved as its moves, like the score of a game of chess. Reading one back goes through
// the rules, so even a score that was edited by hand can only give a legal match.
import json { Json }
import ./game { Game, Move }
import ./players { Players, usual_players }

pub data Score { players: Players = usual_players, moves: List<Move> = [] }
pub Score is Json

pub fn Score.replay(self) -> Game {
  var game = Game(@players)
  for move in @moves { _ = game.make(move) }
  game
}

// A move that isn't allowed, as when another tab got there first, is left out.
pub fn Score.add(edit self, move: Move) {
  var game = @replay()
  if game.make(move) { @moves.push(move) }
}
