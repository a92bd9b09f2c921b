import random
import ./helpers { drawn_move, run_round }

// Many of the drawn moves are refused, and they stay in the score, as in a damaged save.
test "each moment is the match as it stood then, and there are no others" (
  players: Players,
  seed: u16,
) {
  var rng = random.new(seed), game = Game(players), score = Score { players }
  var seen = List.filled(5, List<Game>())
  while not game.is_over() {
    move = drawn_move(game, edit rng)
    score.moves.push(move)
    if game.make(move) and game.stage is not :drafting(_) { seen[game.round() - 1].push(game) }
  }

  for i, moments in seen {
    for at, stood in moments { expect score.moment(i + 1, at) == stood }
    expect score.moment(i + 1, moments.size) is none and score.moment(i + 1, -1) is none
  }
}

test "a match continues another only if it has the same players, and all the same moves" {
  var game = Game(usual_players)
  moves = run_round(edit game, "HHH TTT HTT", "HH")
  score = Score { moves }
  expect score.continues(score) and Score { moves: moves + [Move.toss(:tails)] }.continues(score)
  expect not Score {}.continues(score)
  expect not Score { moves: moves[..4] + [Move.toss(:tails), :toss(:heads)] }.continues(score)
  expect not Score { players: usual_players.reversed(), moves }.continues(score)
}
