// A match of five rounds: its cards, its purses and who leads.
import ./helpers { play_of, run_round }
import ./players { usual_players }

test "a card is spent once, and one that's kept is there next round" {
  var game = Game(usual_players)
  _ = run_round(edit game, "THH TTT HHH", "T")
  expect game.make(:card(play_of("0>1:0")))
  expect game.make(:toss(:heads))
  expect not game.make(:card(play_of("0>1:0")))
  expect game.make(:toss(:heads)) and game.make(:next_round)
  expect game.hands[..2] == [Hand { changes: 1, lengthens: 2 }, Hand { changes: 2, lengthens: 2 }]
}

test "the match ends after five rounds, and may be tied" {
  var game = Game(usual_players)
  for flips in ["THH", "THH", "TTT", "TTT", "HHH"] {
    expect not game.is_over()
    _ = run_round(edit game, "THH TTT HHH", flips)
  }

  expect game.is_over() and game.leaders() == [0, 1]
  expect not game.make(:next_round) and not game.make(:toss(:heads))
}

test "a purse that's only a few pence short doesn't lead" {
  // The first two share 84d, and then the third takes 36d.
  var game = Game(usual_players)
  _ = run_round(edit game, "HHH THH TTT", "THTHT 0>0:0 HH")
  _ = run_round(edit game, "HHH THH TTT", "TTT")
  expect game.purses == [42, 42, 36] and game.leaders() == [0, 1]
}

test "no move, however wrong, breaks a match" (players: Players, moves: List<Move>) {
  var game = Game(players)
  patterns = ["HHT", "THH", "TTT", "HTH"][..players.size].map(letters => Text(letters)).join(" ")
  _ = run_round(edit game, patterns, "H")
  for move in moves { _ = game.make(move) }
  expect game.purses.all(pence => pence >= 0) and 1 <= game.round() <= round_count
}
