import ./helpers { field_of, pattern_of, play_of, run_round }
import ./players { usual_players }

fn draft_order(game: Game) -> List<Int> {
  :drafting(draft) = game.stage else return []
  draft.order
}

test "each player picks in turn, and a pattern can be taken only once" {
  var game = Game(usual_players)
  expect not game.make(:pick(0, pattern_of("HHH")))
  expect not game.make(:toss(:heads))
  expect game.make(:pick(2, pattern_of("HHH")))
  expect not game.make(:pick(1, pattern_of("HHH")))
  expect not game.make(:pick(1, pattern_of("HHHT")))
  expect game.make(:pick(1, pattern_of("TTT")))
  expect game.make(:pick(0, pattern_of("THH")))
  expect game.race()?.field == field_of("THH TTT HHH")
}

test "the richest drafts first" {
  var game = Game(usual_players)
  _ = run_round(edit game, "THH TTT HHH", "HTTT")
  _ = run_round(edit game, "THH TTT HHH", "THH")
  expect game.purses == [36, 48, 0] and game.round() == 2
  expect game.make(:next_round)
  expect draft_order(game) == [1, 0, 2] and game.round() == 3
}

test "a flip's pence settle who drafts first, however full the purses are" {
  var game = Game(usual_players)
  _ = run_round(edit game, "THH TTT HHH", "{"HT".repeat(50)}HH")
  _ = run_round(edit game, "TTT HHH THH", "T{"HT".repeat(49)}HH")
  _ = run_round(edit game, "TTT THH HHH", "{"HT".repeat(49)}HH")
  expect game.purses == [1224, 1200, 1212] and game.make(:next_round)
  expect draft_order(game) == [0, 2, 1]
}

test "among equal purses the first seat drafts last" {
  expect Draft([0, 0, 0, 0]).order == [3, 2, 1, 0]
  expect Draft([120, 36, 120, 36]).order == [2, 0, 3, 1]
}

test "a card is spent once, and one that's kept is there next round" {
  var game = Game(usual_players)
  _ = run_round(edit game, "THH TTT HHH", "T")
  expect game.make(:card(play_of("0>1:0")))
  expect game.make(:toss(:heads))
  expect not game.make(:card(play_of("0>1:0")))
  expect game.make(:toss(:heads)) and game.make(:next_round)
  expect game.hands[..2] == [Hand { changes: 1, lengthens: 2 }, Hand { changes: 2, lengthens: 2 }]
}

test "the match ends after five rounds, and may be tied" {
  var game = Game(usual_players)
  for flips in ["THH", "THH", "TTT", "TTT", "HHH"] {
    expect not game.is_over()
    _ = run_round(edit game, "THH TTT HHH", flips)
  }

  expect game.is_over() and game.leaders() == [0, 1]
  expect not game.make(:next_round) and not game.make(:toss(:heads))
}

test "a purse that's only a few pence short doesn't lead" {
  // The first two share 84d, and then the third takes 36d.
  var game = Game(usual_players)
  _ = run_round(edit game, "HHH THH TTT", "THTHT 0>0:0 HH")
  _ = run_round(edit game, "HHH THH TTT", "TTT")
  expect game.purses == [42, 42, 36] and game.leaders() == [0, 1]
}

test "no move, however wrong, breaks a match" (players: Players, moves: List<Move>) {
  var game = Game(players)
  patterns = ["HHT", "THH", "TTT", "HTH"][..players.size].map(letters => Text(letters)).join(" ")
  _ = run_round(edit game, patterns, "H")
  for move in moves { _ = game.make(move) }
  expect game.purses.all(pence => pence >= 0) and 1 <= game.round() <= round_count
}
