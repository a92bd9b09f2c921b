// Who drafts when, and which patterns they may take.
import ./game { Game }
import ./helpers { field_of, pattern_of, run_round }
import ./players { usual_players }

fn draft_order(game: Game) -> List<Int> {
  :drafting(draft) = game.stage else return []
  draft.order
}

test "each player picks in turn, and a pattern can be taken only once" {
  var game = Game(usual_players)
  expect not game.make(:pick(0, pattern_of("HHH")))
  expect not game.make(:toss(:heads))
  expect game.make(:pick(2, pattern_of("HHH")))
  expect not game.make(:pick(1, pattern_of("HHH")))
  expect not game.make(:pick(1, pattern_of("HHHT")))
  expect game.make(:pick(1, pattern_of("TTT")))
  expect game.make(:pick(0, pattern_of("THH")))
  expect game.race()?.field == field_of("THH TTT HHH")
}

test "the richest drafts first" {
  var game = Game(usual_players)
  _ = run_round(edit game, "THH TTT HHH", "HTTT")
  _ = run_round(edit game, "THH TTT HHH", "THH")
  expect game.purses == [36, 48, 0] and game.round() == 2
  expect game.make(:next_round)
  expect draft_order(game) == [1, 0, 2] and game.round() == 3
}

test "a flip's pence settle who drafts first, however full the purses are" {
  var game = Game(usual_players)
  _ = run_round(edit game, "THH TTT HHH", "{"HT".repeat(50)}HH")
  _ = run_round(edit game, "TTT HHH THH", "T{"HT".repeat(49)}HH")
  _ = run_round(edit game, "TTT THH HHH", "{"HT".repeat(49)}HH")
  expect game.purses == [1224, 1200, 1212] and game.make(:next_round)
  expect draft_order(game) == [0, 2, 1]
}

test "among equal purses the first seat drafts last" {
  expect Draft([0, 0, 0, 0]).order == [3, 2, 1, 0]
  expect Draft([120, 36, 120, 36]).order == [2, 0, 3, 1]
}
