// A score's moments, whether it continues another, and taking back a card from it.
import random
import ./hand { Hand }
import ./helpers { Turn, drawn_match, drawn_move, field_of, play_of, score_of, three_friends }

test "each moment is the match as it stood then, and there are no others" (
  players: Players,
  seed: u16,
) {
  var rng = random.new(seed), seen = List.filled(5, List<Game>())
  turns = drawn_match(players, edit rng, is_damaged: true)
  for Turn { game, .. } in turns {
    if game.stage is not :drafting(_) { seen[game.round() - 1].push(game) }
  }

  score = turns[turns.size - 1].score
  for i, moments in seen {
    for at, stood in moments { expect score.moment(i + 1, at) == stood }
    expect score.moment(i + 1, moments.size) is none and score.moment(i + 1, -1) is none
  }
}

test "a match continues another only if it has the same players, and all the same moves" {
  score = score_of(usual_players, [("HHH TTT HTT", "HH")])
  moves = score.moves
  expect score.continues(score) and Score { moves: moves + [Move.toss(:tails)] }.continues(score)
  expect not Score {}.continues(score)
  expect not Score { moves: moves[..4] + [Move.toss(:tails), :toss(:heads)] }.continues(score)
  expect not Score { players: usual_players.reversed(), moves }.continues(score)
}

// Three friends are in their first race, and these are its flips and cards.
fn race_among_friends(story: Str) -> Score { score_of(three_friends, [("HHH TTT HTT", story)]) }

test "taking back a card also returns the cards after it, and not those before" {
  // Cy turns over the symbol that Bo added, so her card couldn't stand without his.
  var score = race_among_friends("H 1>1:0 H 0>2:0 1>0+T 2>0:3")
  expect score.game().race()?.field == field_of("HHHH HTT TTT")
  expect score.take_back(1, score.game())
  expect score == race_among_friends("H 1>1:0 H 0>2:0")
  expect score.game().hands
    == [Hand { lengthens: 1 }, Hand { lengthens: 1 }, Hand { changes: 1, lengthens: 1 }]

  // Bo's other card came before a flip.
  expect not score.take_back(1, score.game()) and not score.take_back(2, score.game())
}

test "a match continues itself without the cards since its last flip, but not without any other" {
  score = race_among_friends("H 1>1:0 H 0>2:0 1>0+T")
  for story in ["H 1>1:0 H", "H 1>1:0 H 0>2:0", "H 1>1:0 H 2>2:2 T"] {
    expect race_among_friends(story).continues(score)
  }

  for story in ["H 1>1:0", "H H", "H 1>1:1 H 0>2:0 1>0+T", "H 1>1:0 T"] {
    expect not race_among_friends(story).continues(score)
  }
}

test "no card is taken back in a match that has changed since it was seen" {
  seen = race_among_friends("H 0>1:0").game()
  now = race_among_friends(each("H", "H 0>1:1", "H 0>1:0 1>0:0", "H 0>1:0 T", "H 0>1:0 T 0>1+H"))
  var score = copy now
  expect not score.take_back(0, seen) and score == now
}

test "a damaged save keeps its refused moves, unless taking back would make one count" {
  second_card = Move.card(play_of("0>1+H"))
  never_allowed = [Move.next_round, :card(play_of("0>0+H"))].list()
  var score = race_among_friends("H 0>1:0")
  score.moves = [second_card] + score.moves + [second_card] + never_allowed
  expect score.take_back(0, score.game())
  expect score.moves == [second_card] + race_among_friends("H").moves + never_allowed
  expect score.game() == race_among_friends("H").game()
}

// The model remembers the match before each card, and forgets them all at any other move.
test "all through a match, just a person's card since the last flip can be taken back" (
  players: Players,
  seed: u16,
  is_damaged: Bool,
) {
  var rng = random.new(seed), game = Game(players), score = Score { players }
  var before_cards = List<(Int, Game)>()
  while not game.is_over() {
    (move, before) = (drawn_move(game, edit rng), copy game)
    is_made = game.make(move)
    if is_made or is_damaged { score.moves.push(move) }
    if is_made {
      if move is :card(play) { before_cards.push((play.by, before)) } else { before_cards.clear() }
    }

    if rng.below(3) > 0 { continue }
    (seat, earlier) = (rng.below(players.size + 2) - 1, copy score)
    is_taken_back = score.take_back(seat, game)
    if before_cards.find_where(it => it.0 == seat) is some(at) and players[seat] is :person(_) {
      game = copy before_cards[at].1
      before_cards.truncate(at)
      expect is_taken_back and score.game() == game and score.continues(earlier)
      expect is_damaged or score.refused_moves().is_empty()
    } else {
      expect not is_taken_back and score == earlier
    }
  }
}
