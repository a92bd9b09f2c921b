import random
import ./helpers { pattern_of, run_round }
import ./pattern { spell }
import ./players { Players }

fn duel(rival: Rival, patterns: Str, flips: Str) -> Game {
  var game = Game([:person("Ann"), :rival(rival)])
  _ = run_round(edit game, patterns, flips)
  game
}

test "a rival who drafts by the odds makes Penney's reply" (whim: u8) {
  var draft = Draft([10, 0])
  expect draft.pick(0, pattern_of("HHT"))
  expect choose_pattern(draft, :wren, whim) == pattern_of("THH")
  expect choose_pattern(draft, :mabel, whim) != pattern_of("HHT")
}

test "a rival plays the card that helps most" {
  // Changing TTT to HTT or TTH gives 4 in 5 here, and lengthening HHH gives at most 8 in 11.
  game = duel(:mabel, "HHH TTT", "HHT")
  play = choose_card(game, 1, :mabel) else panic("no card was chosen")
  expect game.race() is some(race) and chance_after(race, play) == 800_000
}

test "the Colonel waits for a pot that Mabel doesn't" {
  expect next_move(duel(:mabel, "THH HHH", "T"), 0) is some(:card(_))
  expect next_move(duel(:colonel, "THH HHH", "T"), 0) is none
  expect next_move(duel(:colonel, "THH HHH", "TTTT"), 0) is some(:card(_))
}

test "the Colonel stops saving in the last round" {
  var game = duel(:colonel, "THH HHH", "THH")
  for _ in 0..3 { _ = run_round(edit game, "THH HHH", "THH") }
  _ = run_round(edit game, "THH HHH", "T")
  expect next_move(game, 0) is some(:card(_))
}

test "a rival who is certain to win keeps their cards" {
  expect next_move(duel(:mabel, "HHH THH", "TTTTTTTT"), 0) is none
}

// The patterns that the rival's card leaves, and what it does to their chance.
fn reply(game: Game) -> Text {
  some(:card(play)) = next_move(game, 0) else return "no card"
  var race = game.race() else panic("there's no race")
  before = chances(race)[1].in_words()
  if not race.play(play) { panic("the card was refused") }
  "{spell(race.field[0])} {spell(race.field[1])}: {before} to {chances(race)[1].in_words()}"
}

const evens_to_two_thirds: List<Text> = ["HTHH TTH: 1 in 2 to 2 in 3", "HTHT TTH: 1 in 2 to 2 in 3"]

test "the Colonel plays a card that's worth exactly 24d" {
  expect reply(duel(:colonel, "HHT HTH", "HHH")) == "THT HTH: no chance to 2 in 3"
}

test "Wren plays a card that's worth exactly 12d" {
  expect reply(duel(:wren, "HTH HHT", "THT")) == "HTHT HHT: 1 in 3 to 2 in 3"
}

test "Mabel plays a card that's worth exactly 6d" {
  expect evens_to_two_thirds.has(reply(duel(:mabel, "HTH TTH", "HHH")))
}

test "the Colonel plays a card that's worth exactly 6d in the last round" {
  var game = duel(:colonel, "HHH TTT", "TTT")
  for _ in 0..3 { _ = run_round(edit game, "HHH TTT", "TTT") }
  _ = run_round(edit game, "HTH TTH", "HHH")
  expect evens_to_two_thirds.has(reply(game))
}

test "a card that's worth less than the price is kept" {
  // These are worth 16d and 6d.
  expect reply(duel(:colonel, "HHT HTH", "HH")) == "no card"
  expect reply(duel(:wren, "HTH TTH", "HHH")) == "no card"
}

// Plays a match among rivals, and returns it with the number of cards that were played.
fn play_out(players: Players, seed: Int) -> (Game, Int) {
  var game = Game(players), rng = random.new(seed), cards = 0
  while not game.is_over() {
    toss = Move.toss(Side.all[rng.below(2)])
    move = next_move(game, rng.below(840))
      else if game.stage is :settled { :next_round } else { toss }
    if move is :card(_) { cards += 1 }
    if not game.make(move) { panic("a rival's move was refused") }
  }

  (game, cards)
}

test "rivals make only legal moves, through a whole match" {
  (game, cards) = play_out([:rival(:mabel), :rival(:colonel), :rival(:wren)], each(0..4))
  expect game.finished.size == round_count and cards > 0
}

// Tries every play that could be written down, and lets the match itself say which are allowed.
fn best_chance(game: Game, seat: Int) -> Int {
  var best = 0
  for target in 0..4 {
    for how in List.filled_by(5, at => Edit.change(at))
        + [Edit.lengthen(:heads), :lengthen(:tails)] {
      var after = copy game
      if after.make(:card(Play { by: seat, target, how })) and after.race() is some(race) {
        best = max(best, chances(race)[seat].millionths())
      }
    }
  }

  best
}

test "no allowed play beats the one that a rival chooses" (seed: u16) {
  var game = Game([:rival(:mabel), :rival(:colonel), :rival(:wren)]), rng = random.new(seed)
  _ = run_round(edit game, "HHH TTT HTT", "HTHTHTHT")
  while game.stage is :racing(_) {
    move = next_move(game, 0) else :toss(Side.all[rng.below(2)])
    if move is :card(play) and game.race() is some(race) {
      expect chance_after(race, play) == best_chance(game, play.by)
    }

    _ = game.make(move)
  }
}
