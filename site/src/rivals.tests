// How rivals draft, and then how they play cards. Each is tested by itself, and then on the page.
// options.tests checks that Wren and the Colonel take the best pick at any table.
import random
import test_tabs { css, open_tab, role, wait }
import ./coin { Coin }
import ./helpers { pattern_of, run_round }
import ./options { chance_after }
import ./page_helpers {
  RiggedCoin, flip, flips_shown, lane_pattern, open_match, read, settle, store,
}
import ./pattern { Edit, Side, spell }
import ./players { Player, Players, usual_players }
import ./score { Score }

fn duel(rival: Rival, patterns: Str, flips: Str) -> Game {
  var game = Game([:person("Ann"), :rival(rival)])
  _ = run_round(edit game, patterns, flips)
  game
}

test "a rival who drafts by the odds makes Penney's reply" (whim: u8) {
  var draft = Draft([10, 0])
  expect draft.pick(0, pattern_of("HHT"))
  expect choose_pattern(draft, :wren, whim) == pattern_of("THH")
  expect choose_pattern(draft, :mabel, whim) != pattern_of("HHT")
}

test "Mabel's whim gives each free pattern equally often, good or bad" {
  var draft = Draft([10, 0])
  expect draft.pick(0, pattern_of("HHT"))
  taken = List.filled_by(70, whim => choose_pattern(draft, :mabel, whim))
  expect choices.map(pattern => taken.count(it => it == pattern)) == [10, 0, 10, 10, 10, 10, 10, 10]
}

// Who sits where, and who is richest, must make no difference.
test "a first pick by the odds is each of the soundest four equally often, at any table" (
  seed: u16,
) {
  var rng = random.new(seed)
  (seat_count, rival) = (each(2..=4), each(Rival.wren, :colonel))
  draft = Draft(List.filled_by(seat_count, _ => rng.below(3)))
  taken = List.filled_by(40, i => spell(choose_pattern(draft, rival, Int(seed) + i)))
  for letters in ["HTH", "HTT", "THH", "THT"] { expect taken.count(it => it == letters) == 10 }
}

test "the rivals draft first, and then it's your turn" with test_tabs {
  tab = open_tab("/")
  expect read(tab, ".call h2") == "The Colonel is choosing…"
  settle()
  expect read(tab, ".call h2") == "Draft your pattern."
  expect tab.count(css(".choice.taken")) == 2
}

// The draft is the same each time, so only her whim can make her picks differ. A fair whim would
// miss a pattern in a hundred tries about once in a million.
test "Mabel drafts every free pattern sooner or later" with test_tabs {
  players: Players = [:rival(:mabel), :person("Ann")]
  her_turn = Score { players, moves: [:pick(1, pattern_of("HHT"))] }
  tab = open_match(players, [])
  var taken = Set<Text>()
  for _ in 0..100 {
    store(tab, her_turn)
    settle()
    taken.add(lane_pattern(tab, 0))
    if taken.size == 7 { break }
  }

  expect taken.keys().sorted() == ["HHH", "HTH", "HTT", "THH", "THT", "TTH", "TTT"]
}

// The patterns that the last seat, which drafts first, opens with in eighty new matches.
fn openings_at(players: Players) -> Text {
  tab = open_match(players, [])
  var taken = Set<Text>()
  for _ in 0..80 {
    store(tab, Score { players })
    wait(1500ms)
    taken.add(lane_pattern(tab, players.size - 1))
  }

  taken.keys().sorted().join(" ")
}

test "Wren and the Colonel open with each pattern that keeps 1 in 3, and no other" with test_tabs {
  set_time_limit(120s)
  expect openings_at(each([:person("You"), :rival(:wren)], usual_players)) == "HTH HTT THH THT"
}

test "Mabel opens with any of the eight" with test_tabs {
  set_time_limit(120s)
  expect openings_at([:person("You"), :rival(:mabel)]) == "HHH HHT HTH HTT THH THT TTH TTT"
}

test "Wren answers HHH with THH" with test_tabs {
  tab = open_match([:rival(:wren), :person("You")], [])
  tab.click("Draft HHH")
  settle()
  expect lane_pattern(tab, 0) == "THH"
}

test "a rival plays the card that helps most" {
  // Changing TTT to HTT or TTH gives 4 in 5 here, and lengthening HHH gives at most 8 in 11.
  game = duel(:mabel, "HHH TTT", "HHT")
  play = choose_card(game, 1, :mabel) else panic("no card was chosen")
  expect game.race() is some(race) and chance_after(race, play)?.in_words() == "4 in 5"
}

test "the Colonel waits for a pot that Mabel doesn't" {
  expect next_card(duel(:mabel, "THH HHH", "T")) is not none
  expect next_card(duel(:colonel, "THH HHH", "T")) is none
  expect next_card(duel(:colonel, "THH HHH", "TTTT")) is not none
}

test "the Colonel stops saving in the last round" {
  var game = duel(:colonel, "THH HHH", "THH")
  for _ in 0..3 { _ = run_round(edit game, "THH HHH", "THH") }
  _ = run_round(edit game, "THH HHH", "T")
  expect next_card(game) is not none
}

test "a rival who is certain to win keeps their cards" {
  expect next_card(duel(:mabel, "HHH THH", "TTTTTTTT")) is none
}

// The patterns that the rival's card leaves, and what it does to their chance.
fn reply(game: Game) -> Text {
  play = next_card(game) else return "no card"
  var race = game.race() else panic("there's no race")
  before = chances(race)[1].in_words()
  if not race.play(play) { panic("the card was refused") }
  "{spell(race.field[0])} {spell(race.field[1])}: {before} to {chances(race)[1].in_words()}"
}

const evens_to_two_thirds: List<Text> = ["HTHH TTH: 1 in 2 to 2 in 3", "HTHT TTH: 1 in 2 to 2 in 3"]

test "the Colonel plays a card that's worth exactly 24d" {
  expect reply(duel(:colonel, "HHT HTH", "HHH")) == "THT HTH: no chance to 2 in 3"
}

test "Wren plays a card that's worth exactly 12d" {
  expect reply(duel(:wren, "HTH HHT", "THT")) == "HTHT HHT: 1 in 3 to 2 in 3"
}

test "Mabel plays a card that's worth exactly 6d" {
  expect evens_to_two_thirds.has(reply(duel(:mabel, "HTH TTH", "HHH")))
}

test "the Colonel plays a card that's worth exactly 6d in the last round" {
  var game = duel(:colonel, "HHH TTT", "TTT")
  for _ in 0..3 { _ = run_round(edit game, "HHH TTT", "TTT") }
  _ = run_round(edit game, "HTH TTH", "HHH")
  expect evens_to_two_thirds.has(reply(game))
}

test "a card that's worth less than the price is kept" {
  // These are worth 16d and 6d.
  expect reply(duel(:colonel, "HHT HTH", "HH")) == "no card"
  expect reply(duel(:wren, "HTH TTH", "HHH")) == "no card"
}

// HHH can't beat THH once a tail has fallen, and nor can HHT, so both rivals want to play.
fn first_to_play(flips: Str) -> Int? {
  var game = Game([:person("Ann"), :rival(:mabel), :rival(:wren)])
  _ = run_round(edit game, "THH HHH HHT", flips)
  if choose_card(game, 1, :mabel) is none or choose_card(game, 2, :wren) is none { return none }
  next_card(game)?.by
}

// The asking starts from the second seat, then the third, and then from Ann's, which is passed
// over.
test first_to_play {
  "TTTT"     => 1
  "TTTTT"    => 2
  "TTTTTT"   => 1
  "TTTTTTT"  => 1
  "TTTTTTTT" => 2
}

// Plays a match among rivals, and returns it with the number of cards that were played.
fn play_out(players: Players, seed: Int) -> (Game, Int) {
  var game = Game(players), rng = random.new(seed), cards = 0
  while not game.is_over() {
    toss = Move.toss(Side.all[rng.below(2)])
    move = next_move(game, rng.below(840))
      else if game.stage is :settled { :next_round } else { toss }
    if move is :card(_) { cards += 1 }
    if not game.make(move) { panic("a rival's move was refused") }
  }

  (game, cards)
}

test "rivals make only legal moves, through a whole match" {
  (game, cards) = play_out([:rival(:mabel), :rival(:colonel), :rival(:wren)], each(0..4))
  expect game.finished.size == round_count and cards > 0
}

// Tries every play that could be written down, and lets the match itself say which are allowed.
fn allowed_plays(game: Game, seat: Int) -> List<(Play, Chance)> {
  var allowed = List<(Play, Chance)>()
  for target in 0..4 {
    for how in List.filled_by(5, at => Edit.change(at))
        + [Edit.lengthen(:heads), :lengthen(:tails)] {
      var after = copy game
      play = Play { by: seat, target, how }
      if after.make(:card(play)) and after.race() is some(race) {
        allowed.push((play, chances(race)[seat]))
      }
    }
  }

  allowed
}

// The plays that no other beats, if they're worth the price. It's the sum that a player would do
// from the fractions on the page. Of several, a rival plays the first.
fn plays_due(game: Game, seat: Int, rival: Rival) -> List<Play> {
  :racing(race) = game.stage else return []
  (usual, last) = match rival {
    :mabel => (6, 1)
    :wren => (12, 3)
    :colonel => (24, 6)
  }

  price = if game.finished.size == 4 { last } else { usual }
  (now, pot) = (chances(race)[seat], 12 * race.flips.size)
  allowed = allowed_plays(game, seat)
  var due = List<Play>()
  for (play, after) in allowed {
    is_best = allowed.all(((_, other)) => other.part * after.whole <= after.part * other.whole)
    if is_best
        and after.part * pot * now.whole >= (now.part * pot + price * now.whole) * after.whole {
      due.push(play)
    }
  }

  due
}

test "no allowed play beats the one that a rival chooses" (seed: u16) {
  var game = Game([:rival(:mabel), :rival(:colonel), :rival(:wren)]), rng = random.new(seed)
  _ = run_round(edit game, "HHH TTT HTT", "HTHTHTHT")
  while game.stage is :racing(_) {
    move = next_move(game, 0) else :toss(Side.all[rng.below(2)])
    if move is :card(play) and game.players[play.by] is :rival(rival) {
      expect plays_due(game, play.by, rival).has(play)
    }

    _ = game.make(move)
  }
}

// The rivals are only asked, and a seat plays a card at random now and then, so that hands last
// and all sorts of patterns come up.
test "a rival plays just when their best card is worth their price, all through a match" (
  seed: u16,
) {
  var rng = random.new(seed), rivals: List<Rival> = Rival.all
  rng.shuffle(edit rivals)
  rivals.truncate(1 + rng.below(3))
  var game = Game([Player.person("Ann")] + rivals.map(rival => Player.rival(rival)))
  while not game.is_over() {
    for i, rival in rivals {
      expect choose_card(game, i + 1, rival) == plays_due(game, i + 1, rival).first()
    }

    plays = allowed_plays(game, rng.below(game.players.size))
    _ = game.make(match game.stage {
      :drafting(draft) => :pick(draft.turn() else panic("the draft is over"), choices[rng.below(8)])
      :racing(_) if not plays.is_empty() and rng.below(3) == 0 =>
        :card(plays[rng.below(plays.size)].0)
      :racing(_) => :toss(Side.all[rng.below(2)])
      :settled => :next_round
    })
  }
}

test "a rival plays before the penny can be flipped again" with test_tabs, Coin = RiggedCoin("T") {
  tab = open_match([:person("You"), :rival(:mabel)], [("THH HHH", "T")])
  tab.press_in("Flip the penny", "enter")
  settle()
  expect flips_shown(tab) == "T" and read(tab, ".percent") == "50% | 50%"
  expect read(tab, ".call h2") == "Mabel changed your pattern to HHH."
  expect tab.is_visible(role(:img, "Change, 0 left for Mabel"))
}

test "neither the penny nor your cards can be picked up while a rival is about to play"
    with test_tabs, Coin = RiggedCoin("T") {
  tab = open_match([:person("You"), :rival(:mabel)], [("THH HHH", "T")])
  tab.press("f")
  tab.press("c")
  tab.click(css(".toss .stage"))
  expect tab.is_visible(role(:img, "The penny shows tails")) and tab.count(css(".target")) == 0
  expect tab.is_disabled("Change, 1 left for You") and read(tab, ".call p") == "Wait for it…"
  settle()
  expect tab.is_enabled("Change, 1 left for You")
  tab.click(css(".toss .stage"))
  expect tab.is_visible(role(:img, "The penny is in the air"))
}

test "a rival who hasn't played may answer your card, and one who has may not" with test_tabs {
  // Mabel is certain to win, until your card takes half of that.
  tab = open_match([:person("You"), :rival(:mabel)], [("HHH THH", "TTTT")])
  tab.click("Change, 1 left for You")
  tab.click("Make your pattern THH, for 50%")
  settle()
  expect tab.count(css(".story li")) == 2 and read(tab, ".call h2").starts_with("Mabel ")

  // Here she plays first, and has to put up with your undoing it, though she has another card.
  again = open_match([:person("You"), :rival(:mabel)], [("THH HHH", "THH"), ("THH HHH", "T")])
  settle()
  again.click("Change, 2 left for You")
  again.click("Make your pattern THH, for 100%")
  settle()
  expect read(again, ".call h2") == "You changed your own pattern to THH."
  expect read(again, ".call p") == "Flip again."
  expect again.is_visible(role(:img, "Change, 1 left for Mabel"))
}

test "a rival strikes at the flip that makes a card worth their price"
    with test_tabs, Coin = RiggedCoin("H") {
  tab = open_match([:person("You"), :rival(:colonel)], [("HHT HTH", "")])
  flip(tab, times: 2)
  expect read(tab, ".fraction") == "certain | no chance"
  flip(tab)
  expect read(tab, ".call h2") == "The Colonel changed your pattern to THT."
  expect read(tab, ".pot") == "Pot 36d" and read(tab, ".fraction") == "1 in 3 | 2 in 3"
}

test "Mabel may change her own pattern" with test_tabs, Coin = RiggedCoin("HT") {
  tab = open_match([:person("Ann"), :rival(:mabel)], [("HHH HHT", "")])
  flip(tab, times: 2)
  expect read(tab, ".call h2") == "Mabel changed her own pattern to HTT."
  expect read(tab, ".seat-1 .percent") == "80%"
}

test "the Colonel may change his own pattern" with test_tabs, Coin = RiggedCoin("HT") {
  tab = open_match([:person("Ann"), :rival(:colonel)], [("HHT HHH", "")])
  flip(tab, times: 4)
  expect read(tab, ".call h2") == "The Colonel changed his own pattern to THH."
  expect read(tab, ".seat-1 .percent") == "100%"
}

test "each rival's lane gives their price, which drops for the last round" with test_tabs {
  players = [Player.person("Ann"), :rival(:mabel), :rival(:wren), :rival(:colonel)]
  tab = open_match(players, List.filled(4, ("HHH TTT HHT TTH", "HHH")))
  expect read(tab, ".price") == "Price: 6d a card | Price: 12d a card | Price: 24d a card"
  tab.click("Next round")
  expect read(tab, ".price") == "Price: 1d a card | Price: 3d a card | Price: 6d a card"
  expect read(tab, ".lane.seat-0 .price") == ""
}
