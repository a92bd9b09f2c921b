// Shorthand for writing positions in tests.
import random
import ./draft { choices }
import ./game { Game, Move }
import ./pattern { Edit, Pattern, Side }
import ./players { Player, Players }
import ./race { Field, Play, Race }
import ./score { Score }

pub const two_friends = friends(2)
pub const three_friends = friends(3)
pub const four_friends = friends(4)

pub fn friends(count: Int) -> Players {
  ["Ann", "Bo", "Cy", "Di"][..count].map(name => Player.person(name))
}

pub fn sides(letters: Str) -> List<Side> {
  letters.bytes.map(letter => if letter == 'H' { Side.heads } else { Side.tails })
}

pub fn pattern_of(letters: Str) -> Pattern { Pattern.of(sides(letters)) else panic("bad pattern") }

// Reads patterns such as "HHT THH".
pub fn field_of(patterns: Str) -> Field {
  Field.of(patterns.words().list().map(pattern_of)) else panic("bad field")
}

// Reads a card. In "0>1:2" the first seat changes the second's last symbol, and in "1>0+T" the
// second adds tails to the first's pattern.
pub fn play_of(card: Str) -> Play {
  [by, '>', target, kind, place] = card.bytes else panic("bad card")
  how = if kind == '+' { Edit.lengthen(sides(card)[4]) } else { :change(place - '0') }
  Play { by: by - '0', target: target - '0', how }
}

// Reads a story, which is flips and cards, as in "TH 0>1:2 H 1>0+T".
pub fn moves_of(story: Str) -> List<Move> {
  story.words().list().flat_map(word => {
    if word.has('>') { return [Move.card(play_of(word))] }
    sides(word).map(side => Move.toss(side))
  })
}

// A race with no match around it, so its players never run out of cards.
pub fn race_of(patterns: Str, story: Str) -> Race {
  var race = Race(field_of(patterns))
  for move in moves_of(story) {
    if move is :toss(side) { race.toss(side) }
    if move is :card(play) and not race.play(play) { panic("a card was refused") }
  }

  race
}

// Adds a draft of these patterns, which are in seat order, and then these flips and cards.
pub fn run_round(edit game: Game, patterns: Str, story: Str) -> List<Move> {
  var moves = List<Move>()
  if game.make(:next_round) { moves.push(:next_round) }
  :drafting(draft) = copy game.stage else panic("the last race isn't over")
  field = field_of(patterns)
  round = draft.order.map(seat => Move.pick(seat, field[seat])) + moves_of(story)
  for move in round {
    if not game.make(move) { panic("a move was refused") }
  }

  moves + round
}

// A match of these rounds. Each has its patterns, in seat order, and then its story.
pub fn score_of(players: Players, rounds: [(Str, Str)]) -> Score {
  var game = Game(players), moves = List<Move>()
  for (patterns, story) in rounds { moves += run_round(edit game, patterns, story) }
  Score { players, moves }
}

// Half of the moves in a race are cards, so patterns grow long and come to be alike.
pub fn drawn_move(game: Game, edit rng: random.Rng) -> Move {
  (by, target) = (rng.below(game.players.size), rng.below(game.players.size))
  side = Side.all[rng.below(2)]
  how = if rng.below(2) == 0 { Edit.lengthen(side) } else { :change(rng.below(3)) }
  match game.stage {
    :drafting(_) => :pick(by, choices[rng.below(8)])
    :racing(_) if rng.below(2) == 0 => :card(Play { by, target, how })
    :racing(_) => :toss(side)
    :settled => :next_round
  }
}

// A move that the rules accepted, and the match and its score just after it.
pub data Turn { move: Move, game: Game, score: Score }

// A whole match of drawn moves. If it's damaged, the many that were refused stay in its score.
pub fn drawn_match(players: Players, edit rng: random.Rng, is_damaged: Bool = false) -> List<Turn> {
  var game = Game(players), score = Score { players }, turns = List<Turn>()
  while not game.is_over() {
    move = drawn_move(game, edit rng)
    is_made = game.make(move)
    if is_made or is_damaged { score.moves.push(move) }
    if is_made { turns.push(Turn { move, game, score }) }
  }

  turns
}
