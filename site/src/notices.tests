// The lines about a damaged save or a lost toss: when each comes, and how long it stays.
import json
import random
import test_tabs { css, open_tab, wait }
import ./coin { Coin }
import ./game { Game, Move }
import ./helpers { moves_of, pattern_of, play_of, score_of, two_friends }
import ./page_helpers {
  RiggedCoin, Way, flip, flips_shown, notices, open_match, open_score, open_text, press_for, read,
  ready_for, saved, settle, store, store_text,
}
import ./players { Players }
import ./score { Score }

with test_tabs

const unreadable = "The saved match couldn't be read."
const left_out = "Part of the saved match was left out."
const lost_toss = "Your toss didn't count, because the match had changed in another tab."

const cut_short = `{"players":[{"per`

test "a save that was cut short is owned up to, until you draft" {
  tab = open_text(cut_short)
  expect read(tab, ".name") == "You | Mabel | The Colonel" and notices(tab) == unreadable
  settle()
  expect tab.count(css(".choice.taken")) == 2 and notices(tab) == unreadable
  tab.click(css("#main"))
  expect tab.is_visible("Flip the penny") and notices(tab) == ""
}

test "a first visit says nothing" {
  tab = open_tab("/")
  expect notices(tab) == ""
  settle()
  expect notices(tab) == ""
}

// Ann has HHH and Bo has HHT, and then these moves follow, whether or not the rules allow them.
fn score_with(moves: [Move]) -> Score {
  Score { players: two_friends, moves: score_of(two_friends, [("HHH HHT", "")]).moves + moves }
}

test "a saved move that the rules refuse is left out, and owned up to" {
  is_damaged = each(true, false)
  stray: List<Move> = if is_damaged { [:next_round] } else { [] }
  tab = open_score(score_with([Move.toss(:heads)] + stray + [Move.toss(:tails)]))
  expect tab.is_visible("Round 1 of 5")
  expect flips_shown(tab) == "HT" and read(tab, ".pot") == "Pot 24d"
  expect notices(tab) == if is_damaged { left_out } else { "" }
}

// A tab that's already open keeps the match that it had.
test "a save that can't be read is owned up to, wherever it was cut and whenever it turns up" {
  set_time_limit(120s)
  sound = json.encode(score_with([:toss(:heads)]))
  misshapen: List<Text> = [`{"players": []}`, `{"moves": 3}`, `{"moves": ["undo"]}`, "[]", "null"]
  is_reloaded = each(true, false)
  tab = open_text(sound)
  cuts = List.filled_by(sound.size.ceil_div(8), i => Text(sound.first_bytes(8 * i)))
  for damaged in cuts + [Text(sound.first_bytes(sound.size - 1))] + misshapen {
    store_text(tab, sound)
    tab.reload()
    expect notices(tab) == ""
    store_text(tab, damaged)
    if is_reloaded { tab.reload() }
    expect notices(tab) == unreadable
    expect read(tab, ".name") == if is_reloaded { "You | Mabel | The Colonel" } else { "Ann | Bo" }
  }
}

fn whole_match() -> List<Move> {
  score_of(two_friends, List.filled(5, ("HHH HHT", "THHT"))).moves
}

// One move of each kind. The rules refuse some of them at any point in a match.
const strays: List<Move> = [
  :pick(0, pattern_of("TTT")),
  :toss(:tails),
  :card(play_of("0>0+H")),
  :next_round,
]

test "a refused move of any kind is owned up to anywhere in a match, and a sound save never is" {
  set_time_limit(240s)
  moves = whole_match()
  var game = Game(two_friends), rng = random.new(1)
  tab = open_score(score_with([]))
  for at in 0..=moves.size {
    for stray in strays {
      var tried = copy game
      if tried.make(stray) { continue }
      end = at + rng.below(moves.size - at + 1)
      store(tab, Score { players: two_friends, moves: moves[..end] })
      tab.reload()
      expect notices(tab) == ""
      table_before = read(tab, "main")

      damaged = Score { players: two_friends, moves: moves[..at] + [stray] + moves[at..end] }
      store(tab, damaged)
      if rng.below(2) == 0 { tab.reload() }
      expect notices(tab) == left_out and read(tab, "main") == table_before
    }

    if moves.get(at) is some(move) { expect game.make(move) }
  }
}

// A match in which this move is next, and from which a move was left out.
fn damaged_before(way: Way) -> Score {
  sound = ready_for(way)
  Score { ..sound, moves: [Move.next_round] + sound.moves }
}

test "a line stays until a person makes a move in that tab" with Coin = RiggedCoin("H") {
  set_time_limit(120s)
  way = each(Way.all)
  tab = open_score(damaged_before(way))
  other = open_tab("/")
  before = saved(tab).moves.size
  if way == :card { tab.click("Change, 1 left for Ann") }
  expect notices(tab) == left_out
  press_for(tab, way)
  settle()
  expect saved(tab).moves.size == before + 1
  expect notices(tab) == if way is :rivals_pick | :rivals_card { left_out } else { "" }
  expect notices(other) == left_out
}

test "a line that's gone doesn't come back with another tab's move" {
  tab = open_score(damaged_before(:pick))
  other = open_tab("/")
  tab.click("Draft HHH")
  other.click("Draft HHT")
  expect tab.is_visible("Flip the penny") and notices(tab) == ""
}

test "a line outlasts looking around, until a match is started" {
  tab = open_score(Score { players: two_friends, moves: whole_match() + strays })
  for step in ["How to play", "Back to the table", "New match", "Cancel", "See how it went"] {
    tab.click(step)
  }

  wait(1h)
  expect notices(tab) == left_out
  for step in each(["Play again"].list(), ["New match", "Start the match"].list()) {
    tab.click(step)
  }

  expect tab.is_visible("Round 1 of 5") and notices(tab) == ""
}

test "a line is in sight on a phone, however far down the page is scrolled" {
  tab = open_text(each(Text(cut_short), json.encode(damaged_before(:toss))))
  tab.resize(340, 600)
  for distance in [0.0, 2000.0] {
    tab.scroll_by(css("html"), 0.0, distance)
    line = tab.bounding_box(css("[role=alert] p"))
    expect (tab.bounding_box(css("h1")).y < 0.0) == (distance > 0.0)
    expect 0.0 <= line.x and line.x + line.width <= 340.0
    expect 0.0 <= line.y and line.y + line.height <= 600.0
    expect not tab.overflows_horizontally(css("[role=alert] p"))
  }
}

test "a toss that another tab's card overtook is explained, in the tab that flipped"
    with Coin = RiggedCoin("H") {
  anns = open_match(two_friends, [("HHH HHT", "HHH"), ("HHH HHT", "THH")])
  bos = open_tab("/")
  bos.click("Change, 2 left for Bo")
  anns.click("Flip the penny")
  bos.click(css("[aria-label^=\"Make Bo's pattern HHH\"]"))
  settle()
  for tab in [anns, bos] {
    expect flips_shown(tab) == "THH" and read(tab, ".pot") == "Pot 36d"
    expect read(tab, ".purse") == "36d | 0d"
  }

  expect notices(anns) == lost_toss and notices(bos) == ""
}

// What another tab can save while this one's penny is in the air.
type Meanwhile = nothing | card | toss | winning_toss | new_match

test "in every round, a toss counts just if nothing overtook it, and is explained if not"
    with Coin = RiggedCoin(each("H", "T")) {
  set_time_limit(240s)
  (earlier, meanwhile, is_heard) = (each(0..=4), each(Meanwhile.all), each(true, false))
  before = score_of(two_friends, List.filled(earlier, ("HHH HHT", "HHH")) + [("HHH HHT", "TH")])
  moves: List<Move> = match meanwhile {
    :nothing => before.moves
    :card => before.moves + moves_of("1>0:0")
    :toss => before.moves + moves_of("T")
    :winning_toss => before.moves + moves_of("HT")
    :new_match => []
  }

  tab = open_score(before)
  tab.click("Flip the penny")
  store(tab, Score { players: two_friends, moves }, is_heard: is_heard)
  settle()
  if meanwhile == :nothing {
    expect saved(tab).moves == moves + [Move.toss(Coin.falls[0])] and notices(tab) == ""
  } else {
    expect saved(tab).moves == moves and notices(tab) == lost_toss
  }
}

test "a lost toss's line outlasts a rival's card, and goes at the next flip"
    with Coin = RiggedCoin("H") {
  // The third head makes the Colonel's card worth his price.
  players: Players = [:person("You"), :rival(:colonel)]
  first = open_match(players, [("HHT HTH", "HH")])
  second = open_tab("/")
  first.click("Flip the penny")
  wait(300ms)
  second.click("Flip the penny")
  settle()
  expect read(second, ".call h2") == "The Colonel changed your pattern to THT."
  expect notices(first) == "" and notices(second) == lost_toss
  second.click("Flip the penny")
  expect notices(second) == ""
}

test "a toss that's dropped by a reload or by this tab's new match isn't explained"
    with Coin = RiggedCoin("H") {
  tab = open_score(score_with([]))
  tab.click("Flip the penny")
  if each(true, false) {
    tab.reload()
  } else {
    for step in ["New match", "Start the match"] { tab.click(step) }
  }

  settle()
  expect flips_shown(tab) == "" and notices(tab) == ""
}

test "a toss that counts but can't be saved isn't called lost" with Coin = RiggedCoin("H") {
  tab = open_score(score_with([]))
  tab.set_storage_full(true)
  flip(tab, times: 2)
  expect flips_shown(tab) == "HH" and not tab.is_visible(lost_toss)
}
