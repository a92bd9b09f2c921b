// Ways for a page test to rig the penny and to play.
import json
import test_tabs { BrowserTab, css, open_blank_tab, wait }
import ./coin { Coin }
import ./game { Game, Move }
import ./helpers { run_round, sides }
import ./players { Players }
import ./score { Score }
import ./pattern { Side }

// A penny that falls as these letters say, and then starts them again.
pub shared type RiggedCoin { falls: List<Side>, tossed: Int = 0 }

pub fn RiggedCoin.new(letters: Str) -> RiggedCoin { RiggedCoin { falls: sides(letters) } }

pub RiggedCoin is Coin {
  fn toss(edit self) -> Side {
    @tossed += 1
    @falls[(@tossed - 1) % @falls.size]
  }
}

// This is long enough for the penny to land, and for every rival to have their say.
pub fn settle() { wait(5s) }

pub fn flip(tab: BrowserTab, times: Int = 1) {
  for _ in 0..times {
    tab.click("Flip the penny")
    settle()
  }
}

pub fn read(tab: BrowserTab, selector: Str) -> Text { tab.texts(css(selector)).join(" | ") }

// A point of the window, whatever comes to be there.
pub data Spot { x: F64, y: F64 }

pub fn middle_of(tab: BrowserTab, target: Str) -> Spot {
  box = tab.bounding_box(target)
  Spot { x: box.x + box.width / 2.0, y: box.y + box.height / 2.0 }
}

// How far down the page is scrolled.
pub fn scrolled(tab: BrowserTab) -> F64 { -tab.bounding_box(css("html")).y }

// A dialog shuts off the rest of the page, so a tap in one has to say so.
pub fn tap_at(tab: BrowserTab, spot: Spot, within: Str = "html") {
  box = tab.bounding_box(css(within))
  tab.finger_down(css(within), spot.x - box.x, spot.y - box.y)
  tab.finger_up()
}

pub fn click_at(tab: BrowserTab, spot: Spot) {
  tab.point_at(css("html"), spot.x, spot.y + scrolled(tab))
  tab.pointer_down()
  tab.pointer_up()
}

pub const two_friends: Players = [:person("Ann"), :person("Bo")]
pub const four_friends: Players = [:person("Ann"), :person("Bo"), :person("Cy"), :person("Di")]

// Ann can't win after a tail, until her card makes Bo's pattern THT.
pub const comeback = ("HHH THH", "TH 0>1:2 HH")

// Opens a saved match. Each round has its patterns, in seat order, and then its flips and cards.
pub fn open_match(players: Players, rounds: [(Str, Str)]) -> BrowserTab {
  var game = Game(players), moves = List<Move>()
  for (patterns, flips) in rounds { moves += run_round(edit game, patterns, flips) }
  open_save(json.encode(Score { players, moves }))
}

pub fn open_save(saved: Str) -> BrowserTab {
  tab = open_blank_tab()
  tab.store(:local, "match", saved)

  // Sound would need Chromium, which is much slower than the simulated browser.
  tab.store(:local, "muted", "true")
  tab.visit("/")
  tab
}

pub fn saved(tab: BrowserTab) -> Score {
  json.decode<Score>(tab.stored(:local, "match") else panic("nothing is saved"))
}

// Every way in which the page comes to make a move.
pub type Way = pick | rivals_pick | toss | card | rivals_card | next_round

// A match in which that move is next.
pub fn ready_for(way: Way) -> Score {
  is_rivals = way is :rivals_pick | :rivals_card
  players: Players = if is_rivals { [:person("Ann"), :rival(:colonel)] } else { two_friends }
  var played = Game(players)
  moves = match way {
    :pick | :rivals_pick => []
    :toss | :card | :rivals_card => run_round(edit played, "HHT HTH", "HHH")
    :next_round => run_round(edit played, "HHT HTH", "HHT")
  }

  Score { players, moves }
}
